import random

test "it counts the same ticks as a scan, on either side of each running total" (seed: u64) {
  var rng = random.new(seed)
  size = [1, 63, 64, 65, 128, 150][rng.below(6)]
  spans = List.filled_by(size, _ => Span { ticks: rng.between(1, 1000), open: u16(rng.below(512)) })
  open_time = OpenTime.new(spans)
  for among in [u16(0), 1, 256, 511, u16(rng.below(512))] {
    var total = 0
    for count, span in spans {
      expect open_time.in_first(count, among) == total
      if span.open & among != 0 { total += span.ticks }
    }

    expect open_time.in_cycle(among) == total
  }
}
