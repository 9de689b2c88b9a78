// Counts the ticks in which any of a set of gates is open, without visiting every window. The port
// needs that for its report, when it skips over openings that are too short.
//
// There's a running total for each of the 512 sets of gates, but to save memory, only at every 64th
// window. So a count adds up at most 63 windows.

import ./timetable { GateSet, gate_count }

const set_count = 1 << gate_count
const spacing = 64

pub data Span { ticks: Int, open: GateSet }

fn Span.open_ticks(self, among: GateSet) -> Int {
  if @open & among != 0 { @ticks } else { 0 }
}

pub type OpenTime { spans: List<Span>, totals: List<[Int; set_count]> }

pub fn OpenTime.new(take spans: List<Span>) -> OpenTime {
  var totals = List.filled(1, [0; set_count]), running = [0; set_count]
  for i, span in spans {
    for among in 0..set_count { running[among] += span.open_ticks(u16(among)) }
    if (i + 1) % spacing == 0 { totals.push(running) }
  }

  OpenTime { spans, totals }
}

// Returns the ticks in which any of these gates is open, in the first `count` windows.
pub fn OpenTime.in_first(self, count: Size, among: GateSet) -> Int {
  recent = @spans[count - count % spacing..count]
  @totals[count / spacing][among] + recent.sum(span => span.open_ticks(among))
}

pub fn OpenTime.in_cycle(self, among: GateSet) -> Int { @in_first(@spans.size, among) }
