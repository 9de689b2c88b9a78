type Scale = Int where 0 <= it <= 32

test "each window is found at both ends and in the middle" (lengths: List<(u8, Scale)>) {
  var ends: List<Int> = [1]
  for (length, scale) in lengths {
    // A timetable refuses a longer cycle, so the last window is cut short there.
    if ends[ends.size - 1] == max_cycle { break }
    ends.push(min(ends[ends.size - 1] + (Int(length) << scale) + 1, max_cycle))
  }

  index = WindowIndex.new(ends)
  var start = 0
  for window, end in ends {
    for offset in [start, (start + end) / 2, end - 1] { expect index.find(offset) == window }
    start = end
  }
}

test "a cycle may end on either side of a node's edge" {
  cycle = each(2, 63, 64, 65, 4095, 4096, 4097, max_cycle)
  index = WindowIndex.new([cycle - 1, cycle])
  expect index.find(0) == 0 and index.find(cycle - 2) == 0 and index.find(cycle - 1) == 1
}

test "short windows that are crowded into a long cycle need few nodes" {
  var ends = List.filled_by(1000, i => i + 1)
  ends.push(max_cycle)
  index = WindowIndex.new(ends)
  for offset in 0..1001 { expect index.find(offset) == offset }
  expect index.entries.size == (7 + 16) * node_size
}
