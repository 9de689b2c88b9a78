// A bulk frame starts only if it's sure to end within its queue's turn.

import express { Port, Queue, Tick, Timetable, Window }
import ../helpers { frame_of }

fn window(ticks: Int, take open: List<Queue>) -> Window { Window { ticks, open } }

fn port_with(windows: [Window]) -> Port { Port.new(Timetable.new(windows, express: [7])) }

// Runs to `until`, and returns the queue, size, start and end of each transmission.
fn run(edit egress: Port, until: Tick = 100_000) -> List<(Int, Int, Int, Int)> {
  var log = List<(Int, Int, Int, Int)>()
  while egress.next(until) is some(sent) {
    log.push((sent.queue, sent.size, sent.start, sent.end()))
  }

  log
}

test "a busy camera takes none of another camera's window" {
  var egress = port_with([window(84, [7]), window(1600, [1]), window(10_816, [0])])
  for _ in 0..16 { egress.offer(0, frame_of(1400)) }
  for _ in 0..3 { egress.offer(1, frame_of(1514)) }

  log = run(edit egress)
  expect log.filter(sent => sent.0 == 1).map(sent => sent.2) == [84, 12_584, 25_084]
  expect log.filter(sent => sent.0 == 0)[7] == (0, 1400, 14_184, 15_608)
  expect log.size == 19 and egress.report().cuts == 0
}
