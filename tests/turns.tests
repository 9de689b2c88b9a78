// A bulk frame starts only if it's sure to end within its queue's turn.

import express { Port, Queue, Tick, Timetable, Window }
import ../helpers { frame_of }

fn window(ticks: Int, take open: List<Queue>) -> Window { Window { ticks, open } }

fn port_with(windows: [Window]) -> Port { Port.new(Timetable.new(windows, express: [7])) }

// Runs to `until`, and returns the queue, size, start and end of each transmission.
fn run(edit egress: Port, until: Tick = 100_000) -> List<(Int, Int, Int, Int)> {
  var log = List<(Int, Int, Int, Int)>()
  while egress.next(until) is some(event) {
    :sent(sent) = event else panic("a frame without a deadline was dropped")
    log.push((sent.queue, sent.size, sent.start, sent.end()))
  }

  log
}

test "a busy camera takes none of another camera's window" {
  var egress = port_with([window(84, [7]), window(1600, [1]), window(10_816, [0])])
  for _ in 0..16 { egress.offer(0, frame_of(1400)) }
  for _ in 0..3 { egress.offer(1, frame_of(1514)) }

  log = run(edit egress)
  expect log.filter(sent => sent.0 == 1).map(sent => sent.2) == [84, 12_584, 25_084]
  expect log.filter(sent => sent.0 == 0)[7] == (0, 1400, 14_184, 15_608)
  expect log.size == 19 and egress.report().cuts == 0
}

test "a frame that could only end in another queue's window is refused" {
  var egress = port_with([window(200, [0]), window(100, [7]), window(900, [1])])
  expect egress.offer(0, frame_of(each(1000, 177))) fails :never_fits
  egress.offer(0, frame_of(176))
  egress.offer(1, frame_of(200))
  expect run(edit egress) == [(0, 176, 0, 200), (1, 200, 300, 524)]
}

fn port_with_three_openings() -> Port {
  port_with([
    window(500, [0]),
    window(100, [7]),
    window(300, [0]),
    window(100, [7]),
    window(300, [0]),
    window(1000, [1]),
  ])
}

test "a frame can fill every opening of its turn" {
  var egress = port_with_three_openings()
  expect egress.offer(0, frame_of(1029)) fails :never_fits
  egress.offer(0, frame_of(1028))
  expect run(edit egress) == [(0, 476, 0, 500), (0, 276, 600, 900), (0, 276, 1000, 1300)]
}

test "a tick later it waits for its next turn, and the openings count as guard time" {
  var egress = port_with_three_openings()
  _ = run(edit egress, until: 1)
  egress.offer(0, frame_of(1028))
  expect run(edit egress, until: 5000)
    == [(0, 476, 2300, 2800), (0, 276, 2900, 3200), (0, 276, 3300, 3600)]
  expect (egress.report().guard, egress.report().gated) == (1099, 1400)
}

test "a later opening counts only if it lasts 143 ticks" {
  var long = port_with([window(500, [0]), window(100, [7]), window(143, [0]), window(1000, [1])])
  expect long.offer(0, frame_of(596)) fails :never_fits
  long.offer(0, frame_of(595))
  expect run(edit long) == [(0, 476, 0, 500), (0, 119, 600, 743)]

  var short = port_with([window(500, [0]), window(100, [7]), window(142, [0]), window(1000, [1])])
  expect short.offer(0, frame_of(477)) fails :never_fits
  short.offer(0, frame_of(476))
  expect run(edit short) == [(0, 476, 0, 500)]
}

test "a turn runs on past the end of the cycle" {
  var egress = port_with([window(300, [0]), window(1000, [1]), window(500, [0]), window(100, [7])])
  _ = run(edit egress, until: 1300)
  expect egress.offer(0, frame_of(753)) fails :never_fits
  egress.offer(0, frame_of(752))
  expect run(edit egress) == [(0, 476, 1300, 1800), (0, 276, 1900, 2200)]
}

test "a lower queue goes while a higher one's frame would outlast its turn" {
  var egress =
    port_with([window(500, [0, 1]), window(100, [7]), window(1100, [0]), window(1600, [1])])
  egress.offer(1, frame_of(1000))
  egress.offer(0, frame_of(1000))
  expect run(edit egress) == [(0, 476, 0, 500), (0, 524, 600, 1148), (1, 1000, 1700, 2724)]
}

test "a queue that has every unprotected window can spread a frame over many cycles" {
  var egress = port_with([window(224, [0]), window(100, [7])])
  egress.offer(0, frame_of(1400))
  log = run(edit egress)
  expect log.map(sent => sent.1) == [200; 7] and log[6].3 == 2168
}

test "a command can still push the end of a frame into another queue's window" {
  var egress = port_with([window(1024, [0, 7]), window(1000, [1])])
  egress.offer(0, frame_of(1000))
  egress.offer(1, frame_of(200))
  expect run(edit egress, until: 300).is_empty()
  egress.offer(7, frame_of(60))
  expect run(edit egress)
    == [(0, 292, 0, 316), (7, 60, 316, 400), (0, 708, 400, 1132), (1, 200, 1132, 1356)]
}
