// A bulk frame starts only if it's sure to end within its queue's turn.

import express { Port }
import ../fixtures { port_with, run, transmissions, window }
import ../helpers { frame_of }

test "a busy camera takes none of another camera's window" {
  var egress = port_with([window(84, [7]), window(1600, [1]), window(10_816, [0])])
  for _ in 0..16 { egress.offer(0, frame_of(1400)) }
  for _ in 0..3 { egress.offer(1, frame_of(1514)) }

  log = run(edit egress)
  expect log.filter(line => line.starts_with("1 ")) == [
    "1 sends 1514 from 84 to 1622",
    "1 sends 1514 from 12584 to 14122",
    "1 sends 1514 from 25084 to 26622",
  ]
  expect log.filter(line => line.starts_with("0 "))[7] == "0 sends 1400 from 14184 to 15608"
  expect log.size == 19 and egress.report().cuts == 0
}

test "a frame that could only end in another queue's window is refused" {
  var egress = port_with([window(200, [0]), window(100, [7]), window(900, [1])])
  expect egress.offer(0, frame_of(each(1000, 177))) fails :never_fits
  egress.offer(0, frame_of(176))
  egress.offer(1, frame_of(200))
  expect run(edit egress) == ["0 sends 176 from 0 to 200", "1 sends 200 from 300 to 524"]
}

fn port_with_three_openings() -> Port {
  port_with([
    window(500, [0]),
    window(100, [7]),
    window(300, [0]),
    window(100, [7]),
    window(300, [0]),
    window(1000, [1]),
  ])
}

test "a frame can fill every opening of its turn" {
  var egress = port_with_three_openings()
  expect egress.offer(0, frame_of(1029)) fails :never_fits
  egress.offer(0, frame_of(1028))
  expect run(edit egress)
    == ["0 sends 476 from 0 to 500", "0 sends 276 from 600 to 900", "0 sends 276 from 1000 to 1300"]
}

test "a tick later it waits for its next turn, and the openings count as guard time" {
  var egress = port_with_three_openings()
  _ = run(edit egress, until: 1)
  egress.offer(0, frame_of(1028))
  expect run(edit egress, until: 5000) == [
    "0 sends 476 from 2300 to 2800",
    "0 sends 276 from 2900 to 3200",
    "0 sends 276 from 3300 to 3600",
  ]
  expect (egress.report().guard, egress.report().gated) == (1099, 1400)
}

test "a later opening counts only if it lasts 143 ticks" {
  var long = port_with([window(500, [0]), window(100, [7]), window(143, [0]), window(1000, [1])])
  expect long.offer(0, frame_of(596)) fails :never_fits
  long.offer(0, frame_of(595))
  expect run(edit long) == ["0 sends 476 from 0 to 500", "0 sends 119 from 600 to 743"]

  var short = port_with([window(500, [0]), window(100, [7]), window(142, [0]), window(1000, [1])])
  expect short.offer(0, frame_of(477)) fails :never_fits
  short.offer(0, frame_of(476))
  expect run(edit short) == ["0 sends 476 from 0 to 500"]
}

test "a turn runs on past the end of the cycle" {
  var egress = port_with([window(300, [0]), window(1000, [1]), window(500, [0]), window(100, [7])])
  _ = run(edit egress, until: 1300)
  expect egress.offer(0, frame_of(753)) fails :never_fits
  egress.offer(0, frame_of(752))
  expect run(edit egress) == ["0 sends 476 from 1300 to 1800", "0 sends 276 from 1900 to 2200"]
}

test "a lower queue goes while a higher one's frame would outlast its turn" {
  var egress =
    port_with([window(500, [0, 1]), window(100, [7]), window(1100, [0]), window(1600, [1])])
  egress.offer(1, frame_of(1000))
  egress.offer(0, frame_of(1000))
  expect run(edit egress) == [
    "0 sends 476 from 0 to 500",
    "0 sends 524 from 600 to 1148",
    "1 sends 1000 from 1700 to 2724",
  ]
}

test "a queue that has every unprotected window can spread a frame over many cycles" {
  var egress = port_with([window(224, [0]), window(100, [7])])
  egress.offer(0, frame_of(1400))
  pieces = transmissions(edit egress)
  expect pieces.map(piece => piece.size) == [200; 7] and pieces[6].end() == 2168
}

test "a command can still push the end of a frame into another queue's window" {
  var egress = port_with([window(1024, [0, 7]), window(1000, [1])])
  egress.offer(0, frame_of(1000))
  egress.offer(1, frame_of(200))
  expect run(edit egress, until: 300).is_empty()
  egress.offer(7, frame_of(60))
  expect run(edit egress) == [
    "0 sends 292 from 0 to 316",
    "7 sends 60 from 316 to 400",
    "0 sends 708 from 400 to 1132",
    "1 sends 200 from 1132 to 1356",
  ]
}
