// A command with a deadline is never sent late, and its caller hears when it won't be sent.

import express { Drop, Limits, Port, Tick, last_tick }
import ../fixtures { open_port, port_with, run, window }
import ../helpers { command, express_packet, frame_of }

test "a command that has missed its window is refused, and the next is on time" {
  var egress = port_with([window(84, [7]), window(12_416, [0])])
  egress.offer(7, command(), deadline: 84)
  expect run(edit egress, until: 12_501) == ["7 sends 60 from 0 to 84"]
  expect egress.offer(7, command(), deadline: 13_501) fails :too_late
  expect run(edit egress, until: 25_000).is_empty()
  egress.offer(7, command(), deadline: 26_000)
  expect run(edit egress) == ["7 sends 60 from 25000 to 25084"]

  line = egress.report().queues[7]
  expect (line.sent, line.refused, line.dropped, line.least_margin) == (2, 1, 0, 0)
}

// Returns an open port that has been sending a picture since tick 0.
fn port_sending(picture_size: Size, until: Tick) -> Port {
  var egress = open_port()
  egress.offer(0, frame_of(picture_size))
  expect run(edit egress, until).is_empty()
  egress
}

test "a deadline counts on the earliest cut, and a refused offer cuts nothing" {
  var late = port_sending(1000, until: 300), in_time = port_sending(1000, until: 300)
  expect late.offer(7, command(), deadline: 399) fails :too_late
  expect run(edit late) == ["0 sends 1000 from 0 to 1024"]

  in_time.offer(7, command(), deadline: 400)
  expect run(edit in_time)
    == ["0 sends 292 from 0 to 316", "7 sends 60 from 316 to 400", "0 sends 708 from 400 to 1132"]
}

test "it counts on all of a picture that's too short to cut" {
  var egress = port_sending(119, until: 1)
  expect egress.offer(7, command(), deadline: 226) fails :too_late
  egress.offer(7, command(), deadline: 227)
  expect run(edit egress) == ["0 sends 119 from 0 to 143", "7 sends 60 from 143 to 227"]
}

test "it counts on a cut that has already been made for another command" {
  var egress = port_sending(1000, until: 300)
  egress.offer(6, command())
  expect run(edit egress, until: 310).is_empty()
  expect egress.offer(7, command(), deadline: 399) fails :too_late
  egress.offer(7, command(), deadline: 400)
  expect run(edit egress)[1] == "7 sends 60 from 316 to 400"
}

test "it counts on all of a command that's on the wire, however long" {
  var egress = open_port()
  egress.offer(6, frame_of(1000))
  expect run(edit egress, until: 300).is_empty()
  expect egress.offer(7, command(), deadline: 1107) fails :too_late
  egress.offer(7, command(), deadline: 1108)
  expect run(edit egress)[1] == "7 sends 60 from 1024 to 1108"
}

test "a bulk queue refuses a deadline, and an express one refuses only one that's too soon" {
  var egress = open_port()
  expect egress.offer(0, frame_of(100), deadline: 5000) fails :bulk_deadline
  expect egress.offer(7, frame_of(59), deadline: 0) fails :too_short
  expect egress.offer(7, command(), deadline: 83) fails :too_late
  egress.offer(7, command(), deadline: 84)
  expect run(edit egress) == ["7 sends 60 from 0 to 84"]
  expect egress.report().queues[0].refused == 1 and egress.report().queues[7].refused == 2
}

test "every other reason for a refusal comes before a deadline's" {
  var egress = port_with([window(200, [0, 7]), window(800, [1])], Limits { queue_bytes: 200 })
  queue = each(0, 7)
  egress.offer(queue, frame_of(150))
  expect egress.offer(queue, frame_of(59), deadline: 0) fails :too_short
  expect egress.offer(queue, frame_of(201), deadline: 0) fails :too_long
  expect egress.offer(queue, frame_of(177), deadline: 0) fails :never_fits
  expect egress.offer(queue, command(), deadline: 0) fails :queue_full
}

test "a deadline may be before the clock's start, or past its end" {
  var egress = open_port()
  expect egress.offer(7, command(), deadline: each(-1, Int.min_value())) fails :too_late
  expect run(edit egress, until: last_tick - 84).is_empty()
  egress.offer(7, command(), deadline: Int.max_value())
  expect run(edit egress, until: last_tick).size == 1
  expect egress.report().queues[7].least_margin == Int.max_value() - last_tick
}

test "commands that can't make the next opening are dropped, and the rest keep their order" {
  var egress = port_with([window(200, [7]), window(800, [0])])
  for deadline in [500, 500, 500, 1083, 1084] { egress.offer(7, command(), deadline) }
  egress.offer(7, command())
  expect run(edit egress, until: 2000) == [
    "7 sends 60 from 0 to 84",
    "7 sends 60 from 84 to 168",
    "7 drops at 168, due 500",
    "7 drops at 168, due 1083",
    "7 sends 60 from 1000 to 1084",
    "7 sends 60 from 1084 to 1168",
  ]

  report = egress.report()
  line = report.queues[7]
  expect (line.sent, line.dropped, line.least_margin) == (4, 2, 0)
  expect (report.guard, report.gated) == (32, 800)
}

test "nothing is dropped at the very tick that the caller runs until" {
  var egress = open_port()
  egress.offer(6, command(), deadline: 100)
  egress.offer(6, frame_of(70), deadline: 300)
  egress.offer(7, frame_of(100))
  egress.offer(0, frame_of(200))
  expect run(edit egress, until: 124) == ["7 sends 100 from 0 to 124"]
  expect egress.report().queues.all(line => line.dropped == 0)
  expect run(edit egress)
    == ["6 drops at 124, due 100", "6 sends 70 from 124 to 218", "0 sends 200 from 218 to 442"]

  line = egress.report().queues[6]
  expect (line.sent, line.dropped, line.least_margin) == (1, 1, 82)
  expect egress.report().queues[7].least_margin is none
}

// The first command leaves no room for the others, whose next opening is at tick 500.
fn crowded_port(second_deadline: Int) -> Port {
  var egress = port_with([window(100, [6, 7]), window(400, [0]), window(1500, [0, 6, 7])])
  egress.offer(7, command())
  egress.offer(7, command(), deadline: second_deadline)
  egress.offer(6, command(), deadline: 583)
  egress.offer(0, frame_of(1000))
  egress
}

test "higher queues drop first, and a picture isn't cut for commands that have been dropped" {
  var egress = crowded_port(second_deadline: 583)
  expect run(edit egress) == [
    "7 sends 60 from 0 to 84",
    "7 drops at 84, due 583",
    "6 drops at 84, due 583",
    "0 sends 1000 from 100 to 1124",
  ]

  line = egress.report().queues[6]
  expect (line.sent, line.worst_wait, line.worst_delay) == (0, 84, 84)
}

test "with a tick more, a command stays and the picture is cut for it" {
  var egress = crowded_port(second_deadline: 584)
  expect run(edit egress) == [
    "7 sends 60 from 0 to 84",
    "6 drops at 84, due 583",
    "0 sends 376 from 100 to 500",
    "7 sends 60 from 500 to 584",
    "0 sends 624 from 584 to 1232",
  ]
}

test "a drop gives back the command's bytes and its room, and puts nothing on the wire" {
  var egress = port_with([window(1000, [7])], Limits { queue_bytes: 130 })
  egress.offer(7, command())
  egress.offer(7, frame_of(70, seed: 2), deadline: 100)
  expect egress.next(1000) is some(:sent(_))
  expect egress.offer(7, frame_of(130)) fails :queue_full

  expect egress.next(1000) == :dropped(Drop { queue: 7, tick: 84, deadline: 100 })
  expect egress.dropped_command() == frame_of(70, seed: 2)
  expect egress.now == 84 and egress.packet() == express_packet(command())
  expect not egress.has_frames()
  egress.offer(7, frame_of(130))
}

test "a command behind another is only judged once it's the oldest" {
  var egress = port_with([window(100, [7]), window(900, [0, 7]), window(4000, [0])])
  egress.offer(7, command())
  egress.offer(7, frame_of(950))
  egress.offer(7, command(), deadline: 200)
  expect run(edit egress)
    == ["7 sends 60 from 0 to 84", "7 sends 950 from 5000 to 5974", "7 drops at 5974, due 200"]
}

test "one command that comes a tick late doesn't make the 990 after it late" {
  var egress = port_with([window(84, [7]), window(12_416, [0])])
  for number in 0..1000 {
    tick = number * 12_500 + Int(number == 9)
    _ = run(edit egress, until: tick)
    egress.offer(7, command(), deadline: tick + 1000) catch reason {
      expect reason == :too_late and number == 9
    }
  }

  _ = run(edit egress, until: last_tick)
  line = egress.report().queues[7]
  expect (line.sent, line.refused, line.dropped, line.worst_delay) == (999, 1, 0, 84)
}
