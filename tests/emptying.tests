// Emptying a queue withdraws all the frames that it can, and harms no other.

import express { Limits, QueueReport }
import ../fixtures { link_with, open_link, window }
import ../helpers { command, express_packet, frame_of, piece_packet }

test "a frame that's offered just after an emptying goes at once" {
  var link = link_with([window(1000, [0, 6, 7])])
  for _ in 0..3 { link.egress.offer(0, frame_of(1000)) }
  expect link.egress.empty(0) == 3
  expect link.egress.empty(0) == 0
  link.egress.offer(0, frame_of(200))
  expect link.run(until: 1000) == ["0 sends 200 from 0 to 224"]
  expect link.line(0) == QueueReport { sent: 1, withdrawn: 3, worst_wait: 0, worst_delay: 224 }
}

test "another queue keeps its frames, and the wire is idle after them" {
  var link = link_with([window(1000, [1]), window(1000, [0])])
  for _ in 0..2 { link.egress.offer(0, frame_of(500)) }
  for _ in 0..2 { link.egress.offer(1, frame_of(400)) }
  expect link.run(until: 300).is_empty()
  expect link.egress.empty(0) == 2
  expect link.run(until: 2000) == ["1 sends 400 from 0 to 424", "1 sends 400 from 424 to 848"]
  expect link.line(0) == QueueReport { withdrawn: 2, worst_wait: 300, worst_delay: 300 }
  expect link.egress.report().idle == 1152 and link.egress.report().wasted() == 0
}

test "a full queue has room again" {
  var link = link_with([window(1000, [7]), window(2000, [0])])
  for _ in 0..43 { link.egress.offer(0, frame_of(1500)) }
  expect link.egress.offer(0, frame_of(1500)) fails :queue_full
  expect link.run(until: 400).is_empty()
  expect link.egress.empty(0) == 43
  link.egress.offer(0, frame_of(1500))
  expect link.run(until: 3000) == ["0 sends 1500 from 1000 to 2524"]
  expect link.line(0)
    == QueueReport { sent: 1, refused: 1, withdrawn: 43, worst_wait: 600, worst_delay: 2124 }
}

test "a withdrawn command isn't a drop, even if its deadline has passed" {
  var link = link_with([window(200, [7]), window(800, [0])])
  for _ in 0..3 { link.egress.offer(7, command()) }
  link.egress.offer(7, command(), deadline: 500)
  expect link.run(until: 600) == ["7 sends 60 from 0 to 84", "7 sends 60 from 84 to 168"]
  expect link.egress.empty(7) == 2
  expect link.run(until: 2000).is_empty()
  expect link.line(7) == QueueReport { sent: 2, withdrawn: 2, worst_wait: 600, worst_delay: 600 }

  report = link.egress.report()
  expect (report.guard, report.gated, report.idle) == (32, 400, 1400)
}

test "a stale command is either withdrawn or dropped, whichever comes first" {
  (until, withdrawn, dropped) = each((168, 1, 0), (169, 0, 1))
  var link = link_with([window(200, [7]), window(800, [0])])
  for _ in 0..3 { link.egress.offer(7, command(), deadline: 500) }
  log = link.run(until)
  expect log[..2] == ["7 sends 60 from 0 to 84", "7 sends 60 from 84 to 168"]
  expect log.size == 2 + dropped and log[2..].all(line => line == "7 drops at 168, due 500")
  expect link.egress.empty(7) == withdrawn
  expect link.run().is_empty()

  line = link.line(7)
  expect (line.withdrawn, line.dropped, line.least_margin) == (withdrawn, dropped, 332)
}

test "a picture that was held back for a withdrawn command starts at once" {
  var link = link_with([window(100, [0]), window(900, [0, 7])])
  link.egress.offer(7, command())
  link.egress.offer(0, frame_of(100))
  expect link.run(until: 40).is_empty()
  expect link.egress.empty(7) == 1
  expect link.run() == ["0 sends 100 from 40 to 164"] and link.egress.report().guard == 40
}

test "a picture that's due to be cut for a withdrawn command is still cut there" {
  var link = link_with([window(500, [0]), window(1500, [0, 7])])
  link.egress.offer(7, command())
  link.egress.offer(0, frame_of(1000))
  expect link.run(until: 300).is_empty()
  expect link.egress.empty(7) == 1
  expect link.run() == ["0 sends 476 from 0 to 500", "0 sends 524 from 500 to 1048"]
  expect link.delivered == [frame_of(1000)] and link.egress.report().cuts == 1
}

test "such a cut can push the picture's end past its gate, as any command's can" {
  var link = link_with([window(500, [0]), window(524, [0, 7]), window(976, [1])])
  link.egress.offer(7, command())
  link.egress.offer(0, frame_of(1000))
  expect link.run(until: 300).is_empty()
  expect link.egress.empty(7) == 1
  expect link.run() == ["0 sends 476 from 0 to 500", "0 sends 524 from 500 to 1048"]
}

test "a command that's on the wire is sent, however long, and those behind it are withdrawn" {
  var link = open_link()
  for seed in 0..3 { link.egress.offer(7, frame_of(1000, seed), deadline: 5000) }
  expect link.run(until: 1).is_empty()
  expect link.egress.empty(7) == 2
  expect link.egress.empty(7) == 0
  link.egress.offer(7, command())
  expect link.run() == ["7 sends 1000 from 0 to 1024", "7 sends 60 from 1024 to 1108"]
  expect link.delivered == [frame_of(1000, seed: 0), command()]

  line = link.line(7)
  expect (line.sent, line.withdrawn, line.least_margin) == (2, 2, 3976)
}

test "a suspended picture is withdrawn, and gives the receiver's buffer up to the next" {
  var link = open_link()
  link.egress.offer(0, frame_of(1000))
  expect link.run(until: 300).is_empty()
  link.egress.offer(7, command())
  link.egress.offer(1, frame_of(200))

  // That's before the command starts, while it's on the wire, and as it ends.
  until = each(316, 350, 400)
  log = link.run(until)
  expect link.egress.empty(0) == 1
  expect log + link.run()
    == ["0 sends 292 from 0 to 316", "7 sends 60 from 316 to 400", "1 sends 200 from 400 to 624"]
  expect link.delivered == [command(), frame_of(200)] and link.receiver.discarded == 1
  expect link.line(0) == QueueReport { withdrawn: 1, worst_wait: 0, worst_delay: until }
}

test "another queue's suspended picture still resumes" {
  var link = link_with([window(500, [0, 1]), window(100, [7])])
  for queue in [0, 1] { link.egress.offer(queue, frame_of(700, seed: queue)) }
  expect link.run(until: 550) == ["1 sends 476 from 0 to 500"]
  expect link.egress.empty(0) == 1
  expect link.run() == ["1 sends 224 from 600 to 848"]
  expect link.delivered == [frame_of(700, seed: 1)]
}

test "a picture on the wire is cut as soon as is legal, and doesn't come out" {
  (size, until, piece) =
    each((1000, 1, 60), (1000, 68, 60), (1000, 69, 61), (1000, 948, 940), (120, 68, 60))
  var link = open_link()
  for _ in 0..2 { link.egress.offer(0, frame_of(size)) }
  expect link.run(until).is_empty()
  expect link.egress.empty(0) == 2 and not link.egress.has_frames()
  link.egress.offer(0, frame_of(200, seed: 2))

  end = piece + 24
  expect link.run() == ["0 sends {piece} from 0 to {end}", "0 sends 200 from {end} to {end + 224}"]
  expect link.delivered == [frame_of(200, seed: 2)] and link.egress.report().cuts == 1
  expect link.line(0).sent == 1 and link.line(0).withdrawn == 2
}

test "a picture that's too short or too far gone to cut is sent, and isn't counted as withdrawn" {
  (size, until) = each((119, 1), (120, 69), (1000, 949), (1000, 1023))
  var link = open_link()
  for seed in 0..2 { link.egress.offer(0, frame_of(size, seed)) }
  expect link.run(until).is_empty()
  expect link.egress.empty(0) == 1
  expect link.run() == ["0 sends {size} from 0 to {size + 24}"]
  expect link.delivered == [frame_of(size, seed: 0)]
  expect link.line(0)
    == QueueReport { sent: 1, withdrawn: 1, worst_wait: until, worst_delay: size + 24 }
}

test "a picture whose piece is past cutting is still withdrawn, if that isn't its last" {
  var link = link_with([window(500, [0]), window(100, [7])])
  link.egress.offer(0, frame_of(536))
  expect link.run(until: each(484, 485, 499)).is_empty()
  expect link.egress.empty(0) == 1
  expect link.run() == ["0 sends 476 from 0 to 500"]
  expect link.delivered.is_empty() and link.egress.report().wasted() == 24
}

test "a resumed picture is withdrawn only while its rest can be cut" {
  (until, count, piece) = each((772, 1, 164), (773, 0, 224))
  var link = link_with([window(500, [0]), window(100, [7])])
  link.egress.offer(0, frame_of(700))
  expect link.run(until) == ["0 sends 476 from 0 to 500"]
  expect link.egress.empty(0) == count

  // A second emptying finds only the frame that came since.
  link.egress.offer(0, frame_of(100))
  expect link.egress.empty(0) == 1
  expect link.run() == ["0 sends {piece} from 600 to {624 + piece}"]
  expect link.delivered == List.filled(1 - count, frame_of(700))
}

test "a withdrawn piece keeps its bytes when its room is taken, and the last packet stays" {
  var link = link_with([window(1000, [0, 7])], Limits { queue_bytes: 1000 })
  link.egress.offer(7, command())
  link.egress.offer(0, frame_of(1000))
  expect link.run(until: 384) == ["7 sends 60 from 0 to 84"]
  expect link.egress.empty(0) == 1
  link.egress.offer(0, frame_of(1000, seed: 2))
  expect link.egress.packet() == express_packet(command())

  expect link.run(until: 400) == ["0 sends 292 from 84 to 400"]
  expect link.egress.packet()
    == piece_packet(frame_of(1000), 0, 292, number: 0, piece: 0, serial: 0)
  expect link.run() == ["0 sends 1000 from 400 to 1424"]
  expect link.delivered == [command(), frame_of(1000, seed: 2)]
}

test "a frame behind a withdrawn piece is reported as waiting" {
  var link = open_link()
  link.egress.offer(0, frame_of(1000))
  expect link.run(until: 10).is_empty()
  expect link.egress.empty(0) == 1
  expect link.run(until: 20).is_empty()
  expect link.line(0) == QueueReport { withdrawn: 1, worst_wait: 0, worst_delay: 10 }

  link.egress.offer(0, frame_of(100))
  expect link.run(until: 70).is_empty()
  expect link.line(0) == QueueReport { withdrawn: 1, worst_wait: 50, worst_delay: 50 }
}

test "a deadline counts on the end of a withdrawn piece" {
  var link = open_link()
  link.egress.offer(0, frame_of(1000))
  expect link.run(until: 300).is_empty()
  expect link.egress.empty(0) == 1
  expect link.run(until: 310).is_empty()
  expect link.egress.offer(7, command(), deadline: 399) fails :too_late
  link.egress.offer(7, command(), deadline: 400)
  expect link.run() == ["0 sends 292 from 0 to 316", "7 sends 60 from 316 to 400"]
}

test "a queue can be emptied while another queue's withdrawn piece is on the wire" {
  var link = link_with([window(1000, [0, 1, 7])])
  for queue in [1, 0] { link.egress.offer(queue, frame_of(1000)) }
  expect link.run(until: 300).is_empty() and link.egress.empty(1) == 1
  expect link.run(until: 310).is_empty() and link.egress.empty(0) == 1
  link.egress.offer(0, frame_of(500))
  expect link.run(until: 320) == ["1 sends 292 from 0 to 316"] and link.egress.empty(0) == 1
  link.egress.offer(1, frame_of(100))
  expect link.run(until: 1000) == ["0 sends 60 from 316 to 400", "1 sends 100 from 400 to 524"]
  expect link.delivered == [frame_of(100)] and link.receiver.discarded == 2
  expect link.egress.report().cuts == 2 and link.egress.report().wasted() == 48
}

test "the picture that follows a withdrawn one also makes way for a waiting command" {
  var link = link_with([window(500, [0]), window(1500, [0, 7])])
  link.egress.offer(7, command(), deadline: 584)
  link.egress.offer(0, frame_of(1000))
  expect link.run(until: 200).is_empty() and link.egress.empty(0) == 1
  link.egress.offer(0, frame_of(400))
  expect link.run() == [
    "0 sends 192 from 0 to 216",
    "0 sends 260 from 216 to 500",
    "7 sends 60 from 500 to 584",
    "0 sends 140 from 584 to 748",
  ]

  expect link.line(7).least_margin == 0
  expect link.delivered == [command(), frame_of(400)] and link.receiver.discarded == 1
}

test "the bytes that a withdrawn picture had sent count as useful time" {
  var link = link_with([window(1000, [0, 7])])
  link.egress.offer(0, frame_of(1500))
  expect link.run(until: 1448).is_empty() and link.egress.empty(0) == 1
  expect link.run(until: 1464) == ["0 sends 1440 from 0 to 1464"]
  expect link.delivered.is_empty() and link.receiver.discarded == 0
  expect link.egress.report().useful() == 1440 and link.egress.report().wasted() == 24
}
