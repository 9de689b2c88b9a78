import ./fixtures { open_port, port_with, run, transmissions, window }
import ./helpers { cut_at, express_packet, frame_of, piece_packet }
import ./report { QueueReport }
import ./timetable { Window }

test "express queues go first, and then the higher number" {
  var egress = Port.new(Timetable.new([window(9, [0, 1, 2, 3])], express: [0, 2]))
  for queue in 0..4 { egress.offer(queue, frame_of(76)) }
  expect run(edit egress) == [
    "2 sends 76 from 0 to 100",
    "0 sends 76 from 100 to 200",
    "3 sends 76 from 200 to 300",
    "1 sends 76 from 300 to 400",
  ]
  expect not egress.has_frames() and egress.now == 100_000
}

test "a transmission is returned when it ends, with its packet" {
  var egress = open_port()
  egress.offer(7, frame_of(60))
  egress.offer(0, frame_of(70))
  expect egress.next(83) is none and egress.now == 83
  expect egress.next(84) is not none and egress.packet() == express_packet(frame_of(60))
  expect egress.next(500) is not none and egress.now == 178
  expect egress.packet() == piece_packet(frame_of(70), 0, 70, number: 0, piece: 0, serial: 0)
}

test "a frame waits for its gate, and has to end before that closes" {
  var egress = port_with([window(500, [0]), window(84, [7]), window(84, [6, 7])])
  for _ in 0..3 { egress.offer(7, frame_of(60)) }
  expect run(edit egress)
    == ["7 sends 60 from 500 to 584", "7 sends 60 from 584 to 668", "7 sends 60 from 1168 to 1252"]
}

test "a frame passes up any number of short openings, and they count as guard time" {
  pairs = each(1, 2, 200)
  var egress = port_with(List.filled_by(2 * pairs, i => {
    if i % 2 == 1 {
      window(1000, [0])
    } else {
      window(if i == 0 { 300 } else { 84 }, [7])
    }
  }))

  for _ in 0..2 { egress.offer(7, frame_of(200)) }
  cycle = 216 + 1084 * pairs
  expect run(edit egress, until: 2 * cycle)
    == ["7 sends 200 from 0 to 224", "7 sends 200 from {cycle} to {cycle + 224}"]
  expect (egress.report().guard, egress.report().gated) == (76 + 84 * (pairs - 1), 1000 * pairs)
}

test "a lower queue uses the room that a higher one's frame doesn't fit in" {
  var egress = port_with([window(300, [6, 7]), window(100, [])])
  _ = run(edit egress, until: 200)
  egress.offer(7, frame_of(77))
  egress.offer(6, frame_of(76))
  expect run(edit egress) == ["6 sends 76 from 200 to 300", "7 sends 77 from 400 to 501"]
}

test "a frame is refused, and only counted, if it can't be sent or stored" {
  var egress = port_with([window(200, [7, 0]), window(1, [0])], Limits { queue_bytes: 2000 })
  expect egress.offer(7, frame_of(59)) fails :too_short
  expect egress.offer(0, frame_of(1519)) fails :too_long
  expect egress.offer(7, frame_of(177)) fails :never_fits
  expect egress.offer(1, frame_of(60)) fails :never_fits
  egress.offer(0, frame_of(1518))
  expect egress.offer(0, frame_of(483)) fails :queue_full
  egress.offer(0, frame_of(482))
  expect run(edit egress) == ["0 sends 1518 from 0 to 1542", "0 sends 482 from 1542 to 2048"]
  expect egress.report().queues[0].refused == 2 and egress.report().queues[7].refused == 2
}

test "an opened queue has all its room, and one that's never opened gives the usual refusals" {
  var egress = port_with([window(1000, [0, 7]), window(200, [7])], Limits { queue_bytes: 64 << 20 })
  picture = frame_of(1500)
  for _ in 0..44_739 { egress.offer(0, picture) }
  expect egress.offer(0, picture) fails :queue_full
  expect egress.offer(3, frame_of(59)) fails :too_short
  expect egress.offer(3, frame_of(1519)) fails :too_long
  expect egress.offer(3, frame_of(100)) fails :never_fits
  expect egress.empty(3) == 0
}

test "a port whose queues hold nothing refuses every frame, and stays idle" {
  var egress = port_with([window(1000, [0, 7])], Limits { queue_bytes: 0 })
  expect egress.offer(0, frame_of(59)) fails :too_short
  expect egress.offer(0, frame_of(60)) fails :too_long
  expect egress.offer(7, frame_of(60), deadline: 0) fails :too_long
  expect egress.empty(0) == 0
  expect run(edit egress, until: 1000).is_empty() and egress.report().idle == 1000
}

test "the clock can jump to its very end" {
  var egress = port_with([window(100, [7]), window(28, [])])
  expect run(edit egress, until: last_tick - 129).is_empty()
  for _ in 0..2 { egress.offer(7, frame_of(60)) }
  expect run(edit egress, until: last_tick)
    == ["7 sends 60 from {last_tick - 128} to {last_tick - 44}"]
}

test "a bulk frame is cut to end as a protected window begins, and resumes after it" {
  var egress = port_with([window(500, [0]), window(100, [7])])
  egress.offer(0, frame_of(1000))
  egress.offer(7, frame_of(60))
  expect run(edit egress) == [
    "0 sends 476 from 0 to 500",
    "7 sends 60 from 500 to 584",
    "0 sends 464 from 600 to 1088",
    "0 sends 60 from 1200 to 1284",
  ]
}

test "a frame that can't be cut waits until after the protected window" {
  var egress = port_with([window(500, [0]), window(100, [])])
  _ = run(edit egress, until: 358)
  egress.offer(0, frame_of(119))
  expect run(edit egress) == ["0 sends 119 from 600 to 743"]
}

test "a suspended frame goes before other bulk frames, even through a closed gate" {
  var egress = port_with([window(524, [0, 7]), window(100, []), window(900, [1])])
  egress.offer(1, frame_of(60))
  expect egress.interrupted_at(400, picture_size: 500) == [
    "0 sends 392 from 0 to 416",
    "7 sends 60 from 416 to 500",
    "0 sends 108 from 624 to 756",
    "1 sends 60 from 756 to 840",
  ]
}

test "a frame isn't cut merely to hand over to another bulk queue" {
  var egress = port_with([window(600, [0]), window(600, [1])])
  for _ in 0..2 { egress.offer(0, frame_of(400)) }
  expect egress.offer(0, frame_of(577)) fails :never_fits
  expect run(edit egress) == ["0 sends 400 from 0 to 424", "0 sends 400 from 1200 to 1624"]
}

test "a frame that could start but might never finish is refused" {
  var egress = port_with([window(142, [0]), window(100, [])])
  expect egress.offer(0, frame_of(237)) fails :never_fits

  var roomier = port_with([window(143, [0]), window(100, [])])
  roomier.offer(0, frame_of(238))
  expect run(edit roomier) == ["0 sends 119 from 0 to 143", "0 sends 119 from 243 to 386"]
}

test "a frame is accepted if it's too short for any cut to leave a rest that doesn't fit" {
  var egress = port_with([window(142, [0]), window(100, [])])
  expect egress.offer(0, frame_of(179)) fails :never_fits

  // It starts at the last moment, and so leaves the longest rest that it can.
  _ = run(edit egress, until: 58)
  egress.offer(0, frame_of(178))
  expect run(edit egress) == ["0 sends 60 from 58 to 142", "0 sends 118 from 242 to 384"]
}

test "pieces and frames are numbered in turn" {
  var egress = port_with([window(143, [0]), window(100, [])])
  frame = frame_of(7 * 119)
  for number in 0..5 {
    egress.offer(0, frame)
    for expected in cut_at(
      frame,
      [119, 238, 357, 476, 595, 714],
      number,
      first_serial: 7 * number,
    ) {
      expect egress.next(last_tick) is not none and egress.packet() == expected
    }
  }
}

// Sends a picture at tick 0, and offers a command at `tick`.
fn Port.interrupted_at(edit self, tick: Tick, picture_size: Size = 1000) -> List<Text> {
  @offer(0, frame_of(picture_size))
  before = run(edit self, until: tick)
  @offer(7, frame_of(60))
  before + run(edit self)
}

test "a command cuts a bulk frame at the byte that's on the wire" {
  var egress = open_port()
  expect egress.interrupted_at(308)
    == ["0 sends 300 from 0 to 324", "7 sends 60 from 324 to 408", "0 sends 700 from 408 to 1132"]
}

test "a command waits until the first piece is long enough" {
  var egress = open_port()
  expect egress.interrupted_at(each(1, 68))
    == ["0 sends 60 from 0 to 84", "7 sends 60 from 84 to 168", "0 sends 940 from 168 to 1132"]
}

test "a command lets a frame finish if too little of it is left" {
  var just_in_time = open_port(), too_late = open_port()
  expect just_in_time.interrupted_at(948)
    == ["0 sends 940 from 0 to 964", "7 sends 60 from 964 to 1048", "0 sends 60 from 1048 to 1132"]
  expect too_late.interrupted_at(949)
    == ["0 sends 1000 from 0 to 1024", "7 sends 60 from 1024 to 1108"]
}

test "a command never waits more than 143 ticks for bulk traffic" {
  size = each(60, 119, 120, 121, 300)
  for tick in 0..size + 30 {
    var egress = open_port()
    egress.offer(0, frame_of(size))
    _ = run(edit egress, until: tick)
    egress.offer(7, frame_of(60))
    all = transmissions(edit egress)
    command = try all.first_where(sent => sent.queue == 7)
    expect command.start - tick <= 143
  }
}

// Queue 7's gate is always open. The others come and go, and ticks 520 to 620 are protected.
test "nor does a burst of commands, amid changing gates and pictures from two queues" {
  windows = [window(150, [0, 7]), window(1, [0, 6, 7]), window(369, [0, 1, 7]), window(100, [6, 7])]
  timetable = Timetable.new(windows, express: [6, 7])
  size = each(119, 120, 179, 700)
  pictures = [frame_of(size), frame_of(min(size, 345))]  // Queue 1's turn holds 345 bytes.
  command = frame_of(60)
  for tick in 0..1240 by 3 {
    var egress = Port.new(timetable, Limits { queue_bytes: 2800 })
    for i in 0..8 { egress.offer(i % 2, pictures[i % 2]) }
    egress.offer(6, command)
    _ = run(edit egress, until: tick)
    for _ in 0..3 { egress.offer(7, command) }

    var bulk_ticks = 0, commands = 0
    while commands < 3 {
      :sent(sent) = try egress.next(last_tick) else panic("a frame without a deadline was dropped")
      if sent.queue == 7 { commands += 1 }
      if sent.queue < 6 { bulk_ticks += sent.end() - max(sent.start, tick) }
    }

    expect bulk_ticks <= if timetable.is_protected(tick) { 0 } else { 143 }
  }
}

test "a cut is timed to free the wire just as the command's gate opens" {
  var egress = port_with([window(400, [0]), window(84, [0, 7])])
  expect egress.interrupted_at(each(0, 10, 384))
    == ["0 sends 376 from 0 to 400", "7 sends 60 from 400 to 484", "0 sends 624 from 484 to 1132"]
}

// Each picture takes 1,250 ticks, and ends 40 ticks after the command's gate has opened.
test "pictures can't keep a waiting command out of its opening" {
  var egress = port_with([window(1210, [0]), window(84, [0, 7]), window(1206, [0])])
  egress.offer(7, frame_of(60))
  for _ in 0..50 { egress.offer(0, frame_of(1226)) }
  expect run(edit egress).first_where(line => line.starts_with("7 "))
    == "7 sends 60 from 1210 to 1294"
}

test "a frame is cut early, if the command's gate would open during its last 60 bytes" {
  var egress = port_with([window(1000, [0]), window(84, [0, 7])])
  expect egress.interrupted_at(each(0, 10, 948))
    == ["0 sends 940 from 0 to 964", "7 sends 60 from 1000 to 1084", "0 sends 60 from 1084 to 1168"]
  expect egress.report().guard == 36
}

test "a frame is held back for a command's opening, unless it can be out of the way in time" {
  var egress = port_with([window(142, [0, 1]), window(84, [0, 1, 7])])
  egress.offer(7, frame_of(60))
  egress.offer(1, frame_of(119))
  egress.offer(0, frame_of(118))
  expect run(edit egress)
    == ["0 sends 118 from 0 to 142", "7 sends 60 from 142 to 226", "1 sends 119 from 226 to 369"]
}

// The first window takes a whole picture, or half of one. Then the port has to search.
test "past short openings too, a piece goes only if it's over when the command's gate opens" {
  short: List<Window> = [window(84, [0]), window(6, []), window(5, [0]), window(5, [])]
  pictures = each(1, 2)
  room = each(83, 84)
  var egress = port_with(short + [window(room, [0]), window(500, [0, 7])])
  egress.offer(7, frame_of(60))
  for _ in 0..pictures { egress.offer(0, frame_of(120 / pictures)) }
  expect run(edit egress)
    == if room == 84 {
      ["0 sends 60 from 0 to 84", "0 sends 60 from 100 to 184", "7 sends 60 from 184 to 268"]
    } else {
      ["0 sends 60 from 0 to 84", "7 sends 60 from 183 to 267", "0 sends 60 from 267 to 351"]
    }
}

test "nothing is cut for a command that would miss its gate" {
  var egress = port_with([window(400, [0, 7]), window(1000, [0])])
  expect egress.interrupted_at(301)
    == ["0 sends 1000 from 0 to 1024", "7 sends 60 from 1400 to 1484"]
}

test "an express frame is never cut" {
  var egress = open_port()
  egress.offer(6, frame_of(1000))
  _ = run(edit egress, until: 100)
  egress.offer(7, frame_of(60))
  expect run(edit egress) == ["6 sends 1000 from 0 to 1024", "7 sends 60 from 1024 to 1108"]
}

test "the report gives the worst waits, and accounts for every tick" {
  var egress = port_with([window(550, [0]), window(200, [7])])
  egress.offer(0, frame_of(550))
  egress.offer(7, frame_of(60))
  expect run(edit egress, until: 1000)
    == ["0 sends 490 from 0 to 514", "7 sends 60 from 550 to 634", "0 sends 60 from 750 to 834"]

  totals = egress.report()
  expect totals.queues[0] == QueueReport { sent: 1, worst_wait: 0, worst_delay: 834 }
  expect totals.queues[7] == QueueReport { sent: 1, worst_wait: 550, worst_delay: 634 }
  expect (totals.cut_overhead(), totals.guard, totals.gated) == (24, 36, 116)
  expect (totals.wasted(), totals.useful(), totals.idle) == (176, 574 + 84, 166)
}

test "frames that are still queued count toward the worst waits" {
  var egress = open_port()
  egress.offer(7, frame_of(1500))
  egress.offer(0, frame_of(60))
  _ = run(edit egress, until: 100)
  egress.offer(7, frame_of(60))
  _ = run(edit egress, until: 900)
  expect egress.report().queues[0] == QueueReport { worst_wait: 900, worst_delay: 900 }
  expect egress.report().queues[7] == QueueReport { worst_wait: 800, worst_delay: 900 }
}

test "no frame that's accepted gets stuck, however short the time between protected windows" {
  for ticks in 83..146 {
    for size in 60..260 {
      var egress = port_with([window(ticks, [0]), window(1, [])], Limits { queue_bytes: 260 })
      egress.offer(0, frame_of(size)) catch _ { continue }
      _ = run(edit egress, until: 1000)
      expect not egress.has_frames()
    }
  }
}
