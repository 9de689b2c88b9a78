import ./fixtures { open_port }
import ./helpers { frame_of }
import ./timetable { Window }

// The law is about calls that return, so this checks that one does.
test "a frame can be sent in pieces" {
  var far_end = Receiver.new()
  send_in_pieces(
    edit far_end,
    frame_of(1518),
    (1 << 48) - 2,
    3,
    [60, 61, 200, 60, 60, 900, 700],
    frame_of(60, seed: 2),
  )
  expect far_end.bulk_frame() == frame_of(1518)
}

test "a packet whose header is unharmed comes out as what it is" {
  var egress = Port.new(Timetable.new([Window { ticks: 1, open: [0, 7] }], express: [7]))
  var far_end = Receiver.new()
  for queue in [0, 7] { egress.offer(queue, frame_of(60)) }

  express: [u8; 8] = [0x55, 0x55, 0x55, 0x55, 0x55, 0x55, 0x55, 0xd5]
  first: [u8; 8] = [0, 0, 0, 0, 0, 0, 0xb8, 0xca]
  expect (try send_with_any_header(edit egress, edit far_end, 1000, express)).as_command
  expect (try send_with_any_header(edit egress, edit far_end, 1000, first)).as_picture
}

test "a cable delivers the frames that lose no piece" {
  windows = [Window { ticks: 224, open: [0] }, Window { ticks: 84, open: [7] }]
  var cable = Cable.new(Timetable.new(windows, express: [7]), Limits {})
  for seed in 0..2 { cable.offer(0, frame_of(600, seed)) }
  cable.offer(7, frame_of(60))

  var frames = List<List<u8>>()
  for position in 0..7 {
    crossing = try cable.next(10_000, is_lost: position == 2)
    if crossing.delivered is some(frame) { frames.push(frame) }
  }

  expect frames == [frame_of(60), frame_of(600, seed: 1)]
}

test "a cable delivers the frame after a withdrawn one, even if pieces of that were lost" {
  windows = [Window { ticks: 224, open: [0] }, Window { ticks: 84, open: [7] }]
  var cable = Cable.new(Timetable.new(windows, express: [7]), Limits {})
  cable.offer(0, frame_of(600))
  expect (try cable.next(400, is_lost: each(true, false))).delivered is none
  expect cable.next(400, is_lost: false) is none
  expect cable.empty(0) == 1

  cable.offer(0, frame_of(200, seed: 2))
  expect (try cable.next(10_000, is_lost: each(true, false))).delivered is none
  expect (try cable.next(10_000, is_lost: false)).sent.size == 92
  expect (try cable.next(10_000, is_lost: false)).delivered == frame_of(200, seed: 2)
}

test "a cable drops a padded command, and each padded piece of a picture" {
  windows = [Window { ticks: 224, open: [0] }, Window { ticks: 84, open: [7] }]
  var cable = Cable.new(Timetable.new(windows, express: [7]), Limits { queue_bytes: 600 })
  cable.offer(0, frame_of(600))
  cable.offer(7, frame_of(60))
  for _ in 0..4 {
    for zeros in 1..=64 { expect drops_padded(cable, 10_000, zeros) }
    expect cable.next(10_000, is_lost: false) is not none
  }
}

test "a command with the promised time is sent amid pictures" {
  var egress = Port.new(Timetable.new([Window { ticks: 1000, open: [0, 7] }], express: [7]))
  egress.offer(0, frame_of(119))
  _ = egress.next(1)
  steps = List.filled(3, Step { queue: 0, picture: frame_of(119), until: 1000 })
  expect keeps_its_promise(edit egress, 7, frame_of(60), steps)
  expect egress.report().queues[7].least_margin == 1
}

test "a command waits for all of a picture that's too short to cut" {
  var egress = open_port()
  egress.offer(0, frame_of(119))
  _ = egress.next(1)
  egress.offer(7, frame_of(60))
  expect (try next_spares_command(edit egress, 7, 1000)).end() == 143
}
