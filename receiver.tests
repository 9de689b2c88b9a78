import ./fixtures { bulk_from, without }
import ./helpers { cut_at, express_packet, frame_of, piece_packet }

test "an express frame passes between two pieces" {
  picture = frame_of(300)
  command = frame_of(60, seed: 2)
  pieces = cut_at(picture, [100])
  var receiver = Receiver.new()
  expect receiver.receive(pieces[0]) == :partial
  expect receiver.receive(express_packet(command)) == :express(command)
  expect receiver.is_stitching() and receiver.bulk_frame().is_empty()
  expect receiver.receive(pieces[1]) == :bulk and receiver.bulk_frame() == picture
  expect not receiver.is_stitching() and receiver.discarded == 0
}

// How far each piece is above the minimum. With 64 pieces, the count wraps around many times.
type Extras = List<u8> where it.size <= 64

test "a frame comes out byte for byte, however it was cut" (extras: Extras, last: u8, number: u8) {
  var positions = List<Int>(), size = 0
  for extra in extras {
    size += 60 + Int(extra)
    positions.push(size)
  }

  frame = frame_of(size + 60 + Int(last))
  var receiver = Receiver.new(frame.size)
  expect bulk_from(edit receiver, cut_at(frame, positions, number)) == [frame]
}

// Two frames in a row, and every choice of pieces to lose. That includes runs of four, which the
// counts can't see, and the end of one frame together with the start of the next.
test "a frame comes out only if none of its pieces is lost" {
  first = frame_of(420)
  second = frame_of(240, seed: 2)

  // With four frames lost in between, the second has the same number as the first.
  number = each(1, 4)
  packets = cut_at(first, [60, 120, 180, 240, 300, 360])
    + cut_at(second, [60, 120, 180], number, first_serial: 6 + number)
  for lost in 0..1 << 11 {
    var receiver = Receiver.new(), expected = List<List<u8>>()
    kept = without(packets, position => (lost >> position) & 1 == 1)
    if lost & 0x7f == 0 { expected.push(first) }
    if lost >> 7 == 0 { expected.push(second) }
    expect bulk_from(edit receiver, kept) == expected
  }
}

test "a piece is refused if its serial number is off in any bit, and the numbers wrap around" {
  frame = frame_of(120)
  serial = each(0, (1 << 32) - 1, (1 << 48) - 1)
  pieces = cut_at(frame, [60], first_serial: serial)
  var receiver = Receiver.new()
  expect bulk_from(edit receiver, pieces) == [frame]
  for bit in 0..48 {
    wrong = piece_packet(frame, 60, 120, number: 0, piece: 1, serial: (serial + 1) ^ (1 << bit))
    expect receiver.receive(pieces[0]) == :partial
    expect receiver.receive(wrong) == :dropped(:out_of_sequence)
  }
}

test "a gap in the pieces discards the frame, once" {
  pieces = cut_at(frame_of(240), [60, 120, 180])
  var receiver = Receiver.new()
  expect receiver.receive(pieces[0]) == :partial
  expect receiver.receive(pieces[2]) == :dropped(:out_of_sequence)
  expect receiver.receive(pieces[1]) == :dropped(:out_of_sequence)
  expect receiver.discarded == 1
}

test "a lost last piece is noticed when the next frame starts" {
  next = frame_of(60, seed: 2)
  var receiver = Receiver.new()
  expect bulk_from(edit receiver, [cut_at(frame_of(120), [60])[0], cut_at(next, [], 1)[0]])
    == [next]
  expect receiver.discarded == 1
}

test "a piece that arrives twice isn't stitched in twice" {
  pieces = cut_at(frame_of(180), [60, 120])
  var receiver = Receiver.new()
  expect bulk_from(edit receiver, [pieces[0], pieces[1], pieces[1], pieces[2]]).is_empty()
}

test "any one flipped bit loses the frame" {
  pieces = cut_at(frame_of(180), [60, 120])
  victim = each(0..3)
  for bit in 0..72 * 8 {
    var receiver = Receiver.new(), packets = copy pieces
    packets[victim][bit / 8] ^= u8(1 << (bit % 8))
    expect bulk_from(edit receiver, packets).is_empty()
  }
}

test "a damaged express frame and noise leave the buffer alone" {
  picture = frame_of(120)
  pieces = cut_at(picture, [60])
  var receiver = Receiver.new(), command = express_packet(frame_of(60))
  command[20] ^= 1
  expect receiver.receive(pieces[0]) == :partial
  expect receiver.receive(command) == :dropped(:damaged)
  expect receiver.receive([u8(0); 80]) == :dropped(:unreadable)
  expect receiver.receive(pieces[1]) == :bulk and receiver.bulk_frame() == picture
}

test "a frame that outgrows the buffer is dropped, whether it was cut or not" {
  frame = frame_of(121)
  pieces = cut_at(frame, [60])
  var receiver = Receiver.new(120)
  expect receiver.receive(cut_at(frame, [])[0]) == :dropped(:too_long)
  expect receiver.receive(pieces[0]) == :partial
  expect receiver.receive(pieces[1]) == :dropped(:too_long)
  expect not receiver.is_stitching()
}
