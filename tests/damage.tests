// Damages packets between a real port and a real receiver. A frame may be lost that way, but
// nothing may come out that wasn't sent.

import express { Limits, Port, Receiver, Tick, Timetable, Window, last_tick }
import ../helpers { frame_of }

type Traffic { command: List<u8>, pictures: List<List<u8>>, packets: List<List<u8>> = [] }

// Three pieces of a picture, with a command after the first, and then a picture that isn't cut.
fn Traffic.new() -> Traffic {
  var traffic = Traffic { command: frame_of(60), pictures: [frame_of(300, 2), frame_of(60, 3)] }
  windows = [Window { ticks: 144, open: [0] }, Window { ticks: 84, open: [7] }]
  var egress = Port.new(Timetable.new(windows, express: [7]))
  egress.offer(7, traffic.command)
  for picture in traffic.pictures { egress.offer(0, picture) }
  while egress.next(last_tick) is not none { traffic.packets.push(copy egress.packet()) }
  expect traffic.packets.size == 5
  traffic
}

// Flips the bits of `flips` in one packet, from byte `at` on.
fn Traffic.expect_nothing_false(self, victim: Size, at: Size, flips: [u8]) {
  var receiver = Receiver.new(), damaged = copy @packets[victim]
  for i, bits in flips { damaged[at + i] ^= bits }
  for position, bytes in @packets {
    match receiver.receive(if position == victim { damaged[..] } else { bytes[..] }) {
      :express(frame) => expect frame == @command
      :bulk => expect @pictures.has(copy receiver.bulk_frame())
      :partial | :dropped(_) => {}
    }
  }
}

test "no damage to one byte of a header turns a picture into a command, or the reverse" {
  traffic = Traffic.new()
  victim = each(0..5)
  for at in 0..8 {
    for bits in 1..256 { traffic.expect_nothing_false(victim, at, [u8(bits)]) }
  }
}

test "a short run of inverted bytes doesn't make part of a picture look whole" {
  traffic = Traffic.new()
  victim = each(0..5)
  for length in 1..=3 {
    for at in 0..=traffic.packets[victim].size - length {
      traffic.expect_nothing_false(victim, at, List.filled(length, u8(0xff)))
    }
  }
}

fn open_port() -> Port {
  Port.new(Timetable.new([Window { ticks: 1000, open: [0, 7] }], express: [7]))
}

fn packets_until(edit egress: Port, until: Tick = last_tick) -> List<List<u8>> {
  var packets = List<List<u8>>()
  while egress.next(until) is not none { packets.push(copy egress.packet()) }
  packets
}

// README.md's first example: three pieces of a picture, with a command after the first.
fn cut_picture() -> List<List<u8>> {
  windows = [Window { ticks: 1000, open: [0, 7] }, Window { ticks: 200, open: [7] }]
  var egress = Port.new(Timetable.new(windows, express: [7]))
  egress.offer(0, List.filled(1500, u8(0xaa)))
  expect egress.next(300) is none
  egress.offer(7, List.filled(60, u8(0x01)))
  packets = packets_until(edit egress)
  expect packets.map(bytes => bytes.size) == [304, 72, 588, 644]
  packets
}

// A withdrawn picture's piece, and then a whole picture.
fn withdrawn_picture() -> List<List<u8>> {
  var egress = open_port()
  egress.offer(0, List.filled(1500, u8(0xaa)))
  expect egress.next(300) is none and egress.empty(0) == 1
  egress.offer(0, List.filled(200, u8(0xbb)))
  packets = packets_until(edit egress)
  expect packets.map(bytes => bytes.size) == [304, 212]
  packets
}

// What a new receiver makes of each packet, and how many frames it has then discarded.
fn answers_to(packets: [List<u8>]) -> Text {
  var receiver = Receiver.new(), answers = List<Text>()
  for bytes in packets {
    answers.push(match receiver.receive(bytes) {
      :express(_) => "command"
      :bulk => "picture of {receiver.bulk_frame().size}"
      :partial => "piece"
      :dropped(fault) => "{fault.name}"
    })
  }

  "{answers.join(", ")}; {receiver.discarded} discarded"
}

const without_first_piece = "damaged, command, out_of_sequence, out_of_sequence; 0 discarded"
const without_middle_piece = "piece, command, damaged, out_of_sequence; 1 discarded"
const without_withdrawn_piece = "damaged, picture of 200; 0 discarded"

fn padded(take packets: List<List<u8>>, victim: Size, zeros: Size) -> List<List<u8>> {
  packets[victim].grow_by(zeros, 0)
  packets
}

test "a padded first, middle or withdrawn piece is dropped as damaged" {
  for zeros in 1..=64 {
    expect answers_to(padded(cut_picture(), 0, zeros)) == without_first_piece
    expect answers_to(padded(cut_picture(), 2, zeros)) == without_middle_piece
    expect answers_to(padded(withdrawn_picture(), 0, zeros)) == without_withdrawn_piece
  }
}

// XORs one packet's bytes at the given positions with the given masks.
fn flipped(take packets: List<List<u8>>, victim: Size, flips: [(Int, u8)]) -> List<List<u8>> {
  for (at, mask) in flips { packets[victim][at] ^= mask }
  packets
}

test "a first, middle or withdrawn piece with three flipped bits is dropped as damaged" {
  expect answers_to(flipped(cut_picture(), 0, [(96, 0x18), (218, 0x10)])) == without_first_piece
  expect answers_to(flipped(cut_picture(), 2, [(380, 0x18), (502, 0x10)])) == without_middle_piece
  expect answers_to(flipped(withdrawn_picture(), 0, [(96, 0x18), (218, 0x10)]))
    == without_withdrawn_piece
}

// Returns the packets that carry a picture, in pieces of 200 bytes.
fn pieces_of(picture: [u8]) -> List<List<u8>> {
  windows = [Window { ticks: 224, open: [0] }, Window { ticks: 100, open: [] }]
  var egress = Port.new(Timetable.new(windows, express: []))
  egress.offer(0, picture)
  packets_until(edit egress)
}

// Its CRC-32 is 0 again after every four bytes, so a later piece has a first one's checksum.
fn forgetful_frame(size: Size) -> List<u8> {
  pattern: [u8; 4] = [0x9d, 0x0a, 0xd9, 0x6d]
  List.filled_by(size, i => pattern[i % 4])
}

test "three flipped bits in a last piece's header don't make it a whole picture" {
  packets = flipped(pieces_of(forgetful_frame(400)), 1, [(6, 0x34)])
  expect answers_to(packets) == "piece, unreadable; 0 discarded"
}

test "a flipped bit in a serial number doesn't hide four lost pieces" {
  packets = flipped(pieces_of(forgetful_frame(1200)), 0, [(5, 0x04)])
  expect answers_to([packets[0], packets[5]]) == "unreadable, out_of_sequence; 0 discarded"
}

// Each flip is in the header half of the time, since it seldom would be by chance.
data Flip { is_in_header: Bool, bit: u16 }

type Flips = List<Flip> where it.size <= 3
type Zeros = Int where 1 <= it <= 64
type Fate = arrives | lost | padded(Zeros) | flipped(Flips)

fn Fate.applied_to(self, take bytes: List<u8>) -> List<u8>? {
  match self {
    :arrives => {}
    :lost => return none
    :padded(zeros) => bytes.grow_by(zeros, 0)
    :flipped(flips) => {
      for flip in flips {
        at = Int(flip.bit) / 8 % if flip.is_in_header { 8 } else { bytes.size }
        bytes[at] ^= u8(1) << (flip.bit % 8)
      }
    }
  }

  bytes
}

type FrameSize = Int where 60 <= it <= 1518

// In `run`, the port goes on for up to that many ticks, and the fate is that of any packet it
// sends.
type Step = picture(FrameSize) | command(FrameSize) | restart | run(u16, Fate)

test "a frame comes out only as it was offered, and a picture just if no piece was harmed" (
  first_size: FrameSize,
  steps: List<Step>,
) {
  windows = [Window { ticks: 224, open: [0, 7] }, Window { ticks: 1, open: [7] }]
  var egress =
    Port.new(Timetable.new(windows, express: [7]), Limits { queue_bytes: 1518 * (steps.size + 1) })
  var receiver = Receiver.new(), is_picture_intact = true
  egress.offer(0, forgetful_frame(first_size))
  for step in steps + List.filled(8, Step.run(2000, :arrives)) {
    match step {
      :picture(size) => egress.offer(0, forgetful_frame(size))
      :command(size) => egress.offer(7, forgetful_frame(size))
      :restart => _ = egress.empty(0)
      :run(ticks, fate) => {
        some(:sent(sent)) = egress.next(egress.now + ticks) else continue
        seen = fate.applied_to(egress.packet())
        is_intact = seen == copy egress.packet()
        is_command = sent.queue == 7
        if not is_command {
          is_picture_intact = is_intact and (is_picture_intact or sent.offset == 0)
        }

        frame = forgetful_frame(sent.offset + sent.size + sent.left)
        is_due = if is_command { is_intact } else { is_picture_intact and sent.left == 0 }
        bytes = seen else continue
        match receiver.receive(bytes) {
          :express(command) => expect is_command and command == frame
          :bulk => expect not is_command and is_due and receiver.bulk_frame() == frame
          :partial | :dropped(_) => expect not is_due
        }
      }
    }
  }
}
