// Damages packets between a real port and a real receiver. A frame may be lost that way, but
// nothing may come out that wasn't sent.

import express { Limits, Receiver }
import ../fixtures { all_packets, bulk_from, open_port, pieces_of, port_with, window }
import ../helpers { frame_of }

// Zeros are added to a packet's end, or its bytes at some positions are XORed with masks.
type Harm = padded(Size) | flipped(List<(Int, u8)>)

fn Harm.apply(self, edit bytes: List<u8>) {
  match self {
    :padded(zeros) => bytes.grow_by(zeros, 0)
    :flipped(masks) => {
      for (at, mask) in masks { bytes[at] ^= mask }
    }
  }
}

fn harmed(take packets: List<List<u8>>, victim: Size, harm: Harm) -> List<List<u8>> {
  harm.apply(edit packets[victim])
  packets
}

type Traffic { command: List<u8>, pictures: List<List<u8>>, packets: List<List<u8>> = [] }

// Three pieces of a picture, with a command after the first, and then a picture that isn't cut.
fn Traffic.new() -> Traffic {
  var traffic = Traffic { command: frame_of(60), pictures: [frame_of(300, 2), frame_of(60, 3)] }
  windows = [window(144, [0]), window(84, [7])]
  var egress = port_with(windows)
  egress.offer(7, traffic.command)
  for picture in traffic.pictures { egress.offer(0, picture) }
  traffic.packets = all_packets(edit egress)
  expect traffic.packets.size == 5
  traffic
}

fn Traffic.expect_nothing_false(self, victim: Size, harm: Harm) {
  var receiver = Receiver.new()
  for bytes in harmed(@packets, victim, harm) {
    match receiver.receive(bytes) {
      :express(frame) => expect frame == @command
      :bulk => expect @pictures.has(copy receiver.bulk_frame())
      :partial | :dropped(_) => {}
    }
  }
}

test "no damage to one byte of a header turns a picture into a command, or the reverse" {
  traffic = Traffic.new()
  victim = each(0..5)
  for at in 0..8 {
    for bits in 1..256 {
      traffic.expect_nothing_false(victim, :flipped([(at, u8(bits))]))
    }
  }
}

test "a short run of inverted bytes doesn't make part of a picture look whole" {
  traffic = Traffic.new()
  victim = each(0..5)
  for length in 1..=3 {
    for at in 0..=traffic.packets[victim].size - length {
      traffic.expect_nothing_false(
        victim,
        :flipped(List.filled_by(length, i => (at + i, u8(0xff)))),
      )
    }
  }
}

// README.md's first example: three pieces of a picture, with a command after the first.
fn cut_picture() -> List<List<u8>> {
  windows = [window(1000, [0, 7]), window(200, [7])]
  var egress = port_with(windows)
  egress.offer(0, List.filled(1500, u8(0xaa)))
  expect egress.next(300) is none
  egress.offer(7, List.filled(60, u8(0x01)))
  packets = all_packets(edit egress)
  expect packets.map(bytes => bytes.size) == [304, 72, 588, 644]
  packets
}

// A withdrawn picture's piece, and then a whole picture.
fn withdrawn_picture() -> List<List<u8>> {
  var egress = open_port()
  egress.offer(0, List.filled(1500, u8(0xaa)))
  expect egress.next(300) is none and egress.empty(0) == 1
  egress.offer(0, List.filled(200, u8(0xbb)))
  packets = all_packets(edit egress)
  expect packets.map(bytes => bytes.size) == [304, 212]
  packets
}

// What a new receiver makes of each packet, and how many frames it has then discarded.
fn answers_to(packets: [List<u8>]) -> Text {
  var receiver = Receiver.new(), answers = List<Text>()
  for bytes in packets {
    answers.push(match receiver.receive(bytes) {
      :express(_) => "command"
      :bulk => "picture of {receiver.bulk_frame().size}"
      :partial => "piece"
      :dropped(fault) => "{fault.name}"
    })
  }

  "{answers.join(", ")}; {receiver.discarded} discarded"
}

const without_first_piece = "damaged, command, out_of_sequence, out_of_sequence; 0 discarded"
const without_middle_piece = "piece, command, damaged, out_of_sequence; 1 discarded"
const without_withdrawn_piece = "damaged, picture of 200; 0 discarded"

test "a padded first, middle or withdrawn piece is dropped as damaged" {
  for zeros in 1..=64 {
    expect answers_to(harmed(cut_picture(), 0, :padded(zeros))) == without_first_piece
    expect answers_to(harmed(cut_picture(), 2, :padded(zeros))) == without_middle_piece
    expect answers_to(harmed(withdrawn_picture(), 0, :padded(zeros))) == without_withdrawn_piece
  }
}

test "a first, middle or withdrawn piece with three flipped bits is dropped as damaged" {
  expect answers_to(harmed(cut_picture(), 0, :flipped([(96, 0x18), (218, 0x10)])))
    == without_first_piece
  expect answers_to(harmed(cut_picture(), 2, :flipped([(380, 0x18), (502, 0x10)])))
    == without_middle_piece
  expect answers_to(harmed(withdrawn_picture(), 0, :flipped([(96, 0x18), (218, 0x10)])))
    == without_withdrawn_piece
}

test "a piece with an unreadable header counts as lost, so a sound copy can take its place" {
  packets = harmed(cut_picture(), 2, :flipped([(5, 1)]))
  expect answers_to(packets[..3]) == "piece, command, unreadable; 0 discarded"
  expect answers_to(packets) == "piece, command, unreadable, out_of_sequence; 1 discarded"

  var receiver = Receiver.new(), resent = copy packets
  resent.insert(3, cut_picture()[2])
  expect answers_to(resent) == "piece, command, unreadable, piece, picture of 1500; 0 discarded"
  expect bulk_from(edit receiver, resent) == [List.filled(1500, u8(0xaa))]
}

test "commands that swap places or repeat on the way come out as they arrive" {
  var egress = port_with([window(1000, [0, 7])]), receiver = Receiver.new()
  commands = [frame_of(60), frame_of(61)]
  for command in commands { egress.offer(7, command) }
  packets = all_packets(edit egress)
  for number in [1, 0, 0] {
    expect receiver.receive(packets[number]) == :express(commands[number])
  }

  expect receiver.discarded == 0
}

// Its CRC-32 is 0 again after every four bytes, so a later piece has a first one's checksum.
fn forgetful_frame(size: Size) -> List<u8> {
  pattern: [u8; 4] = [0x9d, 0x0a, 0xd9, 0x6d]
  List.filled_by(size, i => pattern[i % 4])
}

test "three flipped bits in a last piece's header don't make it a whole picture" {
  packets = harmed(pieces_of([forgetful_frame(400)]), 1, :flipped([(6, 0x34)]))
  expect answers_to(packets) == "piece, unreadable; 0 discarded"
}

test "a flipped bit in a serial number doesn't hide four lost pieces" {
  packets = harmed(pieces_of([forgetful_frame(1200)]), 0, :flipped([(5, 0x04)]))
  expect answers_to([packets[0], packets[5]]) == "unreadable, out_of_sequence; 0 discarded"
}

// Each flip is in the header half of the time, since it seldom would be by chance.
data Flip { is_in_header: Bool, bit: u16 }

fn Flip.position_and_mask(self, packet_size: Size) -> (Int, u8) {
  (Int(@bit) / 8 % if @is_in_header { 8 } else { packet_size }, u8(1) << (@bit % 8))
}

type Flips = List<Flip> where it.size <= 3
type Zeros = Int where 1 <= it <= 64

// A drawn run has only the kinds of harm that are always caught. Each is drawn before its packet's
// size is known.
type Fate = arrives | lost | padded(Zeros) | flipped(Flips)

// Returns the harm that's done to a packet of this size, if there's any.
fn Fate.harm(self, size: Size) -> Harm? {
  match self {
    :arrives | :lost => none
    :padded(zeros) => :padded(zeros)
    :flipped(flips) => :flipped(flips.map(flip => flip.position_and_mask(size)))
  }
}

type FrameSize = Int where 60 <= it <= 1518

// In `run`, the port goes on for up to that many ticks, and the fate is that of any packet it
// sends.
type Step = picture(FrameSize) | command(FrameSize) | restart | run(u16, Fate)

test "a frame comes out only as it was offered, and a picture just if no piece was harmed" (
  first_size: FrameSize,
  steps: List<Step>,
) {
  windows = [window(224, [0, 7]), window(1, [7])]
  var egress = port_with(windows, Limits { queue_bytes: 1518 * (steps.size + 1) })
  var receiver = Receiver.new(), is_picture_intact = true
  egress.offer(0, forgetful_frame(first_size))
  for step in steps + List.filled(8, Step.run(2000, :arrives)) {
    match step {
      :picture(size) => egress.offer(0, forgetful_frame(size))
      :command(size) => egress.offer(7, forgetful_frame(size))
      :restart => _ = egress.empty(0)
      :run(ticks, fate) => {
        some(:sent(sent)) = egress.next(egress.now + ticks) else continue
        var bytes = copy egress.packet()
        if fate.harm(bytes.size) is some(harm) { harm.apply(edit bytes) }
        is_intact = fate is not :lost and bytes == egress.packet()
        is_command = sent.queue == 7
        if not is_command {
          is_picture_intact = is_intact and (is_picture_intact or sent.offset == 0)
        }

        frame = forgetful_frame(sent.offset + sent.size + sent.left)
        is_due = if is_command { is_intact } else { is_picture_intact and sent.left == 0 }
        if fate is :lost { continue }
        match receiver.receive(bytes) {
          :express(command) => expect is_command and command == frame
          :bulk => expect not is_command and is_due and receiver.bulk_frame() == frame
          :partial | :dropped(_) => expect not is_due
        }
      }
    }
  }
}
