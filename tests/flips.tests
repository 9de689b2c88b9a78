// Searches all the ways to flip one, two or three bits after a packet's header, for one that leaves
// a checksum which the receiver would take.
//
// There are 300 billion, so they can't each be sent, and a sample would miss a few bad ones. But a
// flipped bit has a fixed *effect* on the checksum, which depends only on how far it is from the
// packet's end. So this measures each effect on a real port, and searches those.

import express { Limits, Queue }
import ../fixtures { all_packets, port_with, window }
import ../helpers { frame_of }

const camera: Queue = 0
const controller: Queue = 7
const max_frame = 1518

// Returns the checksums of a frame's packets, if each opening holds `piece_size` bytes.
fn checksums(queue: Queue, frame: [u8], piece_size: Size = max_frame) -> List<u32> {
  windows = [window(piece_size + 24, [queue]), window(1, [])]
  var egress = port_with(windows, Limits { queue_bytes: max_frame })
  egress.offer(queue, frame)
  all_packets(edit egress).map(bytes => bytes.last_items(4).load_le32(0))
}

// Flips the bit that's `distance` bits back from the end of the frame's first `end` bytes.
fn with_flip(take frame: List<u8>, end: Size, distance: Size) -> List<u8> {
  frame[end - 1 - distance / 8] ^= u8(1 << (distance % 8))
  frame
}

fn effect_of_flip(queue: Queue, distance: Size) -> u32 {
  frame = List.filled(max_frame, u8(0))
  checksums(queue, frame)[0] ^ checksums(queue, with_flip(frame, max_frame, distance))[0]
}

// How a piece's checksum differs from the one that it would have if its frame ended there.
fn effect_of_cut() -> u32 {
  frame = frame_of(400)
  checksums(camera, frame, piece_size: 200)[0] ^ checksums(camera, frame[..200])[0]
}

// Counts the sets of one, two or three bits, in the longest packet's body and checksum, that
// together have this effect.
fn ways_to_get(effect: u32, queue: Queue) -> Int {
  effects = List.filled_by(32, bit => u32(1) << bit)
    + List.filled_by(8 * max_frame, distance => effect_of_flip(queue, distance))
  var bit_with = Map<u32, Int>(), ways = 0
  for bit, its_effect in effects { bit_with[its_effect] = bit }
  expect bit_with.size == effects.size

  for first in 0..effects.size {
    if effects[first] == effect { ways += 1 }
    for second in 0..first {
      rest = effect ^ effects[first] ^ effects[second]
      if rest == 0 or (bit_with.get(rest) is some(third) and third < second) { ways += 1 }
    }
  }

  ways
}

test "no flips of up to three bits leave a checksum right" {
  set_time_limit(120s)
  expect ways_to_get(0, each(camera, controller)) == 0
}

test "no flips of up to three bits turn a piece into its frame's last, or the reverse" {
  set_time_limit(120s)
  expect ways_to_get(effect_of_cut(), camera) == 0
}

type FrameSize = Int where 60 <= it <= max_frame

// A picture that has to be cut is refused unless an opening holds 119 bytes.
type OpeningSize = Int where 119 <= it <= max_frame

test "the effects are the same in every packet, whatever its frame holds" (
  size: FrameSize,
  opening: OpeningSize,
  seed: Int,
  bit: u16,
) {
  (queue, piece_size) = each((camera, opening), (controller, max_frame))
  frame = frame_of(size, seed)
  checks = checksums(queue, frame, piece_size)
  for piece, check in checks {
    is_last = piece == checks.size - 1
    end = if is_last { size } else { min((piece + 1) * piece_size, size - 60) }
    distance = Int(bit) % (8 * (end - min(piece * piece_size, size - 60)))
    changed = checksums(queue, with_flip(frame, end, distance), piece_size)[piece]
    expect check ^ changed == effect_of_flip(queue, distance)
    if not is_last {
      expect check ^ checksums(queue, frame[..end], piece_size)[piece] == effect_of_cut()
    }
  }
}
