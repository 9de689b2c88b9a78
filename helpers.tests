// Frames and packets for tests. The packets are built from the format's description, without any of
// the package's code.

import crc
import random

pub fn frame_of(size: Size, seed: Int = 1) -> List<u8> {
  var rng = random.new(seed)
  rng.bytes(size)
}

pub fn command() -> List<u8> { frame_of(60) }

pub fn express_packet(frame: [u8]) -> List<u8> {
  concat([[u8(0x55); 7], [u8(0xd5)], frame, crc.crc32(0, frame).le_bytes()])
}

// The packet that carries `frame[from..to]`, as piece number `piece` of bulk frame number `number`.
pub fn piece_packet(
  frame: [u8],
  from: Size,
  to: Size,
  number: Size,
  piece: Size,
  serial: Size,
) -> List<u8> {
  code = if piece == 0 { 0xb8 + number % 4 } else { 0xa0 + number % 4 * 4 + (piece - 1) % 4 }
  lead = concat([u64(serial).be_bytes()[2..], [u8(code)]])

  sum = crc.crc32(0, frame[..to])
  low_bits = (sum ^ if to == frame.size { 0x5555_5555 } else { 0xffff }) & 0x7fff_ffff
  ones = low_bits.count_ones() + frame[from..to].sum(byte => byte.count_ones())
  check = low_bits | (u32(ones % 2) << 31)
  concat([lead, [crc8(lead)], frame[from..to], check.le_bytes()])
}

fn crc8(bytes: [u8]) -> u8 {
  var sum: u8 = 0
  for byte in bytes {
    sum ^= byte
    for _ in 0..8 {
      sum = (sum >> 1) ^ if sum & 1 == 1 { 0xe0 } else { 0 }
    }
  }

  sum
}

// The packets of a frame that's cut at each of the given positions.
pub fn cut_at(
  frame: [u8],
  positions: [Int],
  number: Size = 0,
  first_serial: Size = 0,
) -> List<List<u8>> {
  var edges: List<Int> = [0]
  edges.extend(positions)
  edges.push(frame.size)
  List.filled_by(edges.size - 1, i => {
    piece_packet(frame, edges[i], edges[i + 1], number, i, first_serial + i)
  })
}
