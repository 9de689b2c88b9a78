// The bytes of one transmission, laid out as in IEEE 802.3br.
//
//     an express frame    55 55 55 55 55 55 55 d5       frame  checksum
//     a first piece       55 55 55 55 55 55 55 FRAME    piece  checksum
//     a later piece       55 55 55 55 55 55 FRAME PIECE piece  checksum
//
// A piece's checksum is the CRC-32 of the whole frame up to the end of that piece. Half of it is
// inverted if more pieces follow. A bulk frame that's never cut is just a first piece.

must only panic explicitly

import ./cuts { checksum_size, header_size, min_piece }

// Bulk frames are numbered in turn, and so are the later pieces of each. Both counts wrap around.
pub type Count = u8 where it < 4

pub type Header = express | first(Count) | later(Count, Count)

// The bytes that a packet has around the frame's own.
pub const framing_size = header_size + checksum_size

const preamble: u8 = 0x55
const express_code: u8 = 0xd5
const count_codes: [u8; 4] = [0xe6, 0x4c, 0x7f, 0xb3]
const resume_codes: [u8; 4] = [0x61, 0x52, 0x9e, 0x2a]
const more_follows: u32 = 0x0000_ffff

pub fn next_count(count: Count) -> Count { (count + 1) % 4 }

// Returns the checksum that ends a packet, given the CRC-32 of its frame so far.
pub fn checksum(sum: u32, is_last: Bool) -> u32 {
  if is_last { sum } else { sum ^ more_follows }
}

// Writes the header and the checksum around a body that's already in place.
pub fn seal(edit packet: [u8], header: Header, check: u32) {
  require packet.size >= framing_size

  packet[..6].fill(preamble)
  (packet[6], packet[7]) = match header {
    :express => (preamble, express_code)
    :first(frame) => (preamble, count_codes[frame])
    :later(frame, piece) => (resume_codes[frame], count_codes[piece])
  }

  packet.store_le32(packet.size - checksum_size, check)
}

pub data Parts { header: Header, body: [u8], check: u32 }

// Takes a packet apart, or returns none if it's too short or its header isn't known. The first six
// bytes only wake the receiver's clock, so they aren't read.
pub fn parse(packet: [u8]) -> Parts? {
  if packet.size < framing_size + min_piece { return none }
  body_end = packet.size - checksum_size

  Parts {
    header: try parse_header(packet[6], packet[7]),
    body: packet[header_size..body_end],
    check: packet.load_le32(body_end),
  }
}

fn parse_header(first: u8, second: u8) -> Header? {
  if first != preamble {
    return :later(try decode(resume_codes, first), try decode(count_codes, second))
  }

  if second == express_code { :express } else { :first(try decode(count_codes, second)) }
}

fn decode(codes: [u8; 4], code: u8) -> Count? {
  if code == codes[0] { return 0 }
  if code == codes[1] { return 1 }
  if code == codes[2] { return 2 }
  if code == codes[3] { return 3 }
  none
}
