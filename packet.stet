// The bytes of one transmission. An express packet is ordinary Ethernet. A bulk one is as long as
// in IEEE 802.3br, but has its own header and checksum.
//
//     an express frame    55 55 55 55 55 55  55                      d5     frame  checksum
//     a first piece       SERIAL             b8 + FRAME              CRC-8  piece  checksum
//     a later piece       SERIAL             a0 + 4 * FRAME + PIECE  CRC-8  piece  checksum
//
// It takes four flipped bits to turn one header into another: the CRC-8 covers the seven bytes
// before it, and each code for the seventh differs from 55 in at least four bits.
//
// An express frame's checksum is its CRC-32. A piece's is the CRC-32 of the whole frame up to the
// end of that piece, with its low half inverted if more pieces follow, and otherwise every other
// bit. So no damage to a first piece's header can pass it off as a command. A bulk frame that's
// never cut is just a first piece.
//
// A piece has two right checksums, and with a CRC-32 alone, three flipped bits could turn one
// into the other. So the top bit is a parity bit instead, which leaves the piece and its checksum
// with an even number of ones. tests/flips.tests shows that the other 31 still catch any two flips.

must only panic explicitly

import crc
import ./cuts { checksum_size, header_size, min_piece }

// Bulk frames are numbered in turn, and so are the later pieces of each. Both counts wrap around.
pub type Count = u8 where it < 4

// Every bulk packet has the next serial number, where 802.3br has six bytes of preamble. Without
// it, a frame of `ff ff ff ff` and zeros that lost four pieces would be exactly a shorter frame's
// packets, with the same counts and the same checksums.
pub type Serial = Int where 0 <= it < serial_count

const serial_count = 1 << 48

pub type Header = express | first(Serial, Count) | later(Serial, Count, Count)

// The bytes that a packet has around the frame's own.
pub const framing_size = header_size + checksum_size

// An express header is Ethernet's. Its first six bytes are where a bulk one has its serial number,
// and the start delimiter is its eighth.
const express_preamble: Serial = 0x5555_5555_5555
const start_delimiter: u8 = 0xd5

// A header's seventh byte is its *code*, which says what kind of packet it is.
const express_code: u8 = 0x55
const first_code: u8 = 0xb8
const later_code: u8 = 0xa0

// The polynomial is x^8 + x^2 + x + 1, as in an ATM cell's header.
const header_crc = crc.Crc.of(0xe0)

// Not every pair of masks will do, since padding can turn one into another. See padding.stet.
const more_follows: u32 = 0x0000_ffff
const nothing_follows: u32 = 0x5555_5555
const parity_bit: u32 = 0x8000_0000

pub fn next_count(count: Count) -> Count { (count + 1) % 4 }

pub fn next_serial(serial: Serial) -> Serial { (serial + 1) % serial_count }

// Returns the checksum that ends a bulk packet, given the CRC-32 of its frame to the piece's end.
pub fn checksum(sum: u32, piece: [u8], is_last: Bool) -> u32 {
  claim result == checksum_of(sum, piece, is_last)

  masked = sum ^ if is_last { nothing_follows } else { more_follows }
  if parity(piece) == masked.count_ones() % 2 { masked } else { masked ^ parity_bit }
}

fn parity(bytes: [u8]) -> Int {
  claim result == ones_in(bytes) % 2

  var folded: u8 = 0
  for at, byte in bytes {
    invariant folded.count_ones() % 2 == ones_in(bytes[..at]) % 2

    prove (folded ^ byte).count_ones() % 2 == (folded.count_ones() + byte.count_ones()) % 2 by bits
    folded ^= byte
  }

  folded.count_ones() % 2
}

// Writes the header and the checksum around a body that's already in place.
pub fn seal(edit packet: [u8], header: Header, check: u32) {
  require packet.size >= framing_size
  claim if packet.size >= 8 + 60 + 4 {
    parse(packet) is some(parts)
      and parts.header == header
      and parts.body == (old packet)[8..packet.size - 4]
      and parts.check == check
  }

  (lead, code) = match header {
    :express => (express_preamble, express_code)
    :first(serial, frame) => (serial, first_code + frame)
    :later(serial, frame, piece) => (serial, later_code + 4 * frame + piece)
  }

  packet.store_be16(0, u16(lead / (1 << 32)))
  packet.store_be32(2, u32(lead % (1 << 32)))
  packet[6] = code
  packet[7] = if header is :express { start_delimiter } else { header_check(packet[..7]) }
  packet.store_le32(packet.size - checksum_size, check)
}

pub data Parts { header: Header, body: [u8], check: u32 }

// Takes a packet apart, or returns none if it's too short or its header isn't known.
pub fn parse(packet: [u8]) -> Parts? {
  if packet.size < framing_size + min_piece { return none }
  body_end = packet.size - checksum_size

  Parts {
    header: try parse_header(packet[..header_size]),
    body: packet[header_size..body_end],
    check: packet.load_le32(body_end),
  }
}

fn parse_header(bytes: [u8]) -> Header? {
  require bytes.size == header_size

  code = bytes[6]
  if code == express_code and bytes[7] == start_delimiter { return :express }
  if bytes[7] != header_check(bytes[..7]) { return none }

  serial = Int(bytes.load_be16(0)) * (1 << 32) + bytes.load_be32(2)
  if code & 0xfc == first_code { return :first(serial, code % 4) }
  if code & 0xf0 == later_code { return :later(serial, code / 4 % 4, code % 4) }
  none
}

fn header_check(bytes: [u8]) -> u8 { u8.wrap(header_crc.update_raw(0, bytes)) }

// The claims are written in terms of these definitions, which are never compiled.

pub spec fn checksum_of(sum: u32, piece: [u8], is_last: Bool) -> u32 {
  opaque

  claim if is_last {
    result == sum ^ 0x5555_5555 or result == sum ^ 0xd555_5555
  } else {
    result == sum ^ 0xffff or result == sum ^ 0x8000_ffff
  }

  masked = sum ^ if is_last { 0x5555_5555 } else { 0xffff }
  if (ones_in(piece) + masked.count_ones()) % 2 == 0 { masked } else { masked ^ 0x8000_0000 }
}

// The same bytes never have the same checksum as a command, a last piece and an earlier one.
pub proof fn checksums_differ(sum: u32, piece: [u8]) {
  spec last = checksum_of(sum, piece, is_last: true)
  spec earlier = checksum_of(sum, piece, is_last: false)
  claim last != earlier and last != sum and earlier != sum
}

spec fn ones_in(bytes: [u8]) -> Int { bytes.sum(byte => byte.count_ones()) }

// Whether `next` is the header of the piece that comes straight after one with `header`.
pub spec fn follows(next: Header, header: Header) -> Bool {
  :later(its_serial, its_frame, its_piece) = next else return false
  match header {
    :express => false
    :first(serial, frame) => {
      its_serial == (serial + 1) % (1 << 48) and its_frame == frame and its_piece == 0
    }
    :later(serial, frame, piece) => {
      its_serial == (serial + 1) % (1 << 48) and its_frame == frame and its_piece == (piece + 1) % 4
    }
  }
}
