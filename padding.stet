// Why zero bytes after a packet never leave it with a right checksum. Only proofs use this.
//
// A packet's *mask* is how its last four bytes differ from the CRC-32 of its frame up to there. A
// zero byte changes the mask in a way that doesn't depend on the frame. So it's enough to follow
// each mask that the receiver takes through 64 zeros.

import crc { Crc }
import ./packet { Parts }

const polynomial: u32 = 0xedb8_8320

// The packet's checksum is right for some kind of packet, after a frame's `earlier` bytes.
pub spec fn checks_out(earlier: [u8], parts: Parts) -> Bool {
  sum = crc.crc32_of(0, earlier + parts.body)
  is_masked(sum, parts.check)
}

// A command has one mask. Each kind of piece has two, since its parity bit may be either way.
spec fn is_masked(sum: u32, check: u32) -> Bool {
  check == sum
    or check == sum ^ 0xffff
    or check == sum ^ 0x8000_ffff
    or check == sum ^ 0x5555_5555
    or check == sum ^ 0xd555_5555
}

pub proof fn padding_spoils_checksum(earlier: [u8], bytes: [u8], padded: [u8]) {
  require bytes.size < padded.size <= bytes.size + 64, padded[..bytes.size] == bytes
  require every at in bytes.size..padded.size { padded[at] == 0 }
  claim if packet.parse(bytes) is some(sent) and checks_out(earlier, sent) {
    packet.parse(padded) is some(seen)
      and seen.header == sent.header
      and not checks_out(earlier, seen)
  }

  if packet.parse(bytes) is not none {
    // Each packet checks out just if its mask is one that's taken.
    mask_decides(earlier, padded)
    mask_decides(earlier, bytes)
    zeros_shift_mask(earlier, padded, bytes.size)
    shifts_spoil_mask(mask_of(earlier, bytes), padded.size - bytes.size)
  }
}

spec fn mask_of(earlier: [u8], bytes: [u8]) -> u32 {
  require bytes.size >= 12

  crc.crc32_of(0, earlier + bytes[8..bytes.size - 4]) ^ bytes.load_le32(bytes.size - 4)
}

// With a CRC-32 of 0, a checksum is just its mask.
spec fn is_taken(mask: u32) -> Bool { is_masked(0, mask) }

proof fn mask_decides(earlier: [u8], bytes: [u8]) {
  claim if packet.parse(bytes) is some(parts) {
    checks_out(earlier, parts) == is_taken(mask_of(earlier, bytes))
  }

  if packet.parse(bytes) is some(parts) {
    spec sum = crc.crc32_of(0, earlier + parts.body)
    spec check = parts.check
    prove is_taken(sum ^ check) == is_masked(sum, check) by bits
  }
}

proof fn zeros_shift_mask(earlier: [u8], padded: [u8], size: Int) {
  require 12 <= size <= padded.size, every at in size..padded.size { padded[at] == 0 }
  decreases padded.size
  claim mask_of(earlier, padded)
    == after_zeros(mask_of(earlier, padded[..size]), padded.size - size)

  if size < padded.size {
    zeros_shift_mask(earlier, padded[..padded.size - 1], size)
    zero_shifts_mask(earlier, padded)
  }
}

proof fn zero_shifts_mask(earlier: [u8], padded: [u8]) {
  require padded.size > 12, padded[padded.size - 1] == 0
  claim mask_of(earlier, padded) == after_zero(mask_of(earlier, padded[..padded.size - 1]))

  spec end = padded.size - 5
  spec frame = earlier + padded[8..end + 1]
  crc.register_after_prefix(~u32(0), polynomial, frame, frame.size - 1, frame.size - 1)
  spec sum = crc.crc32_of(0, frame[..frame.size - 1])
  spec check = padded[..padded.size - 1].load_le32(end)

  // The frame is a byte longer, so its CRC-32 takes one more step.
  prove crc.crc32_of(0, frame) == ~Crc.shift_bits(~sum ^ u32(padded[end]), polynomial, 8)
  byte_joins_frame(sum, check)
}

// The checksum's first byte is now read as the frame's last, and its others move down.
proof fn byte_joins_frame(sum: u32, check: u32) {
  claim ~Crc.shift_bits(~sum ^ u32(u8.wrap(check)), polynomial, 8) ^ (check >> 8)
    == after_zero(sum ^ check)

  crc.shift_bits_xor(~sum, check, polynomial, 8)
  crc.shift_byte_splits(check, polynomial)
  prove ~(sum ^ check) == ~sum ^ check by bits
}

spec fn after_zero(mask: u32) -> u32 { ~Crc.shift_bits(~mask, polynomial, 8) }

spec fn after_zeros(mask: u32, count: Int) -> u32 {
  if count <= 0 { mask } else { after_zero(after_zeros(mask, count - 1)) }
}

proof fn shifts_spoil_mask(mask: u32, count: Int) {
  require 1 <= count <= 64
  claim if is_taken(mask) { not is_taken(after_zeros(mask, count)) }

  // The prover can work the shifts out only for a mask that it's given. If one were left out here,
  // the proof would fail.
  prove not is_taken(after_zeros(0, count))
  prove not is_taken(after_zeros(0xffff, count))
  prove not is_taken(after_zeros(0x8000_ffff, count))
  prove not is_taken(after_zeros(0x5555_5555, count))
  prove not is_taken(after_zeros(0xd555_5555, count))
}
