// Laws about several calls. This file is only here for its proofs, and users can't import it.

import crc
import ./cuts { PieceSize, header_size }
import ./packet { Count, Header, Serial, checksum, framing_size, next_count, next_serial }
import ./receiver { Receiver }

// Sends a frame in pieces of any sizes, with any express packet after each, to a receiver in any
// state. The frame comes out byte for byte.
pub fn send_in_pieces(
  edit far_end: Receiver,
  frame: [u8],
  first_serial: Serial,
  number: Count,
  sizes: [PieceSize],
  command: [u8],
) {
  require 60 <= frame.size <= far_end.max_frame(), command.size >= 60

  claim far_end.bulk_frame() == frame

  var sent = 0, serial: Serial = first_serial, header = Header.first(first_serial, number)
  for size in sizes {
    invariant header == :first(serial, number)
      or (header is :later(_, _, count) and header == :later(serial, number, count))
    invariant far_end.kept_for(header) == frame[..sent]

    if frame.size - sent - size < 60 { break }
    prove frame[..sent] + frame[sent..sent + size] == frame[..sent + size]
    check = checksum(crc.crc32(0, frame[..sent + size]), is_last: false)
    piece = if header is :later(_, _, count) { next_count(count) } else { 0 }
    _ = far_end.receive(sealed(header, frame[sent..sent + size], check))
    _ = far_end.receive(sealed(:express, command, crc.crc32(0, command)))
    sent += size
    serial = next_serial(serial)
    header = :later(serial, number, piece)
  }

  _ = far_end.receive(sealed(header, frame[sent..], checksum(crc.crc32(0, frame), is_last: true)))
}

fn sealed(header: Header, body: [u8], check: u32) -> List<u8> {
  require body.size >= 60
  claim packet.parse(result) is some(parts)
    and parts.header == header
    and parts.body == body
    and parts.check == check

  var bytes = List.filled(body.size + framing_size, u8(0))
  bytes[header_size..header_size + body.size].copy_from(body)
  packet.seal(edit bytes, header, check)
  bytes
}
