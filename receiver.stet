// The far end of the cable. It stitches one bulk frame at a time together in a single buffer, and
// lets express frames past without touching that buffer.

// It reads bytes from outside, so none of them may make it panic.
must only panic explicitly

import crc
import ./packet { Header, Parts, checksum, checksum_of, next_count, next_serial }

// The largest Ethernet frame with a VLAN tag, not counting its checksum.
pub const default_max_frame = 1518

// What one packet amounted to. An express frame is borrowed from its packet. After `bulk`, the
// receiver's `bulk_frame` returns the frame.
pub type Arrival = express([u8]) | bulk | partial | dropped(Fault)

pub table Fault   | meaning: Str {
  unreadable      | "it's too short, or its header isn't known"
  damaged         | "its checksum is wrong"
  out_of_sequence | "an earlier piece of its frame is missing"
  too_long        | "its frame doesn't fit in the buffer"
}

// Which piece a half-stitched frame needs, and the CRC-32 of what it has so far.
data Awaited { header: Header, sum: u32 }

// The first `size` bytes of the buffer are a frame, which is whole unless a piece is awaited.
pub type Receiver {
  buffer: List<u8>,
  size: Size = 0,
  awaited: Awaited? = none,

  // How many frames were begun and then thrown away, as a later piece was missing or was dropped.
  // That includes those that the port withdrew partway, but no frame whose first packet was lost.
  pub readonly discarded: Size = 0,
} where size <= buffer.size
  claim if @awaited is some(awaited) { awaited.sum == crc.crc32_of(0, @buffer[..@size]) }

// Makes a receiver for bulk frames of up to `max_frame` bytes. It never allocates after this.
pub fn Receiver.new(max_frame: Size = default_max_frame) -> Receiver {
  Receiver { buffer: List.filled(max_frame, u8(0)) }
}

// The size of the buffer, and so of the largest bulk frame.
pub fn Receiver.max_frame(self) -> Size { @buffer.size }

// Returns the bulk frame that was last completed. It's empty once another bulk packet has arrived,
// so half a frame is never shown.
pub fn Receiver.bulk_frame(self) -> [u8] {
  @buffer[..if @is_stitching() { 0 } else { @size }]
}

// Whether part of a frame is in the buffer. If a frame's last piece is lost, this stays true until
// the next bulk packet shows that.
pub fn Receiver.is_stitching(self) -> Bool { @awaited is not none }

// Takes the next packet off the wire. It may be given any bytes at all.
pub fn Receiver.receive(edit self, bytes: [u8]) -> Arrival {
  from bytes
  claim never allocates
  claim @max_frame() == old @max_frame()
  claim match packet.parse(bytes) {
    none => result == :dropped(:unreadable) and identical(self, old self)
    some(parts) => if parts.header is :express {
      identical(self, old self)
        and if parts.check == crc.crc32_of(0, parts.body) {
          result is :express(frame) and frame == parts.body
        } else {
          result == :dropped(:damaged)
        }
    } else if (old self).kept_for(parts.header) is some(kept) {
      @has_stitched(kept, parts, result)
    } else {
      result == :dropped(:out_of_sequence) and @is_empty()
    }
  }

  parts = packet.parse(bytes) else return :dropped(:unreadable)
  match parts.header {
    :express => {
      if parts.check == crc.crc32(0, parts.body) {
        :express(parts.body)
      } else {
        :dropped(:damaged)
      }
    }
    :first(serial, frame) => {
      @clear()
      @stitch(parts, next: :later(next_serial(serial), frame, 0), sum_so_far: 0)
    }
    :later(serial, frame, piece) => {
      if @awaited is some(awaited) and awaited.header == parts.header {
        return @stitch(parts, :later(next_serial(serial), frame, next_count(piece)), awaited.sum)
      }

      @clear()
      :dropped(:out_of_sequence)
    }
  }
}

// Adds a piece to the buffer, or gives the frame up if the piece is bad.
fn Receiver.stitch(edit self, parts: Parts, next: Header, sum_so_far: u32) -> Arrival {
  from parts
  proved require sum_so_far == crc.crc32_of(0, @buffer[..@size])
  proved require packet.follows(next, parts.header)
  claim @max_frame() == old @max_frame()
  claim @has_stitched((old @buffer)[..old @size], parts, result)

  // Continuing the saved CRC over this piece gives the CRC of the whole frame so far.
  proof crc.crc32_of_concatenation(0, @buffer[..@size], parts.body)

  size = @size + parts.body.size
  if size > @buffer.size {
    @clear()
    return :dropped(:too_long)
  }

  sum = crc.crc32(sum_so_far, parts.body)
  is_last = parts.check == checksum(sum, parts.body, is_last: true)
  if not is_last and parts.check != checksum(sum, parts.body, is_last: false) {
    @clear()
    return :dropped(:damaged)
  }

  @buffer[@size..size].copy_from(parts.body)
  @size = size
  @awaited = if is_last { none } else { Awaited { header: next, sum } }
  if is_last { :bulk } else { :partial }
}

fn Receiver.clear(edit self) {
  if @is_stitching() { @discarded += 1 }
  @awaited = none
  @size = 0
}

// The claims above are written in terms of these definitions, which are never compiled.

// The bytes that a piece with this header would be added to, or none if it isn't the awaited one.
internal spec fn Receiver.kept_for(self, header: Header) -> [u8]? {
  if header is :first(_, _) { return some(@buffer[..0]) }
  awaited = try @awaited
  if header == awaited.header { some(@buffer[..@size]) } else { none }
}

internal spec fn Receiver.awaited_header(self) -> Header? { @awaited?.header }

spec fn Receiver.is_empty(self) -> Bool { @size == 0 and @awaited is none }

// A piece is added to what was kept only if its checksum matches all of the frame so far.
spec fn Receiver.has_stitched(self, kept: [u8], parts: Parts, arrival: Arrival) -> Bool {
  frame = kept + parts.body
  sum = crc.crc32_of(0, frame)
  if frame.size > @buffer.size { return arrival == :dropped(:too_long) and @is_empty() }
  if parts.check == checksum_of(sum, parts.body, is_last: true) {
    return arrival == :bulk and @bulk_frame() == frame
  }

  if parts.check != checksum_of(sum, parts.body, is_last: false) {
    return arrival == :dropped(:damaged) and @is_empty()
  }

  arrival == :partial
    and @buffer[..@size] == frame
    and @awaited is some(next)
    and packet.follows(next.header, parts.header)
}
