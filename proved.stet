// Laws about several calls. This file is only here for its proofs, and users can't import it.

import crc
import ./cuts { PieceSize, header_size }
import ./packet { Count, Header, Serial, checksum, framing_size, next_count, next_serial }
import ./padding { checks_out, padding_spoils_checksum }
import ./receiver { Receiver }
import ./switch_port { Limits, Port, Refusal, Tick, Transmission, clear_opening_spares, spares }
import ./timetable { Queue, Timetable }

// A real port and a real receiver, on a cable that may lose any of the packets between them.
pub type Cable {
  egress: Port,
  far_end: Receiver,

  // Whether the cable has lost a piece of the bulk frame that's partly sent.
  has_lost_piece: ProofOnly<Bool> = proof_only(false),

  // How many bulk packets it has lost since one last got through. The law stops where the serial
  // numbers would come round again.
  lost_in_a_row: Size = 0,
} where lost_in_a_row < 1 << 48
  claim every queue: Queue {
    every frame in @egress.queued(queue) { frame.bytes.size <= @far_end.max_frame() }
  }
  claim if @has_lost_piece {
    @egress.next_bulk_header() is :later(_, _, _)
      and (@lost_in_a_row > 0 or not @far_end.is_stitching())
  } else {
    @far_end.kept_for(@egress.next_bulk_header()) == @egress.bulk_sent()
  }
  claim if @far_end.awaited_header() is some(header) {
    (serial_of(header) + @lost_in_a_row) % (1 << 48) == serial_of(@egress.next_bulk_header())
  }

spec fn serial_of(header: Header) -> Int {
  match header {
    :express => 0
    :first(serial, _) | :later(serial, _, _) => serial
  }
}

pub fn Cable.new(take timetable: Timetable, limits: Limits) -> Cable {
  Cable { egress: Port.new(timetable, limits), far_end: Receiver.new(limits.max_frame) }
}

pub fn Cable.offer(edit self, queue: Queue, frame: [u8], deadline: Int? = none) fails Refusal {
  require frame.size <= @far_end.max_frame()

  @egress.offer(queue, frame, deadline)
}

// Emptying loses no piece, so by the law below every other frame still comes out.
pub fn Cable.empty(edit self, queue: Queue) -> Size {
  claim if @has_lost_piece { old @has_lost_piece }

  spec gives_up = @egress.is_between_pieces(queue)
  count = @egress.empty(queue)
  @has_lost_piece = proof_only(@has_lost_piece and not gives_up)
  count
}

// A transmission, and the frame that the receiver then delivered.
pub data Crossing { sent: Transmission, delivered: List<u8>? }

// Whatever the frames hold, each comes out byte for byte if none of its pieces was lost. Otherwise
// nothing comes out. Returns none if nothing was sent, as when a command is dropped.
pub fn Cable.next(edit self, until: Tick, is_lost: Bool) -> Crossing? {
  require until >= @egress.now
  claim if result is some(crossing) {
    sent = crossing.sent
    is_whole = sent.left == 0 and not is_lost and (sent.offset == 0 or not old @has_lost_piece)
    if is_whole {
      crossing.delivered == (old @egress).first_frame(sent.queue)
    } else {
      crossing.delivered is none
    }
  }

  claim if @has_lost_piece { is_lost or old @has_lost_piece }

  // A frame comes out only as it leaves its queue, so one that was withdrawn never does.
  claim if result is some(crossing) and crossing.delivered is some(frame) {
    queued = (old @egress).queued(crossing.sent.queue)
    queued.size > 0
      and frame == queued[0].bytes
      and @egress.queued(crossing.sent.queue) == queued[1..]
  }

  spec before = @egress
  :sent(sent) = try @egress.next(until) else return none
  spec frame = before.current_frame(sent.queue)
  spec is_withdrawn = before.withdrawn_piece() is not none
  prove is_withdrawn or frame.size <= @far_end.max_frame()
  prove frame[..sent.offset] + frame[sent.offset..sent.offset + sent.size]
    == frame[..sent.offset + sent.size]
  if @egress.timetable.is_express(sent.queue) {
    return Crossing {
      sent,
      delivered: if is_lost { none } else { delivery(edit @far_end, @egress.packet()) },
    }
  }

  spec sum = crc.crc32_of(0, frame[..sent.offset + sent.size])
  proof packet.checksums_differ(sum, frame[sent.offset..sent.offset + sent.size])
  prove before.bulk_sent() == frame[..sent.offset]
  prove if @has_lost_piece {
    sent.offset > 0 and @far_end.kept_for(before.next_bulk_header()) is none
  }

  @has_lost_piece = proof_only(sent.left > 0 and not is_withdrawn and (is_lost or @has_lost_piece))
  if is_lost {
    @lost_in_a_row += 1
    return Crossing { sent, delivered: none }
  }

  @lost_in_a_row = 0
  Crossing { sent, delivered: delivery(edit @far_end, @egress.packet()) }
}

fn delivery(edit far_end: Receiver, bytes: [u8]) -> List<u8>? {
  match far_end.receive(bytes) {
    :express(frame) => copy frame
    :bulk => copy far_end.bulk_frame()
    :partial | :dropped(_) => none
  }
}

// No bulk transmission starts while a queue's oldest command could, or holds it up for more than
// 143 ticks. Returns the transmission that `next` sent, if any.
pub fn next_spares_command(edit egress: Port, queue: Queue, until: Tick) -> Transmission? {
  require until >= egress.now
  proved require egress.timetable.is_express(queue) and egress.queued(queue).size > 0
  claim if result is some(sent) and not egress.timetable.is_express(sent.queue) {
    spares(sent, (old egress).queued(queue)[0], queue, egress.timetable)
  }

  spec command = egress.queued(queue)[0]
  :sent(sent) = try egress.next(until) else return none
  prove if not egress.timetable.is_express(sent.queue) {
    spares(sent, command, queue, egress.timetable)
  } by {
    clear_opening_spares(sent, command, queue, egress.timetable)
  }

  sent
}

// A picture to offer, and a tick to run until. One that's empty is refused, and so offers nothing.
// Any queue may be emptied in between.
pub data Step { queue: Queue, picture: List<u8>, until: Tick, emptied: Queue? = none }

// A command that's given the promised time, and meets no other, is never refused as too late or
// dropped, whatever pictures came before it or come after. Returns false if it is.
pub fn keeps_its_promise(edit egress: Port, queue: Queue, command: [u8], steps: [Step]) -> Bool {
  proved require egress.has_only_commands(queue, 0)
  claim result

  time = egress.timetable.promised_time(queue, command.size) else return true
  egress.offer(queue, command, deadline: egress.now + time) catch reason {
    return reason != :too_late
  }

  for step in steps {
    invariant egress.is_in_time(queue) and egress.has_only_commands(queue, 1)

    if not egress.timetable.is_express(step.queue) {
      egress.offer(step.queue, step.picture) catch _ {}
    }

    if step.emptied is some(other) { _ = egress.empty(other) }
    if egress.next(max(step.until, egress.now)) is some(:dropped(_)) { return false }
  }

  true
}

// A transmission, and what the receiver took it for.
pub data Reading { sent: Transmission, as_command: Bool, as_picture: Bool }

// Whatever becomes of its header on the way, the packet that starts a frame never comes out as the
// other kind of frame, or as a whole one if it's only a piece.
pub fn send_with_any_header(
  edit egress: Port,
  edit far_end: Receiver,
  until: Tick,
  header: [u8; header_size],
) -> Reading? {
  require until >= egress.now, not far_end.is_stitching()
  claim if result is some(reading) and reading.sent.offset == 0 {
    is_command = egress.timetable.is_express(reading.sent.queue)
    (if reading.as_command { is_command })
      and if reading.as_picture { not is_command and reading.sent.left == 0 }
  }

  :sent(sent) = try egress.next(until) else return none
  var bytes = copy egress.packet()
  bytes[..header_size].copy_from(header)
  spec sum = crc.crc32_of(0, bytes[8..bytes.size - 4])
  proof packet.checksums_differ(sum, bytes[8..bytes.size - 4])
  arrival = far_end.receive(bytes)
  Reading { sent, as_command: arrival is :express(_), as_picture: arrival is :bulk }
}

// Whatever its frame holds, and whatever was lost or withdrawn before it, a packet is dropped if it
// arrives with 1 to 64 zero bytes after it. Returns false if it isn't.
pub fn drops_padded(cable: Cable, until: Tick, zeros: Size) -> Bool {
  require until >= cable.egress.now, 1 <= zeros <= 64
  claim result

  var egress = copy cable.egress, far_end = copy cable.far_end
  some(:sent(sent)) = egress.next(until) else return true
  var bytes = copy egress.packet()
  bytes.grow_by(zeros, 0)

  spec frame = cable.egress.current_frame(sent.queue)
  spec earlier = frame[..sent.offset]
  prove earlier + frame[sent.offset..sent.offset + sent.size] == frame[..sent.offset + sent.size]
  prove packet.parse(egress.packet()) is some(parts) and checks_out(earlier, parts)
  prove packet.parse(egress.packet()) is some(parts)
    and if parts.header is :express {
      earlier.size == 0
    } else if far_end.kept_for(parts.header) is some(kept) {
      kept == earlier
    }

  proof padding_spoils_checksum(earlier, egress.packet(), bytes)
  far_end.receive(bytes) is :dropped(_)
}

// Sends a frame in pieces of any sizes, with any express packet after each, to a receiver in any
// state. The frame comes out byte for byte.
pub fn send_in_pieces(
  edit far_end: Receiver,
  frame: [u8],
  first_serial: Serial,
  number: Count,
  sizes: [PieceSize],
  command: [u8],
) {
  require 60 <= frame.size <= far_end.max_frame(), command.size >= 60

  claim far_end.bulk_frame() == frame

  var sent = 0, serial: Serial = first_serial, header = Header.first(first_serial, number)
  for size in sizes {
    invariant header == :first(serial, number)
      or (header is :later(_, _, count) and header == :later(serial, number, count))
    invariant far_end.kept_for(header) == frame[..sent]

    if frame.size - sent - size < 60 { break }
    prove frame[..sent] + frame[sent..sent + size] == frame[..sent + size]
    check = checksum(crc.crc32(0, frame[..sent + size]), frame[sent..sent + size], is_last: false)
    piece = if header is :later(_, _, count) { next_count(count) } else { 0 }
    _ = far_end.receive(sealed(header, frame[sent..sent + size], check))

    // The receiver can tell this from a last piece, and so awaits the next.
    proof packet.checksums_differ(crc.crc32_of(0, frame[..sent + size]), frame[sent..sent + size])
    _ = far_end.receive(sealed(:express, command, crc.crc32(0, command)))
    sent += size
    serial = next_serial(serial)
    header = :later(serial, number, piece)
  }

  _ = far_end.receive(
    sealed(header, frame[sent..], checksum(crc.crc32(0, frame), frame[sent..], is_last: true))
  )
}

fn sealed(header: Header, body: [u8], check: u32) -> List<u8> {
  require body.size >= 60
  claim packet.parse(result) is some(parts)
    and parts.header == header
    and parts.body == body
    and parts.check == check

  var bytes = List.filled(body.size + framing_size, u8(0))
  bytes[header_size..header_size + body.size].copy_from(body)
  packet.seal(edit bytes, header, check)
  bytes
}
