// Numbering the bulk packets, and building each transmission's packet.

part of switch_port

// A queue's oldest frame, which has been cut after `sent` bytes and is to resume.
data Suspended { queue: Queue, sent: PieceSize, left: PieceSize }

// How far the bulk traffic had got when its last transmission ended.
data BulkProgress {
  suspended: Suspended? = none,

  // The next packet's numbers. A frame's first piece has no `piece_number`.
  serial: Serial = 0,
  frame_number: Count = 0,
  piece_number: Count? = none,

  // The CRC-32 of the frame's earlier pieces.
  sum: u32 = 0,
}

fn BulkProgress.header(self) -> Header {
  piece = @piece_number else return :first(@serial, @frame_number)
  :later(@serial, @frame_number, piece)
}

fn BulkProgress.suspend(edit self, sent: Transmission, sum: u32) {
  @suspended = Suspended { queue: sent.queue, sent: sent.offset + sent.size, left: sent.left }
  @piece_number = if @piece_number is some(piece) { next_count(piece) } else { 0 }
  @sum = sum
}

// Moves on from a frame that has been sent or withdrawn, so that the next packet starts a new one.
fn BulkProgress.end_frame(edit self) {
  self = BulkProgress { serial: @serial, frame_number: next_count(@frame_number) }
}

// Returns the bytes of the transmission that `next` last returned, from header to checksum.
pub fn Port.packet(self) -> [u8] { @packet_buffer[..@packet_size] }

// Returns the CRC-32 of the frame up to the end of this packet. A withdrawn picture's piece has
// bytes `left`, so its checksum says that more follows, and the receiver delivers nothing.
fn Port.build_packet(edit self, sent: Transmission, header: Header, sum_so_far: u32) -> u32 {
  proved require @is_next_piece(sent)
  proved require sum_so_far == crc.crc32_of(0, @current_frame(sent.queue)[..sent.offset])
  claim identical(self, Port {
    ..old self,
    packet_buffer: @packet_buffer,
    packet_size: @packet_size,
  })

  claim carries(@packet(), header, @current_frame(sent.queue), sent)
  claim result == crc.crc32_of(0, @current_frame(sent.queue)[..sent.offset + sent.size])

  @packet_size = sent.size + framing_size
  edit body = @packet_buffer[header_size..header_size + sent.size]
  if @wire is :withdrawn(_) {
    body.copy_from(@withdrawn_buffer[sent.offset..sent.offset + sent.size])
  } else {
    @queues[sent.queue].read_first(sent.offset, edit body)
  }

  sum = crc.crc32(sum_so_far, body)
  check = if header is :express { sum } else { checksum(sum, body, is_last: sent.left == 0) }
  packet.seal(edit @packet_buffer[..@packet_size], header, check)
  sum
}

// The rest of this file is for the claims and their proofs, and is never compiled.

// The bytes that earlier packets carried of the bulk frame that's partly sent, if there is one.
internal spec fn Port.bulk_sent(self) -> [u8] {
  if @wire is :withdrawn(piece) {
    return @withdrawn_buffer[..min(piece.offset, @withdrawn_buffer.size)]
  }

  frame = @bulk.suspended else return []
  bytes = @first_frame(frame.queue)
  bytes[..min(frame.sent, bytes.size)]
}

internal spec fn Port.next_bulk_header(self) -> Header {
  piece = @bulk.piece_number else return :first(@bulk.serial, @bulk.frame_number)
  :later(@bulk.serial, @bulk.frame_number, piece)
}

spec fn Port.has_same_bulk_progress(self, before: Port) -> Bool {
  @bulk == before.bulk and @bulk_sent() == before.bulk_sent()
}

// The packet has this header, `sent`'s part of the frame, and the checksum of the frame so far.
spec fn carries(bytes: [u8], header: Header, frame: [u8], sent: Transmission) -> Bool {
  end = sent.offset + sent.size
  sum = crc.crc32_of(0, frame[..end])

  bytes.size == 8 + sent.size + 4
    and packet.parse(bytes) is some(parts)
    and parts.header == header
    and parts.body == frame[sent.offset..end]
    and parts.check
      == if header is :express { sum } else { checksum_of(sum, parts.body, end == frame.size) }
}
