// A first-in, first-out queue of frames, in memory that's allocated once.

import ./cuts { PieceSize, min_piece }

pub data Waiting { size: PieceSize, offered_at: Int }

// Both lists are rings. Frames are packed end to end, so one may wrap around the end of `bytes`.
pub type FrameQueue {
  bytes: List<u8>,
  first_byte: Size = 0,
  byte_count: Size = 0,
  frames: List<Waiting>,
  first_frame: Size = 0,
  frame_count: Size = 0,
}

// No frame is shorter than `min_piece`, so the bytes always run out before the slots do.
pub fn FrameQueue.new(capacity: Size) -> FrameQueue {
  FrameQueue {
    bytes: List.filled(capacity, u8(0)),
    frames: List.filled(capacity / min_piece, Waiting { size: min_piece, offered_at: 0 }),
  }
}

pub fn FrameQueue.is_empty(self) -> Bool { @frame_count == 0 }

pub fn FrameQueue.has_room(self, size: Size) -> Bool { size <= @bytes.size - @byte_count }

pub fn FrameQueue.first(self) -> Waiting {
  require not @is_empty()

  @frames[@first_frame]
}

pub fn FrameQueue.get(self, position: Size) -> Waiting? {
  if position < @frame_count {
    @frames[wrapped(@first_frame + position, @frames.size)]
  } else {
    none
  }
}

pub fn FrameQueue.push(edit self, frame: [u8], now: Int) {
  require frame.size >= min_piece, @has_room(frame.size)

  at = wrapped(@first_byte + @byte_count, @bytes.size)
  split = min(frame.size, @bytes.size - at)
  @bytes[at..at + split].copy_from(frame[..split])
  if split < frame.size { @bytes[..frame.size - split].copy_from(frame[split..]) }
  @byte_count += frame.size

  slot = wrapped(@first_frame + @frame_count, @frames.size)
  @frames[slot] = Waiting { size: frame.size, offered_at: now }
  @frame_count += 1
}

// Fills `out` with bytes of the first frame, starting `offset` bytes into it.
pub fn FrameQueue.read_first(self, offset: Size, edit out: [u8]) {
  require not @is_empty(), offset + out.size <= @first().size

  at = wrapped(@first_byte + offset, @bytes.size)
  size = out.size
  split = min(size, @bytes.size - at)
  out[..split].copy_from(@bytes[at..at + split])
  if split < size { out[split..].copy_from(@bytes[..size - split]) }
}

pub fn FrameQueue.remove_first(edit self) {
  require not @is_empty()

  size = @first().size
  @first_byte = wrapped(@first_byte + size, @bytes.size)
  @byte_count -= size
  @first_frame = wrapped(@first_frame + 1, @frames.size)
  @frame_count -= 1
}

// Brings a position that's less than one lap past the end of a ring back into it.
fn wrapped(position: Size, ring_size: Size) -> Size {
  if position < ring_size { position } else { position - ring_size }
}
