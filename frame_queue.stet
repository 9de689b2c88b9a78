// A first-in, first-out queue of frames, in memory that's allocated once.

import ./cuts { PieceSize, min_piece }

pub data Waiting { size: PieceSize, offered_at: Int, deadline: Int? = none }

// A frame as the claims see it.
pub spec data Queued { bytes: List<u8>, offered_at: Int, deadline: Int? }

// Both lists are rings. Frames are packed end to end, so one may wrap around the end of `bytes`.
pub type FrameQueue {
  bytes: List<u8>,
  first_byte: Size = 0,
  byte_count: Size = 0,
  frames: List<Waiting>,
  first_frame: Size = 0,
  frame_count: Size = 0,

  // The frames that the rings hold, oldest first. Only proofs can see it.
  pub readonly queued: ProofOnly<List<Queued>> = proof_only([]),
}
  claim @first_byte <= @bytes.size and @byte_count <= @bytes.size
  claim @first_frame < max(@frames.size, 1) and @frames.size == @bytes.size / 60
  claim @queued.size == @frame_count and @frame_count <= @frames.size
  claim every i, frame in @queued {
    slot = @frames[in_ring(@first_frame + i, @frames.size)]
    slot.size == frame.bytes.size
      and slot.offered_at == frame.offered_at
      and slot.deadline == frame.deadline
  }
  claim holds(@bytes, @first_byte, @byte_count, joined(@queued))

// No frame is shorter than `min_piece`, so the bytes always run out before the slots do.
pub fn FrameQueue.new(capacity: Size) -> FrameQueue {
  claim result.queued.size == 0

  FrameQueue {
    bytes: List.filled(capacity, u8(0)),
    frames: List.filled(capacity / min_piece, Waiting { size: min_piece, offered_at: 0 }),
  }
}

pub fn FrameQueue.is_empty(self) -> Bool {
  claim result == (@queued.size == 0)

  @frame_count == 0
}

pub fn FrameQueue.count(self) -> Size {
  claim result == @queued.size

  @frame_count
}

pub fn FrameQueue.has_room(self, size: Size) -> Bool { size <= @bytes.size - @byte_count }

pub fn FrameQueue.first(self) -> Waiting {
  require not @is_empty()
  claim result.size == @queued[0].bytes.size and result.offered_at == @queued[0].offered_at
  claim result.deadline == @queued[0].deadline

  @frames[@first_frame]
}

pub fn FrameQueue.get(self, position: Size) -> Waiting? {
  if position < @frame_count {
    @frames[wrapped(@first_frame + position, @frames.size)]
  } else {
    none
  }
}

pub fn FrameQueue.push(edit self, frame: [u8], now: Int, deadline: Int? = none) {
  require frame.size >= min_piece, @has_room(frame.size)
  claim @queued == old @queued + [Queued { bytes: frame, offered_at: now, deadline }]

  proof each_takes_room(@queued)
  at = wrapped(@first_byte + @byte_count, @bytes.size)
  split = min(frame.size, @bytes.size - at)
  @bytes[at..at + split].copy_from(frame[..split])
  if split < frame.size { @bytes[..frame.size - split].copy_from(frame[split..]) }
  @byte_count += frame.size

  slot = wrapped(@first_frame + @frame_count, @frames.size)
  @frames[slot] = Waiting { size: frame.size, offered_at: now, deadline }
  @frame_count += 1
  @queued = proof_only(@queued + [Queued { bytes: frame, offered_at: now, deadline }])
}

// Fills `out` with bytes of the first frame, starting `offset` bytes into it.
pub fn FrameQueue.read_first(self, offset: Size, edit out: [u8]) {
  require not @is_empty(), offset + out.size <= @first().size
  claim out == @queued[0].bytes[offset..offset + out.size]

  proof first_comes_first(@queued)
  at = wrapped(@first_byte + offset, @bytes.size)
  size = out.size
  split = min(size, @bytes.size - at)
  out[..split].copy_from(@bytes[at..at + split])
  if split < size { out[split..].copy_from(@bytes[..size - split]) }
}

pub fn FrameQueue.remove_first(edit self) {
  require not @is_empty()
  claim @queued == (old @queued)[1..]

  size = @first().size
  @first_byte = wrapped(@first_byte + size, @bytes.size)
  @byte_count -= size
  @first_frame = wrapped(@first_frame + 1, @frames.size)
  @frame_count -= 1
  @queued = proof_only(@queued[1..])
}

pub fn FrameQueue.clear(edit self) {
  claim @queued.size == 0

  @byte_count = 0
  @frame_count = 0
  @queued = proof_only([])
}

pub fn FrameQueue.keep_only_first(edit self) {
  require not @is_empty()
  claim @queued == (old @queued)[..1]

  @byte_count = @first().size
  @frame_count = 1
  @queued = proof_only(@queued[..1])
}

// Brings a position that's less than one lap past the end of a ring back into it.
fn wrapped(position: Size, ring_size: Size) -> Size {
  if position < ring_size { position } else { position - ring_size }
}

// The claims above are written in terms of these definitions, which are never compiled.

spec fn in_ring(position: Int, ring_size: Int) -> Int {
  if position < ring_size { position } else { position - ring_size }
}

// The `count` bytes of the ring from `first` on are `contents`.
spec fn holds(ring: [u8], first: Int, count: Int, contents: [u8]) -> Bool {
  contents.size == count
    and every i in 0..count { ring[in_ring(first + i, ring.size)] == contents[i] }
}

spec fn joined(frames: [Queued]) -> [u8] { frames.flat_map(frame => frame.bytes) }

proof fn first_comes_first(frames: [Queued]) {
  require frames.size > 0
  claim joined(frames) == frames[0].bytes + joined(frames[1..])
}

proof fn each_takes_room(frames: [Queued]) {
  require every frame in frames { frame.bytes.size >= 60 }
  claim joined(frames).size >= 60 * frames.size
}
