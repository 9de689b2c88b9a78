// How long things take on the wire, and where a frame may be cut.
//
// Time is counted in ticks. A tick is the time that one byte takes on the wire.

// The fewest bytes of a frame that a piece may carry. With the checksum, that's Ethernet's 64.
pub const min_piece = 60

pub type PieceSize = Size where it >= min_piece

pub const header_size = 8
pub const checksum_size = 4

// The silence that has to follow each transmission.
pub const gap = 12

// The ticks that a transmission takes, beyond the bytes of the frame that it carries.
pub const overhead = header_size + checksum_size + gap

// The most ticks that a transmission can take while being too short to cut.
pub const longest_uncuttable = 2 * min_piece - 1 + overhead

// Returns how many of a frame's `unsent` bytes to send, if the wire has to be free again within
// `room` ticks. Returns none if no legal piece fits.
pub fn largest_piece(unsent: Size, room: Int) -> Size? {
  proved require unsent >= min_piece

  claim if result is some(size) { is_legal_piece(size, unsent) and size + 24 <= room }
  claim every size: Int {
    if is_legal_piece(size, unsent) and size + 24 <= room { result is some(best) and size <= best }
  }

  if unsent + overhead <= room { return unsent }
  if unsent < 2 * min_piece or room < min_piece + overhead { return none }
  min(room - overhead, unsent - min_piece)
}

// Returns the least room in which some of a frame's `unsent` bytes can be sent.
pub fn least_room(unsent: Size) -> Int {
  claim every room: Int {
    (room >= result) == (room >= unsent + 24 or (room >= 84 and unsent >= 120))
  }

  overhead + if unsent < 2 * min_piece { unsent } else { min_piece }
}

// Returns the size of the shortest piece that a transmission can be cut down to, when `gone` of the
// frame's `unsent` bytes are already on the wire. Returns none if it's too late to cut.
pub fn earliest_cut(unsent: Size, gone: Int) -> Size? {
  claim if result is some(size) { is_legal_cut(size, unsent) and size >= gone }
  claim every size: Int {
    if is_legal_cut(size, unsent) and size >= gone { result is some(best) and best <= size }
  }

  size = max(gone, min_piece)
  if size <= unsent - min_piece { size } else { none }
}

// The claims spell their numbers out, so that a slip in a constant can't change them too.
pub spec fn is_legal_cut(size: Int, unsent: Int) -> Bool { size >= 60 and unsent - size >= 60 }

pub spec fn is_legal_piece(size: Int, unsent: Int) -> Bool {
  (size == unsent and size >= 60) or is_legal_cut(size, unsent)
}
