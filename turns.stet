// How much a bulk queue is sure to send before its turn ends.
//
// A turn is an unbroken run of windows that open the queue's gate or are protected. A cut frame
// resumes in any window that isn't protected, so one that outlasted its turn would take another
// queue's time.

part of timetable

// What a turn holds if it never ends. It's more than any frame's size, which is at most 2^56.
// `no_change` won't do here, since adding that to the room of a gate that never closes would
// overflow.
const endless = 1 << 57

// One queue's turns.
type Turns {
  // For each window, the bytes that are sure to fit in the openings that begin later in its turn.
  later_bytes: List<Int>,

  // The room that a frame has if it starts with each window, and is long enough to be cut.
  rooms: RoomIndex,
  most_room: Int,
}

fn Turns.new(rows: [Row], queue: Queue) -> Turns {
  claim are_all_backed(result.later_bytes, rows, queue)

  later_bytes = count_later_bytes(rows, queue)
  rooms = List.filled_by(rows.size, at => {
    room = rows[at].room(queue)
    if room >= min_piece + overhead { room + later_bytes[at] } else { 0 }
  })

  Turns { later_bytes, rooms: RoomIndex.new(rooms), most_room: rooms.max() else 0 }
}

// A turn may run past the end of the cycle, so this goes round backward from where one ends.
fn count_later_bytes(rows: [Row], queue: Queue) -> List<Int> {
  claim are_all_backed(result, rows, queue)

  end = rows.find_where(row => row.ends_turn(queue)) else return List.filled(rows.size, endless)

  var later_bytes = List.filled(rows.size, 0), next = end
  for done in 1..rows.size {
    invariant next == end - done + 1 + if done > end + 1 { rows.size } else { 0 }

    at = if next == 0 { rows.size - 1 } else { next - 1 }
    if rows[at].is_open(queue) {
      later_bytes[at] = later_bytes[next]
    } else if not rows[at].ends_turn(queue) {
      later_bytes[at] = later_bytes[next] + sure_to_fit(rows[next].room(queue))
    }

    next = at
  }

  later_bytes
}

fn Row.ends_turn(self, queue: Queue) -> Bool { @is_open(bulk_gate) and not @is_open(queue) }

// The bytes of a cut frame that an opening can be counted on for. A short one counts for nothing,
// since what's left of the frame may be too long for it and too short to cut.
fn sure_to_fit(ticks: Int) -> Int {
  if ticks >= longest_uncuttable { ticks - overhead } else { 0 }
}

// Whether a frame that starts at the tick of `gates`, in an open gate, is sure to end in this turn.
internal fn Timetable.fits_turn(self, gates: Gates, queue: Queue, size: Size) -> Bool {
  proved require @gave(gates) and gates.is_open(queue)
  claim result == (size + 24 <= @room_from(queue, gates.tick) + @holds_later(queue, gates.tick))
  claim if gates.has_room(queue, size + 24) { result }

  excess = gates.tick + size + overhead - gates.changes_at(queue)
  excess <= 0 or excess <= @turns[queue].later_bytes[gates.position]
}

// Returns the start of the first window after that of `gates` in which a piece of a frame can go,
// and the rest is sure to end in the same turn. If there's none, it returns `no_change`.
internal fn Timetable.next_room_in_turn(self, gates: Gates, queue: Queue, size: Size) -> Int {
  if size < 2 * min_piece { return no_change }
  @next_among(@turns[queue].rooms, gates, size + overhead)
}
