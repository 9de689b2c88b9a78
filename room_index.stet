// Finds the next window that has enough room for a frame, without visiting the ones in between.
//
// Each window links to the next that has more room. A search only follows those links, so its
// length depends on the frame's size, and not on the number of windows. A second link leaps over
// many of the first kind, as in Myers's random-access stack, in case the rooms grow tick by tick.

// A link is a position, which is just past the last entry if there's no such window.
data Entry { room: Int, larger: u32, leap: u32 }

pub type RoomIndex { entries: List<Entry> }
  claim every at, entry in @entries { entry.larger > at and entry.leap > at }

// `rooms` has the room in each window.
pub fn RoomIndex.new(rooms: [Int]) -> RoomIndex {
  // A gate that never opens needs no memory.
  size = (rooms.find_last_where(room => room > 0) else -1) + 1
  var entries = List.filled_by(size, at => Entry { room: rooms[at], larger: 0, leap: 0 })

  // How many `larger` links lead from each position to the end.
  var depths = List.filled(size + 1, 0)
  for at in reverse 0..size {
    larger = search(entries, at + 1, rooms[at] + 1)
    depths[at] = depths[larger] + 1

    // Two leaps of the same length are joined into one, so their lengths are 1, 3, 7, 15 and so on.
    var leap = larger
    if entries.get(larger) is some(first) and entries.get(first.leap) is some(second) {
      if depths[larger] - depths[first.leap] == depths[first.leap] - depths[second.leap] {
        leap = second.leap
      }
    }

    entries[at] = Entry { room: rooms[at], larger: u32(larger), leap: u32(leap) }
  }

  RoomIndex { entries }
}

// Returns the first window, from position `from` on, that has at least this much room.
pub fn RoomIndex.find(self, from: Size, needed: Int) -> Size? {
  require needed > 0
  claim if result is some(found) { found >= from }

  at = search(@entries, from, needed)
  if at < @entries.size { at } else { none }
}

fn search(entries: [Entry], from: Size, needed: Int) -> Size {
  var at = from
  while at < entries.size and entries[at].room < needed { at = hop(entries, at, needed) }
  at
}

fn hop(entries: [Entry], at: Size, needed: Int) -> Size {
  entry = entries[at]
  if entries.get(entry.leap) is some(far) and far.room < needed { entry.leap } else { entry.larger }
}
