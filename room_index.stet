// Finds the next window that has enough room for a frame, without visiting the ones in between.
//
// Each window links to the next that has more room. A search only follows those links, so its
// length depends on the frame's size, and not on the number of windows. A second link leaps over
// many of the first kind, as in Myers's random-access stack, in case the rooms grow tick by tick.

// A link is a position, which is just past the last entry if there's no such window.
data Entry { room: Int, larger: u32, leap: u32 }

pub type RoomIndex { entries: List<Entry> }
  claim is_linked(@entries, 0)

// `rooms` has the room in each window.
pub fn RoomIndex.new(rooms: [Int]) -> RoomIndex {
  claim every at, room in rooms { max(room, 0) == max(result.room_at(at), 0) }
  claim result.entries.size <= rooms.size

  // A gate that never opens needs no memory.
  size = (rooms.find_last_where(room => room > 0) else -1) + 1
  var entries = List.filled_by(size, at => Entry { room: rooms[at], larger: 0, leap: 0 })

  // How many `larger` links lead from each position to the end.
  var depths = List.filled(size + 1, 0)
  for at in reverse 0..size {
    larger = search(entries, at + 1, rooms[at] + 1)
    depths[at] = depths[larger] + 1

    // Two leaps of the same length are joined into one, so their lengths are 1, 3, 7, 15 and so on.
    var leap = larger
    if entries.get(larger) is some(first) and entries.get(first.leap) is some(second) {
      if depths[larger] - depths[first.leap] == depths[first.leap] - depths[second.leap] {
        leap = second.leap
      }
    }

    entries[at] = Entry { room: rooms[at], larger: u32(larger), leap: u32(leap) }
  }

  RoomIndex { entries }
}

// Returns the first window, from position `from` on, that has at least this much room.
pub fn RoomIndex.find(self, from: Size, needed: Int) -> Size? {
  require needed > 0
  claim if result is some(found) { found >= from and @room_at(found) >= needed }
  claim every at: Size {
    if from <= at and @room_at(at) >= needed { result is some(found) and found <= at }
  }

  at = search(@entries, from, needed)
  if at < @entries.size { at } else { none }
}

fn search(entries: [Entry], from: Size, needed: Int) -> Size {
  proved require is_linked(entries, from)
  claim from <= result <= max(from, entries.size)
  claim result >= entries.size or entries[result].room >= needed
  claim every passed in from..result { entries[passed].room < needed }

  // Each hop reaches a window with more room, so the frame's size limits how many there are.
  claim if from < entries.size { hop.calls.size <= max(needed - entries[from].room, 0) }

  var at = from
  while at < entries.size and entries[at].room < needed {
    invariant if from < entries.size {
      hop.calls.size <= max(needed - entries[from].room, 0)
        and (at >= entries.size or hop.calls.size <= entries[at].room - entries[from].room)
    }

    at = hop(entries, at, needed)
  }

  at
}

fn hop(entries: [Entry], at: Size, needed: Int) -> Size {
  entry = entries[at]
  if entries.get(entry.leap) is some(far) and far.room < needed { entry.leap } else { entry.larger }
}

// The claims above are written in terms of these definitions, which are never compiled.

internal spec fn RoomIndex.room_at(self, at: Int) -> Int {
  if 0 <= at < @entries.size { @entries[at].room } else { 0 }
}

// From position `from` on, each link leads to more room, and passes no window that has as much.
spec fn is_linked(entries: [Entry], from: Int) -> Bool {
  every at in max(from, 0)..entries.size {
    entry = entries[at]
    at < entry.larger <= entries.size
      and at < entry.leap <= entries.size
      and (every passed in at..entry.larger { entries[passed].room <= entry.room })
      and (entry.larger == entries.size or entries[entry.larger].room > entry.room)
      and (entry.leap == entries.size
        or every passed in at..entry.leap { entries[passed].room < entries[entry.leap].room })
  }
}
