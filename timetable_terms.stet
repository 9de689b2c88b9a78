// The definitions that the claims in timetable.stet are written in, and the lemmas that their
// proofs use. None of this is compiled.

part of timetable

// The most ticks of room that the claims ask about. They need a limit, since a row shows a gate
// that never closes as closing at `no_change`. This one is far below that, and is more than any
// frame needs, since a Size is at most 2^56. No code uses it.
internal const max_room = 1 << 57

// No window that closes the gate comes round at any tick in `from..to`.
internal spec fn Timetable.stays_open(self, gate: Gate, from: Int, to: Int) -> Bool {
  every tick in from..to {
    every row in @rows {
      if row.start <= tick % @cycle < row.end { row.is_open(gate) }
    }
  }
}

// Each gate that `gates` shows as open stays so from `tick` until it says, and no bulk queue's gate
// is open in a protected window.
internal spec fn Timetable.agrees_with(self, gates: Gates, tick: Int) -> Bool {
  every gate: Gate {
    if gates.is_open(gate) {
      end = gates.cycle_start + gates.row.changes[gate]
      @stays_open(gate, tick, end)
        and (gate == bulk_gate or @is_express(gate) or @stays_open(bulk_gate, tick, end))
    }
  }
}

// `gates` has the window that its tick falls in.
internal spec fn Timetable.gave(self, gates: Gates) -> Bool {
  gates.position < @rows.size
    and gates.row == @rows[gates.position]
    and gates.tick >= 0
    and gates.cycle_start == gates.tick - gates.tick % @cycle
    and gates.row.start <= gates.tick % @cycle < gates.row.end
}

// The gate doesn't stay open for `ticks` ticks from any tick in `from..to`.
internal spec fn Timetable.lacks_room(self, gate: Gate, ticks: Int, from: Int, to: Int) -> Bool {
  every tick in from..to { not @stays_open(gate, tick, tick + ticks) }
}

// A frame of `size` bytes could start at some tick from `from` on, and end by `deadline`.
internal spec fn Timetable.has_time(
  self,
  queue: Queue,
  size: Int,
  from: Int,
  deadline: Int,
) -> Bool {
  not @lacks_room(queue, size + 24, from, deadline - size - 24 + 1)
}

// A command that's offered at this tick can end within `time`, if bulk frames first hold the wire
// for up to 143 ticks, none of which is protected.
internal spec fn Timetable.keeps_promise(
  self,
  queue: Queue,
  size: Int,
  offered_at: Int,
  time: Int,
) -> Bool {
  every free_at in offered_at..offered_at + 143 + 1 {
    if @stays_open(bulk_gate, offered_at, free_at) {
      @has_time(queue, size, free_at, offered_at + time)
    }
  }
}

internal spec fn Gates.has_room(self, gate: Gate, ticks: Int) -> Bool {
  @is_open(gate) and @tick + ticks <= @cycle_start + @row.changes[gate]
}

spec fn lists_rooms(rooms: RoomIndex, rows: [Row], gate: Gate) -> Bool {
  every i, row in rows {
    max(rooms.room_at(i), 0) == if row.is_open(gate) { row.changes[gate] - row.start } else { 0 }
  }
}

// The row that holds an offset.
spec fn position_of(rows: [Row], cycle: Int, offset: Int) -> Int {
  claim if tiles(rows, cycle) and 0 <= offset < cycle {
    0 <= result < rows.size and rows[result].start <= offset < rows[result].end
  }

  rows.find_where(row => offset < row.end) else 0
}

// A row shows all the room that a gate has.
proof fn room_is_listed(timetable: Timetable, gate: Gate, tick: Int, ticks: Int, position: Int) {
  require tick >= 0, 0 < ticks <= max_room, 0 <= position < timetable.rows.size
  require timetable.rows[position].start <= tick % timetable.cycle < timetable.rows[position].end
  claim if timetable.stays_open(gate, tick, tick + ticks) {
    timetable.rows[position].is_open(gate)
      and tick % timetable.cycle + ticks <= timetable.rows[position].changes[gate]
  }

  row = timetable.rows[position]
  cycle = timetable.cycle
  cycle_start = tick - tick % cycle

  prove every i, other in timetable.rows {
    if not other.is_open(gate)
        and (row.changes[gate] == other.start or row.changes[gate] == other.start + cycle)
        and timetable.stays_open(gate, tick, tick + ticks) {
      tick % cycle + ticks <= row.changes[gate]
    }
  } by {
    closes_at = cycle_start + row.changes[gate]
    offset_from(cycle_start, cycle, closes_at)
    is_open_at(timetable, gate, tick, tick + ticks, closes_at, i)
  }
}

// And a gate has all the room that a row shows, in every cycle.
proof fn listed_room_is_real(
  timetable: Timetable,
  gate: Gate,
  ticks: Int,
  cycle_start: Int,
  position: Int,
) {
  require ticks > 0, cycle_start >= 0, cycle_start % timetable.cycle == 0
  require 0 <= position < timetable.rows.size

  spec row = timetable.rows[position]
  claim if timetable.rooms[gate].room_at(position) >= ticks {
    timetable.stays_open(gate, cycle_start + row.start, cycle_start + row.start + ticks)
  }

  prove is_next_change(
    row.changes[gate],
    timetable.rows,
    position,
    gate,
    row.is_open(gate),
    timetable.cycle,
  )
}

proof fn is_open_at(
  timetable: Timetable,
  gate: Gate,
  from: Int,
  to: Int,
  tick: Int,
  position: Int,
) {
  require 0 <= position < timetable.rows.size
  claim if timetable.stays_open(gate, from, to) and from <= tick < to {
    row = timetable.rows[position]
    if row.start <= tick % timetable.cycle < row.end { row.is_open(gate) }
  }
}

internal proof fn gates_show_all_room(timetable: Timetable, gates: Gates, gate: Gate, ticks: Int) {
  require timetable.gave(gates), 0 < ticks <= max_room
  claim if timetable.stays_open(gate, gates.tick, gates.tick + ticks) {
    gates.has_room(gate, ticks)
  }

  room_is_listed(timetable, gate, gates.tick, ticks, gates.position)
}

// A gate that lacks room goes on lacking it at least until it changes.
internal proof fn no_room_before_change(
  timetable: Timetable,
  gates: Gates,
  gate: Gate,
  ticks: Int,
) {
  require timetable.gave(gates), timetable.agrees_with(gates, gates.tick)
  require 0 < ticks <= max_room, not gates.has_room(gate, ticks)
  claim timetable.lacks_room(gate, ticks, gates.tick, gates.cycle_start + gates.row.changes[gate])

  gates_show_all_room(timetable, gates, gate, ticks)
  prove is_next_change(
    gates.row.changes[gate],
    timetable.rows,
    gates.position,
    gate,
    gates.is_open(gate),
    timetable.cycle,
  )
  prove every tick in gates.tick..gates.cycle_start + gates.row.changes[gate] {
    if not gates.is_open(gate) { not timetable.stays_open(gate, tick, tick + ticks) }
  } by {
    position = position_of(timetable.rows, timetable.cycle, tick % timetable.cycle)
    is_open_at(timetable, gate, tick, tick + ticks, tick, position)
    offset_from(gates.cycle_start, timetable.cycle, tick)
  }
}

// From any tick in the window of `gates`, bulk frames can't hold the wire into a protected window.
proof fn bulk_lets_go(timetable: Timetable, gates: Gates, tick: Int) {
  require timetable.gave(gates), timetable.agrees_with(gates, gates.tick)
  require gates.tick <= tick < gates.cycle_start + gates.row.end
  claim every free_at in tick..tick + 144 {
    if timetable.stays_open(bulk_gate, tick, free_at) {
      free_at
        <= if gates.is_open(bulk_gate) {
          gates.cycle_start + gates.row.changes[bulk_gate]
        } else {
          tick
        }
    }
  } by {
    if free_at > tick {
      gates_show_all_room(timetable, gates, bulk_gate, free_at - gates.tick)
      if not gates.is_open(bulk_gate) {
        no_room_before_change(timetable, gates, bulk_gate, free_at - tick)
      }
    }
  }
}

// A promise is kept if the wire is free by `free_by`, and one opening has room from then on.
proof fn opening_keeps_promise(
  timetable: Timetable,
  queue: Queue,
  size: Int,
  offered_at: Int,
  time: Int,
  free_by: Int,
  start: Int,
  last_start: Int,
) {
  require every free_at in offered_at..offered_at + 144 {
    if timetable.stays_open(bulk_gate, offered_at, free_at) { free_at <= free_by }
  }

  require timetable.stays_open(queue, start, last_start + size + 24)
  require max(start, free_by) <= min(last_start, offered_at + time - size - 24)
  claim timetable.keeps_promise(queue, size, offered_at, time)
}

// What holds for an offer in the first cycle holds in every cycle.
internal proof fn promise_repeats(
  timetable: Timetable,
  queue: Queue,
  size: Int,
  offered_at: Int,
  time: Int,
) {
  require offered_at >= 0, timetable.keeps_promise(queue, size, offered_at % timetable.cycle, time)
  claim timetable.keeps_promise(queue, size, offered_at, time)

  offset = offered_at % timetable.cycle
  shift = offered_at - offset
  prove every free_at in offered_at..offered_at + 144 {
    if timetable.stays_open(bulk_gate, offered_at, free_at) {
      timetable.has_time(queue, size, free_at, offered_at + time)
    }
  } by {
    gate_repeats(timetable, bulk_gate, offset, free_at - shift, shift)
    prove every start in free_at - shift..offset + time - size - 24 + 1 {
      timetable.stays_open(queue, start, start + size + 24)
        == timetable.stays_open(queue, start + shift, start + shift + size + 24)
    } by {
      gate_repeats(timetable, queue, start, start + size + 24, shift)
    }
  }
}

proof fn gate_repeats(timetable: Timetable, gate: Gate, from: Int, to: Int, shift: Int) {
  require from >= 0, shift >= 0, shift % timetable.cycle == 0
  claim timetable.stays_open(gate, from, to) == timetable.stays_open(gate, from + shift, to + shift)

  if timetable.stays_open(gate, from, to) {
    stays_open_when_shifted(timetable, gate, from, to, shift)
  }

  if timetable.stays_open(gate, from + shift, to + shift) {
    stays_open_when_shifted(timetable, gate, from + shift, to + shift, -shift)
  }
}

proof fn stays_open_when_shifted(timetable: Timetable, gate: Gate, from: Int, to: Int, shift: Int) {
  require from >= 0, from + shift >= 0, shift % timetable.cycle == 0
  require timetable.stays_open(gate, from, to)
  claim timetable.stays_open(gate, from + shift, to + shift)

  prove every tick in from + shift..to + shift {
    every position, row in timetable.rows {
      if row.start <= tick % timetable.cycle < row.end { row.is_open(gate) }
    }
  } by {
    prove (tick - shift) % timetable.cycle == tick % timetable.cycle
    is_open_at(timetable, gate, from, to, tick - shift, position)
  }
}

proof fn offset_from(cycle_start: Int, cycle: Int, tick: Int) {
  require cycle > 0, cycle_start >= 0, cycle_start % cycle == 0
  claim if cycle_start <= tick < cycle_start + cycle { tick % cycle == tick - cycle_start }
  claim if cycle_start + cycle <= tick < cycle_start + 2 * cycle {
    tick % cycle == tick - cycle_start - cycle
  }
}

internal spec fn Gates.lasts_past(self, tick: Int) -> Bool {
  tick < @cycle_start + no_change and @row.changes.all(change => tick < @cycle_start + change)
}

// The rows are the windows that the caller gave, one after another.
spec fn describes(rows: [Row], windows: [Window], express: [Queue]) -> Bool {
  rows.size == windows.size and every i, row in rows {
    row.end - row.start == windows[i].ticks and opens(row.open, windows[i].open, express)
  }
}

spec fn opens(gates: GateSet, open: [Queue], express: [Queue]) -> Bool {
  (every queue: Queue { has_gate(gates, queue) == open.has(queue) })
    and has_gate(gates, bulk_gate) == any queue in open { not express.has(queue) }
}

// The rows cover the cycle in order, with no gap or overlap.
spec fn tiles(rows: [Row], cycle: Int) -> Bool {
  cycle == (if rows.size == 0 { 0 } else { rows[rows.size - 1].end })
    and (every i, row in rows {
      row.start == (if i == 0 { 0 } else { rows[i - 1].end }) and 0 <= row.start < row.end <= cycle
    })
    and every i, row in rows {
      every j in 0..i { rows[j].end <= row.start }
    }
}

spec fn has_right_changes(rows: [Row], gate: Gate, cycle: Int) -> Bool {
  every i, row in rows {
    row.changes[gate] >= row.end
      and is_next_change(row.changes[gate], rows, i, gate, row.is_open(gate), cycle)
  }
}

// Counting from row `first`, `offset` is the start of the next row in which the gate differs from
// `is_open`, or else `no_change`.
spec fn is_next_change(
  offset: Int,
  rows: [Row],
  first: Int,
  gate: Gate,
  is_open: Bool,
  cycle: Int,
) -> Bool {
  (every i, row in rows {
    row.is_open(gate) == is_open or offset <= row.start + if i < first { cycle } else { 0 }
  })
    and (offset == no_change or any row in rows {
      row.is_open(gate) != is_open and (offset == row.start or offset == row.start + cycle)
    })
}

spec fn same_but_for(gate: Gate, before: [Row], after: [Row]) -> Bool {
  after.size == before.size and every i, row in after {
    row.start == before[i].start
      and row.end == before[i].end
      and row.open == before[i].open
      and every other: Gate {
        other == gate or row.changes[other] == before[i].changes[other]
      }
  }
}
