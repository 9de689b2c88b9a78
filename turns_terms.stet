// The definitions that the claims about turns are written in, and the lemmas that their proofs use.
// None of this is compiled.

part of timetable

// No window opens both gates.
internal spec fn Timetable.keeps_apart(self, queue: Queue, other: Queue) -> Bool {
  every row in @rows { not (row.is_open(queue) and row.is_open(other)) }
}

// How many ticks a gate stays open for, from `tick`.
internal spec fn Timetable.room_from(self, queue: Queue, tick: Int) -> Int {
  row = @rows.get(position_of(@rows, @cycle, tick % @cycle)) else return 0
  if row.is_open(queue) { row.changes[queue] - tick % @cycle } else { 0 }
}

// The bytes that are sure to fit in the turn's openings that begin after `tick`.
internal spec fn Timetable.holds_later(self, queue: Queue, tick: Int) -> Int {
  @turns[queue].later_bytes.get(position_of(@rows, @cycle, tick % @cycle)) else 0
}

// The bytes of a suspended frame that are sure to fit between `tick` and the end of the turn.
internal spec fn Timetable.holds_from(self, queue: Queue, tick: Int) -> Int {
  opening_holds(@room_from(queue, tick)) + @holds_later(queue, tick)
}

spec fn opening_holds(ticks: Int) -> Int {
  if ticks >= 143 { ticks - 24 } else { 0 }
}

// Window `at` counts on no more bytes than the one after it can take or pass on.
spec fn is_backed(later_bytes: [Int], rows: [Row], queue: Queue, at: Int, next: Int) -> Bool {
  if later_bytes.size != rows.size or not (0 <= at < rows.size) { return false }
  if next != (if at == rows.size - 1 { 0 } else { at + 1 }) { return true }

  opens = rows[next].is_open(queue) and not rows[at].is_open(queue)
  gain = if opens { opening_holds(rows[next].changes[queue] - rows[next].start) } else { 0 }
  later_bytes[at] == 0
    or (later_bytes[at] <= later_bytes[next] + gain
      and (rows[at].is_open(queue) or not rows[at].is_open(bulk_gate)))
}

spec fn are_all_backed(later_bytes: [Int], rows: [Row], queue: Queue) -> Bool {
  later_bytes.size == rows.size
    and (every bytes in later_bytes { bytes == 0 or bytes >= 119 })
    and every at in 0..rows.size {
      every next in 0..rows.size { is_backed(later_bytes, rows, queue, at, next) }
    }
}

// How what a turn holds carries over from one tick to the next.
internal proof fn turn_goes_on(timetable: Timetable, queue: Queue, tick: Int) {
  require tick >= 0

  spec later = timetable.holds_later(queue, tick)
  claim later == 0 or later >= 119
  claim later <= timetable.holds_from(queue, tick + 1)
  claim if later > 0 and timetable.stays_open(bulk_gate, tick, tick + 1) {
    timetable.stays_open(queue, tick, tick + 1) and later <= timetable.holds_later(queue, tick + 1)
  }

  rows = timetable.rows
  later_bytes = timetable.turns[queue].later_bytes
  at = position_of(rows, timetable.cycle, tick % timetable.cycle)
  offset_from(tick - tick % timetable.cycle, timetable.cycle, tick + 1)
  prove is_backed(later_bytes, rows, queue, at, if at == rows.size - 1 { 0 } else { at + 1 })
}

// If a turn has an opening to come, its gate is open until the next protected window.
internal proof fn open_until_protected(timetable: Timetable, queue: Queue, from: Int, to: Int) {
  require 0 <= from <= to
  decreases to - from
  claim if timetable.holds_later(queue, from) > 0 and timetable.stays_open(bulk_gate, from, to) {
    timetable.stays_open(queue, from, to)
      and timetable.holds_later(queue, from) <= timetable.holds_later(queue, to)
  }

  if from < to {
    open_until_protected(timetable, queue, from, to - 1)
    turn_goes_on(timetable, queue, to - 1)
  }
}

// A turn loses nothing in a time that has no opening of 143 ticks.
internal proof fn waiting_costs_nothing(timetable: Timetable, queue: Queue, from: Int, to: Int) {
  require 0 <= from <= to, timetable.lacks_room(queue, 143, from, to)
  decreases to - from
  claim timetable.holds_from(queue, from) <= timetable.holds_from(queue, to)

  if from < to {
    waiting_costs_nothing(timetable, queue, from, to - 1)
    turn_goes_on(timetable, queue, to - 1)
    room_is_real(timetable, queue, to - 1)
  }
}

internal proof fn room_is_real(timetable: Timetable, queue: Queue, tick: Int) {
  require tick >= 0
  claim timetable.stays_open(queue, tick, tick + timetable.room_from(queue, tick))

  at = position_of(timetable.rows, timetable.cycle, tick % timetable.cycle)
  row = timetable.rows[at]
  prove is_next_change(
    row.changes[queue],
    timetable.rows,
    at,
    queue,
    row.is_open(queue),
    timetable.cycle,
  )
}

// While a bulk queue's gate is open, no window is protected, and a queue that's kept apart can't
// go.
internal proof fn has_wire_alone(timetable: Timetable, queue: Queue, from: Int, to: Int) {
  require from >= 0, not timetable.is_express(queue), timetable.stays_open(queue, from, to)
  claim timetable.stays_open(bulk_gate, from, to)
  claim every other: Queue {
    every tick in from..to {
      if timetable.keeps_apart(queue, other) { not timetable.stays_open(other, tick, tick + 1) }
    }
  } by {
    at = position_of(timetable.rows, timetable.cycle, tick % timetable.cycle)
    is_open_at(timetable, queue, from, to, tick, at)
    is_open_at(timetable, other, tick, tick + 1, tick, at)
  }
}

internal proof fn gates_show_turn(timetable: Timetable, gates: Gates, queue: Queue) {
  require timetable.gave(gates)
  claim timetable.holds_later(queue, gates.tick)
    == timetable.turns[queue].later_bytes[gates.position]
  claim timetable.room_from(queue, gates.tick)
    == if gates.is_open(queue) {
      gates.cycle_start + gates.row.changes[queue] - gates.tick
    } else {
      0
    }
}
