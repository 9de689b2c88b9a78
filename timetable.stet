// The repeating timetable that opens and closes the queues' gates.
//
// When each gate next changes is worked out in advance, for every window. So the port can tell how
// much room a frame has without looking ahead.

part promises, timetable_terms, turns, turns_terms

import ./cuts { longest_uncuttable, min_piece, overhead }
import ./open_time { OpenTime, Span }
import ./room_index { RoomIndex }
import ./window_index { WindowIndex, max_cycle }

pub const queue_count = 8

pub type Queue = Int where 0 <= it < queue_count

// Each queue has the gate of its own number. There's one more, which is open whenever any bulk
// queue's gate is. So it's closed exactly in the protected windows.
pub const bulk_gate = queue_count
pub const gate_count = queue_count + 1

pub type Gate = Int where 0 <= it < gate_count

// A set of gates, with one bit for each.
pub type GateSet = u16 where it < 1 << gate_count

pub fn gate_bit(gate: Gate) -> GateSet { u16(1) << gate }

pub fn has_gate(set: GateSet, gate: Gate) -> Bool { set & gate_bit(gate) != 0 }

pub fn with_gate(set: GateSet, gate: Gate) -> GateSet {
  claim every other in 0..9 {
    has_gate(result, other) == (other == gate or has_gate(set, other))
  }

  set | gate_bit(gate)
}

// Stands for "never", as the time of a change or an opening that doesn't come. It's later than any
// tick, and unlike the largest Int, it can have a tick added to it.
internal const no_change = 1 << 62

// For `ticks` ticks, the gates of the queues in `open` are open and all the others are closed. A
// window that opens no bulk queue is protected.
pub data Window { ticks: Int, open: List<Queue> }

pub type BadTimetable = no_windows | empty_window(Size) | cycle_too_long

pub BadTimetable is Shown {
  fn text(self) -> Text {
    match self {
      :no_windows => "the timetable has no windows"
      :empty_window(position) => "window {position} has to last for at least one tick"
      :cycle_too_long => "the windows add up to more than {max_cycle} ticks"
    }
  }
}

// One window. Its times are offsets from the start of its cycle, and a change may be in the next.
data Row {
  start: Int,
  end: Int,
  open: GateSet,
  changes: [Int; gate_count] = [no_change; gate_count],
}

fn Row.is_open(self, gate: Gate) -> Bool { has_gate(@open, gate) }

// How many ticks a gate stays open for, from the start of this window.
fn Row.room(self, gate: Gate) -> Int {
  if @is_open(gate) { @changes[gate] - @start } else { 0 }
}

pub type Timetable {
  pub readonly cycle: Int,
  internal readonly express: GateSet,
  rows: List<Row>,
  index: WindowIndex,

  // The most ticks that each gate stays open for.
  longest_open: [Int; gate_count],

  // How long each gate stays open from the start of each window.
  rooms: List<RoomIndex>,
  turns: List<Turns>,
  open_time: OpenTime,
} where 0 < cycle <= max_cycle
  claim tiles(@rows, @cycle)
  claim every row in @rows {
    every queue: Queue {
      if row.is_open(queue) { has_gate(@express, queue) or row.is_open(bulk_gate) }
    }
  }
  claim every gate in 0..gate_count { has_right_changes(@rows, gate, @cycle) }
  claim @rooms.size == gate_count
    and every gate in 0..gate_count { lists_rooms(@rooms[gate], @rows, gate) }
  claim @turns.size == queue_count
    and every queue in 0..queue_count { are_all_backed(@turns[queue].later_bytes, @rows, queue) }

// Makes a timetable whose first window starts at tick 0. The queues in `express` carry express
// frames, and the rest carry bulk ones.
pub fn Timetable.new(windows: [Window], express: [Queue]) -> Timetable fails BadTimetable {
  claim succeeds
    == (windows.size > 0
      and windows.all(window => window.ticks > 0)
      and windows.sum(window => window.ticks) <= max_cycle)
  claim if succeeds { describes(result.rows, windows, express) }
  claim if succeeds {
    every queue: Queue { result.is_express(queue) == express.has(queue) }
  }

  if windows.is_empty() { fail :no_windows }

  var rows = List<Row>(), cycle = 0
  for position, window in windows {
    invariant cycle == windows[..position].sum(earlier => earlier.ticks)
    invariant tiles(rows, cycle) and describes(rows, windows[..position], express)

    if window.ticks <= 0 { fail :empty_window(position) }
    if window.ticks > max_cycle - cycle { fail :cycle_too_long }

    open = open_gates(window.open, express)
    rows.push(Row { start: cycle, end: cycle + window.ticks, open })
    cycle += window.ticks
  }

  for gate in 0..gate_count {
    invariant tiles(rows, cycle) and describes(rows, windows, express)
    invariant every done in 0..gate { has_right_changes(rows, done, cycle) }

    find_changes(edit rows, gate, cycle)
  }

  Timetable {
    cycle,
    express: set_of(express),
    index: WindowIndex.new(rows.map(row => row.end)),
    longest_open: longest_openings(rows),
    rooms: List.filled_by(gate_count, gate => RoomIndex.new(rows.map(row => row.room(gate)))),
    turns: List.filled_by(queue_count, queue => Turns.new(rows, queue)),
    open_time: OpenTime.new(rows.map(row => Span { ticks: row.end - row.start, open: row.open })),
    rows,
  }
}

// Returns the most room that each gate ever has.
fn longest_openings(rows: [Row]) -> [Int; gate_count] {
  var longest = [0; gate_count]
  for row in rows {
    for gate in 0..gate_count { longest[gate] = max(longest[gate], row.room(gate)) }
  }

  longest
}

fn set_of(queues: [Queue]) -> GateSet {
  claim every queue: Queue { has_gate(result, queue) == queues.has(queue) }
  claim not has_gate(result, bulk_gate)

  var set: GateSet = 0
  for queue in queues { set = with_gate(set, queue) }

  set
}

fn open_gates(open: [Queue], express: [Queue]) -> GateSet {
  claim opens(result, open, express)

  if open.all(queue => express.has(queue)) {
    set_of(open)
  } else {
    with_gate(set_of(open), bulk_gate)
  }
}

// Fills in when `gate` next changes, from the last window back to the first.
fn find_changes(edit rows: [Row], gate: Gate, cycle: Int) {
  proved require rows.size > 0 and cycle <= max_cycle and tiles(rows, cycle)
  claim has_right_changes(rows, gate, cycle)
  claim same_but_for(gate, old rows, rows)

  var is_open = rows[rows.size - 1].is_open(gate), change = no_change
  if rows.find_where(row => row.is_open(gate) != is_open) is some(first) {
    change = cycle + rows[first].start
  }

  for i in reverse 0..rows.size {
    invariant change >= rows[min(i, rows.size - 1)].end
    invariant every done in i..rows.size { rows[done].changes[gate] >= rows[done].end }
    invariant is_open == rows[min(i, rows.size - 1)].is_open(gate)
    invariant is_next_change(change, rows, i, gate, is_open, cycle)
    invariant every done in i..rows.size {
      is_next_change(rows[done].changes[gate], rows, done, gate, rows[done].is_open(gate), cycle)
    }

    if rows[i].is_open(gate) != is_open {
      is_open = not is_open
      change = rows[i].end
    }

    rows[i].changes[gate] = change
  }
}

// The gates as they are at one tick.
internal type Gates { internal readonly tick: Int, row: read Row, position: Size, cycle_start: Int }

internal fn Timetable.gates_at(self, tick: Int) -> Gates {
  require tick >= 0

  claim result.tick == tick and @gave(result)
  claim @agrees_with(result, tick) and result.lasts_past(tick)

  offset = tick % @cycle
  position = @index.find(offset)
  row = @rows[position]
  if not (row.start <= offset < row.end) { panic("the index found the wrong window") }
  Gates { tick, row, position, cycle_start: tick - offset }
}

internal fn Gates.open(self) -> GateSet { @row.open }

internal fn Gates.is_open(self, gate: Gate) -> Bool { @row.is_open(gate) }

// Returns the tick at which an open gate next closes, or a closed one next opens.
internal fn Gates.changes_at(self, gate: Gate) -> Int { @cycle_start + @row.changes[gate] }

// Returns the first tick at which any of these gates changes.
internal fn Gates.first_change(self, among: GateSet) -> Int {
  claim every tick: Int {
    if @lasts_past(tick) { result > tick }
  }

  claim every gate: Gate {
    if has_gate(among, gate) { result <= @cycle_start + @row.changes[gate] }
  }

  var first = no_change
  for gate in 0..gate_count {
    if has_gate(among, gate) { first = min(first, @row.changes[gate]) }
  }

  @cycle_start + first
}

// Returns the start of the first window after that of `gates` from which a gate stays open for
// `ticks` ticks. If there's none, it returns `no_change`.
internal fn Timetable.next_room(self, gates: Gates, gate: Gate, ticks: Int) -> Int {
  proved require @gave(gates) and gates.tick < no_change and 0 < ticks <= max_room
  claim result > gates.tick
  claim if not gates.has_room(gate, ticks) { @lacks_room(gate, ticks, gates.tick, result) }
  claim result == no_change or @stays_open(gate, result, result + ticks)

  start = @next_among(@rooms[gate], gates, ticks)
  prove every position, row in @rows {
    if @rooms[gate].room_at(position) >= ticks
        and (start == gates.cycle_start + row.start
          or start == gates.cycle_start + @cycle + row.start) {
      @stays_open(gate, start, start + ticks)
    }
  } by {
    listed_room_is_real(self, gate, ticks, start - row.start, position)
  }

  prove every tick in gates.tick..start {
    if not gates.has_room(gate, ticks) { not @stays_open(gate, tick, tick + ticks) }
  } by {
    spec position = position_of(@rows, @cycle, tick % @cycle)
    room_is_listed(self, gate, tick, ticks, position)
    offset_from(gates.cycle_start, @cycle, tick)
  }

  start
}

fn Timetable.next_among(self, rooms: RoomIndex, gates: Gates, ticks: Int) -> Int {
  if rooms.find(gates.position + 1, ticks) is some(later) {
    return gates.cycle_start + @rows[later].start
  }

  in_next_cycle = rooms.find(0, ticks) else return no_change
  gates.cycle_start + @cycle + @rows[in_next_cycle].start
}

// Counts the ticks in `from..to` at which any of these gates is open.
internal fn Timetable.open_ticks(self, among: GateSet, from: Int, to: Int) -> Int {
  cycles = to / @cycle - from / @cycle
  whole = if cycles == 0 { 0 } else { cycles * @open_time.in_cycle(among) }
  whole + @open_ticks_in_cycle(among, to) - @open_ticks_in_cycle(among, from)
}

// The same, from the start of the cycle that `tick` is in.
fn Timetable.open_ticks_in_cycle(self, among: GateSet, tick: Int) -> Int {
  gates = @gates_at(tick)
  in_window = if gates.open() & among != 0 { tick - gates.cycle_start - gates.row.start } else { 0 }
  @open_time.in_first(gates.position, among) + in_window
}

pub fn Timetable.is_open(self, queue: Queue, tick: Int) -> Bool {
  require tick >= 0

  @gates_at(tick).is_open(queue)
}

pub fn Timetable.is_protected(self, tick: Int) -> Bool {
  require tick >= 0

  not @gates_at(tick).is_open(bulk_gate)
}

pub fn Timetable.is_express(self, queue: Queue) -> Bool { has_gate(@express, queue) }

// Whether a frame of this size can start, and then get through however it's cut on the way.
pub fn Timetable.can_carry(self, queue: Queue, size: Size) -> Bool {
  if size < min_piece { return false }
  if size + overhead <= @longest_open[queue] { return true }
  if @is_express(queue) or size < 2 * min_piece { return false }

  // It has to be able to start, and a cut may then leave it with a rest that can't be cut again.
  size + overhead <= @turns[queue].most_room
    and @longest_open[bulk_gate] >= min(size - min_piece + overhead, longest_uncuttable)
}
