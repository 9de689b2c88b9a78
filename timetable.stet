// The repeating timetable that opens and closes the queues' gates.
//
// When each gate next changes is worked out in advance, for every window. So the port can tell how
// much room a frame has without looking ahead.

import ./cuts { largest_piece, longest_uncuttable, min_piece, overhead }
import ./window_index { WindowIndex, max_cycle }

pub const queue_count = 8

pub type Queue = Int where 0 <= it < queue_count

// Each queue has the gate of its own number. There's one more, which is open whenever any bulk
// queue's gate is. So it's closed exactly in the protected windows.
pub const bulk_gate = queue_count
pub const gate_count = queue_count + 1

pub type Gate = Int where 0 <= it < gate_count

// A set of gates, with one bit for each.
pub type GateSet = u16 where it < 1 << gate_count

pub fn gate_bit(gate: Gate) -> GateSet { u16(1) << gate }

// Stands for the offset at which a gate changes, if it never does. It's later than any tick.
const no_change = 1 << 62

// For `ticks` ticks, the gates of the queues in `open` are open and all the others are closed. A
// window that opens no bulk queue is protected.
pub data Window { ticks: Int, open: List<Queue> }

pub type BadTimetable = no_windows | empty_window(Size) | cycle_too_long

pub BadTimetable is Shown {
  fn text(self) -> Text {
    match self {
      :no_windows => "the timetable has no windows"
      :empty_window(position) => "window {position} has to last for at least one tick"
      :cycle_too_long => "the windows add up to more than {max_cycle} ticks"
    }
  }
}

// One window. Its times are offsets from the start of its cycle, and a change may be in the next.
data Row {
  start: Int,
  end: Int,
  open: GateSet,
  changes: [Int; gate_count] = [no_change; gate_count],
}

fn Row.is_open(self, gate: Gate) -> Bool { @open & gate_bit(gate) != 0 }

pub type Timetable {
  pub readonly cycle: Int,
  internal readonly express: GateSet,
  rows: List<Row>,
  index: WindowIndex,

  // The most ticks that each gate stays open for.
  longest_open: [Int; gate_count],

  // The same, but only counting the times when a protected window is what closes it.
  longest_until_protected: [Int; gate_count],
} where 0 < cycle <= max_cycle

// Makes a timetable whose first window starts at tick 0. The queues in `express` carry express
// frames, and the rest carry bulk ones.
pub fn Timetable.new(windows: [Window], express: [Queue]) -> Timetable fails BadTimetable {
  if windows.is_empty() { fail :no_windows }

  express_set = set_of(express)
  var rows = List<Row>(), cycle = 0
  for position, window in windows {
    if window.ticks <= 0 { fail :empty_window(position) }
    if window.ticks > max_cycle - cycle { fail :cycle_too_long }

    var open = set_of(window.open)
    if open & ~express_set != 0 { open |= gate_bit(bulk_gate) }
    rows.push(Row { start: cycle, end: cycle + window.ticks, open })
    cycle += window.ticks
  }

  for gate in 0..gate_count { find_changes(edit rows, gate, cycle) }

  Timetable {
    cycle,
    express: express_set,
    index: WindowIndex.new(rows.map(row => row.end)),
    longest_open: longest_openings(rows, (_, _) => true),
    longest_until_protected: longest_openings(
      rows,
      (row, closes) => closes == row.changes[bulk_gate],
    ),
    rows,
  }
}

// Returns each gate's longest opening, among those that `counts` accepts given when they close.
fn longest_openings(rows: [Row], counts: fn(Row, Int) -> Bool) -> [Int; gate_count] {
  var longest = [0; gate_count]
  for row in rows {
    for gate, closes in row.changes {
      if row.is_open(gate) and counts(row, closes) {
        longest[gate] = max(longest[gate], closes - row.start)
      }
    }
  }

  longest
}

fn set_of(queues: [Queue]) -> GateSet {
  var set: GateSet = 0
  for queue in queues { set |= gate_bit(queue) }
  set
}

// Fills in when `gate` next changes, from the last window back to the first.
fn find_changes(edit rows: [Row], gate: Gate, cycle: Int) {
  var is_open = rows[rows.size - 1].is_open(gate), change = no_change
  if rows.find_where(row => row.is_open(gate) != is_open) is some(first) {
    change = cycle + rows[first].start
  }

  for i in reverse 0..rows.size {
    if rows[i].is_open(gate) != is_open {
      is_open = not is_open
      change = rows[i].end
    }

    rows[i].changes[gate] = change
  }
}

// The gates as they are at one tick.
internal type Gates { row: read Row, cycle_start: Int }

internal fn Timetable.gates_at(self, tick: Int) -> Gates {
  require tick >= 0

  offset = tick % @cycle
  Gates { row: @rows[@index.find(offset)], cycle_start: tick - offset }
}

internal fn Gates.open(self) -> GateSet { @row.open }

internal fn Gates.is_open(self, gate: Gate) -> Bool { @row.is_open(gate) }

// Returns the tick at which an open gate next closes, or a closed one next opens.
internal fn Gates.changes_at(self, gate: Gate) -> Int { @cycle_start + @row.changes[gate] }

// Returns the first tick at which any of these gates changes.
internal fn Gates.first_change(self, among: GateSet) -> Int {
  var first = no_change
  for gate in 0..gate_count {
    if among & gate_bit(gate) != 0 { first = min(first, @row.changes[gate]) }
  }

  @cycle_start + first
}

pub fn Timetable.is_open(self, queue: Queue, tick: Int) -> Bool {
  require tick >= 0

  @gates_at(tick).is_open(queue)
}

pub fn Timetable.is_protected(self, tick: Int) -> Bool {
  require tick >= 0

  not @gates_at(tick).is_open(bulk_gate)
}

pub fn Timetable.is_express(self, queue: Queue) -> Bool { @express & gate_bit(queue) != 0 }

// Whether a frame of this size would ever be sent, if it had the wire to itself.
pub fn Timetable.can_carry(self, queue: Queue, size: Size) -> Bool {
  if size + overhead <= @longest_open[queue] { return true }
  if @is_express(queue) or size < min_piece { return false }

  // It has to be able to start, and express traffic may then leave it with a rest that can't be
  // cut.
  largest_piece(size, @longest_until_protected[queue]) is not none
    and @longest_open[bulk_gate] >= longest_uncuttable
}
