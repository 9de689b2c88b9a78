import random
import ./fixtures { window }

test "a window that opens no bulk queue is protected, in every cycle" {
  timetable = Timetable.new([window(100, [7]), window(300, [0, 7]), window(50, [])], express: [7])
  start = 450 * each(0, 1, 1_000_000_000_000)
  expect [0, 99, 100, 399, 400, 449].map(offset => timetable.is_protected(start + offset))
    == [true, true, false, false, true, true]
  expect timetable.is_open(7, start + 399) and not timetable.is_open(7, start + 400)
}

test "a gate that's open at both ends of the cycle stays open across the join" {
  timetable = Timetable.new([window(10, [0]), window(20, []), window(30, [0])], express: [])
  expect timetable.gates_at(45).changes_at(0) == 70
}

test "a timetable that can't run is refused" {
  expect Timetable.new([], []) fails :no_windows
  expect Timetable.new([window(5, []), window(each(0, -1), [])], []) fails :empty_window(1)
  expect Timetable.new([window(max_cycle, []), window(1, [])], []) fails :cycle_too_long
  expect Timetable.new([window(1, []), window(Int.max_value(), [])], []) fails :cycle_too_long
  expect Timetable.new([window(max_cycle, [])], []).cycle == max_cycle
}

fn complaint_about(windows: [Window]) -> Text? {
  _ = Timetable.new(windows, express: [7]) catch reason { return "{reason}" }
  none
}

test "a refused timetable says what's wrong with it" {
  expect complaint_about([]) == "the timetable has no windows"
  expect complaint_about([window(5, []), window(0, [])])
    == "window 1 has to last for at least one tick"
  expect complaint_about([window(1 << 48, []), window(1, [])])
    == "the windows add up to more than 281474976710656 ticks"
}

type Brief = Int where 1 <= it <= 5
type Queues = List<Queue> where it.size <= 8
type Plan = List<(Brief, Queues)> where 1 <= it.size <= 6

test "every gate agrees with a timetable that's written out tick by tick" (
  plan: Plan,
  express: Queues,
) {
  timetable = Timetable.new(plan.map(((ticks, open)) => window(ticks, open)), express)
  var ticks = List<Queues>()
  for _ in 0..3 {
    for (length, open) in plan { ticks.grow_by(length, open) }
  }

  for gate in 0..gate_count {
    states = ticks.map(open => {
      if gate == bulk_gate { open.any(queue => not express.has(queue)) } else { open.has(gate) }
    })

    for tick in 0..2 * timetable.cycle {
      gates = timetable.gates_at(tick)
      expect has_gate(gates.open(), gate) == states[tick]
      match states[tick..].find(not states[tick]) {
        some(later) => expect gates.changes_at(gate) == tick + later
        none => expect gates.changes_at(gate) >= no_change
      }
    }
  }
}

test "the searches and counts that skip windows agree with a walk through every tick" (
  plan: Plan,
  express: Queues,
  queue: Queue,
  needed: Brief,
  among: GateSet,
) {
  timetable = Timetable.new(plan.map(((ticks, open)) => window(ticks, open)), express)
  cycle = timetable.cycle
  var open_ticks = 0
  for tick in cycle / 2..3 * cycle {
    gates = timetable.gates_at(tick)
    expect timetable.open_ticks(among, cycle / 2, tick) == open_ticks
    if gates.open() & among != 0 { open_ticks += 1 }

    var with_room = no_change
    window_end = gates.cycle_start + gates.row.end
    for start in reverse window_end..window_end + cycle {
      var end = start
      while end < start + cycle + needed and timetable.is_open(queue, end) { end += 1 }
      if end - start >= needed { with_room = start }
    }

    expect timetable.next_room(gates, queue, needed) == with_room
  }
}

// Alone or in pairs, these fall on both sides of 84 and 143 ticks.
const turn_lengths = [1, 59, 83, 84, 142, 143, 200]

test "the search for room in a turn stops at the first window where a cut frame may start" (
  seed: u64,
) {
  var rng = random.new(seed), windows = List<Window>()
  for _ in 0..rng.between(1, 16) {
    windows.push(window(turn_lengths[rng.below(7)], [[0, 0, 0, 7, 7, 1][rng.below(6)]]))
  }

  timetable = Timetable.new(windows, express: [7])
  starts = timetable.rows.flat_map(row => [row.start, row.start + timetable.cycle])
  for size in 60..500 {
    usable = starts.filter(start => {
      gates = timetable.gates_at(start)
      size >= 120 and gates.row.room(0) >= 84 and timetable.fits_turn(gates, 0, size)
    })

    for row in timetable.rows {
      expected = usable.filter(start => start > row.start).min() else no_change
      expect timetable.next_room_in_turn(timetable.gates_at(row.start), 0, size) == expected
    }
  }
}

// Whether a whole frame or a legal piece of it, with `unsent` bytes to go, fits in `ticks`.
fn has_piece_for(ticks: Int, unsent: Int) -> Bool {
  for size in 60..=min(unsent, ticks - 24) {
    if size == unsent or unsent - size >= 60 { return true }
  }

  false
}

test "a picture can be carried just if it can start, and no cut could leave it stuck" {
  for ticks in 80..150 {
    timetable = Timetable.new([window(ticks, [0]), window(1, [])], express: [])
    for size in 0..300 {
      var always_goes = has_piece_for(ticks, size)
      for rest in 60..=size - 60 {
        if not has_piece_for(ticks, rest) { always_goes = false }
      }

      expect (ticks, size, timetable.can_carry(0, size)) == (ticks, size, always_goes)
    }
  }
}
