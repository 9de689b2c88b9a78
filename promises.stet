// When a command can end, and what deadline a timetable can always meet.

part of timetable

// Whether a command would end by `deadline`, if it took its first chance from the tick of `gates`.
internal fn Timetable.can_end_by(
  self,
  gates: Gates,
  queue: Queue,
  size: Size,
  deadline: Int,
) -> Bool {
  proved require @gave(gates) and @agrees_with(gates, gates.tick) and gates.tick < no_change
  claim result == @has_time(queue, size, gates.tick, deadline)

  @first_start(gates, queue, size) + size + overhead <= deadline
}

// Returns the first tick, from that of `gates` on, at which a gate has room for all of a frame. The
// queue has to be able to carry that frame whole.
fn Timetable.first_start(self, gates: Gates, queue: Queue, size: Size) -> Int {
  proved require @gave(gates) and @agrees_with(gates, gates.tick) and gates.tick < no_change
  claim result >= gates.tick and @stays_open(queue, result, result + size + 24)
  claim @lacks_room(queue, size + 24, gates.tick, result)

  ticks = size + overhead
  if gates.is_open(queue) and gates.tick + ticks <= gates.changes_at(queue) { return gates.tick }

  start = @next_room(gates, queue, ticks)
  if start == no_change {
    panic("the timetable has no opening for a command that it can carry")
  }

  start
}

// Returns how long after its offer a command of this size is sure to end, whenever it's offered and
// whatever bulk frames do, if it meets no other command. Returns none for a bulk queue, or a size
// that the queue can't carry. The work grows with the number of windows, but not their length.
pub fn Timetable.promised_time(self, queue: Queue, size: Size) -> Int? {
  claim (result is not none) == (@is_express(queue) and @can_carry(queue, size))
  claim if result is some(time) {
    every tick: Int {
      if tick >= 0 { @keeps_promise(queue, size, tick, time) }
    }
  }

  if not @is_express(queue) or not @can_carry(queue, size) { return none }

  var longest = 0, offered_at = 0
  while offered_at < @cycle {
    invariant every tick in 0..offered_at { @keeps_promise(queue, size, tick, longest) }
    decreases @cycle - offered_at

    (time, next_offer) = @time_to_end(offered_at, queue, size)
    longest = max(longest, time)
    offered_at = next_offer
  }

  prove every tick: Int {
    if tick >= 0 { @keeps_promise(queue, size, tick, longest) }
  } by {
    promise_repeats(self, queue, size, tick, longest)
  }

  longest
}

// Returns how long a command can take if it's offered at this tick, and the next tick at which one
// might take longer. That's in the next window, or when it would first miss this one's opening.
fn Timetable.time_to_end(self, offered_at: Int, queue: Queue, size: Size) -> (Int, Int) {
  proved require 0 <= offered_at < @cycle
  claim result.1 > offered_at
  claim every tick in offered_at..result.1 { @keeps_promise(queue, size, tick, result.0) }

  gates = @gates_at(offered_at)
  window_end = gates.cycle_start + gates.row.end

  // Bulk frames can't hold the wire in a protected window, or past the start of one.
  hold = if gates.is_open(bulk_gate) { longest_uncuttable } else { 0 }
  free_by = if gates.is_open(bulk_gate) { gates.changes_at(bulk_gate) } else { window_end }
  start = @first_start(@gates_at(min(offered_at + hold, free_by)), queue, size)

  last_start = @last_start(@gates_at(start), queue, size)
  next_offer = if last_start >= free_by {
    window_end
  } else {
    min(last_start - hold + 1, window_end)
  }

  time = start + size + overhead - offered_at
  prove every tick in offered_at..next_offer { @keeps_promise(queue, size, tick, time) } by {
    bulk_lets_go(self, gates, tick)
    opening_keeps_promise(
      self,
      queue,
      size,
      tick,
      time,
      min(tick + hold, free_by),
      start,
      last_start,
    )
  }

  (time, next_offer)
}

// Returns the last tick at which a frame can start, in an opening that has room for it at the tick
// of `gates`.
fn Timetable.last_start(self, gates: Gates, queue: Queue, size: Size) -> Int {
  proved require @gave(gates) and @agrees_with(gates, gates.tick)
  proved require @stays_open(queue, gates.tick, gates.tick + size + 24)
  claim result >= gates.tick and @stays_open(queue, gates.tick, result + size + 24)

  proof gates_show_all_room(self, gates, queue, size + 24)
  gates.changes_at(queue) - size - overhead
}
