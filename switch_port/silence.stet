// Skipping the ticks in which nothing can be sent, and counting them.

part of switch_port

// Most silences end once a gate has closed and opened again. So the port follows that many changes
// of the gates, which is cheap, before it searches the timetable.
const short_steps = 2

// The port picks at once, after each short step, and after the search. That last pick can't miss,
// since the search stops only where something can go.
const max_picks = 1 + short_steps + 1

// Moves the clock to the first tick at which something can be sent, and chooses that. If there's
// none before `until`, it moves the clock there.
fn Port.pick_by(edit self, until: Tick) -> Transmission? {
  proved require @wire is :free and @now < until
  claim identical(self, Port { ..old self, now: @now, totals: @totals }) and old @now <= @now
  claim match result {
    some(picked) =>
      @may_send(picked) and @gives_way(picked) and picked.start == @now and @now < until
    none => @now == until
  }

  claim every queue: Queue {
    if (old self).rest_fits(queue, old @now) and (old self).is_unrivaled(queue) {
      @rest_fits(queue, @now)
        and if result is some(picked) and picked.queue == queue {
          keeps_to_turn(picked, @timetable)
        }
    }
  } by {
    rest_fits_after_silence(old self, queue, old @now, @now)
  }

  claim (old self).is_blocked(old @now, @now)
  claim Port.pick.calls.size <= 4 and Timetable.gates_at.calls.size <= 8

  for steps in 0..max_picks {
    invariant identical(self, Port { ..old self, now: @now, totals: @totals })
      and old @now <= @now < until

    // Nothing could have gone so far. Each step picks once, and a search looks up two more ticks.
    invariant (old self).is_blocked(old @now, @now)
    invariant Port.pick.calls.size == steps
      and Timetable.gates_at.calls.size <= steps + 2 * max(steps - 2, 0)

    gates = @timetable.gates_at(@now)
    if @pick(gates) is some(picked) {
      proof full_piece_keeps_to_turn(self, picked)
      return picked
    }

    awaited = @awaited_gates()
    if steps < short_steps {
      end = min(gates.first_change(awaited), until)
      proof blocked_until_change(self, gates, end)

      @stay_silent(end, open_ticks: if awaited & gates.open() != 0 { end - @now } else { 0 })
    } else {
      end = min(@next_chance(gates), until)
      @stay_silent(end, @timetable.open_ticks(awaited, @now, end))
    }

    if @now == until { return none }
  }

  panic("the timetable found a window without enough room")
}

// Returns the start of the first later window in which `pick` will find something to send.
fn Port.next_chance(self, gates: Gates) -> Int {
  proved require @timetable.gave(gates) and gates.tick == @now
  proved require @finds_no_room(gates)
  claim result > @now and @is_blocked(@now, min(result, last_tick))

  // If a bulk frame's first chance comes too close to a command's, so do its later ones.
  command_at = @next_express_chance(gates)
  prove @is_clear(@now, command_at)
  if @bulk.suspended is some(frame) {
    start = @timetable.next_room(gates, bulk_gate, least_room(frame.left))
    proof waits_for_room(self, gates, bulk_gate, least_room(frame.left), start, command_at)
    return if start + least_room(frame.left) <= command_at { start } else { command_at }
  }

  var first = command_at
  for queue in 0..queue_count {
    invariant @now < first <= command_at
    invariant every done in 0..queue {
      if @room_needed(done) is some(ticks) { @cannot_use(done, ticks, @now, min(first, last_tick)) }
    }

    if not has_gate(@waiting & ~@timetable.express, queue) { continue }
    size = @first_size(queue)
    start = min(
      @timetable.next_room(gates, queue, size + overhead),
      @timetable.next_room_in_turn(gates, queue, size),
    )

    proof waits_for_room(self, gates, queue, size + overhead, start, command_at)
    if start + least_room(size) <= command_at { first = min(first, start) }
  }

  first
}

// The same, but only for express frames. If there's no such window, it returns `no_change`.
fn Port.next_express_chance(self, gates: Gates) -> Int {
  proved require @timetable.gave(gates) and gates.tick < no_change
  claim result > gates.tick
  claim result == no_change or not @is_clear(result, result + 1)
  claim every queue: Queue {
    ticks = @first_frame(queue).size + 24
    if @has_command(queue) and not gates.has_room(queue, ticks) {
      @timetable.lacks_room(queue, ticks, gates.tick, result)
    }
  }

  var first = no_change
  for queue in 0..queue_count {
    if not has_gate(@waiting & @timetable.express, queue) { continue }
    first = min(first, @timetable.next_room(gates, queue, @first_size(queue) + overhead))
  }

  first
}

// `open_ticks` of the ticks up to `until` have an awaited gate open.
fn Port.stay_silent(edit self, until: Tick, open_ticks: Int) {
  proved require @wire is :free and until >= @now

  ticks = until - @now
  if @waiting == 0 {
    @totals.idle += ticks
  } else {
    @totals.guard += open_ticks
    @totals.gated += ticks - open_ticks
  }

  @now = until
}

// The gates that matter to the frames that could go next. The receiver has one buffer, so no other
// bulk frame can start while one is suspended. That one therefore doesn't wait for its own gate.
fn Port.awaited_gates(self) -> GateSet {
  if @bulk.suspended is none {
    @waiting
  } else {
    (@waiting & @timetable.express) | gate_bit(bulk_gate)
  }
}

// The rest of this file is for the claims and their proofs, and is never compiled.

// How long a gate has to stay open for its queue's oldest frame to go whole, or for the suspended
// frame to go on. It's none if no frame that may go next is waiting for that gate.
spec fn Port.room_needed(self, gate: Gate) -> Int? {
  if gate == bulk_gate {
    frame = try @bulk.suspended
    return 24 + if frame.left >= 120 { 60 } else { frame.left }
  }

  if @queued(gate).size == 0 or (@bulk.suspended is not none and not @timetable.is_express(gate)) {
    return none
  }

  @first_frame(gate).size + 24
}

spec fn Port.finds_no_room(self, gates: Gates) -> Bool {
  every gate: Gate {
    if @room_needed(gate) is some(ticks) {
      not gates.has_room(gate, ticks) or @is_held(gate, ticks, gates.tick)
    }
  }
}

// At each tick in `from..to`, every frame lacks that room or is held back for a command.
spec fn Port.is_blocked(self, from: Int, to: Int) -> Bool {
  every gate: Gate {
    if @room_needed(gate) is some(ticks) { @cannot_use(gate, ticks, from, to) }
  }
}

spec fn Port.cannot_use(self, gate: Gate, ticks: Int, from: Int, to: Int) -> Bool {
  every tick in from..to {
    not @timetable.stays_open(gate, tick, tick + ticks) or @is_held(gate, ticks, tick)
  }
}

// A bulk frame that needs `ticks` would be in a waiting command's way if it started at `tick`, even
// if it were cut as short as it can be.
spec fn Port.is_held(self, gate: Gate, ticks: Int, tick: Int) -> Bool {
  @is_bulk(gate) and not @is_clear(tick, tick + shortest_of(ticks))
}

spec fn Port.is_bulk(self, gate: Gate) -> Bool {
  gate == bulk_gate or not @timetable.is_express(gate)
}

// The fewest ticks that a transmission of `ticks` can be cut down to.
spec fn shortest_of(ticks: Int) -> Int {
  if ticks >= 120 + 24 { 60 + 24 } else { ticks }
}

// No waiting command could start at any tick in `from..to`.
spec fn Port.is_clear(self, from: Int, to: Int) -> Bool {
  every queue: Queue {
    if @has_command(queue) {
      @timetable.lacks_room(queue, @first_frame(queue).size + 24, from, to)
    }
  }
}

// A frame that's held back stays so until a command can start.
proof fn stays_held(egress: Port, gate: Gate, ticks: Int, from: Int, to: Int) {
  require egress.is_clear(from, to)
  claim if egress.is_held(gate, ticks, from) {
    every tick in from..to { egress.is_held(gate, ticks, tick) }
  }
}

// A bulk frame that has no room before `start` can't go before `due` either, unless a piece of it
// would be over by then.
proof fn waits_for_room(egress: Port, gates: Gates, gate: Gate, ticks: Int, start: Int, due: Int) {
  require egress.is_bulk(gate)
  require egress.is_clear(gates.tick, due), due == no_change or not egress.is_clear(due, due + 1)
  require ticks > 0, start > gates.tick
  require egress.is_held(gate, ticks, gates.tick)
    or egress.timetable.lacks_room(gate, ticks, gates.tick, start)

  spec least = shortest_of(ticks)
  claim egress.cannot_use(
    gate,
    ticks,
    gates.tick,
    min(if start + least <= due { start } else { due }, last_tick),
  )
}

// Frames that can't go now can't go until one of their gates changes.
proof fn blocked_until_change(egress: Port, gates: Gates, end: Int) {
  require egress.timetable.gave(gates), egress.timetable.agrees_with(gates, gates.tick)
  require egress.finds_no_room(gates)
  require every gate: Gate {
    if egress.room_needed(gate) is not none { end <= gates.changes_at(gate) }
  }

  claim egress.is_blocked(gates.tick, end)

  prove every gate: Gate {
    if egress.room_needed(gate) is some(ticks) and not gates.has_room(gate, ticks) {
      egress.timetable.lacks_room(gate, ticks, gates.tick, end)
    }
  } by {
    no_room_before_change(egress.timetable, gates, gate, egress.room_needed(gate) else 1)
  }

  prove egress.is_clear(gates.tick, end)
  prove every gate: Gate {
    if egress.room_needed(gate) is some(ticks) { egress.cannot_use(gate, ticks, gates.tick, end) }
  } by {
    stays_held(egress, gate, egress.room_needed(gate) else 1, gates.tick, end)
  }
}
