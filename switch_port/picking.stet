// Choosing what to send at one tick.

part of switch_port

// Chooses what to send now: an express frame, or else the suspended one, or else a new bulk frame.
// Higher queues go before lower ones.
fn Port.pick(self, gates: Gates) -> Transmission? {
  proved require @timetable.agrees_with(gates, @now)
    and @timetable.gave(gates)
    and gates.tick == @now
  claim if result is some(picked) {
    @may_send(picked) and @gives_way(picked) and picked.start == @now
  }

  claim if result is some(picked) and @is_unrivaled(picked.queue) {
    is_full_piece(picked, @timetable)
  }

  claim if result is none { @finds_no_room(gates) }

  if @ready_express(gates) is some(queue) { return @first_piece(queue, @first_size(queue)) }
  if not gates.is_open(bulk_gate) { return none }

  // The wire has to be free for a protected window, and for a waiting command's next opening.
  protected_at = gates.changes_at(bulk_gate)
  command_at = @next_express_chance(gates)

  // A frame whose shortest piece would run into that opening counts as held back.
  prove every gate: Gate {
    if @room_needed(gate) is some(ticks) and @is_bulk(gate) {
      if command_at < @now + shortest_of(ticks) { @is_held(gate, ticks, @now) }
    }
  }

  prove every queue: Queue {
    if @is_unrivaled(queue) {
      @now + min(@timetable.room_from(queue, @now), max_room)
        <= min(gates.changes_at(queue), min(protected_at, command_at))
    }
  } by {
    opening_is_free(self, gates, queue, command_at)
  }

  if @bulk.suspended is some(frame) {
    size = try largest_piece(frame.left, min(protected_at, command_at) - @now)
    return Transmission {
      queue: frame.queue,
      start: @now,
      offset: frame.sent,
      size,
      left: frame.left - size,
    }
  }

  candidates = @waiting & gates.open() & ~@timetable.express
  for queue in reverse 0..queue_count {
    invariant every passed in queue..queue_count {
      ticks = @first_frame(passed).size + 24
      if has_gate(candidates, passed) and gates.has_room(passed, ticks) {
        command_at < @now + shortest_of(ticks)
      }
    }

    if not has_gate(candidates, queue) { continue }

    // A cut frame doesn't wait for its own gate, so it mustn't start unless it can end in its turn.
    if not @timetable.fits_turn(gates, queue, @first_size(queue)) { continue }
    closes_at = gates.changes_at(queue)
    size = largest_piece(@first_size(queue), min(closes_at, command_at) - @now) else continue
    return @first_piece(queue, size)
  }

  none
}

// Returns the highest express queue whose first frame could start at the tick of `gates`, and end
// before its gate closes.
fn Port.ready_express(self, gates: Gates) -> Queue? {
  proved require @timetable.gave(gates)
  claim match result {
    some(queue) => @has_command(queue) and gates.has_room(queue, @first_frame(queue).size + 24)
    none => every queue: Queue {
      if @has_command(queue) {
        ticks = @first_frame(queue).size + 24
        not gates.has_room(queue, ticks)
          and not @timetable.stays_open(queue, gates.tick, gates.tick + ticks)
      }
    }
  }

  prove every queue: Queue {
    if @has_command(queue) and not gates.has_room(queue, @first_frame(queue).size + 24) {
      not @timetable.stays_open(queue, gates.tick, gates.tick + @first_frame(queue).size + 24)
    }
  } by {
    gates_show_all_room(@timetable, gates, queue, @first_frame(queue).size + 24)
  }

  candidates = @waiting & gates.open() & @timetable.express
  for queue in reverse 0..queue_count {
    if not has_gate(candidates, queue) { continue }
    if gates.tick + @first_size(queue) + overhead <= gates.changes_at(queue) { return queue }
  }

  none
}

fn Port.first_piece(self, queue: Queue, size: Size) -> Transmission {
  Transmission { queue, start: @now, offset: 0, size, left: @first_size(queue) - size }
}
