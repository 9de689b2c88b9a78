// Cutting a bulk transmission that's already on the wire.

part of switch_port

// Returns the first tick at which the wire can be free, if a bulk frame is cut as soon as is legal.
fn Port.first_free(self) -> Int {
  claim result == @earliest_free()

  sending = @on_wire() else return @now
  @cut_soonest(sending).end()
}

// Cuts a transmission as soon as is legal. If it can't be cut, it's left as it is.
fn Port.cut_soonest(self, sending: Transmission) -> Transmission {
  if @timetable.is_express(sending.queue) { return sending }

  unsent = sending.size + sending.left
  shortest = earliest_cut(unsent, @now - sending.start - header_size) else return sending

  // It may already have been cut, at a byte that has gone.
  size = min(shortest, sending.size)
  Transmission { ..sending, size, left: unsent - size }
}

// Shortens a bulk transmission, so that the wire is free at the first tick at which a waiting
// express frame could start after a legal cut. If it's over by then anyway, it's left as it is.
fn Port.make_way(self, sending: Transmission) -> Transmission {
  proved require @may_send(sending) and sending.start < @now
  claim @may_send(result) and result.start == sending.start and result.queue == sending.queue
  claim result == sending or (result.size < sending.size and result.start + 8 + result.size >= @now)
  claim result.size + result.left == sending.size + sending.left
  claim if @is_unrivaled(sending.queue)
      and @timetable.stays_open(sending.queue, sending.start, sending.end()) {
    result == sending
  } by {
    has_wire_alone(@timetable, sending.queue, sending.start, sending.end())
  }

  claim every queue: Queue {
    if @has_command(queue) and not @timetable.is_express(sending.queue) {
      size = @first_frame(queue).size
      is_cut_in_time(result, size, queue, @now, @timetable)
        and @timetable.lacks_room(queue, size + 24, @now + 143, result.start + result.size + 24)
        and @timetable.lacks_room(
          queue,
          size + 24,
          earliest_end(sending, @now, @timetable),
          result.end(),
        )
    }
  }

  urgent = @waiting & @timetable.express
  if urgent == 0 or @timetable.is_express(sending.queue) { return sending }

  unsent = sending.size + sending.left
  shortest = earliest_cut(unsent, @now - sending.start - header_size) else return sending
  var free_at = sending.start + shortest + overhead
  gates = @timetable.gates_at(free_at)
  if @ready_express(gates) is none { free_at = @next_express_chance(gates) }

  if free_at >= sending.end() { return sending }
  size = min(free_at - sending.start - overhead, unsent - min_piece)
  Transmission { ..sending, size, left: unsent - size }
}

// The rest of this file is for the claims and their proofs, and is never compiled.

// When the wire can first be free, if a bulk transmission is cut as soon as is legal.
spec fn Port.earliest_free(self) -> Int {
  sending = @on_wire() else return @now
  earliest_end(sending, @now, @timetable)
}

spec fn earliest_end(sending: Transmission, now: Int, timetable: Timetable) -> Int {
  cut = max(60, now - sending.start - 8)
  can_cut = not timetable.is_express(sending.queue)
    and cut < sending.size
    and sending.size + sending.left - cut >= 60
  sending.start + 24 + if can_cut { cut } else { sending.size }
}

spec fn Port.gives_way(self, sent: Transmission) -> Bool {
  every queue: Queue {
    if @has_command(queue) and not @timetable.is_express(sent.queue) {
      command = @queued(queue)[0]
      leaves_opening(sent, command, queue, @timetable)
        and is_cut_in_time(sent, command.bytes.size, queue, command.offered_at, @timetable)
    }
  }
}

// No earlier legal cut would have let a command of `size` bytes go, if that came at tick `since`.
spec fn is_cut_in_time(
  sent: Transmission,
  size: Int,
  queue: Queue,
  since: Int,
  timetable: Timetable,
) -> Bool {
  shortest = max(60, since - sent.start - 8)
  longest = min(sent.size - 1, sent.size + sent.left - 60)
  timetable.lacks_room(queue, size + 24, sent.start + shortest + 24, sent.start + longest + 24 + 1)
}

// A bulk transmission isn't on the wire at any tick at which `command` could start. If the command
// came after the transmission began, that's so from 143 ticks later.
spec fn leaves_opening(
  sent: Transmission,
  command: Queued,
  queue: Queue,
  timetable: Timetable,
) -> Bool {
  from = if command.offered_at <= sent.start { sent.start } else { command.offered_at + 143 }
  timetable.lacks_room(queue, command.bytes.size + 24, from, sent.start + 8 + sent.size + 4 + 12)
}

// What a bulk transmission owes a queue whose oldest frame is `command`. Counted from any tick at
// which that queue has been waiting, it's over within 143 ticks, if the gate will still have room.
internal spec fn spares(
  sent: Transmission,
  command: Queued,
  queue: Queue,
  timetable: Timetable,
) -> Bool {
  ticks = command.bytes.size + 24
  end = sent.start + 8 + sent.size + 4 + 12

  (command.offered_at > sent.start
      or not timetable.stays_open(queue, sent.start, sent.start + ticks))
    and every tick in max(command.offered_at, sent.start)..end {
      if timetable.stays_open(queue, tick, tick + 143 + ticks) { end - tick <= 143 }
    }
}

internal proof fn clear_opening_spares(
  sent: Transmission,
  command: Queued,
  queue: Queue,
  timetable: Timetable,
) {
  require leaves_opening(sent, command, queue, timetable)
  claim spares(sent, command, queue, timetable)
}
