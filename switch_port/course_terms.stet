// What it means for a bulk frame to stay on course to end within its turn, and why it does. None of
// this is compiled.

part of switch_port

// It's a bulk queue, and none of its windows opens the gate of a command that's waiting.
spec fn Port.is_unrivaled(self, queue: Queue) -> Bool {
  not @timetable.is_express(queue) and every other: Queue {
    if @has_command(other) { @timetable.keeps_apart(queue, other) }
  }
}

// If the queue has started a frame, that's still sure to end within its turn.
spec fn Port.is_on_course(self, queue: Queue) -> Bool {
  if @on_wire() is some(sending) and sending.queue == queue {
    @keeps_course(sending)
  } else {
    @rest_fits(queue, @free_since())
  }
}

// The turn needn't hold what a withdrawn picture leaves, since that's never sent.
spec fn Port.keeps_course(self, sent: Transmission) -> Bool {
  if @wire is :withdrawn(_) {
    @timetable.stays_open(sent.queue, sent.start, sent.end())
  } else {
    keeps_to_turn(sent, @timetable)
  }
}

// An unrivaled frame that was on course `before` a call of `next` still is, and any piece of it
// that went was inside its own gate.
spec fn Port.keeps_turns(self, before: Port, event: Event?) -> Bool {
  every queue: Queue {
    if before.is_on_course(queue) and before.is_unrivaled(queue) {
      @is_on_course(queue)
        and if event is some(:sent(sent)) and sent.queue == queue {
          @timetable.stays_open(queue, sent.start, sent.end())
        }
    }
  }
}

// If the queue has a suspended frame, its turn holds the rest of that from `tick` on.
spec fn Port.rest_fits(self, queue: Queue, tick: Int) -> Bool {
  if @bulk.suspended is some(frame) and frame.queue == queue {
    frame.left <= @timetable.holds_from(queue, tick)
  }
}

// A transmission is inside its own gate, and its turn holds the bytes that it leaves.
spec fn keeps_to_turn(sent: Transmission, timetable: Timetable) -> Bool {
  end = sent.start + 8 + sent.size + 4 + 12
  timetable.stays_open(sent.queue, sent.start, end)
    and (sent.left == 0 or sent.left <= timetable.holds_from(sent.queue, end))
}

// A new frame fits its turn, and no piece is cut any sooner than its opening calls for.
spec fn is_full_piece(sent: Transmission, timetable: Timetable) -> Bool {
  room = timetable.room_from(sent.queue, sent.start)
  ticks = sent.size + sent.left + 24

  (sent.offset > 0 or ticks <= room + timetable.holds_later(sent.queue, sent.start))
    and (sent.left == 0 or (ticks > room and (sent.left == 60 or sent.size + 24 >= room)))
}

proof fn full_piece_keeps_to_turn(egress: Port, sent: Transmission) {
  require egress.may_send(sent)

  spec timetable = egress.timetable
  claim if not timetable.is_express(sent.queue)
      and is_full_piece(sent, timetable)
      and egress.rest_fits(sent.queue, sent.start) {
    keeps_to_turn(sent, timetable)
  }

  // In the turn's last opening, all that's left fits. Before that, the gate outlasts the piece.
  room_is_real(timetable, sent.queue, sent.start)
  open_until_protected(timetable, sent.queue, sent.start, sent.end())
}

// Neither a protected window nor a command that's `due` cuts an unrivaled queue's opening short.
proof fn opening_is_free(egress: Port, gates: Gates, queue: Queue, due: Int) {
  require egress.is_unrivaled(queue), egress.timetable.gave(gates), gates.is_open(bulk_gate)
  require gates.tick == egress.now, due > gates.tick
  require due == no_change or not egress.is_clear(due, due + 1)

  spec room = min(egress.timetable.room_from(queue, gates.tick), max_room)
  claim gates.tick + room <= min(gates.changes_at(queue), min(gates.changes_at(bulk_gate), due))

  gates_show_turn(egress.timetable, gates, queue)
  room_is_real(egress.timetable, queue, gates.tick)
  has_wire_alone(egress.timetable, queue, gates.tick, gates.tick + room)
  if room > 0 {
    gates_show_all_room(egress.timetable, gates, bulk_gate, room)
  }
}

// A suspended frame passes up no opening that its turn counts on.
proof fn rest_fits_after_silence(egress: Port, queue: Queue, from: Int, to: Int) {
  require 0 <= from <= to, egress.is_unrivaled(queue), egress.is_blocked(from, to)
  claim if egress.rest_fits(queue, from) { egress.rest_fits(queue, to) }

  if egress.bulk.suspended?.queue == queue {
    prove egress.cannot_use(bulk_gate, egress.room_needed(bulk_gate) else 0, from, to)
    prove every tick in from..to { not egress.timetable.stays_open(queue, tick, tick + 143) } by {
      if egress.timetable.stays_open(queue, tick, tick + 143) {
        has_wire_alone(egress.timetable, queue, tick, tick + 143)
      }
    }

    waiting_costs_nothing(egress.timetable, queue, from, to)
  }
}

// Nor does it lose one to a command that goes in other windows.
proof fn rest_fits_after_command(egress: Port, queue: Queue, sent: Transmission) {
  require egress.is_unrivaled(queue), egress.is_next_piece(sent)
  claim if sent.queue != queue and egress.rest_fits(queue, sent.start) {
    egress.rest_fits(queue, sent.end())
  }

  if sent.queue != queue and egress.bulk.suspended?.queue == queue {
    prove every tick in sent.start..sent.end() {
      not egress.timetable.stays_open(queue, tick, tick + 143)
    } by {
      if egress.timetable.stays_open(queue, tick, tick + 143) {
        has_wire_alone(egress.timetable, queue, tick, tick + 143)
      }
    }

    waiting_costs_nothing(egress.timetable, queue, sent.start, sent.end())
  }
}
