// The definitions that the claims in switch_port.stet are written in, and the lemmas that their
// proofs use. None of this is compiled.

part of switch_port

// The frames that a queue has accepted and not yet finished sending, oldest first.
internal spec fn Port.queued(self, queue: Queue) -> [Queued] { @queues[queue].queued }

internal spec fn Port.first_frame(self, queue: Queue) -> [u8] {
  if @queued(queue).size > 0 { @queued(queue)[0].bytes } else { [] }
}

// The frame that a queue's next transmission is part of. That's its oldest, unless a picture that
// was withdrawn from it is still on the wire.
internal spec fn Port.current_frame(self, queue: Queue) -> [u8] {
  if @wire is :withdrawn(piece) and piece.queue == queue {
    @withdrawn_buffer[..min(piece.offset + piece.size + piece.left, @withdrawn_buffer.size)]
  } else {
    @first_frame(queue)
  }
}

// The earliest tick at which the next transmission to be returned may have started.
internal spec fn Port.free_since(self) -> Int { @on_wire()?.start else @now }

// The bytes that earlier packets carried of the bulk frame that's partly sent, if there is one.
internal spec fn Port.bulk_sent(self) -> [u8] {
  if @wire is :withdrawn(piece) {
    return @withdrawn_buffer[..min(piece.offset, @withdrawn_buffer.size)]
  }

  frame = @bulk.suspended else return []
  bytes = @first_frame(frame.queue)
  bytes[..min(frame.sent, bytes.size)]
}

internal spec fn Port.next_bulk_header(self) -> Header {
  piece = @bulk.piece_number else return :first(@bulk.serial, @bulk.frame_number)
  :later(@bulk.serial, @bulk.frame_number, piece)
}

spec fn Port.has_same_bulk_progress(self, before: Port) -> Bool {
  @bulk == before.bulk and @bulk_sent() == before.bulk_sent()
}

spec fn Port.has_same_frames(self, before: Port) -> Bool {
  @has_same_bulk_progress(before) and every queue: Queue { @queued(queue) == before.queued(queue) }
}

// `sent` is the next part of its queue's current frame.
spec fn Port.is_next_piece(self, sent: Transmission) -> Bool {
  if @wire is :withdrawn(piece) {
    sent == piece and @may_send_withdrawn(piece)
  } else {
    @may_send(sent)
  }
}

// `sent` takes up its queue's oldest frame where the last piece left off, and its three sizes add
// up to that frame. No other bulk frame goes while one is suspended.
spec fn Port.may_send(self, sent: Transmission) -> Bool {
  is_allowed(sent, @timetable)
    and @queued(sent.queue).size > 0
    and @queued(sent.queue)[0].offered_at <= sent.start
    and sent.offset + sent.size + sent.left == @first_frame(sent.queue).size
    and if @bulk.suspended is some(frame) and not @timetable.is_express(sent.queue) {
      sent.queue == frame.queue and sent.offset == frame.sent
    } else {
      sent.offset == 0
    }
}

spec fn Port.has_command(self, queue: Queue) -> Bool {
  @timetable.is_express(queue) and @queued(queue).size > 0
}

// It's a bulk queue, and none of its windows opens the gate of a command that's waiting.
spec fn Port.is_unrivaled(self, queue: Queue) -> Bool {
  not @timetable.is_express(queue) and every other: Queue {
    if @has_command(other) { @timetable.keeps_apart(queue, other) }
  }
}

// If the queue has started a frame, that's still sure to end within its turn.
spec fn Port.is_on_course(self, queue: Queue) -> Bool {
  if @on_wire() is some(sending) and sending.queue == queue {
    @keeps_course(sending)
  } else {
    @rest_fits(queue, @free_since())
  }
}

// The turn needn't hold what a withdrawn picture leaves, since that's never sent.
spec fn Port.keeps_course(self, sent: Transmission) -> Bool {
  if @wire is :withdrawn(_) {
    @timetable.stays_open(sent.queue, sent.start, sent.end())
  } else {
    keeps_to_turn(sent, @timetable)
  }
}

// If the queue has a suspended frame, its turn holds the rest of that from `tick` on.
spec fn Port.rest_fits(self, queue: Queue, tick: Int) -> Bool {
  if @bulk.suspended is some(frame) and frame.queue == queue {
    frame.left <= @timetable.holds_from(queue, tick)
  }
}

// A transmission is inside its own gate, and its turn holds the bytes that it leaves.
spec fn keeps_to_turn(sent: Transmission, timetable: Timetable) -> Bool {
  end = sent.start + 8 + sent.size + 4 + 12
  timetable.stays_open(sent.queue, sent.start, end)
    and (sent.left == 0 or sent.left <= timetable.holds_from(sent.queue, end))
}

// A new frame fits its turn, and no piece is cut any sooner than its opening calls for.
spec fn is_full_piece(sent: Transmission, timetable: Timetable) -> Bool {
  room = timetable.room_from(sent.queue, sent.start)
  ticks = sent.size + sent.left + 24

  (sent.offset > 0 or ticks <= room + timetable.holds_later(sent.queue, sent.start))
    and (sent.left == 0 or (ticks > room and (sent.left == 60 or sent.size + 24 >= room)))
}

proof fn full_piece_keeps_to_turn(egress: Port, sent: Transmission) {
  require egress.may_send(sent)

  spec timetable = egress.timetable
  claim if not timetable.is_express(sent.queue)
      and is_full_piece(sent, timetable)
      and egress.rest_fits(sent.queue, sent.start) {
    keeps_to_turn(sent, timetable)
  }

  // In the turn's last opening, all that's left fits. Before that, the gate outlasts the piece.
  room_is_real(timetable, sent.queue, sent.start)
  open_until_protected(timetable, sent.queue, sent.start, sent.end())
}

// Neither a protected window nor a command that's `due` cuts an unrivaled queue's opening short.
proof fn opening_is_free(egress: Port, gates: Gates, queue: Queue, due: Int) {
  require egress.is_unrivaled(queue), egress.timetable.gave(gates), gates.is_open(bulk_gate)
  require gates.tick == egress.now, due > gates.tick
  require due == no_change or not egress.is_clear(due, due + 1)

  spec room = min(egress.timetable.room_from(queue, gates.tick), max_room)
  claim gates.tick + room <= min(gates.changes_at(queue), min(gates.changes_at(bulk_gate), due))

  gates_show_turn(egress.timetable, gates, queue)
  room_is_real(egress.timetable, queue, gates.tick)
  has_wire_alone(egress.timetable, queue, gates.tick, gates.tick + room)
  if room > 0 {
    gates_show_all_room(egress.timetable, gates, bulk_gate, room)
  }
}

// A suspended frame passes up no opening that its turn counts on.
proof fn rest_fits_after_silence(egress: Port, queue: Queue, from: Int, to: Int) {
  require 0 <= from <= to, egress.is_unrivaled(queue), egress.is_blocked(from, to)
  claim if egress.rest_fits(queue, from) { egress.rest_fits(queue, to) }

  if egress.bulk.suspended?.queue == queue {
    prove egress.cannot_use(bulk_gate, egress.room_needed(bulk_gate) else 0, from, to)
    prove every tick in from..to { not egress.timetable.stays_open(queue, tick, tick + 143) } by {
      if egress.timetable.stays_open(queue, tick, tick + 143) {
        has_wire_alone(egress.timetable, queue, tick, tick + 143)
      }
    }

    waiting_costs_nothing(egress.timetable, queue, from, to)
  }
}

// Nor does it lose one to a command that goes in other windows.
proof fn rest_fits_after_command(egress: Port, queue: Queue, sent: Transmission) {
  require egress.is_unrivaled(queue), egress.is_next_piece(sent)
  claim if sent.queue != queue and egress.rest_fits(queue, sent.start) {
    egress.rest_fits(queue, sent.end())
  }

  if sent.queue != queue and egress.bulk.suspended?.queue == queue {
    prove every tick in sent.start..sent.end() {
      not egress.timetable.stays_open(queue, tick, tick + 143)
    } by {
      if egress.timetable.stays_open(queue, tick, tick + 143) {
        has_wire_alone(egress.timetable, queue, tick, tick + 143)
      }
    }

    waiting_costs_nothing(egress.timetable, queue, sent.start, sent.end())
  }
}

// How the clock and the wire differ from `before`, once `next` has returned `event`.
spec fn Port.keeps_time(self, before: Port, until: Int, event: Event?) -> Bool {
  before.now <= @now <= until
    and (if before.on_wire() is some(sending) {
      event == :sent(sending) or (event is none and @on_wire() == sending)
    })
    and match event {
      some(:sent(sent)) =>
        sent.start >= before.free_since() and sent.end() == @now and @free_since() == @now
      some(:dropped(drop)) =>
        drop.tick == before.now and @now == before.now and @now < until and @wire is :free
      none => @now == until and @free_since() >= before.free_since()
    }
}

// An unrivaled frame that was on course `before` a call of `next` still is, and any piece of it
// that went was inside its own gate.
spec fn Port.keeps_turns(self, before: Port, event: Event?) -> Bool {
  every queue: Queue {
    if before.is_on_course(queue) and before.is_unrivaled(queue) {
      @is_on_course(queue)
        and if event is some(:sent(sent)) and sent.queue == queue {
          @timetable.stays_open(queue, sent.start, sent.end())
        }
    }
  }
}

// How the port differs from `before`, once `sent` has gone. A frame leaves with its last byte.
spec fn Port.has_sent(self, before: Port, sent: Transmission) -> Bool {
  frame = before.current_frame(sent.queue)
  header = before.next_bulk_header()

  (every queue: Queue {
    @queued(queue) == before.queued(queue)[Int(queue == sent.queue and sent.left == 0)..]
  })
    and if @timetable.is_express(sent.queue) {
      carries(@packet(), :express, frame, sent) and @has_same_bulk_progress(before)
    } else if sent.left > 0 and before.wire is not :withdrawn(_) {
      carries(@packet(), header, frame, sent)
        and @bulk.suspended?.queue == sent.queue
        and @bulk_sent() == frame[..sent.offset + sent.size]
        and packet.follows(@next_bulk_header(), header)
    } else {
      carries(@packet(), header, frame, sent)
        and @next_bulk_header()
          == :first((before.bulk.serial + 1) % (1 << 48), (before.bulk.frame_number + 1) % 4)
    }
}

// The packet has this header, `sent`'s part of the frame, and the checksum of the frame so far.
spec fn carries(bytes: [u8], header: Header, frame: [u8], sent: Transmission) -> Bool {
  end = sent.offset + sent.size
  sum = crc.crc32_of(0, frame[..end])

  bytes.size == 8 + sent.size + 4
    and packet.parse(bytes) is some(parts)
    and parts.header == header
    and parts.body == frame[sent.offset..end]
    and parts.check
      == if header is :express { sum } else { checksum_of(sum, parts.body, end == frame.size) }
}

// What the timetable and the minimum length ask of every transmission.
spec fn is_allowed(sent: Transmission, timetable: Timetable) -> Bool {
  end = sent.start + 8 + sent.size + 4 + 12

  // Both sides of a cut are long enough, and a frame's first transmission is inside its own gate.
  sent.size >= 60
    and (sent.left == 0 or sent.left >= 60)
    and (sent.offset > 0 or timetable.stays_open(sent.queue, sent.start, end))
    and if timetable.is_express(sent.queue) {
      sent.left == 0
    } else {
      timetable.stays_open(bulk_gate, sent.start, end)
    }
}
