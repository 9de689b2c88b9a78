// How the claims speak of a port's frames, and of what it may send next. None of this is compiled.

part of switch_port

// The frames that a queue has accepted and not yet finished sending, oldest first.
internal spec fn Port.queued(self, queue: Queue) -> [Queued] { @queues[queue].queued }

internal spec fn Port.first_frame(self, queue: Queue) -> [u8] {
  if @queued(queue).size > 0 { @queued(queue)[0].bytes } else { [] }
}

// The frame that a queue's next transmission is part of. That's its oldest, unless a picture that
// was withdrawn from it is still on the wire.
internal spec fn Port.current_frame(self, queue: Queue) -> [u8] {
  if @wire is :withdrawn(piece) and piece.queue == queue {
    @withdrawn_buffer[..min(piece.offset + piece.size + piece.left, @withdrawn_buffer.size)]
  } else {
    @first_frame(queue)
  }
}

// The earliest tick at which the next transmission to be returned may have started.
internal spec fn Port.free_since(self) -> Int { @on_wire()?.start else @now }

spec fn Port.has_same_frames(self, before: Port) -> Bool {
  @has_same_bulk_progress(before) and every queue: Queue { @queued(queue) == before.queued(queue) }
}

// `sent` is the next part of its queue's current frame.
spec fn Port.is_next_piece(self, sent: Transmission) -> Bool {
  if @wire is :withdrawn(piece) {
    sent == piece and @may_send_withdrawn(piece)
  } else {
    @may_send(sent)
  }
}

// `sent` takes up its queue's oldest frame where the last piece left off, and its three sizes add
// up to that frame. No other bulk frame goes while one is suspended.
spec fn Port.may_send(self, sent: Transmission) -> Bool {
  is_allowed(sent, @timetable)
    and @queued(sent.queue).size > 0
    and @queued(sent.queue)[0].offered_at <= sent.start
    and sent.offset + sent.size + sent.left == @first_frame(sent.queue).size
    and if @bulk.suspended is some(frame) and not @timetable.is_express(sent.queue) {
      sent.queue == frame.queue and sent.offset == frame.sent
    } else {
      sent.offset == 0
    }
}

spec fn Port.has_command(self, queue: Queue) -> Bool {
  @timetable.is_express(queue) and @queued(queue).size > 0
}

// What the timetable and the minimum length ask of every transmission.
spec fn is_allowed(sent: Transmission, timetable: Timetable) -> Bool {
  end = sent.start + 8 + sent.size + 4 + 12

  // Both sides of a cut are long enough, and a frame's first transmission is inside its own gate.
  sent.size >= 60
    and (sent.left == 0 or sent.left >= 60)
    and (sent.offset > 0 or timetable.stays_open(sent.queue, sent.start, end))
    and if timetable.is_express(sent.queue) {
      sent.left == 0
    } else {
      timetable.stays_open(bulk_gate, sent.start, end)
    }
}
