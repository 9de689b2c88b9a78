// Accepting a frame into its queue, or saying why it's refused.

part of switch_port

// Why a frame wasn't accepted.
pub table Refusal | meaning: Str {
  too_short       | "it's shorter than 60 bytes, so it has to be padded"
  too_long        | "it's longer than the port's max_frame or queue_bytes"
  never_fits      | "its gate is never open for long enough to send it"
  queue_full      | "its queue already holds too much of its queue_bytes"
  bulk_deadline   | "it has a deadline, and its queue is a bulk one"
  too_late        | "it can't end by its deadline"
}

pub Refusal is Shown {
  fn text(self) -> Text { "the frame was refused, as {@meaning}" }
}

// Copies a frame, without its checksum, into a queue at the present tick. A command may have a
// `deadline`, which is the last tick at which its transmission may end.
pub fn Port.offer(edit self, queue: Queue, frame: [u8], deadline: Int? = none) fails Refusal {
  claim never allocates
  claim identical(@timetable, old @timetable)

  // The frame joins the end of its queue, unless it's refused. No other frame is touched.
  claim @queued(queue)
    == (old self).queued(queue)
      + if succeeds { [Queued { bytes: frame, offered_at: @now, deadline }] } else { [] }
  claim every other: Queue { other == queue or @queued(other) == (old self).queued(other) }
  claim @accepted == old @accepted + if succeeds { [queue] } else { [] }
  claim @has_same_bulk_progress(old self) and @has_same_withdrawn(old self)

  // All that it can do to a transmission is cut it, and never behind the byte that's on the wire.
  claim @now == old @now and @free_since() == (old self).free_since()
  claim if @on_wire() is some(sending) {
    (old self).on_wire() is some(before)
      and sending.queue == before.queue
      and (sending == before or @now - sending.start - 8 <= sending.size < before.size)
  }

  // Only a command that shares a window with a bulk frame can put that off its course.
  claim every other: Queue {
    if (old self).is_on_course(other) and @is_unrivaled(other) { @is_on_course(other) }
  }

  // A deadline is taken only for a command that could meet it, and is too late only if it couldn't.
  spec has_time =
    (old @timetable).has_time(queue, frame.size, (old self).earliest_free(), deadline else 0)
  claim if succeeds and deadline is not none { @timetable.is_express(queue) and has_time }
  claim if fails :too_late { deadline is not none and not has_time }
  claim if fails :bulk_deadline { deadline is not none and not @timetable.is_express(queue) }
  claim if fails { identical(self, Port { ..old self, totals: @totals }) }

  // The promised time is enough for a command that finds no other. A bulk frame is cut in time for
  // a command that's accepted as its queue's oldest, and no offer makes a waiting one late.
  claim if fails :too_late and (old self).has_only_commands(queue, 0) {
    not @timetable.keeps_promise(queue, frame.size, @now, (deadline else 0) - @now)
  }

  claim every other: Queue {
    if (old self).is_in_time(other) { @is_in_time(other) }
  }

  if @refusal(queue, frame.size, deadline) is some(reason) {
    @totals.queues[queue].refused += 1
    fail reason
  }

  is_first = @queues[queue].is_empty()
  @queues[queue].push(frame, @now, deadline)
  @accepted = proof_only(@accepted + [queue])
  @waiting |= gate_bit(queue)
  if deadline is not none { @timed |= gate_bit(queue) }

  // A withdrawn picture's piece is already as short as it can be.
  if is_first and @timetable.is_express(queue) and @wire is :sending(sending) {
    // Until it has made way, it would break the port's claims, so it's off the wire for the call.
    @wire = :free
    @wire = :sending(@make_way(sending))
  }
}

fn Port.refusal(self, queue: Queue, size: Size, deadline: Int?) -> Refusal? {
  if size < min_piece { return :too_short }
  if size > @max_frame { return :too_long }

  // Such a frame would block its queue forever.
  if not @timetable.can_carry(queue, size) { return :never_fits }
  if not @queues[queue].has_room(size) { return :queue_full }

  due = deadline else return none
  if not @timetable.is_express(queue) { return :bulk_deadline }
  gates = @timetable.gates_at(@first_free())
  if @timetable.can_end_by(gates, queue, size, due) { none } else { :too_late }
}
