// Withdrawing a queue's frames.

part of switch_port

// Withdraws a queue's frames at the present tick, and returns how many. None of those will come out
// of the receiver. One that's on the wire is cut as soon as is legal. If it can't be, it's sent as
// usual, and isn't counted.
pub fn Port.empty(edit self, queue: Queue) -> Size {
  claim never allocates
  claim identical(@timetable, old @timetable) and @accepted == old @accepted
  claim @now == old @now and @free_since() == (old self).free_since()
  claim @packet() == (old self).packet() and @dropped_command() == (old self).dropped_command()

  // Every frame that can be stopped is withdrawn and counted. No other frame is touched.
  claim @queued(queue) == (old self).queued(queue)[..Int((old self).must_finish(queue))]
  claim result == (old self).queued(queue).size - @queued(queue).size
  claim @totals.queues[queue].withdrawn == (old @totals).queues[queue].withdrawn + result
  claim every other: Queue { other == queue or @queued(other) == (old self).queued(other) }
  claim if result == 0 { identical(self, old self) }

  // A transmission changes only if its frame is withdrawn, and then it ends as soon as it can.
  claim if (old self).sending_from(queue) is not none and @queued(queue).size == 0 {
    @withdrawn_piece() is some(piece)
      and piece.queue == queue
      and piece.end() == (old self).earliest_free()
      and @current_frame(queue) == (old self).first_frame(queue)
  } else {
    @wire == old @wire and @has_same_withdrawn(old self)
  }

  // Only this queue's suspended frame is given up. The serial numbers run on past it.
  claim if (old self).is_between_pieces(queue) {
    @next_bulk_header() == :first((old @bulk).serial, ((old @bulk).frame_number + 1) % 4)
  } else if (old @bulk).suspended?.queue == queue and @queued(queue).size == 0 {
    @bulk == BulkProgress { ..old @bulk, suspended: none }
      and @bulk_sent() == (old self).bulk_sent()
  } else {
    @has_same_bulk_progress(old self)
  }

  // It puts no picture off its course, and makes no command late.
  claim every other: Queue {
    if (old self).is_on_course(other) { @is_on_course(other) }
  }

  claim every other: Queue {
    if (old self).is_in_time(other) { @is_in_time(other) }
  }

  piece = @sending_from(queue).map(sending => @cut_soonest(sending))
  first_stays = piece?.left == 0
  count = @queues[queue].count() - Int(first_stays)
  if count == 0 { return 0 }

  @totals.queues[queue] = @queue_report(queue)
  @totals.queues[queue].withdrawn += count
  if first_stays {
    @queues[queue].keep_only_first()
    return count
  }

  if piece is some(last) {
    @queues[queue].read_first(0, edit @withdrawn_buffer[..last.offset + last.size + last.left])
    @wire = :withdrawn(last)

    // It won't resume. Its piece still needs its numbers, so it's `finish` that ends the frame.
    @bulk.suspended = none
  } else if @bulk.suspended?.queue == queue {
    @bulk.end_frame()
  }

  @queues[queue].clear()
  @waiting &= ~gate_bit(queue)
  @timed &= ~gate_bit(queue)
  count
}

// The rest of this file is for the claims and their proofs, and is never compiled.

// The queue's oldest frame is on the wire up to its last byte, and no legal cut can stop it.
spec fn Port.must_finish(self, queue: Queue) -> Bool {
  @on_wire() is some(sending)
    and sending.queue == queue
    and sending.left == 0
    and @earliest_free() == sending.end()
}

// The queue has a suspended frame, none of which is on the wire.
internal spec fn Port.is_between_pieces(self, queue: Queue) -> Bool {
  @bulk.suspended?.queue == queue and @on_wire()?.queue != queue
}

internal spec fn Port.withdrawn_piece(self) -> Transmission? {
  if @wire is :withdrawn(piece) { piece } else { none }
}

// A withdrawn picture's last byte never goes, and it isn't kept to be resumed.
spec fn Port.may_send_withdrawn(self, piece: Transmission) -> Bool {
  is_allowed(piece, @timetable)
    and not @timetable.is_express(piece.queue)
    and piece.left > 0
    and piece.offset + piece.size + piece.left <= @withdrawn_buffer.size
    and @bulk.suspended is none
}

spec fn Port.has_same_withdrawn(self, before: Port) -> Bool {
  @withdrawn_piece() == before.withdrawn_piece()
    and if @wire is :withdrawn(_) { @withdrawn_buffer == before.withdrawn_buffer }
}
