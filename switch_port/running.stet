// Running the wire until its next drop, or the end of its next transmission.

part of switch_port

pub type Event = sent(Transmission) | dropped(Drop)

// Moves the clock to the next drop or the end of the next transmission, and returns that. If
// there's neither by `until`, it moves the clock there and returns none. Nothing is started or
// dropped at `until` itself, so all the frames that are then offered compete fairly.
pub fn Port.next(edit self, until: Tick) -> Event? {
  require until >= @now
  claim never allocates
  claim terminates
  claim identical(@timetable, old @timetable) and @accepted == old @accepted

  // Time only moves forward, and the wire carries one transmission at a time.
  claim @keeps_time(old self, until, result)

  // A transmission is the next part of its queue's current frame, and a drop is all of one. Nothing
  // else leaves a queue.
  claim match result {
    some(:sent(sent)) => (old self).is_next_piece(sent) and @has_sent(old self, sent)
    some(:dropped(drop)) => @has_dropped(old self, drop)
    none => @has_same_frames(old self) and @has_same_withdrawn(old self)
  }

  // No command ends late, and only another command can make one miss its deadline.
  claim @keeps_deadlines(old self, until, result)

  // No bulk transmission takes any of an opening that a command has been waiting for. The limit on
  // a command's wait follows from that, as `next_spares_command` in proved.stet shows.
  claim if result is some(:sent(sent)) { (old self).gives_way(sent) }

  // A bulk frame stays inside its own gate, for as long as no command shares a window with it.
  claim @keeps_turns(old self, result)

  // The wire is never silent while a frame could go, unless that would be in a command's way.
  claim (old self).is_blocked(
    (old self).free_since(),
    if result is some(:sent(sent)) { sent.start } else { @free_since() },
  )

  // It never walks through the timetable.
  claim Port.pick.calls.size <= 4 and Timetable.gates_at.calls.size <= 9

  if @now == until { return none }

  // Silence never makes a command later, since it ends as soon as one can start.
  if @wire is :free and @first_stale() is some(drop) {
    @drop_oldest(drop.queue)
    return :dropped(drop)
  }

  sent = @on_wire() else @start(try @pick_by(until))
  prove @wire is :withdrawn(_) or is_on_time(sent, @queued(sent.queue)[0])
  prove every queue: Queue {
    if (old self).is_on_course(queue) and (old self).is_unrivaled(queue) {
      if sent.queue == queue {
        @keeps_course(sent)
      } else {
        @rest_fits(queue, sent.start) and @rest_fits(queue, sent.end())
      }
    }
  } by {
    rest_fits_after_command(self, queue, sent)
  }

  if sent.end() > until {
    if @wire is :free { @wire = :sending(sent) }
    @now = until
    return none
  }

  @finish(sent)
  :sent(sent)
}

// Counts a frame's wait as over, and returns its transmission.
fn Port.start(edit self, picked: Transmission) -> Transmission {
  proved require @may_send(picked)
  claim identical(self, Port { ..old self, totals: @totals }) and result == picked

  if picked.offset == 0 {
    edit line = @totals.queues[picked.queue]
    line.worst_wait = max(line.worst_wait, @now - @queues[picked.queue].first().offered_at)
  }

  picked
}

// Moves the clock to a transmission's end, builds its packet, and suspends its frame or is done
// with it.
fn Port.finish(edit self, sent: Transmission) {
  proved require @is_next_piece(sent) and @now <= sent.end() <= last_tick
  claim identical(@timetable, old @timetable) and @now == sent.end() and @wire is :free
  claim @has_sent(old self, sent)

  if @timetable.is_express(sent.queue) {
    _ = @build_packet(sent, :express, 0)
  } else {
    sum = @build_packet(sent, @bulk.header(), @bulk.sum)
    @bulk.serial = next_serial(@bulk.serial)
    if sent.left == 0 or @wire is :withdrawn(_) {
      @bulk.end_frame()
    } else {
      @bulk.suspend(sent, sum)
    }
  }

  @wire = :free
  @now = sent.end()
  if sent.left == 0 { @remove_first(sent.queue, was_sent: true) } else { @totals.cuts += 1 }
}

// The rest of this file is for the claims and their proofs, and is never compiled.

// How the clock and the wire differ from `before`, once `next` has returned `event`.
spec fn Port.keeps_time(self, before: Port, until: Int, event: Event?) -> Bool {
  before.now <= @now <= until
    and (if before.on_wire() is some(sending) {
      event == :sent(sending) or (event is none and @on_wire() == sending)
    })
    and match event {
      some(:sent(sent)) =>
        sent.start >= before.free_since() and sent.end() == @now and @free_since() == @now
      some(:dropped(drop)) =>
        drop.tick == before.now and @now == before.now and @now < until and @wire is :free
      none => @now == until and @free_since() >= before.free_since()
    }
}

// How the port differs from `before`, once `sent` has gone. A frame leaves with its last byte.
spec fn Port.has_sent(self, before: Port, sent: Transmission) -> Bool {
  frame = before.current_frame(sent.queue)
  header = before.next_bulk_header()

  (every queue: Queue {
    @queued(queue) == before.queued(queue)[Int(queue == sent.queue and sent.left == 0)..]
  })
    and if @timetable.is_express(sent.queue) {
      carries(@packet(), :express, frame, sent) and @has_same_bulk_progress(before)
    } else if sent.left > 0 and before.wire is not :withdrawn(_) {
      carries(@packet(), header, frame, sent)
        and @bulk.suspended?.queue == sent.queue
        and @bulk_sent() == frame[..sent.offset + sent.size]
        and packet.follows(@next_bulk_header(), header)
    } else {
      carries(@packet(), header, frame, sent)
        and @next_bulk_header()
          == :first((before.bulk.serial + 1) % (1 << 48), (before.bulk.frame_number + 1) % 4)
    }
}
