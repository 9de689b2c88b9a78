// Dropping the commands that can no longer end by their deadlines.

part of switch_port

// A command that left `queue` unsent at `tick`, since it could no longer end by its deadline.
pub data Drop { queue: Queue, tick: Tick, deadline: Int }

// Returns the bytes of the command that `next` last dropped, as they were offered.
pub fn Port.dropped_command(self) -> [u8] { @dropped_buffer[..@dropped_size] }

// Finds the highest express queue whose oldest command can no longer end by its deadline.
fn Port.first_stale(self) -> Drop? {
  claim if result is some(drop) {
    drop.tick == @now
      and @is_stale(drop.queue, @now)
      and @has_command(drop.queue)
      and @queued(drop.queue)[0].deadline == drop.deadline
  }

  claim every queue: Queue {
    if @is_stale(queue, @now) { result is some(drop) and drop.queue >= queue }
  }

  if @timed == 0 { return none }

  gates = @timetable.gates_at(@now)
  for queue in reverse 0..queue_count {
    if not has_gate(@timed, queue) { continue }
    command = @queues[queue].first()
    deadline = command.deadline else continue
    if not @timetable.can_end_by(gates, queue, command.size, deadline) {
      return Drop { queue, tick: @now, deadline }
    }
  }

  none
}

// Takes a queue's oldest command out unsent, and keeps its bytes for the caller.
fn Port.drop_oldest(edit self, queue: Queue) {
  proved require @wire is :free and @has_command(queue)

  command = @queues[queue].first()
  edit line = @totals.queues[queue]
  line.worst_wait = max(line.worst_wait, @now - command.offered_at)

  @dropped_size = command.size
  @queues[queue].read_first(0, edit @dropped_buffer[..command.size])
  @remove_first(queue, was_sent: false)
}

// The rest of this file is for the claims and their proofs, and is never compiled.

// What a call of `next` owes the commands that the port held `before` it.
spec fn Port.keeps_deadlines(self, before: Port, until: Int, event: Event?) -> Bool {
  sends_none_late = if event is some(:sent(sent)) and before.wire is not :withdrawn(_) {
    before.queued(sent.queue).first() is some(frame) and is_on_time(sent, frame)
  }

  // One is dropped just when the wire is free and it can't make its deadline, higher queues first.
  drops_only_stale = if event is some(:dropped(drop)) { before.is_stale(drop.queue, @now) }
  drops_highest = every queue: Queue {
    if before.wire is :free and before.now < until and before.is_stale(queue, before.now) {
      event is some(:dropped(drop)) and drop.queue >= queue
    }
  }

  keeps_lone_command = every queue: Queue {
    if before.is_in_time(queue) and before.has_only_commands(queue, 1) {
      @is_in_time(queue) and event is not some(:dropped(_))
    }
  }

  sends_none_late and drops_only_stale and drops_highest and keeps_lone_command
}

// If the frame has a deadline, its transmission is over by then.
spec fn is_on_time(sent: Transmission, frame: Queued) -> Bool {
  if frame.deadline is some(deadline) { sent.start + 8 + sent.size + 4 + 12 <= deadline }
}

// The queue's oldest frame has a deadline that it can't meet, if it can't start before `from`.
spec fn Port.is_stale(self, queue: Queue, from: Int) -> Bool {
  @queued(queue).first() is some(command)
    and command.deadline is some(deadline)
    and not @timetable.has_time(queue, command.bytes.size, from, deadline)
}

// The queue's oldest frame is on the wire, or can meet any deadline once what's on the wire ends.
internal spec fn Port.is_in_time(self, queue: Queue) -> Bool {
  sending = @on_wire() else return not @is_stale(queue, @now)
  sending.queue == queue or not @is_stale(queue, sending.end())
}

// No command is waiting or on the wire, but for at most `count` in this queue.
internal spec fn Port.has_only_commands(self, queue: Queue, count: Int) -> Bool {
  every other: Queue {
    if @timetable.is_express(other) {
      @queued(other).size <= if other == queue { count } else { 0 }
    }
  }
}

// How the port differs from `before`, once a command has been dropped.
spec fn Port.has_dropped(self, before: Port, drop: Drop) -> Bool {
  before.has_command(drop.queue)
    and before.queued(drop.queue)[0].deadline == drop.deadline
    and @dropped_command() == before.first_frame(drop.queue)
    and @packet() == before.packet()
    and @has_same_bulk_progress(before)
    and every queue: Queue {
      @queued(queue) == before.queued(queue)[Int(queue == drop.queue)..]
    }
}
