// Makes the same calls on a real port and on the plain one, and expects the same answers. In case
// both are wrong, it also checks the rules that hold whatever a port chooses to send.

import express { Limits, Port, Receiver, Report, Timetable, Transmission, Window }
import ./model { Frame, Model, run_length }

// A port and a model with the same timetable, and the frames that have yet to come out of each
// queue.
pub type Trial {
  pub readonly egress: Port,
  pub readonly model: Model,
  receiver: Receiver = Receiver.new(),
  expected: List<List<Frame>> = List.filled(8, List<Frame>()),

  // The frame that's on the wire, if it has been withdrawn.
  withdrawn: Frame? = none,

  // The queue of the picture that's partly sent, and how many such pictures have been withdrawn.
  partly_sent: Int? = none,
  given_up: Int = 0,

  // For each tick up to the end of the last transmission, whether bulk traffic had the wire.
  was_bulk: List<Bool> = [],

  // For each queue, whether a command has had any of its gate's time since its latest frame began.
  was_held_up: [Bool; 8] = [false; 8],
}

pub fn Trial.new(windows: [Window], express_queues: [express.Queue]) -> Trial {
  var open = List<List<Int>>()
  for window in windows {
    open.grow_by(window.ticks, window.open.map(queue => Int(queue)))
  }

  Trial {
    egress: Port.new(Timetable.new(windows, express_queues), Limits { queue_bytes: 1000 }),
    model: Model { open, express: express_queues.map(queue => Int(queue)) },
  }
}

pub fn Trial.offer(edit self, queue: Int, frame: [u8], deadline: Int? = none) {
  is_full = @model.queues[queue].sum(queued => queued.bytes.size) + frame.size > 1000
  @egress.offer(queue, frame, deadline) catch reason {
    if reason == :never_fits {
      @expect_never_fits(queue, frame.size)
    } else if is_full {
      expect reason == :queue_full
    } else {
      expect reason == @model.deadline_refusal(queue, frame.size, deadline)
    }

    @model.report.queues[queue].refused += 1
    return
  }

  expect not is_full and @model.deadline_refusal(queue, frame.size, deadline) is none
  @model.queues[queue].push(Frame { bytes: frame, offered_at: @egress.now, deadline })
  @expected[queue].push(Frame { bytes: frame, offered_at: @egress.now, deadline })
}

// The frames that the port counts are the newest, and from now on they mustn't come out.
pub fn Trial.empty(edit self, queue: Int) {
  count = @egress.empty(queue)
  expect count == @model.empty(queue) and @egress.report() == @model.report

  kept = @expected[queue].size - count
  is_on_wire = @model.on_wire?.queue == queue and @withdrawn is none
  expect kept <= Int(is_on_wire)
  if kept == 0 and (is_on_wire or @partly_sent == queue) {
    if is_on_wire { @withdrawn = @expected[queue][0] }
    @partly_sent = none
    @given_up += 1
  }

  // A picture may already have made way for the oldest command, as if that were to be sent.
  if kept == 0 and count > 0 and @model.express.has(queue) {
    size = @expected[queue][0].bytes.size
    end = @model.first_end(queue, size, @model.first_free())
    @note_command_time(end - size - 24, end)
  }

  @expected[queue].truncate(kept)
}

// It never fits whole. Nor can it start and be cut, unless its rest could be stuck for good.
fn Trial.expect_never_fits(self, queue: Int, size: Int) {
  var open_for = 0, unprotected_for = 0, can_start = false, can_finish = false
  for tick in 0..@model.open.size + size + 24 {
    open_for = if @model.is_open(queue, tick) { open_for + 1 } else { 0 }
    unprotected_for = if @model.is_protected(tick) { 0 } else { unprotected_for + 1 }
    expect open_for < size + 24
    if open_for == 1 and @model.may_start_cut(queue, size, tick) { can_start = true }
    if unprotected_for >= min(size - 60, 119) + 24 { can_finish = true }
  }

  expect @model.express.has(queue) or not (can_start and can_finish)
}

pub fn Trial.run_for(edit self, ticks: Int) {
  until = @egress.now + ticks
  for _ in 0..ticks {
    for (drop, command) in @model.drop_stale() {
      expect @egress.next(until) == :dropped(drop) and @egress.dropped_command() == command
      oldest = @expected[drop.queue].remove(0)
      expect oldest.bytes == command and oldest.deadline == drop.deadline
    }

    was_free = @model.on_wire is none
    ended = @model.step()
    if was_free and @model.on_wire is some(started) and started.offset == 0 {
      @was_held_up[started.queue] = false
    }

    (sent, bytes) = ended else continue
    expect @egress.next(until) == :sent(sent) and @egress.packet() == bytes
    @expect_no_harm(sent, bytes)
  }

  expect @egress.next(until) is none
  expect @egress.report() == @model.report
}

// Counts the ticks of bulk traffic that a command waited for, since its gate last opened.
fn Trial.bulk_ticks_before(self, command: Transmission, offered_at: Int) -> Int {
  var from = Int(command.start)
  while from > offered_at and @model.is_open(command.queue, from - 1) { from -= 1 }
  @was_bulk[from..command.start].count(is_bulk => is_bulk)
}

// No command could have started during a bulk transmission, unless it had only just come.
fn Trial.expect_no_opening_taken(self, sent: Transmission) {
  for queue in @model.express {
    command = @expected[queue].first() else continue
    ticks = command.bytes.size + 24
    from = if command.offered_at <= sent.start { sent.start } else { command.offered_at + 143 }
    for tick in from..sent.end() {
      expect run_length(tick, ticks, t => @model.is_open(queue, t)) < ticks
    }
  }
}

// A frame is on the wire only while its own gate is open, unless a command has held it up.
fn Trial.expect_own_gate_open(edit self, sent: Transmission) {
  for tick in sent.start..sent.end() {
    expect @model.is_open(sent.queue, tick) or @was_held_up[sent.queue]
  }

  if @model.express.has(sent.queue) { @note_command_time(sent.start, sent.end()) }
}

fn Trial.note_command_time(edit self, from: Int, to: Int) {
  for tick in from..to {
    for queue in @model.open[tick % @model.open.size] { @was_held_up[queue] = true }
  }
}

// These hold whatever the model would have chosen.
fn Trial.expect_no_harm(edit self, sent: Transmission, bytes: [u8]) {
  expect bytes.size >= 8 + 64

  // It starts after the one before it and after its frame's arrival, and it has just ended.
  is_withdrawn = @withdrawn is not none
  oldest = @withdrawn.take() else copy @expected[sent.queue][0]
  expect sent.start >= @was_bulk.size and sent.start >= oldest.offered_at
  expect @egress.now == sent.start + bytes.size + 12
  expect sent.offset + sent.size + sent.left == oldest.bytes.size
  if oldest.deadline is some(deadline) { expect @egress.now <= deadline }

  is_express = @model.express.has(sent.queue)
  @was_bulk.grow_to(sent.start, false)
  @was_bulk.grow_to(@egress.now, not is_express)
  if is_express {
    expect @bulk_ticks_before(sent, oldest.offered_at) <= 143
  } else {
    @expect_no_opening_taken(sent)
  }

  @expect_own_gate_open(sent)
  for tick in sent.start..sent.start + bytes.size + 12 {
    expect is_express or not @model.is_protected(tick)
  }

  if not is_express {
    @partly_sent = if sent.left > 0 and not is_withdrawn { sent.queue } else { none }
  }

  arrival = @receiver.receive(bytes)
  if is_withdrawn { expect arrival is :partial }
  match arrival {
    :express(frame) => expect frame == @expected[sent.queue].remove(0).bytes
    :bulk => expect @receiver.bulk_frame() == @expected[sent.queue].remove(0).bytes
    :partial => expect sent.left >= 60
    :dropped(fault) => panic("{fault.meaning}")
  }
}

fn drop_count(report: Report) -> Int { report.queues.sum(line => line.dropped) }

// Runs until every frame has come out or been dropped. Something is sent or dropped in every two
// cycles, or the port is stuck.
pub fn Trial.drain(edit self) {
  while @withdrawn is not none { @run_for(1) }
  while @egress.has_frames() {
    before = @egress.report()
    @run_for(2 * @model.open.size + 524)
    after = @egress.report()
    expect after.useful() > before.useful() or drop_count(after) > drop_count(before)
  }

  expect @expected.all(frames => frames.is_empty())
  expect @receiver.discarded + Int(@receiver.is_stitching()) == @given_up
}
