// A plain port that steps through every tick, and looks ahead a tick at a time. It shares the
// package's types, but none of its code. trial.tests compares the real port with it.

import express { Drop, Report, Transmission }
import ../helpers { express_packet, piece_packet }

pub data Frame { bytes: List<u8>, offered_at: Int, deadline: Int?, sent: Int = 0, pieces: Int = 0 }

pub data Model {
  // The queues that are open at each tick of the cycle.
  open: List<List<Int>>,
  express: List<Int>,
  queues: List<List<Frame>> = List.filled(8, List<Frame>()),
  on_wire: Transmission? = none,

  // The frame that's on the wire, if it has been withdrawn.
  withdrawn: Frame? = none,
  bulk_frames: Int = 0,
  bulk_packets: Int = 0,
  report: Report = Report {},
}

pub fn Model.is_open(self, queue: Int, tick: Int) -> Bool { @open[tick % @open.size].has(queue) }

pub fn Model.is_protected(self, tick: Int) -> Bool {
  @open[tick % @open.size].all(queue => @express.has(queue))
}

// Counts how many ticks in a row pass a test, up to `most`.
pub fn run_length(start: Int, most: Int, passes: fn(Int) -> Bool) -> Int {
  var length = 0
  while length < most and passes(start + length) { length += 1 }
  length
}

fn Model.ready_express(self, tick: Int) -> Int? {
  for queue in reverse 0..8 {
    if @express.has(queue) and @queues[queue].first() is some(frame) {
      ticks = frame.bytes.size + 24
      if run_length(tick, ticks, t => @is_open(queue, t)) == ticks { return queue }
    }
  }

  none
}

fn Model.has_express_due(self, from: Int, to: Int) -> Bool {
  run_length(from, to - from, t => @ready_express(t) is none) < to - from
}

pub fn Model.first_end(self, queue: Int, size: Int, from: Int) -> Int {
  var end = from, open_for = 0
  while open_for < size + 24 {
    open_for = if @is_open(queue, end) { open_for + 1 } else { 0 }
    end += 1
  }

  end
}

// When the wire can first be free, if a bulk transmission is cut as soon as is legal.
pub fn Model.first_free(self) -> Int {
  now = @report.ticks
  sending = @on_wire else return now
  for size in 60..sending.size {
    is_legal = sending.start + 8 + size >= now and sending.size + sending.left - size >= 60
    if is_legal and not @express.has(sending.queue) { return sending.start + size + 24 }
  }

  sending.start + sending.size + 24
}

// Why a frame that would otherwise be accepted is refused for its deadline.
pub fn Model.deadline_refusal(self, queue: Int, size: Int, deadline: Int?) -> express.Refusal? {
  due = try deadline
  if not @express.has(queue) { return :bulk_deadline }
  if @first_end(queue, size, @first_free()) > due { :too_late } else { none }
}

// Makes this tick's drops, and returns each with its command. It looks at every silent tick.
pub fn Model.drop_stale(edit self) -> List<(Drop, List<u8>)> {
  now = @report.ticks
  var drops = List<(Drop, List<u8>)>()
  if @on_wire is not none { return drops }

  for queue in reverse 0..8 {
    while @queues[queue].first() is some(oldest) and oldest.deadline is some(deadline) {
      if @first_end(queue, oldest.bytes.size, now) <= deadline { break }
      drops.push((Drop { queue, tick: now, deadline }, @queues[queue].remove(0).bytes))
      @report.queues[queue].dropped += 1
    }
  }

  drops
}

// Returns the transmission on the wire as it will end, if the caller does nothing more.
fn Model.as_planned(self) -> Transmission? {
  if @on_wire is none { return none }
  var future = copy self
  loop {
    if future.step() is some((sent, _)) { return sent }
  }
}

pub fn Model.empty(edit self, queue: Int) -> Int {
  // A cut that's due for one of these frames is still made.
  @on_wire = @as_planned()

  var frames = replace(edit @queues[queue], [])
  if @withdrawn is none and @on_wire is some(sending) and sending.queue == queue {
    size = @first_free() - sending.start - 24
    left = sending.size + sending.left - size
    @on_wire = Transmission { ..sending, size, left }
    if left == 0 { @queues[queue].push(frames.remove(0)) } else { @withdrawn = frames[0] }
  } else if frames.any(frame => frame.sent > 0) {
    @bulk_frames += 1
  }

  @report.queues[queue].withdrawn += frames.size
  frames.size
}

fn Model.suspended(self) -> Int? {
  @queues.find_where(frames => frames.first() is some(frame) and frame.sent > 0)
}

// Whether a frame that has to be cut may start now, as far as the timetable goes.
pub fn Model.may_start_cut(self, queue: Int, size: Int, now: Int) -> Bool {
  cycle = @open.size
  present = run_length(now, cycle, t => @is_open(queue, t))
  if size < 120 or present < 84 or not @is_protected(now + present) { return false }

  turn = run_length(now, cycle, t => @is_open(queue, t) or @is_protected(t))
  if turn == cycle { return true }

  var holds = present - 24, tick = now + present
  while tick < now + turn {
    opening = run_length(tick, cycle, t => @is_open(queue, t))
    if opening >= 143 { holds += opening - 24 }
    tick += opening + 1
  }

  size <= holds
}

fn Model.pick(self, now: Int) -> Transmission? {
  if @ready_express(now) is some(queue) {
    return Transmission {
      queue,
      start: now,
      offset: 0,
      size: @queues[queue][0].bytes.size,
      left: 0,
    }
  }

  for queue in reverse 0..8 {
    if @express.has(queue) or (@suspended() is some(other) and other != queue) { continue }
    frame = @queues[queue].first() else continue
    unsent = frame.bytes.size - frame.sent
    room = run_length(now, unsent + 24, t => {
      if frame.sent > 0 { not @is_protected(t) } else { @is_open(queue, t) }
    })

    if frame.sent == 0 and room < unsent + 24 and not @may_start_cut(queue, unsent, now) {
      continue
    }

    for size in reverse 60..=room - 24 {
      if size == unsent or unsent - size >= 60 {
        // It's held back if even the shortest piece would be in a command's way.
        if @has_express_due(now, now + 24 + if unsent < 120 { unsent } else { 60 }) { break }
        return Transmission { queue, start: now, offset: frame.sent, size, left: unsent - size }
      }
    }
  }

  none
}

fn Model.count_silence(edit self, now: Int) {
  if @queues.all(frames => frames.is_empty()) {
    @report.idle += 1
    return
  }

  var any_open = @suspended() is not none and not @is_protected(now)
  for queue, frames in @queues {
    if not frames.is_empty() and @is_open(queue, now) { any_open = true }
  }

  if any_open { @report.guard += 1 } else { @report.gated += 1 }
}

// Each frame that's in a queue has waited one tick more.
fn Model.count_waits(edit self) {
  for queue, frames in @queues {
    for position, frame in frames {
      age = @report.ticks - frame.offered_at
      is_on_wire = position == 0 and @on_wire?.queue == queue and @withdrawn is none
      has_started = frame.sent > 0 or is_on_wire
      edit line = @report.queues[queue]
      line.worst_delay = max(line.worst_delay, age)
      if not has_started { line.worst_wait = max(line.worst_wait, age) }
    }
  }
}

// Runs one tick, and returns the transmission that ends with it and its packet.
pub fn Model.step(edit self) -> (Transmission, List<u8>)? {
  now = @report.ticks
  if @on_wire is none { @on_wire = @pick(now) }
  if @on_wire is none { @count_silence(now) }
  @report.ticks += 1
  @count_waits()

  var sending = try @on_wire
  gone = now - sending.start - 8
  left = sending.size + sending.left - gone
  can_cut = not @express.has(sending.queue) and 60 <= gone < sending.size and left >= 60

  // The last legal cut also has to serve a command that could start during the last 60 bytes.
  free_at = now + 4 + 12
  if can_cut and @has_express_due(free_at, free_at + if left == 60 { 60 } else { 1 }) {
    sending = Transmission { ..sending, size: gone, left }
  }

  @on_wire = sending
  if now + 1 < sending.start + 8 + sending.size + 4 + 12 { return none }
  @on_wire = none
  (sending, @finish(sending))
}

// Counts a transmission that has ended, and returns its packet.
fn Model.finish(edit self, sent: Transmission) -> List<u8> {
  is_withdrawn = @withdrawn is not none
  var frame = @withdrawn.take() else @queues[sent.queue].remove(0)
  is_express = @express.has(sent.queue)
  bytes = if is_express {
    express_packet(frame.bytes)
  } else {
    end = frame.sent + sent.size
    piece_packet(frame.bytes, frame.sent, end, @bulk_frames, frame.pieces, @bulk_packets)
  }

  frame.sent += sent.size
  frame.pieces += 1
  is_cut = frame.sent < frame.bytes.size
  if is_cut { @report.cuts += 1 } else { @count_sent(sent.queue, frame.deadline) }
  if not is_express { @bulk_packets += 1 }
  if is_cut and not is_withdrawn {
    @queues[sent.queue].insert(0, frame)
  } else if not is_express {
    @bulk_frames += 1
  }

  bytes
}

fn Model.count_sent(edit self, queue: Int, deadline: Int?) {
  edit line = @report.queues[queue]
  line.sent += 1
  if deadline is some(due) {
    margin = due - @report.ticks
    if line.least_margin is not some(least) or margin < least { line.least_margin = margin }
  }
}
