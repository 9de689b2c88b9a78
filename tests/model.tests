// Compares the port with a plain one that steps through every tick, and looks ahead a tick at a
// time. The plain one uses none of the package's code.

import express {
  Drop, Limits, Port, QueueReport, Receiver, Report, Timetable, Transmission, Window,
}
import random
import ../helpers { express_packet, frame_of, piece_packet }

data Frame { bytes: List<u8>, offered_at: Int, deadline: Int?, sent: Int = 0, pieces: Int = 0 }

type Model {
  // The queues that are open at each tick of the cycle.
  open: List<List<Int>>,
  express: List<Int>,
  queues: List<List<Frame>> = List.filled(8, List<Frame>()),
  on_wire: Transmission? = none,

  // The frame that's on the wire, if it has been withdrawn.
  withdrawn: Frame? = none,
  bulk_frames: Int = 0,
  bulk_packets: Int = 0,
  report: Report = Report {},
}

fn Model.is_open(self, queue: Int, tick: Int) -> Bool { @open[tick % @open.size].has(queue) }

fn Model.is_protected(self, tick: Int) -> Bool {
  @open[tick % @open.size].all(queue => @express.has(queue))
}

// Counts how many ticks in a row pass a test, up to `most`.
fn run_length(start: Int, most: Int, passes: fn(Int) -> Bool) -> Int {
  var length = 0
  while length < most and passes(start + length) { length += 1 }
  length
}

fn Model.ready_express(self, tick: Int) -> Int? {
  for queue in reverse 0..8 {
    if @express.has(queue) and @queues[queue].first() is some(frame) {
      ticks = frame.bytes.size + 24
      if run_length(tick, ticks, t => @is_open(queue, t)) == ticks { return queue }
    }
  }

  none
}

fn Model.has_express_due(self, from: Int, to: Int) -> Bool {
  run_length(from, to - from, t => @ready_express(t) is none) < to - from
}

fn Model.first_end(self, queue: Int, size: Int, from: Int) -> Int {
  var end = from, open_for = 0
  while open_for < size + 24 {
    open_for = if @is_open(queue, end) { open_for + 1 } else { 0 }
    end += 1
  }

  end
}

// When the wire can first be free, if a bulk transmission is cut as soon as is legal.
fn Model.first_free(self) -> Int {
  now = @report.ticks
  sending = @on_wire else return now
  for size in 60..sending.size {
    is_legal = sending.start + 8 + size >= now and sending.size + sending.left - size >= 60
    if is_legal and not @express.has(sending.queue) { return sending.start + size + 24 }
  }

  sending.start + sending.size + 24
}

// Why a frame that would otherwise be accepted is refused for its deadline.
fn Model.deadline_refusal(self, queue: Int, size: Int, deadline: Int?) -> express.Refusal? {
  due = try deadline
  if not @express.has(queue) { return :bulk_deadline }
  if @first_end(queue, size, @first_free()) > due { :too_late } else { none }
}

// Makes this tick's drops, and returns each with its command. It looks at every silent tick.
fn Model.drop_stale(edit self) -> List<(Drop, List<u8>)> {
  now = @report.ticks
  var drops = List<(Drop, List<u8>)>()
  if @on_wire is not none { return drops }

  for queue in reverse 0..8 {
    while @queues[queue].first() is some(oldest) and oldest.deadline is some(deadline) {
      if @first_end(queue, oldest.bytes.size, now) <= deadline { break }
      drops.push((Drop { queue, tick: now, deadline }, @queues[queue].remove(0).bytes))
      @report.queues[queue].dropped += 1
    }
  }

  drops
}

// Returns the transmission on the wire as it will end, if the caller does nothing more.
fn Model.as_planned(self) -> Transmission? {
  if @on_wire is none { return none }
  var future = copy self
  loop {
    if future.step() is some((sent, _)) { return sent }
  }
}

fn Model.empty(edit self, queue: Int) -> Int {
  // A cut that's due for one of these frames is still made.
  @on_wire = @as_planned()

  var frames = replace(edit @queues[queue], [])
  if @withdrawn is none and @on_wire is some(sending) and sending.queue == queue {
    size = @first_free() - sending.start - 24
    left = sending.size + sending.left - size
    @on_wire = Transmission { ..sending, size, left }
    if left == 0 { @queues[queue].push(frames.remove(0)) } else { @withdrawn = frames[0] }
  } else if frames.any(frame => frame.sent > 0) {
    @bulk_frames += 1
  }

  @report.queues[queue].withdrawn += frames.size
  frames.size
}

fn Model.suspended(self) -> Int? {
  @queues.find_where(frames => frames.first() is some(frame) and frame.sent > 0)
}

// Whether a frame that has to be cut may start now, as far as the timetable goes.
fn Model.may_start_cut(self, queue: Int, size: Int, now: Int) -> Bool {
  cycle = @open.size
  present = run_length(now, cycle, t => @is_open(queue, t))
  if size < 120 or present < 84 or not @is_protected(now + present) { return false }

  turn = run_length(now, cycle, t => @is_open(queue, t) or @is_protected(t))
  if turn == cycle { return true }

  var holds = present - 24, tick = now + present
  while tick < now + turn {
    opening = run_length(tick, cycle, t => @is_open(queue, t))
    if opening >= 143 { holds += opening - 24 }
    tick += opening + 1
  }

  size <= holds
}

fn Model.pick(self, now: Int) -> Transmission? {
  if @ready_express(now) is some(queue) {
    return Transmission {
      queue,
      start: now,
      offset: 0,
      size: @queues[queue][0].bytes.size,
      left: 0,
    }
  }

  for queue in reverse 0..8 {
    if @express.has(queue) or (@suspended() is some(other) and other != queue) { continue }
    frame = @queues[queue].first() else continue
    unsent = frame.bytes.size - frame.sent
    room = run_length(now, unsent + 24, t => {
      if frame.sent > 0 { not @is_protected(t) } else { @is_open(queue, t) }
    })

    if frame.sent == 0 and room < unsent + 24 and not @may_start_cut(queue, unsent, now) {
      continue
    }

    for size in reverse 60..=room - 24 {
      if size == unsent or unsent - size >= 60 {
        // It's held back if even the shortest piece would be in a command's way.
        if @has_express_due(now, now + 24 + if unsent < 120 { unsent } else { 60 }) { break }
        return Transmission { queue, start: now, offset: frame.sent, size, left: unsent - size }
      }
    }
  }

  none
}

fn Model.count_silence(edit self, now: Int) {
  if @queues.all(frames => frames.is_empty()) {
    @report.idle += 1
    return
  }

  var any_open = @suspended() is not none and not @is_protected(now)
  for queue, frames in @queues {
    if not frames.is_empty() and @is_open(queue, now) { any_open = true }
  }

  if any_open { @report.guard += 1 } else { @report.gated += 1 }
}

// Each frame that's in a queue has waited one tick more.
fn Model.count_waits(edit self) {
  for queue, frames in @queues {
    for position, frame in frames {
      age = @report.ticks - frame.offered_at
      is_on_wire = position == 0 and @on_wire?.queue == queue and @withdrawn is none
      has_started = frame.sent > 0 or is_on_wire
      edit line = @report.queues[queue]
      line.worst_delay = max(line.worst_delay, age)
      if not has_started { line.worst_wait = max(line.worst_wait, age) }
    }
  }
}

// Runs one tick, and returns the transmission that ends with it and its packet.
fn Model.step(edit self) -> (Transmission, List<u8>)? {
  now = @report.ticks
  if @on_wire is none { @on_wire = @pick(now) }
  if @on_wire is none { @count_silence(now) }
  @report.ticks += 1
  @count_waits()

  var sending = try @on_wire
  gone = now - sending.start - 8
  left = sending.size + sending.left - gone
  can_cut = not @express.has(sending.queue) and 60 <= gone < sending.size and left >= 60

  // The last legal cut also has to serve a command that could start during the last 60 bytes.
  free_at = now + 4 + 12
  if can_cut and @has_express_due(free_at, free_at + if left == 60 { 60 } else { 1 }) {
    sending = Transmission { ..sending, size: gone, left }
  }

  @on_wire = sending
  if now + 1 < sending.start + 8 + sending.size + 4 + 12 { return none }
  @on_wire = none
  (sending, @finish(sending))
}

// Counts a transmission that has ended, and returns its packet.
fn Model.finish(edit self, sent: Transmission) -> List<u8> {
  is_withdrawn = @withdrawn is not none
  var frame = @withdrawn.take() else @queues[sent.queue].remove(0)
  is_express = @express.has(sent.queue)
  bytes = if is_express {
    express_packet(frame.bytes)
  } else {
    end = frame.sent + sent.size
    piece_packet(frame.bytes, frame.sent, end, @bulk_frames, frame.pieces, @bulk_packets)
  }

  frame.sent += sent.size
  frame.pieces += 1
  is_cut = frame.sent < frame.bytes.size
  if is_cut { @report.cuts += 1 } else { @count_sent(sent.queue, frame.deadline) }
  if not is_express { @bulk_packets += 1 }
  if is_cut and not is_withdrawn {
    @queues[sent.queue].insert(0, frame)
  } else if not is_express {
    @bulk_frames += 1
  }

  bytes
}

fn Model.count_sent(edit self, queue: Int, deadline: Int?) {
  edit line = @report.queues[queue]
  line.sent += 1
  if deadline is some(due) {
    margin = due - @report.ticks
    if line.least_margin is not some(least) or margin < least { line.least_margin = margin }
  }
}

// Lengths and sizes gather around the limits, where one tick decides what happens.
const edge_lengths = [1, 2, 16, 83, 84, 85, 142, 143, 144, 168]
const edge_sizes = [60, 61, 119, 120, 121, 179, 180]

fn edge_or_any(edit rng: random.Rng, edges: [Int], most: Int) -> Int {
  if rng.chance(0.5) { edges[rng.below(edges.size)] } else { rng.between(edges[0], most) }
}

fn some_of(edit rng: random.Rng, queues: [Int], chance: F64) -> List<express.Queue> {
  var chosen = List<express.Queue>()
  for queue in queues {
    if rng.chance(chance) { chosen.push(queue) }
  }

  chosen
}

// Draws a few windows, each of which opens most of these queues.
fn any_windows(edit rng: random.Rng, queues: [Int]) -> List<Window> {
  var windows = List<Window>()
  for _ in 0..rng.between(1, 6) {
    ticks = edge_or_any(edit rng, edge_lengths, 500)
    windows.push(Window { ticks, open: some_of(edit rng, queues, 0.65) })
  }

  windows
}

// A port and a model with the same timetable, and the frames that have yet to come out of each
// queue.
type Trial {
  egress: Port,
  model: Model,
  receiver: Receiver = Receiver.new(),
  expected: List<List<Frame>> = List.filled(8, List<Frame>()),

  // The frame that's on the wire, if it has been withdrawn.
  withdrawn: Frame? = none,

  // The queue of the picture that's partly sent, and how many such pictures have been withdrawn.
  partly_sent: Int? = none,
  given_up: Int = 0,

  // For each tick up to the end of the last transmission, whether bulk traffic had the wire.
  was_bulk: List<Bool> = [],

  // For each queue, whether a command has had any of its gate's time since its latest frame began.
  was_held_up: [Bool; 8] = [false; 8],
}

fn Trial.new(windows: [Window], express_queues: [express.Queue]) -> Trial {
  var open = List<List<Int>>()
  for window in windows {
    open.grow_by(window.ticks, window.open.map(queue => Int(queue)))
  }

  Trial {
    egress: Port.new(Timetable.new(windows, express_queues), Limits { queue_bytes: 1000 }),
    model: Model { open, express: express_queues.map(queue => Int(queue)) },
  }
}

fn Trial.offer(edit self, queue: Int, frame: [u8], deadline: Int? = none) {
  is_full = @model.queues[queue].sum(queued => queued.bytes.size) + frame.size > 1000
  @egress.offer(queue, frame, deadline) catch reason {
    if reason == :never_fits {
      @expect_never_fits(queue, frame.size)
    } else if is_full {
      expect reason == :queue_full
    } else {
      expect reason == @model.deadline_refusal(queue, frame.size, deadline)
    }

    @model.report.queues[queue].refused += 1
    return
  }

  expect not is_full and @model.deadline_refusal(queue, frame.size, deadline) is none
  @model.queues[queue].push(Frame { bytes: frame, offered_at: @egress.now, deadline })
  @expected[queue].push(Frame { bytes: frame, offered_at: @egress.now, deadline })
}

// The frames that the port counts are the newest, and from now on they mustn't come out.
fn Trial.empty(edit self, queue: Int) {
  count = @egress.empty(queue)
  expect count == @model.empty(queue) and @egress.report() == @model.report

  kept = @expected[queue].size - count
  is_on_wire = @model.on_wire?.queue == queue and @withdrawn is none
  expect kept <= Int(is_on_wire)
  if kept == 0 and (is_on_wire or @partly_sent == queue) {
    if is_on_wire { @withdrawn = @expected[queue][0] }
    @partly_sent = none
    @given_up += 1
  }

  // A picture may already have made way for the oldest command, as if that were to be sent.
  if kept == 0 and count > 0 and @model.express.has(queue) {
    size = @expected[queue][0].bytes.size
    end = @model.first_end(queue, size, @model.first_free())
    @note_command_time(end - size - 24, end)
  }

  @expected[queue].truncate(kept)
}

// It never fits whole. Nor can it start and be cut, unless its rest could be stuck for good.
fn Trial.expect_never_fits(self, queue: Int, size: Int) {
  var open_for = 0, unprotected_for = 0, can_start = false, can_finish = false
  for tick in 0..@model.open.size + size + 24 {
    open_for = if @model.is_open(queue, tick) { open_for + 1 } else { 0 }
    unprotected_for = if @model.is_protected(tick) { 0 } else { unprotected_for + 1 }
    expect open_for < size + 24
    if open_for == 1 and @model.may_start_cut(queue, size, tick) { can_start = true }
    if unprotected_for >= min(size - 60, 119) + 24 { can_finish = true }
  }

  expect @model.express.has(queue) or not (can_start and can_finish)
}

fn Trial.run_for(edit self, ticks: Int) {
  until = @egress.now + ticks
  for _ in 0..ticks {
    for (drop, command) in @model.drop_stale() {
      expect @egress.next(until) == :dropped(drop) and @egress.dropped_command() == command
      oldest = @expected[drop.queue].remove(0)
      expect oldest.bytes == command and oldest.deadline == drop.deadline
    }

    was_free = @model.on_wire is none
    ended = @model.step()
    if was_free and @model.on_wire is some(started) and started.offset == 0 {
      @was_held_up[started.queue] = false
    }

    (sent, bytes) = ended else continue
    expect @egress.next(until) == :sent(sent) and @egress.packet() == bytes
    @expect_no_harm(sent, bytes)
  }

  expect @egress.next(until) is none
  expect @egress.report() == @model.report
}

// Counts the ticks of bulk traffic that a command waited for, since its gate last opened.
fn Trial.bulk_ticks_before(self, command: Transmission, offered_at: Int) -> Int {
  var from = Int(command.start)
  while from > offered_at and @model.is_open(command.queue, from - 1) { from -= 1 }
  @was_bulk[from..command.start].count(is_bulk => is_bulk)
}

// No command could have started during a bulk transmission, unless it had only just come.
fn Trial.expect_no_opening_taken(self, sent: Transmission) {
  for queue in @model.express {
    command = @expected[queue].first() else continue
    ticks = command.bytes.size + 24
    from = if command.offered_at <= sent.start { sent.start } else { command.offered_at + 143 }
    for tick in from..sent.end() {
      expect run_length(tick, ticks, t => @model.is_open(queue, t)) < ticks
    }
  }
}

// A frame is on the wire only while its own gate is open, unless a command has held it up.
fn Trial.expect_own_gate_open(edit self, sent: Transmission) {
  for tick in sent.start..sent.end() {
    expect @model.is_open(sent.queue, tick) or @was_held_up[sent.queue]
  }

  if @model.express.has(sent.queue) { @note_command_time(sent.start, sent.end()) }
}

fn Trial.note_command_time(edit self, from: Int, to: Int) {
  for tick in from..to {
    for queue in @model.open[tick % @model.open.size] { @was_held_up[queue] = true }
  }
}

// These hold whatever the model would have chosen.
fn Trial.expect_no_harm(edit self, sent: Transmission, bytes: [u8]) {
  expect bytes.size >= 8 + 64

  // It starts after the one before it and after its frame's arrival, and it has just ended.
  is_withdrawn = @withdrawn is not none
  oldest = @withdrawn.take() else copy @expected[sent.queue][0]
  expect sent.start >= @was_bulk.size and sent.start >= oldest.offered_at
  expect @egress.now == sent.start + bytes.size + 12
  expect sent.offset + sent.size + sent.left == oldest.bytes.size
  if oldest.deadline is some(deadline) { expect @egress.now <= deadline }

  is_express = @model.express.has(sent.queue)
  @was_bulk.grow_to(sent.start, false)
  @was_bulk.grow_to(@egress.now, not is_express)
  if is_express {
    expect @bulk_ticks_before(sent, oldest.offered_at) <= 143
  } else {
    @expect_no_opening_taken(sent)
  }

  @expect_own_gate_open(sent)
  for tick in sent.start..sent.start + bytes.size + 12 {
    expect is_express or not @model.is_protected(tick)
  }

  if not is_express {
    @partly_sent = if sent.left > 0 and not is_withdrawn { sent.queue } else { none }
  }

  arrival = @receiver.receive(bytes)
  if is_withdrawn { expect arrival is :partial }
  match arrival {
    :express(frame) => expect frame == @expected[sent.queue].remove(0).bytes
    :bulk => expect @receiver.bulk_frame() == @expected[sent.queue].remove(0).bytes
    :partial => expect sent.left >= 60
    :dropped(fault) => panic("{fault.meaning}")
  }
}

fn drop_count(report: Report) -> Int { report.queues.sum(line => line.dropped) }

// Runs until every frame has come out or been dropped. Something is sent or dropped in every two
// cycles, or the port is stuck.
fn Trial.drain(edit self) {
  while @withdrawn is not none { @run_for(1) }
  while @egress.has_frames() {
    before = @egress.report()
    @run_for(2 * @model.open.size + 524)
    after = @egress.report()
    expect after.useful() > before.useful() or drop_count(after) > drop_count(before)
  }

  expect @expected.all(frames => frames.is_empty())
  expect @receiver.discarded + Int(@receiver.is_stitching()) == @given_up
}

test "the port agrees with a plain one, and every frame that it accepts comes out" (seed: u64) {
  set_time_limit(120s)
  var rng = random.new(seed)
  queues = rng.sample([0, 1, 2, 3, 4, 5, 6, 7], 4)
  express_queues = some_of(edit rng, queues, 0.45)
  windows = any_windows(edit rng, queues)
  var trial = Trial.new(windows, express_queues)
  for number in 0..30 {
    size = edge_or_any(edit rng, edge_sizes, 500)
    trial.offer(queues[rng.below(4)], frame_of(size, seed: number))
    trial.run_for(edge_or_any(edit rng, [0, 1, 8, 68, 84], 400))
  }

  trial.drain()
}

test "it also agrees where most openings are too short, and are skipped" (seed: u64) {
  set_time_limit(120s)
  var rng = random.new(seed), windows = List<Window>()
  for _ in 0..rng.between(8, 140) {
    ticks = if rng.chance(0.1) {
      edge_or_any(edit rng, [84, 85, 143, 144], 250)
    } else {
      rng.between(1, 12)
    }

    windows.push(Window { ticks, open: some_of(edit rng, [0, 1, 6, 7], 0.55) })
  }

  var trial = Trial.new(windows, express_queues: [6, 7])
  for number in 0..8 {
    size = edge_or_any(edit rng, edge_sizes, 250)
    trial.offer([0, 1, 6, 7][rng.below(4)], frame_of(size, seed: number))
    trial.run_for(rng.below(1500))
  }

  trial.drain()
}

test "it also agrees where cameras take turns, and protected windows break those up" (seed: u64) {
  set_time_limit(120s)
  var rng = random.new(seed), windows = List<Window>()
  for turn in 0..rng.between(2, 4) {
    for _ in 0..rng.between(1, 5) {
      ticks = edge_or_any(edit rng, edge_lengths, 300)
      windows.push(Window { ticks, open: some_of(edit rng, [0, 1, 7], 0.1) + [turn % 2] })
      if rng.chance(0.7) {
        windows.push(Window { ticks: rng.between(1, 120), open: [7] })
      }
    }
  }

  var trial = Trial.new(windows, express_queues: [7])
  for number in 0..16 {
    queue = [0, 0, 1, 1, 7][rng.below(5)]
    size = if queue == 7 { 60 } else { edge_or_any(edit rng, edge_sizes, 500) }
    trial.offer(queue, frame_of(size, seed: number))
    trial.run_for(rng.below(600))
  }

  trial.drain()
}

// Most deadlines are within a tick of the command's first end, or of one command's time after it.
fn Trial.any_deadline(self, edit rng: random.Rng, queue: Int, size: Int) -> Int? {
  if rng.chance(if @model.express.has(queue) { 0.2 } else { 0.95 }) { return none }
  if not @egress.timetable.can_carry(queue, size) or not @model.express.has(queue) {
    return @egress.now + rng.below(2000)
  }

  first_end = @model.first_end(queue, size, @model.first_free())
  first_end + edge_or_any(edit rng, [-1, 0, 0, 1, 83, 84, 85], 2 * @model.open.size)
}

test "it also agrees where commands have deadlines, and each is sent in time or dropped" (
  seed: u64,
) {
  set_time_limit(120s)
  var rng = random.new(seed)
  windows = any_windows(edit rng, [0, 1, 6, 7])
  var trial = Trial.new(windows, express_queues: [6, 7])
  for number in 0..40 {
    queue = [0, 1, 6, 6, 7, 7][rng.below(6)]
    size = edge_or_any(edit rng, edge_sizes, if queue < 6 { 500 } else { 130 })
    trial.offer(queue, frame_of(size, seed: number), trial.any_deadline(edit rng, queue, size))
    trial.run_for(edge_or_any(edit rng, [0, 0, 1, 8, 68, 84], 300))
  }

  trial.drain()
}

test "it also agrees where queues are emptied, and just the other frames come out" (seed: u64) {
  set_time_limit(120s)
  var rng = random.new(seed)
  windows = any_windows(edit rng, [0, 1, 6, 7])
  var trial = Trial.new(windows, express_queues: [6, 7])
  for number in 0..80 {
    queue = [0, 1, 6, 7][rng.below(4)]
    if rng.chance(0.3) {
      trial.empty(if rng.chance(0.4) { trial.model.on_wire?.queue else queue } else { queue })
    } else {
      size = edge_or_any(edit rng, edge_sizes, if queue < 6 { 500 } else { 130 })
      trial.offer(queue, frame_of(size, seed: number), trial.any_deadline(edit rng, queue, size))
    }

    trial.run_for(edge_or_any(edit rng, [0, 0, 1, 8, 68, 69, 84], 200))
  }

  trial.drain()
}
