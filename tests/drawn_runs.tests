// Draws timetables and traffic, and puts each run through the checks in trial.tests.

import express { Window }
import random
import ../helpers { frame_of }
import ./trial { Trial }

// Lengths and sizes gather around the limits, where one tick decides what happens.
const edge_lengths = [1, 2, 16, 83, 84, 85, 142, 143, 144, 168]
const edge_sizes = [60, 61, 119, 120, 121, 179, 180]

fn edge_or_any(edit rng: random.Rng, edges: [Int], most: Int) -> Int {
  if rng.chance(0.5) { edges[rng.below(edges.size)] } else { rng.between(edges[0], most) }
}

fn some_of(edit rng: random.Rng, queues: [Int], chance: F64) -> List<express.Queue> {
  var chosen = List<express.Queue>()
  for queue in queues {
    if rng.chance(chance) { chosen.push(queue) }
  }

  chosen
}

// Draws a few windows, each of which opens most of these queues.
fn any_windows(edit rng: random.Rng, queues: [Int]) -> List<Window> {
  var windows = List<Window>()
  for _ in 0..rng.between(1, 6) {
    ticks = edge_or_any(edit rng, edge_lengths, 500)
    windows.push(Window { ticks, open: some_of(edit rng, queues, 0.65) })
  }

  windows
}

test "the port agrees with a plain one, and every frame that it accepts comes out" (seed: u64) {
  set_time_limit(120s)
  var rng = random.new(seed)
  queues = rng.sample([0, 1, 2, 3, 4, 5, 6, 7], 4)
  express_queues = some_of(edit rng, queues, 0.45)
  windows = any_windows(edit rng, queues)
  var trial = Trial.new(windows, express_queues)
  for number in 0..30 {
    size = edge_or_any(edit rng, edge_sizes, 500)
    trial.offer(queues[rng.below(4)], frame_of(size, seed: number))
    trial.run_for(edge_or_any(edit rng, [0, 1, 8, 68, 84], 400))
  }

  trial.drain()
}

test "it also agrees where most openings are too short, and are skipped" (seed: u64) {
  set_time_limit(120s)
  var rng = random.new(seed), windows = List<Window>()
  for _ in 0..rng.between(8, 140) {
    ticks = if rng.chance(0.1) {
      edge_or_any(edit rng, [84, 85, 143, 144], 250)
    } else {
      rng.between(1, 12)
    }

    windows.push(Window { ticks, open: some_of(edit rng, [0, 1, 6, 7], 0.55) })
  }

  var trial = Trial.new(windows, express_queues: [6, 7])
  for number in 0..8 {
    size = edge_or_any(edit rng, edge_sizes, 250)
    trial.offer([0, 1, 6, 7][rng.below(4)], frame_of(size, seed: number))
    trial.run_for(rng.below(1500))
  }

  trial.drain()
}

test "it also agrees where cameras take turns, and protected windows break those up" (seed: u64) {
  set_time_limit(120s)
  var rng = random.new(seed), windows = List<Window>()
  for turn in 0..rng.between(2, 4) {
    for _ in 0..rng.between(1, 5) {
      ticks = edge_or_any(edit rng, edge_lengths, 300)
      windows.push(Window { ticks, open: some_of(edit rng, [0, 1, 7], 0.1) + [turn % 2] })
      if rng.chance(0.7) {
        windows.push(Window { ticks: rng.between(1, 120), open: [7] })
      }
    }
  }

  var trial = Trial.new(windows, express_queues: [7])
  for number in 0..16 {
    queue = [0, 0, 1, 1, 7][rng.below(5)]
    size = if queue == 7 { 60 } else { edge_or_any(edit rng, edge_sizes, 500) }
    trial.offer(queue, frame_of(size, seed: number))
    trial.run_for(rng.below(600))
  }

  trial.drain()
}

// Most deadlines are within a tick of the command's first end, or of one command's time after it.
fn Trial.any_deadline(self, edit rng: random.Rng, queue: Int, size: Int) -> Int? {
  if rng.chance(if @model.express.has(queue) { 0.2 } else { 0.95 }) { return none }
  if not @egress.timetable.can_carry(queue, size) or not @model.express.has(queue) {
    return @egress.now + rng.below(2000)
  }

  first_end = @model.first_end(queue, size, @model.first_free())
  first_end + edge_or_any(edit rng, [-1, 0, 0, 1, 83, 84, 85], 2 * @model.open.size)
}

test "it also agrees where commands have deadlines, and each is sent in time or dropped" (
  seed: u64,
) {
  set_time_limit(120s)
  var rng = random.new(seed)
  windows = any_windows(edit rng, [0, 1, 6, 7])
  var trial = Trial.new(windows, express_queues: [6, 7])
  for number in 0..40 {
    queue = [0, 1, 6, 6, 7, 7][rng.below(6)]
    size = edge_or_any(edit rng, edge_sizes, if queue < 6 { 500 } else { 130 })
    trial.offer(queue, frame_of(size, seed: number), trial.any_deadline(edit rng, queue, size))
    trial.run_for(edge_or_any(edit rng, [0, 0, 1, 8, 68, 84], 300))
  }

  trial.drain()
}

test "it also agrees where queues are emptied, and just the other frames come out" (seed: u64) {
  set_time_limit(120s)
  var rng = random.new(seed)
  windows = any_windows(edit rng, [0, 1, 6, 7])
  var trial = Trial.new(windows, express_queues: [6, 7])
  for number in 0..80 {
    queue = [0, 1, 6, 7][rng.below(4)]
    if rng.chance(0.3) {
      trial.empty(if rng.chance(0.4) { trial.model.on_wire?.queue else queue } else { queue })
    } else {
      size = edge_or_any(edit rng, edge_sizes, if queue < 6 { 500 } else { 130 })
      trial.offer(queue, frame_of(size, seed: number), trial.any_deadline(edit rng, queue, size))
    }

    trial.run_for(edge_or_any(edit rng, [0, 0, 1, 8, 68, 69, 84], 200))
  }

  trial.drain()
}
