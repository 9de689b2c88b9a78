// Fails if a transmission, a drop or an emptying takes much longer with a long timetable or long
// queues than with short ones. Each long case is thousands of times as long, so a walk over it
// can't hide in the noise.

import express { Limits, Port, Queue, Timetable, Window, last_tick }

// A longer cycle has a deeper index, which can double the time, and a busy machine can do so again.
const most_slowdown = 10

// The port always holds `depth` frames of `size` bytes in `queue`.
data Load { windows: List<Window>, queue: Queue, size: Size, depth: Size = 2 }

// Only the first of the queue's openings is `long`. The rest are `short`.
fn one_long_opening(
  count: Size,
  queue: Queue,
  long: Int,
  short: Int,
  between: [Queue],
) -> List<Window> {
  List.filled_by(count, i => {
    if i % 2 == 1 { return Window { ticks: 1000, open: between } }
    Window { ticks: if i == 0 { long } else { short }, open: [queue] }
  })
}

fn command_passes_up_openings(count: Size) -> Load {
  Load { windows: one_long_opening(count, 7, 300, 84, between: [0]), queue: 7, size: 200 }
}

fn picture_passes_up_openings(count: Size) -> Load {
  Load { windows: one_long_opening(count, 0, 300, 200, between: [1]), queue: 0, size: 200 }
}

fn pieces_pass_up_openings(count: Size) -> Load {
  Load { windows: one_long_opening(count, 0, 143, 83, between: [7]), queue: 0, size: 238 }
}

// The whole cycle is one turn, but for its last window. Only its first and last openings count.
fn turn_is_long(count: Size) -> Load {
  var windows = one_long_opening(count, 0, 143, 83, between: [7])
  windows[count - 2].ticks = 143
  windows[count - 1].open = [1]
  Load { windows, queue: 0, size: 238 }
}

// Each turn has two openings, in which a piece would fit. Only the first turn holds all of a frame.
fn picture_passes_up_turns(count: Size) -> Load {
  var windows = one_long_opening(count, 0, 300, 200, between: [7])
  for i in 3..count by 4 { windows[i].open = [1] }
  Load { windows, queue: 0, size: 400 }
}

fn gate_seldom_opens(count: Size) -> Load {
  windows =
    List.filled_by(count, i => Window { ticks: 84, open: if i == 0 { [7] } else { [i % 2] } })
  Load { windows, queue: 7, size: 60 }
}

fn queue_is_long(depth: Size) -> Load {
  Load { windows: one_long_opening(2, 0, 300, 300, between: [7]), queue: 0, size: 200, depth }
}

// Takes the best of many short rounds, since other programs can only slow a round down.
fn nanoseconds_each(load: Load) -> Int {
  timetable = Timetable.new(load.windows, express: [7])
  var egress = Port.new(timetable, Limits { queue_bytes: load.depth * load.size })
  frame = List.filled(load.size, u8(0))
  for _ in 0..load.depth { egress.offer(load.queue, frame) }

  var best = Int.max_value()
  for _ in 0..20 {
    started = Clock.monotonic()
    for _ in 0..250 {
      some(:sent(sent)) = egress.next(last_tick) else panic("there's always a frame to send")
      if sent.left == 0 { egress.offer(load.queue, frame) }
    }

    best = min(best, (Clock.monotonic() - started).micros() * 1000 / 250)
  }

  best
}

// The first command takes the only long opening of each cycle, so the `stale` ones behind it all
// miss their deadline together. Only it and seven drops are timed, so that work which is done once
// for all of them can't be spread thin.
fn nanoseconds_to_drop(stale: Size, window_count: Size) -> Int {
  timetable = Timetable.new(one_long_opening(window_count, 7, 85, 84, between: [0]), express: [7])
  command = List.filled(61, u8(0))
  var egress = Port.new(timetable, Limits { queue_bytes: (stale + 1) * command.size })

  var best = Int.max_value()
  for round in 1..=20 {
    for _ in 0..=stale { egress.offer(7, command, deadline: egress.now + 85) }

    // The clock counts whole microseconds, so this rounds up.
    started = Clock.monotonic()
    for _ in 0..8 { _ = egress.next(last_tick) }
    best = min(best, ((Clock.monotonic() - started).micros() + 1) * 1000 / 8)

    while egress.next(round * timetable.cycle) is not none {}
  }

  if egress.report().queues[7].dropped != 20 * stale { panic("every stale command is dropped") }
  best
}

// Every queue holds `depth` frames, and the first of queue 7's is on the wire. That one is
// withdrawn too, unless it's a command.
fn nanoseconds_to_empty(depth: Size, express_queues: [Queue]) -> Int {
  timetable =
    Timetable.new([Window { ticks: 1000, open: [0, 1, 2, 3, 4, 5, 6, 7] }], express_queues)
  frame = List.filled(120, u8(0))
  var egress = Port.new(timetable, Limits { queue_bytes: depth * frame.size })

  var best = Int.max_value()
  for _ in 0..20 {
    for i in 0..8 * depth { egress.offer(i % 8, frame) }
    _ = egress.next(egress.now + 1)

    var withdrawn = 0
    started = Clock.monotonic()
    for queue in 0..8 { withdrawn += egress.empty(queue) }
    best = min(best, ((Clock.monotonic() - started).micros() + 1) * 1000 / 8)

    if withdrawn != 8 * depth - Int(express_queues.has(7)) {
      panic("only a command on the wire stays")
    }

    _ = egress.next(last_tick)
  }

  best
}

fn keeps_pace(name: Str, load_of: fn(Size) -> Load) -> Bool {
  stays_fast(name, count => nanoseconds_each(load_of(count)))
}

fn stays_fast<E>(name: Str, nanoseconds_with: fn(Size) -> Int fails E) -> Bool {
  short = nanoseconds_with(8)
  long = nanoseconds_with(20_000)
  Console.print("{name}: {short} ns with 8, and {long} ns with 20,000")
  long <= most_slowdown * short
}

fn main() -> u8 {
  verdicts = [
    keeps_pace("windows that a command passes up", command_passes_up_openings),
    keeps_pace("windows that a picture passes up", picture_passes_up_openings),
    keeps_pace("windows that a cut picture passes up", pieces_pass_up_openings),
    keeps_pace("windows in a turn", turn_is_long),
    keeps_pace("windows in turns that a picture passes up", picture_passes_up_turns),
    keeps_pace("windows in which a gate is closed", gate_seldom_opens),
    keeps_pace("frames in a queue", queue_is_long),
    stays_fast("commands that go stale together", count => nanoseconds_to_drop(count, 8)),
    stays_fast(
      "windows that a stale command would pass up",
      count => nanoseconds_to_drop(8, count),
    ),
    stays_fast("frames withdrawn with a picture", count => nanoseconds_to_empty(count, [])),
    stays_fast("frames withdrawn behind a command", count => nanoseconds_to_empty(count, [6, 7])),
  ]

  if verdicts.has(false) { 1 } else { 0 }
}
