// Times a port and a receiver together. The time for each transmission shouldn't depend on how long
// the timetable is, or on how many frames are queued.

import express { Limits, Port, Receiver, Timetable, Window, last_tick }

const transmissions = 2_000_000

// Protected windows alternate with bulk ones. Queue 6 is open in only one window of the cycle.
fn timetable_of(window_count: Size, bulk_ticks: Int) -> Timetable {
  windows = List.filled_by(window_count, i => {
    if i % 2 == 1 { return Window { ticks: bulk_ticks + i % 61, open: [0, 1] } }
    Window { ticks: 84, open: if i == 0 { [6, 7] } else { [7] } }
  })

  Timetable.new(windows, express: [6, 7])
}

// Only the first of queue 0's openings is long enough for a 200-byte frame.
fn one_long_opening(window_count: Size) -> Timetable {
  windows = List.filled_by(window_count, i => {
    if i % 2 == 1 { return Window { ticks: 1000, open: [1] } }
    Window { ticks: if i == 0 { 300 } else { 84 }, open: [0] }
  })

  Timetable.new(windows, express: [0])
}

// Keeps `depth` frames in each of the queues, by replacing each frame as it comes out.
fn time(
  name: Str,
  take timetable: Timetable,
  queues: [express.Queue],
  depth: Size,
  bulk_size: Size,
) {
  var egress = Port.new(timetable, Limits { queue_bytes: depth * bulk_size })
  var receiver = Receiver.new(), frames = 0
  bytes = List.filled_by(bulk_size, i => u8.wrap(i))
  sizes = List.filled_by(8, queue => if queue >= 6 { 60 } else { bulk_size })
  for queue in queues {
    for _ in 0..depth { egress.offer(queue, bytes[..sizes[queue]]) }
  }

  started = Clock.monotonic()
  for _ in 0..transmissions {
    some(:sent(sent)) = egress.next(last_tick) else panic("there's always a frame to send")
    if receiver.receive(egress.packet()) is :express(_) | :bulk {
      frames += 1
      egress.offer(sent.queue, bytes[..sizes[sent.queue]])
    }
  }

  nanoseconds = (Clock.monotonic() - started).micros() * 1000 / transmissions
  Console.print("{name.pad_end(44)} {nanoseconds} ns each, {frames.with_commas()} frames")
}

fn main() {
  for windows in [2, 1000, 1_000_000] {
    time(
      "short frames, {windows.with_commas()} windows",
      timetable_of(windows, 200),
      [0, 1, 7],
      16,
      60,
    )
    time("one rare gate, {windows.with_commas()} windows", timetable_of(windows, 200), [6], 16, 60)
    time(
      "one long opening, {windows.with_commas()} windows",
      one_long_opening(windows),
      [0],
      16,
      200,
    )
  }

  time("short frames, 1,000,000 in each queue", timetable_of(2, 200), [0, 1, 7], 1_000_000, 60)
  time("1,518-byte frames, cut often", timetable_of(2, 700), [0, 1, 7], 16, 1518)
  time("1,518-byte frames, seldom cut", timetable_of(2, 100_000), [0, 1, 7], 16, 1518)
}
