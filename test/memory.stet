// Fails if a port takes memory for queues that can never send.

import express { Limits, Port, Queue, Timetable, Window }
import unix { Process }

const mebibyte = 1 << 20

// Returns the most memory that this program has had, in MiB, once it has made such a port.
fn peak_with(windows: [Window]) -> Int {
  timetable = Timetable.new(windows, express: [7])
  var egress = Port.new(timetable, Limits { queue_bytes: 64 * mebibyte })
  :ok(_, _, peak) = Process.resource_usage() else panic("couldn't measure the memory")

  // The port is used after the measuring, so it can't be left out of the build.
  _ = egress.next(1)
  peak / mebibyte
}

// The first `count` queues can send. Of the rest, the odd ones are opened too briefly for any
// frame, and the even ones never.
fn windows_for(count: Size) -> List<Window> {
  queues: List<Queue> = [0, 1, 2, 3, 4, 5, 6, 7]
  [
    Window { ticks: 1000, open: queues[..count] },
    Window { ticks: 83, open: queues.filter(queue => queue % 2 == 1) },
  ]
}

// README.md gives about 1.5 times `queue_bytes` for each queue that can send.
fn fits(windows: [Window], sending: Size) -> Bool {
  peak = peak_with(windows)
  Console.print("{sending} queues of 64 MiB can send: {peak} MiB")
  peak < 50 + 100 * sending
}

// The peak never falls, so these go from the least memory to the most.
fn main() -> u8 {
  two_open = [Window { ticks: 1000, open: [0, 7] }, Window { ticks: 200, open: [7] }]
  for sending in 0..=8 {
    if not fits(windows_for(sending), sending) { return 1 }
    if sending == 2 and not fits(two_open, sending) { return 1 }
  }

  0
}
