// Fails if a port takes memory for queues that can never send.

import express { Limits, Port, Queue, Timetable, Window }
import unix { Process }

const mebibyte = 1 << 20
const queue_bytes = 64 * mebibyte
const queues: List<Queue> = [0, 1, 2, 3, 4, 5, 6, 7]

// Returns the most memory that this program has had, in MiB, once it has filled such a port.
fn peak_with(windows: [Window], sending: [Queue]) -> Int {
  timetable = Timetable.new(windows, express: [7])
  var egress = Port.new(timetable, Limits { queue_bytes })

  // The system may not count memory until it's used.
  frame = List.filled(512, u8(1))
  for queue in sending {
    for _ in 0..queue_bytes / frame.size { egress.offer(queue, frame) }
  }

  :ok(_, _, peak) = Process.resource_usage() else panic("couldn't measure the memory")
  peak / mebibyte
}

// The first `count` queues can send. Of the rest, the odd ones are opened too briefly for any
// frame, and the even ones never.
fn windows_for(count: Size) -> List<Window> {
  [
    Window { ticks: 1000, open: queues[..count] },
    Window { ticks: 83, open: queues.filter(queue => queue % 2 == 1) },
  ]
}

// README.md gives about 1.4 times `queue_bytes` for each queue that can send.
fn fits(windows: [Window], sending: [Queue]) -> Bool {
  peak = peak_with(windows, sending)
  Console.print("{sending.size} queues of 64 MiB can send: {peak} MiB")
  peak < 50 + 100 * sending.size
}

// The peak never falls, so these go from the least memory to the most.
fn main() -> u8 {
  two_open = [Window { ticks: 1000, open: [0, 7] }, Window { ticks: 200, open: [7] }]
  for count in 0..=8 {
    if not fits(windows_for(count), queues[..count]) { return 1 }
    if count == 2 and not fits(two_open, [0, 7]) { return 1 }
  }

  0
}
