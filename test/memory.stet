// Fails if a port takes memory for queues that can never send.

import express { Limits, Port, Timetable, Window }
import unix { Process }

const mebibyte = 1 << 20

// Returns the most memory that this program has had, in MiB, once it has made such a port.
fn peak_with(windows: [Window]) -> Int {
  timetable = Timetable.new(windows, express: [7])
  var egress = Port.new(timetable, Limits { queue_bytes: 64 * mebibyte })
  :ok(_, _, peak) = Process.resource_usage() else panic("couldn't measure the memory")

  // The port is used after the measuring, so it can't be left out of the build.
  _ = egress.next(1)
  peak / mebibyte
}

fn main() -> u8 {
  peak = peak_with([Window { ticks: 1000, open: [0, 7] }, Window { ticks: 200, open: [7] }])
  Console.print("two queues of 64 MiB: {peak} MiB")
  if peak < 256 { 0 } else { 1 }
}
