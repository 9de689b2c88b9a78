// What a port has done since tick 0. All times are in ticks.

import ./cuts { overhead }
import ./timetable { queue_count }

// The worst times count the frames that are still queued, so a starved queue can't look healthy.
pub data QueueReport {
  sent: Size = 0,
  refused: Size = 0,
  dropped: Size = 0,
  withdrawn: Size = 0,

  // The longest that a frame has waited, from being offered until its first transmission starts or
  // it's dropped or withdrawn.
  worst_wait: Int = 0,

  // The same, but until its last transmission ends or it's dropped or withdrawn.
  worst_delay: Int = 0,

  // The fewest ticks that a command had to spare, among those that were sent with a deadline.
  least_margin: Int? = none,
}

internal fn QueueReport.count_sent(edit self, end: Int, deadline: Int?) {
  @sent += 1
  if deadline is some(due) {
    @least_margin = min(@least_margin else Int.max_value(), due - end)
  }
}

pub data Report {
  ticks: Int = 0,
  cuts: Size = 0,

  // The wire was silent since no frame was waiting.
  idle: Int = 0,

  // It was silent since every frame that could go next was behind a closed gate.
  gated: Int = 0,

  // It was silent though a gate was open, since that would have closed or its turn would have ended
  // too soon. This is the guard band.
  guard: Int = 0,

  queues: [QueueReport; queue_count] = [QueueReport {}; queue_count],
}

// The ticks that went on the extra header, checksum and gap that each cut needs.
pub fn Report.cut_overhead(self) -> Int { @cuts * overhead }

// The ticks in which there were frames to send, but which didn't get any of them further.
pub fn Report.wasted(self) -> Int { @cut_overhead() + @gated + @guard }

// The ticks that carried frames, counting one header, checksum and gap for each.
pub fn Report.useful(self) -> Int { @ticks - @idle - @wasted() }
