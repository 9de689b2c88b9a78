// Making a report from the totals that the other parts keep.

part of switch_port

// Returns the worst waits and the use of the wire, from tick 0 until now.
pub fn Port.report(self) -> Report {
  claim every queue: Queue { @counts_each_once(queue, result.queues[queue]) }

  var totals = Report { ..@totals, ticks: @now }
  for queue in 0..queue_count { totals.queues[queue] = @queue_report(queue) }
  totals
}

// Returns a queue's totals, with the waits so far of the frames that it holds.
fn Port.queue_report(self, queue: Queue) -> QueueReport {
  var line = @totals.queues[queue]
  oldest = @queues[queue].get(0) else return line
  line.worst_delay = max(line.worst_delay, @now - oldest.offered_at)

  has_started = @sending_from(queue) is not none or @bulk.suspended?.queue == queue
  unstarted = @queues[queue].get(Int(has_started)) else return line
  line.worst_wait = max(line.worst_wait, @now - unstarted.offered_at)
  line
}

// The rest of this file is for the claims and their proofs, and is never compiled.

// A queue's counts, and the frames that it still holds, add up to those that it has accepted.
spec fn Port.counts_each_once(self, queue: Queue, line: QueueReport) -> Bool {
  line.sent + line.dropped + line.withdrawn + @queued(queue).size
    == @accepted.count(other => other == queue)
}
