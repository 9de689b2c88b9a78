// The sending side: eight queues behind timed gates, and one wire.
//
// The port has no clock of its own. Its caller moves time forward with `next`, and offers frames in
// between. Time jumps from one event to the next, and isn't stepped through tick by tick.
//
// This file has the port's state, and the claims that every call keeps true of it. Each job is a
// part in switch_port/, followed by the terms that are about that job.

// What a caller can do.
part switch_port/offers, switch_port/running, switch_port/emptying, switch_port/reporting

// The jobs that those calls need done.
part switch_port/deadlines, switch_port/picking, switch_port/silence
part switch_port/cutting, switch_port/packing

// The terms that the claims of many jobs share.
part switch_port/frame_terms, switch_port/course_terms

import crc
import ./cuts {
  PieceSize, earliest_cut, header_size, largest_piece, least_room, min_piece, overhead,
}
import ./frame_queue { FrameQueue, Queued }
import ./packet {
  Count, Header, Serial, checksum, checksum_of, framing_size, next_count, next_serial,
}
import ./receiver { default_max_frame }
import ./report { QueueReport, Report }
import ./timetable {
  Gate, GateSet, Gates, Queue, Timetable, bulk_gate, gate_bit, gates_show_all_room, has_gate,
  max_room, no_change, no_room_before_change, queue_count, gates_show_turn, has_wire_alone,
  open_until_protected, room_is_real, turn_goes_on, waiting_costs_nothing,
}

// At 10 Gb/s, that's 58 years.
pub const last_tick = 1 << 61

pub type Tick = Int where 0 <= it <= last_tick

// The size of the largest frame, and how many bytes of frames each queue can hold.
pub data Limits { max_frame: Size = default_max_frame, queue_bytes: Size = 65_536 }

// One packet on the wire. It carries `size` bytes of a frame from `queue`, starting `offset` bytes
// into the frame, and leaves `left` bytes for later pieces, unless the frame is withdrawn.
pub data Transmission { queue: Queue, start: Tick, offset: Size, size: Size, left: Size }

// Returns the tick at which the wire is free again, after the packet and the gap that follows it.
pub fn Transmission.end(self) -> Int {
  claim result == @start + 8 + @size + 4 + 12

  @start + @size + overhead
}

// What the wire is carrying. With `sending`, that's part or all of its queue's oldest frame. With
// `withdrawn`, it's the last piece that will go of a picture that has already left its queue.
type Wire = free | sending(Transmission) | withdrawn(Transmission)

fn Port.on_wire(self) -> Transmission? {
  // Other claims call this, so these keep a slip in it from changing what they say.
  claim (result is none) == (@wire is :free)
  claim if result is some(sent) { @wire == :sending(sent) or @wire == :withdrawn(sent) }

  match @wire {
    :free => none
    :sending(transmission) | :withdrawn(transmission) => transmission
  }
}

pub type Port {
  pub readonly timetable: Timetable,
  pub readonly now: Tick = 0,
  max_frame: Size,
  queues: [FrameQueue; queue_count],

  // The queues that aren't empty. A frame stays until it's all sent, dropped or withdrawn.
  waiting: GateSet = 0,

  // The queues that have been given a deadline since they were last empty. Only these are searched
  // for stale commands, so a port without deadlines doesn't pay for that.
  timed: GateSet = 0,
  wire: Wire = :free,
  bulk: BulkProgress = BulkProgress {},
  packet_buffer: List<u8>,
  packet_size: Size = 0,
  dropped_buffer: List<u8>,
  dropped_size: Size = 0,
  totals: Report = Report {},

  // The last picture that was withdrawn from the wire, since its room in its queue is free at once.
  // It's here and not in `Wire`, so that emptying needn't allocate.
  withdrawn_buffer: List<u8>,

  // The queue of each frame that was ever accepted. Only proofs can see it.
  accepted: ProofOnly<List<Queue>> = proof_only([]),
}
  claim every queue: Queue { @counts_each_once(queue, @totals.queues[queue]) }
  claim @packet_size <= @packet_buffer.size and @dropped_size <= @dropped_buffer.size
  claim every queue: Queue { has_gate(@waiting, queue) == (@queued(queue).size > 0) }
  claim every queue: Queue {
    if has_gate(@timed, queue) { @has_command(queue) }
  }
  claim every queue: Queue {
    every frame in @queued(queue) {
      frame.offered_at <= @now and (frame.deadline is none or has_gate(@timed, queue))
    }
  }
  claim if @bulk.suspended is some(frame) {
    not @timetable.is_express(frame.queue)
      and @queued(frame.queue).size > 0
      and frame.sent + frame.left == @first_frame(frame.queue).size
  }
  claim @bulk.sum == crc.crc32_of(0, @bulk_sent())
  claim (@bulk.piece_number is none) == (@bulk_sent().size == 0)
  claim if @on_wire() is some(sending) {
    @gives_way(sending) and sending.start < @now < sending.end()
  }
  claim match @wire {
    :free => true
    :sending(sending) => @may_send(sending) and is_on_time(sending, @queued(sending.queue)[0])
    :withdrawn(piece) => @may_send_withdrawn(piece) and piece.end() == @earliest_free()
  }

// Makes a port whose clock is at tick 0. It never allocates after this.
pub fn Port.new(take timetable: Timetable, limits: Limits = Limits {}) -> Port {
  claim identical(result.timetable, old timetable)
  claim every queue: Queue { result.queued(queue).size == 0 }
  claim result.withdrawn_piece() is none
  claim result.free_since() == 0 and result.next_bulk_header() == :first(0, 0)

  max_frame = min(limits.max_frame, limits.queue_bytes)

  // A queue that can't carry the shortest frame can't carry any, so it needs no room.
  var queues = [FrameQueue.new(0); queue_count]
  for queue in 0..queue_count {
    if timetable.can_carry(queue, min_piece) { queues[queue] = FrameQueue.new(limits.queue_bytes) }
  }

  Port {
    timetable,
    max_frame,
    queues,
    withdrawn_buffer: List.filled(max_frame, u8(0)),
    packet_buffer: List.filled(max_frame + framing_size, u8(0)),
    dropped_buffer: List.filled(max_frame, u8(0)),
  }
}

// Whether any frame is waiting, or is only partly sent. A withdrawn one doesn't count.
pub fn Port.has_frames(self) -> Bool { @waiting != 0 }

// Returns the transmission on the wire, if it's of the frame that's first in this queue.
fn Port.sending_from(self, queue: Queue) -> Transmission? {
  if @wire is :sending(sending) and sending.queue == queue { sending } else { none }
}

fn Port.first_size(self, queue: Queue) -> Size { @queues[queue].first().size }

// Counts a queue's oldest frame as sent or dropped, and takes it out.
fn Port.remove_first(edit self, queue: Queue, was_sent: Bool) {
  proved require @wire is :free and @bulk.suspended?.queue != queue

  frame = @queues[queue].first()
  edit line = @totals.queues[queue]
  if was_sent { line.count_sent(@now, frame.deadline) } else { line.dropped += 1 }
  line.worst_delay = max(line.worst_delay, @now - frame.offered_at)

  @queues[queue].remove_first()
  if @queues[queue].is_empty() {
    @waiting &= ~gate_bit(queue)
    @timed &= ~gate_bit(queue)
  }
}
