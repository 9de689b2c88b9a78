// The sending side: eight queues behind timed gates, and one wire.
//
// The port has no clock of its own. Its caller moves time forward with `next`, and offers frames in
// between. Time jumps from one event to the next, and isn't stepped through tick by tick.

part switch_port/offers
part switch_port/deadlines
part switch_port/emptying
part switch_port/reporting
part switch_port/picking
part switch_port/silence
part switch_port/cutting
part switch_port_terms

import crc
import ./cuts {
  PieceSize, earliest_cut, header_size, largest_piece, least_room, min_piece, overhead,
}
import ./frame_queue { FrameQueue, Queued }
import ./packet {
  Count, Header, Serial, checksum, checksum_of, framing_size, next_count, next_serial,
}
import ./receiver { default_max_frame }
import ./report { QueueReport, Report }
import ./timetable {
  Gate, GateSet, Gates, Queue, Timetable, bulk_gate, gate_bit, gates_show_all_room, has_gate,
  max_room, no_change, no_room_before_change, queue_count, gates_show_turn, has_wire_alone,
  open_until_protected, room_is_real, turn_goes_on, waiting_costs_nothing,
}

// At 10 Gb/s, that's 58 years.
pub const last_tick = 1 << 61

pub type Tick = Int where 0 <= it <= last_tick

// The size of the largest frame, and how many bytes of frames each queue can hold.
pub data Limits { max_frame: Size = default_max_frame, queue_bytes: Size = 65_536 }

// One packet on the wire. It carries `size` bytes of a frame from `queue`, starting `offset` bytes
// into the frame, and leaves `left` bytes for later pieces, unless the frame is withdrawn.
pub data Transmission { queue: Queue, start: Tick, offset: Size, size: Size, left: Size }

// Returns the tick at which the wire is free again, after the packet and the gap that follows it.
pub fn Transmission.end(self) -> Int {
  claim result == @start + 8 + @size + 4 + 12

  @start + @size + overhead
}

pub type Event = sent(Transmission) | dropped(Drop)

// What the wire is carrying. With `sending`, that's part or all of its queue's oldest frame. With
// `withdrawn`, it's the last piece that will go of a picture that has already left its queue.
type Wire = free | sending(Transmission) | withdrawn(Transmission)

fn Port.on_wire(self) -> Transmission? {
  match @wire {
    :free => none
    :sending(transmission) | :withdrawn(transmission) => transmission
  }
}

// A queue's oldest frame, which has been cut after `sent` bytes and is to resume.
data Suspended { queue: Queue, sent: PieceSize, left: PieceSize }

// How far the bulk traffic had got when its last transmission ended.
data BulkProgress {
  suspended: Suspended? = none,

  // The next packet's numbers. A frame's first piece has no `piece_number`.
  serial: Serial = 0,
  frame_number: Count = 0,
  piece_number: Count? = none,

  // The CRC-32 of the frame's earlier pieces.
  sum: u32 = 0,
}

fn BulkProgress.header(self) -> Header {
  piece = @piece_number else return :first(@serial, @frame_number)
  :later(@serial, @frame_number, piece)
}

fn BulkProgress.suspend(edit self, sent: Transmission, sum: u32) {
  @suspended = Suspended { queue: sent.queue, sent: sent.offset + sent.size, left: sent.left }
  @piece_number = if @piece_number is some(piece) { next_count(piece) } else { 0 }
  @sum = sum
}

// Moves on from a frame that has been sent or withdrawn, so that the next packet starts a new one.
fn BulkProgress.end_frame(edit self) {
  self = BulkProgress { serial: @serial, frame_number: next_count(@frame_number) }
}

pub type Port {
  pub readonly timetable: Timetable,
  pub readonly now: Tick = 0,
  max_frame: Size,
  queues: [FrameQueue; queue_count],

  // The queues that aren't empty. A frame stays until it's all sent, dropped or withdrawn.
  waiting: GateSet = 0,

  // The queues that have been given a deadline since they were last empty. Only these are searched
  // for stale commands, so a port without deadlines doesn't pay for that.
  timed: GateSet = 0,
  wire: Wire = :free,
  bulk: BulkProgress = BulkProgress {},
  packet_buffer: List<u8>,
  packet_size: Size = 0,
  dropped_buffer: List<u8>,
  dropped_size: Size = 0,
  totals: Report = Report {},

  // The last picture that was withdrawn from the wire, since its room in its queue is free at once.
  // It's here and not in `Wire`, so that emptying needn't allocate.
  withdrawn_buffer: List<u8>,

  // The queue of each frame that was ever accepted. Only proofs can see it.
  accepted: ProofOnly<List<Queue>> = proof_only([]),
}
  claim every queue: Queue { @counts_each_once(queue, @totals.queues[queue]) }
  claim @packet_size <= @packet_buffer.size and @dropped_size <= @dropped_buffer.size
  claim every queue: Queue { has_gate(@waiting, queue) == (@queued(queue).size > 0) }
  claim every queue: Queue {
    if has_gate(@timed, queue) { @has_command(queue) }
  }
  claim every queue: Queue {
    every frame in @queued(queue) {
      frame.offered_at <= @now and (frame.deadline is none or has_gate(@timed, queue))
    }
  }
  claim if @bulk.suspended is some(frame) {
    not @timetable.is_express(frame.queue)
      and @queued(frame.queue).size > 0
      and frame.sent + frame.left == @first_frame(frame.queue).size
  }
  claim @bulk.sum == crc.crc32_of(0, @bulk_sent())
  claim (@bulk.piece_number is none) == (@bulk_sent().size == 0)
  claim if @on_wire() is some(sending) {
    @gives_way(sending) and sending.start < @now < sending.end()
  }
  claim match @wire {
    :free => true
    :sending(sending) => @may_send(sending) and is_on_time(sending, @queued(sending.queue)[0])
    :withdrawn(piece) => @may_send_withdrawn(piece) and piece.end() == @earliest_free()
  }

// Makes a port whose clock is at tick 0. It never allocates after this.
pub fn Port.new(take timetable: Timetable, limits: Limits = Limits {}) -> Port {
  claim identical(result.timetable, old timetable)
  claim every queue: Queue { result.queued(queue).size == 0 }
  claim result.withdrawn_piece() is none
  claim result.free_since() == 0 and result.next_bulk_header() == :first(0, 0)

  max_frame = min(limits.max_frame, limits.queue_bytes)

  // A queue that can't carry the shortest frame can't carry any, so it needs no room.
  var queues = [FrameQueue.new(0); queue_count]
  for queue in 0..queue_count {
    if timetable.can_carry(queue, min_piece) { queues[queue] = FrameQueue.new(limits.queue_bytes) }
  }

  Port {
    timetable,
    max_frame,
    queues,
    withdrawn_buffer: List.filled(max_frame, u8(0)),
    packet_buffer: List.filled(max_frame + framing_size, u8(0)),
    dropped_buffer: List.filled(max_frame, u8(0)),
  }
}

// Whether any frame is waiting, or is only partly sent. A withdrawn one doesn't count.
pub fn Port.has_frames(self) -> Bool { @waiting != 0 }

// Returns the bytes of the transmission that `next` last returned, from header to checksum.
pub fn Port.packet(self) -> [u8] { @packet_buffer[..@packet_size] }

// Moves the clock to the next drop or the end of the next transmission, and returns that. If
// there's neither by `until`, it moves the clock there and returns none. Nothing is started or
// dropped at `until` itself, so all the frames that are then offered compete fairly.
pub fn Port.next(edit self, until: Tick) -> Event? {
  require until >= @now
  claim never allocates
  claim terminates
  claim identical(@timetable, old @timetable) and @accepted == old @accepted

  // Time only moves forward, and the wire carries one transmission at a time.
  claim @keeps_time(old self, until, result)

  // A transmission is the next part of its queue's current frame, and a drop is all of one. Nothing
  // else leaves a queue.
  claim match result {
    some(:sent(sent)) => (old self).is_next_piece(sent) and @has_sent(old self, sent)
    some(:dropped(drop)) => @has_dropped(old self, drop)
    none => @has_same_frames(old self) and @has_same_withdrawn(old self)
  }

  // No command ends late, and only another command can make one miss its deadline.
  claim @keeps_deadlines(old self, until, result)

  // No bulk transmission takes any of an opening that a command has been waiting for. The limit on
  // a command's wait follows from that, as `next_spares_command` in proved.stet shows.
  claim if result is some(:sent(sent)) { (old self).gives_way(sent) }

  // A bulk frame stays inside its own gate, for as long as no command shares a window with it.
  claim @keeps_turns(old self, result)

  // The wire is never silent while a frame could go, unless that would be in a command's way.
  claim (old self).is_blocked(
    (old self).free_since(),
    if result is some(:sent(sent)) { sent.start } else { @free_since() },
  )

  // It never walks through the timetable.
  claim Port.pick.calls.size <= 4 and Timetable.gates_at.calls.size <= 9

  if @now == until { return none }

  // Silence never makes a command later, since it ends as soon as one can start.
  if @wire is :free and @first_stale() is some(drop) {
    @drop_oldest(drop.queue)
    return :dropped(drop)
  }

  sent = @on_wire() else @start(try @pick_by(until))
  prove @wire is :withdrawn(_) or is_on_time(sent, @queued(sent.queue)[0])
  prove every queue: Queue {
    if (old self).is_on_course(queue) and (old self).is_unrivaled(queue) {
      if sent.queue == queue {
        @keeps_course(sent)
      } else {
        @rest_fits(queue, sent.start) and @rest_fits(queue, sent.end())
      }
    }
  } by {
    rest_fits_after_command(self, queue, sent)
  }

  if sent.end() > until {
    if @wire is :free { @wire = :sending(sent) }
    @now = until
    return none
  }

  @finish(sent)
  :sent(sent)
}

// Returns the transmission on the wire, if it's of the frame that's first in this queue.
fn Port.sending_from(self, queue: Queue) -> Transmission? {
  if @wire is :sending(sending) and sending.queue == queue { sending } else { none }
}

// Counts a frame's wait as over, and returns its transmission.
fn Port.start(edit self, picked: Transmission) -> Transmission {
  proved require @may_send(picked)
  claim identical(self, Port { ..old self, totals: @totals }) and result == picked

  if picked.offset == 0 {
    edit line = @totals.queues[picked.queue]
    line.worst_wait = max(line.worst_wait, @now - @queues[picked.queue].first().offered_at)
  }

  picked
}

fn Port.first_size(self, queue: Queue) -> Size { @queues[queue].first().size }

// Moves the clock to a transmission's end, builds its packet, and suspends its frame or is done
// with it.
fn Port.finish(edit self, sent: Transmission) {
  proved require @is_next_piece(sent) and @now <= sent.end() <= last_tick
  claim identical(@timetable, old @timetable) and @now == sent.end() and @wire is :free
  claim @has_sent(old self, sent)

  if @timetable.is_express(sent.queue) {
    _ = @build_packet(sent, :express, 0)
  } else {
    sum = @build_packet(sent, @bulk.header(), @bulk.sum)
    @bulk.serial = next_serial(@bulk.serial)
    if sent.left == 0 or @wire is :withdrawn(_) {
      @bulk.end_frame()
    } else {
      @bulk.suspend(sent, sum)
    }
  }

  @wire = :free
  @now = sent.end()
  if sent.left == 0 { @remove_first(sent.queue, was_sent: true) } else { @totals.cuts += 1 }
}

// Counts a queue's oldest frame as sent or dropped, and takes it out.
fn Port.remove_first(edit self, queue: Queue, was_sent: Bool) {
  proved require @wire is :free and @bulk.suspended?.queue != queue

  frame = @queues[queue].first()
  edit line = @totals.queues[queue]
  if was_sent { line.count_sent(@now, frame.deadline) } else { line.dropped += 1 }
  line.worst_delay = max(line.worst_delay, @now - frame.offered_at)

  @queues[queue].remove_first()
  if @queues[queue].is_empty() {
    @waiting &= ~gate_bit(queue)
    @timed &= ~gate_bit(queue)
  }
}

// Returns the CRC-32 of the frame up to the end of this packet. A withdrawn picture's piece has
// bytes `left`, so its checksum says that more follows, and the receiver delivers nothing.
fn Port.build_packet(edit self, sent: Transmission, header: Header, sum_so_far: u32) -> u32 {
  proved require @is_next_piece(sent)
  proved require sum_so_far == crc.crc32_of(0, @current_frame(sent.queue)[..sent.offset])
  claim identical(self, Port {
    ..old self,
    packet_buffer: @packet_buffer,
    packet_size: @packet_size,
  })

  claim carries(@packet(), header, @current_frame(sent.queue), sent)
  claim result == crc.crc32_of(0, @current_frame(sent.queue)[..sent.offset + sent.size])

  @packet_size = sent.size + framing_size
  edit body = @packet_buffer[header_size..header_size + sent.size]
  if @wire is :withdrawn(_) {
    body.copy_from(@withdrawn_buffer[sent.offset..sent.offset + sent.size])
  } else {
    @queues[sent.queue].read_first(sent.offset, edit body)
  }

  sum = crc.crc32(sum_so_far, body)
  check = if header is :express { sum } else { checksum(sum, body, is_last: sent.left == 0) }
  packet.seal(edit @packet_buffer[..@packet_size], header, check)
  sum
}
