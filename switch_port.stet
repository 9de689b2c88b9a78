// The sending side: eight queues behind timed gates, and one wire.
//
// The port has no clock of its own. Its caller moves time forward with `next`, and offers frames in
// between. Time jumps from one event to the next, and isn't stepped through tick by tick.

part switch_port/offers
part switch_port/deadlines
part switch_port/emptying
part switch_port/reporting
part switch_port_terms

import crc
import ./cuts {
  PieceSize, earliest_cut, header_size, largest_piece, least_room, min_piece, overhead,
}
import ./frame_queue { FrameQueue, Queued }
import ./packet {
  Count, Header, Serial, checksum, checksum_of, framing_size, next_count, next_serial,
}
import ./receiver { default_max_frame }
import ./report { QueueReport, Report }
import ./timetable {
  Gate, GateSet, Gates, Queue, Timetable, bulk_gate, gate_bit, gates_show_all_room, has_gate,
  max_room, no_change, no_room_before_change, queue_count, gates_show_turn, has_wire_alone,
  open_until_protected, room_is_real, turn_goes_on, waiting_costs_nothing,
}

// At 10 Gb/s, that's 58 years.
pub const last_tick = 1 << 61

pub type Tick = Int where 0 <= it <= last_tick

// Most silences end once a gate has closed and opened again. So the port follows that many changes
// of the gates, which is cheap, before it searches the timetable.
const short_steps = 2

// The port picks at once, after each short step, and after the search. That last pick can't miss,
// since the search stops only where something can go.
const max_picks = 1 + short_steps + 1

// The size of the largest frame, and how many bytes of frames each queue can hold.
pub data Limits { max_frame: Size = default_max_frame, queue_bytes: Size = 65_536 }

// One packet on the wire. It carries `size` bytes of a frame from `queue`, starting `offset` bytes
// into the frame, and leaves `left` bytes for later pieces, unless the frame is withdrawn.
pub data Transmission { queue: Queue, start: Tick, offset: Size, size: Size, left: Size }

// Returns the tick at which the wire is free again, after the packet and the gap that follows it.
pub fn Transmission.end(self) -> Int {
  claim result == @start + 8 + @size + 4 + 12

  @start + @size + overhead
}

pub type Event = sent(Transmission) | dropped(Drop)

// What the wire is carrying. With `sending`, that's part or all of its queue's oldest frame. With
// `withdrawn`, it's the last piece that will go of a picture that has already left its queue.
type Wire = free | sending(Transmission) | withdrawn(Transmission)

fn Port.on_wire(self) -> Transmission? {
  match @wire {
    :free => none
    :sending(transmission) | :withdrawn(transmission) => transmission
  }
}

// A queue's oldest frame, which has been cut after `sent` bytes and is to resume.
data Suspended { queue: Queue, sent: PieceSize, left: PieceSize }

// How far the bulk traffic had got when its last transmission ended.
data BulkProgress {
  suspended: Suspended? = none,

  // The next packet's numbers. A frame's first piece has no `piece_number`.
  serial: Serial = 0,
  frame_number: Count = 0,
  piece_number: Count? = none,

  // The CRC-32 of the frame's earlier pieces.
  sum: u32 = 0,
}

fn BulkProgress.header(self) -> Header {
  piece = @piece_number else return :first(@serial, @frame_number)
  :later(@serial, @frame_number, piece)
}

fn BulkProgress.suspend(edit self, sent: Transmission, sum: u32) {
  @suspended = Suspended { queue: sent.queue, sent: sent.offset + sent.size, left: sent.left }
  @piece_number = if @piece_number is some(piece) { next_count(piece) } else { 0 }
  @sum = sum
}

// Moves on from a frame that has been sent or withdrawn, so that the next packet starts a new one.
fn BulkProgress.end_frame(edit self) {
  self = BulkProgress { serial: @serial, frame_number: next_count(@frame_number) }
}

pub type Port {
  pub readonly timetable: Timetable,
  pub readonly now: Tick = 0,
  max_frame: Size,
  queues: [FrameQueue; queue_count],

  // The queues that aren't empty. A frame stays until it's all sent, dropped or withdrawn.
  waiting: GateSet = 0,

  // The queues that have been given a deadline since they were last empty. Only these are searched
  // for stale commands, so a port without deadlines doesn't pay for that.
  timed: GateSet = 0,
  wire: Wire = :free,
  bulk: BulkProgress = BulkProgress {},
  packet_buffer: List<u8>,
  packet_size: Size = 0,
  dropped_buffer: List<u8>,
  dropped_size: Size = 0,
  totals: Report = Report {},

  // The last picture that was withdrawn from the wire, since its room in its queue is free at once.
  // It's here and not in `Wire`, so that emptying needn't allocate.
  withdrawn_buffer: List<u8>,

  // The queue of each frame that was ever accepted. Only proofs can see it.
  accepted: ProofOnly<List<Queue>> = proof_only([]),
}
  claim every queue: Queue { @counts_each_once(queue, @totals.queues[queue]) }
  claim @packet_size <= @packet_buffer.size and @dropped_size <= @dropped_buffer.size
  claim every queue: Queue { has_gate(@waiting, queue) == (@queued(queue).size > 0) }
  claim every queue: Queue {
    if has_gate(@timed, queue) { @has_command(queue) }
  }
  claim every queue: Queue {
    every frame in @queued(queue) {
      frame.offered_at <= @now and (frame.deadline is none or has_gate(@timed, queue))
    }
  }
  claim if @bulk.suspended is some(frame) {
    not @timetable.is_express(frame.queue)
      and @queued(frame.queue).size > 0
      and frame.sent + frame.left == @first_frame(frame.queue).size
  }
  claim @bulk.sum == crc.crc32_of(0, @bulk_sent())
  claim (@bulk.piece_number is none) == (@bulk_sent().size == 0)
  claim if @on_wire() is some(sending) {
    @gives_way(sending) and sending.start < @now < sending.end()
  }
  claim match @wire {
    :free => true
    :sending(sending) => @may_send(sending) and is_on_time(sending, @queued(sending.queue)[0])
    :withdrawn(piece) => @may_send_withdrawn(piece) and piece.end() == @earliest_free()
  }

// Makes a port whose clock is at tick 0. It never allocates after this.
pub fn Port.new(take timetable: Timetable, limits: Limits = Limits {}) -> Port {
  claim identical(result.timetable, old timetable)
  claim every queue: Queue { result.queued(queue).size == 0 }
  claim result.withdrawn_piece() is none
  claim result.free_since() == 0 and result.next_bulk_header() == :first(0, 0)

  max_frame = min(limits.max_frame, limits.queue_bytes)

  // A queue that can't carry the shortest frame can't carry any, so it needs no room.
  var queues = [FrameQueue.new(0); queue_count]
  for queue in 0..queue_count {
    if timetable.can_carry(queue, min_piece) { queues[queue] = FrameQueue.new(limits.queue_bytes) }
  }

  Port {
    timetable,
    max_frame,
    queues,
    withdrawn_buffer: List.filled(max_frame, u8(0)),
    packet_buffer: List.filled(max_frame + framing_size, u8(0)),
    dropped_buffer: List.filled(max_frame, u8(0)),
  }
}

// Whether any frame is waiting, or is only partly sent. A withdrawn one doesn't count.
pub fn Port.has_frames(self) -> Bool { @waiting != 0 }

// Returns the bytes of the transmission that `next` last returned, from header to checksum.
pub fn Port.packet(self) -> [u8] { @packet_buffer[..@packet_size] }

// Returns the first tick at which the wire can be free, if a bulk frame is cut as soon as is legal.
fn Port.first_free(self) -> Int {
  claim result == @earliest_free()

  sending = @on_wire() else return @now
  @cut_soonest(sending).end()
}

// Cuts a transmission as soon as is legal. If it can't be cut, it's left as it is.
fn Port.cut_soonest(self, sending: Transmission) -> Transmission {
  if @timetable.is_express(sending.queue) { return sending }

  unsent = sending.size + sending.left
  shortest = earliest_cut(unsent, @now - sending.start - header_size) else return sending

  // It may already have been cut, at a byte that has gone.
  size = min(shortest, sending.size)
  Transmission { ..sending, size, left: unsent - size }
}

// Moves the clock to the next drop or the end of the next transmission, and returns that. If
// there's neither by `until`, it moves the clock there and returns none. Nothing is started or
// dropped at `until` itself, so all the frames that are then offered compete fairly.
pub fn Port.next(edit self, until: Tick) -> Event? {
  require until >= @now
  claim never allocates
  claim terminates
  claim identical(@timetable, old @timetable) and @accepted == old @accepted

  // Time only moves forward, and the wire carries one transmission at a time.
  claim @keeps_time(old self, until, result)

  // A transmission is the next part of its queue's current frame, and a drop is all of one. Nothing
  // else leaves a queue.
  claim match result {
    some(:sent(sent)) => (old self).is_next_piece(sent) and @has_sent(old self, sent)
    some(:dropped(drop)) => @has_dropped(old self, drop)
    none => @has_same_frames(old self) and @has_same_withdrawn(old self)
  }

  // No command ends late, and only another command can make one miss its deadline.
  claim @keeps_deadlines(old self, until, result)

  // No bulk transmission takes any of an opening that a command has been waiting for. The limit on
  // a command's wait follows from that, as `next_spares_command` in proved.stet shows.
  claim if result is some(:sent(sent)) { (old self).gives_way(sent) }

  // A bulk frame stays inside its own gate, for as long as no command shares a window with it.
  claim @keeps_turns(old self, result)

  // The wire is never silent while a frame could go, unless that would be in a command's way.
  claim (old self).is_blocked(
    (old self).free_since(),
    if result is some(:sent(sent)) { sent.start } else { @free_since() },
  )

  // It never walks through the timetable.
  claim Port.pick.calls.size <= 4 and Timetable.gates_at.calls.size <= 9

  if @now == until { return none }

  // Silence never makes a command later, since it ends as soon as one can start.
  if @wire is :free and @first_stale() is some(drop) {
    @drop_oldest(drop.queue)
    return :dropped(drop)
  }

  sent = @on_wire() else @start(try @pick_by(until))
  prove @wire is :withdrawn(_) or is_on_time(sent, @queued(sent.queue)[0])
  prove every queue: Queue {
    if (old self).is_on_course(queue) and (old self).is_unrivaled(queue) {
      if sent.queue == queue {
        @keeps_course(sent)
      } else {
        @rest_fits(queue, sent.start) and @rest_fits(queue, sent.end())
      }
    }
  } by {
    rest_fits_after_command(self, queue, sent)
  }

  if sent.end() > until {
    if @wire is :free { @wire = :sending(sent) }
    @now = until
    return none
  }

  @finish(sent)
  :sent(sent)
}

// Returns the transmission on the wire, if it's of the frame that's first in this queue.
fn Port.sending_from(self, queue: Queue) -> Transmission? {
  if @wire is :sending(sending) and sending.queue == queue { sending } else { none }
}

// Counts a frame's wait as over, and returns its transmission.
fn Port.start(edit self, picked: Transmission) -> Transmission {
  proved require @may_send(picked)
  claim identical(self, Port { ..old self, totals: @totals }) and result == picked

  if picked.offset == 0 {
    edit line = @totals.queues[picked.queue]
    line.worst_wait = max(line.worst_wait, @now - @queues[picked.queue].first().offered_at)
  }

  picked
}

// Moves the clock to the first tick at which something can be sent, and chooses that. If there's
// none before `until`, it moves the clock there.
fn Port.pick_by(edit self, until: Tick) -> Transmission? {
  proved require @wire is :free and @now < until
  claim identical(self, Port { ..old self, now: @now, totals: @totals }) and old @now <= @now
  claim match result {
    some(picked) =>
      @may_send(picked) and @gives_way(picked) and picked.start == @now and @now < until
    none => @now == until
  }

  claim every queue: Queue {
    if (old self).rest_fits(queue, old @now) and (old self).is_unrivaled(queue) {
      @rest_fits(queue, @now)
        and if result is some(picked) and picked.queue == queue {
          keeps_to_turn(picked, @timetable)
        }
    }
  } by {
    rest_fits_after_silence(old self, queue, old @now, @now)
  }

  claim (old self).is_blocked(old @now, @now)
  claim Port.pick.calls.size <= 4 and Timetable.gates_at.calls.size <= 8

  for steps in 0..max_picks {
    invariant identical(self, Port { ..old self, now: @now, totals: @totals })
      and old @now <= @now < until

    // Nothing could have gone so far. Each step picks once, and a search looks up two more ticks.
    invariant (old self).is_blocked(old @now, @now)
    invariant Port.pick.calls.size == steps
      and Timetable.gates_at.calls.size <= steps + 2 * max(steps - 2, 0)

    gates = @timetable.gates_at(@now)
    if @pick(gates) is some(picked) {
      proof full_piece_keeps_to_turn(self, picked)
      return picked
    }

    awaited = @awaited_gates()
    if steps < short_steps {
      end = min(gates.first_change(awaited), until)
      proof blocked_until_change(self, gates, end)

      @stay_silent(end, open_ticks: if awaited & gates.open() != 0 { end - @now } else { 0 })
    } else {
      end = min(@next_chance(gates), until)
      @stay_silent(end, @timetable.open_ticks(awaited, @now, end))
    }

    if @now == until { return none }
  }

  panic("the timetable found a window without enough room")
}

// Returns the start of the first later window in which `pick` will find something to send.
fn Port.next_chance(self, gates: Gates) -> Int {
  proved require @timetable.gave(gates) and gates.tick == @now
  proved require @finds_no_room(gates)
  claim result > @now and @is_blocked(@now, min(result, last_tick))

  // If a bulk frame's first chance comes too close to a command's, so do its later ones.
  command_at = @next_express_chance(gates)
  prove @is_clear(@now, command_at)
  if @bulk.suspended is some(frame) {
    start = @timetable.next_room(gates, bulk_gate, least_room(frame.left))
    proof waits_for_room(self, gates, bulk_gate, least_room(frame.left), start, command_at)
    return if start + least_room(frame.left) <= command_at { start } else { command_at }
  }

  var first = command_at
  for queue in 0..queue_count {
    invariant @now < first <= command_at
    invariant every done in 0..queue {
      if @room_needed(done) is some(ticks) { @cannot_use(done, ticks, @now, min(first, last_tick)) }
    }

    if not has_gate(@waiting & ~@timetable.express, queue) { continue }
    size = @first_size(queue)
    start = min(
      @timetable.next_room(gates, queue, size + overhead),
      @timetable.next_room_in_turn(gates, queue, size),
    )

    proof waits_for_room(self, gates, queue, size + overhead, start, command_at)
    if start + least_room(size) <= command_at { first = min(first, start) }
  }

  first
}

// The same, but only for express frames. If there's no such window, it returns `no_change`.
fn Port.next_express_chance(self, gates: Gates) -> Int {
  proved require @timetable.gave(gates) and gates.tick < no_change
  claim result > gates.tick
  claim result == no_change or not @is_clear(result, result + 1)
  claim every queue: Queue {
    ticks = @first_frame(queue).size + 24
    if @has_command(queue) and not gates.has_room(queue, ticks) {
      @timetable.lacks_room(queue, ticks, gates.tick, result)
    }
  }

  var first = no_change
  for queue in 0..queue_count {
    if not has_gate(@waiting & @timetable.express, queue) { continue }
    first = min(first, @timetable.next_room(gates, queue, @first_size(queue) + overhead))
  }

  first
}

// `open_ticks` of the ticks up to `until` have an awaited gate open.
fn Port.stay_silent(edit self, until: Tick, open_ticks: Int) {
  proved require @wire is :free and until >= @now

  ticks = until - @now
  if @waiting == 0 {
    @totals.idle += ticks
  } else {
    @totals.guard += open_ticks
    @totals.gated += ticks - open_ticks
  }

  @now = until
}

// The gates that matter to the frames that could go next. The receiver has one buffer, so no other
// bulk frame can start while one is suspended. That one therefore doesn't wait for its own gate.
fn Port.awaited_gates(self) -> GateSet {
  if @bulk.suspended is none {
    @waiting
  } else {
    (@waiting & @timetable.express) | gate_bit(bulk_gate)
  }
}

// Chooses what to send now: an express frame, or else the suspended one, or else a new bulk frame.
// Higher queues go before lower ones.
fn Port.pick(self, gates: Gates) -> Transmission? {
  proved require @timetable.agrees_with(gates, @now)
    and @timetable.gave(gates)
    and gates.tick == @now
  claim if result is some(picked) {
    @may_send(picked) and @gives_way(picked) and picked.start == @now
  }

  claim if result is some(picked) and @is_unrivaled(picked.queue) {
    is_full_piece(picked, @timetable)
  }

  claim if result is none { @finds_no_room(gates) }

  if @ready_express(gates) is some(queue) { return @first_piece(queue, @first_size(queue)) }
  if not gates.is_open(bulk_gate) { return none }

  // The wire has to be free for a protected window, and for a waiting command's next opening.
  protected_at = gates.changes_at(bulk_gate)
  command_at = @next_express_chance(gates)

  // A frame whose shortest piece would run into that opening counts as held back.
  prove every gate: Gate {
    if @room_needed(gate) is some(ticks) and @is_bulk(gate) {
      if command_at < @now + shortest_of(ticks) { @is_held(gate, ticks, @now) }
    }
  } by {
    command_is_due(self, command_at, @now, @now + shortest_of(@room_needed(gate) else 0))
  }

  prove every queue: Queue {
    if @is_unrivaled(queue) {
      @now + min(@timetable.room_from(queue, @now), max_room)
        <= min(gates.changes_at(queue), min(protected_at, command_at))
    }
  } by {
    opening_is_free(self, gates, queue, command_at)
  }

  if @bulk.suspended is some(frame) {
    size = try largest_piece(frame.left, min(protected_at, command_at) - @now)
    return Transmission {
      queue: frame.queue,
      start: @now,
      offset: frame.sent,
      size,
      left: frame.left - size,
    }
  }

  candidates = @waiting & gates.open() & ~@timetable.express
  for queue in reverse 0..queue_count {
    invariant every passed in queue..queue_count {
      ticks = @first_frame(passed).size + 24
      if has_gate(candidates, passed) and gates.has_room(passed, ticks) {
        command_at < @now + shortest_of(ticks)
      }
    }

    if not has_gate(candidates, queue) { continue }

    // A cut frame doesn't wait for its own gate, so it mustn't start unless it can end in its turn.
    if not @timetable.fits_turn(gates, queue, @first_size(queue)) { continue }
    closes_at = gates.changes_at(queue)
    size = largest_piece(@first_size(queue), min(closes_at, command_at) - @now) else continue
    return @first_piece(queue, size)
  }

  none
}

// Returns the highest express queue whose first frame could start at the tick of `gates`, and end
// before its gate closes.
fn Port.ready_express(self, gates: Gates) -> Queue? {
  proved require @timetable.gave(gates)
  claim match result {
    some(queue) => @has_command(queue) and gates.has_room(queue, @first_frame(queue).size + 24)
    none => every queue: Queue {
      if @has_command(queue) {
        ticks = @first_frame(queue).size + 24
        not gates.has_room(queue, ticks)
          and not @timetable.stays_open(queue, gates.tick, gates.tick + ticks)
      }
    }
  }

  prove every queue: Queue {
    if @has_command(queue) and not gates.has_room(queue, @first_frame(queue).size + 24) {
      not @timetable.stays_open(queue, gates.tick, gates.tick + @first_frame(queue).size + 24)
    }
  } by {
    gates_show_all_room(@timetable, gates, queue, @first_frame(queue).size + 24)
  }

  candidates = @waiting & gates.open() & @timetable.express
  for queue in reverse 0..queue_count {
    if not has_gate(candidates, queue) { continue }
    if gates.tick + @first_size(queue) + overhead <= gates.changes_at(queue) { return queue }
  }

  none
}

// Shortens a bulk transmission, so that the wire is free at the first tick at which a waiting
// express frame could start after a legal cut. If it's over by then anyway, it's left as it is.
fn Port.make_way(self, sending: Transmission) -> Transmission {
  proved require @may_send(sending) and sending.start < @now
  claim @may_send(result) and result.start == sending.start and result.queue == sending.queue
  claim result == sending or (result.size < sending.size and result.start + 8 + result.size >= @now)
  claim result.size + result.left == sending.size + sending.left
  claim if @is_unrivaled(sending.queue)
      and @timetable.stays_open(sending.queue, sending.start, sending.end()) {
    result == sending
  } by {
    has_wire_alone(@timetable, sending.queue, sending.start, sending.end())
  }

  claim every queue: Queue {
    if @has_command(queue) and not @timetable.is_express(sending.queue) {
      size = @first_frame(queue).size
      is_cut_in_time(result, size, queue, @now, @timetable)
        and @timetable.lacks_room(queue, size + 24, @now + 143, result.start + result.size + 24)
        and @timetable.lacks_room(
          queue,
          size + 24,
          earliest_end(sending, @now, @timetable),
          result.end(),
        )
    }
  }

  urgent = @waiting & @timetable.express
  if urgent == 0 or @timetable.is_express(sending.queue) { return sending }

  unsent = sending.size + sending.left
  shortest = earliest_cut(unsent, @now - sending.start - header_size) else return sending
  var free_at = sending.start + shortest + overhead
  gates = @timetable.gates_at(free_at)
  if @ready_express(gates) is none { free_at = @next_express_chance(gates) }

  if free_at >= sending.end() { return sending }
  size = min(free_at - sending.start - overhead, unsent - min_piece)
  Transmission { ..sending, size, left: unsent - size }
}

fn Port.first_size(self, queue: Queue) -> Size { @queues[queue].first().size }

fn Port.first_piece(self, queue: Queue, size: Size) -> Transmission {
  Transmission { queue, start: @now, offset: 0, size, left: @first_size(queue) - size }
}

// Moves the clock to a transmission's end, builds its packet, and suspends its frame or is done
// with it.
fn Port.finish(edit self, sent: Transmission) {
  proved require @is_next_piece(sent) and @now <= sent.end() <= last_tick
  claim identical(@timetable, old @timetable) and @now == sent.end() and @wire is :free
  claim @has_sent(old self, sent)

  if @timetable.is_express(sent.queue) {
    _ = @build_packet(sent, :express, 0)
  } else {
    sum = @build_packet(sent, @bulk.header(), @bulk.sum)
    @bulk.serial = next_serial(@bulk.serial)
    if sent.left == 0 or @wire is :withdrawn(_) {
      @bulk.end_frame()
    } else {
      @bulk.suspend(sent, sum)
    }
  }

  @wire = :free
  @now = sent.end()
  if sent.left == 0 { @remove_first(sent.queue, was_sent: true) } else { @totals.cuts += 1 }
}

// Counts a queue's oldest frame as sent or dropped, and takes it out.
fn Port.remove_first(edit self, queue: Queue, was_sent: Bool) {
  proved require @wire is :free and @bulk.suspended?.queue != queue

  frame = @queues[queue].first()
  edit line = @totals.queues[queue]
  if was_sent { line.count_sent(@now, frame.deadline) } else { line.dropped += 1 }
  line.worst_delay = max(line.worst_delay, @now - frame.offered_at)

  @queues[queue].remove_first()
  if @queues[queue].is_empty() {
    @waiting &= ~gate_bit(queue)
    @timed &= ~gate_bit(queue)
  }
}

// Returns the CRC-32 of the frame up to the end of this packet. A withdrawn picture's piece has
// bytes `left`, so its checksum says that more follows, and the receiver delivers nothing.
fn Port.build_packet(edit self, sent: Transmission, header: Header, sum_so_far: u32) -> u32 {
  proved require @is_next_piece(sent)
  proved require sum_so_far == crc.crc32_of(0, @current_frame(sent.queue)[..sent.offset])
  claim identical(self, Port {
    ..old self,
    packet_buffer: @packet_buffer,
    packet_size: @packet_size,
  })

  claim carries(@packet(), header, @current_frame(sent.queue), sent)
  claim result == crc.crc32_of(0, @current_frame(sent.queue)[..sent.offset + sent.size])

  @packet_size = sent.size + framing_size
  edit body = @packet_buffer[header_size..header_size + sent.size]
  if @wire is :withdrawn(_) {
    body.copy_from(@withdrawn_buffer[sent.offset..sent.offset + sent.size])
  } else {
    @queues[sent.queue].read_first(sent.offset, edit body)
  }

  sum = crc.crc32(sum_so_far, body)
  check = if header is :express { sum } else { checksum(sum, body, is_last: sent.left == 0) }
  packet.seal(edit @packet_buffer[..@packet_size], header, check)
  sum
}
