// The sending side: eight queues behind timed gates, and one wire.
//
// The port has no clock of its own. Its caller moves time forward with `next`, and offers frames in
// between. Time jumps from one event to the next, and isn't stepped through tick by tick.

import arrays
import crc
import ./cuts { header_size, min_piece, overhead }
import ./frame_queue { FrameQueue }
import ./packet { Count, Header, checksum, framing_size, next_count }
import ./receiver { default_max_frame }
import ./timetable { GateSet, Gates, Queue, Timetable, gate_bit, queue_count }

// At 10 Gb/s, that's 58 years.
pub const last_tick = 1 << 61

pub type Tick = Int where 0 <= it <= last_tick

// The size of the largest frame, and how many bytes of frames each queue can hold.
pub data Limits { max_frame: Size = default_max_frame, queue_bytes: Size = 65_536 }

// Why a frame wasn't accepted.
pub table Refusal | meaning: Str {
  too_short       | "it's shorter than 60 bytes, so it has to be padded"
  too_long        | "it's longer than the port's max_frame or queue_bytes"
  never_fits      | "its gate is never open for long enough to send it"
  queue_full      | "its queue already holds too much of its queue_bytes"
}

pub Refusal is Shown {
  fn text(self) -> Text { "the frame was refused, as {@meaning}" }
}

// One packet on the wire, which carries `size` bytes of the first frame in `queue`.
pub data Transmission { queue: Queue, start: Tick, size: Size }

// Returns the tick at which the wire is free again, after the packet and the gap that follows it.
pub fn Transmission.end(self) -> Int { @start + @size + overhead }

pub type Port {
  pub readonly timetable: Timetable,
  pub readonly now: Tick = 0,
  max_frame: Size,
  queues: [FrameQueue; queue_count],

  // The queues that aren't empty. A frame stays in its queue until all of it has been sent.
  waiting: GateSet = 0,
  on_wire: Transmission? = none,
  bulk_frame_number: Count = 0,
  packet_buffer: List<u8>,
  packet_size: Size = 0,
}

// Makes a port whose clock is at tick 0. It never allocates after this.
pub fn Port.new(take timetable: Timetable, limits: Limits = Limits {}) -> Port {
  max_frame = min(limits.max_frame, limits.queue_bytes)

  Port {
    timetable,
    max_frame,
    queues: arrays.filled_by(_ => FrameQueue.new(limits.queue_bytes)),
    packet_buffer: List.filled(max_frame + framing_size, u8(0)),
  }
}

// Whether any frame is waiting, or is only partly sent.
pub fn Port.has_frames(self) -> Bool { @waiting != 0 }

// Returns the bytes of the transmission that `next` last returned, from preamble to checksum.
pub fn Port.packet(self) -> [u8] { @packet_buffer[..@packet_size] }

// Copies a frame, without its checksum, into a queue at the present tick.
pub fn Port.offer(edit self, queue: Queue, frame: [u8]) fails Refusal {
  claim never allocates

  if frame.size < min_piece { fail :too_short }
  if frame.size > @max_frame { fail :too_long }

  // Such a frame would block its queue forever.
  if not @timetable.can_carry(queue, frame.size) { fail :never_fits }
  if not @queues[queue].has_room(frame.size) { fail :queue_full }

  @queues[queue].push(frame, @now)
  @waiting |= gate_bit(queue)
}

// Moves the clock to the end of the next transmission, and returns that. If none ends by `until`,
// it moves the clock there and returns none. Nothing is started at `until` itself, so all the
// frames that are then offered compete fairly.
pub fn Port.next(edit self, until: Tick) -> Transmission? {
  require until >= @now
  claim never allocates

  while @on_wire is none and @now < until {
    gates = @timetable.gates_at(@now)
    match @pick(gates) {
      some(picked) => @on_wire = picked
      none => @now = min(gates.first_change(@waiting), until)
    }
  }

  sent = try @on_wire
  if sent.end() > until {
    @now = until
    return none
  }

  @now = sent.end()
  @on_wire = none
  @finish(sent)
  sent
}

// Chooses what to send now. Express queues go before bulk ones, and higher numbers before lower.
fn Port.pick(self, gates: Gates) -> Transmission? {
  express = @timetable.express
  queue =
    try (@first_ready(@waiting & express, gates) else @first_ready(@waiting & ~express, gates))
  Transmission { queue, start: @now, size: @queues[queue].first().size }
}

fn Port.first_ready(self, among: GateSet, gates: Gates) -> Queue? {
  candidates = among & gates.open()
  for queue in reverse 0..queue_count {
    if candidates & gate_bit(queue) == 0 { continue }
    if @now + @queues[queue].first().size + overhead <= gates.changes_at(queue) { return queue }
  }

  none
}

// Builds the packet of a transmission that has ended, and takes its frame out of the queue.
fn Port.finish(edit self, sent: Transmission) {
  var header = Header.express
  if not @timetable.is_express(sent.queue) {
    header = :first(@bulk_frame_number)
    @bulk_frame_number = next_count(@bulk_frame_number)
  }

  @packet_size = sent.size + framing_size
  edit body = @packet_buffer[header_size..header_size + sent.size]
  @queues[sent.queue].read_first(0, edit body)
  sum = crc.crc32(0, body)
  packet.seal(edit @packet_buffer[..@packet_size], header, checksum(sum, is_last: true))

  @queues[sent.queue].remove_first()
  if @queues[sent.queue].is_empty() { @waiting &= ~gate_bit(sent.queue) }
}
