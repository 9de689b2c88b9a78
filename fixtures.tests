// The ports that tests use, and the ways to run them. These call the package, so what a test
// compares it with belongs in helpers.tests, which doesn't.

import ./express {
  Event, Limits, Port, Queue, Receiver, Tick, Timetable, Transmission, Window, last_tick,
}

// By this tick, the traffic of most tests is long over.
const much_later = 100_000

pub fn window(ticks: Int, take open: List<Queue>) -> Window { Window { ticks, open } }

// Queues 6 and 7 are express.
pub fn port_with(windows: [Window], limits: Limits = Limits {}) -> Port {
  Port.new(Timetable.new(windows, express: [6, 7]), limits)
}

// Two bulk queues and both express ones are always open.
pub fn open_port() -> Port { port_with([window(1000, [0, 1, 6, 7])]) }

// Runs to `until`, and says what happened.
pub fn run(edit egress: Port, until: Tick = much_later) -> List<Text> {
  var log = List<Text>()
  while egress.next(until) is some(event) { log.push(describe(event)) }
  log
}

fn describe(event: Event) -> Text {
  match event {
    :sent(sent) => "{sent.queue} sends {sent.size} from {sent.start} to {sent.end()}"
    :dropped(drop) => "{drop.queue} drops at {drop.tick}, due {drop.deadline}"
  }
}

// Runs a port that has been given no deadlines, for a test that calculates with what it sends.
pub fn transmissions(edit egress: Port) -> List<Transmission> {
  var all = List<Transmission>()
  while egress.next(much_later) is some(event) {
    :sent(sent) = event else panic("a frame without a deadline was dropped")
    all.push(sent)
  }

  all
}

// Runs a port until it has nothing left to send, and returns its packets.
pub fn all_packets(edit egress: Port) -> List<List<u8>> {
  var packets = List<List<u8>>()
  while egress.next(last_tick) is some(event) {
    if event is :sent(_) { packets.push(copy egress.packet()) }
  }

  packets
}

// Returns the packets that carry these pictures, in pieces of 200 bytes.
pub fn pieces_of(pictures: [List<u8>]) -> List<List<u8>> {
  var egress = port_with([window(224, [0]), window(100, [])])
  for picture in pictures { egress.offer(0, picture) }
  all_packets(edit egress)
}

// Returns the packets that are left, when those at some positions are lost.
pub fn without(packets: [List<u8>], is_lost: fn(Int) -> Bool) -> List<List<u8>> {
  var kept = List<List<u8>>()
  for position, bytes in packets {
    if not is_lost(position) { kept.push(bytes) }
  }

  kept
}

// Feeds the packets in, and returns the bulk frames that come out.
pub fn bulk_from(edit receiver: Receiver, packets: [List<u8>]) -> List<List<u8>> {
  var frames = List<List<u8>>()
  for bytes in packets {
    if receiver.receive(bytes) is :bulk { frames.push(copy receiver.bulk_frame()) }
  }

  frames
}

// A port, its receiver, and the frames that have come out of that.
pub data Link { egress: Port, receiver: Receiver = Receiver.new(), delivered: List<List<u8>> = [] }

pub fn link_with(windows: [Window], limits: Limits = Limits {}) -> Link {
  Link { egress: port_with(windows, limits) }
}

pub fn open_link() -> Link { Link { egress: open_port() } }

// Gives the same log as `run`, and passes each packet to the receiver, which mustn't drop it.
pub fn Link.run(edit self, until: Tick = much_later) -> List<Text> {
  var log = List<Text>()
  while @egress.next(until) is some(event) {
    log.push(describe(event))
    if event is :sent(_) { @receive() }
  }

  log
}

fn Link.receive(edit self) {
  match @receiver.receive(@egress.packet()) {
    :express(frame) => @delivered.push(frame)
    :bulk => @delivered.push(@receiver.bulk_frame())
    :partial => {}
    :dropped(fault) => panic("{fault.meaning}")
  }
}

pub fn Link.line(self, queue: Queue) -> express.QueueReport { @egress.report().queues[queue] }
