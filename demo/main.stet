// One second on a baggage sorter's 100 Mb/s cable. A diverter gets a command every millisecond and
// the odd emergency stop, while tag cameras fill most of the wire with pictures. The same traffic
// is sent through four ports, to show what gates and cuts each do for it.

import express { Port, Queue, Receiver, Report, Tick, Timetable, Window }
import random

const nanoseconds_per_tick = 80
const cycle = 12_500  // This is one millisecond.
const cycles = 1000

const pictures: Queue = 0
const stops: Queue = 6
const commands: Queue = 7

data Offer { tick: Tick, queue: Queue, frame: List<u8> }

fn traffic() -> List<Offer> {
  var rng = random.new(2027), offers = List<Offer>()
  for start in 0..cycles * cycle by cycle {
    offers.push(Offer { tick: start, queue: commands, frame: rng.bytes(60) })
    if rng.chance(0.3) {
      offers.push(Offer { tick: start + rng.below(cycle), queue: stops, frame: rng.bytes(60) })
    }

    // Each picture arrives all at once, as a burst of full frames.
    if start % (4 * cycle) == 0 {
      tick = start + rng.below(cycle)
      for _ in 0..26 {
        offers.push(Offer { tick, queue: pictures, frame: rng.bytes(1514) })
      }
    }
  }

  offers.sorted_by(offer => offer.tick)
}

// Runs the wire up to a tick, and collects the frames that come out at the far end.
fn run(edit egress: Port, edit receiver: Receiver, until: Tick, edit received: [List<List<u8>>]) {
  while egress.next(until) is some(event) {
    :sent(sent) = event else panic("nothing in the demo has a deadline")
    match receiver.receive(egress.packet()) {
      :express(frame) => received[sent.queue].push(copy frame)
      :bulk => received[sent.queue].push(copy receiver.bulk_frame())
      :partial => {}
      :dropped(fault) => Log.line("a packet was dropped, as {fault.meaning}")
    }
  }
}

fn try_port(name: Str, take timetable: Timetable, offers: [Offer]) {
  var egress = Port.new(timetable), receiver = Receiver.new()
  var received = List.filled(8, List<List<u8>>())
  for offer in offers {
    run(edit egress, edit receiver, offer.tick, edit received)
    egress.offer(offer.queue, offer.frame)
  }

  run(edit egress, edit receiver, cycles * cycle, edit received)
  print_row(name, egress.report(), count_intact(offers, received), offers.size)
}

fn count_intact(offers: [Offer], received: [List<List<u8>>]) -> Int {
  var positions = [0; 8], intact = 0
  for offer in offers {
    if received[offer.queue].get(positions[offer.queue]) == offer.frame { intact += 1 }
    positions[offer.queue] += 1
  }

  intact
}

fn print_row(name: Str, report: Report, intact: Int, offered: Int) {
  print_columns(name, [
    microseconds(report.queues[commands].worst_wait),
    microseconds(report.queues[stops].worst_wait),
    microseconds(report.queues[pictures].worst_wait),
    "{report.cuts}",
    "{(100.0 * F64(report.wasted()) / F64(report.ticks)).to_fixed(2)}%",
    "{intact}/{offered}",
  ])
}

fn microseconds(ticks: Int) -> Text { (F64(ticks * nanoseconds_per_tick) / 1000.0).to_fixed(1) }

fn print_columns(name: Str, cells: [Text]) {
  Console.print(name.pad_end(15) + cells.map(cell => cell.pad_start(11)).join(""))
}

fn main() {
  offers = traffic()
  always_open = [Window { ticks: cycle, open: [pictures, stops, commands] }]

  // The first window is protected, and has just enough room for a command.
  gated = [
    Window { ticks: 84, open: [commands] },
    Window { ticks: cycle - 84, open: [pictures, stops] },
  ]

  // An express frame is never cut, so making every queue express turns cutting off.
  all_queues = [pictures, stops, commands]
  urgent = [stops, commands]

  Console.print("                   worst wait, in microseconds")
  print_columns("", ["command", "stop", "picture", "cuts", "wasted", "intact"])
  try_port("priority only", Timetable.new(always_open, express: all_queues), offers)
  try_port("gates", Timetable.new(gated, express: all_queues), offers)
  try_port("cuts", Timetable.new(always_open, express: urgent), offers)
  try_port("gates and cuts", Timetable.new(gated, express: urgent), offers)
}
