// Every other picture waits for a suspended one, even if commands never let that resume.

import express { Port, Queue, Receiver, Tick, Transmission, Window, last_tick }
import ../fixtures { port_with, window }
import ../helpers { frame_of }

type Sorter {
  egress: Port,
  receiver: Receiver = Receiver.new(),
  pieces: List<Transmission> = [],
  pictures_out: Int = 0,
}

fn Sorter.new(windows: [Window]) -> Sorter {
  var egress = port_with(windows)
  egress.offer(0, frame_of(176))
  Sorter { egress }
}

// Each cycle starts with a command, and a picture for queue 1.
fn Sorter.run_cycles(edit self, until: Tick) {
  while @egress.now < until {
    @egress.offer(7, frame_of(60))
    @egress.offer(1, frame_of(80))
    cycle_end = @egress.now + @egress.timetable.cycle
    while @egress.next(cycle_end) is some(:sent(sent)) {
      if sent.queue != 7 { @pieces.push(sent) }
      if @receiver.receive(@egress.packet()) is :bulk { @pictures_out += 1 }
    }
  }
}

fn crowded_windows() -> List<Window> {
  [window(100, [0]), window(100, [0, 7]), window(100, []), window(110, [1]), window(100, [])]
}

test "a stuck picture stops the other camera, until its queue is emptied" {
  var sorter = Sorter.new(crowded_windows())
  sorter.run_cycles(until: 5100)
  expect sorter.pieces == [Transmission { queue: 0, start: 0, offset: 0, size: 76, left: 100 }]
  expect sorter.pieces[0].end() == 100 and sorter.pictures_out == 0
  expect sorter.egress.empty(0) == 1

  sorter.run_cycles(until: 51_000)
  first = sorter.pieces[1]
  expect (first.queue, first.start, first.end()) == (1, 5400, 5504)
  expect sorter.egress.report().queues[1].sent == 90 and sorter.pictures_out == 90
  expect sorter.receiver.discarded == 1
}

test "it isn't stuck if commands go only in protected windows" {
  var windows = crowded_windows()
  (windows[1].open, windows[2].open) = ([0], [7])
  var sorter = Sorter.new(windows)
  sorter.run_cycles(until: 51_000)
  expect sorter.pictures_out == 1 + 100
}

type Ticks = Int where 1 <= it <= 200
type PictureSize = Int where 60 <= it <= 1518

data Span { ticks: Ticks, has_pictures: Bool, has_commands: Bool }

test "a suspended picture sends a piece in each cycle that has 143 ticks free of commands" (
  spans: List<Span>,
  size: PictureSize,
) {
  var windows: List<Window> = [window(84, [0, 7])]
  for span in spans {
    var open = List<Queue>()
    if span.has_pictures { open.push(0) }
    if span.has_commands { open.push(7) }
    windows.push(window(span.ticks, open))
  }

  windows.push(window(143, [0]))
  var egress = port_with(windows), last_piece_end = 0
  egress.offer(0, frame_of(size))
  egress.offer(7, frame_of(60))
  while egress.report().queues[0].sent == 0 {
    :sent(sent) = try egress.next(last_tick) else panic("no command has a deadline")
    expect sent.start <= last_piece_end + egress.timetable.cycle
    if sent.queue == 7 { egress.offer(7, frame_of(60)) } else { last_piece_end = sent.end() }
  }
}
