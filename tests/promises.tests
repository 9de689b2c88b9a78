// The deadline that a timetable can promise.

import express { Limits, Port, Queue, Tick, Timetable, Window }
import random
import ../fixtures { window }

// Returns queue 7's promised times for 60 bytes and for 61.
fn promises(windows: [Window]) -> (Int?, Int?) {
  timetable = Timetable.new(windows, express: [6, 7])
  expect timetable.promised_time(0, 60) is none and timetable.promised_time(7, 59) is none
  (timetable.promised_time(7, 60), timetable.promised_time(7, 61))
}

test "a command that just misses its only opening takes a whole cycle more" {
  expect promises([window(84, [7]), window(12_416, [0])]) == (12_583, none)
}

test "pictures add 143 ticks to the promise, unless every window is protected" {
  expect promises([window(1000, [0, 6, 7])]) == (227, 228)
  expect promises([window(1000, [7])]) == (84, 85)
}

test "pictures can make a command miss an opening, but only from outside a protected window" {
  expect promises([window(500, [0, 7]), window(500, [0])]) == (810, 812)
  expect promises([window(500, [0]), window(300, [7]), window(200, [0, 7])]) == (784, 785)
}

test "a promise is as quick to work out for the longest cycle" {
  half = 1 << 47
  expect promises([window(half, [0, 7]), window(half, [0])]) == (half + 310, half + 312)
  expect promises([window(84, [7]), window(2 * half - 84, [0])]) == (2 * half + 83, none)
}

// Alone or in pairs, these fall on both sides of 84 and 143 ticks.
const lengths = [1, 2, 58, 59, 83, 84, 85, 142, 143, 144, 227]

fn any_windows(edit rng: random.Rng) -> List<Window> {
  gates: List<List<Queue>> = [[], [0], [7], [7], [0, 7], [0, 7]]
  var windows = List<Window>()
  for _ in 0..rng.between(1, 8) {
    ticks = if rng.chance(0.7) { lengths[rng.below(lengths.size)] } else { rng.between(1, 400) }
    windows.push(window(ticks, gates[rng.below(gates.size)]))
  }

  windows
}

// Tries an offer to queue 7 at every tick of the cycle, and uses none of the package's code.
fn plain_promise(windows: [Window], size: Int) -> Int? {
  var open = List<List<Queue>>()
  for each_window in windows { open.grow_by(each_window.ticks, each_window.open) }

  var longest = 0
  for offered_at in 0..open.size {
    var end = offered_at, open_for = 0
    while end < offered_at + 143 and open[end % open.size].has(0) { end += 1 }
    while open_for < size + 24 {
      open_for = if open[end % open.size].has(7) { open_for + 1 } else { 0 }
      end += 1
      if end > offered_at + 143 + open.size + size + 24 { return none }
    }

    longest = max(longest, end - offered_at)
  }

  longest
}

test "the promise is the longest time over every tick of the cycle" (seed: u64) {
  set_time_limit(120s)
  var rng = random.new(seed)
  windows = any_windows(edit rng)
  size = [60, 60, 61, 119, rng.between(60, 400)][rng.below(5)]
  expect Timetable.new(windows, express: [7]).promised_time(7, size) == plain_promise(windows, size)
}

// Offers a picture, which may be refused. Those of 119 bytes hold the wire for longest.
fn offer_picture(edit egress: Port, edit rng: random.Rng) {
  size = [60, 119, 119, 120, 179, rng.between(60, 500)][rng.below(6)]
  egress.offer(0, List.filled(size, u8(0))) catch _ {}
}

// Runs to `until`, with pictures coming all the while.
fn run_amid_pictures(edit egress: Port, edit rng: random.Rng, until: Tick) {
  while egress.now < until {
    if rng.chance(0.5) { offer_picture(edit egress, edit rng) }
    pause = min(egress.now + rng.between(1, 300), until)
    while egress.next(pause) is some(event) { expect event is :sent(_) }
  }
}

test "a lone command that's given the promised time is sent, whatever the pictures do" (seed: u64) {
  set_time_limit(120s)
  var rng = random.new(seed)
  timetable = Timetable.new(any_windows(edit rng) + [window(85, [0, 7])], express: [7])
  command = List.filled(rng.between(60, 61), u8(0))
  time = try timetable.promised_time(7, command.size)
  var egress = Port.new(timetable, Limits { queue_bytes: 1000 })
  for number in 1..=100 {
    run_amid_pictures(edit egress, edit rng, until: egress.now + rng.below(timetable.cycle))
    offer_picture(edit egress, edit rng)
    run_amid_pictures(edit egress, edit rng, until: egress.now + rng.below(3))

    deadline = egress.now + time
    egress.offer(7, command, deadline)
    run_amid_pictures(edit egress, edit rng, until: deadline)
    expect egress.report().queues[7].sent == number
  }
}
