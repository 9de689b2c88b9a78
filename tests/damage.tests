// Damages packets between a real port and a real receiver. A frame may be lost that way, but
// nothing may come out that wasn't sent.

import express { Port, Receiver, Timetable, Window, last_tick }
import ../helpers { frame_of }

type Traffic { command: List<u8>, pictures: List<List<u8>>, packets: List<List<u8>> = [] }

// Three pieces of a picture, with a command after the first, and then a picture that isn't cut.
fn Traffic.new() -> Traffic {
  var traffic = Traffic { command: frame_of(60), pictures: [frame_of(300, 2), frame_of(60, 3)] }
  windows = [Window { ticks: 144, open: [0] }, Window { ticks: 84, open: [7] }]
  var egress = Port.new(Timetable.new(windows, express: [7]))
  egress.offer(7, traffic.command)
  for picture in traffic.pictures { egress.offer(0, picture) }
  while egress.next(last_tick) is not none { traffic.packets.push(copy egress.packet()) }
  expect traffic.packets.size == 5
  traffic
}

// Flips the bits of `flips` in one packet, from byte `at` on.
fn Traffic.expect_nothing_false(self, victim: Size, at: Size, flips: [u8]) {
  var receiver = Receiver.new(), damaged = copy @packets[victim]
  for i, bits in flips { damaged[at + i] ^= bits }
  for position, bytes in @packets {
    match receiver.receive(if position == victim { damaged[..] } else { bytes[..] }) {
      :express(frame) => expect frame == @command
      :bulk => expect @pictures.has(copy receiver.bulk_frame())
      :partial | :dropped(_) => {}
    }
  }
}

test "no damage to one byte of a header turns a picture into a command, or the reverse" {
  traffic = Traffic.new()
  victim = each(0..5)
  for at in 0..8 {
    for bits in 1..256 { traffic.expect_nothing_false(victim, at, [u8(bits)]) }
  }
}

test "a short run of inverted bytes doesn't make part of a picture look whole" {
  traffic = Traffic.new()
  victim = each(0..5)
  for length in 1..=3 {
    for at in 0..=traffic.packets[victim].size - length {
      traffic.expect_nothing_false(victim, at, List.filled(length, u8(0xff)))
    }
  }
}
