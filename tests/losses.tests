// Loses pieces between a real port and a real receiver. The frames are the hardest kind to check: a
// CRC-32 is the same for `ff ff ff ff` and any number of zeros, so it can't show that some are
// gone.

import express { Receiver, Window }
import ../fixtures { all_packets, bulk_from, pieces_of, port_with, window, without }

// Returns the frames that come out of a new receiver, when the packets at some positions are lost.
fn delivered(packets: [List<u8>], is_lost: fn(Int) -> Bool) -> List<List<u8>> {
  var receiver = Receiver.new()
  bulk_from(edit receiver, without(packets, is_lost))
}

fn blank_frame(size: Size) -> List<u8> {
  List.filled_by(size, i => if i < 4 { u8(0xff) } else { u8(0) })
}

test "a blank frame is discarded, whichever of its seven pieces are lost" {
  packets = pieces_of([blank_frame(1400)])
  expect packets.size == 7 and delivered(packets, _ => false) == [blank_frame(1400)]
  for lost in 1..1 << 7 {
    expect delivered(packets, position => (lost >> position) & 1 == 1).is_empty()
  }
}

// The first and the fifth have the same count, and their first pieces have the same checksum.
test "the start of one frame is never joined to the end of another" {
  frames = List.filled_by(5, number => {
    var frame = blank_frame(600)
    frame[599] = u8(number)
    frame
  })

  packets = pieces_of(frames)
  for from in 0..packets.size {
    for to in from + 1..=packets.size {
      untouched = frames[..from / 3] + frames[to.ceil_div(3)..]
      expect delivered(packets, position => from <= position < to) == untouched
    }
  }
}

test "a lost picture isn't counted as discarded unless it was begun, but the report shows it" {
  // The second picture is cut only in the shorter window.
  (ticks, lost, discarded) = each((1000, 1, 0), (224, 1, 0), (224, 2, 1))
  var windows: List<Window> = [window(ticks, [0, 7])]
  if ticks < 1000 { windows.push(window(100, [7])) }
  var egress = port_with(windows)
  for size in [100, 200, 300] { egress.offer(0, blank_frame(size)) }

  var receiver = Receiver.new()
  packets = without(all_packets(edit egress), position => position == lost)
  sizes = bulk_from(edit receiver, packets).map(frame => frame.size)
  expect sizes == [100, 300] and egress.report().queues[0].sent == 3
  expect receiver.discarded == discarded
}
