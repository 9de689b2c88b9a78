import ./helpers { frame_of }

type Step = push(u8) | remove(u8)
type Steps = List<Step> where it.size <= 100

fn deadline_at(now: Int) -> Int? {
  if now % 3 == 0 { none } else { 1000 - now }
}

test "it behaves like a list of frames" (spare: u8, steps: Steps) {
  capacity = 315 + Int(spare)
  var queue = FrameQueue.new(capacity), model = List<(List<u8>, Int)>()
  for now, step in steps {
    match step {
      :push(extra) => {
        frame = frame_of(60 + Int(extra), seed: now)
        fits = model.sum(entry => entry.0.size) + frame.size <= capacity
        expect queue.has_room(frame.size) == fits
        if fits {
          queue.push(frame, now, deadline_at(now))
          model.push((frame, now))
        }
      }
      :remove(skip) => if not model.is_empty() {
        (frame, offered_at) = model.remove(0)
        expect queue.first()
          == Waiting { size: frame.size, offered_at, deadline: deadline_at(offered_at) }
        offset = Int(skip) % frame.size
        var out = List.filled(frame.size - offset, u8(0))
        queue.read_first(offset, edit out)
        expect out == frame[offset..]
        queue.remove_first()
      }
    }

    expect queue.is_empty() == model.is_empty() and queue.count() == model.size
    expect queue.get(1)?.offered_at == model.get(1).map(entry => entry.1)
  }
}

test "the shortest frames can fill it to the last byte" {
  var queue = FrameQueue.new(180)
  for now in 0..3 { queue.push(frame_of(60), now) }
  expect not queue.has_room(1)
  queue.remove_first()
  queue.push(frame_of(60), 3)
  expect queue.first().offered_at == 1
}

test "clearing it, or keeping only its first frame, frees the rest wherever the rings have got to" {
  var queue = FrameQueue.new(250)
  for _ in 0..each(0..8) {
    queue.push(frame_of(70), 0)
    queue.remove_first()
  }

  for seed in 0..3 { queue.push(frame_of(80, seed), 0) }
  var expected = List<List<u8>>()
  if each(true, false) {
    queue.keep_only_first()
    expected.push(frame_of(80, seed: 0))
  } else {
    queue.clear()
  }

  room = 250 - 80 * expected.size
  expect queue.count() == expected.size and not queue.has_room(room + 1)
  queue.push(frame_of(room, seed: 3), 0)
  expected.push(frame_of(room, seed: 3))
  for frame in expected {
    var out = List.filled(queue.first().size, u8(0))
    queue.read_first(0, edit out)
    expect out == frame
    queue.remove_first()
  }

  expect queue.is_empty()
}
