import express { Limits, Port, Receiver, Timetable, Window, last_tick }
import ../helpers { frame_of }

test "with the limits raised, a whole picture survives thousands of cuts" {
  picture = frame_of(1_000_000)
  timetable = Timetable.new([Window { ticks: 224, open: [0] }, Window { ticks: 1, open: [] }], [])
  var egress = Port.new(timetable, Limits { max_frame: picture.size, queue_bytes: picture.size })
  var receiver = Receiver.new(picture.size)
  egress.offer(0, picture)
  while egress.has_frames() {
    :sent(sent) = try egress.next(last_tick) else panic("the picture was dropped")
    expect receiver.receive(egress.packet()) == if sent.left == 0 { :bulk } else { :partial }
  }

  expect receiver.bulk_frame() == picture and egress.report().cuts == 4999
}
