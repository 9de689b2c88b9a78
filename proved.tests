import ./helpers { frame_of }

// The law is about calls that return, so this checks that one does.
test "a frame can be sent in pieces" {
  var far_end = Receiver.new()
  send_in_pieces(
    edit far_end,
    frame_of(1518),
    (1 << 48) - 2,
    3,
    [60, 61, 200, 60, 60, 900, 700],
    frame_of(60, seed: 2),
  )
  expect far_end.bulk_frame() == frame_of(1518)
}
