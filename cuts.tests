test "a frame that fits goes whole" {
  expect largest_piece(1500, 1524) == 1500
  expect largest_piece(60, 84) == 60
}

test "a frame that doesn't fit is cut as late as it can be" {
  expect largest_piece(1500, 500) == 476
  expect largest_piece(1500, 84) == 60
}

test "a cut moves earlier, to leave enough for the last piece" {
  expect largest_piece(1500, 1523) == 1440
  expect largest_piece(120, 143) == 60
}

test "nothing is sent if either piece would be too short" {
  expect largest_piece(1500, 83) is none
  expect largest_piece(119, 142) is none
  expect largest_piece(60, Int.min_value()) is none
}

test "the least room is just enough for a piece" {
  unsent = each(60, 61, 119, 120, 1500)
  expect largest_piece(unsent, least_room(unsent)) is not none
  expect largest_piece(unsent, least_room(unsent) - 1) is none
}

test "a transmission can be cut from its 60th byte until 60 are left" {
  expect earliest_cut(1500, -8) == 60
  expect earliest_cut(1500, 700) == 700
  expect earliest_cut(1500, 1440) == 1440
  expect earliest_cut(1500, 1441) is none
  expect earliest_cut(119, 0) is none
}
