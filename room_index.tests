type Room = Int where 0 <= it <= 12
type Rooms = List<Room> where it.size <= 40

fn expect_as_a_scan(rooms: [Int], most_needed: Int) {
  index = RoomIndex.new(rooms)
  for from in 0..=rooms.size {
    for needed in 1..=most_needed {
      expected = rooms[from..].find_where(room => room >= needed).map(at => from + at)
      expect index.find(from, needed) == expected
    }
  }
}

test "it finds the same window as a scan" (rooms: Rooms) {
  expect_as_a_scan(rooms.map(room => Int(room)), 13)
}

test "it leaps no further than it should, where the rooms keep growing" {
  dip = each(2, 3, 1000)
  expect_as_a_scan(List.filled_by(100, at => if at % dip == 0 { at / 2 } else { at }), 101)
}

fn RoomIndex.hops(self, from: Size, needed: Int) -> Int {
  var at = from, hops = 0
  while at < @entries.size and @entries[at].room < needed {
    at = hop(@entries, at, needed)
    hops += 1
  }

  hops
}

test "any number of equally short openings are passed in two hops" {
  var rooms = List.filled_by(each(2, 200, 20_000), at => if at % 2 == 0 { 84 } else { 0 })
  rooms.push(300)
  index = RoomIndex.new(rooms)
  for from in 0..rooms.size { expect index.hops(from, 224) <= 2 }
}

test "a full-size frame takes few hops, even if each opening is a tick longer than the last" {
  repeats = each(1, 20)
  index = RoomIndex.new(List.filled_by(1600 * repeats, at => at / repeats))
  for from in 0..1600 * repeats by 7 * repeats {
    for needed in 84..=1542 by 27 { expect index.hops(from, needed) <= 26 }
  }
}

test "a gate that never opens takes no memory" { expect RoomIndex.new([0; 100]).entries.is_empty() }
