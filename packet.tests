import crc

fn sealed(header: Header, body: [u8], check: u32) -> List<u8> {
  var packet = concat([[u8(0); 8], body, [u8(0); 4]])
  seal(edit packet, header, check)
  packet
}

fn code_of(header: Header) -> u8 { sealed(header, [], 0)[6] }

test "an express packet is an ordinary Ethernet one" {
  zeros = [u8(0); 60]
  packet = sealed(:express, zeros, crc.crc32(0, zeros))
  expect packet[..8] == [0x55, 0x55, 0x55, 0x55, 0x55, 0x55, 0x55, 0xd5]
  expect packet[68..] == [0x08, 0x89, 0x12, 0x04]
}

test "a piece's code has its frame's number, and a later piece's count" {
  counts: List<Count> = [0, 1, 2, 3]
  expect counts.map(n => code_of(:first(0, n))) == [0xb8, 0xb9, 0xba, 0xbb]
  expect counts.map(n => code_of(:later(0, n, 3 - n))) == [0xa3, 0xa6, 0xa9, 0xac]
}

test "a bulk header ends with the CRC-8 of the rest" {
  expect sealed(:first(0x0102_0304_0506, 0), [], 0)[7] == 0xc1
  expect sealed(:later(0x0102_0304_0506, 0, 0), [], 0)[7] == 0xd3
}

test "a bulk packet starts with its serial number, high byte first" {
  header = each(Header.first(0x0102_0304_0506, 0), :later(0x0102_0304_0506, 0, 0))
  expect sealed(header, [], 0)[..6] == [1, 2, 3, 4, 5, 6]
}

test "a checksum's low half is inverted when more follows, and otherwise every other bit" {
  expect sealed(:first(0, 0), [], checksum(0x0412_8908, [1], is_last: true))[8..]
    == [0x5d, 0xdc, 0x47, 0x51]
  expect sealed(:first(0, 0), [], checksum(0x0412_8908, [1], is_last: false))[8..]
    == [0xf7, 0x76, 0x12, 0x04]
}

test "a checksum's top bit makes the ones in it and its piece even" {
  expect checksum(0, [0x30, 0x03], is_last: false) == 0x0000_ffff
  expect checksum(0, [0x30, 0x01], is_last: false) == 0x8000_ffff
  expect checksum(1, [0x30, 0x03], is_last: true) == 0xd555_5554
}

test "a packet reads back as it was sealed" (header: Header, extra: List<u8>, check: u32) {
  body = concat([[u8(7); 60], extra])
  packet = sealed(header, body, check)
  expect parse(packet) == Parts { header, body, check }
}

// Whether the packet reads as another header, with up to `flips` of its first `bits` bits flipped.
fn can_be_misread(edit packet: [u8], header: Header, flips: Int, bits: Size) -> Bool {
  if parse(packet) is some(parts) and parts.header != header { return true }
  if flips == 0 { return false }
  for bit in 0..bits {
    packet[bit / 8] ^= u8(1 << (bit % 8))
    if can_be_misread(edit packet, header, flips - 1, bit) { return true }
    packet[bit / 8] ^= u8(1 << (bit % 8))
  }

  false
}

test "no flips of up to three bits turn one header into another" (serial: Serial) {
  var headers: List<Header> = [:express]
  for frame in u8(0)..4 {
    headers.push(:first(serial, frame))
    for piece in u8(0)..4 { headers.push(:later(serial, frame, piece)) }
  }

  for header in headers {
    var packet = sealed(header, [u8(0); 60], 0)
    expect not can_be_misread(edit packet, header, flips: 3, bits: 64)
  }
}

test "a packet below the minimum length isn't read" {
  expect parse(sealed(:express, [u8(0); 59], 0)) is none
  expect parse([]) is none
}

test "only 21 headers are known" {
  var known = 0
  for first in 0..256 {
    for second in 0..256 {
      known += Int(parse_header([0, 0, 0, 0, 0, 0, u8(first), u8(second)]) is not none)
    }
  }

  expect known == 1 + 4 + 4 * 4
}
