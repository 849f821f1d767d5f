import ../tests/helpers { hex_bytes, plain_bytes, reading, with_checksum }

test "the format, worked by hand" {
  start = Int.min_value()
  points = [(0, 0x30), (3, 0x30), (6, 0x10), (8, 0xffff_0000), (10, 0x10)].map(((time, bits)) => {
    Point { time: start + time, bits: u64(bits) }
  })

  codes = [
    "1  101 001000 100000 11",  // No change in spacing, and a new span of 2 bits from bit 4.
    "01 0110  0",  // The spacing grows by 3, and the value repeats.
    "1  100 01",  // The value changes within the span.
    "01 1000  111 0000000 000010 111100 1111111111111111",  // 1 less, and against slot 0.
    "1  110 0100000",  // The value in slot 2.
  ]

  bytes = plain_bytes(bits_of(codes.join("")))
  expect chunk_of(points).bytes() == bytes
  expect Chunk.from_bytes(bytes).points().list() == points
  expect Chunk.new(100).bytes() == [1, 64, 0, 0, 0, 0, 0, 0]
}

test "a code that isn't the shortest is accepted" {
  // An unchanged spacing in one group, and a repeat that names its slot.
  points = Chunk.from_bytes(plain_bytes(bits_of("01 0000  110 0000000"))).points().list()
  expect points == [Point { time: Int.min_value(), bits: 0 }]
}

test "a loaded chunk is the one that was saved" (unsorted: List<Point>) {
  chunk = chunk_of(in_order(unsorted))
  var loaded = Chunk.from_bytes(chunk.bytes())
  loaded.grow_to(chunk.capacity)
  expect loaded == chunk
}

// The proofs leave out the hash tables, which decide the bytes of the points that are appended
// next.
test "so is one that's saved at any point of a series that reuses its slots" {
  var chunk = Chunk.new(4000)
  for i in 0..400 {
    chunk.append(15 * i, F64((i - i % 5 / 4) * 37 % 211) / 10.0)
    var loaded = Chunk.from_bytes(chunk.bytes())
    loaded.grow_to(chunk.capacity)
    expect loaded == chunk
  }
}

test "bytes that are cut short anywhere, or run on, are refused" {
  chunk = chunk_of(List.filled_by(50, i => Point { time: i * i, bits: (F64(i % 7) / 10.0).bits() }))
  bytes = chunk.bytes()
  expect Chunk.from_bytes(bytes).count == 50
  for size in 0..bytes.size { expect Chunk.from_bytes(bytes[..size]) fails :wrong_size }
  expect Chunk.from_bytes(concat([bytes, "\0"])) fails :wrong_size
}

test "each kind of damage is named" {
  expect Chunk.from_bytes([3, 64, 0, 0, 0, 0, 0, 0]) fails :unknown_version(3)
  expect Chunk.from_bytes([2, 64, 0, 0, 0, 0, 0, 0]) fails :wrong_size
  expect Chunk.from_bytes([1, 63, 0, 0, 0, 0, 0, 0]) fails :wrong_size
  expect Chunk.from_bytes([1, 255, 255, 255, 255, 255, 255, 255]) fails :wrong_size

  // A code that runs past the end, a span that runs off the word, and a time that goes back.
  expect Chunk.from_bytes(plain_bytes(bits_of("1 0  1 110 000"))) fails :bad_point(1)
  expect Chunk.from_bytes(plain_bytes(bits_of("1 0  1 101 111111 100000 11"))) fails :bad_point(1)
  expect Chunk.from_bytes(plain_bytes(bits_of("01 0100 0  01 1000 0"))) fails :bad_point(1)

  // A stray bit in the padding.
  expect Chunk.from_bytes([1, 66, 0, 0, 0, 0, 0, 0, 0b1000_0001]) fails :bad_point(1)
}

test "damage says what it is" {
  expect "{Damaged.wrong_size}" == "the chunk is cut short, or has extra bytes"
  expect "{Damaged.unknown_version(3)}" == "the chunk's format has the unknown version 3"
  expect "{Damaged.bad_checksum}" == "the chunk doesn't match its checksum"
  expect "{Damaged.bad_point(3)}" == "the chunk is damaged at point 3"
}

test "after any flipped bit, a chunk is refused or is in order and can be appended to" {
  chunk = chunk_of(List.filled_by(30, i => Point { time: i * i, bits: (F64(i % 7) / 10.0).bits() }))
  for bit in 0..8 * chunk.bytes().size {
    var bytes = copy chunk.bytes()
    bytes[bit / 8] ^= u8(1) << (bit % 8)
    var loaded = Chunk.from_bytes(bytes) catch _ { continue }
    points = loaded.points().list()
    expect points.size == loaded.count and points == in_order(points)

    next = Point { time: Int.max_value(), bits: 0.3.bits() }
    loaded.grow_to(bytes.size + 20)
    loaded.append_bits(next.time, next.bits)
    expect loaded.points().list() == points + [next]
  }
}

test "an empty chunk's sealed form" {
  sealed = hex_bytes("02 40000000000000 0000000000000000 4b15e0a1")
  expect Chunk.new(100).sealed_bytes() == sealed
  loaded = Chunk.from_bytes(sealed)
  expect loaded.points().count() == 0 and loaded.id == 0 and loaded.capacity == 28
}

test "the sealed form of three temperatures" {
  points = "005ef0ffffffffffffd3cccccccccc5403448f02edaaaaaaaaaa7a01"
  sealed = hex_bytes("02 1f010000000000 {points} 0700000000000000 bb099dcd")
  expect thermometer().sealed_bytes() == sealed

  loaded = Chunk.from_bytes(sealed)
  expect loaded.points().list() == temperatures and loaded.id == 7 and loaded.capacity == 36
  expect loaded.bytes() == hex_bytes("01 1f010000000000 {points}")
  expect loaded == thermometer()
}

test "the largest id, negative zero and a NaN pattern come back from the sealed form" {
  points = [reading(-5, -0.0), Point { time: -5, bits: 0x7ff0_0000_0000_0002 }]
  loaded = Chunk.from_bytes(chunk_of(points, id: 18446744073709551615).sealed_bytes())
  expect loaded.id == 18446744073709551615 and loaded.points().list() == points
  expect points[0].bits == 1 << 63
}

fn sealed_with(at: Int, byte: u8) -> List<u8> {
  var bytes = thermometer().sealed_bytes()
  bytes[at] = byte
  bytes
}

test "a flipped bit in a sealed chunk doesn't load as other readings" {
  var bytes = thermometer().sealed_bytes()
  bytes[23] ^= 0x80
  expect Chunk.from_bytes(bytes) fails :bad_checksum
}

test "loading reports the first kind of damage that a sealed form has" {
  sealed = thermometer().sealed_bytes()
  expect Chunk.from_bytes(sealed_with(0, 3)[..7]) fails :wrong_size
  expect Chunk.from_bytes(sealed_with(0, 3)) fails :unknown_version(3)
  expect Chunk.from_bytes(sealed_with(0, 0)[..8]) fails :unknown_version(0)
  expect Chunk.from_bytes(sealed_with(0, 1)) fails :wrong_size
  expect Chunk.from_bytes(sealed_with(2, 0)) fails :wrong_size
  for size in 0..sealed.size { expect Chunk.from_bytes(sealed[..size]) fails :wrong_size }
  expect Chunk.from_bytes(concat([sealed, "\0"])) fails :wrong_size

  // The header's size, within the same byte, and then the id and the checksum.
  expect Chunk.from_bytes(sealed_with(1, 0x1e)) fails :bad_checksum
  expect Chunk.from_bytes(sealed_with(36, 0x06)) fails :bad_checksum
  expect Chunk.from_bytes(sealed_with(47, 0xcc)) fails :bad_checksum
}

test "a stray bit is a bad checksum, or with a fresh checksum, a bad point" {
  stray = sealed_with(35, 0x81)
  expect Chunk.from_bytes(stray) fails :bad_checksum
  expect Chunk.from_bytes(with_checksum(stray[..44])) fails :bad_point(3)
}

test "a sealed header that doesn't count itself is the wrong size, even with a good checksum" {
  end = each(0, 56, 63)
  var bytes = List<u8>()
  bytes.put_le64(u64(end) * 256 + 2)
  bytes.grow_to((end + 7) / 8 + 8, 0)
  expect Chunk.from_bytes(with_checksum(bytes)) fails :wrong_size
}
