fn chunk_of(points: [Point]) -> Chunk {
  var chunk = Chunk.new(min_capacity + 20 * points.size)
  for point in points { chunk.append_bits(point.time, point.bits) }
  chunk
}

fn in_order(points: [Point]) -> List<Point> { points.sorted_by(point => point.time) }

test "an empty chunk has no points" {
  chunk = Chunk.new(min_capacity)
  expect chunk.count == 0 and chunk.last_time() is none and chunk.points().count() == 0
}

test "any points come back as they went in" (unsorted: List<Point>) {
  points = in_order(unsorted)
  chunk = chunk_of(points)
  expect chunk.points().list() == points
  expect chunk.count == points.size and chunk.last_time() == points.last()?.time
}

test "zeros, infinities and NaN patterns come back bit for bit, after one another" {
  patterns: List<u64> = [
    0,
    0x8000_0000_0000_0000,  // Negative zero
    1,                      // The smallest subnormal
    0x7ff0_0000_0000_0000,  // Infinity
    0xfff0_0000_0000_0000,
    0x7ff8_0000_0000_0000,  // Quiet NaNs
    0xfff8_0000_0000_0000,
    0xffff_ffff_ffff_ffff,
    0x7ff0_0000_0000_0001,  // Signaling NaNs
    0x7ff0_0000_0000_0002,
  ]

  var points = List<Point>()
  for first in patterns {
    for second in patterns {
      for bits in [first, second] { points.push(Point { time: points.size, bits }) }
    }
  }

  expect chunk_of(points).points().list() == points
}

test "a float keeps the sign of its zero, and a NaN stays one" {
  var chunk = Chunk.new(100)
  for value in [0.0, -0.0, 0.0 / 0.0] { chunk.append(7, value) }
  readings = chunk.points().map(point => point.value())
  expect 1.0 / readings[0] > 0.0 and 1.0 / readings[1] < 0.0 and readings[2].is_nan()
}

test "times can tie, and be as far apart as Ints can" {
  times = [Int.min_value(), Int.min_value() + 1, -1, 0, Int.max_value() - 1, Int.max_value()]
  for a in times {
    for b in times {
      for c in times {
        points = in_order([a, b, c].map(time => Point { time, bits: 5 }))
        expect chunk_of(points).points().list() == points
      }
    }
  }
}

test "an earlier point is refused, and the next one is stored as if it had never come" {
  var chunk = Chunk.new(100)
  chunk.append(10, 1.5)
  var untouched = copy chunk
  expect chunk.append(9, 2.5) fails :out_of_order(10)
  expect chunk.append(Int.min_value(), 2.5) fails :out_of_order(10)
  chunk.append(20, 2.5)
  untouched.append(20, 2.5)
  expect chunk == untouched
}

test "a chunk is full only when the point at hand doesn't fit" {
  var chunk = Chunk.new(min_capacity)
  chunk.append_bits(0, 0)  // This takes 74 of the 160 bits.
  for _ in 0..42 { chunk.append_bits(0, 0) }
  before = copy chunk
  expect chunk.append_bits(0, 1) fails :full
  expect chunk == before

  chunk.append_bits(0, 0)
  expect chunk.append_bits(0, 0) fails :full
  expect chunk.append_bits(-1, 0) fails :out_of_order(0)
  expect chunk.points().count() == 44
}

test "the smallest chunk has room for any point" (point: Point) {
  var chunk = Chunk.new(min_capacity)
  expect chunk.append_bits(point.time, point.bits) succeeds
}

test "a steady series costs two bits a point" {
  var chunk = Chunk.new(300)
  for i in 0..2 { chunk.append(1_800_000_000_000 + 15_000 * i, 21.3) }
  start = chunk.end
  for i in 2..1002 { chunk.append(1_800_000_000_000 + 15_000 * i, 21.3) }
  expect chunk.end - start == 2 * 1000
}

test "a refusal says why" {
  expect "{Refusal.out_of_order(10)}" == "the point is earlier than the last one, at 10"
  expect "{Refusal.full}" == "the chunk has no room for the point"
}

test "a cursor that has caught up goes on when the chunk grows" {
  var chunk = Chunk.new(min_capacity), cursor = Cursor.new()
  expect cursor.next(chunk) is none
  for time in 0..500 {
    point = Point { time: time * time, bits: (F64(time % 37) / 10.0).bits() }
    chunk.grow_to(min_capacity + 20 * time)
    chunk.append_bits(point.time, point.bits)
    expect cursor.next(chunk) == point
    expect cursor.next(chunk) is none
  }
}

test "each cursor keeps its own place" {
  points = List.filled_by(3, time => Point { time, bits: u64(time) })
  chunk = chunk_of(points)
  var ahead = Cursor.new(), behind = Cursor.new()
  expect ahead.next(chunk) == points[0] and ahead.next(chunk) == points[1]
  expect behind.next(chunk) == points[0] and ahead.next(chunk) == points[2]
}

test "a chunk never shrinks" {
  var chunk = Chunk.new(100)
  chunk.grow_to(50)
  expect chunk == Chunk.new(100)
}

test "a cursor isn't carried over to the next chunk" {
  var cursor = Cursor.new()
  _ = cursor.next(chunk_of([Point { time: 1, bits: 1 }]))
  later = chunk_of([Point { time: 2, bits: 1 }, Point { time: 3, bits: 1 }])
  expect cursor.next(later) fails WrongChunk {}
}

test "a cursor doesn't go back to an earlier copy of its chunk" {
  points = List.filled_by(2, time => Point { time, bits: 1 })
  var cursor = Cursor.new()
  for point in points { expect cursor.next(chunk_of(points)) == point }
  expect cursor.next(chunk_of(points[..1])) fails WrongChunk {}
}
