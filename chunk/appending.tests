test "any points come back as they went in" (unsorted: List<Point>) {
  points = in_order(unsorted)
  chunk = chunk_of(points)
  expect chunk.points().list() == points
  expect chunk.count == points.size and chunk.last_time() == points.last()?.time
}

test "zeros, infinities and NaN patterns come back bit for bit, after one another" {
  patterns: List<u64> = [
    0,
    0x8000_0000_0000_0000,  // Negative zero
    1,                      // The smallest subnormal
    0x7ff0_0000_0000_0000,  // Infinity
    0xfff0_0000_0000_0000,
    0x7ff8_0000_0000_0000,  // Quiet NaNs
    0xfff8_0000_0000_0000,
    0xffff_ffff_ffff_ffff,
    0x7ff0_0000_0000_0001,  // Signaling NaNs
    0x7ff0_0000_0000_0002,
  ]

  var points = List<Point>()
  for first in patterns {
    for second in patterns {
      for bits in [first, second] { points.push(Point { time: points.size, bits }) }
    }
  }

  expect chunk_of(points).points().list() == points
}

test "a float keeps the sign of its zero, and a NaN stays one" {
  var chunk = Chunk.new(100)
  for value in [0.0, -0.0, 0.0 / 0.0] { chunk.append(7, value) }
  readings = chunk.points().map(point => point.value())
  expect 1.0 / readings[0] > 0.0 and 1.0 / readings[1] < 0.0 and readings[2].is_nan()
}

test "times can tie, and be as far apart as Ints can" {
  times = [Int.min_value(), Int.min_value() + 1, -1, 0, Int.max_value() - 1, Int.max_value()]
  for a in times {
    for b in times {
      for c in times {
        points = in_order([a, b, c].map(time => Point { time, bits: 5 }))
        expect chunk_of(points).points().list() == points
      }
    }
  }
}

test "a steady series costs two bits a point" {
  var chunk = Chunk.new(300)
  for i in 0..2 { chunk.append(1_800_000_000_000 + 15_000 * i, 21.3) }
  start = chunk.writer.end
  for i in 2..1002 { chunk.append(1_800_000_000_000 + 15_000 * i, 21.3) }
  expect chunk.writer.end - start == 2 * 1000
}

test "an earlier point is refused, and the next one is stored as if it had never come" {
  var chunk = Chunk.new(100)
  chunk.append(10, 1.5)
  var untouched = copy chunk
  expect chunk.append(9, 2.5) fails :out_of_order(10)
  expect chunk.append(Int.min_value(), 2.5) fails :out_of_order(10)
  chunk.append(20, 2.5)
  untouched.append(20, 2.5)
  expect chunk == untouched
}

test "a chunk is full only when the point at hand doesn't fit" {
  var chunk = Chunk.new(min_capacity)
  chunk.append_bits(0, 0)  // This takes 74 of the 160 bits after the header.
  for _ in 0..42 { chunk.append_bits(0, 0) }
  before = copy chunk
  expect chunk.append_bits(0, 1) fails :full
  expect chunk == before

  chunk.append_bits(0, 0)
  expect chunk.append_bits(0, 0) fails :full
  expect chunk.append_bits(-1, 0) fails :out_of_order(0)
  expect chunk.points().count() == 44
}

// Refusal is decided on another path near the end, so this ends at every distance from it.
test "a point of any size is accepted exactly when it fits" (point: Point, second: Point) {
  points = in_order([point, second, Point { time: point.time, bits: point.bits ^ 0x30 }])
  for repeats in 0..90 {
    var roomy = chunk_of(List.filled(1 + repeats, points[0]))
    roomy.grow_to(200)
    for next in points[1..] {
      var tight = Chunk.from_bytes(roomy.bytes()), short = copy tight
      roomy.append_bits(next.time, next.bits)
      size = max(roomy.bytes().size, min_capacity)
      tight.grow_to(size)
      expect tight.append_bits(next.time, next.bits) succeeds
      expect tight.bytes() == roomy.bytes()
      if size > short.capacity {
        short.grow_to(size - 1)
        expect short.append_bits(next.time, next.bits) fails :full
      }
    }
  }
}

test "the smallest chunk has room for any point" (point: Point) {
  var chunk = Chunk.new(min_capacity)
  expect chunk.append_bits(point.time, point.bits) succeeds
}

test "a refusal says why" {
  expect "{Refusal.out_of_order(10)}" == "the point is earlier than the last one, at 10"
  expect "{Refusal.full}" == "the chunk has no room for the point"
}
