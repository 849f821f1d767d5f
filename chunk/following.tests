import ../tests/helpers { plain_bytes, reading }

fn zeros_at(times: [Int]) -> Chunk { chunk_of(times.map(time => Point { time, bits: 0 })) }

fn cursor_after(chunk: Chunk) -> Cursor {
  var cursor = Cursor.new()
  for point in chunk.points() { expect cursor.next(chunk) == point }
  cursor
}

test "a cursor that has caught up goes on when the chunk grows" {
  var chunk = Chunk.new(min_capacity), cursor = Cursor.new()
  expect cursor.next(chunk) is none
  for time in 0..500 {
    point = Point { time: time * time, bits: (F64(time % 37) / 10.0).bits() }
    chunk.grow_to(min_capacity + 20 * time)
    chunk.append_bits(point.time, point.bits)
    expect cursor.next(chunk) == point
    expect cursor.next(chunk) is none
  }
}

test "a cursor that has kept up can fall behind, and catch up again" (lags: List<u8>) {
  var chunk = Chunk.new(100_000), cursor = Cursor.new(), time = 0
  for lag in lags.first_items(8) {
    for count in [1, 1, 1, Int(lag)] {
      points = List.filled_by(count, i => {
        Point { time: (time + i) * (time + i), bits: (F64((time + i) / 2 % 37) / 10.0).bits() }
      })

      time += count
      for point in points { chunk.append_bits(point.time, point.bits) }
      for point in points { expect cursor.next(chunk) == point }
      expect cursor.next(chunk) is none
    }
  }
}

test "each cursor keeps its own place" {
  points = List.filled_by(3, time => Point { time, bits: u64(time) })
  chunk = chunk_of(points)
  var ahead = Cursor.new(), behind = Cursor.new()
  expect ahead.next(chunk) == points[0] and ahead.next(chunk) == points[1]
  expect behind.next(chunk) == points[0] and ahead.next(chunk) == points[2]
}

// Two counters that were sampled together, and begin alike.
const counter_a = [reading(1000, 0.0), reading(1015, 1.0)]

const counter_b = [reading(1000, 0.0), reading(1015, 8.0), reading(1030, 8.0), reading(1045, 8.0)]

test "a cursor fails on a chunk with another id, and then goes on with its own" {
  var own = chunk_of(counter_a, id: each(1, 0)), cursor = cursor_after(own)
  before = cursor
  expect cursor.next(chunk_of(counter_b, id: 2)) fails WrongChunk {}
  expect cursor.next(chunk_of([], id: 2)) fails WrongChunk {}
  expect cursor == before

  own.append(1030, 2.0)
  expect cursor.next(own) == reading(1030, 2.0)
  expect cursor.next(own) is none
}

test "a cursor belongs to the chunk that gave its first point, and not to an empty one before it" {
  var cursor = Cursor.new()
  expect cursor.next(chunk_of([], id: 1)) is none
  expect cursor.next(chunk_of(counter_b, id: 2)) == reading(1000, 0.0)
  expect cursor.next(chunk_of(counter_a, id: 1)) fails WrongChunk {}
}

test "a cursor goes on in a chunk that's loaded from the sealed form, but not from plain bytes" {
  chunk = thermometer()
  var cursor = Cursor.new()
  expect cursor.next(chunk) == temperatures[0]
  plain = Chunk.from_bytes(chunk.bytes())
  expect plain.id == 0
  expect cursor.next(plain) fails WrongChunk {}

  var loaded = Chunk.from_bytes(chunk.sealed_bytes())
  expect cursor.next(loaded) == temperatures[1]
  loaded.grow_to(100)
  loaded.append(1045, 21.5)
  expect loaded.id == 7
  expect cursor.next(loaded) == temperatures[2] and cursor.next(loaded) == reading(1045, 21.5)
  expect cursor.next(loaded) is none
}

test "a cursor isn't carried over to the next chunk" {
  var cursor = Cursor.new()
  _ = cursor.next(chunk_of([Point { time: 1, bits: 1 }]))
  later = chunk_of([Point { time: 2, bits: 1 }, Point { time: 3, bits: 1 }])
  expect cursor.next(later) fails WrongChunk {}
}

test "a cursor isn't carried over to another series that starts at the same time" {
  var cursor = Cursor.new()
  _ = cursor.next(chunk_of([Point { time: 1, bits: 1 }]))
  other = chunk_of([Point { time: 1, bits: 2 }, Point { time: 3, bits: 2 }])
  expect cursor.next(other) fails WrongChunk {}
}

test "a cursor doesn't go back to an earlier copy of its chunk" {
  points = List.filled_by(2, time => Point { time, bits: 1 })
  var cursor = Cursor.new()
  for point in points { expect cursor.next(chunk_of(points)) == point }
  expect cursor.next(chunk_of(points[..1])) fails WrongChunk {}
}

test "a cursor fails at an impossible code in another chunk that begins the same way" {
  own = Chunk.from_bytes(plain_bytes(bits_of("1 0  1 0  1 0  1 0")))
  var cursor = Cursor.new()
  for _ in 0..4 { expect cursor.next(own) is not none }

  // The cursor lands inside the second time, whose bits then read as a span that runs off the word.
  other = Chunk.from_bytes(plain_bytes(bits_of("1 0  00001 0110111111111111 0")))
  before = cursor
  expect cursor.next(other) fails WrongChunk {}
  expect cursor == before
  expect "{WrongChunk {}}" == "the cursor has been reading another chunk"
}

test "a cursor doesn't make up a point from the end of another chunk's last one" {
  var cursor = cursor_after(zeros_at([0, 1]))
  expect cursor.next(zeros_at([0, 15])) fails WrongChunk {}
}

test "a cursor doesn't give a time that's later than another chunk's last" {
  var cursor = cursor_after(zeros_at([0, 7]))
  expect cursor.next(zeros_at([0, 2, 4, 6, 8])) fails WrongChunk {}
}

test "a cursor doesn't go back in time to another chunk's last point" {
  var cursor = cursor_after(zeros_at([0, 7]))
  expect cursor.next(zeros_at([0, 1, 2])) fails WrongChunk {}
}

test "a cursor doesn't go back in time inside another chunk" {
  // The cursor lands inside the second time, whose bits then read as a spacing of -1.
  var cursor = cursor_after(zeros_at([0, 0, 0]))
  expect cursor.next(zeros_at([0, 6, 12])) fails WrongChunk {}
}

test "a cursor hasn't caught up with another chunk just because it's the same size" {
  var cursor = cursor_after(zeros_at([0, 1]))
  expect cursor.next(zeros_at([0, 2])) fails WrongChunk {}
}
