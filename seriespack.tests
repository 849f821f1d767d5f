// Tests of making and growing a chunk, and the helpers that the tests of the parts in chunk/ share.

import ./tests/helpers { reading }

fn chunk_of(points: [Point], id: u64 = 0) -> Chunk {
  var chunk = Chunk.new(min_capacity + 20 * points.size, id)
  for point in points { chunk.append_bits(point.time, point.bits) }
  chunk
}

fn in_order(points: [Point]) -> List<Point> { points.sorted_by(point => point.time) }

// Turns written digits into bits. Spaces mean nothing.
fn bits_of(written: Str) -> List<u8> {
  written.bytes.filter(digit => digit != ' ').map(digit => digit - '0')
}

const temperatures = [reading(1000, 21.3), reading(1015, 21.4), reading(1030, 21.3)]

fn thermometer() -> Chunk {
  var chunk = Chunk.new(36, id: 7)
  for point in temperatures { chunk.append_bits(point.time, point.bits) }
  chunk
}

test "an empty chunk has no points" {
  chunk = Chunk.new(min_capacity)
  expect chunk.count == 0 and chunk.last_time() is none and chunk.points().count() == 0
}

test "a cleared chunk is the same as a new one" (unsorted: List<Point>, id: u64) {
  var chunk = chunk_of(in_order(unsorted), id)
  chunk.clear()
  expect chunk == Chunk.new(chunk.capacity, id)
}

test "a chunk keeps the id that it was made with" (id: u64, point: Point) {
  var chunk = Chunk.new(min_capacity, id)
  chunk.append_bits(point.time, point.bits)
  chunk.grow_to(100)
  expect chunk.id == id
}

test "a chunk that's made without an id has the id 0" { expect Chunk.new(min_capacity).id == 0 }

test "a chunk never shrinks" {
  var chunk = Chunk.new(100)
  chunk.grow_to(50)
  expect chunk == Chunk.new(100)
}
