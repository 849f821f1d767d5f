// The rules are proved. Running them once shows that their conditions can be met, and that their
// calls return.

test "every kind of step keeps the points" {
  expect gives_every_point_back(28, each(0, 7), [
    :follow,
    :append(Point { time: 5, bits: 1 }),
    :follow,
    :append(Point { time: 4, bits: 2 }),
    :append(Point { time: Int.max_value(), bits: u64.max_value() }),
    :reload,
    :grow(100),
    :append(Point { time: 5, bits: 3 }),
    :append(Point { time: 9, bits: 1 }),
    :reload_sealed,
    :follow,
    :follow,
    :follow,
  ])
}

test "points and floats come back from saved bytes" {
  points = [Point { time: Int.min_value(), bits: 7 }, Point { time: Int.max_value(), bits: 0 }]
  expect saved_and_loaded(points) == points
  expect float_saved_and_loaded(0, -0.0)?.bits() == 1 << 63
  expect points_of_any_bytes([1, 66, 0, 0, 0, 0, 0, 0, 1])
    == [Point { time: Int.min_value(), bits: 0 }]
}

test "a steady series fits, even if its first two points take the longest codes" {
  expect packs_steady_series(0, 1 << 40, 0x8000_0000_0000_0001, each(0, 1, 3, 1000)) succeeds
}

// The chunks hold the same points, so only their ids tell them apart.
test "a cursor keeps to one id, among chunks of any length" (drawn: List<(u8, u8)>) {
  chunks = drawn.map(((id, count)) => {
    var chunk = Chunk.new(100, u64(id % 3))
    for time in 0..Int(count % 4) { chunk.append(time, 0.0) }
    chunk
  })

  expect keeps_to_one_id(chunks)
}

test "a sealed chunk loads, unless it's damaged anywhere" (id: u64, values: List<u64>, byte: u8) {
  var chunk = Chunk.new(200, id)
  for time, bits in values.first_items(8) { chunk.append_bits(time, bits) }
  expect sealed_and_loaded(chunk).points().list() == chunk.points().list()
  for at in 0..chunk.sealed_bytes().size {
    expect loaded_with_a_changed_byte(chunk, at, byte) is none
    expect loaded_when_cut_short(chunk, at) is none
  }
}
