// The rules are proved. Running them once shows that their conditions can be met, and that their
// calls return.

import ./tests/helpers { with_checksum }

test "every kind of step keeps the points" {
  expect gives_every_point_back(28, each(0, 7), [
    :follow,
    :append(Point { time: 5, bits: 1 }),
    :follow,
    :append(Point { time: 4, bits: 2 }),
    :append(Point { time: Int.max_value(), bits: u64.max_value() }),
    :reload,
    :grow(100),
    :append(Point { time: 5, bits: 3 }),
    :append(Point { time: 9, bits: 1 }),
    :reload_sealed,
    :follow,
    :follow,
    :follow,
  ])
}

test "points and floats come back from saved bytes" {
  points = [Point { time: Int.min_value(), bits: 7 }, Point { time: Int.max_value(), bits: 0 }]
  expect saved_and_loaded(points) == points
  expect float_saved_and_loaded(0, -0.0)?.bits() == 1 << 63
  expect points_of_any_bytes([1, 66, 0, 0, 0, 0, 0, 0, 1])
    == [Point { time: Int.min_value(), bits: 0 }]
}

test "a steady series fits, even if its first two points take the longest codes" {
  expect packs_steady_series(0, 1 << 40, 0x8000_0000_0000_0001, each(0, 1, 3, 1000)) succeeds
}

// The chunks hold the same points, so only their ids tell them apart.
test "a cursor keeps to one id, among chunks of any length" (drawn: List<(u8, u8)>) {
  chunks = drawn.map(((id, count)) => {
    var chunk = Chunk.new(100, u64(id % 3))
    for time in 0..Int(count % 4) { chunk.append(time, 0.0) }
    chunk
  })

  expect keeps_to_one_id(chunks)
}

// A change and a cut at each of that many places.
fn damages(size: Size, byte: u8) -> List<Damage> {
  List.filled_by(size, at => Damage.change(at, byte)) + List.filled_by(size, at => Damage.cut(at))
}

test "damage is a changed byte or a cut, and is none only if it would change nothing" {
  sealed = with_checksum([1, 2])
  expect Damage.change(1, 9).done_to(sealed) == concat([[1, 9], sealed[2..]])
  expect Damage.cut(5).done_to(sealed) == copy sealed[..5]
  expect each(Damage.change(1, 2), :change(6, 0), :cut(6)).done_to(sealed) is none
}

test "a sealed chunk loads, unless it's damaged anywhere" (id: u64, values: List<u64>, byte: u8) {
  var chunk = Chunk.new(200, id)
  for time, bits in values.first_items(8) { chunk.append_bits(time, bits) }
  expect sealed_and_loaded(chunk).points().list() == chunk.points().list()
  for damage in damages(chunk.sealed_bytes().size, byte) {
    expect chunk_shows_damage(chunk, damage)
  }
}

const two_small_chunks = Limits { capacity: 28, max_chunks: 2 }

test "every kind of step keeps a series' latest points" {
  // Each of these begins a chunk.
  a = SeriesStep.append(Point { time: 1, bits: u64.max_value() })
  b = SeriesStep.append(Point { time: 2, bits: 0x7ffe_0000_0000_0002 })
  c = SeriesStep.append(Point { time: 3, bits: u64.max_value() })
  expect keeps_the_latest_points(two_small_chunks, 7, [
    :follow,
    a,
    b,
    a,
    :reload(Limits { capacity: 28, max_chunks: 1 }),
    c,
    :reload(Limits { capacity: 100, max_chunks: 2 }),
    :follow,
    :follow,
    c,
    :new_cursor,
    :follow,
    :reload_cursor,
    :expire(3),
    :expire(4),
    :reload(two_small_chunks),
    b,
    :follow,
    c,
    :follow,
  ])
}

test "expiring spares later points, and counts the others" (values: List<u64>, time: u8) {
  var history = Series.new(28, 3)
  for at, bits in values { history.append_bits(at / 2, bits) }
  before = Int(time) % (values.size / 2 + 2)
  if each(false, true) {
    expect expiring_spares_later_points(edit history, before, before, Int.max_value())
  } else {
    expect expiring_counts_its_points(edit history, before)
  }
}

test "a sealed series loads, unless it's damaged anywhere" (id: u64, values: List<u64>, byte: u8) {
  var saved = Series.new(28, 2, id)
  for time, bits in values { saved.append_bits(time, bits) }
  _ = saved.expire_before(each(0, Int.max_value()))
  points = saved.points().list()
  expect series_sealed_and_loaded(saved, two_small_chunks).points().list() == points
  expect points_of_any_series(saved.sealed_bytes(), two_small_chunks) == points
  expect points_in_range(saved, 2, 9) == points.filter(point => 2 <= point.time <= 9)
  expect forms_are_told_apart(Chunk.new(28, id), saved, saved.cursor(), two_small_chunks)
  for damage in damages(saved.sealed_bytes().size, byte) {
    expect series_shows_damage(saved, two_small_chunks, damage)
  }
}

test "a cursor answers by its place, among series with few values" (
  drawn: List<List<u8>>,
  turns: List<u8>,
  reloads: List<u8>,
) {
  all = drawn.map(values => {
    var history = Series.new(28, 2)
    for time, value in values { history.append(time, F64(value % 2)) }
    history
  }) + [Series.new(28, 2, id: 1)]

  histories = turns.map(turn => all[Int(turn) % all.size])
  expect answers_by_its_place(all[0], histories, reloads.map(index => Int(index % 8)))
}

test "a sealed cursor is refused if it's damaged anywhere" (id: u64, values: List<u64>, byte: u8) {
  var saved = Series.new(28, 2, id)
  for time, bits in values { saved.append_bits(time, bits) }
  var cursor = saved.cursor()
  _ = cursor.next(saved)
  expect forms_are_told_apart(Chunk.new(28, id), saved, cursor, two_small_chunks)
  expect sealed_cursor_size(cursor) <= 64
  for damage in damages(64, byte) { expect cursor_shows_damage(cursor, damage) }
}
