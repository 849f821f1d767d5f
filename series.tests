// Tests of appending and of memory, and the helpers that the tests of the parts in series/ share.

import sim
import ./tests/helpers { reading }

// A series with the id 7 that has accepted `count` steady points. Those have the value 1.0, at the
// times 1000, 1015, 1030 and so on. 27 of them fill a chunk of 28 bytes, so its chunks begin at
// 1000, 1405, 1810, 2215 and 2620.
fn steady_series(count: Int, max_chunks: Int = 2, capacity: Int = 28) -> Series {
  var series = Series.new(capacity, max_chunks, id: 7)
  series.fill_to(count)
  series
}

// Appends the next steady points, until the series has accepted `count` in all.
fn Series.fill_to(edit self, count: Int) {
  for i in @accepted()..count { @append(1000 + 15 * i, 1.0) }
}

// A steady series whose 60 points have all expired. The last was at 1885.
fn emptied_series() -> Series {
  var series = steady_series(60, max_chunks: 3)
  expect series.expire_before(1886) == 60
  series
}

// The steady points from one time to another, both included.
fn steady_points(from: Int, to: Int) -> List<Point> {
  List.filled_by((to - from) / 15 + 1, i => reading(from + 15 * i, 1.0))
}

// Negative zero, a NaN, an ordinary value and zero.
const odd_patterns: List<u64> = [1 << 63, 0x7ff0_0000_0000_0002, 21.3.bits(), 0]

fn Series.append_each(edit self, pairs: [(Int, F64)]) {
  for (time, value) in pairs { @append(time, value) }
}

// Returns the points that the cursor gives until it has caught up.
fn SeriesCursor.catch_up(edit self, series: Series) -> List<Point> {
  var points = List<Point>()
  while @next(series) is some(point) { points.push(point) }
  points
}

fn SeriesCursor.reloaded(self) -> SeriesCursor { SeriesCursor.from_bytes(@sealed_bytes()) }

// A series with the id 1 and three points, one that's restored from its save at two, and a cursor
// that has read all three. Each test of them runs again with the cursor sealed and loaded.
fn cursor_ahead_of_save() -> (Series, Series, SeriesCursor) {
  var original = Series.new(4096, 24, id: 1), cursor = original.cursor()
  original.append_each([(1000, 21.3), (1015, 21.4)])
  restored = Series.from_bytes(original.sealed_bytes(), 4096, 24)
  original.append(1030, 21.4)
  expect cursor.catch_up(original).size == 3
  (original, restored, if each(false, true) { cursor.reloaded() } else { cursor })
}

// The count, the oldest and last times, the dropped count and the packed size.
fn Series.facts(self) -> (Int, Int?, Int?, Int, Int) {
  (@count(), @oldest_time(), @last_time(), @dropped(), @packed_size())
}

test "a series has the id that it was given, or 0" {
  expect steady_series(each(0, 55)).id == 7 and Series.new(28, 1).id == 0
}

test "a series fills its chunks, and then drops the oldest whole" {
  expect steady_series(0).facts() == (0, none, none, 0, 0)
  expect steady_series(54).facts() == (54, 1000, 1795, 0, 56)
  expect steady_series(55).facts() == (28, 1405, 1810, 27, 49)
}

test "a series of one chunk keeps its order when it drops every point" {
  var series = steady_series(28, max_chunks: 1)
  expect series.facts() == (1, 1405, 1405, 27, 21)
  expect series.append(1404, 1.0) fails OutOfOrder { last_time: 1405 }
}

test "an earlier point is refused and drops nothing, and one at the same time is accepted" {
  var series = steady_series(54)
  expect series.append(1794, 2.0) fails OutOfOrder { last_time: 1795 }
  expect series.facts() == steady_series(54).facts()
    and series.sealed_bytes() == steady_series(54).sealed_bytes()
  series.append(1795, 2.0)
  expect series.facts() == (28, 1405, 1795, 27, 48)
  expect "{OutOfOrder { last_time: 5 }}" == "the point is earlier than the last one, at 5"
}

test "a series takes its capacities, 4 KB and 64 bytes a chunk, and no more as it fills" {
  (capacity, max_chunks) = each((28, 1), (28, 1000), (5000, 1), (5000, 3))
  allocated = sim.bytes_allocated(() => {
    var series = Series.new(capacity, max_chunks)
    while series.dropped() == 0 { series.append(series.count(), F64(series.count())) }
  })

  expect capacity * max_chunks < allocated <= (capacity + 64) * max_chunks + 4096
}

// `grow_to` would double this one, which is how a loaded series could take too much.
test "a loaded chunk grows by just what's asked" {
  var newest = Chunk.new(50_000)
  expect sim.bytes_allocated(() => newest.grow_exactly_to(50_001)) < 52_000
  expect newest.capacity == 50_001
}
