// Tests of appending and of memory, and the helpers that the tests of the parts in series/ share.

import sim
import ./tests/helpers { hex_bytes, reading, with_checksum }

// A series with the id 7 that has accepted `count` steady points. Those have the value 1.0, at the
// times 1000, 1015, 1030 and so on. 27 of them fill a chunk of 28 bytes, so its chunks begin at
// 1000, 1405, 1810, 2215 and 2620.
fn steady_series(count: Int, max_chunks: Int = 2, capacity: Int = 28) -> Series {
  var series = Series.new(capacity, max_chunks, id: 7)
  series.fill_to(count)
  series
}

// Appends the next steady points, until the series has accepted `count` in all.
fn Series.fill_to(edit self, count: Int) {
  for i in @accepted()..count { @append(1000 + 15 * i, 1.0) }
}

// A steady series whose 60 points have all expired. The last was at 1885.
fn emptied_series() -> Series {
  var series = steady_series(60, max_chunks: 3)
  expect series.expire_before(1886) == 60
  series
}

// The steady points from one time to another, both included.
fn steady_points(from: Int, to: Int) -> List<Point> {
  List.filled_by((to - from) / 15 + 1, i => reading(from + 15 * i, 1.0))
}

// Negative zero, a NaN, an ordinary value and zero.
const odd_patterns: List<u64> = [1 << 63, 0x7ff0_0000_0000_0002, 21.3.bits(), 0]

fn Series.append_each(edit self, pairs: [(Int, F64)]) {
  for (time, value) in pairs { @append(time, value) }
}

// Returns the points that the cursor gives until it has caught up.
fn SeriesCursor.catch_up(edit self, series: Series) -> List<Point> {
  var points = List<Point>()
  while @next(series) is some(point) { points.push(point) }
  points
}

fn SeriesCursor.reloaded(self) -> SeriesCursor { SeriesCursor.from_bytes(@sealed_bytes()) }

// A series with the id 1 and three points, one that's restored from its save at two, and a cursor
// that has read all three. Each test of them runs again with the cursor sealed and loaded.
fn cursor_ahead_of_save() -> (Series, Series, SeriesCursor) {
  var original = Series.new(4096, 24, id: 1), cursor = original.cursor()
  original.append_each([(1000, 21.3), (1015, 21.4)])
  restored = Series.from_bytes(original.sealed_bytes(), 4096, 24)
  original.append(1030, 21.4)
  expect cursor.catch_up(original).size == 3
  (original, restored, if each(false, true) { cursor.reloaded() } else { cursor })
}

// The count, the oldest and last times, the dropped count and the packed size.
fn Series.facts(self) -> (Int, Int?, Int?, Int, Int) {
  (@count(), @oldest_time(), @last_time(), @dropped(), @packed_size())
}

test "a series has the id that it was given, or 0" {
  expect steady_series(each(0, 55)).id == 7 and Series.new(28, 1).id == 0
}

test "a series fills its chunks, and then drops the oldest whole" {
  expect steady_series(0).facts() == (0, none, none, 0, 0)
  expect steady_series(54).facts() == (54, 1000, 1795, 0, 56)
  expect steady_series(55).facts() == (28, 1405, 1810, 27, 49)
}

test "a series of one chunk keeps its order when it drops every point" {
  var series = steady_series(28, max_chunks: 1)
  expect series.facts() == (1, 1405, 1405, 27, 21)
  expect series.append(1404, 1.0) fails OutOfOrder { last_time: 1405 }
}

test "an earlier point is refused and drops nothing, and one at the same time is accepted" {
  var series = steady_series(54)
  expect series.append(1794, 2.0) fails OutOfOrder { last_time: 1795 }
  expect series.facts() == steady_series(54).facts()
    and series.sealed_bytes() == steady_series(54).sealed_bytes()
  series.append(1795, 2.0)
  expect series.facts() == (28, 1405, 1795, 27, 48)
  expect "{OutOfOrder { last_time: 5 }}" == "the point is earlier than the last one, at 5"
}

test "a series takes its capacities, 4 KB and 64 bytes a chunk, and no more as it fills" {
  (capacity, max_chunks) = each((28, 1), (28, 1000), (5000, 1), (5000, 3))
  allocated = sim.bytes_allocated(() => {
    var series = Series.new(capacity, max_chunks)
    while series.dropped() == 0 { series.append(series.count(), F64(series.count())) }
  })

  expect capacity * max_chunks < allocated <= (capacity + 64) * max_chunks + 4096
}

// `grow_to` would double this one, which is how a loaded series could take too much.
test "a loaded chunk grows by just what's asked" {
  var newest = Chunk.new(50_000)
  expect sim.bytes_allocated(() => newest.grow_exactly_to(50_001)) < 52_000
  expect newest.capacity == 50_001
}

test "a loaded series goes on under its new limits, and so does a cursor" {
  var saved = steady_series(55), cursor = saved.cursor()
  expect cursor.catch_up(saved).size == 28
  sealed = saved.sealed_bytes()
  expect Series.from_bytes(sealed, 28, 1) fails DoesNotFit { capacity: 28, max_chunks: 2 }

  (capacity, max_chunks, facts) = each(
    (28, 2, (28, some(1810), some(2215), 54, 49)),
    (28, 3, (55, some(1405), some(2215), 27, 77)),
    (100, 2, (55, some(1405), some(2215), 27, 57)),
  )

  var loaded = Series.from_bytes(sealed, capacity, max_chunks)
  loaded.fill_to(82)
  expect loaded.id == 7 and loaded.facts() == facts
  expect (loaded.sealed_bytes() == steady_series(82).sealed_bytes())
    == (capacity == 28 and max_chunks == 2)
  expect cursor.catch_up(loaded) == steady_points(1825, 2215)
}

test "an empty series is sealed and loaded with its id" {
  loaded = Series.from_bytes(steady_series(0).sealed_bytes(), 28, 1)
  expect loaded.id == 7 and loaded.facts() == steady_series(0).facts()
}

test "a chunk fits a capacity of its own size, and no less" {
  series = steady_series(40, capacity: 100)
  expect series.packed_size() == 32
  expect Series.from_bytes(series.sealed_bytes(), 32, 2).facts() == series.facts()
  expect Series.from_bytes(series.sealed_bytes(), 31, 2) fails DoesNotFit {
    capacity: 32,
    max_chunks: 1,
  }

  expect "{DoesNotFit { capacity: 32, max_chunks: 1 }}" == "the series needs 1 chunk of 32 bytes"
}

test "a changed byte, a cut or an extra byte is damage, even if the series wouldn't fit" {
  sealed = each(steady_series(55), emptied_series()).sealed_bytes()
  max_chunks = each(1, 2)
  for at in 0..sealed.size {
    expect Series.from_bytes(sealed[..at], 28, max_chunks) fails :wrong_size
    for flipped in 1..256 {
      var changed = copy sealed
      changed[at] ^= u8(flipped)
      match at {
        0 => expect Series.from_bytes(changed, 28, max_chunks) fails :unknown_version(_)
        1..=7 => expect Series.from_bytes(changed, 28, max_chunks) fails :wrong_size
        else => expect Series.from_bytes(changed, 28, max_chunks) fails :bad_checksum
      }
    }
  }

  expect Series.from_bytes(sealed + [0], 28, max_chunks) fails :wrong_size
}

test "a saved chunk doesn't load as a series, nor the reverse" {
  series = steady_series(each(0, 20))
  expect Series.from_bytes(series.newest.bytes(), 28, 2) fails :unknown_version(1)
  expect Series.from_bytes(series.newest.sealed_bytes(), 28, 2) fails :unknown_version(2)
  expect Chunk.from_bytes(series.sealed_bytes()) fails :unknown_version(3)
}

// A sealed series with the id 7, and a checksum that's right for whatever it's given.
fn series_by_hand(dropped: u64, packed: [u8]) -> List<u8> {
  size = u64(28 + packed.size).le_bytes()
  with_checksum(concat([[3], size[..7], u64(7).le_bytes(), dropped.le_bytes(), packed]))
}

fn chunk_at(times: [Int]) -> Chunk {
  var chunk = Chunk.new(100)
  for time in times { chunk.append(time, 1.0) }
  chunk
}

test "the sealed form has the layout that's described" {
  older = chunk_at(steady_points(1405, 1795).map(point => point.time))
  expect steady_series(55).sealed_bytes()
    == series_by_hand(27, concat([older.bytes(), chunk_at([1810]).bytes()]))
  expect steady_series(0).sealed_bytes() == series_by_hand(0, [])
}

test "a bad chunk is damage even with a right checksum, and even if the series wouldn't fit" {
  first = chunk_at([1, 5])
  next = chunk_at([5, 9])
  expect Series.from_bytes(series_by_hand(0, concat([first.bytes(), next.bytes()])), 28, 2).count()
    == 4

  var stray_bit = copy next.bytes()
  stray_bit[stray_bit.size - 1] |= 128
  bad: List<List<u8>> = [
    copy chunk_at([4, 9]).bytes(),
    copy chunk_at([]).bytes(),
    next.sealed_bytes(),
    copy next.bytes()[..12],
    stray_bit,
    [0],
    [1, 0, 0, 0, 0, 0, 0, 0],
  ]

  max_chunks = each(1, 2)
  for bytes in bad {
    forged = series_by_hand(0, concat([first.bytes(), bytes]))
    expect Series.from_bytes(forged, 28, max_chunks) fails :bad_chunk(1)
  }
}

test "a count that no series could reach is damage, and the largest that loads can go on" {
  chunk = chunk_at([5])
  for dropped in [u64(1 << 62), u64(Int.max_value()), u64.max_value()] {
    expect Series.from_bytes(series_by_hand(dropped, chunk.bytes()), 28, 1) fails :bad_count
  }

  expect Series.from_bytes(series_by_hand(1, []), 28, 1) fails :bad_count
  var series = Series.from_bytes(series_by_hand((1 << 62) - 1, chunk.bytes()), 28, 1)
  for bits in odd_patterns { series.append_bits(5, bits) }
  expect series.dropped() > 1 << 62 and series.dropped() + series.count() == (1 << 62) + 4
}

// Its chunks run from 1000 to 1390, from 1405 to 1795, and from 1810 to 1885.
test "a chunk expires once its last point is earlier than the time, and no sooner" {
  var series = steady_series(60, max_chunks: 3)
  sealed = series.sealed_bytes()
  for time in [Int.min_value(), 1390] {
    expect series.expire_before(time) == 0
    expect series.sealed_bytes() == sealed
  }

  expect series.expire_before(1391) == 27
  expect series.facts() == (33, 1405, 1885, 27, 51)
  expect series.points_between(0, 1405).list() == steady_points(1405, 1405)
  expect series.expire_before(1391) == 0
}

test "several chunks expire at once, and one that the time is within stays whole" {
  var series = steady_series(60, max_chunks: 3)
  expect series.expire_before(1850) == 54
  expect series.facts() == (6, 1810, 1885, 54, 23)
}

test "a chunk that ends at the time when the next begins expires by its own last point" {
  var series = steady_series(27, max_chunks: 3)
  series.append(1390, 2.0)
  series.append(1391, 2.0)
  expect series.expire_before(1390) == 0
  expect series.expire_before(1391) == 27
  expect series.points().list() == [1390, 1391].map(time => reading(time, 2.0))
  expect series.packed_size() == 20
}

test "a cursor misses the expired points that it hadn't given, and no others" {
  var series = steady_series(60, max_chunks: 3)
  var behind = series.cursor(), at_boundary = series.cursor(), ahead = series.cursor()
  for _ in 0..10 { expect behind.next(series) is not none }
  for _ in 0..27 { expect at_boundary.next(series) is not none }
  for _ in 0..40 { expect ahead.next(series) is not none }
  expect series.expire_before(1391) == 27
  var made_later = series.cursor()
  expect behind.next(series) fails :missed(17)
  var cursors = [behind, at_boundary, made_later]
  for edit cursor in cursors { expect cursor.catch_up(series) == steady_points(1405, 1885) }
  expect ahead.catch_up(series) == steady_points(1600, 1885)
}

test "an expired chunk's room is free for a later one, and the most chunks stays" {
  var series = steady_series(81, max_chunks: 3)
  expect series.expire_before(1405) == 27
  series.fill_to(108)
  expect series.facts() == (81, 1405, 2605, 27, 84)
  series.fill_to(109)
  expect series.dropped() == 54
}

test "expired chunks aren't sealed" {
  var series = steady_series(60, max_chunks: 3)
  expect Series.from_bytes(series.sealed_bytes(), 28, 2) fails DoesNotFit { .. }
  expect series.expire_before(1391) == 27
  loaded = Series.from_bytes(series.sealed_bytes(), 28, 2)
  expect loaded.id == 7 and loaded.facts() == (33, 1405, 1885, 27, 51)
}

test "bytes that were sealed before there was expiring still load, and expire" {
  hex = "034d0000000000000700000000000000000000000000000001e0000000000000005ef0ffffffffffff"
    + "4b27ffd34355555555555501a2000000000000000aeaffffffffffff4b27ff03f87cdbb8"
  sealed = hex_bytes(hex)
  expect steady_series(28).sealed_bytes() == sealed
  var series = Series.from_bytes(sealed, 28, 3)
  expect series.expire_before(1400) == 27
  expect series.points().list() == steady_points(1405, 1405)
}

test "the newest chunk expires too, and leaves the series empty" {
  var series = steady_series(60, max_chunks: each(1, 3))
  _ = series.expire_before(1885)
  expect series.facts() == (6, 1810, 1885, 54, 23)
  expect series.expire_before(each(1886, Int.max_value())) == 6
  expect series.expire_before(Int.max_value()) == 0
  expect series.facts() == (0, none, none, 60, 0) and series.points().list() == []
}

test "expiring changes nothing in a new series, and never drops a point at the latest time" {
  var series = steady_series(0)
  expect series.expire_before(Int.max_value()) == 0
  expect series.sealed_bytes() == steady_series(0).sealed_bytes()
  series.append(Int.min_value(), 1.0)
  expect series.expire_before(Int.min_value()) == 0
  series.append(Int.max_value(), 1.0)
  expect series.expire_before(Int.max_value()) == 0
}

test "an emptied series refuses a point that's earlier than its last, also once it's loaded" {
  last = each(Int.min_value() + 1, -5, 0, 1885, Int.max_value() - 1)
  var series = Series.new(28, 2, id: 7)
  series.append(last, 1.0)
  expect series.expire_before(Int.max_value()) == 1
  sealed = series.sealed_bytes()
  expect sealed == series_by_hand(1, u64.wrap(last).le_bytes())
  if each(false, true) { series = Series.from_bytes(sealed, 28, 1) }
  expect series.append(last - 1, 1.0) fails OutOfOrder { last_time: last }
  expect series.sealed_bytes() == sealed and series.facts() == (0, none, none, 1, 0)
  series.append(last, 2.0)
  expect series.points().list() == [reading(last, 2.0)]
}

test "an emptied series fills all of its chunks again" {
  var series = emptied_series()
  series.fill_to(141)
  expect series.facts() == (81, 1900, 3100, 60, 84)
  expect series.points().list() == steady_points(1900, 3100)
}

test "cursors carry on when a series is emptied, whether or not it's then loaded" {
  var series = steady_series(57, max_chunks: 3), behind = series.cursor(), prompt = series.cursor()
  expect behind.catch_up(series).size == 57
  series.fill_to(60)
  expect prompt.catch_up(series).size == 60
  expect series.expire_before(2000) == 60
  if each(false, true) { series = Series.from_bytes(series.sealed_bytes(), 28, 1) }
  expect behind.next(series) fails :missed(3)
  var cursors = [behind, prompt, series.cursor()]
  for edit cursor in cursors { expect cursor.next(series) is none }
  series.fill_to(70)
  for edit cursor in cursors { expect cursor.catch_up(series) == steady_points(1900, 2035) }
}

test "a last time with no dropped points, too many, or the wrong size is damage" {
  time = u64(1885).le_bytes()
  expect Series.from_bytes(series_by_hand(0, time), 28, 1) fails :bad_chunk(0)
  expect Series.from_bytes(series_by_hand(1, time[..7]), 28, 1) fails :bad_chunk(0)
  expect Series.from_bytes(series_by_hand(1, concat([time, [0]])), 28, 1) fails :bad_chunk(0)
  expect Series.from_bytes(series_by_hand((1 << 62) + 1, time), 28, 1) fails :bad_count
  expect Series.from_bytes(series_by_hand(1 << 62, time), 28, 1).dropped() == 1 << 62
}

// Its one point takes 2 bits, so a time is only a byte shorter.
test "the smallest chunk isn't taken for a last time" {
  var chunk = Chunk.new(28)
  chunk.append_bits(Int.min_value(), 0)
  expect Series.from_bytes(series_by_hand(1, chunk.bytes()), 28, 1).facts()
    == (1, Int.min_value(), Int.min_value(), 1, 9)
}

test "an emptied series loads in no more memory than a new one takes" {
  sealed = emptied_series().sealed_bytes()
  allocated =
    sim.bytes_allocated(() => { expect Series.from_bytes(sealed, 5000, 3).dropped() == 60 })

  expect 5000 * 3 < allocated <= (5000 + 64) * 3 + 4096
}

test "a sealed cursor answers as the saved one does" {
  var series = steady_series(60, max_chunks: 3), saved = series.cursor()
  for _ in 0..40 { expect saved.next(series) is not none }
  var cursor = if each(false, true) { saved.reloaded() } else { copy saved }
  var other = Series.new(28, 3, id: 8)
  other.fill_to(60)
  expect cursor.next(other) fails :wrong_series
  expect cursor.next(steady_series(39, max_chunks: 3)) fails :wrong_series
  if each(false, true) {
    expect cursor.catch_up(Series.from_bytes(series.sealed_bytes(), 8192, 3))
      == steady_points(1600, 1885)
  } else {
    series.fill_to(110)
    expect cursor.next(series) fails :missed(14)
    expect cursor.next(series) == reading(1810, 1.0)
  }
}

test "a cursor that has given no point is sealed and loaded too" {
  var cursor = steady_series(0).cursor().reloaded()
  expect cursor.next(steady_series(60, max_chunks: 3)) == reading(1000, 1.0)
}

test "a sealed cursor with a changed byte, a cut or an extra byte is damaged" {
  sealed = cursor_ahead_of_save().2.sealed_bytes()
  expect sealed.size <= 64
  for at in 0..sealed.size {
    expect SeriesCursor.from_bytes(sealed[..at]) fails :wrong_size
    for flipped in 1..256 {
      var changed = copy sealed
      changed[at] ^= u8(flipped)
      if at == 0 {
        expect SeriesCursor.from_bytes(changed) fails :unknown_version(_)
      } else {
        expect SeriesCursor.from_bytes(changed) fails :bad_checksum
      }
    }
  }

  expect SeriesCursor.from_bytes(sealed + [0]) fails :wrong_size
  expect "{DamagedCursor.bad_checksum}" == "the cursor doesn't match its checksum"
}

test "a sealed cursor doesn't load as a chunk or a series, nor the reverse" {
  (series, _, cursor) = cursor_ahead_of_save()
  expect Chunk.from_bytes(cursor.sealed_bytes()) fails :unknown_version(4)
  expect Series.from_bytes(cursor.sealed_bytes(), 4096, 24) fails :unknown_version(4)
  expect SeriesCursor.from_bytes(series.sealed_bytes()) fails :unknown_version(3)
  expect SeriesCursor.from_bytes(Chunk.new(28).bytes()) fails :unknown_version(1)
  expect SeriesCursor.from_bytes(Chunk.new(28).sealed_bytes()) fails :unknown_version(2)
}

// A sealed cursor with the id 1, and a checksum that's right for whatever it's given.
fn cursor_by_hand(knows_last: u8, passed: u64, time: Int, bits: u64) -> List<u8> {
  var bytes: List<u8> = [4, knows_last]
  for word in [1, passed, u64.wrap(time), bits] { bytes.put_le64(word) }
  with_checksum(bytes)
}

test "a sealed cursor has the layout that's described" {
  (series, _, cursor) = cursor_ahead_of_save()
  expect cursor.sealed_bytes() == cursor_by_hand(1, 3, 1030, 21.4.bits())
  expect series.cursor().sealed_bytes() == cursor_by_hand(0, 0, 0, 0)
}

test "a place that no cursor could have is damage even with a right checksum, and any other loads" {
  for forged in [
    cursor_by_hand(0, 1 << 63, 0, 0),
    cursor_by_hand(1, 0, 5, 5),
    cursor_by_hand(2, 3, 0, 0),
    cursor_by_hand(0, 3, 1, 0),
    cursor_by_hand(0, 3, 0, 1),
  ] {
    expect SeriesCursor.from_bytes(forged) fails :bad_place
  }

  for sound in [cursor_by_hand(1, 1, 0, 0), cursor_by_hand(1, (1 << 63) - 1, -5, u64.max_value())] {
    expect SeriesCursor.from_bytes(sound).sealed_bytes() == sound
  }
}
