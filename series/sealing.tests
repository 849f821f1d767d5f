import sim
import ../tests/helpers { hex_bytes, reading, with_checksum }

// A sealed series with the id 7, and a checksum that's right for whatever it's given.
fn series_by_hand(dropped: u64, packed: [u8]) -> List<u8> {
  size = u64(28 + packed.size).le_bytes()
  with_checksum(concat([[3], size[..7], u64(7).le_bytes(), dropped.le_bytes(), packed]))
}

fn chunk_at(times: [Int]) -> Chunk {
  var chunk = Chunk.new(100)
  for time in times { chunk.append(time, 1.0) }
  chunk
}

test "the sealed form has the layout that's described" {
  older = chunk_at(steady_points(1405, 1795).map(point => point.time))
  expect steady_series(55).sealed_bytes()
    == series_by_hand(27, concat([older.bytes(), chunk_at([1810]).bytes()]))
  expect steady_series(0).sealed_bytes() == series_by_hand(0, [])
}

test "bytes that were sealed before there was expiring still load, and expire" {
  hex = "034d0000000000000700000000000000000000000000000001e0000000000000005ef0ffffffffffff"
    + "4b27ffd34355555555555501a2000000000000000aeaffffffffffff4b27ff03f87cdbb8"
  sealed = hex_bytes(hex)
  expect steady_series(28).sealed_bytes() == sealed
  var series = Series.from_bytes(sealed, 28, 3)
  expect series.expire_before(1400) == 27
  expect series.points().list() == steady_points(1405, 1405)
}

test "an empty series is sealed and loaded with its id" {
  loaded = Series.from_bytes(steady_series(0).sealed_bytes(), 28, 1)
  expect loaded.id == 7 and loaded.facts() == steady_series(0).facts()
}

test "a loaded series goes on under its new limits, and so does a cursor" {
  var saved = steady_series(55), cursor = saved.cursor()
  expect cursor.catch_up(saved).size == 28
  sealed = saved.sealed_bytes()
  expect Series.from_bytes(sealed, 28, 1) fails DoesNotFit { capacity: 28, max_chunks: 2 }

  (capacity, max_chunks, facts) = each(
    (28, 2, (28, some(1810), some(2215), 54, 49)),
    (28, 3, (55, some(1405), some(2215), 27, 77)),
    (100, 2, (55, some(1405), some(2215), 27, 57)),
  )

  var loaded = Series.from_bytes(sealed, capacity, max_chunks)
  loaded.fill_to(82)
  expect loaded.id == 7 and loaded.facts() == facts
  expect (loaded.sealed_bytes() == steady_series(82).sealed_bytes())
    == (capacity == 28 and max_chunks == 2)
  expect cursor.catch_up(loaded) == steady_points(1825, 2215)
}

test "a series that has gone on under higher limits needs those to load" {
  saved = steady_series(200, max_chunks: 3)
  expect saved.facts() == (65, 3025, 3985, 135, 80)
  var loaded = Series.from_bytes(saved.sealed_bytes(), 40, 4)
  loaded.fill_to(300)
  expect loaded.facts() == (165, 3025, 5485, 135, 127)
  expect Series.from_bytes(loaded.sealed_bytes(), 28, 2) fails DoesNotFit {
    capacity: 40,
    max_chunks: 4,
  }
}

test "a chunk fits a capacity of its own size, and no less" {
  series = steady_series(40, capacity: 100)
  expect series.packed_size() == 32
  expect Series.from_bytes(series.sealed_bytes(), 32, 2).facts() == series.facts()
  expect Series.from_bytes(series.sealed_bytes(), 31, 2) fails DoesNotFit {
    capacity: 32,
    max_chunks: 1,
  }

  expect "{DoesNotFit { capacity: 32, max_chunks: 1 }}" == "the series needs 1 chunk of 32 bytes"
}

test "expired chunks aren't sealed" {
  var series = steady_series(60, max_chunks: 3)
  expect Series.from_bytes(series.sealed_bytes(), 28, 2) fails DoesNotFit { .. }
  expect series.expire_before(1391) == 27
  loaded = Series.from_bytes(series.sealed_bytes(), 28, 2)
  expect loaded.id == 7 and loaded.facts() == (33, 1405, 1885, 27, 51)
}

test "an emptied series refuses a point that's earlier than its last, also once it's loaded" {
  last = each(Int.min_value() + 1, -5, 0, 1885, Int.max_value() - 1)
  var series = Series.new(28, 2, id: 7)
  series.append(last, 1.0)
  expect series.expire_before(Int.max_value()) == 1
  sealed = series.sealed_bytes()
  expect sealed == series_by_hand(1, u64.wrap(last).le_bytes())
  if each(false, true) { series = Series.from_bytes(sealed, 28, 1) }
  expect series.append(last - 1, 1.0) fails OutOfOrder { last_time: last }
  expect series.sealed_bytes() == sealed and series.facts() == (0, none, none, 1, 0)
  series.append(last, 2.0)
  expect series.points().list() == [reading(last, 2.0)]
}

test "a series that's emptied twice is sealed with its latest time" {
  var series = emptied_series()
  series.append(5000, 1.0)
  expect series.expire_before(5001) == 1
  sealed =
    hex_bytes("03 24000000000000 0700000000000000 3d00000000000000 8813000000000000 c6caa4f3")
  expect series.sealed_bytes() == sealed

  var loaded = Series.from_bytes(sealed, 28, 1)
  expect loaded.append(4999, 1.0) fails OutOfOrder { last_time: 5000 }
  loaded.append(5000, 1.0)
  expect loaded.facts() == (1, 5000, 5000, 61, 21)
}

test "a time that's far in the future blocks a series, even once it's expired and loaded" {
  var series = steady_series(10, max_chunks: 3)
  series.append(4_000_000_000_000, 1.0)
  expect series.append(1150, 1.0) fails OutOfOrder { last_time: 4_000_000_000_000 }
  expect series.expire_before(Int.max_value()) == 11

  var loaded = Series.from_bytes(series.sealed_bytes(), 28, 3)
  expect loaded.facts() == (0, none, none, 11, 0)
  expect loaded.append(1150, 1.0) fails OutOfOrder { last_time: 4_000_000_000_000 }
}

test "an emptied series loads in no more memory than a new one takes" {
  sealed = emptied_series().sealed_bytes()
  allocated =
    sim.bytes_allocated(() => { expect Series.from_bytes(sealed, 5000, 3).dropped() == 60 })

  expect 5000 * 3 < allocated <= (5000 + 64) * 3 + 4096
}

// Its one point takes 2 bits, so a time is only a byte shorter.
test "the smallest chunk isn't taken for a last time" {
  var chunk = Chunk.new(28)
  chunk.append_bits(Int.min_value(), 0)
  expect Series.from_bytes(series_by_hand(1, chunk.bytes()), 28, 1).facts()
    == (1, Int.min_value(), Int.min_value(), 1, 9)
}

test "a changed byte, a cut or an extra byte is damage, even if the series wouldn't fit" {
  sealed = each(steady_series(55), emptied_series()).sealed_bytes()
  max_chunks = each(1, 2)
  for at in 0..sealed.size {
    expect Series.from_bytes(sealed[..at], 28, max_chunks) fails :wrong_size
    for flipped in 1..256 {
      var changed = copy sealed
      changed[at] ^= u8(flipped)
      match at {
        0 => expect Series.from_bytes(changed, 28, max_chunks) fails :unknown_version(_)
        1..=7 => expect Series.from_bytes(changed, 28, max_chunks) fails :wrong_size
        else => expect Series.from_bytes(changed, 28, max_chunks) fails :bad_checksum
      }
    }
  }

  expect Series.from_bytes(sealed + [0], 28, max_chunks) fails :wrong_size
}

test "a saved chunk doesn't load as a series, nor the reverse" {
  series = steady_series(each(0, 20))
  expect Series.from_bytes(series.newest.bytes(), 28, 2) fails :unknown_version(1)
  expect Series.from_bytes(series.newest.sealed_bytes(), 28, 2) fails :unknown_version(2)
  expect Chunk.from_bytes(series.sealed_bytes()) fails :unknown_version(3)
}

test "each form checks its size and its version in its own order" {
  (hex, as_chunk, as_series, as_cursor): (Str, seriespack.Damaged, DamagedSeries, DamagedCursor) =
    each(
      ("03", :wrong_size, :wrong_size, :unknown_version(3)),
      ("04", :wrong_size, :wrong_size, :wrong_size),
      ("03 08000000000000", :unknown_version(3), :wrong_size, :unknown_version(3)),
      ("05 00000000000000", :unknown_version(5), :unknown_version(5), :unknown_version(5)),
    )

  bytes = hex_bytes(hex)
  expect Chunk.from_bytes(bytes) fails damage and damage == as_chunk
  expect Series.from_bytes(bytes, 28, 3) fails DamagedSeries(damage) and damage == as_series
  expect SeriesCursor.from_bytes(bytes) fails damage and damage == as_cursor
}

test "a bad chunk is damage even with a right checksum, and even if the series wouldn't fit" {
  first = chunk_at([1, 5])
  next = chunk_at([5, 9])
  expect Series.from_bytes(series_by_hand(0, concat([first.bytes(), next.bytes()])), 28, 2).count()
    == 4

  var stray_bit = copy next.bytes()
  stray_bit[stray_bit.size - 1] |= 128
  bad: List<List<u8>> = [
    copy chunk_at([4, 9]).bytes(),
    copy chunk_at([]).bytes(),
    next.sealed_bytes(),
    copy next.bytes()[..12],
    stray_bit,
    [0],
    [1, 0, 0, 0, 0, 0, 0, 0],
  ]

  max_chunks = each(1, 2)
  for bytes in bad {
    forged = series_by_hand(0, concat([first.bytes(), bytes]))
    expect Series.from_bytes(forged, 28, max_chunks) fails :bad_chunk(1)
  }
}

test "a count that no series could reach is damage, and the largest that loads can go on" {
  chunk = chunk_at([5])
  for dropped in [u64(1 << 62), u64(Int.max_value()), u64.max_value()] {
    expect Series.from_bytes(series_by_hand(dropped, chunk.bytes()), 28, 1) fails :bad_count
  }

  expect Series.from_bytes(series_by_hand(1, []), 28, 1) fails :bad_count
  var series = Series.from_bytes(series_by_hand((1 << 62) - 1, chunk.bytes()), 28, 1)
  for bits in odd_patterns { series.append_bits(5, bits) }
  expect series.dropped() > 1 << 62 and series.dropped() + series.count() == (1 << 62) + 4
}

test "a last time with no dropped points, too many, or the wrong size is damage" {
  time = u64(1885).le_bytes()
  expect Series.from_bytes(series_by_hand(0, time), 28, 1) fails :bad_chunk(0)
  expect Series.from_bytes(series_by_hand(1, time[..7]), 28, 1) fails :bad_chunk(0)
  expect Series.from_bytes(series_by_hand(1, concat([time, [0]])), 28, 1) fails :bad_chunk(0)
  expect Series.from_bytes(series_by_hand((1 << 62) + 1, time), 28, 1) fails :bad_count
  expect Series.from_bytes(series_by_hand(1 << 62, time), 28, 1).dropped() == 1 << 62
}

test "a damaged series says what's wrong" {
  expect "{DamagedSeries.wrong_size}" == "the series is cut short, or has extra bytes"
  expect "{DamagedSeries.unknown_version(5)}" == "the series' format has the unknown version 5"
  expect "{DamagedSeries.bad_checksum}" == "the series doesn't match its checksum"
  expect "{DamagedSeries.bad_chunk(2)}" == "the series is damaged at chunk 2"
  expect "{DamagedSeries.bad_count}" == "the series has an impossible number of points"
}
