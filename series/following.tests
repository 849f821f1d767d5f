import ../tests/helpers { reading }

test "a cursor crosses chunks, whether it keeps up or reads late" {
  var series = steady_series(0), prompt = series.cursor(), late = series.cursor()
  expect prompt.next(series) is none
  for count, point in steady_points(1000, 3985) {
    series.fill_to(count + 1)
    expect prompt.catch_up(series) == [point]
    if count % 25 == 24 {
      expect late.catch_up(series) == steady_points(point.time - 15 * 24, point.time)
    }
  }
}

test "a cursor fails once with the number that it missed, and goes on from the oldest" {
  var series = steady_series(0)
  var past_first_chunk = series.cursor(), one_short = series.cursor(), unused = series.cursor()
  series.fill_to(54)
  for _ in 0..27 { expect past_first_chunk.next(series) is not none }
  for _ in 0..26 { expect one_short.next(series) is not none }
  series.fill_to(55)
  var made_later = series.cursor()
  expect one_short.next(series) fails :missed(1)
  expect unused.next(series) fails :missed(27)
  var cursors = [past_first_chunk, one_short, unused, made_later]
  for edit cursor in cursors { expect cursor.catch_up(series) == steady_points(1405, 1810) }
  expect "{CursorProblem.missed(1)}" == "the series dropped 1 point that the cursor hadn't read"
}

test "a cursor that has just missed points knows no last point" {
  var series = steady_series(27, max_chunks: 1), cursor = series.cursor()
  expect cursor.next(series) is not none
  series.fill_to(28)
  expect cursor.next(series) fails :missed(26)
  var other = Series.new(4096, 1, id: 7)
  for time in 0..28 { other.append(time, 2.0) }
  expect cursor.catch_up(other) == [reading(27, 2.0)]
}

test "another id, or too few points, is the wrong series, and leaves the cursor as it was" {
  var series = steady_series(10), cursor = series.cursor()
  expect cursor.catch_up(series) == steady_points(1000, 1135)
  before = copy cursor
  expect cursor.next(Series.new(28, 2, id: 8)) fails :wrong_series
  expect cursor.next(steady_series(9)) fails :wrong_series
  expect cursor == before
  expect "{CursorProblem.wrong_series}" == "the cursor has been reading another series"
  series.fill_to(200)
  expect cursor.next(series) fails :missed(152)
  expect cursor.catch_up(series) == steady_points(3430, 3985)
    and steady_points(3430, 3985).size == 38
}

test "a cursor has its id, and has passed the dropped points, from when it's made" {
  var unused = steady_series(0).cursor(), late = steady_series(55).cursor()
  expect unused.next(Series.new(28, 2, id: 8)) fails :wrong_series
  expect late.next(steady_series(26)) fails :wrong_series
  expect late.next(steady_series(27)) is none
}

test "a cursor that's moved between series with one id fails cleanly, if it fails" (
  left: List<u64>,
  right: List<u64>,
  turns: List<Bool>,
) {
  both = [left, right].map(values => {
    var series = Series.new(60, 3)
    for time, bits in values { series.append_bits(time * time, bits) }
    series
  })

  var cursor = both[0].cursor()
  for is_right in turns {
    before = copy cursor
    _ = cursor.next(both[Int(is_right)]) catch problem {
      expect (cursor == before) == (problem is :wrong_series)
    }
  }
}

test "a cursor carries on when an earlier save is given the same points, in larger chunks" {
  var series = steady_series(27, max_chunks: 1), missed = series.cursor()
  sealed = series.sealed_bytes()
  expect missed.next(series) is not none
  series.fill_to(30)
  var ahead = series.cursor()
  expect missed.next(series) fails :missed(26)
  expect ahead.next(series) is not none

  var loaded = Series.from_bytes(sealed, 100, 1)
  loaded.fill_to(30)
  expect missed.catch_up(loaded) == steady_points(1405, 1435)
    and ahead.catch_up(loaded) == steady_points(1420, 1435)
}

test "a cursor fails on an earlier save that has been given other points, and stays as it was" {
  var (original, restored, cursor) = cursor_ahead_of_save()
  before = copy cursor
  is_asked_each_time = each(false, true)
  others = [reading(1090, 21.7), reading(1105, 21.6), reading(1120, 21.6), reading(1135, 21.5)]
  for point in others {
    if is_asked_each_time { expect cursor.next(restored) fails :wrong_series }
    restored.append_bits(point.time, point.bits)
  }

  expect cursor.next(restored) fails :wrong_series
  expect cursor == before
  var fresh = restored.cursor()
  expect fresh.catch_up(restored) == [reading(1000, 21.3), reading(1015, 21.4)] + others[..]
  original.append(1045, 21.5)
  expect cursor.catch_up(original) == [reading(1045, 21.5)]
}

test "a cursor carries on in an earlier save only if that has been given its last point again" {
  var (_, same, cursor) = cursor_ahead_of_save()
  var other = copy same
  other.append_each([(1030, 21.5)])
  expect cursor.next(other) fails :wrong_series
  other.append_each([(1045, 21.5)])
  expect cursor.next(other) fails :wrong_series
  same.append_each([(1030, 21.4), (1045, 21.5)])
  expect cursor.catch_up(same) == [reading(1045, 21.5)]
}

test "a cursor gives a series' own points, though others came before its last one" {
  var (_, _, cursor) = cursor_ahead_of_save()
  var other = Series.new(4096, 24, id: 1)
  other.append_each([(1000, 21.3), (1020, 99.0), (1030, 21.4), (1045, 21.5), (1060, 21.5)])
  expect cursor.catch_up(other) == [reading(1045, 21.5), reading(1060, 21.5)]
}

test "a cursor tells apart two loads of one save" {
  sealed = steady_series(10, max_chunks: 3).sealed_bytes()
  var first = Series.from_bytes(sealed, 28, 3), cursor = first.cursor()
  first.fill_to(15)
  expect cursor.catch_up(first) == steady_points(1000, 1210)
  var second = Series.from_bytes(sealed, 28, 3)
  second.append(1150, 1.0)
  for time in 1225..=1360 by 15 { second.append(time, 1.0) }
  expect cursor.next(second) fails :wrong_series
}

test "a cursor compares its last point across chunks, until that's dropped" {
  var series = steady_series(28, max_chunks: 3), cursor = series.cursor()
  expect cursor.catch_up(series) == steady_points(1000, 1405)
  var loaded = Series.from_bytes(steady_series(27, max_chunks: 3).sealed_bytes(), 28, 3)
  loaded.append_each([(1405, 21.3), (1420, 0.1)])
  expect loaded.chunk_count() == 3
  expect cursor.next(loaded) fails :wrong_series
  expect loaded.expire_before(1406) == 28
  expect cursor.catch_up(loaded) == [reading(1420, 0.1)]
}

test "a cursor that has caught up compares its last point, until the series is emptied" {
  var series = steady_series(60, max_chunks: 3), cursor = series.cursor()
  expect cursor.catch_up(series).size == 60
  var other = Series.new(28, 3, id: 7)
  for point in series.points() { other.append(point.time, 2.0) }
  expect cursor.next(other) fails :wrong_series

  _ = other.expire_before(1886)
  expect cursor.next(other) is none
  other.append(1900, 3.0)
  expect cursor.catch_up(other) == [reading(1900, 3.0)]
}

test "a cursor compares bits, so it tells apart the two zeros, and two NaNs" {
  (given, held) = each((u64(0), u64(1 << 63)), (u64.max_value(), u64(0x7ff8 << 48)))
  var series = Series.new(100, 1), other = copy series, cursor = series.cursor()
  series.append_bits(5, given)
  other.append_bits(5, held)
  expect cursor.catch_up(series).size == 1
  expect cursor.next(other) fails :wrong_series
  expect cursor.next(series) is none
}

// The two chunks have the same size and the same latest points. The last is stored as a slot, whose
// value the cursor read long before.
test "a cursor notices one other value, however long ago it read that" {
  odd_at = each(1..40)
  both = [2.5, 3.5].map(odd => {
    var series = Series.new(4096, 1)
    for time in 0..50 {
      series.append(time, if time == odd_at { odd } else { -1.0 })
    }

    series.append(50, odd)
    series
  })

  var cursor = both[0].cursor()
  for _ in 0..50 { expect cursor.next(both[0]) is not none }
  expect both[0].packed_size() == both[1].packed_size()
  expect cursor.catch_up(both[1]) == [reading(50, 3.5)]
}
