import ../tests/helpers { reading }

// Its chunks run from 1000 to 1390, from 1405 to 1795, and from 1810 to 1885.
test "a chunk expires once its last point is earlier than the time, and no sooner" {
  var series = steady_series(60, max_chunks: 3)
  sealed = series.sealed_bytes()
  for time in [Int.min_value(), 1390] {
    expect series.expire_before(time) == 0
    expect series.sealed_bytes() == sealed
  }

  expect series.expire_before(1391) == 27
  expect series.facts() == (33, 1405, 1885, 27, 51)
  expect series.points_between(0, 1405).list() == steady_points(1405, 1405)
  expect series.expire_before(1391) == 0
}

test "several chunks expire at once, and one that the time is within stays whole" {
  var series = steady_series(60, max_chunks: 3)
  expect series.expire_before(1850) == 54
  expect series.facts() == (6, 1810, 1885, 54, 23)
}

test "a chunk that ends at the time when the next begins expires by its own last point" {
  var series = steady_series(27, max_chunks: 3)
  series.append(1390, 2.0)
  series.append(1391, 2.0)
  expect series.expire_before(1390) == 0
  expect series.expire_before(1391) == 27
  expect series.points().list() == [1390, 1391].map(time => reading(time, 2.0))
  expect series.packed_size() == 20
}

test "an expired chunk's room is free for a later one, and the most chunks stays" {
  var series = steady_series(81, max_chunks: 3)
  expect series.expire_before(1405) == 27
  series.fill_to(108)
  expect series.facts() == (81, 1405, 2605, 27, 84)
  series.fill_to(109)
  expect series.dropped() == 54
}

test "expiring changes nothing in a new series, and never drops a point at the latest time" {
  var series = steady_series(0)
  expect series.expire_before(Int.max_value()) == 0
  expect series.sealed_bytes() == steady_series(0).sealed_bytes()
  series.append(Int.min_value(), 1.0)
  expect series.expire_before(Int.min_value()) == 0
  series.append(Int.max_value(), 1.0)
  expect series.expire_before(Int.max_value()) == 0
}

test "the newest chunk expires too, and leaves the series empty" {
  var series = steady_series(60, max_chunks: each(1, 3))
  _ = series.expire_before(1885)
  expect series.facts() == (6, 1810, 1885, 54, 23)
  expect series.expire_before(each(1886, Int.max_value())) == 6
  expect series.expire_before(Int.max_value()) == 0
  expect series.facts() == (0, none, none, 60, 0) and series.points().list() == []
}

test "an emptied series fills all of its chunks again" {
  var series = emptied_series()
  series.fill_to(141)
  expect series.facts() == (81, 1900, 3100, 60, 84)
  expect series.points().list() == steady_points(1900, 3100)
}

test "a cursor misses the expired points that it hadn't given, and no others" {
  var series = steady_series(60, max_chunks: 3)
  var behind = series.cursor(), at_boundary = series.cursor(), ahead = series.cursor()
  for _ in 0..10 { expect behind.next(series) is not none }
  for _ in 0..27 { expect at_boundary.next(series) is not none }
  for _ in 0..40 { expect ahead.next(series) is not none }
  expect series.expire_before(1391) == 27
  var made_later = series.cursor()
  expect behind.next(series) fails :missed(17)
  var cursors = [behind, at_boundary, made_later]
  for edit cursor in cursors { expect cursor.catch_up(series) == steady_points(1405, 1885) }
  expect ahead.catch_up(series) == steady_points(1600, 1885)
}

test "cursors carry on when a series is emptied, whether or not it's then loaded" {
  var series = steady_series(57, max_chunks: 3), behind = series.cursor(), prompt = series.cursor()
  expect behind.catch_up(series).size == 57
  series.fill_to(60)
  expect prompt.catch_up(series).size == 60
  expect series.expire_before(2000) == 60
  if each(false, true) { series = Series.from_bytes(series.sealed_bytes(), 28, 1) }
  expect behind.next(series) fails :missed(3)
  var cursors = [behind, prompt, series.cursor()]
  for edit cursor in cursors { expect cursor.next(series) is none }
  series.fill_to(70)
  for edit cursor in cursors { expect cursor.catch_up(series) == steady_points(1900, 2035) }
}
