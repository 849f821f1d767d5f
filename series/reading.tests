test "a series gives the points that it holds" {
  expect steady_series(0).points().list() == []
  expect steady_series(54).points().list() == steady_points(1000, 1795)
  expect steady_series(55).points().list() == steady_points(1405, 1810)
  expect steady_series(28, max_chunks: 1).points().list() == steady_points(1405, 1405)
}

test "a range includes both of its ends, across chunks" {
  series = steady_series(54)
  expect series.points_between(1390, 1405).list() == steady_points(1390, 1405)
  expect series.points_between(1391, 1404).list() == []
  expect series.points_between(1405, 1390).list() == []
  expect series.points_between(Int.min_value(), Int.max_value()).list() == steady_points(1000, 1795)
  expect steady_series(55).points_between(0, 1405).list() == steady_points(1405, 1405)
}

test "a range decodes only the chunks that it overlaps" {
  series = steady_series(135, max_chunks: 5)
  var points = series.points_between(1796, 2214)
  expect points.index == 2
  while points.next() is not none { expect points.index == 2 }
  expect points.next() is none and points.index == 3 and points.batch.size == 0

  (from, to) = each((1391, 1404), (1900, 1850), (0, 999), (3011, 4000))
  var empty = series.points_between(from, to)
  expect empty.next() is none and empty.batch.size == 0
}

fn odd_series() -> Series {
  var series = Series.new(28, 3)
  for bits in odd_patterns { series.append_bits(5, bits) }
  series
}

test "points at one time come back bit for bit, though they're in several chunks" {
  series = odd_series()
  expect [0, 1, 2].map(i => series.chunk(i).count) == [1, 1, 2] and series.packed_size() == 73
  points = odd_patterns.map(bits => Point { time: 5, bits })
  expect series.points_between(5, 5).list() == points
  expect Series.from_bytes(series.sealed_bytes(), 28, 3).points_between(5, 5).list() == points
}
