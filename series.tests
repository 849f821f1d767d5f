// The ticket's series S. Each chunk holds 27 of its points.
fn s_at(count: Int, max_chunks: Int = 2, capacity: Int = 28) -> Series {
  var series = Series.new(capacity, max_chunks, id: 7)
  series.go_on_to(count)
  series
}

fn Series.go_on_to(edit self, count: Int) {
  for i in @accepted()..count { @append(1000 + 15 * i, 1.0) }
}

// The count, the oldest and last times, the dropped count and the packed size.
fn Series.facts(self) -> (Int, Int?, Int?, Int, Int) {
  (@count(), @oldest_time(), @last_time(), @dropped(), @packed_size())
}

test "a series has the id that it was given, or 0" {
  expect s_at(each(0, 55)).id == 7 and Series.new(28, 1).id == 0
}

test "a series fills its chunks, and then drops the oldest whole" {
  expect s_at(0).facts() == (0, none, none, 0, 0)
  expect s_at(54).facts() == (54, 1000, 1795, 0, 56)
  expect s_at(55).facts() == (28, 1405, 1810, 27, 49)
}

test "a series of one chunk keeps its order when it drops every point" {
  var series = s_at(28, max_chunks: 1)
  expect series.facts() == (1, 1405, 1405, 27, 21)
  expect series.append(1404, 1.0) fails OutOfOrder { last_time: 1405 }
}

test "an earlier point is refused and drops nothing, and one at the same time is accepted" {
  var series = s_at(54)
  expect series.append(1794, 2.0) fails OutOfOrder { last_time: 1795 }
  expect series.facts() == s_at(54).facts()
  series.append(1795, 2.0)
  expect series.facts() == (28, 1405, 1795, 27, 48)
  expect "{OutOfOrder { last_time: 5 }}" == "the point is earlier than the last one, at 5"
}
