// Keeps about a month of a reading a second in a series, while four months go by. It prints what
// each part cost, and exits with 1 if a point was lost, if reading the last hour or expiring the
// month isn't far quicker than reading the month, or if following a growing chunk is far slower
// than appending. To try other chunks, pass a capacity.

import random
import seriespack { Chunk, Point }
import seriespack/series { Series }

const point_count = 10_000_000
const total_capacity = 4 << 20
const hour = 3600

// A temperature in steps of 0.1, up to 2 ms early or late.
fn readings() -> List<Point> {
  var rng = random.new(1), tenths = 210
  List.filled_by(point_count, i => {
    tenths += rng.between(-1, 1) + Int(tenths < 150) - Int(tenths > 270)
    Point { time: 1000 * i + rng.between(-2, 2), bits: (F64(tenths) / 10.0).bits() }
  })
}

fn timed<E>(label: Str, count: Int, work: fn() -> Bool fails E) -> Duration {
  start = Clock.monotonic()
  if not work() { panic("the points didn't come back: {label}") }
  time = Clock.monotonic() - start
  each_ns = time.float_seconds() * 1e9 / F64(count)
  Console.print("{label.pad_end(24)}{each_ns.to_fixed(1).pad_start(8)} ns a point")
  time
}

// Whether the series has just these points, from the first one's time on.
fn ends_with(history: Series, points: [Point]) -> Bool {
  var count = 0
  for point in history.points_between(points[0].time, Int.max_value()) {
    if point != points[count] { return false }
    count += 1
  }

  count == points.size
}

// Whether a cursor from the start misses just the points that were dropped, and gives the rest.
fn catches_up(edit cursor: series.SeriesCursor, history: Series, points: [Point]) -> Bool {
  var passed = 0
  loop {
    answer = cursor.next(history) catch :missed(count) {
      if passed > 0 or count != history.dropped() { return false }
      passed += count
      continue
    }

    point = answer else return passed == points.size
    if point != points[passed] { return false }
    passed += 1
  }
}

// Whether two cursors give every point of one huge chunk as it grows. One keeps up, and the other
// stays an hour behind.
fn follow_as_it_grows(points: [Point]) -> Bool {
  var history = Series.new(4 * points.size, 1), prompt = history.cursor(), late = history.cursor()
  for index, point in points {
    history.append_bits(point.time, point.bits)
    if prompt.next(history) != point or prompt.next(history) is not none { return false }
    if index >= hour and late.next(history) != points[index - hour] { return false }
  }

  true
}

// Whether expiring a day at a time keeps every later point, and in the end drops them all.
fn expires_by_days(edit history: Series, held: [Point]) -> Bool {
  var expired = 0
  for kept_from in 0..held.size by 24 * hour {
    expired += history.expire_before(held[kept_from].time)
    if expired > kept_from or history.oldest_time() != held[expired].time { return false }
  }

  expired += history.expire_before(Int.max_value())
  expired == held.size and history.count() == 0
}

fn main() -> u8 {
  capacity = Env.args().first()?.to_int() else 4096
  max_chunks = total_capacity / capacity
  points = readings()

  var chunk = Chunk.new(4 * point_count)
  _ = timed("append to one chunk", point_count, () => {
    for point in points { chunk.append_bits(point.time, point.bits) }
    chunk.count == point_count
  })

  var history = Series.new(capacity, max_chunks, id: 1), cursor = history.cursor()
  appending = timed("append to the series", point_count, () => {
    for point in points { history.append_bits(point.time, point.bits) }
    history.dropped() + history.count() == point_count
  })

  following = timed("append and follow twice", point_count, () => follow_as_it_grows(points))
  if following > appending * 20 {
    Log.line("following a growing chunk took more than 20 times as long as appending")
    return 1
  }

  held = points[history.dropped()..]
  whole = timed("read it all", held.size, () => ends_with(history, held))
  hours = timed("read the last hour", 100 * hour, () => {
    for _ in 0..100 {
      if not ends_with(history, held.last_items(hour)) { return false }
    }

    true
  })

  _ = timed("seal and load", held.size, () => {
    history = Series.from_bytes(history.sealed_bytes(), capacity, max_chunks)
    history.count() == held.size
  })

  _ = timed("follow what was loaded", held.size, () => catches_up(edit cursor, history, points))
  Console.print("{held.size} points are held in {history.packed_size()} bytes")
  expiring = timed("expire it all", held.size, () => expires_by_days(edit history, held))
  if expiring > whole / 2 {
    Log.line("expiring the month took more than half as long as reading it")
    return 1
  }

  if hours / 100 > whole / 10 {
    Log.line("the last hour took more than a tenth as long as the month")
    return 1
  }

  0
}
