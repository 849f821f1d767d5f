// Packs ten million points of several kinds of series, checks that they all come back from both
// saved forms, and prints what each point cost. It exits with 1 if a series takes more bits than it
// should.

import random
import seriespack { Chunk, Point }

const point_count = 10_000_000

table Series  | max_bits: F64 {
  steady      | 2.1   // One value, on time to the millisecond.
  jittery     | 7.0   // One value, up to 2 ms early or late. So are the rest.
  temperature | 14.0  // A drift in steps of 0.1.
  percentage  | 27.0  // A noisy reading with one decimal place.
  counter     | 22.0  // A whole number that rises by up to 39.
  noise       | 74.0  // Random bits, which no coder can shrink.
}

fn points_of(series: Series) -> List<Point> {
  var rng = random.new(1), level = 21.0, total = 0
  List.filled_by(point_count, i => {
    jitter = if series == :steady { 0 } else { rng.between(-2, 2) }
    level += 0.1 * rng.normal() + 0.001 * (21.0 - level)
    total += rng.below(40)
    bits = match series {
      :steady | :jittery => 21.3.bits()
      :temperature => in_tenths(level).bits()
      :percentage => in_tenths((20.0 + 8.0 * rng.normal()).abs()).bits()
      :counter => F64(total).bits()
      :noise => rng.next()
    }

    Point { time: 1_800_000_000_000 + 15_000 * i + jitter, bits }
  })
}

fn in_tenths(reading: F64) -> F64 { (reading * 10.0).round() / 10.0 }

fn pack(points: [Point], edit chunk: Chunk) {
  for point in points { chunk.append_bits(point.time, point.bits) }
}

fn holds_exactly(chunk: Chunk, points: [Point]) -> Bool {
  var count = 0
  for point in chunk.points() {
    if point != points[count] { return false }
    count += 1
  }

  count == points.size
}

// Whether the sealed form loads with the chunk's id and bytes, but not once a bit is flipped.
fn seal_holds(chunk: Chunk, edit sealed: [u8]) -> Bool {
  loaded = Chunk.from_bytes(sealed)
  sealed[sealed.size / 2] ^= 1
  _ = Chunk.from_bytes(sealed) catch :bad_checksum {
    return loaded.id == chunk.id and loaded.bytes() == chunk.bytes()
  }

  false
}

fn column(number: F64) -> Text { number.to_fixed(1).pad_start(11) }

fn nanoseconds_each(time: Duration) -> F64 { time.float_seconds() * 1e9 / F64(point_count) }

fn main() -> u8 {
  Console.print("series             bits  append ns    load ns    read ns    seal ns")
  for series in Series.all {
    points = points_of(series)
    var chunk = Chunk.new(10 * point_count, id: 1)

    start = Clock.monotonic()
    pack(points, edit chunk)
    packed = Clock.monotonic()
    saved = Chunk.from_bytes(chunk.bytes())
    loaded = Clock.monotonic()
    is_exact = holds_exactly(saved, points)
    checked = Clock.monotonic()
    var sealed = chunk.sealed_bytes()
    sealing = Clock.monotonic() - checked

    bits = F64(8 * chunk.bytes().size) / F64(point_count)
    times = [packed - start, loaded - packed, checked - loaded, sealing]
    columns = times.map(time => column(nanoseconds_each(time))).join("")
    Console.print("{series.name.pad_end(12)}{column(bits)}{columns}")
    if not is_exact or bits > series.max_bits {
      Log.line(if is_exact { "that's too many bits" } else { "the points didn't come back" })
      return 1
    }

    if not seal_holds(chunk, edit sealed) {
      Log.line("the sealed form didn't come back, or didn't show damage")
      return 1
    }
  }

  0
}
