// A day of a monitoring program, which is the load that the package is tuned on. It prints the time
// that each part took, and exits with 1 if a point didn't come back or the packed bytes changed.
// To repeat the day, pass a number of days.

import random
import seriespack { Chunk, Cursor, Point }

const series_count = 10_000
const round_count = 5760
const interval_ms = 15_000
const start_ms = 1_800_000_000_000
const chunk_size = 1024
const stale_marker: u64 = 0x7ff0_0000_0000_0002

// The digest of the chunks that the package's first, untuned version made of this day.
const expected_digest: u64 = 0x717b_23e9_ac55_1abe

type Kind = steady | counter | gauge | noisy

// Something that's measured. `level` is a whole number of `1 / scale`.
type Source { series: Int, kind: Kind, level: Int, scale: F64 }

// Returns the sources by kind, so that making readings is quick. Their series are shuffled, so the
// package meets the kinds in no order.
fn sources(edit rng: random.Rng) -> List<Source> {
  var order = List.filled_by(series_count, i => i)
  rng.shuffle(edit order)
  List.filled_by(series_count, i => {
    kind: Kind = match 100 * i / series_count {
      0..=39 => :steady
      40..=64 => :counter
      65..=89 => :gauge
      else => :noisy
    }

    level = rng.below(if kind == :counter { 10_000_000 } else { 10_000 })
    Source { series: order[i], kind, level, scale: if i % 2 == 0 { 10.0 } else { 100.0 } }
  })
}

// Takes a reading. Each choice has its own bits of `dice`.
fn Source.read(edit self, round: Int, dice: u64) -> Point {
  draw = Int(dice >> 40)
  value = match @kind {
    :steady => {
      if draw % 2048 == 0 { @level += 1 }
      F64(@level)
    }
    :counter => {
      @level += draw * 3000 / (1 << 24)
      F64(@level)
    }
    :gauge => {
      @level += draw * 7 / (1 << 24) - 3
      F64(@level) / @scale
    }
    :noisy => F64(@level) + F64(Int(dice >> 11)) * 1.1e-14
  }

  is_off = Int(dice & 1023) < 102
  jitter = Int(is_off) * [-2, -1, 1, 2][Int((dice >> 10) & 3)]
  is_late = round > 0 and (dice >> 12) & 0x3fff < 16
  Point {
    time: start_ms
      + interval_ms * (if is_late { round - 2 } else { round })
      + jitter
      - 5 * Int(is_late),
    bits: if (dice >> 26) & 0x3fff == 0 { stale_marker } else { value.bits() },
  }
}

// A count and a checksum of points, which doesn't depend on their order.
type Tally { count: Int = 0, sum: u64 = 0 }

fn Tally.add(edit self, point: Point) {
  @count += 1
  @sum = @sum +% (u64.wrap(point.time) ^ point.bits)
}

type Monitor {
  open: List<Chunk>,
  cursors: List<Cursor>,  // These follow the first tenth of the series.
  kept: List<List<u8>> = [],
  appended: Tally = Tally {},
  to_follow: Tally = Tally {},  // What was appended to the series that have cursors.
  followed: Tally = Tally {},
}

fn Monitor.record(edit self, readings: [Point]) {
  for series, point in readings {
    @open[series].append_bits(point.time, point.bits) catch refusal {
      if refusal is :out_of_order(_) { continue }
      @kept.push(copy @open[series].bytes())
      @open[series] = Chunk.new(chunk_size)
      if series < @cursors.size { @cursors[series] = Cursor.new() }
      @open[series].append_bits(point.time, point.bits)
    }

    @appended.add(point)
    if series < @cursors.size { @to_follow.add(point) }
  }
}

fn Monitor.follow(edit self) {
  for series, edit cursor in @cursors {
    while cursor.next(@open[series]) is some(point) { @followed.add(point) }
  }
}

fn read_back(kept: [List<u8>]) -> Tally {
  var tally = Tally {}
  for bytes in kept {
    chunk = Chunk.from_bytes(bytes)
    for point in chunk.points() { tally.add(point) }
  }

  tally
}

fn digest_of(kept: [List<u8>]) -> u64 {
  var digest = u64(0)
  for bytes in kept {
    for at in 0..bytes.size by 8 {
      word = bytes.le64(at) else bytes[at..].load_le64_padded()
      digest = (digest.rotate_left(23) ^ word) *% 0x9e37_79b9_7f4a_7c15
    }
  }

  digest
}

// Returns whether all was as it should be.
fn run_day() -> Bool {
  var rng = random.new(1), all = sources(edit rng)
  var readings = List.filled(series_count, Point { time: 0, bits: 0 })
  var appending = 0s, following = 0s
  var monitor = Monitor {
    open: List.filled_by(series_count, _ => Chunk.new(chunk_size)),
    cursors: List.filled_by(series_count / 10, _ => Cursor.new()),
  }

  for round in 0..round_count {
    for edit source in all { readings[source.series] = source.read(round, rng.next()) }
    start = Clock.monotonic()
    monitor.record(readings)
    recorded = Clock.monotonic()
    monitor.follow()
    appending += recorded - start
    following += Clock.monotonic() - recorded
  }

  for chunk in monitor.open { monitor.kept.push(copy chunk.bytes()) }
  start = Clock.monotonic()
  read = read_back(monitor.kept)
  reading = Clock.monotonic() - start

  total = appending + following + reading
  Log.line(
    "append {appending.ms()} ms, follow {following.ms()} ms, load and read {reading.ms()} ms, in all {total.ms()} ms"
  )

  digest = digest_of(monitor.kept)
  Console.print(
    "{read.count} points in {monitor.kept.size} chunks, with the digest {digest.hex(16)}"
  )
  Console.print(
    "{monitor.followed.count} points were followed, with the sum {monitor.followed.sum.hex(16)}"
  )
  read == monitor.appended and monitor.followed == monitor.to_follow and digest == expected_digest
}

fn main() -> u8 {
  days = Env.args().first()?.to_int() else 1
  for _ in 0..days {
    if not run_day() { return 1 }
  }

  0
}
