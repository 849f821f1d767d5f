// Compares the package with a plain coder that's written from the format's description. That one
// spells out every code that a candidate allows, a bit at a time, and keeps the shortest.

import random
import seriespack { Chunk, Cursor, Point, WrongChunk }
import seriespack/series { CursorProblem, DoesNotFit, OutOfOrder, Series, SeriesCursor }

type Model {
  id: u64 = 0,
  points: List<Point> = [],
  bits: List<u8> = [],
  // Each value that differed from the one before. Item i has slot i % 128.
  changed: List<u64> = [0],
  shift: Int = 0,
  width: Int = 64,
}

data Spelling { bits: List<u8>, shift: Int, width: Int }

fn digits(number: u64, from: Int, count: Int) -> List<u8> {
  List.filled_by(count, i => u8((number >> (from + i)) & 1))
}

fn Model.time_bits(self, time: Int) -> List<u8> {
  n = @points.size
  last = if n >= 1 { @points[n - 1].time } else { Int.min_value() }
  spacing = if n >= 2 { last -% @points[n - 2].time } else { 0 }
  change = (time -% last) -% spacing
  number = if change >= 0 { 2 * u64(change) } else { 2 * u64(-(change + 1)) + 1 }
  for groups in 0..=8 {
    if number >> (4 * groups) == 0 {
      return digits(0, 0, groups) + [1] + digits(number, 0, 4 * groups)
    }
  }

  digits(0, 0, 9) + digits(number, 0, 64)
}

fn key(value: u64, mask: u64) -> u64 { ((value & mask) *% 0x9e37_79b9_7f4a_7c15) >> 56 }

fn Model.latest_slot_like(self, value: u64, mask: u64) -> Int {
  (@changed.find_last_where(other => key(other, mask) == key(value, mask)) else 0) % 128
}

fn Model.value_in(self, slot: Int) -> u64 {
  var value = u64(0)
  for i in slot..@changed.size by 128 { value = @changed[i] }
  value
}

fn Model.spellings(self, value: u64, slot: Int) -> List<Spelling> {
  difference = digits(value ^ @value_in(slot), 0, 64)
  is_previous = slot == (@changed.size - 1) % 128
  slot_bits = digits(u64(slot), 0, 7)
  var found = List<Spelling>()
  low = difference.find(1) else {
    if is_previous {
      found.push(Spelling { bits: [0], shift: @shift, width: @width })
    }

    found.push(Spelling { bits: digits(0b011, 0, 3) + slot_bits, shift: @shift, width: @width })
    return found
  }

  high = difference.find_last(1) else panic("it has a one")
  if is_previous and @shift <= low and high < @shift + @width {
    bits = digits(0b001, 0, 3) + difference[@shift..@shift + @width]
    found.push(Spelling { bits, shift: @shift, width: @width })
  }

  width = high - low + 1
  rest = digits(u64(low), 0, 6) + digits(u64(width - 1), 0, 6) + difference[low..high + 1]
  if is_previous {
    found.push(Spelling { bits: digits(0b101, 0, 3) + rest, shift: low, width })
  }

  found.push(Spelling { bits: digits(0b111, 0, 3) + slot_bits + rest, shift: low, width })
  found
}

// Returns false, and changes nothing, if the point doesn't fit.
fn Model.append(edit self, point: Point, capacity: Int) -> Bool {
  newest = @changed.size - 1
  slots = [
    newest % 128,
    @latest_slot_like(point.bits, u64.max_value()),
    @latest_slot_like(point.bits, 0xffff_ffff),
  ]

  spellings = slots.flat_map(slot => @spellings(point.bits, slot))
  best = spellings.min_by(spelling => spelling.bits.size) else panic("each slot has a spelling")
  code = @time_bits(point.time) + best.bits
  if 64 + @bits.size + code.size > 8 * capacity { return false }

  @bits.extend(code)
  @points.push(point)
  if point.bits != @changed[newest] { @changed.push(point.bits) }
  (@shift, @width) = (best.shift, best.width)
  true
}

fn Model.bytes(self) -> List<u8> {
  all = digits(1, 0, 8) + digits(u64(64 + @bits.size), 0, 56) + @bits
  var bytes = List.filled((all.size + 7) / 8, u8(0))
  for i, bit in all { bytes[i / 8] |= bit << (i % 8) }
  bytes
}

// gzip's CRC-32, a bit at a time.
fn checksum(bytes: [u8]) -> u32 {
  var register = u32.max_value()
  for bit in bytes.flat_map(byte => digits(u64(byte), 0, 8)) {
    register = (register >> 1) ^ if register & 1 != u32(bit) { 0xedb8_8320 } else { 0 }
  }

  ~register
}

fn Model.sealed_bytes(self) -> List<u8> {
  var bytes = @bytes()
  bytes[0] = 2
  bytes.put_le64(@id)
  bytes.put_le32(checksum(bytes))
  bytes
}

type When = after(u8) | before(u8) | leap(u32) | at(Int)
type Reading = again | tenths(u8) | flipped(u8, u8) | exactly(u64) | plus(i16) | earlier(u8)
type Step = append(When, Reading) | follow | grow(u8) | reload | reload_sealed

fn Model.point_for(self, when: When, reading: Reading) -> Point {
  last = @points.last() else Point { time: 0, bits: 0 }
  time = match when {
    :after(gap) => last.time +% Int(gap)
    :before(gap) => last.time -% Int(gap)
    :leap(gap) => last.time +% Int(gap)
    :at(time) => time
  }

  bits = match reading {
    :again => last.bits
    :tenths(n) => (F64(n) / 10.0).bits()
    :flipped(mask, by) => last.bits ^ u64(mask).rotate_left(by % 64)
    :exactly(bits) => bits
    :plus(step) => (last.value() + F64(step)).bits()
    :earlier(age) => @changed[max(@changed.size - 1 - age, 0)]
  }

  Point { time, bits }
}

// Returns the model as the steps left it.
fn check_against_model(steps: [Step], starting_capacity: Int, id: u64 = 0) -> Model {
  var capacity = starting_capacity, chunk = Chunk.new(starting_capacity, id), model = Model { id }
  var cursor = Cursor.new(), followed = 0, followed_id = id
  for step in steps {
    match step {
      :append(when, reading) => {
        point = model.point_for(when, reading)
        if model.points.last() is some(last) and point.time < last.time {
          expect chunk.append_bits(point.time, point.bits) fails :out_of_order(_)
        } else if model.append(point, capacity) {
          expect chunk.append_bits(point.time, point.bits) succeeds
        } else {
          expect chunk.append_bits(point.time, point.bits) fails :full
        }
      }
      :follow if followed > 0 and followed_id != model.id => expect cursor.next(
        chunk
      ) fails WrongChunk {}
      :follow => {
        expect cursor.next(chunk) == model.points.get(followed)
        followed_id = model.id
        followed = min(followed + 1, model.points.size)
      }
      :grow(more) => capacity += more
      :reload => (chunk, model.id) = (Chunk.from_bytes(chunk.bytes()), 0)
      :reload_sealed => chunk = Chunk.from_bytes(chunk.sealed_bytes())
    }

    chunk.grow_to(capacity)
    expect chunk.count == model.points.size and chunk.last_time() == model.points.last()?.time
  }

  expect chunk.bytes() == model.bytes()
  expect chunk.id == model.id and chunk.sealed_bytes() == model.sealed_bytes()
  expect chunk.points().list() == model.points
  model
}

test "appends, reads and reloads in any order agree with a plain coder" (
  steps: List<Step>,
  id: u64,
) {
  _ = check_against_model(steps, seriespack.min_capacity)
  _ = check_against_model(steps, seriespack.min_capacity, id)
}

// Generated lists are too short to reuse a slot, and soon jump to a time that few others follow.
test "so does a long series that reuses every slot and fills its chunk" (seed: u8) {
  var rng = random.new(Int(seed))
  steps: List<Step> = List.filled_by(900, _ => match rng.below(12) {
    0 => Step.append(:before(1), :exactly(rng.next()))
    1 => Step.append(:leap(u32.wrap(rng.next())), :exactly(rng.next()))
    2 => Step.append(:after(15), :again)
    3 | 4 => Step.append(:after(15), :flipped(u8(rng.below(256)), u8(rng.below(8))))
    5 | 6 => Step.follow
    7 if rng.below(10) == 0 => Step.reload
    else => Step.append(:after(u8(rng.between(14, 16))), :tenths(u8(rng.below(256))))
  })

  model = check_against_model(steps, 2000)
  expect model.changed.size > 2 * 128 and model.bytes().size > 1990
}

// A search ends early for a value that's higher than any before it.
test "so does a counter that sometimes falls back, or is missing" (seed: u8) {
  var rng = random.new(Int(seed)), total = rng.below(1 << 24)
  steps: List<Step> = List.filled_by(400, _ => {
    total += rng.below(1 << rng.between(4, 18))
    match rng.below(16) {
      0 | 1 => Step.append(:after(15), :earlier(u8(rng.below(140))))
      2 => Step.append(:after(15), :plus(i16(rng.between(-99, 99))))
      3 if rng.below(4) == 0 => Step.append(:after(15), :exactly(0x7ff0_0000_0000_0002))
      4 if rng.below(4) == 0 => Step.reload
      else => Step.append(:after(15), :exactly(F64(total).bits()))
    }
  })

  _ = check_against_model(steps, 2000)
}

// A plain model of a series. It remembers every point, and each chunk is a plain coder's.
type SeriesModel {
  id: u64,
  capacity: Int,
  max_chunks: Int,
  chunks: List<Model> = [],
  accepted: List<Point> = [],
}

fn SeriesModel.held(self) -> List<Point> { @chunks.flat_map(chunk => chunk.points) }
fn SeriesModel.dropped(self) -> Int { @accepted.size - @held().size }
fn SeriesModel.packed(self) -> List<u8> { @chunks.flat_map(chunk => chunk.bytes()) }

fn SeriesModel.append(edit self, point: Point) {
  @accepted.push(point)
  if @chunks.size > 0 and @chunks[@chunks.size - 1].append(point, @capacity) { return }
  var chunk = Model {}
  expect chunk.append(point, @capacity)
  @chunks.push(chunk)
  if @chunks.size > @max_chunks { @chunks.remove(0) }
}

fn SeriesModel.expire_before(edit self, time: Int) -> Int {
  count = @held().size
  @chunks.retain(chunk => not chunk.points.all(point => point.time < time))
  count - @held().size
}

fn SeriesModel.sealed_bytes(self) -> List<u8> {
  var rest = @packed(), bytes = List<u8>()
  if @chunks.is_empty() and @accepted.last() is some(last) { rest.put_le64(u64.wrap(last.time)) }
  for word in [3 + 256 * u64(28 + rest.size), @id, u64(@dropped())] { bytes.put_le64(word) }
  bytes.extend(rest)
  bytes.put_le32(checksum(bytes))
  bytes
}

// A time at, or just beside, that of one of the latest points.
fn SeriesModel.time_near(self, choice: u8) -> Int {
  point = @accepted.get(@accepted.size - 1 - choice / 3) else return Int.min_value()
  point.time +% (Int(choice % 3) - 1)
}

// A plain model of a series' cursor. It has a place, and the last point that it gave.
type CursorModel { passed: Int, last: Point? = none }

type Answer = gave(Point?) | failed(CursorProblem)

fn CursorModel.next(edit self, model: SeriesModel) -> Answer {
  if @passed > model.accepted.size { return :failed(:wrong_series) }
  if @last is some(last) and @passed > model.dropped() and model.accepted[@passed - 1] != last {
    return :failed(:wrong_series)
  }

  missed = model.dropped() - @passed
  if missed > 0 {
    self = CursorModel { passed: model.dropped() }
    return :failed(:missed(missed))
  }

  point = model.accepted.get(@passed) else return :gave(none)
  self = CursorModel { passed: @passed + 1, last: point }
  :gave(point)
}

type Reader = first | second | third

type SeriesStep =
  | append(When, Reading)
  | follow(Reader, u8)
  | new_cursor(Reader)
  | reload_cursor(Reader)
  | range(u8, u8)
  | reload(u8, u8)
  | expire_near(u8)
  | expire_at(Int)
  | save
  | restore(u8)

// Returns the model as the steps left it, and each of the cursors' failures.
fn check_series(
  steps: [SeriesStep],
  capacity: Int,
  max_chunks: Int,
  id: u64,
) -> (SeriesModel, List<CursorProblem>) {
  var real = Series.new(capacity, max_chunks, id), model = SeriesModel { id, capacity, max_chunks }
  var cursors = [real.cursor(), real.cursor(), real.cursor()], problems = List<CursorProblem>()
  var cursor_models = [CursorModel { passed: 0 }; 3]
  var sealed = real.sealed_bytes(), saved_model = model
  for step in steps {
    match step {
      :append(when, reading) => {
        point = (model.chunks.last() else Model { points: model.accepted }).point_for(when, reading)
        if model.accepted.last() is some(last) and point.time < last.time {
          expect real.append_bits(point.time, point.bits) fails OutOfOrder { last_time: last.time }
        } else {
          real.append_bits(point.time, point.bits)
          model.append(point)
        }
      }
      :follow(reader, reads) => for _ in 0..=reads % 16 {
        i = Int(reader)
        before = copy cursors[i]
        match cursor_models[i].next(model) {
          :gave(point) => expect cursors[i].next(real) == point
          :failed(:missed(count)) => {
            expect cursors[i].next(real) fails :missed(count)
            problems.push(:missed(count))
          }
          :failed(:wrong_series) => {
            expect cursors[i].next(real) fails :wrong_series
            expect cursors[i] == before
            problems.push(:wrong_series)
          }
        }
      }
      :new_cursor(reader) => {
        cursors[Int(reader)] = real.cursor()
        cursor_models[Int(reader)] = CursorModel { passed: model.dropped() }
      }
      :reload_cursor(reader) =>
        cursors[Int(reader)] = SeriesCursor.from_bytes(cursors[Int(reader)].sealed_bytes())
      :range(a, b) => {
        (from, to) = (model.time_near(a), model.time_near(b))
        expect real.points_between(from, to).list()
          == model.held().filter(point => from <= point.time <= to)
      }
      :reload(a, b) => {
        (room, most) = (28 + Int(a % 64), 1 + Int(b % 6))
        if model.chunks.size > most or model.chunks.any(chunk => chunk.bytes().size > room) {
          expect Series.from_bytes(real.sealed_bytes(), room, most) fails DoesNotFit { .. }
        } else {
          (model.capacity, model.max_chunks) = (room, most)
        }

        real = Series.from_bytes(real.sealed_bytes(), model.capacity, model.max_chunks)
      }
      :expire_near(a) => {
        time = model.time_near(a)
        expect real.expire_before(time) == model.expire_before(time)
      }
      :expire_at(time) => expect real.expire_before(time) == model.expire_before(time)
      :save => (sealed, saved_model) = (real.sealed_bytes(), model)
      :restore(more) => {
        model = SeriesModel { ..saved_model, capacity: saved_model.capacity + more % 8 }
        real = Series.from_bytes(sealed, model.capacity, model.max_chunks)
      }
    }

    held = model.held()
    expect real.points().list() == held and real.count() == held.size
    expect real.dropped() == model.dropped() and real.packed_size() == model.packed().size
    expect real.oldest_time() == held.first()?.time and real.last_time() == held.last()?.time
  }

  expect real.id == id and real.sealed_bytes() == model.sealed_bytes()
  (model, problems)
}

test "a series agrees with a list of plain coders, whatever is done in whatever order" (
  steps: List<SeriesStep>,
  id: u64,
) {
  _ = check_series(steps, 28, each(1, 3), id)
}

test "so does a long series that goes round its chunks many times" (seed: u8) {
  var rng = random.new(Int(seed))
  steps: List<SeriesStep> = List.filled_by(700, _ => {
    (a, b, reader) = (u8(rng.below(256)), u8(rng.below(256)), Reader.all[rng.below(3)])
    match rng.below(20) {
      0 => SeriesStep.append(:before(1), :again)
      1 | 2 | 3 | 4 => SeriesStep.append(:after(a % 2), :exactly(rng.next()))
      5 | 6 => SeriesStep.follow(:first, a)
      7 => SeriesStep.follow(reader, a)
      8 | 9 => SeriesStep.range(a % 100, b % 100)
      10 if rng.below(3) == 0 => SeriesStep.reload(a, b)
      11 if rng.below(4) == 0 => SeriesStep.new_cursor(reader)
      12 | 13 => SeriesStep.append(:after(15), :earlier(a % 4))
      else => SeriesStep.append(:after(15), :again)
    }
  })

  (model, problems) = check_series(steps, 40, 2, id: 7)
  expect model.dropped() > 200 and problems.any(problem => problem is :missed(_))
}

// The choice 2 is just after the last point, so a quarter of these expiries empty the series.
test "so does one that's often expired, in part or in whole" (seed: u8) {
  var rng = random.new(Int(seed))
  steps: List<SeriesStep> = List.filled_by(400, _ => {
    (a, b, reader) = (u8(rng.below(256)), u8(rng.below(256)), Reader.all[rng.below(3)])
    match rng.below(16) {
      0 | 1 => SeriesStep.append(:before(1), :again)
      2 | 3 => SeriesStep.follow(reader, a)
      4 => SeriesStep.range(a % 40, b % 40)
      5 => SeriesStep.reload(a % 8, b)
      6 if rng.below(4) == 0 => SeriesStep.new_cursor(reader)
      7 | 8 => SeriesStep.expire_near(if b % 4 == 0 { 2 } else { a % 30 })
      9 | 10 => SeriesStep.append(:after(15), :again)
      else => SeriesStep.append(:after(a % 2), :exactly(rng.next()))
    }
  })

  (model, problems) = check_series(steps, 28, 5, id: 7)
  expect model.dropped() > 100 and problems.any(problem => problem is :missed(_))
}

// There are few spacings and values, so what follows a restore often has a cursor's last point in
// its place, with other points or other chunks before it.
test "so does one that often goes back to an earlier save, and is given other points" (seed: u8) {
  var rng = random.new(Int(seed))
  steps: List<SeriesStep> = List.filled_by(600, _ => {
    (a, reader) = (u8(rng.below(256)), Reader.all[rng.below(3)])
    match rng.below(32) {
      0 => SeriesStep.save
      1 | 2 | 3 => SeriesStep.restore(a)
      4 => SeriesStep.new_cursor(reader)
      5 if a < 64 => SeriesStep.expire_near(a)
      6..=15 => SeriesStep.follow(reader, a)
      16 | 17 => SeriesStep.append(:after(a % 2), :again)
      18 => SeriesStep.reload_cursor(reader)
      else => SeriesStep.append(:after(0), :tenths(a % 3))
    }
  })

  (_, problems) = check_series(steps, each(28, 200), 3, id: 7)
  expect problems.has(:wrong_series)
}

test "a cursor that has caught up notices that its one point now has another time" {
  steps: List<SeriesStep> = [
    :append(:after(0), :again),
    :follow(:first, 0),
    :restore(0),
    :append(:before(1), :again),
    :follow(:first, 0),
  ]

  expect check_series(steps, 28, 1, id: 0).1 == [:wrong_series]
}
