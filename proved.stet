// The rules in NOTES.md that take several calls, each as a function that makes them. It's only here
// for its claims, which name nothing but what a caller can see, and not the plain reader.

import ./codec/envelope
import ./series { DamagedSeries, DoesNotFit, MaxChunks, Series, SeriesCursor }
import ./seriespack { Chunk, Cursor, Point }

pub type Step = append(Point) | follow | grow(seriespack.Capacity) | reload | reload_sealed

// Rules 1, 2, 6 and 7. However appends, reads, growth and reloads interleave, nothing fails but an
// append. The cursor gives each accepted point once and in order, and none only when it has caught
// up. So does `points`. Plain bytes don't keep an id, so only a chunk with the id 0 is reloaded
// from those.
pub fn gives_every_point_back(capacity: seriespack.Capacity, id: u64, steps: [Step]) -> Bool {
  claim succeeds and result

  var chunk = Chunk.new(capacity, id), accepted = List<Point>()
  var cursor = Cursor.new(), followed = 0
  for step in steps {
    invariant chunk.contents() == accepted and cursor.has_read(chunk, followed) and chunk.id == id

    spec before = chunk
    match step {
      :append(point) => {
        chunk.append_bits(point.time, point.bits) catch _ { continue }
        accepted.push(point)
      }
      :follow => {
        if cursor.next(chunk) != accepted.get(followed) { return false }
        followed = min(followed + 1, accepted.size)
        continue
      }
      :grow(larger) => chunk.grow_to(larger)
      :reload => {
        if id != 0 { continue }
        chunk = Chunk.from_bytes(chunk.bytes())
        proof seriespack.same_bytes_continue(before, chunk)
      }
      :reload_sealed => {
        chunk = Chunk.from_bytes(chunk.sealed_bytes())

        // The prover can do without this step. It shows that both reloads hold for one reason.
        proof seriespack.same_bytes_continue(before, chunk)
      }
    }

    proof seriespack.cursor_keeps_its_place(cursor, before, chunk, followed)
  }

  chunk.points().list() == accepted and chunk.count == accepted.size
}

// Rule 1. Points that are in order are all accepted, given 20 bytes for each, and come back from
// the saved bytes.
pub fn saved_and_loaded(points: [Point]) -> List<Point> {
  require points.size <= 1 << 40
  require every i in 1..points.size { points[i - 1].time <= points[i].time }
  claim succeeds and result == points

  var chunk = Chunk.new(28 + 20 * points.size)
  for done, point in points {
    invariant chunk.contents() == points[..done] and chunk.capacity == 28 + 20 * points.size
    invariant chunk.size_in_bits() <= 64 + 160 * done

    chunk.append_bits(point.time, point.bits)
  }

  Chunk.from_bytes(chunk.bytes()).points().list()
}

// Rule 1, for a float. `identical` tells the two zeros apart, and finds a NaN the same as itself.
pub fn float_saved_and_loaded(time: Int, value: F64) -> F64? {
  claim succeeds and result is some(loaded) and identical(loaded, value)

  var chunk = Chunk.new(seriespack.min_capacity)
  chunk.append(time, value)
  points = Chunk.from_bytes(chunk.bytes()).points().list()
  points.first()?.value()
}

// Rules 2 and 7. Whatever bytes load, damaged or not, can be read to the end, and are in order.
pub fn points_of_any_bytes(bytes: [u8]) -> List<Point> {
  claim never panics
  claim if succeeds {
    every i in 1..result.size { result[i - 1].time <= result[i].time }
  }

  chunk = Chunk.from_bytes(bytes)
  proof seriespack.times_never_go_back(chunk)
  chunk.points().list()
}

// Rule 4. A series with one value and one spacing fits in 49 bytes, and 2 bits for each point.
pub fn packs_steady_series(start: Int, spacing: Size, bits: u64, count: Size) {
  require count <= 1 << 48, start + count * spacing <= Int.max_value()
  claim succeeds

  var chunk = Chunk.new(49 + count / 4), time = start
  for done in 0..count {
    invariant time == start + done * spacing and chunk.count == done
    invariant chunk.capacity == 49 + count / 4
    invariant chunk.size_in_bits() <= 64 + 160 * min(done, 2) + 2 * max(done - 2, 0)
    invariant done < 1 or chunk.contents()[done - 1] == Point { time: time - spacing, bits }
    invariant done < 2 or chunk.contents()[done - 2].time == time - 2 * spacing

    proof if done >= 2 {
      seriespack.steady_point_is_cheap(chunk, Point { time, bits })
    }

    chunk.append_bits(time, bits)
    time += spacing
  }
}

// Rule 8. Whatever chunks a cursor is given, in any order, once one of them has given it a point,
// every chunk with another id makes it fail.
pub fn keeps_to_one_id(chunks: [Chunk]) -> Bool {
  claim result

  var cursor = Cursor.new(), own_id: u64? = none
  for chunk in chunks {
    invariant cursor.own_id() == own_id

    answer = cursor.next(chunk) catch _ { continue }
    if own_id is some(id) and chunk.id != id { return false }
    if answer is not none { own_id = chunk.id }
  }

  true
}

// Rule 9. A sealed chunk loads with the same id and the same points.
pub fn sealed_and_loaded(chunk: Chunk) -> Chunk {
  claim succeeds and result.id == chunk.id and result.contents() == chunk.contents()
  claim succeeds and result.bytes() == chunk.bytes()

  Chunk.from_bytes(chunk.sealed_bytes())
}

// A capacity and a most chunks that a series can be given.
pub data Limits { capacity: seriespack.Capacity, max_chunks: MaxChunks }
  where max_chunks * capacity <= 1 << 48

pub type SeriesStep =
  | append(Point)
  | follow
  | new_cursor
  | reload_cursor
  | reload(Limits)
  | expire(Int)

// Rules 2, 11 and 12. However appends, reads, expiries and reloads interleave, a series holds the
// latest points that it accepted, and refuses just those that are earlier than the last of them.
// The cursor gives each point once and in order, or counts it as missed, and that only if it has
// been dropped.
pub fn keeps_the_latest_points(limits: Limits, id: u64, steps: [SeriesStep]) -> Bool {
  claim succeeds and result

  var history = Series.new(limits.capacity, limits.max_chunks, id), accepted = List<Point>()
  var cursor = history.cursor(), passed = 0
  for step in steps {
    invariant 0 <= history.dropped() <= accepted.size and history.id == id
    invariant history.contents() == accepted[history.dropped()..]
    invariant history.last_accepted_time() == accepted.last()?.time
    invariant cursor.follows(history) and cursor.position() == passed

    spec before = history
    match step {
      :append(point) => {
        is_late = accepted.last() is some(last) and point.time < last.time
        history.append_bits(point.time, point.bits) catch _ {
          if is_late { continue } else { return false }
        }

        if is_late { return false }
        accepted.push(point)
      }
      :follow => {
        answer = cursor.next(history) catch :missed(count) {
          if count <= 0 or passed + count != history.dropped() { return false }
          passed += count
          continue
        }

        if answer != accepted.get(passed) { return false }
        passed += Int(answer is not none)
      }
      :new_cursor => (cursor, passed) = (history.cursor(), history.dropped())
      :reload_cursor => cursor = cursor_sealed_and_loaded(cursor)
      :reload(next) => {
        sealed = history.sealed_bytes()
        history = Series.from_bytes(sealed, next.capacity, next.max_chunks) catch DoesNotFit(_) {
          continue
        }

        proof series.same_chunks_continue(before, history)
      }
      :expire(time) => _ = history.expire_before(time)
    }
  }

  all_points(history) == accepted[history.dropped()..] and history.id == id
}

fn all_points(history: Series) -> List<Point> {
  claim result == history.contents()

  history.points().list()
}

// Rule 11. A range gives exactly the points that are held within it.
pub fn points_in_range(history: Series, from: Int, to: Int) -> List<Point> {
  claim result == history.contents().filter(point => from <= point.time <= to)

  history.points_between(from, to).list()
}

// Rule 14. Whoever reads a range that begins at the time or later can't tell that a series was
// expired.
pub fn expiring_spares_later_points(edit history: Series, time: Int, from: Int, to: Int) -> Bool {
  require time <= from
  claim result

  before = points_in_range(history, from, to)
  _ = history.expire_before(time)
  points_in_range(history, from, to) == before
}

// Rules 14 and 15. The number that's returned is what both counts change by. A series with nothing
// as late as the time is left empty, so a quiet one keeps nothing for ever.
pub fn expiring_counts_its_points(edit history: Series, time: Int) -> Bool {
  claim result

  (dropped, count) = (history.dropped(), history.count())
  is_quiet = all_points(history).all(point => point.time < time)
  expired = history.expire_before(time)
  history.dropped() - dropped == expired
    and count - history.count() == expired
    and (history.count() == 0) == is_quiet
}

// Rule 9. A sealed series loads under its own limits, or any higher ones, with all that it had.
pub fn series_sealed_and_loaded(saved: Series, limits: Limits) -> Series {
  proved require saved.limits().0 <= limits.capacity, saved.limits().1 <= limits.max_chunks
  require saved.dropped() + saved.count() <= series.max_loaded_points
  claim succeeds and result.id == saved.id and result.dropped() == saved.dropped()
  claim succeeds and result.contents() == saved.contents()
  claim succeeds and result.last_accepted_time() == saved.last_accepted_time()

  proof series.fits_its_limits(saved)
  loaded = Series.from_bytes(saved.sealed_bytes(), limits.capacity, limits.max_chunks)
  loaded
}

// Rules 2 and 7. Whatever bytes load as a series can be read to the end, and are in order.
pub fn points_of_any_series(bytes: [u8], limits: Limits) -> List<Point> {
  claim never panics
  claim if succeeds {
    every i in 1..result.size { result[i - 1].time <= result[i].time }
  }

  loaded = Series.from_bytes(bytes, limits.capacity, limits.max_chunks)
  proof series.times_never_go_back(loaded)
  loaded.points().list()
}

// Rules 9 and 12. A cursor is given any series at all, in any order, and is sealed and loaded
// before any of those reads. Unless two of the series have fingerprints that collide, each answer
// is the one that its place and last point call for, and each point is that series' own.
pub fn answers_by_its_place(first: Series, histories: [Series], reloads: [Int]) -> Bool {
  spec has_collision = any a in histories {
    any b in histories { a.collides_with(b) }
  }

  claim if not has_collision { succeeds and result }

  var cursor = first.cursor(), passed = first.dropped(), last: Point? = none
  spec var source = 0
  for index, history in histories {
    invariant cursor.own_id() == first.id and 0 <= source <= index
    invariant if not has_collision { cursor.position() == passed and cursor.last_point() == last }
    invariant if not has_collision and source < histories.size {
      cursor.comes_from(histories[source])
    }

    if reloads.has(index) { cursor = cursor_sealed_and_loaded(cursor) }
    held = all_points(history)
    behind = passed - history.dropped()
    is_wrong = history.id != first.id
      or behind > held.size
      or (last is not none and behind > 0 and held[behind - 1] != last)

    proof if not has_collision {
      series.cursor_is_not_fooled(cursor, histories[source], history)
    }

    answer = cursor.next(history) catch problem {
      match problem {
        :wrong_series if is_wrong => {}
        :missed(count) if not is_wrong and behind < 0 and count == -behind =>
          (passed, last) = (history.dropped(), none)
        else => return false
      }

      continue
    }

    if is_wrong or behind < 0 or answer != held.get(behind) { return false }
    if answer is none { continue }
    (passed, last) = (passed + 1, answer)
    spec source = index
  }

  true
}

// Rule 9. A sealed cursor loads with all that decides its answers.
pub fn cursor_sealed_and_loaded(saved: SeriesCursor) -> SeriesCursor {
  claim succeeds and result.own_id() == saved.own_id() and result.position() == saved.position()
  claim succeeds and result.last_point() == saved.last_point()

  SeriesCursor.from_bytes(saved.sealed_bytes())
}

// Rule 9. It's at most 64 bytes.
pub fn sealed_cursor_size(saved: SeriesCursor) -> Int {
  claim result <= 64

  saved.sealed_bytes().size
}

// One byte changed to another, or a cut that leaves fewer bytes.
pub type Damage = change(Size, u8) | cut(Size)

// Returns none if the damage is past the end, or would leave the byte as it is.
fn Damage.done_to(self, sealed: [u8]) -> List<u8>? {
  proved require envelope.has_checksum(sealed)

  match self {
    :change(at, byte) => {
      if at >= sealed.size or sealed[at] == byte { return none }
      proof envelope.change_breaks_checksum(sealed, at, byte)
      var changed = copy sealed
      changed[at] = byte
      changed
    }
    :cut(size) => if size >= sealed.size { none } else { copy sealed[..size] }
  }
}

// Rule 10. A sealed chunk with any one byte changed, or cut short anywhere, is refused.
pub fn chunk_shows_damage(saved: Chunk, damage: Damage) -> Bool {
  claim result

  bytes = damage.done_to(saved.sealed_bytes()) else return true
  is_damaged_chunk(bytes)
}

// So is a sealed series. Whatever the limits, it's refused as damaged, and not as too large.
pub fn series_shows_damage(saved: Series, limits: Limits, damage: Damage) -> Bool {
  claim result

  bytes = damage.done_to(saved.sealed_bytes()) else return true
  is_damaged_series(bytes, limits)
}

// So is a sealed cursor.
pub fn cursor_shows_damage(saved: SeriesCursor, damage: Damage) -> Bool {
  claim result

  bytes = damage.done_to(saved.sealed_bytes()) else return true
  is_damaged_cursor(bytes)
}

// No form of a chunk, a series or a cursor loads as another of the three.
pub fn forms_are_told_apart(
  chunk: Chunk,
  history: Series,
  cursor: SeriesCursor,
  limits: Limits,
) -> Bool {
  claim result

  is_damaged_chunk(history.sealed_bytes())
    and is_damaged_chunk(cursor.sealed_bytes())
    and is_damaged_series(chunk.bytes(), limits)
    and is_damaged_series(chunk.sealed_bytes(), limits)
    and is_damaged_series(cursor.sealed_bytes(), limits)
    and is_damaged_cursor(chunk.bytes())
    and is_damaged_cursor(chunk.sealed_bytes())
    and is_damaged_cursor(history.sealed_bytes())
}

fn is_damaged_chunk(bytes: [u8]) -> Bool {
  _ = Chunk.from_bytes(bytes) catch _ { return true }
  false
}

fn is_damaged_series(bytes: [u8], limits: Limits) -> Bool {
  _ = Series.from_bytes(bytes, limits.capacity, limits.max_chunks) catch problem {
    return problem is DamagedSeries(_)
  }

  false
}

fn is_damaged_cursor(bytes: [u8]) -> Bool {
  _ = SeriesCursor.from_bytes(bytes) catch _ { return true }
  false
}
