// Follows a series as it grows, and counts the points that were dropped unread.

part of series

// Why a cursor gave no point. After `missed`, it goes on from the oldest that's held.
pub type CursorProblem = missed(Int) | wrong_series

CursorProblem is Shown {
  fn text(self) -> Text {
    match self {
      :missed(count) =>
        "the series dropped {count.with_noun("point", "points")} that the cursor hadn't read"
      :wrong_series => "the cursor has been reading another series"
    }
  }
}

// A reader's place in one series. It doesn't borrow the series, which can go on growing.
//
// The place is a number of points, which no reload changes. That, the id and the last point decide
// every answer. The rest only saves finding and decoding the place's chunk again.
pub type SeriesCursor {
  id: u64,
  passed: Int,
  last: Point? = none,  // The point before the place, if the cursor gave it.
  index: Size = 0,  // Where the chunk last was. It moves when an older one is dropped.
  chunk_start: Int? = none,  // The start of the chunk that the decoder is in.
  seen: Fingerprint = Fingerprint.new(),  // That chunk, when the cursor last read from it.
  decoder: Decoder = Decoder {},
  slots: Slots = [0; slot_count],
} where passed >= 0
  claim @last is none or @passed > 0
  claim @slots[@decoder.latest.slot] == @decoder.latest.value

// The id of the series that made the cursor.
pub spec fn SeriesCursor.own_id(self) -> u64 { @id }

// How many of its series' points are behind the cursor, counting from the first that was accepted.
pub spec fn SeriesCursor.position(self) -> Int { @passed }

// The point that it gave last, or none if it's new or has just reported missed points.
pub spec fn SeriesCursor.last_point(self) -> Point? { @last }

// Whether the cursor's place is one in this series, and comes after its last point, if that's held.
pub spec fn SeriesCursor.has_place_in(self, series: Series) -> Bool {
  behind = @passed - series.dropped()
  @id == series.id
    and behind <= series.contents().size
    and (@last is none or behind <= 0 or @last == series.contents()[behind - 1])
}

// Whether this is the series that the cursor has been reading, or a later copy of it.
pub spec fn SeriesCursor.follows(self, series: Series) -> Bool {
  @has_place_in(series)
    and (@chunk_start else -1) < @passed
    and every chunk in series.chunks() { @chunk_start != chunk.start or @has_read(chunk) }
}

// Whether the cursor has read from no chunk, or last read from one that this series holds.
pub spec fn SeriesCursor.comes_from(self, series: Series) -> Bool {
  @chunk_start is none or any chunk in series.chunks() { @has_read(chunk) }
}

// Whether the cursor is right about any chunk that it would take for the one that it last read
// from.
pub spec fn SeriesCursor.is_right_about(self, series: Series) -> Bool {
  every chunk in series.chunks() {
    if @chunk_start == chunk.start and chunk.has_fingerprint(@seen) { @has_read(chunk) }
  }
}

// Whether two series have chunks that start at one place, and begin with different bits that have
// the same fingerprint. Nothing else can fool a cursor that's moved from one to the other.
pub spec fn Series.collides_with(self, other: Series) -> Bool {
  opaque

  any ours in @chunks() {
    any theirs in other.chunks() {
      any seen: Fingerprint {
        ours.start == theirs.start
          and ours.has_fingerprint(seen)
          and theirs.has_fingerprint(seen)
          and not have_same_bits(ours.bytes, theirs.bytes, header_bits, seen.end)
      }
    }
  }
}

spec fn SeriesCursor.has_read(self, chunk: Summary) -> Bool {
  @chunk_start == chunk.start
    and chunk.start < @passed
    and @is_in(chunk)
    and @last == @decoded_point()
    and @decoder.at <= @seen.end
    and chunk.has_fingerprint(@seen)
}

spec fn SeriesCursor.is_in(self, chunk: Summary) -> Bool {
  chunk.start <= @passed <= chunk.stop()
    and @decoder.state(@slots) == state_after(chunk.bytes, @passed - chunk.start)
}

// Whether this can stand in for `before`, for all of that one's cursors.
pub spec fn Series.continues(self, before: Series) -> Bool {
  opaque

  every cursor: SeriesCursor {
    if cursor.follows(before) { cursor.follows(self) }
  }
}

// Returns a cursor that's before the oldest point that's held.
pub fn Series.cursor(self) -> SeriesCursor {
  claim never panics
  claim result.follows(self) and result.own_id() == @id and result.position() == @dropped()
  claim result.last_point() is none
  claim every series: Series { result.comes_from(series) }

  SeriesCursor { id: @id, passed: @dropped() }
}

// Returns the next point, or none if the cursor has caught up. Ask again after more are appended.
//
// Pass the series that made the cursor, or one that's loaded from any save of it. This fails with
// `wrong_series` for one that has another id, has accepted fewer points than the cursor has passed,
// or holds another point where the cursor gave its last.
pub fn SeriesCursor.next(edit self, series: Series) -> Point? fails CursorProblem {
  spec behind = (old self).position() - series.dropped()
  spec is_right = (old self).is_right_about(series)
  spec has_place = (old self).has_place_in(series)

  claim never allocates
  claim never panics
  claim terminates
  claim if (old self).follows(series) { is_right and has_place and @follows(series) }

  // Unless it's fooled, it answers by its place and its last point, whichever save was loaded.
  claim if is_right { (fails :wrong_series) == not has_place }
  claim if is_right and has_place and behind < 0 {
    fails :missed(count) and count == -behind and @position() == series.dropped()
  }

  claim if is_right and has_place and behind >= 0 {
    succeeds
      and result == series.contents().get(behind)
      and @position() == (old self).position() + Int(result is not none)
  }

  claim if is_right and succeeds and result is not none { @comes_from(series) }

  // These hold whatever series it's given.
  claim @own_id() == (old self).own_id()
  claim if series.id != @own_id() or behind > series.contents().size { fails :wrong_series }
  claim if fails :wrong_series { identical(self, old self) }
  claim if succeeds and result is none { identical(self, old self) }
  claim if succeeds and result is not none { @last_point() == result }
  claim if fails :missed(_) {
    @last_point() is none and every other: Series { @comes_from(other) }
  }

  proof ends_are_known(series)
  if series.id != @id or series.accepted() < @passed { fail :wrong_series }
  if @passed == series.accepted() {
    if series.newest.count > 0
        and @last is some(last)
        and last != series.newest_summary().last_point() {
      fail :wrong_series
    }

    return none
  }

  if @passed < series.dropped() {
    missed = series.dropped() - @passed
    (@passed, @last, @chunk_start) = (series.dropped(), none, none)
    fail :missed(missed)
  }

  index = series.find_chunk(@passed, guess: @index)
  chunk = series.chunk(index)
  bytes = series.padded_bytes(index)
  proof chunk_has_point(series, index, @passed)
  proof step_is_next(chunk, bytes, @passed - chunk.start)
  proof point_before_place(series, index, @passed)

  // After a restore, a chunk with the same start can have other bits, which the decoder would
  // misread.
  if @chunk_start != chunk.start or not chunk.matches(@seen, bytes) {
    if @last is some(last) and series.point_before(@passed, index) is some(held) and held != last {
      fail :wrong_series
    }

    @enter(chunk, bytes)
  }

  if not @step(chunk, bytes) { fail :wrong_series }
  point = @decoded_point()
  (@passed, @last, @index) = (@passed + 1, point, index)
  if @seen.end != chunk.size_in_bits { @seen = chunk.fingerprint(bytes) }
  proof starts_differ(series.chunks(), index)
  point
}

// Returns the point before a place in one of the chunks, or none if that has been dropped.
fn Series.point_before(self, passed: Int, index: Size) -> Point? {
  proved require index < @chunks().size, @chunks()[index].start <= passed < @chunks()[index].stop()
  claim result == @contents().get(passed - 1 - @dropped())

  proof point_before_place(self, index, passed)
  chunk = @chunk(index)
  if passed == chunk.start {
    return if index == 0 { none } else { @chunk(index - 1).last_point() }
  }

  var reader = SeriesCursor { id: @id, passed }
  reader.enter(chunk, @padded_bytes(index))
  reader.decoded_point()
}

// Returns the index of the chunk that holds the point after the first `passed`.
inline fn Series.find_chunk(self, passed: Int, guess: Size) -> Size {
  proved require @dropped() <= passed < @accepted()
  claim result < @chunks().size and @chunks()[result].start <= passed < @chunks()[result].stop()

  if guess < @chunk_count() and @chunk(guess).start <= passed < @chunk(guess).stop() {
    return guess
  }

  @count_chunks(chunk => chunk.stop() <= passed)
}

// Brings the decoder to the cursor's place in a chunk, from the chunk's start.
fn SeriesCursor.enter(edit self, chunk: Summary, bytes: [u8]) {
  proved require chunk.is_stored_in(bytes), chunk.start <= @passed < chunk.stop()
  claim @seen.end == chunk.size_in_bits and chunk.has_fingerprint(@seen) and @last == old @last
  claim @is_in(chunk) and @chunk_start == chunk.start and @passed == old @passed and @id == old @id

  (@chunk_start, @decoder, @slots) = (chunk.start, Decoder {}, [0; slot_count])
  @seen = chunk.fingerprint(bytes)
  for done in 0..@passed - chunk.start {
    invariant @decoder.state(@slots) == state_after(chunk.bytes, done)

    proof step_is_next(chunk, bytes, done)
    if not @step(chunk, bytes) { panic("a chunk holds only valid codes") }
  }
}

// Decodes a point. Returns false, and changes nothing, if there's none where the decoder is.
inline fn SeriesCursor.step(edit self, chunk: Summary, bytes: [u8]) -> Bool {
  require chunk.size() + padding <= bytes.size

  @decoder.at < chunk.size_in_bits
    and @decoder.step(edit @slots, bytes, is_first: @decoder.at == header_bits)
}

inline fn SeriesCursor.decoded_point(self) -> Point {
  Point { time: @decoder.ticks.last, bits: @decoder.latest.value }
}
