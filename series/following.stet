// Follows a series as it grows, and counts the points that were dropped unread.

part of series

// Why a cursor gave no point. After `missed`, it goes on from the oldest that's held.
pub type CursorProblem = missed(Int) | wrong_series

CursorProblem is Shown {
  fn text(self) -> Text {
    match self {
      :missed(count) =>
        "the series dropped {count.with_noun("point", "points")} that the cursor hadn't read"
      :wrong_series => "the cursor has been reading another series"
    }
  }
}

// A reader's place in one series. It doesn't borrow the series, which can go on growing.
//
// The place is a number of points, which no reload changes. That, the id and the last point decide
// every answer. The rest only saves finding and decoding the place's chunk again.
pub type SeriesCursor {
  id: u64,
  passed: Int,
  last: Point? = none,  // The point before the place, if the cursor gave it.
  index: Size = 0,  // Where the chunk last was. It moves when an older one is dropped.
  chunk_start: Int? = none,  // The start of the chunk that the decoder is in.
  seen: Fingerprint = Fingerprint.new(),  // That chunk, when the cursor last read from it.
  decoder: Decoder = Decoder {},
  slots: Slots = [0; slot_count],
} where passed >= 0
  claim @slots[@decoder.latest.slot] == @decoder.latest.value

// The id of the series that made the cursor.
pub spec fn SeriesCursor.own_id(self) -> u64 { @id }

// How many of its series' points are behind the cursor, counting from the first that was accepted.
pub spec fn SeriesCursor.position(self) -> Int { @passed }

// Whether the cursor's place is one in this series.
pub spec fn SeriesCursor.follows(self, series: Series) -> Bool {
  @id == series.id
    and @passed <= series.accepted()
    and (@chunk_start else -1) < @passed
    and every chunk in series.chunks() { @chunk_start != chunk.start or @is_in(chunk) }
}

spec fn SeriesCursor.is_in(self, chunk: Summary) -> Bool {
  chunk.start <= @passed <= chunk.stop()
    and @decoder.state(@slots) == state_after(chunk.bytes, @passed - chunk.start)
}

// Whether this can stand in for `before`, for all of that one's cursors.
pub spec fn Series.continues(self, before: Series) -> Bool {
  opaque

  every cursor: SeriesCursor {
    if cursor.follows(before) { cursor.follows(self) }
  }
}

// Returns a cursor that's before the oldest point that's held.
pub fn Series.cursor(self) -> SeriesCursor {
  claim never panics
  claim result.follows(self) and result.own_id() == @id and result.position() == @dropped()

  SeriesCursor { id: @id, passed: @dropped() }
}

// Returns the next point, or none if the cursor has caught up. Ask again after more are appended.
//
// Pass the series that made the cursor, or one that's loaded from any save of it. This fails with
// `wrong_series` for one that has another id, has accepted fewer points than the cursor has passed,
// or holds another point where the cursor gave its last.
pub fn SeriesCursor.next(edit self, series: Series) -> Point? fails CursorProblem {
  spec behind = (old self).position() - series.dropped()

  claim never allocates
  claim never panics
  claim terminates
  claim if (old self).follows(series) { @follows(series) }
  claim if (old self).follows(series) and behind < 0 {
    fails :missed(count) and count == -behind and @position() == series.dropped()
  }

  claim if (old self).follows(series) and behind >= 0 {
    succeeds
      and result == series.contents().get(behind)
      and @position() == (old self).position() + Int(result is not none)
  }

  // These hold whatever series it's given.
  claim @own_id() == (old self).own_id()
  claim if series.id != @own_id() or behind > series.contents().size { fails :wrong_series }
  claim if fails :wrong_series { identical(self, old self) }

  proof ends_are_known(series)
  if series.id != @id or series.accepted() < @passed { fail :wrong_series }
  if @passed == series.accepted() {
    if series.newest.count > 0
        and @last is some(last)
        and last != series.newest_summary().last_point() {
      fail :wrong_series
    }

    return none
  }

  if @passed < series.dropped() {
    missed = series.dropped() - @passed
    (@passed, @last, @chunk_start) = (series.dropped(), none, none)
    fail :missed(missed)
  }

  index = series.find_chunk(@passed, guess: @index)
  chunk = series.chunk(index)
  bytes = series.padded_bytes(index)
  proof chunk_has_point(series, index, @passed)
  proof step_is_next(chunk, bytes, @passed - chunk.start)

  // After a restore, a chunk with the same start can have other bits, which the decoder would
  // misread.
  if @chunk_start != chunk.start or not @seen.begins(bytes, chunk.size_in_bits, chunk.digest) {
    if @last is some(last) and series.point_before(@passed, index) is some(held) and held != last {
      fail :wrong_series
    }

    @enter(chunk, bytes)
  }

  if not @step(chunk, bytes) { fail :wrong_series }
  point = Point { time: @decoder.ticks.last, bits: @decoder.latest.value }
  (@passed, @last, @index) = (@passed + 1, point, index)
  if @seen.end != chunk.size_in_bits { @seen = chunk.fingerprint(bytes) }
  proof starts_differ(series.chunks(), index)
  point
}

// Returns the point before a place in one of the chunks, or none if that has been dropped.
fn Series.point_before(self, passed: Int, index: Size) -> Point? {
  chunk = @chunk(index)
  if passed == chunk.start {
    return if index == 0 { none } else { @chunk(index - 1).last_point() }
  }

  var reader = SeriesCursor { id: @id, passed }
  reader.enter(chunk, @padded_bytes(index))
  Point { time: reader.decoder.ticks.last, bits: reader.decoder.latest.value }
}

// Returns the index of the chunk that holds the point after the first `passed`.
inline fn Series.find_chunk(self, passed: Int, guess: Size) -> Size {
  proved require @dropped() <= passed < @accepted()
  claim result < @chunks().size and @chunks()[result].start <= passed < @chunks()[result].stop()

  if guess < @chunk_count() and @chunk(guess).start <= passed < @chunk(guess).stop() {
    return guess
  }

  @count_chunks(chunk => chunk.stop() <= passed)
}

// Brings the decoder to the cursor's place in a chunk, from the chunk's start.
fn SeriesCursor.enter(edit self, chunk: Summary, bytes: [u8]) {
  proved require chunk.begins(bytes), chunk.start <= @passed < chunk.stop()
  claim @is_in(chunk) and @chunk_start == chunk.start and @passed == old @passed and @id == old @id

  (@chunk_start, @decoder, @slots) = (chunk.start, Decoder {}, [0; slot_count])
  @seen = chunk.fingerprint(bytes)
  for done in 0..@passed - chunk.start {
    invariant @decoder.state(@slots) == state_after(chunk.bytes, done)

    proof step_is_next(chunk, bytes, done)
    if not @step(chunk, bytes) { panic("a chunk holds only valid codes") }
  }
}

// Decodes a point. Returns false, and changes nothing, if there's none where the decoder is.
inline fn SeriesCursor.step(edit self, chunk: Summary, bytes: [u8]) -> Bool {
  require chunk.size() + padding <= bytes.size

  @decoder.at < chunk.size_in_bits
    and @decoder.step(edit @slots, bytes, is_first: @decoder.at == header_bits)
}
