// Follows a series as it grows, and counts the points that were dropped unread.

part of series

// Why a cursor gave no point. After `missed`, it goes on from the oldest that's held.
pub type CursorProblem = missed(Int) | wrong_series

CursorProblem is Shown {
  fn text(self) -> Text {
    match self {
      :missed(count) =>
        "the series dropped {count.with_noun("point", "points")} that the cursor hadn't read"
      :wrong_series => "the cursor has been reading another series"
    }
  }
}

// A reader's place in one series. It doesn't borrow the series, which can go on growing.
//
// The place is a number of points, which no reload changes. The rest only saves finding and
// decoding that point's chunk again.
pub type SeriesCursor {
  id: u64,
  passed: Int,
  index: Size = 0,           // Where the chunk last was. It moves when an older one is dropped.
  chunk_start: Int? = none,  // The start of the chunk that the decoder is in.
  decoder: Decoder = Decoder {},
  slots: Slots = [0; slot_count],
}

// Returns a cursor that's before the oldest point that's held.
pub fn Series.cursor(self) -> SeriesCursor { SeriesCursor { id: @id, passed: @dropped() } }

// Returns the next point, or none if the cursor has caught up. Ask again after more are appended.
//
// Pass the series that made the cursor, or a later copy of it. This fails with `wrong_series` for
// one that has another id, or has accepted fewer points than the cursor has passed. It can't always
// tell apart two others with the same id.
pub fn SeriesCursor.next(edit self, series: Series) -> Point? fails CursorProblem {
  claim never allocates

  if series.id != @id or series.accepted() < @passed { fail :wrong_series }
  if @passed == series.accepted() { return none }
  if @passed < series.dropped() {
    missed = series.dropped() - @passed
    (@passed, @chunk_start) = (series.dropped(), none)
    fail :missed(missed)
  }

  index = series.find_chunk(@passed, guess: @index)
  chunk = series.chunk(index)
  bytes = series.padded_bytes(index)
  if @chunk_start != chunk.start { @enter(chunk, bytes) }
  if not @step(chunk, bytes) { fail :wrong_series }
  (@passed, @index) = (@passed + 1, index)
  Point { time: @decoder.ticks.last, bits: @decoder.latest.value }
}

// Returns the index of the chunk that holds the point after the first `passed`.
inline fn Series.find_chunk(self, passed: Int, guess: Size) -> Size {
  if guess < @chunk_count() and @chunk(guess).start <= passed < @chunk(guess).stop() {
    return guess
  }

  @count_chunks(chunk => chunk.stop() <= passed)
}

// Brings the decoder to the cursor's place in a chunk. That's the chunk's start, unless the series
// was loaded from an earlier save, and has split the same points in another way since.
fn SeriesCursor.enter(edit self, chunk: Summary, bytes: [u8]) {
  (@chunk_start, @decoder, @slots) = (chunk.start, Decoder {}, [0; slot_count])
  for _ in chunk.start..@passed {
    if not @step(chunk, bytes) { panic("a chunk holds only valid codes") }
  }
}

// Decodes a point. Returns false, and changes nothing, if there's none where the decoder is.
inline fn SeriesCursor.step(edit self, chunk: Summary, bytes: [u8]) -> Bool {
  @decoder.at < chunk.size_in_bits
    and @decoder.step(edit @slots, bytes, is_first: @decoder.at == header_bits)
}
