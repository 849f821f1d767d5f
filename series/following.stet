// Follows a series as it grows, and counts the points that were dropped unread.
//
// What a cursor should answer depends only on its id, its place and its last point, and
// `has_place_in` says whether those suit a series. The claims' other terms say when its bookmark
// can be trusted, and each builds on the one before:
//
//   Bookmark.is_at   the bookmark really is at a given place in a chunk
//   has_read         that place is the cursor's, just after its last point
//   is_right_about   that's so for any chunk of a series that the bookmark recognizes
//
// `next` answers as it should on a series that the cursor is right about. There are two ways to
// know that it is:
//
//   follows          The cursor has been kept to its own series, so it has its place there too.
//                    Appends, expiries and up-to-date reloads keep that true, as `continues` says.
//   comes_from       It last read from some series. It's then right about any other, such as an
//                    earlier save, unless one `collides_with` the other (`cursor_is_not_fooled`).

part of series

// Why a cursor gave no point. After `missed`, it goes on from the oldest that's held.
pub type CursorProblem = missed(Int) | wrong_series

CursorProblem is Shown {
  fn text(self) -> Text {
    match self {
      :missed(count) =>
        "the series dropped {count.with_noun("point", "points")} that the cursor hadn't read"
      :wrong_series => "the cursor has been reading another series"
    }
  }
}

// A reader's place in one series. It doesn't borrow the series, which can go on growing.
//
// The place is a number of points, which no reload changes. That, the id and the last point decide
// every answer, and are all that's sealed.
pub type SeriesCursor {
  id: u64,
  passed: Int,
  last: Point? = none,  // The point before the place, if the cursor gave it.
  bookmark: Bookmark = Bookmark.new(),
} where passed >= 0
  claim @last is none or @passed > 0

// The id of the series that made the cursor.
pub spec fn SeriesCursor.own_id(self) -> u64 { @id }

// How many of its series' points are behind the cursor, counting from the first that was accepted.
pub spec fn SeriesCursor.position(self) -> Int { @passed }

// The point that it gave last, or none if it's new or has just reported missed points.
pub spec fn SeriesCursor.last_point(self) -> Point? { @last }

// Whether the cursor's place is one in this series, and comes after its last point, if that's held.
pub spec fn SeriesCursor.has_place_in(self, series: Series) -> Bool {
  behind = @passed - series.dropped()
  @id == series.id
    and behind <= series.contents().size
    and (@last is none or behind <= 0 or @last == series.contents()[behind - 1])
}

// Whether the cursor read its last point from this chunk, or one that begins with the same bits,
// and its bookmark is just after that point.
spec fn SeriesCursor.has_read(self, chunk: Summary) -> Bool {
  @bookmark.is_at(chunk, @passed) and chunk.start < @passed and @last == @bookmark.point()
}

// Whether the cursor is right about any chunk that it would take for the one that it last read
// from.
pub spec fn SeriesCursor.is_right_about(self, series: Series) -> Bool {
  every chunk in series.chunks() {
    if @bookmark.recognizes(chunk) { @has_read(chunk) }
  }
}

// Whether this is the series that the cursor has been reading, or a later copy of it.
pub spec fn SeriesCursor.follows(self, series: Series) -> Bool {
  @has_place_in(series)
    and (@bookmark.chunk_start else -1) < @passed
    and every chunk in series.chunks() { @bookmark.chunk_start != chunk.start or @has_read(chunk) }
}

// Whether this can stand in for `before`, for all of that one's cursors.
pub spec fn Series.continues(self, before: Series) -> Bool {
  opaque

  every cursor: SeriesCursor {
    if cursor.follows(before) { cursor.follows(self) }
  }
}

// Whether the cursor has read from no chunk, or last read from one that this series holds.
pub spec fn SeriesCursor.comes_from(self, series: Series) -> Bool {
  @bookmark.chunk_start is none or any chunk in series.chunks() { @has_read(chunk) }
}

// Whether two series have chunks that start at one place, and begin with different bits that have
// the same fingerprint. Nothing else can fool a cursor that's moved from one to the other.
pub spec fn Series.collides_with(self, other: Series) -> Bool {
  opaque

  any ours in @chunks() {
    any theirs in other.chunks() {
      any seen: Fingerprint {
        ours.start == theirs.start
          and ours.has_fingerprint(seen)
          and theirs.has_fingerprint(seen)
          and not have_same_bits(ours.bytes, theirs.bytes, header_bits, seen.end)
      }
    }
  }
}

// Returns a cursor that's before the oldest point that's held.
pub fn Series.cursor(self) -> SeriesCursor {
  claim never panics
  claim result.follows(self) and result.own_id() == @id and result.position() == @dropped()
  claim result.last_point() is none
  claim every series: Series { result.comes_from(series) }

  SeriesCursor { id: @id, passed: @dropped() }
}

// Returns the next point, or none if the cursor has caught up. Ask again after more are appended.
//
// Pass the series that made the cursor, or one that's loaded from any save of it. This fails with
// `wrong_series` for one that has another id, has accepted fewer points than the cursor has passed,
// or holds another point where the cursor gave its last.
pub fn SeriesCursor.next(edit self, series: Series) -> Point? fails CursorProblem {
  spec behind = (old self).position() - series.dropped()
  spec is_right = (old self).is_right_about(series)
  spec has_place = (old self).has_place_in(series)

  claim never allocates
  claim never panics
  claim terminates
  claim if (old self).follows(series) { is_right and has_place and @follows(series) }

  // Unless it's fooled, it answers by its place and its last point, whichever save was loaded.
  claim if is_right { (fails :wrong_series) == not has_place }
  claim if is_right and has_place and behind < 0 {
    fails :missed(count) and count == -behind and @position() == series.dropped()
  }

  claim if is_right and has_place and behind >= 0 {
    succeeds
      and result == series.contents().get(behind)
      and @position() == (old self).position() + Int(result is not none)
  }

  claim if is_right and succeeds and result is not none { @comes_from(series) }

  // These hold whatever series it's given.
  claim @own_id() == (old self).own_id()
  claim if series.id != @own_id() or behind > series.contents().size { fails :wrong_series }
  claim if fails :wrong_series { identical(self, old self) }
  claim if succeeds and result is none { identical(self, old self) }
  claim if succeeds and result is not none { @last_point() == result }
  claim if fails :missed(_) {
    @last_point() is none and every other: Series { @comes_from(other) }
  }

  proof ends_are_known(series)
  if series.id != @id or series.accepted() < @passed { fail :wrong_series }
  if @passed == series.accepted() {
    @check_last_point(series.last_point())
    return none
  }

  if @passed < series.dropped() { fail :missed(@skip_to(series.dropped())) }
  @read_point(series)
}

// Moves on to a later place without reading, and returns how many points that skips.
inline fn SeriesCursor.skip_to(edit self, passed: Int) -> Int {
  require @passed < passed

  skipped = passed - @passed
  (@passed, @last) = (passed, none)
  @bookmark.leave_chunk()
  skipped
}

// Gives the point at the cursor's place, which the series holds.
inline fn SeriesCursor.read_point(edit self, series: Series) -> Point fails CursorProblem {
  proved require series.dropped() <= @passed < series.accepted()

  index = series.find_chunk(@passed, guess: @bookmark.index)
  (chunk, bytes) = (series.chunk(index), series.padded_bytes(index))
  proof chunk_has_point(series, index, @passed)
  proof point_before_place(series, index, @passed)

  // If the bookmark matches, the chunk still has the bits that the last point came from. Otherwise
  // that point has to be compared, and finding it may take a pass over the chunk.
  if not @bookmark.matches(chunk, bytes) {
    if @last is not none { @check_last_point(series.point_before(@passed, index)) }
    @bookmark.move_to(chunk, bytes, @passed)
  }

  if not @bookmark.advance(chunk, bytes, index, proof_only(@passed)) { fail :wrong_series }
  point = @bookmark.point()
  (@passed, @last) = (@passed + 1, point)
  proof starts_differ(series.chunks(), index)
  point
}

// Fails if the series holds another point in place of the one that the cursor gave last. `held` is
// the point before the cursor's place, or none if that has been dropped.
inline fn SeriesCursor.check_last_point(self, held: Point?) fails CursorProblem {
  if @last is some(last) and held is some(point) and point != last { fail :wrong_series }
}

inline fn Series.last_point(self) -> Point? {
  Point { time: try @newest.last_time(), bits: @newest.last_bits() }
}

// Returns the point before a place in one of the chunks, or none if that has been dropped.
fn Series.point_before(self, passed: Int, index: Size) -> Point? {
  proved require index < @chunks().size, @chunks()[index].start <= passed < @chunks()[index].stop()
  claim result == @contents().get(passed - 1 - @dropped())

  proof point_before_place(self, index, passed)
  chunk = @chunk(index)
  if passed > chunk.start {
    return bookmark.point_before(chunk, @padded_bytes(index), passed)
  }

  if index == 0 { none } else { @chunk(index - 1).last_point() }
}

// Returns the index of the chunk that holds the point after the first `passed`.
inline fn Series.find_chunk(self, passed: Int, guess: Size) -> Size {
  proved require @dropped() <= passed < @accepted()
  claim result < @chunks().size and @chunks()[result].start <= passed < @chunks()[result].stop()

  if guess < @chunk_count() and @chunk(guess).start <= passed < @chunk(guess).stop() {
    return guess
  }

  @count_chunks(chunk => chunk.stop() <= passed)
}
