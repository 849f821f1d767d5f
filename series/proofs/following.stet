// Lemmas about cursors.

part of series

// From any of a chunk's points, a decoder's step gets past that point.
proof fn step_is_next(chunk: Summary, padded: [u8], count: Int) {
  spec state = state_after(chunk.bytes, count)

  require chunk.is_stored_in(padded), 0 <= count < chunk.count

  claim state.at < chunk.size_in_bits and (state.at == header_bits) == (count == 0)
  claim format.has_points(chunk.bytes, chunk.size_in_bits, count + 1)
  claim state_after(chunk.bytes, count + 1) == state.next(padded, is_first: count == 0)

  summary.reads_padded(chunk, padded, count + 1)
}

proof fn chunk_has_point(series: Series, index: Int, passed: Int) {
  spec chunk = series.chunks()[index]

  require 0 <= index < series.chunks().size, chunk.start <= passed < chunk.stop()

  claim series.contents().get(passed - series.dropped())
    == seriespack.point_in(chunk.bytes, passed - chunk.start)

  summary.points_are_at(series.chunks(), index)
}

// The point before a place is in the same chunk, or ends the one before, or has been dropped.
proof fn point_before_place(series: Series, index: Int, passed: Int) {
  spec chunks = series.chunks()
  spec before = series.contents().get(passed - 1 - series.dropped())

  require 0 <= index < chunks.size, chunks[index].start <= passed < chunks[index].stop()

  claim if passed > chunks[index].start {
    before == seriespack.point_in(chunks[index].bytes, passed - 1 - chunks[index].start)
  } else if index > 0 {
    before == chunks[index - 1].last_point()
  } else {
    before is none
  }

  if passed > chunks[index].start {
    chunk_has_point(series, index, passed - 1)
  } else if index > 0 {
    chunk_has_point(series, index - 1, passed - 1)
  }
}

// What a cursor has read of one chunk, it has read of any that begins with the same bits.
proof fn same_bits_are_read(cursor: SeriesCursor, was: Summary, now: Summary) {
  spec count = cursor.passed - was.start

  require cursor.has_read(was), now.start == was.start, now.count > 0
  require cursor.seen.end <= now.size_in_bits
  require have_same_bits(was.bytes, now.bytes, header_bits, cursor.seen.end)

  claim cursor.has_read(now)

  format.same_points(was.bytes, now.bytes, cursor.seen.end, count)
  fingerprint.same_fingerprint(cursor.seen, was.bytes, now.bytes)
  if count > now.count { format.earlier_points(now.bytes, now.count, count) }
}

// Only a collision can fool a cursor that's moved from one series to another.
pub proof fn cursor_is_not_fooled(cursor: SeriesCursor, source: Series, series: Series) {
  require cursor.comes_from(source), not source.collides_with(series)
  claim cursor.is_right_about(series)

  prove every was in source.chunks() {
    every now in series.chunks() {
      if cursor.has_read(was) and now.start == was.start and now.has_fingerprint(cursor.seen) {
        cursor.has_read(now)
      }
    }
  } by {
    if cursor.has_read(was) and now.start == was.start and now.has_fingerprint(cursor.seen) {
      prove have_same_bits(was.bytes, now.bytes, header_bits, cursor.seen.end)
      same_bits_are_read(cursor, was, now)
    }
  }
}

// A cursor keeps its place in a series that has only dropped and added points.
proof fn places_stay(before: Series, series: Series, added: [Point]) {
  spec gone = series.dropped() - before.dropped()

  require series.id == before.id, 0 <= gone <= before.contents().size
  require series.contents() == before.contents()[gone..] + added

  claim every cursor: SeriesCursor {
    if cursor.has_place_in(before) { cursor.has_place_in(series) }
  }
}

proof fn starts_differ(chunks: [Summary], index: Int) {
  require is_chain(chunks), 0 <= index < chunks.size
  claim every i in 0..chunks.size { i == index or chunks[i].start != chunks[index].start }
}

// A cursor's decoder is still right when the newest chunk has grown.
proof fn cursors_stay_in_newest(before: Series, series: Series, point: Point) {
  spec was = before.newest_summary()
  spec now = series.newest_summary()

  require series.newest.continues(before.newest), now.count > was.count
  require series.id == before.id, series.newest_start == before.newest_start
  require identical(series.finished, before.finished)
  require series.contents() == before.contents() + [point]

  claim series.continues(before)

  places_stay(before, series, [point])
  ends_are_known(before)
  prove have_same_bits(was.bytes, now.bytes, header_bits, was.size_in_bits)
  prove every cursor: SeriesCursor {
    if cursor.follows(before) { cursor.follows(series) }
  } by {
    if cursor.has_read(was) { same_bits_are_read(cursor, was, now) }
  }
}

// So it is when another has begun, whose start no cursor has passed.
proof fn cursors_stay_in_finished(before: Series, series: Series, point: Point) {
  spec gone = series.dropped() - before.dropped()
  spec kept = series.finished.chunks()

  require series.id == before.id, series.newest_start == before.accepted()
  require identical(kept, before.chunks())
    or (before.chunks().size > 0 and identical(kept, before.chunks()[1..]))
  require 0 <= gone <= before.contents().size
  require series.contents() == before.contents()[gone..] + [point]

  claim series.continues(before)

  ends_are_known(before)
}
