// Lemmas about cursors.

part of series

proof fn chunk_has_point(series: Series, index: Int, passed: Int) {
  spec chunk = series.chunks()[index]

  require 0 <= index < series.chunks().size, chunk.start <= passed < chunk.stop()

  claim series.contents().get(passed - series.dropped())
    == seriespack.point_in(chunk.bytes, passed - chunk.start)

  summary.points_are_at(series.chunks(), index)
}

// The point before a place is in the same chunk, or ends the one before, or has been dropped.
proof fn point_before_place(series: Series, index: Int, passed: Int) {
  spec chunks = series.chunks()
  spec before = series.contents().get(passed - 1 - series.dropped())

  require 0 <= index < chunks.size, chunks[index].start <= passed < chunks[index].stop()

  claim if passed > chunks[index].start {
    before == seriespack.point_in(chunks[index].bytes, passed - 1 - chunks[index].start)
  } else if index > 0 {
    before == chunks[index - 1].last_point()
  } else {
    before is none
  }

  if passed > chunks[index].start {
    chunk_has_point(series, index, passed - 1)
  } else if index > 0 {
    chunk_has_point(series, index - 1, passed - 1)
  }
}

// Only a collision can fool a cursor that's moved from one series to another.
pub proof fn cursor_is_not_fooled(cursor: SeriesCursor, source: Series, series: Series) {
  require cursor.comes_from(source), not source.collides_with(series)
  claim cursor.is_right_about(series)

  prove every was in source.chunks() {
    every now in series.chunks() {
      if cursor.has_read(was) and cursor.bookmark.recognizes(now) { cursor.has_read(now) }
    }
  } by {
    if cursor.has_read(was) and cursor.bookmark.recognizes(now) {
      prove have_same_bits(was.bytes, now.bytes, header_bits, cursor.bookmark.seen.end)
      bookmark.same_bits_keep_place(cursor.bookmark, was, now, cursor.passed)
    }
  }
}

proof fn starts_differ(chunks: [Summary], index: Int) {
  require is_chain(chunks), 0 <= index < chunks.size
  claim every i in 0..chunks.size { i == index or chunks[i].start != chunks[index].start }
}

// A cursor's bookmark is still right when the newest chunk has grown.
proof fn cursors_stay_in_newest(before: Series, series: Series, point: Point) {
  spec was = before.newest_summary()
  spec now = series.newest_summary()

  require series.newest.continues(before.newest), now.count > was.count
  require series.id == before.id, series.newest_start == before.newest_start
  require identical(series.finished, before.finished)
  require series.contents() == before.contents() + [point]

  claim series.continues(before)

  prove have_same_bits(was.bytes, now.bytes, header_bits, was.size_in_bits)
  prove every cursor: SeriesCursor {
    if cursor.follows(before) { cursor.follows(series) }
  } by {
    if cursor.has_read(was) {
      bookmark.same_bits_keep_place(cursor.bookmark, was, now, cursor.passed)
    }
  }
}

// So it is when another has begun, whose start no cursor has passed.
proof fn cursors_stay_in_finished(before: Series, series: Series, point: Point) {
  spec gone = series.dropped() - before.dropped()
  spec kept = series.finished.chunks()

  require series.id == before.id, series.newest_start == before.accepted()
  require identical(kept, before.chunks())
    or (before.chunks().size > 0 and identical(kept, before.chunks()[1..]))
  require 0 <= gone <= before.contents().size
  require series.contents() == before.contents()[gone..] + [point]

  claim series.continues(before)

  ends_are_known(before)
}
