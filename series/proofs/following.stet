// Lemmas about cursors.

part of series

// From any of a chunk's points, a decoder's step gets past that point.
proof fn step_is_next(chunk: Summary, padded: [u8], count: Int) {
  spec state = state_after(chunk.bytes, count)

  require chunk.begins(padded), 0 <= count < chunk.count

  claim state.at < chunk.size_in_bits and (state.at == header_bits) == (count == 0)
  claim state_after(chunk.bytes, count + 1).is_valid
  claim state_after(chunk.bytes, count + 1) == state.next(padded, is_first: count == 0)

  summary.reads_padded(chunk, padded, count + 1)
}

proof fn chunk_has_point(series: Series, index: Int, passed: Int) {
  spec chunk = series.chunks()[index]

  require 0 <= index < series.chunks().size, chunk.start <= passed < chunk.stop()

  claim series.contents().get(passed - series.dropped())
    == seriespack.point_in(chunk.bytes, passed - chunk.start)

  summary.points_are_at(series.chunks(), index)
}

proof fn starts_differ(chunks: [Summary], index: Int) {
  require is_chain(chunks), 0 <= index < chunks.size
  claim every i in 0..chunks.size { i == index or chunks[i].start != chunks[index].start }
}

// A cursor's decoder is still right when the newest chunk has grown.
proof fn cursors_stay_in_newest(before: Series, series: Series) {
  spec was = before.newest
  spec now = series.newest

  require now.continues(was), now.count > was.count
  require identical(series, Series { ..before, newest: now })

  claim series.continues(before)

  format.same_points(was.padded_bytes(), now.padded_bytes(), was.writer.end, was.count)
  summary.reads_padded(Summary.of(now, series.newest_start), now.padded_bytes(), 0)
  if was.count > 0 {
    summary.reads_padded(Summary.of(was, series.newest_start), was.padded_bytes(), 0)
  }

  prove every cursor: SeriesCursor {
    if cursor.follows(before) { cursor.follows(series) }
  }
}

// So it is when another has begun, whose start no cursor has passed.
proof fn cursors_stay_in_finished(before: Series, series: Series) {
  spec kept = series.finished.chunks()

  require series.id == before.id, series.newest_start == before.accepted()
  require identical(kept, before.chunks())
    or (before.chunks().size > 0 and identical(kept, before.chunks()[1..]))

  claim series.continues(before)
}
