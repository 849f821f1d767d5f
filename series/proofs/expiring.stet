// Lemmas about expiring.

part of series

proof fn last_times_are_in_order(chunks: [Summary]) {
  require is_chain(chunks)
  decreases chunks.size
  claim every j in 0..chunks.size {
    every i in 0..j { chunks[i].last_time <= chunks[j].last_time }
  }

  if chunks.last() is some(last) {
    summary.chunk_is_in_order(last)
    last_times_are_in_order(chunks[..chunks.size - 1])
  }
}

// The search finds the first chunk that has to stay. Since times never go back, every point before
// it is too early, and every chunk from it on ends late enough.
proof fn chunks_have_expired(before: Series, series: Series, expired: Int, time: Int) {
  spec chunks = before.chunks()
  spec count = series.dropped() - before.dropped()

  require 0 <= expired <= chunks.size, identical(series.chunks(), chunks[expired..])
  require series.id == before.id, series.accepted() == before.accepted()
  require expired == 0 or chunks[expired - 1].last_time < time
  require expired == chunks.size or chunks[expired].last_time >= time

  claim 0 <= count <= before.contents().size and series.contents() == before.contents()[count..]
  claim every point in before.contents()[..count] { point.time < time }
  claim every chunk in series.chunks() { chunk.points().any(point => point.time >= time) }
  claim series.continues(before)

  ends_are_known(before)
  ends_are_known(series)
  if expired > 0 { summary.last_is_latest(chunks[..expired]) }
  last_times_are_in_order(chunks)
}
