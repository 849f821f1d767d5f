// Lemmas about a series.

part of series

// The first and last summaries tell how many points are held, and their first and last times.
proof fn ends_are_known(series: Series) {
  claim series.contents().size == series.accepted() - series.dropped()
  claim series.contents().last()?.time == series.newest.last_time()
  claim if series.newest.count > 0 {
    series.contents().last() == series.newest_summary().last_point()
  }

  claim if series.newest.count > 0 {
    series.contents().first()?.time == series.chunks()[0].first_time
  }

  if series.newest.count > 0 { summary.points_are_at(series.chunks(), 0) }
}

proof fn newest_has_grown(before: Series, series: Series, point: Point) {
  require before.newest.refusal_of(point) is none, series.newest.is_after(before.newest, point)
  require identical(series, Series {
    ..before,
    newest: series.newest,
    newest_digest: series.newest_digest,
  })

  claim series.is_after(before, point)

  prove series.contents() == points_of(series.finished.chunks()) + series.newest.contents()
  prove before.contents() == points_of(series.finished.chunks()) + before.newest.contents()

  cursors_stay_in_newest(before, series, point)
}

proof fn chunk_has_begun(before: Series, series: Series, point: Point) {
  spec is_full = before.chunks().size == before.limits().1
  spec kept = if is_full { before.chunks()[1..] } else { before.chunks() }

  require before.newest.count > 0, before.newest.refusal_of(point) is some(:full)
  require series.id == before.id, series.limits() == before.limits()
  require identical(series.finished.chunks(), kept)
  require series.newest_start == before.accepted(), series.newest.contents() == [point]

  claim series.is_after(before, point)

  prove series.contents() == points_of(kept) + [point]
  prove before.contents() == before.chunks()[0].points() + points_of(before.chunks()[1..])
  cursors_stay_in_finished(before, series, point)
}

proof fn last_times_are_in_order(chunks: [Summary]) {
  require is_chain(chunks)
  decreases chunks.size
  claim every j in 0..chunks.size {
    every i in 0..j { chunks[i].last_time <= chunks[j].last_time }
  }

  if chunks.last() is some(last) {
    summary.chunk_is_in_order(last)
    last_times_are_in_order(chunks[..chunks.size - 1])
  }
}

// The search finds the first chunk that has to stay. Since times never go back, every point before
// it is too early, and every chunk from it on ends late enough.
proof fn chunks_have_expired(before: Series, series: Series, expired: Int, time: Int) {
  spec chunks = before.chunks()
  spec count = series.dropped() - before.dropped()

  require 0 <= expired <= chunks.size, identical(series.chunks(), chunks[expired..])
  require series.id == before.id, series.accepted() == before.accepted()
  require expired == 0 or chunks[expired - 1].last_time < time
  require expired == chunks.size or chunks[expired].last_time >= time

  claim 0 <= count <= before.contents().size and series.contents() == before.contents()[count..]
  claim every point in before.contents()[..count] { point.time < time }
  claim every chunk in series.chunks() { chunk.points().any(point => point.time >= time) }
  claim series.continues(before)

  ends_are_known(before)
  ends_are_known(series)
  if expired > 0 { summary.last_is_latest(chunks[..expired]) }
  last_times_are_in_order(chunks)
  prove every chunk in series.chunks() { chunk.points()[chunk.count - 1].time >= time }
}

pub proof fn fits_its_limits(series: Series) {
  claim series.fits(series.limits().0, series.limits().1)
}

pub proof fn times_never_go_back(series: Series) {
  spec points = series.contents()

  claim every i in 1..points.size { points[i - 1].time <= points[i].time }

  summary.chain_is_in_order(series.chunks())
}
