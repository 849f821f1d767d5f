// Lemmas about a series.

part of series

// The first and last summaries tell how many points are held, and their first and last times.
proof fn ends_are_known(series: Series) {
  claim series.contents().size == series.accepted() - series.dropped()
  claim series.contents().last()?.time == series.newest.last_time()
  claim if series.newest.count > 0 {
    series.contents().last() == series.newest_summary().last_point()
  }

  claim if series.newest.count > 0 {
    series.contents().first()?.time == series.chunks()[0].first_time
  }

  if series.newest.count > 0 { summary.points_are_at(series.chunks(), 0) }
}

proof fn newest_has_grown(before: Series, series: Series, point: Point) {
  require before.newest.refusal_of(point) is none, series.newest.is_after(before.newest, point)
  require identical(series, Series {
    ..before,
    newest: series.newest,
    newest_digest: series.newest_digest,
  })

  claim series.is_after(before, point)

  prove series.contents() == points_of(series.finished.chunks()) + series.newest.contents()
  prove before.contents() == points_of(series.finished.chunks()) + before.newest.contents()

  cursors_stay_in_newest(before, series, point)
}

proof fn chunk_has_begun(before: Series, series: Series, point: Point) {
  spec is_full = before.chunks().size == before.limits().1
  spec kept = if is_full { before.chunks()[1..] } else { before.chunks() }

  require (before.newest.count > 0 and before.newest.refusal_of(point) is some(:full))
    or before.expired_time is not none
  require series.id == before.id, series.limits() == before.limits()
  require identical(series.finished.chunks(), kept)
  require series.newest_start == before.accepted(), series.newest.contents() == [point]

  claim series.is_after(before, point)

  if is_full {
    prove before.contents() == before.chunks()[0].points() + points_of(before.chunks()[1..])
  }

  cursors_stay_in_finished(before, series, point)
}

pub proof fn fits_its_limits(series: Series) {
  claim series.fits(series.limits().0, series.limits().1)
}

pub proof fn times_never_go_back(series: Series) {
  spec points = series.contents()

  claim every i in 1..points.size { points[i - 1].time <= points[i].time }

  summary.chain_is_in_order(series.chunks())
}
