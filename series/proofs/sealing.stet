// Lemmas about the sealed form.

part of series

// When loading has found some of a saved series' chunks, what's left begins with the next, if
// there is one.
proof fn saved_chunk_is_next(packed: [u8], dropped: u64, found: [Summary]) {
  claim every saved: Series { saved.goes_on_after(packed, dropped, found) }

  prove every saved: Series { saved.goes_on_after(packed, dropped, found) } by {
    if found.size < saved.chunks().size {
      summary.one_more_chunk(saved.chunks(), found.size)
      summary.points_are_at(saved.chunks(), found.size)
    }
  }
}

spec fn Series.goes_on_after(self, packed: [u8], dropped: u64, found: [Summary]) -> Bool {
  if not @is_packed_as(packed, dropped) or not found.is_prefix_of(@chunks()) { return true }
  at = bytes_of(found).size
  next = @chunks().get(found.size) else return at == packed.size
  at < packed.size and appears_at(packed[at..], next.bytes, 0) and next.stop() <= max_loaded_points
}

// So a series with chunks never loads as one that has been emptied.
proof fn chunks_are_longer_than_a_time() {
  claim every saved: Series {
    saved.chunks().is_empty() or bytes_of(saved.chunks()).size > time_size
  }
}

// A series that has another's id, dropped count and chunks can stand in for it.
pub proof fn same_chunks_continue(before: Series, series: Series) {
  require series.id == before.id, identical(series.chunks(), before.chunks())
  require series.dropped() == before.dropped()
  claim series.continues(before) and series.contents() == before.contents()
}
