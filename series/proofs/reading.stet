// Lemmas about reading a range.

part of series

// The points from a place in one of the chunks on.
spec fn points_from(chunks: [Summary], index: Int, skipped: Int) -> [Point] {
  opaque

  chunk = chunks.get(index) else return []
  chunk.points()[skipped.clamp(0, chunk.count)..] + points_of(chunks[index + 1..])
}

proof fn chunks_begin(chunks: [Summary], index: Int) {
  require 0 <= index <= chunks.size
  claim points_from(chunks, index, 0) == points_of(chunks[index..])
}

proof fn next_chunk_follows(chunks: [Summary], index: Int) {
  require 0 <= index < chunks.size
  claim points_from(chunks, index, chunks[index].count) == points_from(chunks, index + 1, 0)
}

// No point after this one is earlier.
proof fn first_is_earliest(chunks: [Summary], index: Int, skipped: Int) {
  spec first = chunks[index].points()[skipped]

  require is_chain(chunks), 0 <= index < chunks.size, 0 <= skipped < chunks[index].count

  claim points_from(chunks, index, skipped) == [first] + points_from(chunks, index, skipped + 1)
  claim every point in points_from(chunks, index, skipped) { first.time <= point.time }

  chunks_begin(chunks, index)
  summary.chain_is_in_order(chunks[index..])
}

proof fn earlier_chunks_are_outside(chunks: [Summary], index: Int, from: Int, to: Int) {
  spec earlier = points_of(chunks[..index])

  require is_chain(chunks), 0 <= index <= chunks.size
  require to < from or index == 0 or chunks[index - 1].last_time < from

  claim within(points_from(chunks, index, 0), from, to) == within(points_of(chunks), from, to)

  chunks_begin(chunks, index)
  if from <= to and index > 0 {
    summary.chain_is_in_order(chunks[..index])
    summary.points_are_at(chunks[..index], index - 1)
  }

  prove within(earlier, from, to).is_empty()
}

proof fn later_chunks_are_outside(chunks: [Summary], index: Int, skipped: Int, from: Int, to: Int) {
  require is_chain(chunks), 0 <= index < chunks.size, 0 <= skipped < chunks[index].count
  require to < chunks[index].first_time
  claim within(points_from(chunks, index, skipped), from, to).is_empty()

  first_is_earliest(chunks, index, skipped)
  summary.chunk_is_in_order(chunks[index])
}

// The batch's next point is the first that's unread. If it's too late, so are the rest.
proof fn next_is_in_batch(points: SeriesPoints, point: Point) {
  spec chunks = points.series.chunks()
  spec skipped = points.batch.start + points.taken
  spec rest = points_from(chunks, points.index, skipped + 1)

  require points.taken < points.batch.size
  require point.time == points.batch.times[points.taken],
    point.bits == points.batch.values[points.taken]

  claim points.unread() == [point] + rest
  claim points.remaining()
    == within([point], points.from, points.to) + within(rest, points.from, points.to)
  claim if point.time > points.to { points.remaining().is_empty() }

  summary.reads_padded(chunks[points.index], points.series.padded_bytes(points.index), skipped + 1)
  first_is_earliest(chunks, points.index, skipped)
}
