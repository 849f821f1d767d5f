// Lemmas about reading a chunk's points.

part of seriespack

// A reader of a chunk meets only good points, and reaches the end with the last of them.
proof fn reader_is_inside(chunk: Chunk, count: Int) {
  spec bytes = chunk.padded_bytes()
  spec end = chunk.writer.end

  require 0 <= count

  claim has_points(bytes, end, count) == (count <= chunk.count)
  claim if count < chunk.count { state_after(bytes, count).at < end }

  if count <= chunk.count {
    format.earlier_points(bytes, count, chunk.count)
  } else if state_after(bytes, count).is_valid {
    // One more point would have to end past the chunk's last.
    format.earlier_points(bytes, chunk.count, count)
  }
}

pub proof fn times_never_go_back(chunk: Chunk) {
  spec points = chunk.contents()

  claim every i in 1..points.size { points[i - 1].time <= points[i].time }

  prove every i in 1..points.size { points[i - 1].time <= points[i].time } by {
    reader_is_inside(chunk, i + 1)
  }
}
