// Iterates over a chunk's points.

part of seriespack

// Returns an iterator over the points so far, oldest first. It borrows the chunk, so to read
// between appends, use a Cursor.
pub fn Chunk.points(self) -> Points {
  claim result.remaining() == @contents()

  Points { chunk: self }
}

pub type Points { chunk: read Chunk, batch: Batch = Batch.new(), taken: Size = 0 }
  claim @batch.has_read(@chunk.padded_bytes(), @chunk.writer.end)
  claim @taken <= @batch.size and @batch.count() <= @chunk.count

// The points that the iterator has yet to give.
pub spec fn Points.remaining(self) -> [Point] { @chunk.contents()[@batch.start + @taken..] }

pub Points is Iterator {
  fn next(edit self) -> Point? {
    claim never panics
    claim terminates
    claim match result {
      some(point) => (old self).remaining() == [point] + @remaining()
      none => (old self).remaining().is_empty() and @remaining().is_empty()
    }

    if @taken >= @batch.size {
      proof reader_is_inside(@chunk, @batch.count())
      if @batch.decoder.at >= @chunk.writer.end { return none }
      if not @batch.refill(@chunk.padded_bytes(), @chunk.writer.end) {
        proof reader_is_inside(@chunk, @batch.count())
        proof reader_is_inside(@chunk, @batch.count() + 1)
        panic("a chunk holds only valid codes")
      }

      proof reader_is_inside(@chunk, @batch.count())
      @taken = 0
    }

    point = Point { time: @batch.times[@taken], bits: @batch.values[@taken] }
    @taken += 1
    point
  }
}
