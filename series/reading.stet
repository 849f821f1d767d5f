// Iterates over a series' points, or those in a range of times.

part of series

// Returns an iterator over the points that are held, oldest first. It borrows the series, so to
// read between appends, use a cursor.
pub fn Series.points(self) -> SeriesPoints {
  claim never panics
  claim result.remaining() == @contents()

  @points_between(Int.min_value(), Int.max_value())
}

// Like `points`, for those from one time to another, both included. It decodes no chunk that's
// wholly outside them.
pub fn Series.points_between(self, from: Int, to: Int) -> SeriesPoints {
  claim never panics
  claim result.remaining() == within(@contents(), from, to)

  index = if to < from { @chunk_count() } else { @count_chunks(chunk => chunk.last_time < from) }
  proof earlier_chunks_are_outside(@chunks(), index, from, to)
  SeriesPoints { series: self, from, to, index }
}

pub spec fn within(points: [Point], from: Int, to: Int) -> [Point] {
  points.filter(point => from <= point.time <= to)
}

pub type SeriesPoints {
  series: read Series,
  from: Int,
  to: Int,
  index: Size,  // The chunk that the batch is reading.
  batch: Batch = Batch.new(),
  taken: Size = 0,
}
  claim @taken <= @batch.size and @index <= @series.chunks().size
  claim match @series.chunks().get(@index) {
    some(chunk) => @batch.has_read(@series.padded_bytes(@index), chunk.size_in_bits)
      and @batch.count() <= chunk.count
    none => @batch.size == 0
  }

// The points that the iterator has yet to give.
pub spec fn SeriesPoints.remaining(self) -> [Point] { within(@unread(), @from, @to) }

// Those that it has yet to look at, in the range or not.
spec fn SeriesPoints.unread(self) -> [Point] {
  points_from(@series.chunks(), @index, @batch.start + @taken)
}

pub SeriesPoints is Iterator {
  fn next(edit self) -> Point? {
    claim never panics
    claim terminates
    claim match result {
      some(point) => (old self).remaining() == [point] + @remaining()
      none => (old self).remaining().is_empty() and @remaining().is_empty()
    }

    loop {
      invariant @remaining() == (old self).remaining()
      decreases @unread().size

      if @taken >= @batch.size and not @refill() { return none }
      point = Point { time: @batch.times[@taken], bits: @batch.values[@taken] }
      proof next_is_in_batch(self, point)
      if point.time > @to { return none }
      @taken += 1
      if point.time >= @from { return point }
    }
  }
}

// Decodes the next points. Returns false if no chunk that's left has any in the range.
fn SeriesPoints.refill(edit self) -> Bool {
  proved require @taken == @batch.size
  claim @unread() == (old self).unread() and @from == old @from and @to == old @to
  claim if result { @taken < @batch.size } else { @remaining().is_empty() }

  if @index >= @series.chunk_count() { return false }
  proof summary.reads_padded(@series.chunks()[@index], @series.padded_bytes(@index), @batch.count())
  if @batch.decoder.at >= @series.chunk(@index).size_in_bits {
    proof next_chunk_follows(@series.chunks(), @index)
    (@index, @batch, @taken) = (@index + 1, Batch.new(), 0)
    if @index >= @series.chunk_count() { return false }
  }

  chunk = @series.chunk(@index)
  if chunk.first_time > @to {
    proof later_chunks_are_outside(@series.chunks(), @index, @batch.count(), @from, @to)
    return false
  }

  bytes = @series.padded_bytes(@index)
  if not @batch.refill(bytes, chunk.size_in_bits) {
    proof summary.reads_padded(chunk, bytes, @batch.count())
    proof summary.reads_padded(chunk, bytes, @batch.count() + 1)
    panic("a chunk holds only valid codes")
  }

  proof summary.reads_padded(chunk, bytes, @batch.count())
  @taken = 0
  true
}
