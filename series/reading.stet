// Iterates over a series' points, or those in a range of times.

part of series

// Returns an iterator over the points that are held, oldest first. It borrows the series, so to
// read between appends, use a cursor.
pub fn Series.points(self) -> SeriesPoints { @points_between(Int.min_value(), Int.max_value()) }

// Like `points`, for those from one time to another, both included. It decodes no chunk that's
// wholly outside them.
pub fn Series.points_between(self, from: Int, to: Int) -> SeriesPoints {
  index = if to < from { @chunk_count() } else { @count_chunks(chunk => chunk.last_time < from) }
  SeriesPoints { series: self, from, to, index }
}

pub type SeriesPoints {
  series: read Series,
  from: Int,
  to: Int,
  index: Size,  // The chunk that the batch is reading.
  batch: Batch = Batch.new(),
  taken: Size = 0,
}

pub SeriesPoints is Iterator {
  fn next(edit self) -> Point? {
    loop {
      if @taken >= @batch.size and not @refill() { return none }
      point = Point { time: @batch.times[@taken], bits: @batch.values[@taken] }
      if point.time > @to { return none }
      @taken += 1
      if point.time >= @from { return point }
    }
  }
}

// Decodes the next points. Returns false if no chunk that's left has any in the range.
fn SeriesPoints.refill(edit self) -> Bool {
  if @index >= @series.chunk_count() { return false }
  if @batch.decoder.at >= @series.chunk(@index).size_in_bits {
    (@index, @batch, @taken) = (@index + 1, Batch.new(), 0)
    if @index >= @series.chunk_count() { return false }
  }

  chunk = @series.chunk(@index)
  if chunk.first_time > @to { return false }
  if not @batch.refill(@series.padded_bytes(@index), chunk.size_in_bits) {
    panic("a chunk holds only valid codes")
  }

  @taken = 0
  true
}
