// Keeps a series' recent history. It begins a new chunk when one is full, and drops the oldest when
// there would be too many.

pub module

// The only panic that can be reached is `too_many_points`.
must only panic explicitly

part series/following, series/reading, series/sealing

import crc
import ./codec/decoder { Batch, Decoder }
import ./codec/format { header_bits }
import ./codec/values { Slots, slot_count }
import ./series/ring { Ring }
import ./series/summary { Start, Summary }
import ./seriespack { Capacity, Chunk, Point }

pub type MaxChunks = Int where 1 <= it <= 1 << 48

// A point was refused, since it's earlier than the series' last.
pub data OutOfOrder { last_time: Int }

OutOfOrder is Shown {
  fn text(self) -> Text { "the point is earlier than the last one, at {@last_time}" }
}

// The latest points that were appended, in memory that's allocated once.
pub type Series {
  pub readonly id: u64,
  newest: Chunk,  // It's only empty if the series is.
  newest_start: Start = 0,
  finished: Ring,
} where finished.capacity == newest.capacity

// Returns an empty series that keeps up to `max_chunks` chunks of `capacity` bytes. Give each
// series its own id, so that a cursor can tell them apart.
pub fn Series.new(capacity: Capacity, max_chunks: MaxChunks, id: u64 = 0) -> Series {
  require max_chunks * capacity <= 1 << 48

  Series { id, newest: Chunk.new(capacity), finished: Ring.new(capacity, max_chunks - 1) }
}

// Returns how many points the series holds.
pub fn Series.count(self) -> Int { @accepted() - @dropped() }

// Returns how many points it has ever dropped.
pub fn Series.dropped(self) -> Int { @chunk(0).start }

inline fn Series.accepted(self) -> Int { @newest_start + @newest.count }

// Returns the time of the oldest point that's held, or none if the series is empty.
pub fn Series.oldest_time(self) -> Int? {
  if @newest.count == 0 { none } else { @chunk(0).first_time }
}

// Returns the time of the last point, or none if the series is empty.
pub fn Series.last_time(self) -> Int? { @newest.last_time() }

// Returns the sum of the sizes of its chunks' plain bytes. An empty series has no chunks.
pub fn Series.packed_size(self) -> Int {
  if @newest.count == 0 { 0 } else { @finished.packed_size + @newest.bytes().size }
}

inline fn Series.chunk_count(self) -> Int { @finished.size + Int(@newest.count > 0) }

// Returns a chunk's summary. The oldest has the index 0.
inline fn Series.chunk(self, index: Size) -> Summary {
  if index < @finished.size { @finished.get(index) } else { Summary.of(@newest, @newest_start) }
}

// Returns a chunk's plain bytes, and enough of what follows for a decoder.
inline fn Series.padded_bytes(self, index: Size) -> [u8] {
  if index < @finished.size { @finished.padded_bytes(index) } else { @newest.padded_bytes() }
}

// Returns how many of the oldest chunks pass a test, which no later chunk does once one has failed.
inline fn Series.count_chunks(self, passes: pure fn(Summary) -> Bool) -> Size {
  var low = 0, high = @chunk_count()
  while low < high {
    middle = low + (high - low) / 2
    if passes(@chunk(middle)) { low = middle + 1 } else { high = middle }
  }

  low
}

// Adds a point, unless it's earlier than the last one. This may drop the oldest chunk.
pub inline fn Series.append(edit self, time: Int, value: F64) fails OutOfOrder {
  claim never allocates

  @append_bits(time, value.bits())
}

// Like `append`, for a reading's bit pattern. Use this to keep a particular NaN.
pub inline fn Series.append_bits(edit self, time: Int, bits: u64) fails OutOfOrder {
  claim never allocates

  @newest.append_bits(time, bits) catch refusal {
    match refusal {
      :out_of_order(last_time) => fail OutOfOrder { last_time }
      :full => @begin_chunk(time, bits)
    }
  }
}

// Finishes the newest chunk, and begins another with a point that's in order.
fn Series.begin_chunk(edit self, time: Int, bits: u64) {
  start = Start.of(@accepted()) else too_many_points()
  @finished.push(Summary.of(@newest, @newest_start), @newest.bytes())
  @newest_start = start
  @newest.clear()
  @newest.append_bits(time, bits) catch _ { panic("an empty chunk accepts any point") }
}

// This takes centuries, at a point a nanosecond.
fn too_many_points() -> never {
  panic("the series has accepted more points than an Int can count")
}
