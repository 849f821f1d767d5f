// Keeps a series' recent history. It begins a new chunk when one is full, and drops the oldest when
// there would be too many.

pub module

// The only panic that can be reached is `too_many_points`.
must only panic explicitly

part series/expiring, series/following, series/reading, series/sealing, series/sealing_cursors
part series/proofs/expiring, series/proofs/following, series/proofs/reading, series/proofs/sealing
part series/proofs/series

import ./codec/decoder { Batch }
import ./codec/envelope { checksum_size, cursor_version, series_version }
import ./codec/format { header_bits }
import ./codec/stream { have_same_bits }
import ./series/bookmark { Bookmark }
import ./series/fingerprint { Fingerprint, digest_of }
import ./series/ring { Ring }
import ./series/summary { Start, Summary, bytes_of, is_chain, points_of }
import ./seriespack { Capacity, Chunk, Point, no_point }

pub type MaxChunks = Int where 1 <= it <= 1 << 48

// No chunk begins after more points than this. So the count at a chunk's end is still a Start, and
// expiring never has to panic.
const max_points_before_chunk = Int.max_value() - (1 << 52)

// A point was refused, since it's earlier than the last one that the series accepted.
pub data OutOfOrder { last_time: Int }

OutOfOrder is Shown {
  fn text(self) -> Text { "the point is earlier than the last one, at {@last_time}" }
}

// The latest points that were appended, in memory that's allocated once.
pub type Series {
  pub readonly id: u64,
  newest: Chunk,  // It's only empty if the series is.
  newest_start: Start = 0,
  newest_digest: u64 = 0,
  finished: Ring,
  expired_time: Int? = none,  // The last point's time, if every point has expired.
} where finished.capacity == newest.capacity
  claim if @newest.count == 0 {
    @finished.size == 0
  } else {
    @newest_start <= max_points_before_chunk
  }
  claim (@expired_time is not none) == (@newest.count == 0 and @newest_start > 0)
  claim @newest_digest == digest_of(@newest.padded_bytes(), @newest.writer.end)
  claim is_chain(chunks_of(@finished, @newest, @newest_start))

spec fn chunks_of(finished: Ring, newest: Chunk, newest_start: Start) -> [Summary] {
  if newest.count == 0 { [] } else { finished.chunks() + [Summary.of(newest, newest_start)] }
}

// The chunks, oldest first.
internal spec fn Series.chunks(self) -> [Summary] { chunks_of(@finished, @newest, @newest_start) }

// The points that are held, as the plain reader in codec/format.stet finds them in the chunks.
pub spec fn Series.contents(self) -> [Point] { points_of(@chunks()) }

// The capacity and the most chunks.
pub spec fn Series.limits(self) -> (Int, Int) { (@newest.capacity, @finished.slot_count() + 1) }

// The time of the last point that was accepted, even if it has expired.
pub spec fn Series.last_accepted_time(self) -> Int? { @last_time() else @expired_time }

// Returns an empty series that keeps up to `max_chunks` chunks of `capacity` bytes. Give each
// series its own id, so that a cursor can tell them apart.
pub fn Series.new(capacity: Capacity, max_chunks: MaxChunks, id: u64 = 0) -> Series {
  require max_chunks * capacity <= 1 << 48
  claim never panics
  claim result.id == id and result.limits() == (capacity, max_chunks)
  claim result.chunks().is_empty() and result.contents().is_empty() and result.dropped() == 0
  claim result.last_accepted_time() is none

  Series { id, newest: Chunk.new(capacity), finished: Ring.new(capacity, max_chunks - 1) }
}

// Returns how many points the series holds.
pub fn Series.count(self) -> Int {
  claim never panics
  claim result == @contents().size

  proof ends_are_known(self)
  @accepted() - @dropped()
}

// Returns how many points it has ever dropped, to make room or as they expired.
pub fn Series.dropped(self) -> Int {
  // With no finished chunk, every point before the newest one's start is gone, even if it's empty.
  if @finished.size > 0 { @finished.get(0).start } else { @newest_start }
}

inline fn Series.accepted(self) -> Int { @newest_start + @newest.count }

// Returns the time of the oldest point that's held, or none if the series is empty.
pub fn Series.oldest_time(self) -> Int? {
  claim never panics
  claim result == @contents().first()?.time

  proof ends_are_known(self)
  if @newest.count == 0 { none } else { @chunk(0).first_time }
}

// Returns the time of the last point, or none if the series is empty.
pub fn Series.last_time(self) -> Int? {
  claim result == @contents().last()?.time

  @newest.last_time()
}

// Returns the sum of the sizes of its chunks' plain bytes. An empty series has no chunks.
pub fn Series.packed_size(self) -> Int {
  claim never panics
  claim result == @chunks().sum(chunk => chunk.bytes.size) and 0 <= result <= 1 << 49

  proof ring.size_is_bounded(@finished)
  if @newest.count == 0 { 0 } else { @finished.packed_size + @newest.bytes().size }
}

inline fn Series.chunk_count(self) -> Int {
  claim result == @chunks().size

  @finished.size + Int(@newest.count > 0)
}

// Returns a chunk's summary. The oldest has the index 0.
inline fn Series.chunk(self, index: Size) -> Summary {
  proved require index < @chunks().size
  claim identical(result, @chunks()[index])

  if index < @finished.size { @finished.get(index) } else { @newest_summary() }
}

inline fn Series.newest_summary(self) -> Summary {
  Summary.with_digest(@newest, @newest_start, @newest_digest)
}

// Returns a chunk's plain bytes, and enough of what follows for a decoder.
inline fn Series.padded_bytes(self, index: Size) -> [u8] {
  proved require index < @chunks().size
  claim @chunks()[index].is_stored_in(result)

  if index < @finished.size { @finished.padded_bytes(index) } else { @newest.padded_bytes() }
}

// Returns how many of the oldest chunks pass a test, which no later chunk does once one has failed.
inline fn Series.count_chunks(self, passes: pure fn(Summary) -> Bool) -> Size {
  claim result <= @chunks().size
  claim result == 0 or passes(@chunks()[result - 1])
  claim result == @chunks().size or not passes(@chunks()[result])

  var low = 0, high = @chunk_count()
  while low < high {
    // The chunk before `low` passes, and the one at `high` doesn't.
    invariant low == 0 or passes(@chunks()[low - 1])
    invariant high == @chunks().size or not passes(@chunks()[high])

    middle = low + (high - low) / 2
    if passes(@chunk(middle)) { low = middle + 1 } else { high = middle }
  }

  low
}

// How many points have to be dropped for this one. That's the oldest chunk's, if the point doesn't
// fit in the newest and there's no room for another.
pub spec fn Series.displaced_by(self, point: Point) -> Int {
  is_full = @newest.refusal_of(point) is some(:full) and @chunks().size == @limits().1
  if is_full { @chunks()[0].count } else { 0 }
}

// Whether this is what `before` has to become when it accepts a point.
pub spec fn Series.is_after(self, before: Series, point: Point) -> Bool {
  displaced = before.displaced_by(point)
  @id == before.id
    and @limits() == before.limits()
    and 0 <= displaced <= before.contents().size
    and @dropped() == before.dropped() + displaced
    and @contents() == before.contents()[displaced..] + [point]
    and @last_accepted_time() == point.time
    and @continues(before)
}

// Adds a point, unless it's earlier than the last one, even one that has expired. This may drop the
// oldest chunk.
pub inline fn Series.append(edit self, time: Int, value: F64) fails OutOfOrder {
  claim never allocates
  claim never panics except [too_many_points]
  claim fails == ((old self).last_accepted_time() is some(last) and time < last)
  claim if fails refusal {
    refusal.last_time == (old self).last_accepted_time() and identical(self, old self)
  }

  claim if succeeds { @is_after(old self, Point { time, bits: value.bits() }) }

  @append_bits(time, value.bits())
}

// Like `append`, for a reading's bit pattern. Use this to keep a particular NaN.
pub inline fn Series.append_bits(edit self, time: Int, bits: u64) fails OutOfOrder {
  claim never allocates
  claim never panics except [too_many_points]
  claim fails == ((old self).last_accepted_time() is some(last) and time < last)
  claim if fails refusal {
    refusal.last_time == (old self).last_accepted_time() and identical(self, old self)
  }

  claim if succeeds { @is_after(old self, Point { time, bits }) }

  // A series whose points have all expired has no chunk to keep the order for it.
  if @expired_time is some(last_time) {
    if time < last_time { fail OutOfOrder { last_time } }
    return @begin_chunk(time, bits)
  }

  end = @newest.writer.end
  @newest.append_bits(time, bits) catch refusal {
    match refusal {
      :out_of_order(last_time) => fail OutOfOrder { last_time }
      :full => return @begin_chunk(time, bits)
    }
  }

  proof fingerprint.same_digest((old @newest).padded_bytes(), @newest.padded_bytes(), end)
  @newest_digest =
    fingerprint.extend(@newest_digest, @newest.padded_bytes(), end, @newest.writer.end)
  proof newest_has_grown(old self, self, Point { time, bits })
}

// Begins a chunk with a point that's in order, when the newest is full or has expired.
fn Series.begin_chunk(edit self, time: Int, bits: u64) {
  spec point = Point { time, bits }

  proved require @newest.refusal_of(point) is some(:full) or @expired_time is not none
  claim @is_after(old self, point)

  proof seriespack.empty_chunk_has_room(@newest, point)
  start = @accepted()
  if start > max_points_before_chunk { too_many_points() }
  if @newest.count > 0 {
    @finished.push(@newest_summary(), @newest.bytes())
    @newest.clear()
  }

  (@newest_start, @expired_time) = (start, none)
  @newest.append_bits(time, bits) catch _ { panic("an empty chunk accepts any point") }
  @newest_digest = summary.whole_digest(@newest)
  proof chunk_has_begun(old self, self, point)
}

// This takes centuries, at a point a nanosecond.
fn too_many_points() -> never {
  panic("the series has accepted more points than an Int can count")
}
