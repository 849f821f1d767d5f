// Drops a series' chunks by their age.

part of series

// Drops each chunk whose points are all earlier than `time`, and returns how many points that was.
// A chunk with any point at that time or later stays whole. This may leave the series empty.
pub fn Series.expire_before(edit self, time: Int) -> Int {
  spec chunks = (old self).chunks()
  spec points = (old self).contents()

  claim never allocates
  claim never panics
  claim terminates
  claim @id == old @id and @limits() == (old self).limits() and @continues(old self)
  claim @last_accepted_time() == (old self).last_accepted_time()
  claim 0 <= result <= points.size and @contents() == points[result..]
  claim @dropped() == (old self).dropped() + result
  claim every point in points[..result] { point.time < time }

  // The latest chunks stay whole, and each has a point that's too late to expire.
  claim @chunks().size <= chunks.size
    and identical(@chunks(), chunks[chunks.size - @chunks().size..])
  claim every chunk in @chunks() { chunk.points().any(point => point.time >= time) }

  dropped_before = @dropped()
  expired = @count_chunks(chunk => chunk.last_time < time)
  proof last_times_are_in_order(chunks)
  @finished.drop(min(expired, @finished.size))
  if @newest.last_time() is some(last) and last < time {
    (@newest_start, @newest_digest, @expired_time) = (@accepted(), 0, last)
    @newest.clear()
  }

  proof chunks_have_expired(old self, self, expired, time)
  @dropped() - dropped_before
}
