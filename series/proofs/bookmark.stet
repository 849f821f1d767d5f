// Lemmas about bookmarks.

part of bookmark

// From any of a chunk's points, a decoder's step gets past that point.
proof fn step_is_next(chunk: Summary, padded: [u8], count: Int) {
  spec state = state_after(chunk.bytes, count)

  require chunk.is_stored_in(padded), 0 <= count < chunk.count

  claim state.at < chunk.size_in_bits and (state.at == header_bits) == (count == 0)
  claim format.has_points(chunk.bytes, chunk.size_in_bits, count + 1)
  claim state_after(chunk.bytes, count + 1) == state.next(padded, is_first: count == 0)

  summary.reads_padded(chunk, padded, count + 1)
}

// A bookmark that's at a place in one chunk is at that place in any that begins with the same bits.
pub proof fn same_bits_keep_place(mark: Bookmark, was: Summary, now: Summary, passed: Int) {
  spec count = passed - was.start

  require mark.is_at(was, passed), count > 0, now.start == was.start, now.count > 0
  require mark.seen.end <= now.size_in_bits
  require have_same_bits(was.bytes, now.bytes, header_bits, mark.seen.end)

  claim mark.is_at(now, passed)

  format.same_points(was.bytes, now.bytes, mark.seen.end, count)
  fingerprint.same_fingerprint(mark.seen, was.bytes, now.bytes)
  if count > now.count { format.earlier_points(now.bytes, now.count, count) }
}
