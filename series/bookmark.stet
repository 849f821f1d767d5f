// Saves a series' cursor from finding its chunk, and decoding up to its place, on every read.
//
// A bookmark isn't sealed, and a cursor gives the same answers with a new one. After a restore, a
// chunk with the same start can have other bits, which the decoder would misread. So a bookmark
// knows its chunk by a fingerprint too.

part proofs/bookmark

import ../codec/decoder { Decoder, padding }
import ../codec/format { header_bits, state_after }
import ../codec/stream { have_same_bits }
import ../codec/values { Slots, slot_count }
import ../seriespack { Point, point_in }
import ./fingerprint { Fingerprint }
import ./summary { Summary }

pub type Bookmark {
  // Where the chunk last was. It moves when an older one is dropped.
  pub readonly index: Size = 0,
  // The start of the chunk that the decoder is in, or none if it's in no chunk.
  pub readonly chunk_start: Int? = none,
  // That chunk, when the decoder last read from it.
  pub readonly seen: Fingerprint = Fingerprint.new(),
  decoder: Decoder = Decoder {},
  slots: Slots = [0; slot_count],
}
  claim @slots[@decoder.latest.slot] == @decoder.latest.value

// Whether the bookmark would take this chunk for the one that it's in, rightly or not.
pub spec fn Bookmark.recognizes(self, chunk: Summary) -> Bool {
  @chunk_start == chunk.start and chunk.has_fingerprint(@seen)
}

// Whether it really is in this chunk, with the first `passed` of the series' points behind it.
pub spec fn Bookmark.is_at(self, chunk: Summary, passed: Int) -> Bool {
  @recognizes(chunk)
    and chunk.start <= passed <= chunk.stop()
    and @decoder.state(@slots) == state_after(chunk.bytes, passed - chunk.start)
    and @decoder.at <= @seen.end
}

// Returns a bookmark that's in no chunk.
pub inline fn Bookmark.new() -> Bookmark { Bookmark {} }

pub inline fn Bookmark.leave_chunk(edit self) { @chunk_start = none }

pub inline fn Bookmark.matches(self, chunk: Summary, bytes: [u8]) -> Bool {
  proved require chunk.count > 0, chunk.is_stored_in(bytes)
  claim result == @recognizes(chunk)

  @chunk_start == chunk.start and chunk.matches(@seen, bytes)
}

// Decodes a chunk from its start, up to a place in it.
pub fn Bookmark.move_to(edit self, chunk: Summary, bytes: [u8], passed: Int) {
  proved require chunk.is_stored_in(bytes), chunk.start <= passed < chunk.stop()
  claim @is_at(chunk, passed)

  (@chunk_start, @decoder, @slots) = (chunk.start, Decoder {}, [0; slot_count])
  @seen = chunk.fingerprint(bytes)
  for done in 0..passed - chunk.start {
    invariant @decoder.state(@slots) == state_after(chunk.bytes, done)

    proof step_is_next(chunk, bytes, done)
    if not @step(chunk, bytes) { panic("a chunk holds only valid codes") }
  }

  proof step_is_next(chunk, bytes, passed - chunk.start)
}

// Moves past the next point of a chunk that it recognizes, which has that index now. Returns false,
// and changes nothing, if it was fooled and finds no point there.
pub inline fn Bookmark.advance(
  edit self,
  chunk: Summary,
  bytes: [u8],
  index: Size,
  passed: ProofOnly<Int>,
) -> Bool {
  proved require chunk.is_stored_in(bytes), chunk.start <= passed < chunk.stop()
  claim result or identical(self, old self)
  claim if (old self).is_at(chunk, passed) { result and @is_at(chunk, passed + 1) }

  proof step_is_next(chunk, bytes, passed - chunk.start)
  if not @step(chunk, bytes) { return false }
  @index = index
  if @seen.end != chunk.size_in_bits { @seen = chunk.fingerprint(bytes) }
  true
}

// Returns the point that it decoded last, which means nothing at the start of a chunk.
pub inline fn Bookmark.point(self) -> Point {
  Point { time: @decoder.ticks.last, bits: @decoder.latest.value }
}

// Returns the point before a place in a chunk, by decoding the chunk up to there.
pub inline fn point_before(chunk: Summary, bytes: [u8], passed: Int) -> Point {
  proved require chunk.is_stored_in(bytes), chunk.start < passed < chunk.stop()
  claim result == point_in(chunk.bytes, passed - 1 - chunk.start)

  var mark = Bookmark.new()
  mark.move_to(chunk, bytes, passed)
  mark.point()
}

// Decodes a point. Returns false, and changes nothing, if there's none where the decoder is.
inline fn Bookmark.step(edit self, chunk: Summary, bytes: [u8]) -> Bool {
  require chunk.size() + padding <= bytes.size

  @decoder.at < chunk.size_in_bits
    and @decoder.step(edit @slots, bytes, is_first: @decoder.at == header_bits)
}
