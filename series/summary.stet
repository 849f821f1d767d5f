// What a series knows about one of its chunks without decoding it.

part proofs/summary

import ../codec/decoder { padding }
import ../codec/format { has_points, header_bits, state_after }
import ../seriespack { Chunk, Point, end_of, is_saved_chunk, point_in, points_in }
import ./fingerprint { Fingerprint, digest_of }

// The number of points that a series accepted before a chunk's first. The limit leaves room to
// count all that the chunk can hold.
pub type Start = Int where 0 <= it <= Int.max_value() - (1 << 51)

pub type Summary {
  pub readonly start: Start,
  pub readonly count: Size,
  pub readonly size_in_bits: Size,
  pub readonly first_time: Int,
  pub readonly last_time: Int,
  pub readonly last_bits: u64,
  pub readonly digest: u64,
  // The chunk's plain bytes, which are really kept elsewhere.
  pub readonly bytes: ProofOnly<List<u8>>,
} where count <= 1 << 51
  claim @bytes.size == (@size_in_bits + 7) / 8
  claim if @count > 0 {
    is_saved_chunk(@bytes, @count) and @size_in_bits == end_of(@bytes)
  }
  claim if @count > 0 {
    @first_time == point_in(@bytes, 0).time and @last_time == point_in(@bytes, @count - 1).time
  }
  claim if @count > 0 {
    @last_bits == point_in(@bytes, @count - 1).bits and @digest == digest_of(@bytes, @size_in_bits)
  }

// What a slot has before its first chunk.
pub fn Summary.unused() -> Summary {
  Summary {
    start: 0,
    count: 0,
    size_in_bits: 0,
    first_time: 0,
    last_time: 0,
    last_bits: 0,
    digest: 0,
    bytes: proof_only([]),
  }
}

// The times and the last bits mean nothing if the chunk is empty.
pub fn Summary.of(chunk: Chunk, start: Start) -> Summary {
  claim result.start == start and result.count == chunk.count and result.bytes == chunk.bytes()

  Summary.with_digest(chunk, start, whole_digest(chunk))
}

// Like `of`, but with no pass over the bytes.
pub inline fn Summary.with_digest(chunk: Chunk, start: Start, digest: u64) -> Summary {
  proved require digest == digest_of(chunk.padded_bytes(), chunk.writer.end)
  claim result.start == start and result.count == chunk.count and result.bytes == chunk.bytes()

  proof fingerprint.same_digest(chunk.padded_bytes(), chunk.bytes(), chunk.writer.end)
  Summary {
    start,
    count: chunk.count,
    size_in_bits: chunk.writer.end,
    first_time: chunk.first.time,
    last_time: chunk.last_time() else chunk.first.time,
    last_bits: chunk.last_bits(),
    digest,
    bytes: proof_only(chunk.bytes()),
  }
}

pub inline fn whole_digest(chunk: Chunk) -> u64 {
  claim result == digest_of(chunk.padded_bytes(), chunk.writer.end)

  fingerprint.extend(0, chunk.padded_bytes(), header_bits, chunk.writer.end)
}

// Where the next chunk starts.
pub inline fn Summary.stop(self) -> Int { @start + @count }

pub inline fn Summary.last_point(self) -> Point { Point { time: @last_time, bits: @last_bits } }

pub inline fn Summary.fingerprint(self, padded: [u8]) -> Fingerprint {
  proved require @count > 0, @is_stored_in(padded)
  claim result.end == @size_in_bits and @has_fingerprint(result)

  proof padding_keeps_fingerprints(self, padded)
  Fingerprint.of(padded, @size_in_bits, @digest)
}

// Whether the chunk begins with bits that have this fingerprint.
pub spec fn Summary.has_fingerprint(self, seen: Fingerprint) -> Bool {
  seen.end <= @size_in_bits and seen.is_of(@bytes)
}

pub inline fn Summary.matches(self, seen: Fingerprint, padded: [u8]) -> Bool {
  proved require @count > 0, @is_stored_in(padded)
  claim result == @has_fingerprint(seen)

  proof padding_keeps_fingerprints(self, padded)
  seen.matches(padded, @size_in_bits, @digest)
}

// The size of the chunk's plain bytes.
pub inline fn Summary.size(self) -> Int { (@size_in_bits + 7) / 8 }

pub spec fn Summary.points(self) -> [Point] { points_in(@bytes, @count) }

// Whether bytes begin with the chunk's, and go on far enough for a decoder.
pub spec fn Summary.is_stored_in(self, padded: [u8]) -> Bool {
  appears_at(padded, @bytes, 0) and @bytes.size + padding <= padded.size
}

// Whether these are a series' chunks. None is empty, and each goes on from the one before.
pub spec fn is_chain(chunks: [Summary]) -> Bool {
  chunks.all(chunk => chunk.count > 0) and every i in 1..chunks.size {
    chunks[i].start == chunks[i - 1].stop() and chunks[i - 1].last_time <= chunks[i].first_time
  }
}

pub spec fn points_of(chunks: [Summary]) -> [Point] { chunks.flat_map(chunk => chunk.points()) }
pub spec fn bytes_of(chunks: [Summary]) -> [u8] { chunks.flat_map(chunk => chunk.bytes) }
