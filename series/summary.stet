// What a series knows about one of its chunks without decoding it.

part proofs/summary

import ../codec/decoder { padding }
import ../codec/format { has_points, header_bits, state_after }
import ../seriespack { Chunk, Point, end_of, is_saved_chunk, point_in, points_in }

// The number of points that a series accepted before a chunk's first. The limit leaves room to
// count all that the chunk can hold.
pub type Start = Int where 0 <= it <= Int.max_value() - (1 << 51)

pub type Summary {
  pub readonly start: Start,
  pub readonly count: Size,
  pub readonly size_in_bits: Size,
  pub readonly first_time: Int,
  pub readonly last_time: Int,
  // The chunk's plain bytes, which are really kept elsewhere.
  pub readonly bytes: ProofOnly<List<u8>>,
} where count <= 1 << 51
  claim @bytes.size == (@size_in_bits + 7) / 8
  claim if @count > 0 {
    is_saved_chunk(@bytes, @count) and @size_in_bits == end_of(@bytes)
  }
  claim if @count > 0 {
    @first_time == point_in(@bytes, 0).time and @last_time == point_in(@bytes, @count - 1).time
  }

// What a slot has before its first chunk.
pub fn Summary.unused() -> Summary {
  Summary {
    start: 0,
    count: 0,
    size_in_bits: 0,
    first_time: 0,
    last_time: 0,
    bytes: proof_only([]),
  }
}

// The times mean nothing if the chunk is empty.
pub inline fn Summary.of(chunk: Chunk, start: Start) -> Summary {
  claim result.start == start and result.count == chunk.count and result.bytes == chunk.bytes()

  Summary {
    start,
    count: chunk.count,
    size_in_bits: chunk.writer.end,
    first_time: chunk.first.time,
    last_time: chunk.last_time() else chunk.first.time,
    bytes: proof_only(chunk.bytes()),
  }
}

// Where the next chunk starts.
pub inline fn Summary.stop(self) -> Int { @start + @count }

// The size of the chunk's plain bytes.
pub inline fn Summary.size(self) -> Int { (@size_in_bits + 7) / 8 }

pub spec fn Summary.points(self) -> [Point] { points_in(@bytes, @count) }

// Whether bytes begin with the chunk's, and go on far enough for a decoder.
pub spec fn Summary.begins(self, padded: [u8]) -> Bool {
  appears_at(padded, @bytes, 0) and @bytes.size + padding <= padded.size
}

// Whether these are a series' chunks. None is empty, and each goes on from the one before.
pub spec fn is_chain(chunks: [Summary]) -> Bool {
  chunks.all(chunk => chunk.count > 0) and every i in 1..chunks.size {
    chunks[i].start == chunks[i - 1].stop() and chunks[i - 1].last_time <= chunks[i].first_time
  }
}

pub spec fn points_of(chunks: [Summary]) -> [Point] { chunks.flat_map(chunk => chunk.points()) }
pub spec fn bytes_of(chunks: [Summary]) -> [u8] { chunks.flat_map(chunk => chunk.bytes) }
