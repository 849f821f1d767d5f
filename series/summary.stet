// What a series knows about one of its chunks without decoding it.

import ../seriespack { Chunk }

// The number of points that a series accepted before a chunk's first. The limit leaves room to
// count all that the chunk can hold.
pub type Start = Int where 0 <= it <= Int.max_value() - (1 << 51)

pub type Summary {
  pub readonly start: Start,
  pub readonly count: Size,
  pub readonly size_in_bits: Size,
  pub readonly first_time: Int,
  pub readonly last_time: Int,
} where count <= 1 << 51

// What a slot has before its first chunk.
pub fn Summary.unused() -> Summary {
  Summary { start: 0, count: 0, size_in_bits: 0, first_time: 0, last_time: 0 }
}

// The times mean nothing if the chunk is empty.
pub inline fn Summary.of(chunk: Chunk, start: Start) -> Summary {
  Summary {
    start,
    count: chunk.count,
    size_in_bits: chunk.writer.end,
    first_time: chunk.first.time,
    last_time: chunk.last_time() else chunk.first.time,
  }
}

// Where the next chunk starts.
pub inline fn Summary.stop(self) -> Int { @start + @count }

// The size of the chunk's plain bytes.
pub inline fn Summary.size(self) -> Int { (@size_in_bits + 7) / 8 }
