// Fields of up to 64 bits, packed into bytes with the lowest bit first.

pub type Width = Int where 0 <= it <= 64

// Writes a field at a bit position, and returns the position after it. The field has to fit in
// `width` bits, and the bits from `at` on have to be zero.
pub inline fn put(edit bytes: [u8], at: Size, field: u64, width: Width) -> Int {
  require at / 8 + 16 <= bytes.size

  // Whole words are written, so that each load is of exactly what an earlier call stored. One that
  // overlapped two stores would have to wait for both to reach the cache.
  word_at = at / 64 * 8
  offset = at % 64
  bytes.store_le64(word_at, bytes.load_le64(word_at) | (field <<% offset))
  bytes.store_le64(word_at + 8, (field >> 1) >> (63 - offset))
  at + width
}

// Returns the 64 bits that start at a bit position.
pub inline fn peek(bytes: [u8], at: Size) -> u64 {
  require at / 8 + 9 <= bytes.size

  offset = at % 8
  (bytes.load_le64(at / 8) >> offset) | ((u64(bytes[at / 8 + 8]) << 1) <<% (63 - offset))
}

// Like `peek`, but quicker, and only the low 57 bits are sure to be right.
pub inline fn peek_57(bytes: [u8], at: Size) -> u64 {
  require at / 8 + 8 <= bytes.size

  bytes.load_le64(at / 8) >> (at % 8)
}

pub inline fn low_bits(word: u64, width: Width) -> u64 {
  if width == 0 { 0 } else { word & (u64.max_value() >> (64 - width)) }
}
