// Lemmas about the codes for values.

part of values

// A code is what it is, whatever comes after it.
pub proof fn same_code(
  latest: Latest,
  slots: [u64],
  a: [u8],
  b: [u8],
  from: Int,
  end: Int,
  at: Int,
) {
  require slots.size == slot_count, have_same_bits(a, b, from, end), from <= at
  require latest.read_at(slots, a, at) is some(read) and read.end <= end
  claim latest.read_at(slots, b, at) == latest.read_at(slots, a, at)

  unfold latest.read_at(slots, a, at)
  unfold latest.read_at(slots, b, at)
  prove every start in at..end {
    every width in 0..65 {
      if start + width <= end { bits_at(b, start, width) == bits_at(a, start, width) }
    }
  } by {
    stream.same_field(a, b, from, end, start, width)
  }
}

// Where `Latest.read` finds each part of a code's head in the word that it's given.
proof fn word_has_head(bytes: [u8], at: Int, word: u64) {
  require word & low_mask(22) == bits_at(bytes, at, 22)
  claim bits_at(bytes, at, 1) == word & 1
  claim bits_at(bytes, at + 1, 1) == (word >> 1) & 1
  claim bits_at(bytes, at + 2, 1) == (word >> 2) & 1
  claim bits_at(bytes, at + 3, 7) == (word >> 3) & 127
  claim bits_at(bytes, at + 3, 6) == (word >> 3) & 63
  claim bits_at(bytes, at + 9, 6) == (word >> 9) & 63
  claim bits_at(bytes, at + 10, 6) == (word >> 10) & 63
  claim bits_at(bytes, at + 16, 6) == (word >> 16) & 63

  stream.field_in_peek(bytes, at, word, 22, 0, 1)
  stream.field_in_peek(bytes, at, word, 22, 1, 1)
  stream.field_in_peek(bytes, at, word, 22, 2, 1)
  stream.field_in_peek(bytes, at, word, 22, 3, 7)
  stream.field_in_peek(bytes, at, word, 22, 3, 6)
  stream.field_in_peek(bytes, at, word, 22, 9, 6)
  stream.field_in_peek(bytes, at, word, 22, 10, 6)
  stream.field_in_peek(bytes, at, word, 22, 16, 6)
}
