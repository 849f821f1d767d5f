// Lemmas about fields in a stream of bits.

part of stream

// A field is made of the narrower ones inside it.
pub proof fn field_splits(bytes: [u8], at: Int, low: Int, high: Int) {
  require 0 <= low < 64, 0 <= high, low + high <= 64
  claim bits_at(bytes, at, low) == bits_at(bytes, at, low + high) & low_mask(low)
  claim bits_at(bytes, at + low, high) == bits_at(bytes, at, low + high) >> low

  bit_stream.shift_advances_word(bytes, at, low)
  masks_split(word_at(bytes, at), word_at(bytes, at + low), low, high)
}

proof fn masks_split(word: u64, next: u64, low: Int, high: Int) {
  require 0 <= low < 64, 0 <= high, low + high <= 64, word >> low == next & low_mask(64 - low)
  claim word & low_mask(low) == (word & low_mask(low + high)) & low_mask(low) by bits
  claim next & low_mask(high) == (word & low_mask(low + high)) >> low by { cases low }
}

// Streams that agree on a stretch of bits have the same fields there.
pub proof fn same_field(a: [u8], b: [u8], from: Int, end: Int, at: Int, width: Int) {
  require have_same_bits(a, b, from, end), from <= at, 0 <= width <= 64, at + width <= end
  claim bits_at(a, at, width) == bits_at(b, at, width)

  if width < 64 {
    bit_stream.same_bits_give_same_number(a, at, b, at, width)
    bit_stream.number_is_in_word(a, at, 0, width)
    bit_stream.number_is_in_word(b, at, 0, width)
  } else {
    bit_stream.word_at_matches(a, at)
    bit_stream.matching_word_is_unique(word_at(a, at), b, at)
  }
}

// The word at any position comes from the two words that it lies across.
proof fn word_joins(bytes: [u8], at: Int, offset: Int) {
  require 0 < offset < 64
  claim word_at(bytes, at + offset)
    == (word_at(bytes, at) >> offset) | (word_at(bytes, at + 64) <<% (64 - offset))

  bit_stream.shift_advances_word(bytes, at, offset)
  bit_stream.shift_advances_word(bytes, at + offset, 64 - offset)
  halves_join(word_at(bytes, at + offset), word_at(bytes, at), word_at(bytes, at + 64), offset)
}

proof fn halves_join(word: u64, low: u64, high: u64, offset: Int) {
  require 0 < offset < 64
  require low >> offset == word & low_mask(64 - offset)
  require word >> (64 - offset) == high & low_mask(offset)
  claim word == (low >> offset) | (high <<% (64 - offset))
}

// What `peek` and `peek_57` start from.
proof fn load_has_bits(bytes: [u8], at: Int) {
  require 0 <= at, at / 8 + 8 <= bytes.size
  claim bytes.load_le64(at / 8) >> (at % 8) == word_at(bytes, at) & low_mask(64 - at % 8)

  bit_stream.load_matches(bytes, at / 8)
  bit_stream.shift_advances_word(bytes, 8 * (at / 8), at % 8)
}

proof fn ninth_byte_has_rest(bytes: [u8], at: Int) {
  require 0 <= at, at / 8 + 9 <= bytes.size
  claim word_at(bytes, at)
    == (bytes.load_le64(at / 8) >> (at % 8)) | ((u64(bytes[at / 8 + 8]) << 1) <<% (63 - at % 8))

  bit_stream.load_matches(bytes, at / 8)
  bit_stream.byte_is_number(bytes, at / 8 + 8)
  if at % 8 > 0 { word_joins(bytes, 8 * (at / 8), at % 8) }
  low_byte_is_enough(word_at(bytes, 8 * (at / 8) + 64), bytes[at / 8 + 8], at % 8)
}

proof fn low_byte_is_enough(word: u64, byte: u8, offset: Int) {
  require 0 <= offset < 8, word & 255 == byte
  claim (u64(byte) << 1) <<% (63 - offset)
    == if offset == 0 { 0 } else { word <<% (64 - offset) } by bits
}

pub proof fn mask_narrows(word: u64, wide: Int, narrow: Int) {
  require 0 <= narrow <= wide <= 64
  claim (word & low_mask(wide)) & low_mask(narrow) == word & low_mask(narrow) by bits
}

// A word that's stored at a byte is the one that's read from it.
proof fn stored_word_is_read(bytes: [u8], index: Int, word: u64) {
  require has_le64(bytes, index, word)
  claim word_at(bytes, 8 * index) == word

  bit_stream.matching_word_is_unique(word, bytes, 8 * index)
}

// A write keeps the bits before `end` if it keeps the bytes before it, and the start of its own.
proof fn earlier_bits_stay(a: [u8], b: [u8], end: Int) {
  require 0 <= end, end / 8 < a.size == b.size, every i in 0..end / 8 { a[i] == b[i] }
  require u64(b[end / 8]) & low_mask(end % 8) == a[end / 8]
  claim have_same_bits(a, b, 0, end)

  prove every at in 0..end { bit_at(a, at) == bit_at(b, at) } by {
    if at / 8 == end / 8 { low_bit_stays(a[end / 8], b[end / 8], end % 8, at % 8) }
  }
}

proof fn low_bit_stays(a: u8, b: u8, offset: Int, k: Int) {
  require 0 <= k < offset < 8, u64(b) & low_mask(offset) == a
  claim Int(a >> k) % 2 == Int(b >> k) % 2 by bits
}

// The word that `put_short` stores.
proof fn short_word(tail: u8, offset: Int, field: Field, word: u64) {
  require 0 <= offset < 8, tail >> offset == 0, field.width <= max_short_width, field.is_clean()
  require word == u64(tail) | (field.bits <<% offset)
  claim u64(u8.wrap(word)) & low_mask(offset) == tail by bits
  claim word >> offset == field.bits by bits
  claim word >> (offset + field.width) == 0 by bits
}

// The byte that a write ends in, if it's in the word that's stored at `index`.
proof fn last_byte_is_clean(bytes: [u8], index: Int, word: u64, used: Int) {
  require has_le64(bytes, index, word), 0 <= used < 64, word >> used == 0
  claim bytes[index + used / 8] == u8.wrap(word >> (used & 56))
  claim u8.wrap(word >> (used & 56)) >> (used % 8) == 0 by bits
}

proof fn field_in_word(bytes: [u8], at: Int, offset: Int, width: Int) {
  require 0 <= offset < 64, 0 <= width, offset + width <= 64
  claim bits_at(bytes, at + offset, width) == (word_at(bytes, at) >> offset) & low_mask(width)

  bit_stream.shift_advances_word(bytes, at, offset)
  mask_narrows(word_at(bytes, at + offset), 64 - offset, width)
}

// The two words that `put_pair` stores.
proof fn pair_words(start: u64, body_at: Int, body: Field, low: u64, high: u64) {
  require 0 < body_at < 64, start >> body_at == 0, body.is_clean()
  require low == start | (body.bits <<% body_at), high == body.bits >> (64 - body_at)
  claim low & low_mask(body_at) == start by bits
  claim (low >> body_at) | (high <<% (64 - body_at)) == body.bits
  claim if body_at + body.width < 64 { low >> (body_at + body.width) == 0 }
  claim if body_at + body.width >= 64 { high >> (body_at + body.width - 64) == 0 }
}

proof fn start_stays(word: u64, start: u64, offset: Int, width: Int) {
  require 0 <= offset < 8, 0 <= width <= max_short_width, word & low_mask(offset + width) == start
  claim u64(u8.wrap(word)) & low_mask(offset) == u64(u8.wrap(start)) & low_mask(offset) by bits
  claim (word >> offset) & low_mask(width) == start >> offset by bits
}

proof fn pair_is_stored(
  before: [u8],
  bytes: [u8],
  end: Int,
  head: Field,
  body: Field,
  low: u64,
  high: u64,
) {
  spec body_at = end % 8 + head.width
  spec after = body_at + body.width

  require 0 <= end, end / 8 + 16 <= before.size == bytes.size, 1 <= head.width <= max_short_width
  require every i in 0..end / 8 { before[i] == bytes[i] }
  require before[end / 8] >> (end % 8) == 0, head.is_clean(), body.is_clean()
  require low == u64(before[end / 8]) | (head.bits <<% (end % 8)) | (body.bits <<% body_at)
  require high == body.bits >> (64 - body_at)
  require has_le64(bytes, end / 8, low), has_le64(bytes, end / 8 + 8, high)

  claim have_same_bits(before, bytes, 0, end)
  claim head.is_at(bytes, end) and body.is_at(bytes, end + head.width)
  claim bytes[end / 8 + after / 8] == u8.wrap((if after < 64 { low } else { high }) >> (after & 56))
  claim bytes[end / 8 + after / 8] >> (after % 8) == 0

  start = u64(before[end / 8]) | (head.bits <<% (end % 8))
  short_word(before[end / 8], end % 8, head, start)
  pair_words(start, body_at, body, low, high)
  start_stays(low, start, end % 8, head.width)
  earlier_bits_stay(before, bytes, end)
  stored_word_is_read(bytes, end / 8, low)
  stored_word_is_read(bytes, end / 8 + 8, high)
  field_in_word(bytes, 8 * (end / 8), end % 8, head.width)
  word_joins(bytes, 8 * (end / 8), body_at)
  if after < 64 {
    last_byte_is_clean(bytes, end / 8, low, after)
  } else {
    last_byte_is_clean(bytes, end / 8 + 8, high, after - 64)
  }
}

pub proof fn same_bytes_have_same_bits(a: [u8], b: [u8], from: Int, end: Int) {
  require 0 <= from, every i in from / 8..(end + 7) / 8 { byte_or_zero(a, i) == byte_or_zero(b, i) }
  claim have_same_bits(a, b, from, end)
}

// The bits from a position to the end of its byte are zero if all 64 from there are.
pub proof fn zeros_fill_byte(bytes: [u8], at: Int) {
  require 0 <= at, at / 8 + 8 <= bytes.size, bits_at(bytes, at, 64) == 0
  claim bytes[at / 8] >> (at % 8) == 0

  load_has_bits(bytes, at)
}

// If the low `known` bits of a word are the stream's, so is any field among them.
pub proof fn field_in_peek(bytes: [u8], at: Int, word: u64, known: Int, offset: Int, width: Int) {
  require 0 <= offset < 64, 0 <= width, offset + width <= known <= 64
  require word & low_mask(known) == bits_at(bytes, at, known)
  claim bits_at(bytes, at + offset, width) == (word >> offset) & low_mask(width)

  field_in_word(bytes, at, offset, width)
  mask_narrows(word, known, offset + width)
  mask_narrows(word_at(bytes, at), known, offset + width)
  mask_moves(word, offset, width)
  mask_moves(word_at(bytes, at), offset, width)
}

proof fn mask_moves(word: u64, offset: Int, width: Int) {
  require 0 <= offset < 64, 0 <= width, offset + width <= 64
  claim (word & low_mask(offset + width)) >> offset == (word >> offset) & low_mask(width)
}

pub proof fn both_are_there(first: Field, next: Field, bytes: [u8], at: Int) {
  require first.width + next.width < 64, first.is_clean(), next.is_clean()
  require first.then(next).is_at(bytes, at)
  claim first.is_at(bytes, at) and next.is_at(bytes, at + first.width)

  field_splits(bytes, at, first.width, next.width)
  joined_bits_split(first, next)
}

proof fn joined_bits_split(first: Field, next: Field) {
  require first.width + next.width < 64, first.is_clean(), next.is_clean()
  claim first.then(next).bits & low_mask(first.width) == first.bits by bits
  claim first.then(next).bits >> first.width == next.bits
}

pub proof fn only_zeros_follow(bytes: [u8], end: Int) {
  require 0 <= end, bytes.size == (end + 7) / 8, byte_or_zero(bytes, end / 8) >> (end % 8) == 0
  claim bits_at(bytes, end, 64) == 0

  bit_stream.matching_word_is_unique(0, bytes, end)
}
