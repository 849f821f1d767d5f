// Fields of up to 64 bits, packed into bytes with the lowest bit first.

part proofs/stream

import cursor/low_bits as bit_stream { bit_at, low_mask, word_at }

// The number in `width` bits at a position. Any that are past the end of the bytes count as zeros.
pub spec fn bits_at(bytes: [u8], at: Int, width: Int) -> u64 {
  opaque

  claim result <= low_mask(width)

  word_at(bytes, at) & low_mask(width)
}

pub spec fn have_same_bits(a: [u8], b: [u8], from: Int, end: Int) -> Bool {
  every at in from..end { bit_at(a, at) == bit_at(b, at) }
}

pub type Width = Int where 0 <= it <= 64

// The low `width` bits of a word, whose other bits have to be zero.
pub data Field { bits: u64, width: Width }

pub spec fn Field.is_clean(self) -> Bool { @bits & low_mask(@width) == @bits }

pub spec fn Field.is_at(self, bytes: [u8], at: Int) -> Bool { bits_at(bytes, at, @width) == @bits }

// Joins two fields into one.
pub inline fn Field.then(self, next: Field) -> Field {
  require @width + next.width < 64
  claim if @is_clean() and next.is_clean() { result.is_clean() }

  Field { bits: @bits | (next.bits <<% @width), width: @width + next.width }
}

// A field of up to this many bits fits in one word, wherever in a byte it starts.
const max_short_width = 56

// The place where the next field goes. The bits from `end` on have to be zero.
pub type Writer {
  pub readonly end: Size,
  // The byte that `end` is in. With this copy, writing never waits to load the bytes from memory.
  tail: u8,
}

// Whether the next field can be written to these bytes.
pub spec fn Writer.is_ready(self, bytes: [u8]) -> Bool {
  bytes.get(@end / 8) == @tail and @tail >> (@end % 8) == 0
}

pub inline fn Writer.at(bytes: [u8], end: Size) -> Writer {
  require end / 8 < bytes.size

  Writer { end, tail: bytes[end / 8] }
}

pub inline fn Writer.put_short(edit self, edit bytes: [u8], field: Field) {
  require @end / 8 + 8 <= bytes.size, field.width <= max_short_width
  proved require @is_ready(bytes), field.is_clean()
  claim @is_ready(bytes) and @end == old @end + field.width
  claim have_same_bits(old bytes, bytes, 0, old @end)
  claim field.is_at(bytes, old @end)

  offset = @end % 8
  word = u64(@tail) | (field.bits <<% offset)
  bytes.store_le64(@end / 8, word)
  proof {
    earlier_bits_stay(old bytes, bytes, @end)
    stored_word_is_read(bytes, @end / 8, word)
    field_in_word(bytes, 8 * (@end / 8), offset, field.width)
    last_byte_is_clean(bytes, @end / 8, word, offset + field.width)
  }

  @tail = u8.wrap(word >> ((offset + field.width) & 56))
  @end += field.width
}

// Writes a short field, and then one of any width.
pub inline fn Writer.put_pair(edit self, edit bytes: [u8], head: Field, body: Field) {
  require @end / 8 + 16 <= bytes.size, 1 <= head.width <= max_short_width
  proved require @is_ready(bytes), head.is_clean(), body.is_clean()
  claim @is_ready(bytes) and @end == old @end + head.width + body.width
  claim have_same_bits(old bytes, bytes, 0, old @end)
  claim head.is_at(bytes, old @end) and body.is_at(bytes, old @end + head.width)

  offset = @end % 8
  body_at = offset + head.width
  low = u64(@tail) | (head.bits <<% offset) | (body.bits <<% body_at)
  high = body.bits >> (64 - body_at)
  bytes.store_le64(@end / 8, low)
  bytes.store_le64(@end / 8 + 8, high)

  after = body_at + body.width
  proof pair_is_stored(old bytes, bytes, @end, head, body, low, high)

  @tail = u8.wrap((if after < 64 { low } else { high }) >> (after & 56))
  @end += head.width + body.width
}

// Returns the 64 bits that start at a bit position.
pub inline fn peek(bytes: [u8], at: Size) -> u64 {
  require at / 8 + 9 <= bytes.size
  claim result == bits_at(bytes, at, 64)

  proof ninth_byte_has_rest(bytes, at)
  offset = at % 8
  (bytes.load_le64(at / 8) >> offset) | ((u64(bytes[at / 8 + 8]) << 1) <<% (63 - offset))
}

// Like `peek`, but quicker, and only the low 57 bits are sure to be right.
pub inline fn peek_57(bytes: [u8], at: Size) -> u64 {
  require at / 8 + 8 <= bytes.size
  claim result & low_mask(57) == bits_at(bytes, at, 57)

  proof load_has_bits(bytes, at)
  proof mask_narrows(word_at(bytes, at), 64 - at % 8, 57)
  bytes.load_le64(at / 8) >> (at % 8)
}

// Returns the field of a given width at a bit position.
pub inline fn read(bytes: [u8], at: Size, width: Width) -> u64 {
  require at / 8 + 9 <= bytes.size
  claim result == bits_at(bytes, at, width)

  if width <= 57 {
    proof field_splits(bytes, at, width, 57 - width)
    peek_57(bytes, at) & ((u64(1) << width) - 1)
  } else {
    low_bits(peek(bytes, at), width)
  }
}

pub inline fn low_bits(word: u64, width: Width) -> u64 {
  claim result == word & low_mask(width)

  if width == 0 { 0 } else { word & (u64.max_value() >> (64 - width)) }
}
