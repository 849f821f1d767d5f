// Fields of up to 64 bits, packed into bytes with the lowest bit first.

pub type Width = Int where 0 <= it <= 64

// The low `width` bits of a word, whose other bits have to be zero.
pub data Field { bits: u64, width: Width }

// Joins two fields into one.
pub inline fn Field.then(self, next: Field) -> Field {
  require @width + next.width < 64

  Field { bits: @bits | (next.bits <<% @width), width: @width + next.width }
}

// A field of up to this many bits fits in one word, wherever in a byte it starts.
const max_short_width = 56

// The place where the next field goes. The bits from `end` on have to be zero.
pub type Writer {
  pub readonly end: Size,
  // The byte that `end` is in. With this copy, writing never waits to load the bytes from memory.
  tail: u8,
}

pub inline fn Writer.at(bytes: [u8], end: Size) -> Writer {
  require end / 8 < bytes.size

  Writer { end, tail: bytes[end / 8] }
}

pub inline fn Writer.put_short(edit self, edit bytes: [u8], field: Field) {
  require @end / 8 + 8 <= bytes.size, field.width <= max_short_width

  offset = @end % 8
  word = u64(@tail) | (field.bits <<% offset)
  bytes.store_le64(@end / 8, word)
  @tail = u8.wrap(word >> ((offset + field.width) & 56))
  @end += field.width
}

// Writes a short field, and then one of any width.
pub inline fn Writer.put_pair(edit self, edit bytes: [u8], head: Field, body: Field) {
  require @end / 8 + 16 <= bytes.size, 1 <= head.width <= max_short_width

  offset = @end % 8
  body_at = offset + head.width
  low = u64(@tail) | (head.bits <<% offset) | (body.bits <<% body_at)
  high = body.bits >> (64 - body_at)
  bytes.store_le64(@end / 8, low)
  bytes.store_le64(@end / 8 + 8, high)

  after = body_at + body.width
  @tail = u8.wrap((if after < 64 { low } else { high }) >> (after & 56))
  @end += head.width + body.width
}

// Returns the 64 bits that start at a bit position.
pub inline fn peek(bytes: [u8], at: Size) -> u64 {
  require at / 8 + 9 <= bytes.size

  offset = at % 8
  (bytes.load_le64(at / 8) >> offset) | ((u64(bytes[at / 8 + 8]) << 1) <<% (63 - offset))
}

// Like `peek`, but quicker, and only the low 57 bits are sure to be right.
pub inline fn peek_57(bytes: [u8], at: Size) -> u64 {
  require at / 8 + 8 <= bytes.size

  bytes.load_le64(at / 8) >> (at % 8)
}

// Returns the field of a given width at a bit position.
pub inline fn read(bytes: [u8], at: Size, width: Width) -> u64 {
  require at / 8 + 9 <= bytes.size

  if width <= 57 {
    peek_57(bytes, at) & ((u64(1) << width) - 1)
  } else {
    low_bits(peek(bytes, at), width)
  }
}

pub inline fn low_bits(word: u64, width: Width) -> u64 {
  if width == 0 { 0 } else { word & (u64.max_value() >> (64 - width)) }
}
