// Stores each value as its XOR with a reference, which is one of the last 128 values that differed
// from the one before them. Of the XOR, only a span of bits that covers all its ones is written. A
// code has one of five forms, shown in the order that the bits are written:
//
//   0                                the same as the previous value
//   1 0 0  bits                      XOR with the previous value, in the span that was last written
//   1 0 1  shift  width  bits        XOR with the previous value, in a new span
//   1 1 0  slot                      the same as the value in that slot
//   1 1 1  slot  shift  width  bits  XOR with the value in that slot, in a new span
//
// A slot takes 7 bits, a shift 6, and a width 6, since it's written less one. Slots are filled in
// rotation, from slot 1. At the start they all hold 0, and the span is the whole word. A value
// that equals the previous one changes neither the slots nor the span, whichever form it has.

part proofs/values

import cursor/low_bits as bit_stream { low_mask }
import ./stream { Field, bits_at, have_same_bits, low_bits }

pub const slot_count = 128
const repeat_size = 1

const tag_size = 3
const slot_size = 7
const span_size = 12

// The size of a code that names a slot with the same value, and the least for any other slot.
pub const match_size = tag_size + slot_size
pub const least_mismatch_size = match_size + span_size + 1

// The bits of a tag.
const has_changed = 1
const has_slot = 2
const has_span = 4

pub type Slot = u8 where it < slot_count

// The bits from `shift` up to, but not including, `shift + width`.
pub data Span { shift: u8, width: u8 } where shift < 64 and 1 <= width <= 64 - shift

// Whether every one of a word is inside the span.
pub spec fn Span.covers(self, word: u64) -> Bool {
  @shift <= word.trailing_zeros() and word.bit_width() <= @shift + @width
}

// The previous value, the slot that holds it, and the span that was last written.
pub data Latest { value: u64 = 0, slot: Slot = 0, span: Span = Span { shift: 0, width: 64 } }

pub inline fn Latest.next_slot(self) -> Slot { (@slot + 1) % slot_count }

// How many slots further on in the rotation one is than another.
pub spec fn turns(from: Slot, to: Slot) -> Int {
  if from <= to { Int(to) - Int(from) } else { Int(to) - Int(from) + slot_count }
}

// The value in each slot.
pub type Slots = [u64; slot_count]

// What's known after a value's code, and the position where that ends.
pub spec data Read { latest: Latest, end: Int }

// The format once more, as a plain reader for claims to use. It's none for an impossible code.
pub spec fn Latest.read_at(self, slots: [u64], bytes: [u8], at: Int) -> Read? {
  opaque

  require slots.size == slot_count
  claim if result is some(read) { at < read.end <= at + 86 }
  claim if result is some(read) { read.latest == @after(read.latest.value, read.latest.span) }

  if bits_at(bytes, at, 1) == 0 { return Read { latest: self, end: at + 1 } }
  names_slot = bits_at(bytes, at + 1, 1) == 1
  names_span = bits_at(bytes, at + 2, 1) == 1
  reference = if names_slot { slots[Int(bits_at(bytes, at + 3, 7))] } else { @value }
  rest = if names_slot { at + 10 } else { at + 3 }
  if names_span {
    (shift, width) = (bits_at(bytes, rest, 6), bits_at(bytes, rest + 6, 6) + 1)
    if shift + width > 64 { return none }
    return @body_at(bytes, rest + 12, reference, Span { shift: u8(shift), width: u8(width) })
  }

  if names_slot { return Read { latest: @after(reference, @span), end: rest } }
  @body_at(bytes, rest, reference, @span)
}

// The slot that a code names, if it names one.
pub spec fn slot_at(bytes: [u8], at: Int) -> Slot? {
  if bits_at(bytes, at, 1) == 1 and bits_at(bytes, at + 1, 1) == 1 {
    u8(bits_at(bytes, at + 3, 7))
  } else {
    none
  }
}

spec fn Latest.body_at(self, bytes: [u8], at: Int, reference: u64, span: Span) -> Read {
  value = reference ^ (bits_at(bytes, at, span.width) <<% span.shift)
  Read { latest: @after(value, span), end: at + span.width }
}

pub spec fn Latest.after(self, value: u64, span: Span) -> Latest {
  if value == @value { self } else { Latest { value, slot: (@slot + 1) % 128, span } }
}

// A value that's ready to be written. `span` is the one that's in force after it.
pub data Code { head: Field, body: Field, span: Span }

pub inline fn Code.size(self) -> Int { @head.width + @body.width }

pub spec fn Code.is_at(self, bytes: [u8], at: Int) -> Bool {
  @head.is_at(bytes, at) and @body.is_at(bytes, at + @head.width)
}

pub const repeat_code = Field { bits: 0, width: repeat_size }

// Returns the code for a value that's the same as the one in a slot.
pub inline fn match_code(slot: Slot) -> Field {
  claim result.is_clean()

  Field { bits: has_changed + has_slot + (u64(slot) << tag_size), width: match_size }
}

// Records a value. A repeat takes no slot, so that a long flat stretch doesn't push out the rest.
pub inline fn Latest.advance(edit self, edit slots: Slots, value: u64, span: Span) {
  if value == @value { return }
  self = Latest { value, slot: @next_slot(), span }
  slots[@slot] = value
}

// Returns the shortest code against the previous value, for a value that differs from it.
pub inline fn Latest.code_against_previous(self, value: u64) -> Code {
  require value != @value

  // The span loses none of the bits that differ.
  claim @value ^ (result.body.bits <<% result.span.shift) == value
  claim result.head.is_clean() and result.body.is_clean()

  difference = value ^ @value
  if @span.is_worth_keeping(span_of(difference)) {
    code_in(@span, difference, Field { bits: has_changed, width: tag_size })
  } else {
    code_in_new_span(difference, Field { bits: has_changed, width: tag_size })
  }
}

// Returns the shortest code that names a slot, which holds `reference`.
pub inline fn Latest.code_against_older(self, value: u64, slot: Slot, reference: u64) -> Code {
  claim reference ^ (result.body.bits <<% result.span.shift) == value
  claim result.head.is_clean() and result.body.is_clean()
  claim result.size() == size_against_older(value, reference)

  if value == reference {
    Code { head: match_code(slot), body: Field { bits: 0, width: 0 }, span: @span }
  } else {
    code_in_new_span(value ^ reference, match_code(slot))
  }
}

// The two sizes below are what those codes come to, worked out without building them, and without
// a branch.
pub inline fn Latest.size_against_previous(self, value: u64) -> Int {
  require value != @value
  claim result == @code_against_previous(value).size()

  needed = span_of(value ^ @value)
  kept = tag_size + Int(@span.width)
  fresh = tag_size + span_size + Int(needed.width)
  if @span.is_worth_keeping(needed) { kept } else { fresh }
}

pub inline fn size_against_older(value: u64, reference: u64) -> Int {
  claim if value != reference { result >= least_mismatch_size }

  // With no ones, the width comes out as -64, which leaves just the tag and the slot.
  difference = value ^ reference
  max(match_size + span_size + difference.bit_width() - difference.trailing_zeros(), match_size)
}

inline fn code_in(span: Span, difference: u64, head: Field) -> Code {
  proved require span.covers(difference)
  claim result.body.is_clean() and result.body.bits <<% span.shift == difference by bits

  Code { head, body: Field { bits: difference >> span.shift, width: span.width }, span }
}

// `start` is the code's tag and any slot.
inline fn code_in_new_span(difference: u64, start: Field) -> Code {
  require difference != 0, start.width <= match_size

  span = span_of(difference)
  fields = Field { bits: u64(span.shift) + 64 * (u64(span.width) - 1), width: span_size }
  code_in(span, difference, Field { ..start, bits: start.bits | has_span }.then(fields))
}

// Takes in the code at a bit position, whose first 22 bits are in `head`, and returns the position
// after it. Returns none, and changes nothing, if its span doesn't fit in a word.
pub inline fn Latest.read(edit self, edit slots: Slots, bytes: [u8], at: Size, head: u64) -> Int? {
  require at / 8 + 12 <= bytes.size
  proved require head & low_mask(22) == bits_at(bytes, at, 22), slots[@slot] == @value
  claim match (old self).read_at(old slots, bytes, at) {
    some(read) => result == read.end and self == read.latest
    none => result is none and self == old self
  }

  claim slots == (old slots).with_item_at(@slot, @value)

  proof word_has_head(bytes, at, head)

  if low_bits(head, tag_size) == has_changed {
    return @read_body(edit slots, bytes, at + tag_size, @value, @span)
  }

  // A gauge mixes repeats and matches at random, so no branch tells them apart.
  named = slots[Int(low_bits(head >> tag_size, slot_size))]
  if head & (has_changed + has_span) != has_changed + has_span {
    value = if head & has_changed != 0 { named } else { @value }
    @slot = (@slot + u8(Int(value != @value))) % slot_count
    @value = value
    slots[@slot] = value
    return at + repeat_size + (match_size - repeat_size) * Int(head & has_changed)
  }

  reference = if head & has_slot != 0 { named } else { @value }
  span_at = if head & has_slot != 0 { match_size } else { tag_size }
  fields = Int(low_bits(head >> span_at, span_size))
  (shift, width) = (fields % 64, fields / 64 + 1)
  if shift + width > 64 { return none }
  span = Span { shift: u8(shift), width: u8(width) }
  @read_body(edit slots, bytes, at + span_at + span_size, reference, span)
}

inline fn Latest.read_body(
  edit self,
  edit slots: Slots,
  bytes: [u8],
  at: Size,
  reference: u64,
  span: Span,
) -> Int {
  require at / 8 + 9 <= bytes.size
  proved require slots[@slot] == @value
  claim Read { latest: self, end: result } == (old self).body_at(bytes, at, reference, span)
  claim slots == (old slots).with_item_at(@slot, @value)

  @advance(edit slots, reference ^ (stream.read(bytes, at, span.width) <<% span.shift), span)
  at + span.width
}

// Returns the narrowest span that covers all the ones of a difference.
inline fn span_of(difference: u64) -> Span {
  require difference != 0
  claim result.covers(difference)

  shift = difference.trailing_zeros()
  Span { shift: u8(shift), width: u8(difference.bit_width() - shift) }
}

// Whether this span covers the one that's needed, and wastes no more bits than a new one would
// take.
inline fn Span.is_worth_keeping(self, needed: Span) -> Bool {
  below = Int(needed.shift) - Int(@shift)
  wasted = Int(@width) - Int(needed.width)

  // As a u64, a negative number is too large.
  (u64.wrap(below) <= u64.wrap(wasted)) & (u64.wrap(wasted) <= span_size)
}
