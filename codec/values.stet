// Stores each value as its XOR with a reference, which is one of the last 128 values that differed
// from the one before them. Of the XOR, only a span of bits that covers all its ones is written. A
// code has one of five forms, shown in the order that the bits are written:
//
//   0                                the same as the previous value
//   1 0 0  bits                      XOR with the previous value, in the span that was last written
//   1 0 1  shift  width  bits        XOR with the previous value, in a new span
//   1 1 0  slot                      the same as the value in that slot
//   1 1 1  slot  shift  width  bits  XOR with the value in that slot, in a new span
//
// A slot takes 7 bits, a shift 6, and a width 6, since it's written less one. Slots are filled in
// rotation, from slot 1. At the start they all hold 0, and the span is the whole word. A value
// that equals the previous one changes neither the slots nor the span, whichever form it has.

import ./stream { Width, low_bits }

pub const slot_count = 128
pub const repeat_size = 1

const tag_size = 3
const slot_size = 7
const span_size = 12

// The bits of a tag.
const has_changed = 1
const has_slot = 2
const has_span = 4

pub type Slot = u8 where it < slot_count

// The bits from `shift` up to, but not including, `shift + width`.
pub data Span { shift: Int, width: Int } where 0 <= shift < 64 and 1 <= width <= 64 - shift

// What the writer and the reader both know about the values so far.
pub type History {
  pub readonly slots: [u64; slot_count] = [0; slot_count],
  pub readonly newest: Slot = 0,
  pub readonly span: Span = Span { shift: 0, width: 64 },
}

// A value that's ready to be written. `span` is the one that's in force after it.
pub data Code { head: u64, head_size: Width, body: u64, body_size: Width, span: Span }

// A value that was read, the span that's in force after it, and the position after its code.
pub data Decoded { value: u64, span: Span, end: Int }

pub fn History.new() -> History { History {} }

pub inline fn History.previous(self) -> u64 { @slots[@newest] }

// Records a value. A repeat takes no slot, so that a long flat stretch doesn't push out the rest.
pub inline fn History.advance(edit self, value: u64, span: Span) {
  if value == @previous() { return }
  @newest = (@newest + 1) % slot_count
  @slots[@newest] = value
  @span = span
}

// The two sizes below are what `code_for` would come to, worked out without building the code.
// Which form wins is hard to predict, so they, and the code for a changed value, avoid branches.
pub inline fn History.size_against_previous(self, value: u64) -> Int {
  claim result == @code_for(value, @newest).size()

  difference = value ^ @previous()
  if difference == 0 { return repeat_size }
  needed = span_of(difference)
  tag_size + if @span.is_worth_keeping(needed) { @span.width } else { span_size + needed.width }
}

pub inline fn History.size_against_older(self, value: u64, slot: Slot) -> Int {
  claim if slot != @newest { result == @code_for(value, slot).size() }
  claim if slot == @newest { result >= @code_for(value, slot).size() }

  // With no ones, the width comes out as -64, which leaves just the tag and the slot.
  difference = value ^ @slots[slot]
  width = difference.bit_width() - difference.trailing_zeros()
  tag_size + slot_size + max(span_size + width, 0)
}

// Returns the shortest code for a value against the reference in a slot.
pub inline fn History.code_for(self, value: u64, slot: Slot) -> Code {
  // The span loses none of the bits that differ.
  claim @slots[slot] ^ (result.body <<% result.span.shift) == value
  claim result.body.bit_width() <= result.body_size

  difference = value ^ @slots[slot]
  is_older = slot != @newest
  if difference == 0 {
    head = if is_older { has_changed | has_slot | (u64(slot) << tag_size) } else { 0 }
    head_size = if is_older { tag_size + slot_size } else { repeat_size }
    return Code { head, head_size, body: 0, body_size: 0, span: @span }
  }

  needed = span_of(difference)
  is_new = is_older | (not @span.is_worth_keeping(needed))
  shift = if is_new { needed.shift } else { @span.shift }
  width = if is_new { needed.width } else { @span.width }
  span_fields = u64(shift + 64 * (width - 1)) * u64(Int(is_new))
  fields = if is_older { u64(slot) | (span_fields << slot_size) } else { span_fields }
  Code {
    head: u64(has_changed + has_slot * Int(is_older) + has_span * Int(is_new))
      | (fields << tag_size),
    head_size: tag_size + slot_size * Int(is_older) + span_size * Int(is_new),
    body: difference >> shift,
    body_size: width,
    span: Span { shift, width },
  }
}

pub inline fn Code.size(self) -> Int { @head_size + @body_size }

// Writes a code at a bit position, and returns the position after it.
pub inline fn write(edit bytes: [u8], at: Size, code: Code) -> Int {
  require (at + code.head_size) / 8 + 16 <= bytes.size

  body_at = stream.put(edit bytes, at, code.head, code.head_size)
  stream.put(edit bytes, body_at, code.body, code.body_size)
}

// Reads the code at a bit position. Returns none if its span doesn't fit in a word.
pub inline fn History.read(self, bytes: [u8], at: Size) -> Decoded? {
  require at / 8 + 12 <= bytes.size

  head = stream.peek_57(bytes, at)
  if head & has_changed == 0 {
    return Decoded { value: @previous(), span: @span, end: at + repeat_size }
  }

  var reference = @previous(), span = @span, head_size = tag_size
  if head & has_slot != 0 {
    reference = @slots[Int(low_bits(head >> tag_size, slot_size))]
    head_size += slot_size
    if head & has_span == 0 {
      return Decoded { value: reference, span, end: at + head_size }
    }
  }

  if head & has_span != 0 {
    fields = Int(low_bits(head >> head_size, span_size))
    (shift, width) = (fields % 64, fields / 64 + 1)
    if shift + width > 64 { return none }
    span = Span { shift, width }
    head_size += span_size
  }

  body = low_bits(stream.peek(bytes, at + head_size), span.width)
  Decoded { value: reference ^ (body <<% span.shift), span, end: at + head_size + span.width }
}

// Returns the narrowest span that covers all the ones of a difference.
inline fn span_of(difference: u64) -> Span {
  require difference != 0

  shift = difference.trailing_zeros()
  Span { shift, width: difference.bit_width() - shift }
}

// Whether this span covers the one that's needed, and wastes no more bits than a new one would
// take.
inline fn Span.is_worth_keeping(self, needed: Span) -> Bool {
  covers = (@shift <= needed.shift) & (needed.shift + needed.width <= @shift + @width)
  covers & (@width <= needed.width + span_size)
}
