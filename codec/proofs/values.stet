// Lemmas about the codes for values.

part of values

// A code is what it is, whatever comes after it.
pub proof fn same_code(
  latest: Latest,
  slots: [u64],
  a: [u8],
  b: [u8],
  from: Int,
  end: Int,
  at: Int,
) {
  require slots.size == slot_count, have_same_bits(a, b, from, end), from <= at
  require latest.read_at(slots, a, at) is some(read) and read.end <= end
  claim latest.read_at(slots, b, at) == latest.read_at(slots, a, at)

  prove every start in at..end {
    every width in 0..65 {
      if start + width <= end { bits_at(b, start, width) == bits_at(a, start, width) }
    }
  } by {
    stream.same_field(a, b, from, end, start, width)
  }
}

// Where `Latest.read` finds each part of a code's head in the word that it's given.
proof fn word_has_head(bytes: [u8], at: Int, word: u64) {
  require word & low_mask(22) == bits_at(bytes, at, 22)
  claim bits_at(bytes, at, 1) == word & 1
  claim bits_at(bytes, at + 1, 1) == (word >> 1) & 1
  claim bits_at(bytes, at + 2, 1) == (word >> 2) & 1
  claim bits_at(bytes, at + 3, 7) == (word >> 3) & 127
  claim bits_at(bytes, at + 3, 6) == (word >> 3) & 63
  claim bits_at(bytes, at + 9, 6) == (word >> 9) & 63
  claim bits_at(bytes, at + 10, 6) == (word >> 10) & 63
  claim bits_at(bytes, at + 16, 6) == (word >> 16) & 63

  stream.field_in_peek(bytes, at, word, 22, 1, 1)
  stream.field_in_peek(bytes, at, word, 22, 2, 1)
  stream.field_in_peek(bytes, at, word, 22, 3, 7)
  stream.field_in_peek(bytes, at, word, 22, 9, 6)
  stream.field_in_peek(bytes, at, word, 22, 10, 6)
  stream.field_in_peek(bytes, at, word, 22, 16, 6)
}

// The same, for a head that's no wider than it has to be.
proof fn head_is_read(head: Field, bytes: [u8], at: Int) {
  require 3 <= head.width, head.is_clean(), head.is_at(bytes, at)
  claim bits_at(bytes, at, 1) == head.bits & 1
  claim bits_at(bytes, at + 1, 1) == (head.bits >> 1) & 1
  claim bits_at(bytes, at + 2, 1) == (head.bits >> 2) & 1
  claim if head.width >= 10 { bits_at(bytes, at + 3, 7) == (head.bits >> 3) & 127 }
  claim if head.width == 15 {
    bits_at(bytes, at + 3, 6) == (head.bits >> 3) & 63
      and bits_at(bytes, at + 9, 6) == (head.bits >> 9) & 63
  }

  claim if head.width == 22 {
    bits_at(bytes, at + 10, 6) == (head.bits >> 10) & 63
      and bits_at(bytes, at + 16, 6) == (head.bits >> 16) & 63
  }

  stream.field_in_peek(bytes, at, head.bits, head.width, 0, 1)
  stream.field_in_peek(bytes, at, head.bits, head.width, 1, 1)
  stream.field_in_peek(bytes, at, head.bits, head.width, 2, 1)
  if head.width >= 10 { stream.field_in_peek(bytes, at, head.bits, head.width, 3, 7) }
  if head.width == 15 { stream.field_in_peek(bytes, at, head.bits, 15, 9, 6) }

  if head.width == 22 { word_has_head(bytes, at, head.bits) }
}

pub proof fn previous_code_reads_back(
  latest: Latest,
  slots: [u64],
  value: u64,
  bytes: [u8],
  at: Int,
) {
  spec code = latest.code_against_previous(value)

  require slots.size == slot_count, value != latest.value, code.is_at(bytes, at)

  claim latest.read_at(slots, bytes, at)
    == Read { latest: latest.after(value, code.span), end: at + code.size() }

  previous_head_is_right(latest, value)
  head_leads_to_body(latest, slots, code.head, code.span, bytes, at)
}

// A code that names a slot gives the value back if the slot holds the reference that it was made
// from.
pub proof fn older_code_reads_back(
  latest: Latest,
  slots: [u64],
  value: u64,
  slot: Slot,
  bytes: [u8],
  at: Int,
) {
  spec code = latest.code_against_older(value, slot, slots[slot])

  require slots.size == slot_count, code.is_at(bytes, at)

  claim latest.read_at(slots, bytes, at)
    == Read { latest: latest.after(value, code.span), end: at + code.size() }

  if value == slots[slot] {
    match_reads_back(latest, slots, slot, bytes, at)
  } else {
    older_head_is_right(latest, value, slot, slots[slot])
    head_leads_to_body(latest, slots, code.head, code.span, bytes, at)
  }
}

pub proof fn match_reads_back(latest: Latest, slots: [u64], slot: Slot, bytes: [u8], at: Int) {
  require slots.size == slot_count, match_code(slot).is_at(bytes, at)
  claim latest.read_at(slots, bytes, at)
    == Read { latest: latest.after(slots[slot], latest.span), end: at + match_size }

  head_is_read(match_code(slot), bytes, at)
}

// The head of a code that gives a new span has that span.
proof fn new_span_is_named(difference: u64, slot: Slot) {
  spec near = code_in_new_span(difference, Field { bits: has_changed, width: tag_size })
  spec far = code_in_new_span(difference, match_code(slot))

  require difference != 0

  claim near.head.bits & 7 == 0b101 and near.head.width == 15 by bits
  claim (near.head.bits >> 3) & 63 == near.span.shift by bits
  claim ((near.head.bits >> 9) & 63) + 1 == near.span.width by bits
  claim far.head.bits & 7 == 0b111
    and (far.head.bits >> 3) & 127 == slot
    and far.head.width == 22 by bits
  claim (far.head.bits >> 10) & 63 == far.span.shift by bits
  claim ((far.head.bits >> 16) & 63) + 1 == far.span.width by bits
}

// What a reader does after each of the three heads that have a body.
proof fn head_leads_to_body(
  latest: Latest,
  slots: [u64],
  head: Field,
  span: Span,
  bytes: [u8],
  at: Int,
) {
  spec reference = if head.width == 22 { slots[Int((head.bits >> 3) & 127)] } else { latest.value }

  require slots.size == slot_count,
    head.is_clean(),
    head.is_at(bytes, at),
    is_head_for(head, span, latest)

  claim latest.read_at(slots, bytes, at) == latest.body_at(bytes, at + head.width, reference, span)

  head_is_read(head, bytes, at)
}

spec fn is_head_for(head: Field, span: Span, latest: Latest) -> Bool {
  opaque
  match head.width {
    3 => head.bits == 0b001 and span == latest.span
    15 => head.bits & 7 == 0b101
      and (head.bits >> 3) & 63 == span.shift
      and ((head.bits >> 9) & 63) + 1 == span.width
    22 => head.bits & 7 == 0b111
      and (head.bits >> 10) & 63 == span.shift
      and ((head.bits >> 16) & 63) + 1 == span.width
    else => false
  }
}

proof fn previous_head_is_right(latest: Latest, value: u64) {
  spec code = latest.code_against_previous(value)

  require value != latest.value

  claim is_head_for(code.head, code.span, latest) and code.head.width != 22
  claim code.body.width == code.span.width

  unfold is_head_for(code.head, code.span, latest)
  new_span_is_named(value ^ latest.value, 0)
}

proof fn older_head_is_right(latest: Latest, value: u64, slot: Slot, reference: u64) {
  spec code = latest.code_against_older(value, slot, reference)

  require value != reference

  claim is_head_for(code.head, code.span, latest) and code.head.width == 22
  claim (code.head.bits >> 3) & 127 == slot and code.body.width == code.span.width

  new_span_is_named(value ^ reference, slot)
}

pub proof fn repeat_reads_back(latest: Latest, slots: [u64], bytes: [u8], at: Int) {
  require slots.size == slot_count, repeat_code.is_at(bytes, at)
  claim latest.read_at(slots, bytes, at) == Read { latest, end: at + 1 }
}

// No code that the format allows for a changed value is shorter than the one that's made for it,
// against the same reference.
pub proof fn sizes_are_least(latest: Latest, slots: [u64], bytes: [u8], at: Int, read: Read) {
  spec value = read.latest.value

  require slots.size == slot_count, latest.read_at(slots, bytes, at) == read, value != latest.value

  claim read.end - at >= match slot_at(bytes, at) {
    some(slot) => size_against_older(value, slots[slot])
    none => latest.size_against_previous(value)
  }

  unfold latest.read_at(slots, bytes, at)
  span = read.latest.span
  reference = if slot_at(bytes, at) is some(slot) { slots[slot] } else { latest.value }
  if value != reference {
    body = bits_at(bytes, read.end - span.width, span.width)
    prove value ^ reference == body <<% span.shift
    body_is_in_span(body, span)
  }
}

proof fn body_is_in_span(body: u64, span: Span) {
  require body <= low_mask(span.width)
  claim span.covers(body <<% span.shift) by bits
}
