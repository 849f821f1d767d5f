// Lemmas about reading repeats in groups.

part of decoder

// Wherever the table gives a change, the plain reader finds that change and a repeated value.
proof fn repeat_is_read(bytes: [u8], count: Int, word: u64) {
  spec before = state_after(bytes, count)
  spec change = repeat_changes[Int(word & 127)]
  spec times = before.ticks.after(change)

  require 1 <= count, before.is_valid, word & 127 == bits_at(bytes, before.at, 7)
  require change != not_a_repeat, before.ticks.last <= times.last

  claim state_after(bytes, count + 1)
    == State { ..before, at: before.at + if word & 1 == 1 { 2 } else { 7 }, ticks: times }

  table_is_right(word & 127)
  ticks.short_code_is_read(bytes, before.at, word)
  stream.field_in_peek(bytes, before.at, word, 7, 1, 1)
  stream.field_in_peek(bytes, before.at, word, 7, 6, 1)
  values.repeat_reads_back(
    before.latest,
    before.slots,
    bytes,
    before.at + ticks.size_at(bytes, before.at),
  )
  format.one_more(bytes, count)
}

proof fn table_is_right(code: u64) {
  spec change = repeat_changes[Int(code)]

  require code < 128, change != not_a_repeat

  claim if code & 1 == 1 {
    (code >> 1) & 1 == 0 and change == 0
  } else {
    code & 2 == 2 and (code >> 6) & 1 == 0 and change == ticks.signed((code >> 2) & 15)
  }
}

// A group's word has the next 7 bits, however many of the first 49 have been shifted out.
proof fn group_has_code(bytes: [u8], at: Int, peeked: u64, used: Int) {
  spec word = (peeked | (1 << 63)) >> used

  require 0 <= used <= 49, peeked & low_mask(57) == bits_at(bytes, at, 57)

  claim word & 127 == bits_at(bytes, at + used, 7)
  claim word >> 2 == (peeked | (1 << 63)) >> (used + 2) by bits
  claim word >> 7 == (peeked | (1 << 63)) >> (used + 7) by bits

  stream.field_in_peek(bytes, at, peeked, 57, used, 7)
}
