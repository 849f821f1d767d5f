// Lemmas about the codes for times.

part of ticks

// A code is what it is, whatever comes after it.
pub proof fn same_code(a: [u8], b: [u8], from: Int, end: Int, at: Int) {
  require have_same_bits(a, b, from, end), from <= at, at + size_at(a, at) <= end
  claim size_at(b, at) == size_at(a, at) and change_at(b, at) == change_at(a, at)

  groups = zeros_at(a, at)
  if groups <= max_groups {
    prefix_has_zeros(a, at, groups)
    prefix_has_zeros(b, at, groups)
    stream.same_field(a, b, from, end, at, groups + 1)
    stream.same_field(a, b, from, end, at + groups + 1, 4 * groups)
  } else {
    stream.same_field(a, b, from, end, at, long_prefix)
    stream.same_field(a, b, from, end, at + long_prefix, 64)
  }
}

proof fn prefix_has_zeros(bytes: [u8], at: Int, groups: Int) {
  require 0 <= groups <= max_groups
  claim (zeros_at(bytes, at) == groups) == (bits_at(bytes, at, groups + 1) == u64(1) << groups)
}

pub proof fn small_code_reads_back(change: u64, bytes: [u8], at: Int) {
  require change <= max_small_change, code_for(change).is_at(bytes, at)
  claim has_code_at(bytes, at, change)

  groups = groups_in(change)
  stream.field_splits(bytes, at, groups + 1, 4 * groups)
  prefix_has_zeros(bytes, at, groups)
  prove code_for(change).bits & low_mask(groups + 1) == u64(1) << groups by bits
}

// Where `read` finds each part of a code in the word that it has peeked at.
proof fn word_has_code(bytes: [u8], at: Int, word: u64) {
  spec groups = word.trailing_zeros()

  require word & low_mask(57) == bits_at(bytes, at, 57)

  claim zeros_at(bytes, at) == min(groups, long_prefix)
  claim if groups <= max_groups {
    change_at(bytes, at) == (word >> (groups + 1)) & low_mask(4 * groups)
  }

  claim (word >> 1) & low_mask(32) == bits_at(bytes, at + 1, 32)
  claim (word >> 6) & low_mask(32) == bits_at(bytes, at + 6, 32)

  stream.field_in_peek(bytes, at, word, 57, 0, long_prefix)
  stream.field_in_peek(bytes, at, word, 57, 1, 32)
  stream.field_in_peek(bytes, at, word, 57, 6, 32)
  prove min((word & 511).trailing_zeros(), 9) == min(groups, 9) by bits
  if groups <= max_groups {
    stream.field_in_peek(bytes, at, word, 57, groups + 1, 4 * groups)
  }
}

// The two shortest codes, from the first 7 bits at their position.
pub proof fn short_code_is_read(bytes: [u8], at: Int, word: u64) {
  require word & 127 == bits_at(bytes, at, 7)
  claim if word & 1 == 1 { size_at(bytes, at) == 1 and change_at(bytes, at) == 0 }
  claim if word & 3 == 2 {
    size_at(bytes, at) == 6 and change_at(bytes, at) == (word >> 2) & 15
  }

  stream.field_in_peek(bytes, at, word, 7, 0, 1)
  stream.field_in_peek(bytes, at, word, 7, 2, 4)
}

pub proof fn small_change_is_short(before: Ticks, change: u64, time: Int) {
  spec ticks = before.next(change, is_first: false)
  spec off = (time - ticks.last) - (ticks.last - before.last)

  claim if off == 0 { size_of(ticks.change_to(time)) == 1 }
  claim if -7 <= off <= 7 { size_of(ticks.change_to(time)) <= 6 }
}
