// Stores each timestamp as the change in its spacing. The changes 0, -1, 1, -2, 2… are numbered
// 0, 1, 2, 3, 4… (zigzag encoding), and the number is written in as few groups of 4 bits as hold
// it:
//
//   n zeros and a one, then n groups    for n from 0 to 8, so an unchanged spacing takes 1 bit
//   9 zeros, then 64 bits               for anything larger
//
// Before the first point, the time is -2^63 and the spacing 0. The spacing is still 0 after that
// point. Sums wrap at 64 bits.

part proofs/ticks

import cursor/low_bits as bit_stream { low_mask }
import ./stream { Field, Writer, bits_at, have_same_bits }

const max_groups = 8
const long_prefix = max_groups + 1
const long_size = long_prefix + 64

// The format once more, as a plain reader for claims to use. This is the number at a bit position.
pub spec fn change_at(bytes: [u8], at: Int) -> u64 {
  zeros = zeros_at(bytes, at)
  if zeros < 9 { bits_at(bytes, at + zeros + 1, 4 * zeros) } else { bits_at(bytes, at + 9, 64) }
}

pub spec fn size_at(bytes: [u8], at: Int) -> Int {
  zeros = zeros_at(bytes, at)
  if zeros < 9 { zeros + 1 + 4 * zeros } else { 9 + 64 }
}

spec fn zeros_at(bytes: [u8], at: Int) -> Int { min(bits_at(bytes, at, 9).trailing_zeros(), 9) }

// Whether the shortest code for a change is at a bit position.
pub spec fn has_code_at(bytes: [u8], at: Int, change: u64) -> Bool {
  change_at(bytes, at) == change and size_at(bytes, at) == size_of(change)
}

// The code for a change up to this takes at most 31 bits, so a value's code can begin in its word.
pub const max_small_change = (1 << 24) - 1

// What the writer and the reader both know about the times so far. A spacing is a u64, since two
// Ints can be further apart than the largest Int.
pub type Ticks { pub readonly last: Int = Int.min_value(), spacing: u64 = 0 }

pub fn Ticks.new() -> Ticks { Ticks {} }

// What's known after the time that a number stands for, in the format's own words.
pub spec fn Ticks.next(self, change: u64, is_first: Bool) -> Ticks {
  spacing = @spacing +% u64.wrap(signed(change))
  Ticks { last: @last +% Int.wrap(spacing), spacing: if is_first { 0 } else { spacing } }
}

// Returns the number that stands for the next time. The arithmetic wraps, so every time has one.
pub inline fn Ticks.change_to(self, time: Int) -> u64 {
  claim @time_after(result) == time

  change = @spacing_to(time) -% @spacing
  (change <<% 1) ^ (u64(0) -% (change >> 63))
}

// Returns the time that a number stands for.
pub inline fn Ticks.time_after(self, change: u64) -> Int { @after(signed(change)).last }

// Returns what's known after a time that isn't the first, given its signed change in spacing.
pub inline fn Ticks.after(self, change: Int) -> Ticks {
  spacing = @spacing +% u64.wrap(change)
  Ticks { last: @last +% Int.wrap(spacing), spacing }
}

pub inline fn signed(change: u64) -> Int {
  claim result == if change % 2 == 0 { Int(change / 2) } else { -Int(change / 2) - 1 }

  Int.wrap((change >> 1) ^ (u64(0) -% (change & 1)))
}

pub inline fn Ticks.advance(edit self, time: Int, is_first: Bool) {
  // The first time has no spacing. Its distance from the start would cost the second a long code.
  @spacing = if is_first { 0 } else { @spacing_to(time) }
  @last = time
}

inline fn Ticks.spacing_to(self, time: Int) -> u64 { u64.wrap(time -% @last) }

// Returns how many bits `write` takes for a change.
pub inline fn size_of(change: u64) -> Int {
  groups = groups_in(change)
  if groups <= max_groups { 5 * groups + 1 } else { long_size }
}

pub inline fn code_for(change: u64) -> Field {
  require change <= max_small_change
  claim result.is_clean() and result.width == size_of(change)

  groups = groups_in(change)
  Field { bits: (2 * change + 1) <<% groups, width: 5 * groups + 1 }
}

// Writes the code for a change of any size.
pub inline fn write(edit writer: Writer, edit bytes: [u8], change: u64) {
  require writer.end / 8 + 16 <= bytes.size
  proved require writer.is_ready(bytes)
  claim writer.is_ready(bytes) and writer.end == old writer.end + size_of(change)
  claim have_same_bits(old bytes, bytes, 0, old writer.end)
  claim has_code_at(bytes, old writer.end, change)

  groups = groups_in(change)
  (prefix, width) = if groups <= max_groups {
    (Field { bits: u64(1) << groups, width: groups + 1 }, 4 * groups)
  } else {
    (Field { bits: 0, width: long_prefix }, 64)
  }

  writer.put_pair(edit bytes, prefix, Field { bits: change, width })
  proof if groups <= max_groups { prefix_has_zeros(bytes, old writer.end, groups) }
}

// Returns the signed change at a bit position, the position after it, and a word whose low 32 bits
// are the ones that come next.
pub inline fn read(bytes: [u8], at: Size) -> (Int, Int, u64) {
  require at / 8 + 18 <= bytes.size
  claim result.0 == signed(change_at(bytes, at)) and result.1 == at + size_at(bytes, at)
  claim result.2 & low_mask(32) == bits_at(bytes, result.1, 32)

  // In a regular series these branches are predicted, so the next read needn't wait for this one.
  word = stream.peek_57(bytes, at)
  proof word_has_code(bytes, at, word)
  if word & 1 == 1 { return (0, at + 1, word >> 1) }
  if word & 2 == 2 {
    return (one_group_changes[Int((word >> 2) & 15)], at + 6, word >> 6)
  }

  groups = word.trailing_zeros()
  (change, end) = if groups <= max_groups {
    (stream.low_bits(word >> (groups + 1), 4 * groups), at + 5 * groups + 1)
  } else {
    (stream.peek(bytes, at + long_prefix), at + long_size)
  }

  proof stream.field_in_peek(bytes, end, stream.peek_57(bytes, end), 57, 0, 32)
  (signed(change), end, stream.peek_57(bytes, end))
}

const one_group_changes: [i8; 16] = [0, -1, 1, -2, 2, -3, 3, -4, 4, -5, 5, -6, 6, -7, 7, -8]

inline fn groups_in(change: u64) -> Int { (change.bit_width() + 3) / 4 }
