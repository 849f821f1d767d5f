// Lemmas about the plain reader.

part of format

pub proof fn one_more(bytes: [u8], count: Int) {
  spec before = state_after(bytes, count)
  spec after = before.next(bytes, is_first: count == 0)

  require 0 <= count

  claim state_after(bytes, count + 1).is_valid
    == (after.is_valid and before.ticks.last <= after.ticks.last)
  claim if state_after(bytes, count + 1).is_valid { state_after(bytes, count + 1) == after }

  unfold state_after(bytes, count + 1)
}

// The points before a good one are good, and come before it in the bytes and in time.
pub proof fn earlier_points(bytes: [u8], fewer: Int, count: Int) {
  require 0 <= fewer <= count, state_after(bytes, count).is_valid
  decreases count
  claim state_after(bytes, fewer).is_valid
  claim state_after(bytes, fewer).at + 2 * (count - fewer) <= state_after(bytes, count).at
  claim state_after(bytes, fewer).ticks.last <= state_after(bytes, count).ticks.last

  if fewer < count {
    one_more(bytes, count - 1)
    earlier_points(bytes, fewer, count - 1)
  }
}

// Points are what they are, whatever comes after them, and whatever the header says.
pub proof fn same_points(a: [u8], b: [u8], end: Int, count: Int) {
  require 0 <= count, have_same_bits(a, b, header_bits, end), has_points(a, end, count)
  decreases count
  claim every n in 0..=count { state_after(b, n) == state_after(a, n) }

  if count > 0 {
    earlier_points(a, count - 1, count)
    same_points(a, b, end, count - 1)
    one_more(a, count - 1)
    one_more(b, count - 1)
    same_next(state_after(a, count - 1), a, b, end, count == 1)
  }
}

proof fn same_next(state: State, a: [u8], b: [u8], end: Int, is_first: Bool) {
  require have_same_bits(a, b, header_bits, end), header_bits <= state.at
  require state.next(a, is_first).is_valid, state.next(a, is_first).at <= end
  claim state.next(b, is_first) == state.next(a, is_first)

  ticks.same_code(a, b, header_bits, end, state.at)
  values.same_code(
    state.latest,
    state.slots,
    a,
    b,
    header_bits,
    end,
    state.at + ticks.size_at(a, state.at),
  )
}
