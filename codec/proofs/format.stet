// Lemmas about the plain reader.

part of format

pub proof fn one_more(bytes: [u8], count: Int) {
  spec before = state_after(bytes, count)
  spec after = before.next(bytes, is_first: count == 0)

  require 0 <= count

  claim state_after(bytes, count + 1).is_valid
    == (after.is_valid and before.ticks.last <= after.ticks.last)
  claim if state_after(bytes, count + 1).is_valid { state_after(bytes, count + 1) == after }
}

// The points before a good one are good, and come before it in the bytes and in time.
pub proof fn earlier_points(bytes: [u8], fewer: Int, count: Int) {
  require 0 <= fewer <= count, state_after(bytes, count).is_valid
  decreases count
  claim state_after(bytes, fewer).is_valid
  claim state_after(bytes, fewer).at + 2 * (count - fewer) <= state_after(bytes, count).at
  claim state_after(bytes, fewer).ticks.last <= state_after(bytes, count).ticks.last

  if fewer < count { earlier_points(bytes, fewer, count - 1) }
}

// Points are what they are, whatever comes after them, and whatever the header says.
pub proof fn same_points(a: [u8], b: [u8], end: Int, count: Int) {
  require 0 <= count, have_same_bits(a, b, header_bits, end), has_points(a, end, count)
  decreases count
  claim every n in 0..=count { state_after(b, n) == state_after(a, n) }

  if count > 0 {
    // The earlier points end before `end` too, so the last one starts from the same state.
    earlier_points(a, count - 1, count)
    same_points(a, b, end, count - 1)
    same_next(state_after(a, count - 1), a, b, end, count == 1)
  }
}

proof fn same_next(state: State, a: [u8], b: [u8], end: Int, is_first: Bool) {
  require have_same_bits(a, b, header_bits, end), header_bits <= state.at
  require state.next(a, is_first).is_valid, state.next(a, is_first).at <= end
  claim state.next(b, is_first) == state.next(a, is_first)

  ticks.same_code(a, b, header_bits, end, state.at)
  values.same_code(
    state.latest,
    state.slots,
    a,
    b,
    header_bits,
    end,
    state.at + ticks.size_at(a, state.at),
  )
}

// A time's code and a value's code that follow some points make one more.
pub proof fn point_follows(before: [u8], bytes: [u8], count: Int, time: Int, read: Read) {
  spec state = state_after(before, count)
  spec change = state.ticks.change_to(time)

  require 0 <= count, state.is_valid, state.ticks.last <= time
  require have_same_bits(before, bytes, header_bits, state.at)
  require ticks.has_code_at(bytes, state.at, change)
  require state.latest.read_at(state.slots, bytes, state.at + ticks.size_of(change)) == read

  claim every n in 0..=count { state_after(bytes, n) == state_after(before, n) }
  claim state_after(bytes, count + 1) == State {
    at: read.end,
    ticks: state.ticks.next(change, is_first: count == 0),
    latest: read.latest,
    slots: state.slots.with_item_at(read.latest.slot, read.latest.value),
  }

  same_points(before, bytes, state.at, count)
}

// A few points change only the slots that they fill, in rotation.
pub proof fn few_slots_change(bytes: [u8], fewer: Int, count: Int) {
  spec before = state_after(bytes, fewer)
  spec after = state_after(bytes, count)

  require 0 <= fewer <= count < fewer + slot_count, after.is_valid
  decreases count

  claim turns(before.latest.slot, after.latest.slot) <= count - fewer
  claim every slot: Slot {
    after.slots[slot] == before.slots[slot]
      or 0 < turns(before.latest.slot, slot) <= turns(before.latest.slot, after.latest.slot)
  }

  if fewer < count {
    one_more(bytes, count - 1)
    few_slots_change(bytes, fewer, count - 1)
  }
}
