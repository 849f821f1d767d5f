// What a chunk's bytes mean, as a plain reader that takes one point at a time. It's never built.
// The writer and every way of reading are each proved to agree with it.

part proofs/format

import ./stream { have_same_bits }
import ./ticks { Ticks }
import ./values { Latest, Read, Slot, slot_count, turns }

// The first point comes after the chunk's header.
pub const header_bits = 64

// All that a reader knows after some points. The last of them is `ticks.last` and `latest.value`.
pub spec data State {
  is_valid: Bool = true,
  at: Int,
  ticks: Ticks,
  latest: Latest,
  slots: List<u64>,
} where slots.size == slot_count

pub spec fn State.start() -> State {
  State {
    at: header_bits,
    ticks: Ticks.new(),
    latest: Latest {},
    slots: List.filled(slot_count, u64(0)),
  }
}

// The state after one more point, whether or not its time goes back.
pub spec fn State.next(self, bytes: [u8], is_first: Bool) -> State {
  value_at = @at + ticks.size_at(bytes, @at)
  read = @latest.read_at(@slots, bytes, value_at) else return State { ..self, is_valid: false }
  State {
    is_valid: @is_valid,
    at: read.end,
    ticks: @ticks.next(ticks.change_at(bytes, @at), is_first),
    latest: read.latest,
    slots: @slots.with_item_at(read.latest.slot, read.latest.value),
  }
}

// The state after the first `count` points. It isn't valid if any of them has an impossible code,
// or a time that goes back.
pub spec fn state_after(bytes: [u8], count: Int) -> State {
  opaque

  decreases count
  claim if count <= 0 { result == State.start() }
  claim if result.is_valid { result.at >= header_bits + 2 * max(count, 0) }
  claim result.slots[result.latest.slot] == result.latest.value

  if count <= 0 { return State.start() }
  before = state_after(bytes, count - 1)
  after = before.next(bytes, is_first: count == 1)
  if after.ticks.last < before.ticks.last { State { ..after, is_valid: false } } else { after }
}

// Whether the bytes have at least `count` good points before the position `end`.
pub spec fn has_points(bytes: [u8], end: Int, count: Int) -> Bool {
  state_after(bytes, count).is_valid and state_after(bytes, count).at <= end
}
