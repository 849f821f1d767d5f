// Chooses the reference for a value. Trying all 128 slots would be slow, so three are examined:
//
// - the previous value;
// - the latest that was the same, which leaves nothing to write;
// - the latest that had the same low 32 bits, which leaves only high ones. Decimal readings, such
//   as 21.3 and 22.3, often do.
//
// The last two are found by hashing, with no check for a collision or a slot that has been reused.
// Any slot is a correct reference, so a wrong guess only loses to a better candidate. The reader
// never sees these tables, so they can change without changing the format.

import ./values { History, Slot }

pub type Finder { by_value: [Slot; 256] = [0; 256], by_low_half: [Slot; 256] = [0; 256] }

pub fn Finder.new() -> Finder { Finder {} }

pub inline fn Finder.remember(edit self, value: u64, slot: Slot) {
  @by_value[hash(value)] = slot
  @by_low_half[hash(value & 0xffff_ffff)] = slot
}

pub inline fn Finder.candidates(self, history: History, value: u64) -> [Slot; 3] {
  [history.newest, @by_value[hash(value)], @by_low_half[hash(value & 0xffff_ffff)]]
}

// Returns the candidate whose code is shortest, or the first of those that tie.
pub inline fn Finder.cheapest(self, history: History, value: u64) -> Slot {
  claim @candidates(history, value).has(result)
  claim every slot in @candidates(history, value) {
    history.code_for(value, result).size() <= history.code_for(value, slot).size()
  }

  [previous, same, similar] = @candidates(history, value)

  // Each rank is a size, a place in the order and a slot, so the least is found without a branch.
  least = min(
    history.size_against_previous(value) * 1024 + previous,
    min(
      history.size_against_older(value, same) * 1024 + 256 + same,
      history.size_against_older(value, similar) * 1024 + 512 + similar,
    ),
  )

  u8(least & 127)
}

// Multiplies by 2^64 over the golden ratio, which mixes every bit into the top byte.
inline fn hash(key: u64) -> u8 { u8((key *% 0x9e37_79b9_7f4a_7c15) >> 56) }
