// Chooses the reference for a value. Trying all 128 slots would be slow, so three are examined:
//
// - the previous value;
// - the latest that was the same, which leaves nothing to write;
// - the latest that had the same low 32 bits, which leaves only high ones. Decimal readings, such
//   as 21.3 and 22.3, often do.
//
// The last two are found by hashing, with no check for a collision or a slot that has been reused.
// Any slot is a correct reference, so a wrong guess only loses to a better candidate. The reader
// never sees these tables, so they can change without changing the format.

part proofs/references

import ./stream { Field, Writer, have_same_bits }
import ./values {
  Latest, Read, Slot, Slots, least_mismatch_size, match_size, size_against_older, slot_count, turns,
}

// The tables are bytes, so that a chunk can keep them in one block of memory with its points. Each
// entry of a hash table is a slot. The slots' values come last, and in reverse. That puts slot 0,
// where every empty entry leads, beside the chunk's header, which is in the cache anyway.
const by_value = 0
const by_low_half = 256
const entry_count = 512
pub const tables_size = entry_count + 8 * slot_count

const cache_line = 64

type Entry = Int where 0 <= it < entry_count

// What the writer knows about the values so far. Its tables are passed to it, and start as zeros.
pub type Finder {
  pub readonly latest: Latest = Latest {},
  // No slot's value has a higher rank. So a value that does, as a counter's next does, is in no
  // slot.
  top_rank: Int = rank(0),
}

pub fn Finder.new() -> Finder { Finder {} }

spec fn value_in(tables: [u8], slot: Slot) -> u64 {
  require tables.size == tables_size

  tables.load_le64(place_of(slot))
}

// The value in each slot.
pub spec fn slots_in(tables: [u8]) -> [u64] {
  opaque

  require tables.size == tables_size
  claim result.size == slot_count
  claim every slot in 0..slot_count { result[slot] == value_in(tables, u8(slot)) }

  range_list(0, slot_count).map(slot => value_in(tables, u8(slot)))
}

// Whether `top_rank` is right, which a search relies on to stop early.
pub spec fn Finder.tops(self, tables: [u8]) -> Bool {
  tables.size == tables_size and every slot: Slot { rank(value_in(tables, slot)) <= @top_rank }
}

// Takes in the values that a reader has put in its slots since this was last called, as if they'd
// been written. There have to be fewer than `slot_count`.
pub simd fn Finder.replay(edit self, edit tables: [u8], slots: Slots, latest: Latest) {
  require tables.size == tables_size
  proved require @tops(tables)
  proved require every slot: Slot {
    slots[slot] == slots_in(tables)[slot]
      or 0 < turns(@latest.slot, slot) <= turns(@latest.slot, latest.slot)
  }

  claim @tops(tables) and @latest == latest and slots_in(tables) == slots

  var slot = @latest.slot, top_rank = @top_rank
  for _done in 0..(latest.slot -% slot) % slot_count {
    invariant turns(@latest.slot, slot) == _done
    invariant every other: Slot {
      slots[other] == value_in(tables, other)
        or _done < turns(@latest.slot, other) <= turns(@latest.slot, latest.slot)
    }

    slot = (slot + 1) % slot_count
    top_rank = max(top_rank, rank(slots[slot]))
    remember(edit tables, slots[slot], slot)
  }

  self = Finder { latest, top_rank }
}

// Puts a value in a slot, where later searches can find it.
inline fn remember(edit tables: [u8], value: u64, slot: Slot) {
  require tables.size == tables_size
  claim every other: Slot {
    value_in(tables, other) == if other == slot { value } else { value_in(old tables, other) }
  }

  claim slots_in(tables) == slots_in(old tables).with_item_at(slot, value)

  tables.store_le64(place_of(slot), value)
  tables[same_entry(value)] = slot
  tables[similar_entry(value)] = slot
}

// The size of the shortest code that any of the three candidates gives a changed value.
spec fn Finder.least_size(self, tables: [u8], value: u64) -> Int {
  require tables.size == tables_size, value != @latest.value

  (same_slot, same) = look_up(tables, same_entry(value))
  (similar_slot, similar) = look_up(tables, similar_entry(value))
  min(
    @latest.code_against_previous(value).size(),
    min(
      @latest.code_against_older(value, same_slot, same).size(),
      @latest.code_against_older(value, similar_slot, similar).size(),
    ),
  )
}

// The bits that any value takes. A repeat takes one.
pub spec fn Finder.cost_of(self, tables: [u8], value: u64) -> Int {
  require tables.size == tables_size

  if value == @latest.value { 1 } else { @least_size(tables, value) }
}

// Returns how many bits `write` takes for a changed value.
pub fn Finder.size_of(self, tables: [u8], value: u64) -> Int {
  require tables.size == tables_size, value != @latest.value
  proved require @tops(tables)
  claim result == @least_size(tables, value)

  size = @latest.size_against_previous(value)
  if rank(value) > @top_rank and size <= least_mismatch_size { return size }

  (_, same) = look_up(tables, same_entry(value))
  (_, similar) = look_up(tables, similar_entry(value))
  min(size, min(size_against_older(value, same), size_against_older(value, similar)))
}

// Writes `lead`, and then a changed value against the cheapest candidate, or the first of those
// that tie.
//
// With thousands of chunks, each lookup waits for memory twice, so this stops as soon as no other
// candidate can win. The processor waits for several chunks at once only if few instructions come
// between their lookups, so each way out writes its own code.
pub inline fn Finder.write(
  edit self,
  edit tables: [u8],
  edit writer: Writer,
  edit bytes: [u8],
  lead: Field,
  value: u64,
) {
  require tables.size == tables_size, writer.end / 8 + 16 <= bytes.size
  require lead.width <= 31, value != @latest.value
  proved require @tops(tables), writer.is_ready(bytes), lead.is_clean()
  claim @tops(tables) and writer.is_ready(bytes)
  claim have_same_bits(old bytes, bytes, 0, old writer.end)
  claim writer.end == old writer.end + lead.width + (old self).least_size(old tables, value)

  // A reader that has the same slots gets the value back, and then has the same slots again.
  claim lead.is_at(bytes, old writer.end)
  claim (old @latest).read_at(slots_in(old tables), bytes, old writer.end + lead.width)
    == Read { latest: @latest, end: writer.end }
  claim @latest.value == value
  claim slots_in(tables) == slots_in(old tables).with_item_at(@latest.slot, value)

  spec (start, slots) = (writer.end, slots_in(tables))
  previous = @latest
  slot = previous.next_slot()
  prefetch_stores(tables, bytes, writer, slot, value)
  @latest.value = value
  @latest.slot = slot

  is_highest = rank(value) > @top_rank
  least_older_size = if is_highest { least_mismatch_size } else { match_size }
  @top_rank = max(@top_rank, rank(value))

  size = previous.size_against_previous(value)
  if size <= least_older_size {
    remember(edit tables, value, slot)
    code = previous.code_against_previous(value)
    @latest.span = code.span
    writer.put_short(edit bytes, lead.then(code.head).then(code.body))
    proof {
      stream.both_are_there(lead.then(code.head), code.body, bytes, start)
      stream.both_are_there(lead, code.head, bytes, start)
      values.previous_code_reads_back(previous, slots, value, bytes, start + lead.width)
    }

    return
  }

  tables.prefetch(place_of(0))
  if not is_highest { prefetch_matches(tables, slot) }
  (same_slot, same) = look_up(tables, same_entry(value))
  (similar_slot, similar) = look_up(tables, similar_entry(value))
  if same == value {
    remember(edit tables, value, slot)
    writer.put_short(edit bytes, lead.then(values.match_code(same_slot)))
    proof {
      stream.both_are_there(lead, values.match_code(same_slot), bytes, start)
      values.match_reads_back(previous, slots, same_slot, bytes, start + lead.width)
    }

    return
  }

  remember(edit tables, value, slot)
  same_size = size_against_older(value, same)
  similar_size = size_against_older(value, similar)
  code = if size <= min(same_size, similar_size) {
    previous.code_against_previous(value)
  } else {
    older_slot = if same_size <= similar_size { same_slot } else { similar_slot }
    older = if same_size <= similar_size { same } else { similar }
    previous.code_against_older(value, older_slot, older)
  }

  @latest.span = code.span
  writer.put_pair(edit bytes, lead.then(code.head), code.body)
  proof {
    stream.both_are_there(lead, code.head, bytes, start)
    if size <= min(same_size, similar_size) {
      values.previous_code_reads_back(previous, slots, value, bytes, start + lead.width)
    } else {
      chosen = if same_size <= similar_size { same_slot } else { similar_slot }
      values.older_code_reads_back(previous, slots, value, chosen, bytes, start + lead.width)
    }
  }
}

// Fetches the lines that this value is stored to, and those that the next few will be.
inline fn prefetch_stores(tables: [u8], bytes: [u8], writer: Writer, slot: Slot, value: u64) {
  tables.prefetch(same_entry(value))
  tables.prefetch(similar_entry(value))
  tables.prefetch(place_of(slot))
  tables.prefetch(place_of(slot) - 16)
  bytes.prefetch(writer.end / 8 + 24)
}

// Fetches the slots that a match is likeliest to be in, and the table of matches whole. A search
// reads only one of its four lines, but lines that aren't touched every time drop out of the last
// cache, and a later search then waits for main memory.
inline fn prefetch_matches(tables: [u8], slot: Slot) {
  for at in by_value..by_low_half by cache_line { tables.prefetch(at) }
  for age in 8..=32 by 8 {
    tables.prefetch(place_of(u8((Int(slot) + slot_count - age) % slot_count)))
  }
}

// Returns the slot that an entry names, and the value in it.
inline fn look_up(tables: [u8], entry: Entry) -> (Slot, u64) {
  require tables.size == tables_size

  slot = tables[entry] % slot_count
  (slot, tables.load_le64(place_of(slot)))
}

// Orders positive numbers by size. It wraps, to put infinity and NaN markers below them, since one
// of those at the top would stay there.
inline fn rank(value: u64) -> Int { Int.wrap(value +% (1 << 52)) }

inline fn place_of(slot: Slot) -> Int { tables_size - 8 - 8 * Int(slot) }
inline fn same_entry(value: u64) -> Entry { by_value + hash(value) }
inline fn similar_entry(value: u64) -> Entry { by_low_half + hash(value & 0xffff_ffff) }

// Multiplies by 2^64 over the golden ratio, which mixes every bit into the top byte.
inline fn hash(key: u64) -> Int { Int((key *% 0x9e37_79b9_7f4a_7c15) >> 56) }
