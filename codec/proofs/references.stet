// Lemmas about the choice of a reference.

part of references

// Take any bits that a reader would accept as a value's code. If its reference is one of the three
// candidates for that value, it's at least as long as the code that's written.
pub proof fn no_code_is_cheaper(finder: Finder, tables: [u8], bytes: [u8], at: Int, read: Read) {
  spec value = read.latest.value

  require tables.size == tables_size, finder.latest.read_at(slots_in(tables), bytes, at) == read
  require if values.slot_at(bytes, at) is some(slot) {
    value_in(tables, slot) == finder.latest.value
      or value_in(tables, slot) == look_up(tables, same_entry(value)).1
      or value_in(tables, slot) == look_up(tables, similar_entry(value)).1
  }

  claim finder.cost_of(tables, value) <= read.end - at

  if value != finder.latest.value {
    values.sizes_are_least(finder.latest, slots_in(tables), bytes, at, read)
  }
}
