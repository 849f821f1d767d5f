// Returns the earlier reading that the last one is stored against.
fn reference_after(earlier: [F64], reading: F64) -> F64 {
  var tables = [u8(0); tables_size], finder = Finder.new()
  var latest = Latest {}, slots = [u64(0); slot_count], reference = u64(0)
  for value in (earlier + [reading]).map(x => x.bits()) {
    reference = latest.value
    if value == reference { continue }

    var bytes = [u8(0); 16], writer = Writer.at(bytes, 0)
    finder.write(edit tables, edit writer, edit bytes, Field { bits: 0, width: 0 }, value)
    head = bytes.load_le64(0)
    if head & 0b010 != 0 { reference = slots[Int((head >> 3) & 127)] }
    latest.advance(edit slots, value, finder.latest.span)
  }

  F64.from_bits(reference)
}

test "an exact repeat is found, even behind a value with the same low bits" {
  expect reference_after([21.3, 22.3, 19.7], 21.3) == 21.3
}

test "a value with the same low bits is found" {
  expect reference_after([21.3, 20.1, 19.7], 22.3) == 21.3
}

test "the previous value wins when it's cheaper than an exact repeat" {
  expect reference_after([1000.0, 1001.0], 1000.0) == 1001.0
}

test "a value is found until its slot is reused" {
  between = List.filled_by(127, i => F64(i + 1))
  expect reference_after(List.filled(1, 21.3) + between, 21.3) == 21.3
  expect reference_after(List.filled(1, 21.3) + between + [128.0], 21.3) != 21.3
}

test "a reference is an earlier reading, or the zero that the slots start with" (tenths: List<u8>) {
  earlier = tenths.map(n => F64(n) / 10.0)
  reference = reference_after(earlier, 2.3)
  expect reference == 0.0 or earlier.has(reference)
}

test "a value that's higher than any before can still be nearest to an older one" {
  expect reference_after([21.3, 20.1], 22.3) == 21.3
}

test "the highest value so far is found again" {
  expect reference_after([1000.0, 1777.0, 1234.0], 1777.0) == 1777.0
}
