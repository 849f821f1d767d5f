test low_bits {
  0xffff, 0           => 0
  0xffff, 5           => 0x1f
  u64.max_value(), 64 => u64.max_value()
}

test "the lowest bit comes first" {
  var bytes = [u8(0); 24]
  expect put(edit bytes, 0, 0b101, 3) == 3
  expect put(edit bytes, 3, 0xff, 8) == 11
  expect bytes[..3] == [0b1111_1101, 0b111, 0]
}

test "a full word is read back from every position" {
  for at in 0..130 {
    var bytes = [u8(0); 40]
    _ = put(edit bytes, at, 0x8123_4567_89ab_cdef, 64)
    expect peek(bytes, at) == 0x8123_4567_89ab_cdef
  }
}

test "fields are read back, and don't disturb their neighbors" (fields: List<(u64, Width)>) {
  var bytes = List.filled(fields.size * 8 + 16, u8(0)), end = 0
  for (word, width) in fields { end = put(edit bytes, end, low_bits(word, width), width) }

  var at = 0
  for (word, width) in fields {
    expect low_bits(peek(bytes, at), width) == low_bits(word, width)
    at += width
  }

  expect at == end and peek(bytes, end) == 0
}

test "the quick peek agrees on the low 57 bits" (bytes: [u8; 48], at: u8) {
  expect low_bits(peek_57(bytes, at), 57) == low_bits(peek(bytes, at), 57)
}
