fn field_of(word: u64, width: Width) -> Field { Field { bits: low_bits(word, width), width } }

test low_bits {
  0xffff, 0           => 0
  0xffff, 5           => 0x1f
  u64.max_value(), 64 => u64.max_value()
}

test "the lowest bit comes first" {
  var bytes = [u8(0); 24], writer = Writer.at(bytes, 0)
  writer.put_short(edit bytes, field_of(0b101, 3))
  expect writer.end == 3
  writer.put_short(edit bytes, field_of(0xff, 8))
  expect writer.end == 11
  expect bytes[..3] == [0b1111_1101, 0b111, 0]
}

test "a full word is read back from every position" {
  for at in 0..130 {
    for head in 1..=max_short_width {
      var bytes = [u8(0); 40], writer = Writer.at(bytes, at)
      writer.put_pair(edit bytes, field_of(0, head), field_of(0x8123_4567_89ab_cdef, 64))
      expect peek(bytes, at + head) == 0x8123_4567_89ab_cdef
      expect writer == Writer.at(bytes, at + head + 64)
    }
  }
}

test "fields are read back, and don't disturb their neighbors" (fields: List<(u64, Width)>) {
  var bytes = List.filled(fields.size * 8 + 16, u8(0)), writer = Writer.at(bytes, 0)
  for (word, width) in fields {
    if width <= max_short_width {
      writer.put_short(edit bytes, field_of(word, width))
    } else {
      writer.put_pair(edit bytes, field_of(word, 1), field_of(word >> 1, width - 1))
    }
  }

  var at = 0
  for (word, width) in fields {
    expect low_bits(peek(bytes, at), width) == low_bits(word, width)
    at += width
  }

  expect at == writer.end and peek(bytes, at) == 0
}

test "a field of any width is read from any position" (bytes: [u8; 48], at: u8) {
  for width in 0..=64 {
    expect read(bytes, at, width) == low_bits(peek(bytes, at), width)
  }
}

test "the quick peek agrees on the low 57 bits" (bytes: [u8; 48], at: u8) {
  expect low_bits(peek_57(bytes, at), 57) == low_bits(peek(bytes, at), 57)
}
