// Lemmas about the saved forms.

part of seriespack

// Bytes that agree up to the end of some points have those same points.
proof fn same_contents(a: [u8], b: [u8], end: Int, count: Int) {
  require 0 <= count, have_same_bits(a, b, header_bits, end), has_points(a, end, count)
  claim state_after(b, count) == state_after(a, count)
  claim points_in(b, count) == points_in(a, count)

  format.same_points(a, b, end, count)
}

proof fn bytes_are_saved(chunk: Chunk, bytes: [u8]) {
  spec end = chunk.writer.end

  require bytes == chunk.padded_bytes()[..(end + 7) / 8]

  claim is_saved_chunk(bytes, chunk.count) and points_in(bytes, chunk.count) == chunk.contents()

  same_contents(chunk.padded_bytes(), bytes, end, chunk.count)
  stream.only_zeros_follow(bytes, end)
}

// What loading reads has the same points as what it was given, and the same zeros after them.
proof fn padding_changes_nothing(bytes: [u8], padded: [u8], end: Int) {
  require header_bits <= end,
    every i in 0..max(padded.size, bytes.size) { byte_or_zero(padded, i) == byte_or_zero(bytes, i) }
  claim have_same_bits(bytes, padded, header_bits, end)
    and have_same_bits(padded, bytes, header_bits, end)
  claim bits_at(padded, end, 64) == bits_at(bytes, end, 64)

  stream.same_bytes_have_same_bits(bytes, padded, header_bits, end + 64)
}

// If loading meets a bad point, or ends with some other count, the bytes aren't a chunk of `count`.
proof fn only_one_count(bytes: [u8], padded: [u8], end: Int, read: Int, count: Int) {
  require is_saved_chunk(bytes, count),
    end == end_of(bytes),
    have_same_bits(bytes, padded, header_bits, end)
  require 0 <= read, has_points(padded, end, read)
  claim if state_after(padded, read).at == end {
    count == read
  } else {
    has_points(padded, end, read + 1)
  }

  same_contents(bytes, padded, end, count)
  if read < count {
    format.earlier_points(padded, read + 1, count)
  } else {
    format.earlier_points(padded, count, read)
  }
}

// A chunk that's loaded from another's bytes, and has its id, can stand in for it.
pub proof fn same_bytes_continue(before: Chunk, chunk: Chunk) {
  require chunk.bytes() == before.bytes(), chunk.id == before.id
  claim chunk.continues(before)

  prove every i in 0..before.bytes().size {
    before.padded_bytes()[i] == before.bytes()[i] and chunk.padded_bytes()[i] == chunk.bytes()[i]
  }
}
