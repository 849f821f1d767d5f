import ../seriespack { Chunk }

test "a ring keeps the latest chunks that it has slots for" (values: List<u64>) {
  slot_count = each(0..4)
  var ring = Ring.new(28, slot_count), pushed = List<List<u8>>()
  for start, bits in values {
    var chunk = Chunk.new(28)
    chunk.append_bits(start, bits)
    ring.push(Summary.of(chunk, start), chunk.bytes())
    pushed.push(copy chunk.bytes())

    kept = pushed.last_items(slot_count)
    expect ring.size == kept.size and ring.packed_size == kept.sum(plain => plain.size)
    for index, plain in kept {
      expect ring.get(index).start == pushed.size - kept.size + index
      expect ring.padded_bytes(index)[..ring.get(index).size()] == plain
    }
  }
}
