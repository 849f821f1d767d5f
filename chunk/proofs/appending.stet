// Lemmas about appending.

part of seriespack

// Bytes that have a chunk's bits, and then the codes for a point, have its points and then that
// one.
proof fn point_is_added(chunk: Chunk, bytes: [u8], point: Point, read: Read) {
  spec change = chunk.ticks.change_to(point.time)
  spec slots = slots_in(chunk.buffer[..tables_size])
  spec end = chunk.writer.end

  require chunk.ticks.last <= point.time, read.latest.value == point.bits
  require have_same_bits(chunk.padded_bytes(), bytes, header_bits, end)
  require ticks.has_code_at(bytes, end, change)
  require chunk.finder.latest.read_at(slots, bytes, end + ticks.size_of(change)) == read

  claim state_after(bytes, chunk.count + 1) == State {
    at: read.end,
    ticks: chunk.ticks.next(change, is_first: chunk.count == 0),
    latest: read.latest,
    slots: slots.with_item_at(read.latest.slot, point.bits),
  }

  claim state_after(bytes, chunk.count).at == end
  claim points_in(bytes, chunk.count + 1) == chunk.contents() + [point]
  claim point_in(bytes, 0) == if chunk.count == 0 { point } else { chunk.first }

  format.point_follows(chunk.padded_bytes(), bytes, chunk.count, point.time, read)
}

// Writing the header leaves the codes that were just written at `start`.
proof fn codes_stay(
  written: [u8],
  bytes: [u8],
  start: Int,
  time_code: Field,
  latest: values.Latest,
  slots: [u64],
) {
  spec value_at = start + time_code.width

  require slots.size == slot_count, header_bits <= start, time_code.is_at(written, start)
  require latest.read_at(slots, written, value_at) is some(read)
    and have_same_bits(written, bytes, header_bits, read.end)

  claim time_code.is_at(bytes, start)
  claim latest.read_at(slots, bytes, value_at) == latest.read_at(slots, written, value_at)

  if latest.read_at(slots, written, value_at) is some(read) {
    stream.same_field(written, bytes, header_bits, read.end, start, time_code.width)
    values.same_code(latest, slots, written, bytes, header_bits, read.end, value_at)
  }
}

// A repeated value costs 2 bits if it's on time, and at most 7 if its spacing is off by 7 or less.
pub proof fn steady_point_is_cheap(chunk: Chunk, point: Point) {
  spec last = chunk.contents()[chunk.count - 1]
  spec spacing = last.time - chunk.contents()[chunk.count - 2].time
  spec off = point.time - last.time - spacing

  require chunk.count >= 2, point.bits == last.bits

  claim if off == 0 { chunk.cost_of(point) == 2 }
  claim if -7 <= off <= 7 { chunk.cost_of(point) <= 7 }

  format.one_more(chunk.padded_bytes(), chunk.count - 1)
  ticks.small_change_is_short(
    state_after(chunk.padded_bytes(), chunk.count - 1).ticks,
    ticks.change_at(chunk.padded_bytes(), chunk.last_point_at),
    point.time,
  )
}

internal proof fn empty_chunk_has_room(chunk: Chunk, point: Point) {
  claim if chunk.count == 0 { chunk.refusal_of(point) is none }
}
