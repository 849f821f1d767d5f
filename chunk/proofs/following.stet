// Lemmas about cursors.

part of seriespack

// A cursor's position tells it whether it's at the first point, the last one or the end. A step
// from any point gets past that point, and so does a copy of the record from the last. Every place
// on the way passes the cursor's checks.
proof fn places_are_distinct(chunk: Chunk) {
  claim every count in 0..=chunk.count { chunk.is_place(count) }

  prove every count in 0..=chunk.count { chunk.is_place(count) } by {
    bytes = chunk.padded_bytes()
    if count < chunk.count {
      format.earlier_points(bytes, count, chunk.count - 1)
      format.earlier_points(bytes, count + 1, chunk.count)
      if count + 1 < chunk.count { format.earlier_points(bytes, count + 1, chunk.count - 1) }
    }
  }
}

spec fn Chunk.is_place(self, count: Int) -> Bool {
  state = state_after(@padded_bytes(), count)
  next = state_after(@padded_bytes(), count + 1)
  state.at <= @writer.end
    and (state.at == header_bits) == (count == 0)
    and (state.at == @writer.end) == (count == @count)
    and if count < @count {
      next.is_valid
        and next == state.next(@padded_bytes(), is_first: count == 0)
        and (state.at == @last_point_at) == (count == @count - 1)
        and state.at <= @last_point_at
        and (count == @count - 1 or next.at <= @last_point_at < @writer.end)
        and state.ticks.last <= next.ticks.last <= @ticks.last
    }
}

pub proof fn cursor_keeps_its_place(cursor: Cursor, before: Chunk, chunk: Chunk, count: Int) {
  require cursor.has_read(before, count), chunk.continues(before)
  claim cursor.has_read(chunk, count)

  format.same_points(before.padded_bytes(), chunk.padded_bytes(), before.writer.end, before.count)
  reader_is_inside(chunk, before.count)
}
