// Follows a chunk as it grows.

part of seriespack

// A cursor was given a chunk that isn't the one that it has been reading.
pub data WrongChunk {}

WrongChunk is Shown {
  fn text(self) -> Text { "the cursor has been reading another chunk" }
}

// A reader's place in one chunk. It doesn't borrow the chunk, which can go on growing.
pub type Cursor {
  id: u64 = 0,
  first: Point = no_point,
  decoder: Decoder = Decoder {},
  slots: Slots = [0; slot_count],
}
  claim @slots[@decoder.latest.slot] == @decoder.latest.value
  claim @decoder.at > header_bits or @decoder.state(@slots) == State.start()

// Whether the cursor has given the first `count` points of a chunk.
pub spec fn Cursor.has_read(self, chunk: Chunk, count: Int) -> Bool {
  0 <= count <= chunk.count
    and @decoder.state(@slots) == state_after(chunk.padded_bytes(), count)
    and (count == 0 or (@id == chunk.id and @first == chunk.first))
}

// The id that the cursor belongs to, or none if it hasn't given a point.
pub spec fn Cursor.own_id(self) -> u64? {
  if @decoder.at == header_bits { none } else { @id }
}

// The point that the cursor gave last. Before the first, its time is the least Int.
spec fn Cursor.last_point(self) -> Point {
  Point { time: @decoder.ticks.last, bits: @decoder.latest.value }
}

// Returns a cursor that's before the first point.
pub fn Cursor.new() -> Cursor {
  claim every chunk: Chunk { result.has_read(chunk, 0) }
  claim result.own_id() is none

  Cursor {}
}

// Returns the next point, or none if the cursor has caught up. Ask again after more are appended.
//
// Pass the same chunk each time, or a later copy of it. Once the cursor has given a point, this
// fails for any chunk with another id. It also fails for one that has a different first point, or
// that the cursor's place plainly isn't in, but it can't always tell apart two with the same id.
pub fn Cursor.next(edit self, chunk: Chunk) -> Point? fails WrongChunk {
  claim never panics
  claim never allocates
  claim every count: Size {
    if (old self).has_read(chunk, count) {
      succeeds
        and result == chunk.contents().get(count)
        and @has_read(chunk, min(count + 1, chunk.count))
    }
  }

  // It belongs to the id of the chunk that gave it its first point.
  claim if (old self).own_id() is some(id) and chunk.id != id { fails }
  claim @own_id()
    == if succeeds and result is not none { some(chunk.id) } else { (old self).own_id() }

  // Whatever chunk it's given, its times never go back or pass that chunk's last, it has only
  // caught up if it gave that chunk's last point, and a failure leaves it as it was.
  claim if succeeds and result is some(point) {
    point == @last_point()
      and chunk.last_time() is some(last)
      and (old self).last_point().time <= point.time <= last
  }

  claim if succeeds and result is none {
    @last_point() == (old self).last_point()
      and (chunk.count == 0 or chunk.contents().last() == @last_point())
  }

  claim if fails { identical(self, old self) }

  proof places_are_distinct(chunk)

  if @decoder.at == header_bits { (@id, @first) = (chunk.id, chunk.first) }
  if @id != chunk.id { fail WrongChunk {} }
  if @first != chunk.first or not chunk.may_have_place(@decoder) { fail WrongChunk {} }
  if @decoder.at == chunk.writer.end { return none }
  if @decoder.at != chunk.last_point_at {
    if not @decode_next(chunk) { fail WrongChunk {} }
    return Point { time: @decoder.ticks.last, bits: @decoder.latest.value }
  }

  // The chunk's record has its last point, so a cursor that keeps up never reads the bytes.
  latest = chunk.finder.latest
  @decoder = chunk.decoder_at_end()
  @slots[latest.slot] = latest.value
  Point { time: chunk.ticks.last, bits: latest.value }
}

inline fn Chunk.decoder_at_end(self) -> Decoder {
  Decoder { at: @writer.end, ticks: @ticks, latest: @finder.latest }
}

// Whether a reader of this chunk could be in that state, as far as the chunk's record can tell.
inline fn Chunk.may_have_place(self, decoder: Decoder) -> Bool {
  if decoder.at >= @writer.end { return decoder == @decoder_at_end() }
  decoder.at <= @last_point_at and decoder.ticks.last <= @ticks.last
}

// Moves past a point by reading its bytes. Returns false, and changes nothing, if what it reads
// can't be the chunk's. A `simd fn` this long isn't inlined, which leaves a caller's loop over many
// cursors short enough for the processor to wait for several at once.
simd fn Cursor.decode_next(edit self, chunk: Chunk) -> Bool {
  require @decoder.at < chunk.writer.end

  before = @decoder
  displaced = @slots[before.latest.next_slot()]
  if not @decoder.step(edit @slots, chunk.padded_bytes(), is_first: before.at == header_bits) {
    return false
  }

  if before.ticks.last <= @decoder.ticks.last and chunk.may_have_place(@decoder) { return true }
  @decoder = before
  @slots[before.latest.next_slot()] = displaced
  false
}
