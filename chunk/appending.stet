// Adds a point to a chunk, or refuses it.

part of seriespack

// Why a point wasn't appended. `out_of_order` has the time of the chunk's last point.
pub type Refusal = out_of_order(Int) | full

Refusal is Shown {
  fn text(self) -> Text {
    match self {
      :out_of_order(last) => "the point is earlier than the last one, at {last}"
      :full => "the chunk has no room for the point"
    }
  }
}

// The bits that a point would take: its time's code, and its value's against the cheapest
// candidate.
pub spec fn Chunk.cost_of(self, point: Point) -> Int {
  ticks.size_of(@ticks.change_to(point.time)) + @finder.cost_of(@buffer[..tables_size], point.bits)
}

// Why a point has to be refused, or none if it has to be accepted.
pub spec fn Chunk.refusal_of(self, point: Point) -> Refusal? {
  if @last_time() is some(last) and point.time < last { return :out_of_order(last) }
  if @size_in_bits() + @cost_of(point) > 8 * @capacity { :full } else { none }
}

// Whether this is what `before` has to become when it accepts a point.
pub spec fn Chunk.is_after(self, before: Chunk, point: Point) -> Bool {
  @count == before.count + 1
    and @last_time() == point.time
    and @capacity == before.capacity
    and @size_in_bits() == before.size_in_bits() + before.cost_of(point)
    and @contents() == before.contents() + [point]
    and @continues(before)
}

// Adds a point. It's refused if it's earlier than the last one, or else if its code doesn't fit.
pub fn Chunk.append(edit self, time: Int, value: F64) fails Refusal {
  spec point = Point { time, bits: value.bits() }

  claim never allocates
  claim never panics
  claim if fails refusal {
    (old self).refusal_of(point) == refusal and identical(self, old self)
  }

  claim if succeeds {
    (old self).refusal_of(point) is none and @is_after(old self, point)
  }

  @append_bits(time, value.bits())
}

// Like `append`, for a reading's bit pattern. Use this to keep a particular NaN.
pub fn Chunk.append_bits(edit self, time: Int, bits: u64) fails Refusal {
  spec point = Point { time, bits }
  spec is_late = (old self).last_time() is some(last) and time < last

  claim never allocates
  claim never panics
  claim if fails refusal {
    (old self).refusal_of(point) == refusal and identical(self, old self)
  }

  claim if succeeds {
    (old self).refusal_of(point) is none and @is_after(old self, point)
  }

  claim (fails :out_of_order(_)) == is_late

  // A point that's in order is accepted whenever there's room for the largest.
  claim if not is_late and (old self).bytes().size + max_point_size <= old @capacity { succeeds }

  // Every point is written to these two lines. Asking for them before any branch on the point lets
  // the processor start on the next few chunks, even while it's guessing those branches wrongly.
  @padded_bytes().prefetch(0)
  @padded_bytes().prefetch(@writer.end / 8)

  if time < @ticks.last { fail :out_of_order(@ticks.last) }

  change = @ticks.change_to(time)
  if @count == 0 or @is_nearly_full() or change > ticks.max_small_change {
    return @append_unusual(time, bits)
  }

  @ticks.advance(time, is_first: false)
  @last_point_at = @writer.end
  write_value(edit @finder, edit @writer, edit @buffer, ticks.code_for(change), bits)
  @count += 1
  proof {
    ticks.small_code_reads_back(change, @buffer[tables_size..], old @writer.end)
    point_is_added(old self, @buffer[tables_size..], point, Read {
      latest: @finder.latest,
      end: @writer.end,
    })
  }
}

// Whether some point might not fit. Until then, there's no need to work out a point's size.
inline fn Chunk.is_nearly_full(self) -> Bool { @writer.end / 8 + max_point_size >= @capacity }

// Appends a point that's in order, but is the first, or may not fit, or is far off schedule.
simd fn Chunk.append_unusual(edit self, time: Int, bits: u64) fails Refusal {
  spec point = Point { time, bits }

  proved require @ticks.last <= time
  claim if fails refusal {
    (old self).refusal_of(point) == refusal and identical(self, old self)
  }

  claim if succeeds {
    (old self).refusal_of(point) is none and @is_after(old self, point)
  }

  change = @ticks.change_to(time)
  if @is_nearly_full() {
    size = ticks.size_of(change) + @size_of_value(bits)
    if @writer.end + size > 8 * @capacity { fail :full }
  }

  if @count == 0 { @first = Point { time, bits } }
  @ticks.advance(time, is_first: @count == 0)
  @count += 1
  @last_point_at = @writer.end
  ticks.write(edit @writer, edit @buffer[tables_size..], change)
  spec (timed, value_at) = (@buffer[tables_size..], @writer.end)
  write_value(edit @finder, edit @writer, edit @buffer, Field { bits: 0, width: 0 }, bits)
  proof {
    ticks.same_code(timed, @buffer[tables_size..], header_bits, value_at, old @writer.end)
    point_is_added(old self, @buffer[tables_size..], point, Read {
      latest: @finder.latest,
      end: @writer.end,
    })
  }
}

fn Chunk.size_of_value(self, bits: u64) -> Int {
  if bits == @finder.latest.value { return values.repeat_code.width }
  @finder.size_of(@buffer[..tables_size], bits)
}

// Writes what's left of the time's code, the value's code, and the chunk's new size. It's given a
// chunk's parts, since a chunk with half a point in it would break the claims on its type.
inline fn write_value(
  edit finder: Finder,
  edit writer: Writer,
  edit buffer: [u8],
  time_code: Field,
  bits: u64,
) {
  spec tables = (old buffer)[..tables_size]
  spec start = old writer.end
  spec slots = slots_in(tables)

  require time_code.width <= 31, header_bits <= writer.end
  require tables_size + writer.end / 8 + 16 <= buffer.size
  proved require finder.tops(tables), slots[finder.latest.slot] == finder.latest.value
  proved require writer.is_ready(buffer[tables_size..]), time_code.is_clean()
  claim finder.tops(buffer[..tables_size]) and writer.is_ready(buffer[tables_size..])
  claim writer.end == start + time_code.width + (old finder).cost_of(tables, bits)
  claim have_same_bits((old buffer)[tables_size..], buffer[tables_size..], header_bits, start)
  claim has_header(buffer[tables_size..], writer.end)
  claim time_code.is_at(buffer[tables_size..], start)
  claim (old finder.latest).read_at(slots, buffer[tables_size..], start + time_code.width)
    == Read { latest: finder.latest, end: writer.end }
  claim finder.latest.value == bits
  claim slots_in(buffer[..tables_size]) == slots.with_item_at(finder.latest.slot, bits)

  if bits == finder.latest.value {
    writer.put_short(edit buffer[tables_size..], time_code.then(values.repeat_code))
    spec repeated = buffer[tables_size..]
    write_header(edit buffer[tables_size..], writer.end)
    proof {
      stream.both_are_there(time_code, values.repeat_code, repeated, start)

      // A repeat's one bit reads as the previous value.
      values.repeat_reads_back(finder.latest, slots, repeated, start + time_code.width)
      codes_stay(repeated, buffer[tables_size..], start, time_code, finder.latest, slots)
    }

    return
  }

  finder.write(edit buffer[..tables_size], edit writer, edit buffer[tables_size..], time_code, bits)
  spec written = buffer[tables_size..]
  write_header(edit buffer[tables_size..], writer.end)
  proof codes_stay(written, buffer[tables_size..], start, time_code, old finder.latest, slots)
}
