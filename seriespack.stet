// Packs a series of timestamps and floating-point readings into a chunk of bytes. Each job has a
// part in chunk/, and chunk/saving.stet describes the format. Most programs want series.stet, which
// keeps the latest chunks for them.

pub module

// Every index, shift and sum has to be proved safe, so that no point or saved bytes can crash it.
must not panic

part chunk/appending, chunk/following, chunk/reading, chunk/saving
part chunk/proofs/appending, chunk/proofs/following, chunk/proofs/reading, chunk/proofs/saving

import ./codec/decoder { Batch, Decoder, padding }
import ./codec/envelope { checksum_size, plain_chunk_version, sealed_chunk_version }
import ./codec/format { State, has_points, header_bits, state_after }
import ./codec/references { Finder, slots_in, tables_size }
import ./codec/stream { Field, Writer, bits_at, have_same_bits }
import ./codec/ticks { Ticks }
import ./codec/values { Read, Slots, slot_count }

// No point adds more bytes than this to a chunk.
pub const max_point_size = 20

// An empty chunk of this many bytes has room for any point.
pub const min_capacity = header_bits / 8 + max_point_size

// A size in bytes. The upper limit is far more than any machine has, and keeps bit positions small.
pub type Capacity = Int where min_capacity <= it <= 1 << 48

// A time in any unit, and the IEEE 754 bit pattern of the reading.
pub data Point { time: Int, bits: u64 }

// Returns the reading. An F64 has only one NaN, so use `bits` to tell NaN patterns apart.
pub fn Point.value(self) -> F64 { F64.from_bits(@bits) }

// What's stored where there isn't a point. A real one can equal it, so it never shows that there's
// none.
internal const no_point = Point { time: 0, bits: 0 }

// Points in order of time, packed into a buffer that's allocated once.
//
// A program with thousands of chunks finds each one's buffer gone from the cache. So the record is
// small, and has all that's needed to append a repeated value without reading the buffer.
pub type Chunk {
  pub readonly capacity: Capacity,
  pub readonly count: Size = 0,
  pub readonly id: u64 = 0,
  buffer: List<u8>,  // The tables for choosing references, and then the packed bytes.
  internal readonly writer: Writer,
  ticks: Ticks = Ticks.new(),
  finder: Finder = Finder.new(),
  // A cursor knows its chunk by this and the id.
  internal readonly first: Point = no_point,
  last_point_at: Size = header_bits,
}
  where buffer.size == tables_size + capacity + padding
    and header_bits <= writer.end <= 8 * capacity
  claim @count <= @writer.end
  claim if @count == 0 { @ticks.last == Int.min_value() }
  claim @finder.tops(@buffer[..tables_size])
  claim @writer.is_ready(@buffer[tables_size..])
  claim has_header(@buffer[tables_size..], @writer.end)
  // The record has just what the plain reader gets from the bytes.
  claim state_after(@buffer[tables_size..], @count) == State {
    at: @writer.end,
    ticks: @ticks,
    latest: @finder.latest,
    slots: slots_in(@buffer[..tables_size]),
  }
  claim @last_point_at == state_after(@buffer[tables_size..], @count - 1).at
  claim if @count > 0 { @first == point_in(@buffer[tables_size..], 0) }
  claim every pub method { @id == old @id }

// The chunk's points, as the plain reader in codec/format.stet finds them in its bytes.
pub spec fn Chunk.contents(self) -> [Point] { points_in(@padded_bytes(), @count) }

pub spec fn points_in(bytes: [u8], count: Int) -> [Point] {
  opaque

  claim result.size == max(count, 0)
  claim every i in 0..count { result[i] == point_in(bytes, i) }

  range_list(0, count).map(i => point_in(bytes, i))
}

internal spec fn point_in(bytes: [u8], index: Int) -> Point {
  state = state_after(bytes, index + 1)
  Point { time: state.ticks.last, bits: state.latest.value }
}

// Whether this is `before`, or a later copy of it.
pub spec fn Chunk.continues(self, before: Chunk) -> Bool {
  before.id == @id
    and before.size_in_bits() <= @size_in_bits()
    and have_same_bits(before.padded_bytes(), @padded_bytes(), header_bits, before.size_in_bits())
}

// Returns an empty chunk that can hold `capacity` bytes. Give each chunk its own id, so that a
// cursor can tell them apart.
pub fn Chunk.new(capacity: Capacity, id: u64 = 0) -> Chunk {
  claim result.capacity == capacity and result.count == 0 and result.size_in_bits() == header_bits
  claim result.id == id

  var buffer = List.filled(tables_size + capacity + padding, u8(0))
  write_header(edit buffer[tables_size..], header_bits)
  Chunk { capacity, id, writer: Writer.at(buffer[tables_size..], header_bits), buffer }
}

// Makes the chunk as good as new, in the memory that it has.
internal fn Chunk.clear(edit self) {
  claim never allocates
  claim identical(self, Chunk.new(old @capacity, old @id))

  @buffer.fill(0)
  write_header(edit @buffer[tables_size..], header_bits)
  @writer = Writer.at(@buffer[tables_size..], header_bits)
  (@count, @last_point_at) = (0, header_bits)
  (@ticks, @finder, @first) = (Ticks.new(), Finder.new(), no_point)
}

internal inline fn Chunk.padded_bytes(self) -> [u8] { @buffer[tables_size..] }

// Raises the capacity, if it's lower. This allocates. The points and any cursors are unaffected.
pub fn Chunk.grow_to(edit self, capacity: Capacity) {
  claim @capacity == max(old @capacity, capacity)
  claim @contents() == (old self).contents() and @continues(old self)

  if capacity <= @capacity { return }
  @buffer.grow_to(tables_size + capacity + padding, 0)
  @capacity = capacity
  proof format.same_points((old self).padded_bytes(), @buffer[tables_size..], @writer.end, @count)
}

// Like `grow_to`, but takes no spare memory for later growth.
internal fn Chunk.grow_exactly_to(edit self, capacity: Capacity) {
  claim @capacity == max(old @capacity, capacity)
  claim @count == old @count and @bytes() == (old self).bytes()

  @buffer.reserve_exact(max(capacity - @capacity, 0))
  @grow_to(capacity)
}

// Returns the time of the last point, or none if the chunk is empty.
pub fn Chunk.last_time(self) -> Int? {
  claim result == @contents().last()?.time

  if @count == 0 { none } else { @ticks.last }
}

// Returns the last point's bits, which mean nothing if the chunk is empty.
internal inline fn Chunk.last_bits(self) -> u64 { @finder.latest.value }

// The size of the header and the points. `bytes` rounds it up to a whole byte.
pub spec fn Chunk.size_in_bits(self) -> Int { @writer.end }
