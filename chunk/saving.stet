// Saves a chunk, and loads it again. Its bytes are:
//
//   1 byte    the format's version, which is 1
//   7 bytes   the chunk's size in bits, with this header, as a little-endian number
//   the rest  for each point, the code for its time (codec/ticks.stet) and then the code for its
//             value (codec/values.stet), lowest bit first, and padded with zeros to a whole byte
//
// That's the plain form, in which a flipped bit can give wrong points. The sealed form has the
// version 2, and ends with two more little-endian numbers, which the size leaves out:
//
//   8 bytes   the chunk's id
//   4 bytes   the CRC-32 (gzip's) of all that came before

part of seriespack

// The id and the checksum.
const seal_size = 8 + checksum_size

// Why bytes couldn't be loaded. `bad_point` has the number of good points that came before.
pub type Damaged = wrong_size | unknown_version(u8) | bad_checksum | bad_point(Size)

Damaged is Shown {
  fn text(self) -> Text {
    match self {
      :wrong_size => "the chunk is cut short, or has extra bytes"
      :unknown_version(found) => "the chunk's format has the unknown version {found}"
      :bad_checksum => "the chunk doesn't match its checksum"
      :bad_point(index) => "the chunk is damaged at point {index}"
    }
  }
}

// Whether bytes are a whole chunk of `count` points, with nothing but zeros after the last.
pub spec fn is_saved_chunk(bytes: [u8], count: Int) -> Bool {
  end = end_of(bytes)
  has_header(bytes, end)
    and bytes.size == (end + 7) / 8
    and 0 <= count
    and state_after(bytes, count).is_valid
    and state_after(bytes, count).at == end
    and bits_at(bytes, end, 64) == 0
}

spec fn has_header(bytes: [u8], end: Int) -> Bool {
  bytes.size >= 8 and bytes[0] == 1 and end_of(bytes) == end
}

internal spec fn end_of(bytes: [u8]) -> Int {
  if bytes.size < 8 { 0 } else { Int(bytes.load_le64(0) >> 8) }
}

// Whether bytes have the sealed form's version, and end with the checksum of the rest.
pub spec fn has_chunk_seal(bytes: [u8]) -> Bool {
  bytes.size >= 20 and bytes[0] == 2 and envelope.has_checksum(bytes)
}

// The plain bytes that a sealed form stands for. Any others stand for themselves.
pub spec fn plain_form(bytes: [u8]) -> [u8] {
  if has_chunk_seal(bytes) { bytes[..bytes.size - 12].with_item_at(0, 1) } else { bytes }
}

pub spec fn id_in(bytes: [u8]) -> u64 {
  if has_chunk_seal(bytes) { bytes.load_le64(bytes.size - 12) } else { 0 }
}

// Returns the chunk as it stands, without its id or a checksum. It's at most `capacity` bytes.
pub fn Chunk.bytes(self) -> [u8] {
  claim result.size == (@size_in_bits() + 7) / 8 and result.size <= @capacity
  claim is_saved_chunk(result, @count) and points_in(result, @count) == @contents()
  claim plain_form(result) == result

  proof bytes_are_saved(self, @padded_bytes()[..(@writer.end + 7) / 8])
  @padded_bytes()[..(@writer.end + 7) / 8]
}

// Returns the chunk as it stands, to be saved or sent. It's 12 bytes longer than `bytes`, since it
// has the id, and a checksum that shows damage. This allocates.
pub fn Chunk.sealed_bytes(self) -> List<u8> {
  claim has_chunk_seal(result) and plain_form(result) == @bytes() and id_in(result) == @id

  var sealed = List<u8>()
  sealed.reserve(@bytes().size + seal_size)
  sealed.extend(@bytes())
  sealed[0] = sealed_chunk_version
  sealed.put_le64(@id)
  envelope.add_checksum(edit sealed)
  sealed
}

// Loads what `sealed_bytes` or `bytes` returned, and checks every point. Plain bytes load with the
// id 0. To append more, call `grow_to` first.
pub fn Chunk.from_bytes(bytes: [u8]) -> Chunk fails Damaged {
  spec plain = plain_form(bytes)

  claim never panics
  claim terminates
  claim every count: Size {
    if is_saved_chunk(plain, count) { succeeds and result.count == count }
  }

  claim if succeeds {
    is_saved_chunk(plain, result.count) and result.bytes() == plain
  }

  claim if succeeds {
    result.contents() == points_in(plain, result.count) and result.id == id_in(bytes)
  }

  claim if succeeds { result.capacity == max(plain.size, min_capacity) }

  (end, id) = check_envelope(bytes)
  replay_points(bytes[..(end + 7) / 8], end, id)
}

// Checks all but the points, and returns the bit position where those end, and the id.
fn check_envelope(bytes: [u8]) -> (Size, u64) fails Damaged {
  spec plain = plain_form(bytes)
  spec size_in_bits = end_of(plain)

  claim succeeds
    == (has_header(plain, size_in_bits)
      and header_bits <= size_in_bits
      and plain.size == (size_in_bits + 7) / 8)
  claim if succeeds { result == (size_in_bits, id_in(bytes)) }

  header = envelope.read_header(bytes) else fail :wrong_size
  is_sealed = match header.version {
    envelope.plain_chunk_version => false
    envelope.sealed_chunk_version => true
    else => fail :unknown_version(header.version)
  }

  size = if is_sealed { bytes.size - seal_size } else { bytes.size }
  if header.size < header_bits or (header.size + 7) / 8 != size { fail :wrong_size }
  if is_sealed and not envelope.checksum_matches(bytes) { fail :bad_checksum }
  (header.size, if is_sealed { bytes.load_le64(size) } else { 0 })
}

// Decodes and checks each point, which rebuilds all that appending needs. `packed` is a chunk's
// plain bytes, except that it may have the sealed form's version.
fn replay_points(packed: [u8], end: Size, id: u64) -> Chunk fails Damaged {
  spec plain = packed.with_item_at(0, 1)

  proved require header_bits <= end, packed.size == (end + 7) / 8, has_header(plain, end)
  claim every count: Size {
    if is_saved_chunk(plain, count) { succeeds and result.count == count }
  }

  claim if succeeds {
    is_saved_chunk(plain, result.count) and result.bytes() == plain
  }

  claim if succeeds {
    result.contents() == points_in(plain, result.count) and result.id == id
  }

  claim if succeeds { result.capacity == max(plain.size, min_capacity) }

  capacity = max(packed.size, min_capacity)
  var buffer = List.filled(tables_size + capacity + padding, u8(0))
  buffer[tables_size..tables_size + packed.size].copy_from(packed)
  buffer[tables_size] = plain_chunk_version
  spec padded = buffer[tables_size..]
  proof padding_changes_nothing(plain, padded, end)

  var batch = Batch.new(), finder = Finder.new(), count = 0, first = no_point
  while batch.decoder.at < end {
    invariant 0 <= count <= batch.decoder.at <= end
    invariant buffer[tables_size..] == padded
    invariant batch.has_read(padded, end) and count == batch.count()
    invariant finder.latest == batch.decoder.latest
      and slots_in(buffer[..tables_size]) == batch.slots
    invariant if count > 0 { first == point_in(padded, 0) }
    decreases end - batch.decoder.at

    if not batch.refill(buffer[tables_size..], end) {
      prove every n: Size { not is_saved_chunk(plain, n) } by {
        if is_saved_chunk(plain, n) { only_one_count(plain, padded, end, batch.count(), n) }
      }

      fail :bad_point(count + batch.size)
    }

    if count == 0 {
      first = Point { time: batch.times[0], bits: batch.values[0] }
    }

    proof format.few_slots_change(padded, count, count + batch.size)
    count += batch.size
    finder.replay(edit buffer[..tables_size], batch.slots, batch.decoder.latest)
  }

  // A stray bit here would be mixed into the next point that's appended.
  if stream.peek(buffer[tables_size..], end) != 0 { fail :bad_point(count) }
  proof {
    stream.zeros_fill_byte(padded, end)
    same_contents(padded, plain, end, count)
    prove every n: Size {
      if is_saved_chunk(plain, n) { n == count }
    } by {
      only_one_count(plain, padded, end, count, n)
    }
  }

  Chunk {
    capacity,
    count,
    id,
    writer: Writer.at(buffer[tables_size..], end),
    buffer,
    ticks: batch.decoder.ticks,
    finder,
    first,
    last_point_at: batch.last_point_at,
  }
}

inline fn write_header(edit bytes: [u8], end: Size) {
  require 8 <= bytes.size, end < 1 << 56
  claim has_header(bytes, end)
  claim every i in 8..bytes.size { bytes[i] == (old bytes)[i] }
  claim have_same_bits(old bytes, bytes, header_bits, 8 * bytes.size)

  envelope.write_header(edit bytes, plain_chunk_version, end)
}
