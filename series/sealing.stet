// Saves a series, and loads it again. In the sealed form, each number is little-endian:
//
//   1 byte    the version, which is 3
//   7 bytes   the size of the whole form, in bytes
//   8 bytes   the series' id
//   8 bytes   the number of points that it has dropped
//   the rest  each chunk's plain bytes (chunk/saving.stet), oldest first. None of them is empty,
//             and each begins with its own size
//   4 bytes   the CRC-32 (gzip's) of all that came before
//
// A series whose points have all expired has no chunks. In their place it has the time of its last
// point, as 8 bytes in two's complement. A chunk with a point in it is always longer than that.

part of series

const id_at = 8
const dropped_at = 16
const chunks_at = 24
const time_size = 8

// No real series has accepted more. Forged bytes that did could make a later append overflow.
pub const max_loaded_points = 1 << 62

// Why bytes aren't a sealed series. `bad_chunk` has the number of good chunks that came before.
pub type DamagedSeries =
  | wrong_size
  | unknown_version(u8)
  | bad_checksum
  | bad_chunk(Size)
  | bad_count

DamagedSeries is Shown {
  fn text(self) -> Text {
    match self {
      :wrong_size => "the series is cut short, or has extra bytes"
      :unknown_version(found) => "the series' format has the unknown version {found}"
      :bad_checksum => "the series doesn't match its checksum"
      :bad_chunk(index) => "the series is damaged at chunk {index}"
      :bad_count => "the series has an impossible number of points"
    }
  }
}

// The bytes are sound, but only load with at least these two numbers.
pub data DoesNotFit { capacity: Int, max_chunks: Int }

DoesNotFit is Shown {
  fn text(self) -> Text {
    "the series needs {@max_chunks.with_noun("chunk", "chunks")} of {@capacity} bytes"
  }
}

// Whether bytes have the sealed form's version and size, and end with the checksum of the rest.
pub spec fn has_series_seal(bytes: [u8]) -> Bool {
  bytes.size >= 28
    and bytes[0] == 3
    and Int(bytes.load_le64(0) >> 8) == bytes.size
    and envelope.has_checksum(bytes)
}

pub spec fn Series.is_sealed_as(self, bytes: [u8]) -> Bool {
  has_series_seal(bytes)
    and bytes.load_le64(8) == @id
    and bytes.load_le64(16) == @dropped()
    and match @expired_time {
      some(time) => bytes.size == 36 and bytes.le_i64(24) == time
      none => bytes[24..bytes.size - 4] == bytes_of(@chunks())
    }
}

pub spec fn Series.fits(self, capacity: Int, max_chunks: Int) -> Bool {
  @chunks().size <= max_chunks and @chunks().all(chunk => chunk.bytes.size <= capacity)
}

// Whether the series is sealed with these chunks and this dropped count, and hasn't too many points
// to load.
spec fn Series.is_packed_as(self, packed: [u8], dropped: u64) -> Bool {
  @expired_time is none
    and packed == bytes_of(@chunks())
    and dropped == @dropped()
    and @accepted() <= max_loaded_points
}

// Returns the series as it stands, to be saved or sent. It's 28 bytes more than the packed size,
// or 36 if every point has expired. This allocates.
pub fn Series.sealed_bytes(self) -> List<u8> {
  claim never panics
  claim @is_sealed_as(result)

  var sealed = List<u8>()
  sealed.reserve(chunks_at + max(@packed_size(), time_size) + checksum_size)
  sealed.put_le64(0)  // The header, which is written once the size is known.
  sealed.put_le64(@id)
  sealed.put_le64(u64(@dropped()))
  match @expired_time {
    some(time) => sealed.put_le64(u64.wrap(time))
    none => @put_chunks(edit sealed)
  }

  size = sealed.size + checksum_size
  envelope.write_header(edit sealed, series_version, size)
  envelope.add_checksum(edit sealed)
  sealed
}

fn Series.put_chunks(self, edit sealed: List<u8>) {
  claim sealed == old sealed + bytes_of(@chunks())
  claim sealed.size == (old sealed).size + @packed_size()

  for index in 0..@chunk_count() {
    invariant sealed == old sealed + bytes_of(@chunks()[..index])

    sealed.extend(@padded_bytes(index)[..@chunk(index).size()])
  }

  proof summary.size_of_bytes(@chunks())
}

// Loads what `sealed_bytes` returned, and checks every point. The two numbers may differ from the
// saved series'. Its chunks keep their points, and the newest goes on filling to this capacity.
pub fn Series.from_bytes(bytes: [u8], capacity: Capacity, max_chunks: MaxChunks) -> Series
    fails DamagedSeries | DoesNotFit {
  require max_chunks * capacity <= 1 << 48
  claim never panics
  claim terminates
  claim if not has_series_seal(bytes) { fails DamagedSeries }
  claim if succeeds {
    result.is_sealed_as(bytes) and result.limits() == (capacity, max_chunks)
  }

  claim every saved: Series {
    if saved.is_sealed_as(bytes) and saved.dropped() + saved.count() <= max_loaded_points {
      if saved.fits(capacity, max_chunks) {
        succeeds
          and identical(result.chunks(), saved.chunks())
          and result.last_accepted_time() == saved.last_accepted_time()
      } else {
        fails DoesNotFit
      }
    }
  }

  check_seal(bytes)
  packed = bytes[chunks_at..bytes.size - checksum_size]
  (id, dropped) = (bytes.load_le64(id_at), bytes.load_le64(dropped_at))
  proof chunks_are_longer_than_a_time()
  if dropped > 0 and packed.size == time_size {
    last_time = Int.wrap(packed.load_le64(0))
    return load_emptied(id, dropped, last_time, capacity, max_chunks)
  }

  chunks = check_chunks(packed, dropped)
  check_fit(chunks, capacity, max_chunks)
  last = chunks.last() else return Series.new(capacity, max_chunks, id)
  proof summary.one_more_chunk(chunks, chunks.size - 1)
  last_at = packed.size - last.size()
  finished = load_finished(chunks[..chunks.size - 1], packed[..last_at], capacity, max_chunks - 1)
  newest = load_newest(proof_only(last), packed[last_at..], capacity)
  prove identical(chunks_of(finished, newest, last.start), chunks)
  Series { id, newest, newest_start: last.start, newest_digest: last.digest, finished }
}

fn check_seal(bytes: [u8]) fails DamagedSeries {
  claim succeeds == has_series_seal(bytes)

  header = envelope.read_header(bytes) else fail :wrong_size
  if header.version != series_version { fail :unknown_version(header.version) }
  if header.size != bytes.size or bytes.size < chunks_at + checksum_size { fail :wrong_size }
  if not envelope.checksum_matches(bytes) { fail :bad_checksum }
}

// Returns the summaries of the chunks whose plain bytes these are, once it has checked them all.
fn check_chunks(packed: [u8], dropped: u64) -> List<Summary> fails DamagedSeries {
  claim if succeeds {
    is_chain(result) and bytes_of(result) == packed and dropped == (result.first()?.start else 0)
  }

  claim if succeeds and result.last() is some(last) { last.stop() <= max_loaded_points }
  claim every saved: Series {
    if saved.is_packed_as(packed, dropped) { succeeds and identical(result, saved.chunks()) }
  }

  proof saved_chunk_is_next(packed, dropped, [])
  if dropped > max_loaded_points or (dropped > 0 and packed.is_empty()) { fail :bad_count }
  var chunks = List<Summary>(), start = Int(dropped), at = 0
  while at < packed.size {
    invariant 0 <= at <= packed.size and bytes_of(chunks) == packed[..at] and is_chain(chunks)
    invariant start == (chunks.last()?.stop() else Int(dropped)) and start <= max_loaded_points
    invariant chunks.is_empty() or chunks[0].start == dropped
    invariant every saved: Series {
      if saved.is_packed_as(packed, dropped) { chunks.is_prefix_of(saved.chunks()) }
    }

    decreases packed.size - at

    proof saved_chunk_is_next(packed, dropped, chunks)
    chunk = first_chunk_in(packed[at..], start) else fail :bad_chunk(chunks.size)
    if chunks.last() is some(previous) and chunk.first_time < previous.last_time {
      fail :bad_chunk(chunks.size)
    }

    if chunk.stop() > max_loaded_points { fail :bad_count }
    chunks.push(chunk)
    (start, at) = (chunk.stop(), at + chunk.size())
  }

  proof saved_chunk_is_next(packed, dropped, chunks)
  chunks
}

// Returns the summary of the chunk that the bytes begin with, or none if it's damaged or empty.
fn first_chunk_in(bytes: [u8], start: Start) -> Summary? {
  claim if result is some(found) {
    found.count > 0 and found.start == start and appears_at(bytes, found.bytes, 0)
  }

  claim every saved: Summary {
    if saved.count > 0 and saved.start == start and appears_at(bytes, saved.bytes, 0) {
      result is some(found) and identical(found, saved)
    }
  }

  size_in_bits = (try envelope.read_header(bytes)).size
  chunk = Chunk.from_bytes(try bytes.slice(0, (size_in_bits + 7) / 8)) catch _ { return none }
  if chunk.count == 0 { none } else { Summary.of(chunk, start) }
}

fn check_fit(chunks: [Summary], capacity: Capacity, max_chunks: MaxChunks) fails DoesNotFit {
  claim succeeds == (chunks.size <= max_chunks and chunks.all(each => each.bytes.size <= capacity))

  var needed = seriespack.min_capacity
  for chunk in chunks { needed = max(needed, chunk.size()) }

  if needed > capacity or chunks.size > max_chunks {
    fail DoesNotFit { capacity: needed, max_chunks: chunks.size }
  }
}

// Returns a series whose points have all expired.
fn load_emptied(
  id: u64,
  dropped: u64,
  last_time: Int,
  capacity: Capacity,
  max_chunks: MaxChunks,
) -> Series fails DamagedSeries {
  require dropped > 0, max_chunks * capacity <= 1 << 48

  if dropped > max_loaded_points { fail :bad_count }
  Series {
    ..Series.new(capacity, max_chunks, id),
    newest_start: Int(dropped),
    expired_time: last_time,
  }
}

// Returns a ring of chunks that have been checked, given their plain bytes end to end.
fn load_finished(chunks: [Summary], packed: [u8], capacity: Capacity, slot_count: Size) -> Ring {
  require chunks.size <= slot_count, slot_count * capacity <= 1 << 48
  proved require packed == bytes_of(chunks), chunks.all(chunk => chunk.bytes.size <= capacity)
  claim identical(result.chunks(), chunks)
  claim result.capacity == capacity and result.slot_count() == slot_count

  var finished = Ring.new(capacity, slot_count), at = 0
  for index, chunk in chunks {
    invariant identical(finished.chunks(), chunks[..index]) and at == bytes_of(chunks[..index]).size

    proof summary.one_more_chunk(chunks, index)
    finished.push(chunk, packed[at..at + chunk.size()])
    at += chunk.size()
  }

  finished
}

// Rebuilds a chunk that has been checked, so that it can go on filling.
fn load_newest(saved: ProofOnly<Summary>, plain: [u8], capacity: Capacity) -> Chunk {
  proved require saved.count > 0, plain == saved.bytes, plain.size <= capacity
  claim identical(Summary.of(result, saved.start), saved) and result.capacity == capacity

  prove seriespack.is_saved_chunk(seriespack.plain_form(plain), saved.count)
  var newest = Chunk.from_bytes(plain) catch _ { panic("the chunk has been checked") }
  newest.grow_exactly_to(capacity)
  newest
}
