// Lemmas about a chunk's summary, and about a chain of them.

part of summary

// A decoder finds the chunk's points in any bytes that begin with the chunk's, and reaches its end
// with the last of them.
pub proof fn reads_padded(chunk: Summary, padded: [u8], count: Int) {
  spec state = state_after(padded, count)

  require chunk.count > 0, chunk.is_stored_in(padded), 0 <= count

  claim has_points(padded, chunk.size_in_bits, count) == (count <= chunk.count)
  claim if count <= chunk.count {
    (state.at == chunk.size_in_bits) == (count == chunk.count)
      and (state.at == header_bits) == (count == 0)
  }

  claim every n in 0..=chunk.count { state_after(padded, n) == state_after(chunk.bytes, n) }

  format.same_points(chunk.bytes, padded, chunk.size_in_bits, chunk.count)
  if count <= chunk.count { format.earlier_points(padded, count, chunk.count) }
}

proof fn padding_keeps_fingerprints(chunk: Summary, padded: [u8]) {
  require chunk.count > 0, chunk.is_stored_in(padded)

  claim chunk.digest == digest_of(padded, chunk.size_in_bits)
  claim every seen: Fingerprint {
    if seen.end <= chunk.size_in_bits { seen.is_of(padded) == seen.is_of(chunk.bytes) }
  }

  fingerprint.same_digest(chunk.bytes, padded, chunk.size_in_bits)
  prove every seen: Fingerprint {
    if seen.end <= chunk.size_in_bits { seen.is_of(padded) == seen.is_of(chunk.bytes) }
  } by {
    if seen.end <= chunk.size_in_bits { fingerprint.same_fingerprint(seen, chunk.bytes, padded) }
  }
}

// Where a chunk's points are, among those of the chain.
pub proof fn points_are_at(chunks: [Summary], index: Int) {
  spec chunk = chunks[index]
  spec dropped = chunks[0].start

  require 0 <= index < chunks.size, is_chain(chunks)
  decreases chunks.size

  claim points_of(chunks).size == chunks[chunks.size - 1].stop() - dropped
  claim dropped <= chunk.start and chunk.stop() <= chunks[chunks.size - 1].stop()
  claim points_of(chunks)[chunk.start - dropped..chunk.stop() - dropped] == chunk.points()

  older = chunks[..chunks.size - 1]
  if older.size > 0 { points_are_at(older, min(index, older.size - 1)) }
}

pub spec fn is_in_order(points: [Point]) -> Bool {
  every j in 0..points.size {
    every i in 0..j { points[i].time <= points[j].time }
  }
}

pub proof fn chunk_is_in_order(chunk: Summary) {
  require chunk.count > 0
  claim is_in_order(chunk.points())

  prove every j in 0..chunk.count {
    every i in 0..j { chunk.points()[i].time <= chunk.points()[j].time }
  } by {
    format.earlier_points(chunk.bytes, j + 1, chunk.count)
  }
}

pub proof fn chain_is_in_order(chunks: [Summary]) {
  require is_chain(chunks)
  decreases chunks.size
  claim is_in_order(points_of(chunks))

  if chunks.last() is some(last) {
    older = chunks[..chunks.size - 1]
    chunk_is_in_order(last)
    chain_is_in_order(older)
    if older.size > 0 { points_are_at(older, older.size - 1) }
  }
}

pub proof fn last_is_latest(chunks: [Summary]) {
  spec points = points_of(chunks)

  require is_chain(chunks), chunks.size > 0

  claim every point in points { point.time <= chunks[chunks.size - 1].last_time }

  chain_is_in_order(chunks)
  prove points[points.size - 1].time == chunks[chunks.size - 1].last_time
}

// A chunk's bytes come right after those of the chunks before it.
pub proof fn one_more_chunk(chunks: [Summary], index: Int) {
  spec before = bytes_of(chunks[..index])

  require 0 <= index < chunks.size

  claim bytes_of(chunks[..index + 1]) == before + chunks[index].bytes
  claim bytes_of(chunks) == before + chunks[index].bytes + bytes_of(chunks[index + 1..])
}

pub proof fn size_of_bytes(chunks: [Summary]) {
  claim bytes_of(chunks).size == chunks.sum(chunk => chunk.bytes.size)
}
