// Tells whether a chunk still begins with the bits that a cursor saw in it, in time that goes by
// what has been appended since.
//
// A chunk's digest is a sum with a term for each whole 64-bit word after its header, so it can be
// kept up as the chunk grows. It's never saved, and it doesn't withstand bits that are chosen to
// fool it.

part proofs/fingerprint

import ../codec/format { header_bits }
import ../codec/stream { bits_at, have_same_bits }

// The digest of the words that end at or before a bit position.
pub spec fn digest_of(bytes: [u8], end: Int) -> u64 { sum_of_terms(bytes, end / 64) }

spec fn sum_of_terms(bytes: [u8], count: Int) -> u64 {
  decreases count

  if count <= 1 { return 0 }
  index = count - 1
  sum_of_terms(bytes, index) +% term(bits_at(bytes, 64 * index, 64), u64.wrap(index))
}

// Returns the digest up to the bit position `to`, given the one up to `from`.
pub inline fn extend(digest: u64, bytes: [u8], from: Size, to: Size) -> u64 {
  require header_bits <= from <= to, to / 8 + 8 <= bytes.size
  claim (result == digest_of(bytes, to)) == (digest == digest_of(bytes, from))

  var sum = digest
  for index in from / 64..to / 64 {
    // Both sums gain the same terms, so one that began wrong never comes right.
    invariant (sum == sum_of_terms(bytes, index)) == (digest == digest_of(bytes, from))

    sum +%= term(stream.peek(bytes, 64 * index), u64(index))
  }

  sum
}

// This is SplitMix64's mixer. It loses no bit, so a change to one word always changes the digest.
inline fn term(word: u64, index: u64) -> u64 {
  var mixed = word +% index *% 0x9e37_79b9_7f4a_7c15
  mixed = (mixed ^ (mixed >> 30)) *% 0xbf58_476d_1ce4_e5b9
  mixed = (mixed ^ (mixed >> 27)) *% 0x94d0_49bb_1331_11eb
  mixed ^ (mixed >> 31)
}

// What's remembered of a chunk's bits, up to a position.
pub type Fingerprint {
  pub readonly end: Size = header_bits,
  digest: u64 = 0,
  tail: u64 = 0,  // The bits after the last whole word.
} where end >= header_bits

// Whether it's the fingerprint of these bytes, up to its own end.
pub spec fn Fingerprint.is_of(self, bytes: [u8]) -> Bool {
  @digest == digest_of(bytes, @end) and @tail == tail_in(bytes, @end)
}

spec fn tail_in(bytes: [u8], end: Int) -> u64 { bits_at(bytes, 64 * (end / 64), end % 64) }

pub fn Fingerprint.new() -> Fingerprint { Fingerprint {} }

pub inline fn Fingerprint.of(bytes: [u8], end: Size, digest: u64) -> Fingerprint {
  require header_bits <= end, end / 8 + 16 <= bytes.size
  proved require digest == digest_of(bytes, end)
  claim result.end == end and result.is_of(bytes)

  Fingerprint { end, digest, tail: tail_of(bytes, end) }
}

// Whether it's the fingerprint of the start of a chunk that has that end and that digest.
pub inline fn Fingerprint.matches(self, bytes: [u8], end: Size, digest: u64) -> Bool {
  require end / 8 + 16 <= bytes.size
  proved require digest == digest_of(bytes, end)
  claim result == (@end <= end and @is_of(bytes))

  @end <= end and @tail == tail_of(bytes, @end) and extend(@digest, bytes, @end, end) == digest
}

inline fn tail_of(bytes: [u8], end: Size) -> u64 {
  require end / 8 + 16 <= bytes.size
  claim result == tail_in(bytes, end)

  stream.peek(bytes, 64 * (end / 64)) & ((u64(1) << (end % 64)) - 1)
}
