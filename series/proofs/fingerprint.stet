// Lemmas about digests and fingerprints.

part of fingerprint

// A digest depends on neither the header nor what comes after the end.
pub proof fn same_digest(a: [u8], b: [u8], end: Int) {
  require 0 <= end, have_same_bits(a, b, header_bits, end)
  decreases end
  claim digest_of(a, end) == digest_of(b, end)

  if end >= 128 {
    stream.same_field(a, b, header_bits, end, 64 * (end / 64 - 1), 64)
    same_digest(a, b, end - 64)
  }
}

// Nor does a fingerprint.
pub proof fn same_fingerprint(seen: Fingerprint, a: [u8], b: [u8]) {
  require have_same_bits(a, b, header_bits, seen.end)
  claim seen.is_of(a) == seen.is_of(b)

  same_digest(a, b, seen.end)
  stream.same_field(a, b, header_bits, seen.end, 64 * (seen.end / 64), seen.end % 64)
}
