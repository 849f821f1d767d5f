import random

fn digest(bytes: [u8], end: Size) -> u64 { extend(0, bytes, header_bits, end) }

test "a fingerprint shows a change to any one of its bits, and none to those after them" (
  seed: u8,
) {
  var rng = random.new(Int(seed))
  bytes = List.filled_by(64, _ => u8(rng.below(256)))
  seen = rng.between(header_bits, 320)
  end = rng.between(seen, 384)
  fingerprint = Fingerprint.of(bytes, seen, digest(bytes, seen))
  for at in header_bits..end {
    var changed = copy bytes
    changed[at / 8] ^= u8(1) << (at % 8)
    expect fingerprint.matches(changed, end, digest(changed, end)) == (at >= seen)
  }

  expect seen == header_bits or not fingerprint.matches(bytes, seen - 1, digest(bytes, seen - 1))
}

test "a digest differs for any two bits that are set, wherever they are" {
  var digests = Set<u64>()
  for first in header_bits..384 {
    for second in header_bits..=first {
      var bytes = List.filled(64, u8(0))
      for at in [first, second] { bytes[at / 8] |= u8(1) << (at % 8) }
      digests.add(digest(bytes, 384))
    }
  }

  expect digests.size == 320 * 321 / 2
}
