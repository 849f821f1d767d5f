// Makes points and saved bytes by hand, for the other tests. None of it calls the code that saves.

import codec
import crc
import ../seriespack { Point }

pub fn reading(time: Int, value: F64) -> Point { Point { time, bits: value.bits() } }

// Spaces mean nothing.
pub fn hex_bytes(written: Str) -> List<u8> {
  codec.from_hex(written.replace(" ", "")) else panic("a test writes valid hex")
}

// Builds a chunk's plain bytes from its points' bits, each 0 or 1, in the order that they're
// written.
pub fn plain_bytes(bits: [u8]) -> List<u8> {
  var bytes = List<u8>()
  bytes.put_le64(u64(64 + bits.size) * 256 + 1)
  bytes.grow_by((bits.size + 7) / 8, 0)
  for i, bit in bits { bytes[8 + i / 8] |= bit << (i % 8) }
  bytes
}

// Ends any bytes with a checksum that's right for them.
pub fn with_checksum(bytes: [u8]) -> List<u8> { concat([bytes, crc.crc32(0, bytes).le_bytes()]) }
