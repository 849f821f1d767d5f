// What the saved forms of a chunk, a series and a cursor have in common.
//
// Each begins with a version, which tells it from the others. In a chunk's and a series', that's
// the low byte of a little-endian word whose other 7 bytes are a size. A sealed form ends with the
// CRC-32 (gzip's) of all that came before, which is little-endian too.

import crc

// These have to differ, so that no form loads as another. A new one takes the next number.
pub const plain_chunk_version = 1
pub const sealed_chunk_version = 2
pub const series_version = 3
pub const cursor_version = 4

pub const checksum_size = 4

// A chunk's size is in bits, and a series' in bytes.
pub data Header { version: u8, size: Size }

// Returns none if there are fewer than 8 bytes.
pub inline fn read_header(bytes: [u8]) -> Header? {
  word = try bytes.le64(0)
  Header { version: bytes[0], size: Int(word >> 8) }
}

pub inline fn write_header(edit bytes: [u8], version: u8, size: Size) {
  require 8 <= bytes.size, size < 1 << 56
  claim bytes[0] == version and Int(bytes.load_le64(0) >> 8) == size
  claim every i in 8..bytes.size { bytes[i] == (old bytes)[i] }

  bytes.store_le64(0, (u64(size) << 8) | u64(version))
}

// Whether bytes end with the checksum of the rest.
pub spec fn has_checksum(bytes: [u8]) -> Bool {
  bytes.size >= 4 and bytes.load_le32(bytes.size - 4) == crc.crc32_of(0, bytes[..bytes.size - 4])
}

pub inline fn add_checksum(edit bytes: List<u8>) {
  claim has_checksum(bytes) and bytes[..bytes.size - 4] == old bytes

  bytes.put_le32(crc.crc32(0, bytes))
}

pub fn checksum_matches(bytes: [u8]) -> Bool {
  require checksum_size <= bytes.size
  claim result == has_checksum(bytes)

  covered = bytes.size - checksum_size
  bytes.load_le32(covered) == crc.crc32(0, bytes[..covered])
}

// The checksum shows a change to any byte before it, and a change to itself.
pub proof fn change_breaks_checksum(sealed: [u8], at: Int, byte: u8) {
  spec covered = sealed.size - 4

  require has_checksum(sealed), 0 <= at < sealed.size, byte != sealed[at]

  claim not has_checksum(sealed.with_item_at(at, byte))

  if at < covered { crc.crc32_shows_change(0, sealed[..covered], at, byte) }
}
