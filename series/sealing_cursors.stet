// Saves a cursor, and loads it again. The sealed form has 38 bytes, and each number is
// little-endian:
//
//   1 byte    the version, which is 4
//   1 byte    1 if the cursor knows its last point, or else 0
//   8 bytes   the series' id
//   8 bytes   the number of points that the cursor has passed
//   8 bytes   the last point's time, in two's complement, or 0 if it knows none
//   8 bytes   the last point's bits, or 0 if it knows none
//   4 bytes   the CRC-32 (gzip's) of all that came before

part of series

const cursor_size = 38
const knows_last_at = 1
const cursor_id_at = 2
const passed_at = 10
const last_time_at = 18
const last_bits_at = 26

// Why bytes aren't a sealed cursor.
pub type DamagedCursor = wrong_size | unknown_version(u8) | bad_checksum | bad_place

DamagedCursor is Shown {
  fn text(self) -> Text {
    match self {
      :wrong_size => "the cursor is cut short, or has extra bytes"
      :unknown_version(found) => "the cursor's format has the unknown version {found}"
      :bad_checksum => "the cursor doesn't match its checksum"
      :bad_place => "the cursor has an impossible place or last point"
    }
  }
}

// Whether bytes have a sealed cursor's version and size, and end with the checksum of the rest.
pub spec fn has_cursor_seal(bytes: [u8]) -> Bool {
  bytes.size == 38 and bytes[0] == 4 and envelope.has_checksum(bytes)
}

pub spec fn SeriesCursor.is_sealed_as(self, bytes: [u8]) -> Bool {
  has_cursor_seal(bytes)
    and bytes[1] == Int(@last is not none)
    and bytes.load_le64(2) == @id
    and bytes.load_le64(10) == @passed
    and bytes.le_i64(18) == (@last?.time else 0)
    and bytes.load_le64(26) == (@last?.bits else 0)
}

// Returns the cursor as it stands, to be saved or sent. Save it before its series, since a cursor
// that's ahead of the series' save fails as the wrong series. This allocates.
pub fn SeriesCursor.sealed_bytes(self) -> List<u8> {
  claim never panics
  claim @is_sealed_as(result)

  last = @last else no_point
  var sealed = List<u8>()
  sealed.reserve(cursor_size)
  sealed.push(cursor_version)
  sealed.push(u8(Int(@last is not none)))
  sealed.put_le64(@id)
  sealed.put_le64(u64(@passed))
  sealed.put_le64(u64.wrap(last.time))
  sealed.put_le64(last.bits)
  envelope.add_checksum(edit sealed)
  sealed
}

// Loads what `sealed_bytes` returned. Its first read decodes the chunk that it's in, up to its
// place.
pub fn SeriesCursor.from_bytes(bytes: [u8]) -> SeriesCursor fails DamagedCursor {
  claim never panics
  claim terminates
  claim if succeeds { result.is_sealed_as(bytes) }
  claim every saved: SeriesCursor {
    if saved.is_sealed_as(bytes) { succeeds }
  }

  // It has read from no chunk, so none can fool it.
  claim if succeeds {
    every series: Series {
      result.comes_from(series) and result.follows(series) == result.has_place_in(series)
    }
  }

  found = bytes.first() else fail :wrong_size
  if found != cursor_version { fail :unknown_version(found) }
  if bytes.size != cursor_size { fail :wrong_size }
  if not envelope.checksum_matches(bytes) { fail :bad_checksum }

  passed = Int.of(bytes.load_le64(passed_at)) else fail :bad_place
  point = Point {
    time: Int.wrap(bytes.load_le64(last_time_at)),
    bits: bytes.load_le64(last_bits_at),
  }

  last: Point? = match bytes[knows_last_at] {
    0 if point == no_point => none
    1 if passed > 0 => point
    else => fail :bad_place
  }

  SeriesCursor { id: bytes.load_le64(cursor_id_at), passed, last }
}
