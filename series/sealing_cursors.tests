import ../tests/helpers { hex_bytes, reading, with_checksum }

// A sealed cursor with the id 1, and a checksum that's right for whatever it's given.
fn cursor_by_hand(knows_last: u8, passed: u64, time: Int, bits: u64) -> List<u8> {
  var bytes: List<u8> = [4, knows_last]
  for word in [1, passed, u64.wrap(time), bits] { bytes.put_le64(word) }
  with_checksum(bytes)
}

test "a sealed cursor has the layout that's described" {
  (series, _, cursor) = cursor_ahead_of_save()
  expect cursor.sealed_bytes() == cursor_by_hand(1, 3, 1030, 21.4.bits())
  expect series.cursor().sealed_bytes() == cursor_by_hand(0, 0, 0, 0)
}

test "a sealed cursor answers as the saved one does" {
  var series = steady_series(60, max_chunks: 3), saved = series.cursor()
  for _ in 0..40 { expect saved.next(series) is not none }
  var cursor = if each(false, true) { saved.reloaded() } else { copy saved }
  var other = Series.new(28, 3, id: 8)
  other.fill_to(60)
  expect cursor.next(other) fails :wrong_series
  expect cursor.next(steady_series(39, max_chunks: 3)) fails :wrong_series
  if each(false, true) {
    expect cursor.catch_up(Series.from_bytes(series.sealed_bytes(), 8192, 3))
      == steady_points(1600, 1885)
  } else {
    series.fill_to(110)
    expect cursor.next(series) fails :missed(14)
    expect cursor.next(series) == reading(1810, 1.0)
  }
}

test "a cursor that has given no point is sealed and loaded too" {
  var cursor = steady_series(0).cursor().reloaded()
  expect cursor.next(steady_series(60, max_chunks: 3)) == reading(1000, 1.0)
}

test "so is one that has just missed points" {
  var cursor = steady_series(0, max_chunks: 3).cursor()
  series = steady_series(110, max_chunks: 3)
  expect cursor.next(series) fails :missed(54)
  sealed =
    hex_bytes("04 00 0700000000000000 3600000000000000 0000000000000000 0000000000000000 70e96d5a")
  expect cursor.sealed_bytes() == sealed

  var loaded = SeriesCursor.from_bytes(sealed)
  expect loaded.next(series) == reading(1810, 1.0)
}

test "a last point of zeros is still a point" {
  var series = steady_series(0, max_chunks: 3), other = copy series, cursor = series.cursor()
  series.append(0, 0.0)
  expect cursor.next(series) == reading(0, 0.0)
  sealed =
    hex_bytes("04 01 0700000000000000 0100000000000000 0000000000000000 0000000000000000 b3cf3adc")
  expect cursor.sealed_bytes() == sealed

  var loaded = SeriesCursor.from_bytes(sealed)
  other.append_each([(0, 1.0), (15, 1.0)])
  expect loaded.next(other) fails :wrong_series
  series.append(15, 1.0)
  expect loaded.next(series) == reading(15, 1.0)
}

test "a sealed cursor with a changed byte, a cut or an extra byte is damaged" {
  sealed = cursor_ahead_of_save().2.sealed_bytes()
  expect sealed.size <= 64
  for at in 0..sealed.size {
    expect SeriesCursor.from_bytes(sealed[..at]) fails :wrong_size
    for flipped in 1..256 {
      var changed = copy sealed
      changed[at] ^= u8(flipped)
      if at == 0 {
        expect SeriesCursor.from_bytes(changed) fails :unknown_version(_)
      } else {
        expect SeriesCursor.from_bytes(changed) fails :bad_checksum
      }
    }
  }

  expect SeriesCursor.from_bytes(sealed + [0]) fails :wrong_size
}

test "a sealed cursor doesn't load as a chunk or a series, nor the reverse" {
  (series, _, cursor) = cursor_ahead_of_save()
  expect Chunk.from_bytes(cursor.sealed_bytes()) fails :unknown_version(4)
  expect Series.from_bytes(cursor.sealed_bytes(), 4096, 24) fails :unknown_version(4)
  expect SeriesCursor.from_bytes(series.sealed_bytes()) fails :unknown_version(3)
  expect SeriesCursor.from_bytes(Chunk.new(28).bytes()) fails :unknown_version(1)
  expect SeriesCursor.from_bytes(Chunk.new(28).sealed_bytes()) fails :unknown_version(2)
}

test "a place that no cursor could have is damage even with a right checksum, and any other loads" {
  for forged in [
    cursor_by_hand(0, 1 << 63, 0, 0),
    cursor_by_hand(1, 0, 5, 5),
    cursor_by_hand(2, 3, 0, 0),
    cursor_by_hand(0, 3, 1, 0),
    cursor_by_hand(0, 3, 0, 1),
  ] {
    expect SeriesCursor.from_bytes(forged) fails :bad_place
  }

  for sound in [cursor_by_hand(1, 1, 0, 0), cursor_by_hand(1, (1 << 63) - 1, -5, u64.max_value())] {
    expect SeriesCursor.from_bytes(sound).sealed_bytes() == sound
  }
}

test "a damaged cursor says what's wrong" {
  expect "{DamagedCursor.wrong_size}" == "the cursor is cut short, or has extra bytes"
  expect "{DamagedCursor.unknown_version(5)}" == "the cursor's format has the unknown version 5"
  expect "{DamagedCursor.bad_checksum}" == "the cursor doesn't match its checksum"
  expect "{DamagedCursor.bad_place}" == "the cursor has an impossible place or last point"
}
