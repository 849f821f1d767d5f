// Records two hours of a thermometer in chunks of 256 bytes, while an alarm watches the chunk
// that's still growing. Then it reads the sealed chunks back.

import seriespack { Chunk, Cursor }

const chunk_size = 256
const alarm_level = 23.0

// A reading in steps of 0.1 that's warmest after an hour.
fn temperature(seconds: Int) -> F64 { F64(230 - (seconds - 3600).abs() / 120) / 10.0 }

fn main() {
  var saved = List<List<u8>>(), chunk = Chunk.new(chunk_size, id: 1)
  var alarm = Cursor.new(), has_rung = false
  for time in 0..7200 by 15 {
    chunk.append(time, temperature(time)) catch :full {
      // A cursor belongs to one chunk, so the next chunk gets a new id and a new cursor.
      saved.push(chunk.sealed_bytes())
      (chunk, alarm) = (Chunk.new(chunk_size, id: chunk.id + 1), Cursor.new())
      chunk.append(time, temperature(time))
    }

    while alarm.next(chunk) is some(point) {
      if point.value() >= alarm_level and not has_rung {
        Console.print("alarm: {point.value()} degrees at {point.time}")
        has_rung = true
      }
    }
  }

  chunk.append(60, 99.9) catch refusal { Console.print("refused: {refusal}") }
  saved.push(chunk.sealed_bytes())

  for bytes in saved {
    loaded = Chunk.from_bytes(bytes)
    mean = loaded.points().map(point => point.value()).sum() / F64(loaded.count)
    Console.print(
      "chunk {loaded.id}: {loaded.count} points in {bytes.size} bytes, with a mean of {mean.to_fixed(2)}"
    )
  }
}
