# seriespack
Packs timestamps and floating-point readings into chunks that you can read while they grow. Each
timestamp is stored as the change in its spacing, and each value as its XOR with one of the last 128
that differed from the one before. A steady series costs 2 bits a point.

Add it to a Stet program with `stet add PATH/TO/THIS/FOLDER metrics/seriespack`, and then:

```stet
import metrics/seriespack { Chunk, Cursor }

fn main() {
  var chunk = Chunk.new(4096)  // The most bytes that it will hold.
  chunk.append(1000, 21.3)
  chunk.append(1015, 21.4)
  chunk.append(990, 20.0) catch refusal { Console.print("{refusal}") }

  // A cursor goes on from where it stopped, as the chunk grows.
  var cursor = Cursor.new()
  while cursor.next(chunk) is some(point) { Console.print("{point.time} {point.value()}") }
  chunk.append(1030, 21.3)
  while cursor.next(chunk) is some(point) { Console.print("then {point.time} {point.value()}") }

  loaded = Chunk.from_bytes(chunk.bytes())
  for point in loaded.points() { Console.print("loaded {point.time} {point.value()}") }
}
```

demo/main.stet goes on to a new chunk when one is full. Build it with `stet build demo/main.stet`.

| Call | What it does |
|-|-|
| `Chunk.new(capacity)` | Makes an empty chunk that holds that many bytes, at least 28. |
| `append(time, value)` | Adds a point. The time is any Int, in any unit. It fails with `:out_of_order` if the time is earlier than the last, or else with `:full` if the point doesn't fit. |
| `append_bits(time, bits)` | The same, for a value's bit pattern. |
| `grow_to(capacity)` | Makes more room. A chunk never grows by itself, and a point takes at most 20 bytes. |
| `count`, `capacity`, `last_time()` | Say what the chunk holds, and can hold. |
| `points()` | Iterates over the points so far. Each has `time`, `bits` and `value()`. |
| `Cursor.new()`, `cursor.next(chunk)` | Reads the next point, or returns none for now. Keep each cursor to one chunk. |
| `bytes()` | Borrows the packed bytes, at any time. |
| `Chunk.from_bytes(bytes)` | Loads them, or fails with `Damaged`. Call `grow_to` to append more. |

**NaN patterns.** Stet's F64 has only one NaN. To keep a particular pattern, such as a marker for a
stale series, use `append_bits` and `point.bits`.

**The format** is described at the top of seriespack.stet, codec/ticks.stet and codec/values.stet.
It has no checksum, so damaged bytes may load as wrong points.

## Size and speed
These are from test/millions.stet, with ten million points of each series, on one core of a busy,
shared 2.1 GHz Xeon. The times of all but the first series are up to 2 ms early or late. Unpacked, a
point is 128 bits.

| Series | Bits a point | Append | Load | Read |
|-|-:|-:|-:|-:|
| One value, on time | 2.0 | 10 ns | 3 ns | 5 ns |
| One value | 6.5 | 10 ns | 6 ns | 7 ns |
| A temperature that drifts in steps of 0.1 | 12.9 | 24 ns | 14 ns | 14 ns |
| A counter | 20.2 | 27 ns | 17 ns | 15 ns |
| A noisy percentage | 25.4 | 32 ns | 17 ns | 19 ns |
| Random bits | 72.5 | 37 ns | 16 ns | 14 ns |

test/day.stet is a day of a monitoring program, with 10,000 series and 57.6 million points. On that
machine it takes 3.6 s to append them, 0.2 s to follow a tenth of them with cursors, and 1.1 s to
load and read them all. Its peak is 146 MB, most of which is the finished chunks' bytes.

With that many chunks, appending mostly waits for memory, and a program that begins with
`cores.use_huge_pages()` may save about a sixth of it. A cursor is quickest when it keeps up, so use
`points()` to read a whole chunk.

A chunk takes about 1.7 KB beyond its capacity, and a cursor 1.1 KB. To store many finished chunks,
keep their bytes.

## What's proved
- A point is refused as out of order exactly when it's earlier than the chunk's last time. Any other
  is accepted if 20 bytes are free, and its time becomes the last.
- A refused point leaves the chunk exactly as it was.
- A changed value is written in as many bits as the shortest code that its three candidates give,
  in a loaded chunk too. That the candidates are good ones (codec/references.stet) is only tested.
- A time can be recovered from its change in spacing, and a value from its reference and the bits
  that are kept of their XOR.
- `append_bits` and a cursor never panic, and nor does loading any bytes, which always finishes. No
  index, shift or sum in the package goes out of range.

The compiler also checks that appending, and reading with a cursor, never allocate.

## What's only tested
- That every point comes back bit for bit from the packed bytes, through `points()`, a cursor or a
  reload. tests/model.tests compares the bytes with a plain coder's, under generated appends,
  refusals, reads and reloads. Other tests cover negative zero, NaN patterns and extreme times.
- That a steady series costs 2 bits a point, and that a chunk is full only if the point doesn't fit.
- Which damaged bytes are refused, and that a cursor notices the wrong chunk. tests/reader.tests
  compares loading and reading with a plain reader's, on random codes and damaged ones.

`points()` checks at run time that each point is valid and in order, and would panic at one that
wasn't.
