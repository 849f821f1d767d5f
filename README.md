# seriespack
This Stet package keeps timestamps and floating-point readings in little memory, for programs that
monitor many things. It stores each time as the change in its spacing, and each value as its XOR
with a recent one, so a steady series costs 2 bits a point. Every point comes back bit for bit.

Most programs want a **series**, which keeps the latest points in a fixed amount of memory. It packs
them into chunks, and drops the oldest chunk when it needs room. Use a **lone chunk** only if you
manage the storage yourself, as when you archive every full chunk.

## Using a series
Add the package with `stet add PATH/TO/THIS/FOLDER metrics/seriespack`. This program then appends,
follows, reads a range, saves and restarts:

```stet
import metrics/seriespack/series { Series, SeriesCursor }

// Prints the points that are new since the cursor last read.
fn follow(edit cursor: SeriesCursor, history: Series) {
  loop {
    answer = cursor.next(history) catch :missed(count) {
      Console.print("{count} points were dropped before they were read")
      continue
    }

    point = answer else return
    Console.print("new: {point.value()} at {point.time}")
  }
}

fn main() {
  // Keep up to 24 chunks of 1,024 bytes, under an id that no other series has.
  var history = Series.new(1024, 24, id: 1)
  var cursor = history.cursor()

  history.append(1000, 21.3)
  history.append(1015, 21.4)
  history.append(990, 20.0) catch refusal { Console.print("refused: {refusal}") }
  follow(edit cursor, history)

  history.append(1030, 21.6)
  values = history.points_between(1010, 1030).map(point => point.value())
  Console.print("from 1010 to 1030: {values}")

  // Save the cursor first, and then its series.
  saved_cursor = cursor.sealed_bytes()
  saved_history = history.sealed_bytes()

  // After a restart, the cursor carries on from where it was.
  history = Series.from_bytes(saved_history, 1024, 24)
  cursor = SeriesCursor.from_bytes(saved_cursor)
  Console.print("restarted with {history.count()} points")
  follow(edit cursor, history)
}
```

It prints:

```text
refused: the point is earlier than the last one, at 1015
new: 21.3 at 1000
new: 21.4 at 1015
from 1010 to 1030: [21.4, 21.6]
restarted with 3 points
new: 21.6 at 1030
```

demo/main.stet is a longer example, with one cursor that keeps up and one that falls behind.

| Call | What it does |
|-|-|
| `Series.new(capacity, max_chunks, id)` | Makes an empty series, with all the memory that it will use. It keeps at least 1 chunk, of at least 28 bytes, and at most 2^48 bytes in all. |
| `append(time, value)` | Adds a point. The time is any Int, in any unit, and may equal the last. An earlier one fails with `OutOfOrder`, which has the last time. |
| `append_bits(time, bits)` | Does the same for a value's bit pattern. |
| `points()`, `points_between(from, to)` | Iterate over all the points, or those from one time to another, both included. Each has `time`, `bits` and `value()`. |
| `cursor()` | Makes a `SeriesCursor` that starts at the oldest point that's held. |
| `cursor.next(series)` | Reads the next point, or returns none for now. If points were dropped unread, it fails once with `:missed(count)`, and then goes on from the oldest. |
| `expire_before(time)` | Drops each chunk whose points are all earlier than the time, and returns how many points that was. |
| `id`, `count()`, `dropped()` | Say which series it is, how many points it holds, and how many it has ever dropped or expired. |
| `oldest_time()`, `last_time()`, `packed_size()` | Give the times at its two ends, or none if it's empty, and the bytes that its chunks fill. |
| `sealed_bytes()` | Saves the series with a checksum, in 28 bytes more than its packed size, or 36 if every point has expired. |
| `Series.from_bytes(bytes, capacity, max_chunks)` | Loads that form, or fails with `DamagedSeries` or `DoesNotFit`. |
| `cursor.sealed_bytes()`, `SeriesCursor.from_bytes(bytes)` | Save a cursor in 38 bytes, and load it or fail with `DamagedCursor`. |

### Appending and expiring
**Keep one more chunk than your history needs,** since a full series holds between `max_chunks - 1`
and `max_chunks` chunks' worth. With a single chunk, it drops every point each time that fills.

**Expiring drops whole chunks,** so earlier points stay if they share a chunk with a later one. Use
`points_between` to leave them out. Smaller chunks expire closer to the time, which matters most for
a steady series, whose chunks last longest.

**One mistaken time that's far in the future blocks a series,** since every earlier point is then
refused, even once that one has expired, and after a reload. The way out is a new series, with a new
id and new cursors.

**Stet's F64 has only one NaN,** so `append` and `value()` turn every pattern into
0x7ff8000000000000. To keep one, such as a marker for a stale series, use `append_bits` and
`point.bits`.

### Following
**Give each series its own id,** which is any u64, and 0 if it's left out. A cursor fails with
`:wrong_series` on a series that has another id, or has accepted fewer points than the cursor has
passed.

**A cursor also knows the last point that it gave,** unless it's new or has just reported missed
points. If the series holds another point in that place, as it may after an earlier save is loaded,
the cursor fails in the same way, even with nothing more to read. Make a new cursor then. This check
has two limits:

- Only the last point is compared, and only while it's held. So a cursor may carry on in a series
  whose earlier points aren't the ones that it gave.
- A cursor knows its chunk by a 64-bit digest. Points that were chosen to give another chunk the
  same digest can make it give points that were never appended, though it never crashes.

### Saving
**Save the cursor first,** since one that's ahead of its series' save fails as the wrong series. One
that's behind only gives some points again. What counts is the order of the two `sealed_bytes`
calls. If you store them separately, don't let a crash leave the new cursor with the old series.

**A restart may change the capacity and the most chunks,** and the newest chunk then fills to the
new capacity. Loading never merges, splits or drops chunks. If they don't fit, `DoesNotFit` has the
least two numbers that would do.

**The checksum is a CRC-32.** It shows accidents, but doesn't stop someone who changes the bytes on
purpose.

**Versions of this package from before expiring** refuse a save as damaged if all of its points have
expired.

## Using a lone chunk
Import `Chunk` and `Cursor` from `metrics/seriespack`. A chunk has `append`, `append_bits`,
`points()`, `last_time()`, `id`, `count` and `capacity`. It never drops a point, so an append fails
with `:out_of_order` if it's earlier than the last, or else with `:full` if it doesn't fit.

| Call | What it does |
|-|-|
| `Chunk.new(capacity, id)` | Makes an empty chunk that holds from 28 to 2^48 bytes. A point takes at most 20. |
| `grow_to(capacity)` | Makes more room. A chunk never grows by itself. |
| `Cursor.new()`, `cursor.next(chunk)` | Make a cursor, and read the next point, or none for now. |
| `sealed_bytes()` | Saves the chunk with its id and a checksum. Those 12 bytes don't count against the capacity. |
| `bytes()` | Borrows the plain packed bytes, which have neither. |
| `Chunk.from_bytes(bytes)` | Loads either form, or fails with `Damaged`. Its capacity is the plain bytes' size, or 28 if that's more, so call `grow_to` to append. |

**Use the sealed form for disks and networks.** Damaged plain bytes often load as wrong points, and
plain bytes always load with the id 0.

**Give each chunk its own id, and keep each cursor to one chunk.** Once a cursor has given a point,
it fails with `WrongChunk` on any chunk with another id. Chunks with the same id, such as those made
without one, can't always be told apart, and a cursor that's moved between them may make up points
with no failure. That includes an earlier save that's given other points, so make new cursors then.

**When you go on to a new chunk,** let each cursor catch up first, or it misses the old chunk's last
points. A new chunk accepts any first time, so keeping order between chunks is up to you.

## Size and speed
test/millions.stet measured these, with ten million points in a chunk, on one core of a busy 2.1 GHz
Xeon. The times of all but the first are up to 2 ms early or late. Unpacked, a point is 128 bits.

| Readings | Bits a point | Append | Load | Read |
|-|-:|-:|-:|-:|
| One value, on time | 2.0 | 10 ns | 3 ns | 5 ns |
| One value | 6.5 | 10 ns | 6 ns | 7 ns |
| A temperature that drifts in steps of 0.1 | 12.9 | 24 ns | 14 ns | 14 ns |
| A counter | 20.2 | 27 ns | 17 ns | 15 ns |
| A noisy percentage | 25.4 | 32 ns | 17 ns | 19 ns |
| Random bits | 72.5 | 37 ns | 16 ns | 14 ns |

A series is about as quick. With thousands of chunks, appending mostly waits for memory, and
`cores.use_huge_pages()` may save about a sixth of its time.

- Use the coarsest unit of time that you need. The second row takes 19 bits a point in microseconds,
  and 31 in nanoseconds.
- A value that recurs can be missed. One cycle of 100 random values took 18 bits a point, where
  finding them all would take 11.
- A cursor is quickest when it keeps up, so use `points()` to read everything.
- A series' cursor decodes its chunk up to its place on its first read after it's loaded, or after a
  restore has changed that chunk. So may each read that finds another point in place of its last.
- Beginning a chunk, or expiring every point, makes a pass over one chunk's capacity.

### Memory
A series asks for at most its chunks' capacities, 64 bytes a chunk and 4 KB, whether it's new or
loaded. **The allocator rounds that up, so budget for more.** These are the measured peaks of 10,000
full series, on Linux:

| Chunks | That limit | Peak | Excess | With `cores.use_huge_pages()` |
|-|-:|-:|-:|-:|
| 24 of 1,024 bytes | 295,000 KB | 290,544 KB | none | none |
| 24 of 4,096 | 1,015,000 KB | 1,045,084 KB | 3% | 8% |
| 2 of 8,192 | 201,250 KB | 202,640 KB | 1% | 2% |
| 2 of 16,384 | 361,250 KB | 405,080 KB | 12% | 13% |
| 2 of 32,768 | 681,250 KB | 725,956 KB | 7% | 19% |

A cursor takes 1.1 KB. A lone chunk takes about 1.7 KB beyond its capacity, and after `grow_to` it
may take twice as much in all, so keep finished chunks as their sealed bytes. test/day.stet keeps
57.6 million points from 10,000 sources as finished chunks' bytes, and peaks at 146 MB.

## What's proved
`stet prove` proves these of the code that you run. proved.stet states those that take several
calls.

- **Every point comes back,** bit for bit and in order, apart from a NaN's pattern through `append`.
  A chunk holds all that it accepted, and a series exactly the latest. A range gives exactly the
  points within it, and the counts, times and packed size are right.
- **An append is refused exactly when it's earlier than the last that was accepted,** or doesn't fit
  in a lone chunk, which it always does if 20 bytes are free. A refusal says why, and changes
  nothing.
- **An append drops points only when it needs a chunk and there's no room,** and then just the
  oldest chunk's.
- **Expiring drops exactly the chunks whose points are all earlier than the time,** and counts their
  points rightly.
- **A cursor that's kept to its own chunk or series gives each point once and in order,** or counts
  it as missed if it was dropped first. It returns none only when it has caught up. That holds
  however its reads interleave with appends, growth, expiries and up-to-date reloads that keep the
  id.
- **A cursor fails on another id,** as described above. Failing as the wrong chunk or series always
  leaves it as it was. Even on the wrong chunk with the same id, its times never go back or pass
  that chunk's last.
- **Whichever saves or series it's given, a series' cursor gives only the point that's held in its
  place,** and fails exactly as described above, unless two chunks' digests collide.
- **What's sealed loads as it was.** A chunk keeps its id and its points. So does a series, with its
  dropped count and its last accepted time, if it has accepted at most 2^62 points and its chunks
  fit, as they always do under its own limits. A cursor keeps its id, its place and its last point.
- **A sealed chunk, series or cursor is refused as damaged if any one byte is changed, or it's cut
  short.** None of the three loads as another. Nothing is proved of changes to several bytes, except
  that the times of whatever loads never go back.
- **Bytes load as a chunk exactly when they're a whole one,** as the plain reader in
  codec/format.stet defines that.
- **Each value is stored against the cheapest of three earlier values,** in the fewest bits that the
  format allows. From a chunk's third point on, a repeated value costs 2 bits if its spacing is the
  same, and at most 7 if that changes by 7 or less.
- **No call panics** within the limits on capacity, whatever bytes are loaded and wherever a cursor
  is used. The one exception is an append once a series has accepted nearly 2^63 points, which takes
  centuries. Loading, `points()` and expiring always finish.

The compiler also checks that appending, expiring and reading with a cursor never allocate. The
proofs assume that memory doesn't run out, and rely on the claims of Stet's std and cursor/low_bits.

A program that imports the package proves some of this again, which adds about half a minute to its
first `stet prove`. If it says `must not panic`, Stet refuses its calls of `append` and `points()`.
It can say `must only panic explicitly`, with `claim never panics` on `main`, and has to add
`except [series.too_many_points]` to that if it appends to a series.

## What's only tested
tests/model.tests compares chunks, series and cursors with slow, plain models, under generated
calls. tests/reader.tests compares loading with a second reader, on random and damaged codes. These
rest on those and the other tests alone:

- Hash tables suggest two of the three earlier values. That they suggest good ones, and which wins a
  tie, isn't proved. A slip there would cost bits or change the bytes, but would lose no point.
- The bytes are as the tops of chunk/saving.stet, codec/ticks.stet, codec/values.stet,
  series/sealing.stet and series/sealing_cursors.stet describe them, and as earlier versions saved
  them.
- A loaded chunk, or a series that's loaded under the same limits, goes on to the same bytes as one
  that was never saved. Each of a series' chunks has the bytes of a lone chunk with its points.
- The right kind of damage is reported, at the right place, and `DoesNotFit` has the right numbers.
- Chunks with different bits rarely have the same digest.
- A lone chunk's cursor notices a chunk with the same id and another first point.
- A series asks for no more memory than its limit.
- A range decodes no chunk that's wholly outside it, expiring decodes no point, and following a
  growing chunk doesn't decode it again. test/month.stet judges the last two by their time.
