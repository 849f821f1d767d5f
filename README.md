# seriespack
Packs timestamps and floating-point readings into chunks that you can read while they grow. Each
timestamp is stored as the change in its spacing, and each value as its XOR with one of the last 128
that differed from the one before. A steady series costs 2 bits a point. A [series](#a-series) keeps
the latest chunks for you.

Add it to a Stet program with `stet add PATH/TO/THIS/FOLDER metrics/seriespack`, and then:

```stet
import metrics/seriespack { Chunk, Cursor }

fn main() {
  // The most bytes that it will hold, and an id that no other chunk has.
  var chunk = Chunk.new(4096, id: 1)
  chunk.append(1000, 21.3)
  chunk.append(1015, 21.4)
  chunk.append(990, 20.0) catch refusal { Console.print("{refusal}") }

  // A cursor goes on from where it stopped, as the chunk grows.
  var cursor = Cursor.new()
  while cursor.next(chunk) is some(point) { Console.print("{point.time} {point.value()}") }
  chunk.append(1030, 21.3)
  while cursor.next(chunk) is some(point) { Console.print("then {point.time} {point.value()}") }

  // The sealed form keeps the id, and has a checksum that shows damage.
  loaded = Chunk.from_bytes(chunk.sealed_bytes())
  for point in loaded.points() { Console.print("loaded {point.time} {point.value()}") }
}
```

If you go on to a new chunk by hand, let each cursor catch up first, or it misses the old chunk's
last points. A series does that for you.

| Call | What it does |
|-|-|
| `Chunk.new(capacity, id)` | Makes an empty chunk that holds that many bytes, at least 28. The id is any u64, and 0 if it's left out. |
| `append(time, value)` | Adds a point. The time is any Int, in any unit. It fails with `:out_of_order` if the time is earlier than the last, or else with `:full` if the point doesn't fit. |
| `append_bits(time, bits)` | The same, for a value's bit pattern. |
| `grow_to(capacity)` | Makes more room. A chunk never grows by itself, and a point takes at most 20 bytes. |
| `id`, `count`, `capacity`, `last_time()` | Say which chunk it is, what it holds, and what it can hold. |
| `points()` | Iterates over the points so far. Each has `time`, `bits` and `value()`. |
| `Cursor.new()`, `cursor.next(chunk)` | Reads the next point, or returns none for now. Keep each cursor to one chunk. |
| `sealed_bytes()` | Copies the packed bytes, at any time, and adds the id and a checksum. Those 12 bytes don't count against the capacity. |
| `bytes()` | Borrows the plain packed bytes, at any time. |
| `Chunk.from_bytes(bytes)` | Loads either form, or fails with `Damaged`. Plain bytes load with the id 0. Call `grow_to` to append more. |

**Give each chunk its own id.** A cursor belongs to the id of the chunk that gave it its first
point. From then on, any chunk with another id, even an empty one, fails with `WrongChunk` and
leaves the cursor as it was. Chunks with the same id, such as those made without one, can't always
be told apart. If two of them begin with the same point, a cursor that's moved between them may give
a point that neither holds, with no failure.

**NaN patterns.** Stet's F64 has only one NaN. To keep a particular pattern, such as a marker for a
stale series, use `append_bits` and `point.bits`.

**The format** is described at the top of chunk/saving.stet, codec/ticks.stet and
codec/values.stet, and codec/format.stet gives it as a plain reader. Use the sealed form for disks and networks. Plain
bytes have no checksum, so damaged ones may load as wrong points. The checksum is a CRC-32, which
shows accidents, but doesn't stop someone who changes the bytes on purpose.

## A series
A series keeps recent history in a fixed amount of memory. It begins a new chunk when a point
doesn't fit, and drops the oldest whole when that would be one too many. You can also expire its
chunks by their age.

```stet
import metrics/seriespack/series { Series, SeriesCursor }

fn main() {
  // Each chunk's capacity, the most chunks to keep, and an id that no other series has.
  var history = Series.new(1024, 24, id: 1)
  var cursor = history.cursor()
  for time in 0..86_400 by 15 { history.append(time, 21.3) }
  Console.print("{history.points_between(82_800, 86_400).count()} points in the last hour")

  // Keep the last six hours, and whatever shares a chunk with them.
  expired = history.expire_before(86_400 - 6 * 3600)
  Console.print("{expired} points expired")

  // Save the cursor first. One that's ahead of its series' save fails as the wrong series.
  saved_cursor = cursor.sealed_bytes()
  saved_history = history.sealed_bytes()

  // A restart may change the two numbers, and the cursor carries on.
  history = Series.from_bytes(saved_history, 8192, 24)
  cursor = SeriesCursor.from_bytes(saved_cursor)
  loop {
    answer = cursor.next(history) catch :missed(count) {
      Console.print("{count} points were dropped before they were read")
      continue
    }

    point = answer else break
    Console.print("{point.time} {point.value()}")
  }
}
```

demo/main.stet has an alarm that keeps up, and a report that doesn't. Build it with
`stet build demo/main.stet`.

| Call | What it does |
|-|-|
| `Series.new(capacity, max_chunks, id)` | Makes an empty series, with all the memory that it will use. It keeps at least 1 chunk, and the id is 0 if it's left out. |
| `append(time, value)`, `append_bits(time, bits)` | Add a point, and never allocate. They fail with `OutOfOrder`, which has the last time, if the time is earlier than that. |
| `expire_before(time)` | Drops each chunk whose points are all earlier than the time, and returns how many points that was. They count as dropped, and their room is free for later chunks. It takes any time, never fails or allocates, and decodes no point. |
| `id`, `count()`, `dropped()` | Say which series it is, how many points it holds, and how many it has ever dropped. |
| `oldest_time()`, `last_time()`, `packed_size()` | Give the times at its two ends, or none if it's empty, and the sum of its chunks' plain bytes. |
| `points()`, `points_between(from, to)` | Iterate over all the points, or those from one time to another, both included. Chunks that are wholly outside the range aren't decoded. |
| `cursor()` | Makes a `SeriesCursor` that starts at the oldest point that's held. |
| `cursor.next(series)` | Reads the next point, or returns none for now. If points were dropped first, it fails once with `:missed(count)`, and then goes on from the oldest. |
| `sealed_bytes()` | Copies the chunks, at any time, with the id, the dropped count and a checksum. That's 28 bytes more than the packed size, or 36 if every point has expired. |
| `Series.from_bytes(bytes, capacity, max_chunks)` | Loads that form. Chunks keep their points, and the newest goes on filling to the new capacity. It fails with `DamagedSeries`, or for sound bytes with `DoesNotFit`, which has the least two numbers that would do. |
| `cursor.sealed_bytes()` | Copies the cursor's id, place and last point, at any time, with a checksum. That's 38 bytes. |
| `SeriesCursor.from_bytes(bytes)` | Loads that form, with no series, or fails with `DamagedCursor`. |

**Give each series its own id.** A cursor fails with `:wrong_series`, and stays as it was, on a
series that has another id, or has accepted fewer points than the cursor has passed.

**A cursor knows the last point that it gave,** unless it's new or has just reported missed points.
If the series holds a point in that place with another time or other bits, as it may after an
earlier save is loaded, the cursor fails with `:wrong_series` too, even with nothing more to read.
Make a new cursor then. Otherwise it answers by its place, and any point that it gives is the
series' own in that place. There are limits:

- A point that has been dropped can't be compared, and no point but the last is. So a cursor may
  carry on in a series whose earlier points aren't the ones that it gave.
- This needn't withstand points that were chosen to fool it. A cursor knows the chunk that it's
  reading by a 64-bit digest. If another chunk has other bits and the same digest, the cursor may
  give points that were never appended, though it never crashes.

**Save the cursor first,** since one that's ahead of its series' save fails as the wrong series. One
that's behind only gives some points again. What counts is the order of the two `sealed_bytes`
calls. If you store them separately, don't let a crash leave the new cursor with the old series.

**A full series holds between `max_chunks - 1` and `max_chunks` chunks' worth,** so keep one more
than your history needs. One that keeps a single chunk drops every point each time that chunk fills.

**Expiring drops whole chunks.** A chunk with any point at that time or later stays whole, with its
earlier points too. To leave those out when you read, use `points_between`. Smaller chunks expire
closer to the time, which matters most for a steady series, whose chunks last longest.

**A series whose points have all expired is empty, but still keeps order.** Its two times are none,
and it refuses a point that's earlier than the last one that it accepted, also once it's sealed and
loaded. Versions of this package that can't expire refuse its sealed form as damaged, until it has a
point again.

**One mistaken time that's far in the future blocks a series,** since every earlier point is then
refused. That goes on once the point has expired, and after a reload. The way out is a new series,
with a new id and new cursors.

**The sealed layouts** are described at the top of series/sealing.stet and
series/sealing_cursors.stet. A series' has no capacity or most chunks in it. None of a chunk, a
series and a cursor loads as another of them.

## Size and speed
These are from test/millions.stet, with ten million points of each series, on one core of a busy,
shared 2.1 GHz Xeon. The times of all but the first series are up to 2 ms early or late. Unpacked, a
point is 128 bits.

| Series | Bits a point | Append | Load | Read |
|-|-:|-:|-:|-:|
| One value, on time | 2.0 | 10 ns | 3 ns | 5 ns |
| One value | 6.5 | 10 ns | 6 ns | 7 ns |
| A temperature that drifts in steps of 0.1 | 12.9 | 24 ns | 14 ns | 14 ns |
| A counter | 20.2 | 27 ns | 17 ns | 15 ns |
| A noisy percentage | 25.4 | 32 ns | 17 ns | 19 ns |
| Random bits | 72.5 | 37 ns | 16 ns | 14 ns |

test/day.stet is a day of a monitoring program, with 10,000 series and 57.6 million points. On that
machine it takes 3.6 s to append them, 0.2 s to follow a tenth of them with cursors, and 1.1 s to
load and read them all. Its peak is 146 MB, most of which is the finished chunks' bytes.

With that many chunks, appending mostly waits for memory, and a program that begins with
`cores.use_huge_pages()` may save about a sixth of it. A cursor is quickest when it keeps up, so use
`points()` to read a whole chunk.

Sealing copies the bytes, and takes from 0.1 ns a point for the first series to 3 ns for the last.

Jitter costs more in a finer unit, so use the coarsest that you need. The second series above takes
19 bits a point if its times are measured to the microsecond, and 31 to the nanosecond.

A new or loaded chunk takes about 1.7 KB beyond its capacity, and a cursor 1.1 KB. After `grow_to`,
a chunk may take twice as much in all, which keeps many small growths quick. To store many finished
chunks, keep their sealed bytes.

A series asks for its chunks' capacities, 56 bytes a chunk and under 2 KB, whether it's new or
loaded. So it never asks for more than the capacities, 64 bytes a chunk and 4 KB. **The allocator
rounds that up, so budget for more.** These are the measured peaks of 10,000 full series, on Linux:

| Chunks | That limit | Peak | Excess | With `cores.use_huge_pages()` |
|-|-:|-:|-:|-:|
| 24 of 1,024 bytes | 295,000 KB | 290,544 KB | none | none |
| 24 of 4,096 | 1,015,000 KB | 1,045,084 KB | 3% | 8% |
| 2 of 8,192 | 201,250 KB | 202,640 KB | 1% | 2% |
| 2 of 16,384 | 361,250 KB | 405,080 KB | 12% | 13% |
| 2 of 32,768 | 681,250 KB | 725,956 KB | 7% | 19% |

test/month.stet keeps a month of a reading a second, in 1,024 chunks of 4 KB. Appending takes about
23 ns a point, much as it does in one chunk, and reading, following or reloading about 15 ns. The
last hour takes about 50 µs, and the month 35 ms. Beginning a chunk takes about 60 ns, and a pass
over its bytes, which only shows if a chunk holds just a few points.

A series' cursor decodes its chunk again, up to its place, on its first read after it's loaded or
after a restore has changed that chunk. So may each read that finds another point in place of its
last.

Expiring searches the chunks' times, and then takes a few nanoseconds for each that it drops. If
that empties the series, it also makes one pass over a chunk's capacity.

## What's proved
`stet prove` proves these of the code that you run. proved.stet states the rules that take several
calls. For every chunk, whether it's new, grown or loaded:

- **Every point comes back.** An accepted point is added after the others, and none of those
  changes. `points()` gives them all, bit for bit and in order, and so does a chunk that's loaded
  from `bytes()`. That covers any time, and any 64 bits from `append_bits`. A float from `append`
  keeps the sign of its zero, and a NaN stays a NaN, but loses its pattern.
- **A cursor that's kept to one chunk sees every point once,** however its reads interleave with
  appends, growth and reloads, and returns none only when it has caught up. A reload has to keep the
  id, which plain bytes do only if it's 0.
- **A cursor keeps to one id.** Once it has given a point, it fails on every chunk with another id,
  whatever it was given in between. `WrongChunk` always leaves it as it was. A chunk's id never
  changes.
- **Even on the wrong chunk with the same id,** a cursor's times never go back or pass that chunk's
  last. It returns none only if the chunk is empty or ends with the point that it gave last. It may
  still give points that aren't in that chunk.
- **A point is refused exactly when it's earlier than the last, or else doesn't fit,** and the
  refusal says which. It always fits if 20 bytes are free. A refused point leaves the chunk exactly
  as it was.
- **Each value is stored against the cheapest of three earlier values,** in the fewest bits that the
  format allows. One is the previous value, and hash tables suggest the other two. That they suggest
  good ones is only tested.
- **A steady point costs 2 bits,** from the third point on, if its value repeats and its spacing is
  the same. So n points with one value and one spacing fit in 49 + n / 4 bytes. If the spacing
  changes by 7 or less, a repeat costs at most 7 bits.
- **Loading accepts exactly the bytes that are a whole chunk,** plain or sealed, as the plain reader
  in codec/format.stet defines one. The loaded chunk has those plain bytes and those points, whose
  times never go back. Its capacity is the plain bytes' size, or 28 if that's more. Damaged plain
  bytes are often still a whole chunk, and then they load.
- **A sealed chunk loads with the same id and the same points,** bit for bit. With any one byte
  changed, or cut short anywhere, it's refused.
- **No call on a chunk or its cursor panics,** given a capacity from 28 to 2^48. That includes
  loading any bytes, and a cursor that's given the wrong chunk. Loading and `points()` always
  finish.

And for every series, whether it's new, expired or loaded:

- **It holds exactly the latest points that it accepted,** bit for bit and in order. An append drops
  points only when it doesn't fit in the newest chunk and there's no room for another, and then just
  the oldest chunk's. Its count, dropped count, oldest and last times, and packed size are right.
- **A point is refused exactly when it's earlier than the last that was accepted,** even if that one
  has expired. The refusal has that time, and changes nothing.
- **Expiring drops exactly the chunks whose points are all earlier than the time.** The others stay
  whole, so a range from that time on gives what it did before. The number that it returns is how
  much the dropped count rises and the count falls. The id, the capacity and the most chunks stay.
  It always finishes, and never fails or panics.
- **A range gives exactly the points within it,** in order, and `points()` gives them all.
- **A cursor that's kept to its own series gives each point once and in order, or counts it as
  missed,** however its reads interleave with appends, expiries, and up-to-date reloads of the
  series or the cursor. It misses only points that have been dropped, and returns none only when it
  has caught up.
- **A cursor fails with `:wrong_series`** on a series that has another id, or has accepted fewer
  points than the cursor has passed. That failure always leaves it as it was.
- **Whichever saves or other series a cursor is given, it gives only the point that's held in its
  place,** unless two of their chunks begin with different bits that have the same digest. With that
  same exception, it fails with `:wrong_series` exactly as above or when another point is held in
  place of its last, and counts missed points rightly. That such chunks are rare is only tested.
- **A sealed cursor is at most 64 bytes, and loads with the same id, place and last point,** so it
  gives the same answers, with that exception. With any one byte changed, or cut short anywhere,
  it's refused. It doesn't load as a chunk or a series, nor either of those as a cursor.
- **A sealed series loads with the same id, dropped count, last accepted time and chunks,** if they
  fit the capacity and the most chunks that you give, and otherwise fails with `DoesNotFit`. They
  always fit the series' own. That's for up to 2^62 points ever accepted. Whatever bytes load, their
  times never go back.
- **A sealed series with any one byte changed, or cut short anywhere, is refused as damaged,** and
  never as not fitting. A saved chunk doesn't load as a series, nor the reverse.
- **No call panics,** if the capacities add up to at most 2^48 bytes, whatever bytes are loaded and
  whichever series a cursor is given. The one exception is an append once a series has accepted
  nearly 2^63 points, which takes centuries. A caller that claims `never panics` has to add
  `except [series.too_many_points]`.

The compiler also checks that appending, expiring and reading with a cursor never allocate.

For both chunks and series, the proofs have these limits:

- **The rules for a lone chunk's cursor cover an up-to-date save, and not an earlier one.** If you
  go back to an earlier save of a chunk and append other points, an old cursor may make up points
  with no failure, so make new cursors.
- Nothing is proved of damage to several bytes.
- They assume that memory doesn't run out, and take as given the claims of Stet's std and
  cursor/low_bits.

A program that imports the package proves some of this again, which adds about half a minute to its
first `stet prove`. If that program says `must not panic`, Stet refuses its calls of `append` and
`points()`. It can say `must only panic explicitly`, with `claim never panics` on `main`.

## What's only tested
- That the hash tables name the latest value with the same hash, and the latest whose low half has
  the same hash, and which reference wins a tie. A hash has 8 bits, so an equal value can be missed.
  One cycle of 100 random values took 18 bits a point, where finding them all would take 11. A slip
  there would cost bits or change the bytes, but would lose no point.
  tests/model.tests compares both forms with a plain coder's, under generated appends, refusals,
  reads and reloads, and test/millions.stet limits the bits a point for six kinds of series.
- That a loaded chunk that's appended to has the same bytes as one that was never saved. That it has
  the same points is proved.
- That the plain reader is the format as it's described, and as earlier versions saved it. A chunk
  is worked by hand in chunk/saving.tests, and test/day.stet checks a digest of the first version's
  bytes.
- Which kind of `Damaged` is reported, and at which point. tests/reader.tests compares loading with
  a second plain reader, on random codes and damaged ones.
- That a cursor notices a chunk with the same id and another first point.
- That each of a series' chunks has the bytes of a new chunk that's given the same points, and that
  a loaded series goes on to the same bytes as one that was never saved. tests/model.tests compares
  a series with a list of plain coders, under generated appends, expiries, ranges, cursors,
  reloads and restores of earlier saves.
- That a series asks for no more than its memory, and that a range decodes no chunk that's wholly
  outside it.
- That expiring decodes no point, which test/month.stet judges by its time.
- That a series that was sealed by the version before expiring still loads.
- Which kind of `DamagedSeries` or `DamagedCursor` is reported, and the numbers in `DoesNotFit`.
- That chunks with different bits have different digests. series/fingerprint.tests tries changes of
  one bit and of two.
- That following a growing chunk doesn't decode it again, which test/month.stet judges by its time.
