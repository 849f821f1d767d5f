# Notes

## Rules that must always hold
1. Every timestamp and every value comes back bit for bit and in order, including negative zero and
   every not-a-number pattern.
2. A point that's earlier than the last one that was accepted is refused, and a refused point leaves
   the chunk or the series exactly as it was. A series that expiring has emptied remembers that
   time, also once it's sealed and loaded, though its `last_time()` is none.
3. Each value is stored against the cheapest of the earlier values that were examined.
4. A steady series costs a few bits a point.
5. Appending never allocates, even when a series begins a chunk or drops one.
6. A reader of a growing chunk sees every point once, however its reads and the appends interleave.
7. Damaged bytes never crash the program that loads them.
8. A chunk's cursor that has given a point never gives a point, or says it has caught up, on a chunk
   with another id.
9. A sealed chunk or series loads with the same id and the same points, bit for bit. A sealed cursor
   is at most 64 bytes, and loads as one that gives the same answers.
10. A sealed chunk, series or cursor with any one byte changed, or cut short anywhere, is refused.
11. A series holds exactly the latest points that it accepted, bit for bit and in order. A range
    gives exactly those within it.
12. However reads, appends, expiries and reloads interleave, a series' cursor gives each point once
    and in order, or counts it as missed, and never misses one that's still held. Whichever save was
    loaded, it gives only points that the series holds, each in its own place, though that needn't
    withstand points that were chosen to fool it. It knows the last point that it gave, unless it's
    new or has just reported missed points. If the series holds another point in that place, the
    cursor fails as the wrong series and stays as it was, even with nothing more to read.
13. A series asks for no more memory than its chunks' capacities, plus 4 KB, plus 64 bytes a chunk.
    The allocator may round that up.
14. Expiring never drops a point that's at the given time or later, and leaves no chunk whose points
    are all earlier.
15. The number that expiring returns is exactly how much the dropped count rises, and how much the
    count of points held falls.
16. Expiring takes any time, never fails, never allocates, and decodes no point.
17. A sealed series that claims more than 2^62 points is refused as damaged, so that forged bytes
    can't overflow its count. An append panics once a series has really accepted nearly 2^63.

## Other rules
- Between chunks with the same id, a cursor fails with `WrongChunk` if the chunk has another first
  point, if the cursor's place or time is past that of the chunk's last point, or if what it reads
  there can't be the chunk's.
- Loading a chunk reports the first of these that applies: under 8 bytes is `:wrong_size`; a version
  other than 1 or 2 is `:unknown_version`; a length that doesn't suit the header and version is
  `:wrong_size`; a checksum that differs is `:bad_checksum`; and an impossible code, a time that
  goes back, or padding that isn't zero is `:bad_point`. It accepts a code that isn't the shortest.
- Of references that cost the same, the previous value wins, and then the candidate for an exact
  match.
- A series' cursor belongs to the series' id from when it's made. The points that were dropped
  before then count as passed, and not as missed.
- A series' cursor that has been fooled fails as the wrong series if what it reads can't be a point.
- Loading a cursor reports the first of these that applies: no bytes is `:wrong_size`; a version
  other than 4 is `:unknown_version`; a length other than 38 is `:wrong_size`; a checksum that
  differs is `:bad_checksum`; and a place or a last point that no cursor could have is `:bad_place`.
  Any place that an Int can count loads, since a series that's running can pass 2^62 points.
- Loading a series reports the first of these that applies: under 8 bytes is `:wrong_size`; a
  version other than 3 is `:unknown_version`; a length that isn't the header's is `:wrong_size`; a
  checksum that differs is `:bad_checksum`; then, in the order of the bytes, a chunk that's damaged,
  is empty or goes back in time is `:bad_chunk`, and too many points, or dropped points with neither
  a chunk nor a last time, is `:bad_count`. Only sound bytes are refused as not fitting.
- The time that's given to expiring isn't remembered. A point that's earlier than it is still
  accepted if it's in order, and stays until its chunk is dropped or expired.
