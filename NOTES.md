# Notes

## Open questions
- **Should saved bytes have a checksum?** SPEC.md doesn't ask for one, and they have none. In a chunk
  of 200 points, 70% of single flipped bits loaded as wrong points. A checksum would need a second
  version of the format, and more work in each append or each call of `bytes()`.

## Rules that must always hold
1. Every timestamp and every value comes back bit for bit and in order, including negative zero and
   every not-a-number pattern.
2. A point that's earlier than the last one is refused, and a refused point leaves the chunk exactly
   as it was.
3. Each value is stored against the cheapest of the earlier values that were examined.
4. A steady series costs a few bits a point.
5. Appending never allocates.
6. A reader of a growing chunk sees every point once, however its reads and the appends interleave.
7. Damaged bytes never crash the program that loads them.
8. A cursor that has given a point never gives a point, or says it has caught up, on a chunk with
   another id.

## Other rules
- A point at the same time as the last one is accepted.
- A particular not-a-number pattern goes in through `append_bits`, and comes back as `point.bits`.
  Through `append` or `value()`, every pattern becomes 0x7ff8000000000000.
- A new chunk accepts any first time, so keeping order from one chunk to the next is up to the caller.
- Between chunks with the same id, a cursor fails with `WrongChunk` if the chunk has another first
  point, if the cursor's place or time is past that of the chunk's last point, or if what it reads
  there can't be the chunk's.
- Loading refuses an unknown version, a size that differs from the header's, an impossible code, a
  time that goes back, and padding that isn't zero. It accepts a code that isn't the shortest.
- A loaded chunk that's appended to has the same bytes as one that was never saved.
- Of references that cost the same, the previous value wins, and then the candidate for an exact match.
