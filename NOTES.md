# Notes

## Open questions
None.

## Rules that must always hold
1. Every timestamp and every value comes back bit for bit and in order, including negative zero and
   every not-a-number pattern.
2. A point that's earlier than the last one is refused, and a refused point leaves the chunk exactly
   as it was.
3. Each value is stored against the cheapest of the earlier values that were examined.
4. A steady series costs a few bits a point.
5. Appending never allocates.
6. A reader of a growing chunk sees every point once, however its reads and the appends interleave.
7. Damaged bytes never crash the program that loads them.
8. A cursor that has given a point never gives a point, or says it has caught up, on a chunk with
   another id.
9. A sealed chunk loads with the same id and the same points, bit for bit.
10. A sealed chunk with any one byte changed, or cut short anywhere, is refused.

## Other rules
- A point at the same time as the last one is accepted.
- A particular not-a-number pattern goes in through `append_bits`, and comes back as `point.bits`.
  Through `append` or `value()`, every pattern becomes 0x7ff8000000000000.
- A new chunk accepts any first time, so keeping order from one chunk to the next is up to the caller.
- Between chunks with the same id, a cursor fails with `WrongChunk` if the chunk has another first
  point, if the cursor's place or time is past that of the chunk's last point, or if what it reads
  there can't be the chunk's.
- Loading reports the first of these that applies: under 8 bytes is `:wrong_size`; a version other
  than 1 or 2 is `:unknown_version`; a length that doesn't suit the header and version is
  `:wrong_size`; a checksum that differs is `:bad_checksum`; and an impossible code, a time that goes
  back, or padding that isn't zero is `:bad_point`. It accepts a code that isn't the shortest.
- A loaded chunk that's appended to has the same bytes as one that was never saved.
- Of references that cost the same, the previous value wins, and then the candidate for an exact match.
