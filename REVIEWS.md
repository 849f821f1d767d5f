# Reviews

## 2027-01-07, at 32fd72b
**No bug found.**

### What was tried
All of it went through a separate program that adds the package, as a user's would.

- 8.9 million random calls agreed with an independent coder in Python, down to the sealed bytes.
  They mixed appends, refusals, ranges, four cursors, expiries at and beside each chunk's end, and
  reloads under other limits or from earlier saves. They had ties, times at both ends of Int, NaN
  patterns, and 1 or more chunks of 28 to 4,096 bytes.
- 60,000 forged series with right checksums were loaded or refused, and then read, appended to and
  expired. None caused a panic, and no loaded series' times went back.
- 200 series that were sealed by the version before expiring (477e4e8) load, with the same bytes.
- 5 million chunks, a 595 MB chunk, 4.4 billion points in one chunk, and 5 million points at one
  time were appended, reloaded, read, followed and expired, each in time that suits its size.
- Both of README.md's examples run, and a caller's `never panics except [series.too_many_points]`
  is proved.

### For the owner to decide
README.md or NOTES.md names each of these gaps, but they could hurt a user. The worst is first.

1. **After going back to an earlier save, an old cursor can make up points, with no failure.** Give
   `Series.new(4096, 24, id: 1)` the points (1000, 21.3) and (1015, 21.4), and seal it. Append
   (1030, 21.4), and let a cursor read all three. Load the save, and append (1090, 21.7),
   (1105, 21.6), (1120, 21.6) and (1135, 21.5). The cursor gives (1045, 21.4), (1016, 21.4) and
   (-20865, 21.4), and then says that it has caught up. None of those was ever appended. Unique ids
   don't help, and a chunk's cursor at least never goes back in time. README.md says to make new
   cursors, but rule 12 in NOTES.md has no such exception. Should it fail with `:wrong_series`?
2. **One time that's far in the future stops a series for good.** After 1000, 1015 and a mistaken
   1030000, the point at 1045 is refused. Expiring before the greatest Int empties the series, but
   1060 is still refused, and a reload keeps that. The only way out is a new series, with new
   cursors. This bears on the open question in NOTES.md.
3. **The id is 0 if it's left out, and then a cursor can't tell chunks or series apart.** Plain
   bytes also load with that id. With every value 1.0, read two points of a chunk with the times
   1000, 1015 and 1030. On another with 1000, 1014, 1028, 1042, 1056 and 1070, that cursor gives
   1030, 1045, 1060 and 1070, with no failure. Should the id be required?
4. **Most damage to plain bytes loads with no failure.** In a chunk of 20 temperatures, 350 of the
   504 single-bit flips loaded. The sealed form is the remedy, but `from_bytes` takes either.
5. **`append` and `value()` lose a NaN's pattern,** where SPEC.md says that patterns come back. The
   marker 0x7ff0000000000002, given to `append` as a float, comes back as 0x7ff8000000000000.
   `append_bits` and `point.bits` keep it.
6. **The version before expiring calls an emptied series' save damaged** ("at chunk 0"), so a
   program that's rolled back may throw away a sound file, with its id and dropped count.

## 2027-01-07, again, at 066048f
**No bug found.** This looked where the review above didn't, whose six gaps are still open.

### What was tried
Again, all the calls came from a separate program that adds the package.

- **Other builds.** 2 million random points went through a lone chunk and a series, with cursors,
  growth by 1 to 3 bytes, reloads and expiries. Optimized, development, JavaScript and Wasm builds
  all gave every point back, with the same checksums of their bytes. That includes times past 2^53,
  NaN patterns, and values that come back after 126 to 130 points. The much-reloaded chunk had the
  bytes of one that was never saved.
- **Loading lone chunks.** 200,000 plain and sealed chunks, most of them flipped, overwritten, cut,
  doubled or forged, gave the same points or the same `Damaged` as a separate reader in Python. Each
  of the 77,875 that loaded was then grown, appended to, followed and reloaded.
- **Packing of likely data.** Flags, status codes, prices, negative readings, widened F32s, stale
  markers and rising or falling counters took from 4 to 16 bits a point. Of 79,800 pairs of tenths
  that alternate, 17 took over 12 bits, and the worst 21. One value on an uneven schedule took from
  2 bits (1% of scrapes missed) to 23 (calendar months).
- **A caller's habits.** Four tasks appended to, expired and followed one shared series, with no
  wrong or uncounted point. Copies of a series or a cursor are independent. Calling `grow_to` before
  each of 20 million appends took 0.7 s.
- **Shipping.** `stet release` passes for the package, and for a caller of chunks that says
  `must only panic explicitly` and `claim never panics`, as README.md advises.

### For the owner to decide
None of these gives a wrong point, but each could hurt a user. The worst is first.

1. **A cursor can't outlast its process.** README.md says that after a restart "cursors carry on",
   which holds only while the cursor stays in memory. It has no saved form, `position()` is only for
   claims, and `cursor()` always starts at the oldest point. So after a real restart, an alarm sees
   every held point again, unless it keeps its own count. Should a cursor's place be savable?
2. **Real memory can pass rule 13 in NOTES.md.** README.md says that the allocator may round up, but
   the rule has no such exception. 10,000 full series with 2 chunks of 16,384 bytes took 405,336 KB,
   where the rule allows 361,250, which is 12% more. With 24 chunks of 4,096 it was 3% more. Should
   the rule be about what a series asks for?
3. **A save can't be loaded into smaller chunks, or into fewer larger ones, however much room that
   is.** 33,012 packed bytes from `Series.new(4096, 24)` don't fit 1,000 chunks of 1,024, and 5,946
   from `Series.new(256, 24)` don't fit 8 chunks of 4,096. The ticket asked for that, but a monitor
   whose settings change so has to handle `DoesNotFit`, or it won't start.
4. **An expiry that empties a series takes time by its capacity, and not its points,** as README.md
   says. With 4 points in a chunk of 1 MB it took about 160 µs, and in one of 4 KB under 0.4 µs.
   That only matters where many large series are emptied again and again.
