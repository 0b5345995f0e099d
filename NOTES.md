# Notes

## Open questions
- **Does rule 15 cover JavaScript?** It's taken not to. The largest description takes about 51 MB natively and 57 MB as Wasm, but about 150 MB in node, where each of a skeleton's small tables is an object. Getting under 64 MB there would need a lower limit, or a slower skeleton.

## Rules that must always hold
1. Every integer comes back exactly as I wrote it, wherever it falls in the stream, down to the last bit.
2. A number in its range comes back within the error that its range states.
3. A rotation comes back within the angle that its precision states, whichever sign its quaternion had.
4. Reading past the end is an error, even by one bit. No bytes can crash the reader.
5. A value that can't be stored is refused, and the take that I've recorded so far is unharmed.
6. Recording and replaying allocate nothing per pose.
7. A take has the same bytes, and replays with the same numbers, on every processor and in every version of the package.
8. An archive gives me the frame that I recorded under that number, or an error, and never a wrong frame.
9. An archive that has lost its end never passes for finished.
10. Carrying on never loses or changes a frame that could be read before.
11. Every frame that I keep replays with exactly the numbers that it had before, however often I trim.
12. Trimming never changes the bytes that I give it.
13. My program can be released, whichever of the package's calls it uses.
14. Carrying on throws away nothing but zeros and a block that was cut short.
15. Opening any bytes takes under 64 MB besides those bytes.

Rules 1 to 7 cover both plain streams and archives. They don't cover a caller that changes the bytes which `writer.bytes()` lends, and rule 6 doesn't cover the garbage that a JavaScript engine makes. Rule 7 has one exception: an archive with more than 65,536 joints or channels, which an earlier version could record, is refused.

The owner has accepted these limits:
- **Rule 8 and two takes in one file.** A take has no id. So a whole block from another take with the same description, at the same place in the file, can pass if the two start with the same 64 frames, or if the first block is itself damaged or replaced. The remedy has to keep working: an integer channel whose limits are both the take's own number costs 17 bytes, and exposes the mix.
- **Rule 10 and a crash.** Whoever carries on from a finished archive has to replace the file in one step. Its last frames, up to 63, aren't in the bytes to keep, so a caller that cuts the file in place, and crashes before it has saved the next piece, loses them.
- **Rule 14 and zeroed bytes.** Damage that only zeroes the end can't be told from a cut.

## Other rules
- A plain stream ends at the last 1 bit in its bytes, so zero bytes after it are ignored. One that's cut short reads as a shorter stream, and gives only bits that were written.
- A plain stream that's read with another skeleton or other precisions gives wrong numbers and no error.
- A quaternion is scaled to a length of 1 as it's written. It's refused if its length is outside about 1e-154 to 1e154, or isn't a number.
- A `Range` is refused unless its high limit is above its low one by a finite amount. A `Range` or a `RotationFormat` is refused if no number of bits gives the precision that was asked for.
- The middle of a `Range` falls between two steps, so 0 in a range from -1 to 1 comes back close, but not as 0.
- In a plain stream, a pose that's cut short leaves the caller's `Pose` alone. One with an impossible rotation may have overwritten part of it.
- A `Skeleton` has private fields, so a pattern that takes one apart needs `..`.
- A frame rate is kept as it was given, so 60/2 doesn't become 30/1, or equal it.
- For `==`, 0 and -0 are the same limit. An archive keeps the sign, so two equal descriptions can have different bytes.
- Anything but zeros after a finished archive makes it unfinished. Its frames can still be read.
- A stretch that's dropped from an archive, or added to it, costs every frame after it. Frames are counted from the archive's size, so added bytes can count as damaged frames that were never recorded.
- Carrying on reads every saved frame, so it takes longer for a longer archive.
- For carrying on, a cut block's length is right only if it's that of 0 to 64 whole frames. A block starts with its check, which can be anything, so up to four stray bytes after an unfinished take pass for a cut.
- Opening takes longer for more padding, since it looks through the zeros to find the end. The number of frames makes no difference.
- A take of a multiple of 64 frames has no frame in its finishing block. So if junk follows it, its clips are unfinished, as is a clip of no frames from any unfinished archive. Carrying on from the clip and finishing gives the take back.
- Trimming counts from the archive's `frame_count`, which includes damaged frames. If it has several reasons to refuse, it gives the first of these: opening, the counts, a damaged frame, `unfinished`.
