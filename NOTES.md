# Notes

## Rules that must always hold
1. Every integer comes back exactly as I wrote it, wherever it falls in the stream, down to the last bit.
2. A number in its range comes back within the error that its range states.
3. A rotation comes back within the angle that its precision states, whichever sign its quaternion had.
4. Reading past the end is an error, even by one bit. No bytes can crash the reader.
5. A value that can't be stored is refused, and the take that I've recorded so far is unharmed.
6. Recording and replaying allocate nothing per pose.
7. A take has the same bytes, and replays with the same numbers, on every processor and in every version of the package.
8. An archive gives me the frame that I recorded under that number, or an error, and never a wrong frame.
9. An archive that has lost its end never passes for finished.
10. Carrying on never loses or changes a frame that could be read before, and throws away nothing but zeros and a block that was cut short.
11. However often I trim, every frame that I keep replays with exactly the numbers that it had before, and the bytes that I give are never changed.
12. My program can be released, whichever of the package's calls it uses.
13. Opening any bytes takes under 64 MB besides those bytes, except in JavaScript.

Rules 1 to 7 cover both plain streams and archives. The owner has accepted these limits:
- Rules 1 to 7 don't cover a caller that changes the bytes which `writer.bytes()` lends.
- Rule 6 doesn't cover the garbage that a JavaScript engine makes.
- Rule 7 doesn't cover an archive with more than 65,536 joints or channels, which an earlier version could record.
- Rule 8 doesn't cover two takes in one file, in the ways that README.md warns of. Its remedy, a channel that holds the take's number, has to keep working.
- Rule 10 doesn't cover a caller that cuts a finished archive in place and then crashes, or damage that only zeroes the end.

## Other rules
- Zero bytes after a plain stream are ignored, and one that's cut short gives only bits that were written.
- In a plain stream, a pose that's cut short leaves the caller's `Pose` alone. One with an impossible rotation may have overwritten part of it.
- A quaternion is scaled to a length of 1 as it's written. It's refused if its length is outside about 1e-154 to 1e154, or isn't a number.
- A `Range` is refused unless its high limit is above its low one by a finite amount. A `Range` or a `RotationFormat` is refused if no number of bits gives the precision that was asked for.
- The middle of a `Range` falls between two steps, so 0 in a range from -1 to 1 comes back close, but not as 0.
- A `Skeleton` has private fields, so a pattern that takes one apart needs `..`.
- For `==`, 0 and -0 are the same limit, but an archive keeps the sign, so two equal descriptions can have different bytes. A frame rate isn't reduced, so 60/2 doesn't become 30/1, or equal it.
- Anything but zeros after a finished archive makes it unfinished. Its frames can still be read.
- A stretch that's dropped from an archive, or added to it, costs every frame after it. Frames are counted from the archive's size, so `frame_count`, which trimming counts from, includes damaged frames, and added bytes can count as frames that were never recorded.
- Opening takes no longer for more frames. Carrying on does, since it reads every one.
- For carrying on, a cut block's length is right only if it's that of 0 to 64 whole frames. A block starts with its check, which can be anything, so up to four stray bytes after an unfinished take pass for a cut.
- A take of a multiple of 64 frames has no frame in its finishing block. So if junk follows it, its clips are unfinished, as is a clip of no frames from any unfinished archive. Carrying on from the clip and finishing gives the take back.
- If trimming has several reasons to refuse, it gives the first of these: opening, the counts, a damaged frame, `unfinished`.
