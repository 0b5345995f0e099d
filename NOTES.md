# Notes

## Open questions
These are about archives. Each was decided as follows, and the owner may want otherwise.
- **Does rule 10 cover a crash while carrying on from a finished archive?** Only if the caller replaces the file in one step, as README's example does. The last frames, up to 63, aren't in the bytes to keep, and come back in the next piece. A caller that cuts the file in place, and crashes before it has saved that piece, loses them. To keep them readable, with the same bytes as one recording, every frame would need a check of its own, which doesn't fit in 48 bytes.
- **Should each take have an id?** It has none, since its bytes depend only on its description and its frames. It's known by its description and its first 64 frames instead. So a whole block from another take with the same description, at the same place in the file, breaks rule 8 if the two takes start with the same 64 frames, or if the first block is itself damaged or replaced. An id from the caller would close that gap.
- **May opening take longer for more padding?** It does, since it has to look through the zeros to find the end. The number of frames makes no difference.

## Rules that must always hold
1. Every integer comes back exactly as I wrote it, wherever it falls in the stream, down to the last bit.
2. A number in its range comes back within the error that its range states.
3. A rotation comes back within the angle that its precision states, whichever sign its quaternion had.
4. Reading past the end is an error, even by one bit. No bytes can crash the reader.
5. A value that can't be stored is refused, and the take that I've recorded so far is unharmed.
6. Recording and replaying allocate nothing per pose.
7. A take has the same bytes, and replays with the same numbers, on every processor and in every version of the package.
8. An archive gives me the frame that I recorded under that number, or an error, and never a wrong frame.
9. An archive that has lost its end never passes for finished.
10. Carrying on never loses or changes a frame that could be read before.

Rules 1 to 7 cover both plain streams and archives. They don't cover a caller that changes the bytes which `writer.bytes()` lends, and rule 6 doesn't cover the garbage that a JavaScript engine makes.

## Other rules
- A plain stream ends at the last 1 bit in its bytes, so zero bytes after it are ignored. One that's cut short reads as a shorter stream, and gives only bits that were written.
- A plain stream that's read with another skeleton or other precisions gives wrong numbers and no error.
- A quaternion is scaled to a length of 1 as it's written. It's refused if its length is outside about 1e-154 to 1e154, or isn't a number.
- A `Range` is refused unless its high limit is above its low one by a finite amount. A `Range` or a `RotationFormat` is refused if no number of bits gives the precision that was asked for.
- The middle of a `Range` falls between two steps, so 0 in a range from -1 to 1 comes back close, but not as 0.
- In a plain stream, a pose that's cut short leaves the caller's `Pose` alone. One with an impossible rotation may have overwritten part of it.
- A `Skeleton` has private fields, so a pattern that takes one apart needs `..`.
- A frame rate is kept as it was given, so 60/2 doesn't become 30/1.
- Anything but zeros after a finished archive makes it unfinished. Its frames can still be read.
- A stretch that's dropped from an archive, or added to it, costs every frame after it. Frames are counted from the archive's size, so added bytes can count as damaged frames that were never recorded.
- Carrying on reads every saved frame, so it takes longer for a longer archive. If damage has left the archive shorter, it carries on from the frames that are counted.
