# Notes

## Open questions
SPEC.md leaves these open. Each was decided as follows, and the owner may want otherwise.
- **Where does a stream end?** At the last bit that was written, and not at the end of its last byte. A stream spends one extra bit to mark that place.
- **What happens to a number outside its range?** It's refused. Clamping would change a performance without telling anyone.
- **Does a take describe itself?** No. The stream holds only the fields that were written, so the program that replays it has to use the same skeleton and precisions. With other limits for the stage, it gets wrong numbers and no error. Unless the caller stores a count of poses, a take that's cut short can also pass for a whole one.
- **May a Skeleton have private fields?** It now does, for its tables. A caller that takes one apart with `Skeleton { stage, joints, pose_bits }` has to add `..`, and nothing else in the interface changed. Without them, every pose would have to work the tables out again.
- **Should `writer.bytes()` be editable?** It is, since it lends the writer's own buffer. A caller that changes those bytes and then goes on recording changes the take, and the rules below don't cover that. Stet can lend them as read-only only if asking changes nothing, so every write would have to store the end mark, or else `bytes()` would have to copy the take.
- **Is replaying fast enough without AVX2?** The decoder uses fused multiply-adds, which those processors emulate, so a million poses take 5 s to replay. Plain multiplying and dividing gives the same numbers in about 0.5 s, but replays 5 to 10% slower with AVX2 or AVX-512. The newer processors were preferred.
- **Does rule 6 cover JavaScript?** No. The package allocates nothing, but the engine makes garbage for each pose.
- **Should a damaged pose leave the caller's `Pose` alone?** It doesn't, so a player that shows it after `impossible_value` may show parts of two poses. Keeping it whole would take a second pass or a copy for every pose.

## Rules that must always hold
1. Every integer comes back exactly as I wrote it, wherever it falls in the stream, down to the last bit.
2. A number in its range comes back within the error that its range states.
3. A rotation comes back within the angle that its precision states, whichever sign its quaternion had.
4. Reading past the end is an error, even by one bit. No bytes can crash the reader.
5. A value that can't be stored is refused, and the take that I've recorded so far is unharmed.
6. Recording and replaying allocate nothing per pose.
7. A take has the same bytes, and replays with the same numbers, on every processor and in every version of the package.

## Other rules
- A stream ends at the last 1 bit in its bytes, so zero bytes after it are ignored. One that's cut short reads as a shorter stream, and gives only bits that were written.
- A quaternion is scaled to a length of 1 as it's written. It's refused if its length is outside about 1e-154 to 1e154, or isn't a number.
- A `Range` is refused unless its high limit is above its low one by a finite amount. A `Range` or a `RotationFormat` is refused if no number of bits gives the precision that was asked for.
- The middle of a `Range` falls between two steps, so 0 in a range from -1 to 1 comes back close, but not as 0.
- A pose that's cut short leaves the caller's `Pose` alone. One with an impossible rotation may have overwritten part of it.
