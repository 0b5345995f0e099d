# Reviews

## 2027-01-07, of 3d07286
One bug, which stops some callers' releases. I saw no wrong number or lost frame outside the limits that README.md gives.

### Bug: a program that writes a single rotation can't be released
**Input.** In a new program (`stet new . tool empty`, then `stet add PATH_TO_THIS_FOLDER stage/marionette`), put this in src/main.stet and run `stet release`:

```stet
import stage/marionette { BitWriter, Quaternion, RotationFormat }

fn main() {
  var writer = BitWriter()
  RotationFormat.with_bits(10).write(edit writer, Quaternion.identity())
  Console.print("{writer.bytes().size}")
}
```

**The right answer** is a released program that prints 5. SPEC.md asks for a package that other programs import, and README.md's "Fields" offers this call.

**What it did.** `stet prove` fails after about a minute, and `stet release` builds nothing:

```text
deps/stage.marionette/codec/bits.stet:214: not proved: the step on proofs/rotation.stet:265 isn't proved.
  It couldn't prove `has_every_grid(grids)` (proofs/rotation.stet:265).
release: FAILED: the claim at deps/stage.marionette/codec/bits.stet:214 isn't proved.
```

All four programs that I tried with `RotationFormat.write` fail to prove in this way, including one that mixes every kind of field and one that also writes a pose. It repeats on an idle machine, with `--fresh` or `--thorough`, and after `stet prove deps` has passed. `stet run` and `stet build` work. README.md's three examples prove, and so do eleven other programs that don't make that call. The toolchain was stet 20270105-b000e3838.

### For the owner to decide
Each of these follows from a limit that README.md or NOTES.md gives, and could hurt a user.
1. **Trimming refuses most unfinished takes.** A take of 200 frames that has lost its last 10 bytes can't be trimmed by 10 and 30. A whole one with a newline after it can't even be trimmed by 0 and 0. The ticket lists no such refusal. Carrying on and finishing first gets round it.
2. **With enough junk after a take, there's no way round.** Save a finished take of 50 frames over one of 1,000, without shortening the file. All 50 can be read, but carrying on is refused as `damaged`, and trimming to those 50 as `unfinished`. With 8 KB of 0xff after 200 frames, trimming can keep only 192. The caller has to find the true end itself, or record the frames again.
3. **A retake has its take's number, so the remedy doesn't cover it.** Trim a numbered take of 300 frames to its first 100, carry on with 200 new ones, and save that over the take, stopping after two blocks. The file opens as finished, and gives the old take's frames from 128 on with no error. A caller can't give the retake another number without recording it all again. Two takes with no numbers mix in the same way, as the owner has accepted.
4. **One bad bit stops a take being carried on,** or trimmed across that block. The frames on either side can be trimmed out only as separate clips.
5. **A forged description can use up the memory.** Opening takes about 450 bytes for each joint, which is one byte of the file. A 10 MB file with a good check took 4.5 GB. That matters for rule 4 if takes come from strangers.

### What I tried
- 2,500 random rigs against a separate model of ARCHIVE.md, some on an AVX-512 build and the rest on AVX2. They had up to 70 joints, ranges and quaternions of extreme sizes, ties, values halfway between steps, and refused frames among good ones. All 226,000 frames were within their errors.
- 300,000 replays, carry-ons and trims of those archives, whole or cut, padded, changed, doubled or put inside themselves, with counts at and past the limits. Each matched the model exactly, and no damage gave a wrong frame or passed for finished with frames missing.
- Every width at every place in a word, as a stream's last field, with a reused writer and with padding.
- Trimming's time on 14 rigs, from 3 bits a frame to a million joints. It took 0.4 to 0.8 times as long as replaying and recording again, and about as long for a clip of one frame. The demo and bench/archives.stet are as fast as README.md says.
- The other named gaps: changing the bytes that a writer lends, and cutting a finished archive in place. Each does the harm that README.md warns of.
- slow/importer.sh, which passes, and 15 other importers that each use a part of the package.

I didn't try JavaScript, Wasm or arm64.

## 2027-01-07, second review, of d7cd171
I found no new bug. The code hasn't changed since the review above, so its bug and its five questions are still open. I looked where it didn't: other builds, releases, very long takes and real files.

### For the owner to decide
6. **Carrying on can erase a take's last frames, with no error.** Question 4 has an exception. If the bad bit is in the last block's lengths or number, which are 24 of its bytes, that block isn't counted, so `carry_on` succeeds without it.
   - Record 50 frames with README.md's `record`, which makes 656 bytes, and flip the lowest bit of byte 152. README.md's `add_a_frame` then saves over it a finished take of 190 bytes, with only the new frame. Until then, every bit of the 50 frames was still in the file.
   - With 200 frames, and that bit of byte 2,075, it loses the last 8.
   - NOTES.md allows this, and rule 10 holds, since the package couldn't read those frames. But the only sign is that the damaged take opens as unfinished, which `carry_on` doesn't report and `add_a_frame` doesn't ask.
7. **A caller can't use `==` to ask whether a take fits its rig.** It doesn't compile for a `Description`, a `Skeleton`, a `Range` or a `Channel`, so each caller has to compare their limits and bits itself.

### What I tried
- 20,000 random rigs and streams on seven builds: AVX-512, AVX2, `--dev`, `--min`, JavaScript, and Wasm with and without fused multiply-add. They had integers near every power of two, extreme and subnormal floats, ties, refused frames, and damaged archives that were read, trimmed and carried on. Every build gave the same bytes, numbers and errors, and every value was within its stated error.
- Releases of that program, which gave the same answers natively and, on the first 3,000, as JavaScript and Wasm. It also releases for arm64, which I couldn't run. The package's own `stet release`, `stet test --js` and `stet test --wasm` pass.
- A library around the package, released for Python, JavaScript and Wasm. All three agree, also from four Python threads. For Python it has to catch the package's failures and fail with a type of its own, since the compiler won't export them from their private modules.
- Streams and archives of over 2^32 bytes, and an archive of 4.4 billion frames, natively. JavaScript and Wasm went past 2^32 bits. Node 22 crashed in four Wasm runs of 5 million frames or more, and all four passed with its flag `--no-turbo-fast-api-calls`, so I took that for node's fault.
- The worst rotations, since the formula for `max_error()` isn't proved. I tried the corners of the grid of steps for 4 to 8 bits, and those near the worst point for 9 to 20. The largest error was 0.999997 of the stated one.
- README.md's recorder, killed ten times as it wrote to a file and then carried on. No saved frame was lost or changed. I also tried copying a recorder in mid-take, overwriting collected pieces, and eight tasks reading one archive.
- Times. Trimming beats replaying and recording again in JavaScript and Wasm too. The two benchmarks are as fast as before trimming was added, within this machine's noise. Components from 1e-20 to 1e-40, as in a puppet that's settling, make writing about three times as slow.
