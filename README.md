# marionette
A Stet package that records a digital marionette's performance as a stream of bits. It writes and reads fields of any width from 0 to 64, quantises numbers with known ranges, and stores rotations by the smallest-three method. The demo's puppet has twelve joints, and takes under 48 bytes a pose.

A take can be a plain stream, which holds only its fields, or an [archive](#keeping-a-take-in-an-archive), which describes and checks itself. Use an archive for any take that you mean to keep.

## Recording a take
Add the package with `stet add PATH_TO_THIS_FOLDER stage/marionette`. This program records a nod, saves it and replays it. If your package.stet has limits, add `may edit nod.take` to them. Your program's first `stet prove` or release proves some of the package's claims again, which takes a minute or two.

```stet
import io
import stage/marionette { BitReader, BitWriter, Quaternion, Range, RotationFormat, Skeleton }

fn main() {
  // The root stays within 2 m of the centre, and is kept to 1 mm. Two joints are kept to 0.01 rad.
  axis = Range(-2.0, 2.0, max_error: 0.001)
  joint = RotationFormat(max_error: 0.01)
  skeleton = Skeleton([axis, axis, axis], [joint, joint])

  var writer = BitWriter(), pose = skeleton.rest_pose()
  writer.write(3, 32)  // With a count of poses, a take that's cut short can't pass for whole.
  for angle in [0.0, 0.25, 0.5] {
    pose.joints[1] = Quaternion { x: (angle / 2.0).sin(), y: 0.0, z: 0.0, w: (angle / 2.0).cos() }
    skeleton.write(edit writer, pose)
  }

  io.save("nod.take", writer.bytes())

  bytes = io.read("nod.take")
  var reader = BitReader(bytes)
  for _ in 0..reader.read(32) {
    skeleton.read(edit reader, edit pose)
    Console.print(pose.joints[1].angle_to(Quaternion.identity()).to_fixed(2))  // 0.00, 0.25, 0.50
  }
}
```

A stream holds only its fields, with no description and no checksum. So read it with the formats that wrote it, in the same order. With other formats, or with a flipped bit, it gives wrong numbers and usually no error.

## Keeping a take in an archive
An archive has a skeleton, a frame rate and any number of channels, and each frame is a pose and a value for each channel. This program saves a take as it's recorded, carries on from it, and reads one frame. If your package.stet has limits, add `may edit show.take` to them.

```stet
import io
import stage/marionette {
  Archive, Channel, FrameRate, IntRange, Range, Recorder, RotationFormat, Skeleton,
}

fn main() {
  record("show.take")
  add_a_frame("show.take")

  // Opening needs only the bytes, and frames can be read in any order.
  bytes = io.read("show.take")
  var archive = Archive.open(bytes)
  if not archive.is_finished { Log.line("this take may have lost its end") }
  var pose = archive.description.skeleton.rest_pose(), values = archive.description.lowest_values()
  archive.read(archive.frame_count - 1, edit pose, edit values)
  if values[0] is :integer(scene) { Console.print("scene {scene}") }  // scene 40
}

fn record(path: Path) {
  axis = Range(-2.0, 2.0, max_error: 0.001)
  skeleton = Skeleton([axis, axis, axis], [RotationFormat(max_error: 0.01)])
  scene = Channel.integer(IntRange(1, 40))
  jaw = Channel.number(Range(0.0, 0.6, max_error: 0.002))
  var recorder = Recorder(skeleton, FrameRate(30_000, 1001), [scene, jaw])

  io.save_new(path, recorder.collect())
  var file = io.open_appender(path), pose = skeleton.rest_pose()
  for frame in 0..200 {
    pose.position[0] = F64(frame) / 100.0
    recorder.write(pose, [:integer(1), :number(0.25)])
    file.add(recorder.collect())  // This is empty until 64 frames are ready.
  }

  recorder.finish()
  file.add(recorder.collect())
  file.sync()
}

fn add_a_frame(path: Path) {
  saved = io.read(path)
  var (recorder, keep) = Recorder.carry_on(saved)
  recorder.write(recorder.description.skeleton.rest_pose(), [:integer(40), :number(0.6)])
  recorder.finish()

  // This replaces the file in one step, so a crash can't lose the frames that it had.
  io.save(path, concat([saved[..keep], recorder.collect()]))
}
```

**When you carry on, don't cut your only copy first.** A finished archive's last frames, up to 63, aren't in the bytes to keep. They come back in the first piece that isn't empty. So leave the file alone until you have that piece, replace it in one step as above, and append any later pieces.

| Call | Fails with |
|-|-|
| `FrameRate(frames, seconds)` | `BadFrameRate` unless both are positive |
| `recorder.write(pose, values)` | `out_of_range`, which covers a value of the wrong kind, `not_a_rotation` or `AlreadyFinished`. It stores nothing |
| `Archive.open(bytes)` | `not_an_archive`, or `bad_description` if that's damaged, incomplete or over the limits below |
| `archive.read(frame, edit pose, edit values)` | `no_such_frame` or `damaged`. It leaves the pose and the values alone |
| `Recorder.carry_on(saved)` | What opening does, or `damaged` with the first frame that can't be read, even if that one isn't counted |

The wrong number of joints or values is a bug in the caller, and panics.

An archive may have at most 65,536 joints and 65,536 channels, and making a recorder with more panics. So opening any bytes takes under 64 MB besides those bytes, except in JavaScript, where the largest description takes about 150 MB. Recording, carrying on and trimming also need room for two blocks, which is about 130 MB at the limits. A plain stream has no limit.

After a take's intact blocks, carrying on passes over only zeros, or the start of the next block cut short, whose lengths and number are right as far as they go. No block is next after a finishing one. Anything else is refused as `damaged`, even a newline after a finished take, and you can then [recover the take](#recovering-a-take). **Damage that only zeroes the end can't be told from a cut,** so carrying on succeeds, without the frames of any block that the zeros reach.

To ask whether a take fits your rig, compare descriptions, skeletons, channels or ranges with `==`, as in `archive.description.skeleton == skeleton`. Two are equal exactly when they have the same kinds, limits, bits and frame rate, in the same order, however they were made.

Frames are checked in blocks of 64, which each take 33 bytes more than their frames. One changed byte costs just its block. Other damage may cost more, and gets past a check about once in four billion times. Damage at the end may leave the archive shorter or unfinished. Nothing stops forgery. Zeros after an archive do no harm, but opening takes longer the more there are. [ARCHIVE.md](ARCHIVE.md) has the exact layout.

**Two takes' bytes in one file can pass for one take,** as when saving one over another is interrupted. A take has no id, so a whole block of the other's, at the same place in the file, is read with no error if the takes have the same description and either:
- they start with the same 64 frames, as they may if the puppet hangs idle, or
- the file's first block is damaged, or is itself the other take's.

To prevent that, give each take a number of its own, and add `Channel.integer(IntRange(number, number))` to its channels, with `:integer(number)` as that channel's value in each frame. It costs 17 bytes in all, and the other take's frames then read as `damaged`.

`collect()` lends its piece, and the recorder then reuses that memory. It starts with room for one block, and allocates only when a piece is larger than any before.

## Trimming a take
`trim(saved, from_start, from_end)` drops that many frames from each end of an archive, and returns the bytes of a new one. This program cuts the waiting off the take above. If your package.stet has limits, add `may edit clip.take` to them too.

```stet
import io
import stage/marionette { Archive, trim }

fn main() {
  clip = trim(io.read("show.take"), from_start: 10, from_end: 30)
  io.save("clip.take", clip)
  Console.print("{Archive.open(clip).frame_count} frames")  // 161 frames
}
```

The clip has the same description, and its frames are numbered from 0. It's just as if only they had been recorded, so it can be replayed, carried on or trimmed again, and each frame keeps exactly its numbers. Either count may be 0, and you can drop every frame. Only the kept frames are read, so a short clip from a long take is quick.

| It fails with | If |
|-|-|
| `not_an_archive` or `bad_description`, an `OpenError` | The bytes can't be opened |
| `bad_counts`, a `TrimError` | A count is negative, or they add up to more than `frame_count` |
| `damaged`, a `FrameError` | A kept frame can't be read. It names the first, by its number before trimming |
| `unfinished`, a `TrimError` | The clip would be unfinished, and the number of frames to keep isn't a multiple of 64 |

**A clip is finished only if the take has its own end.** That's so if the archive is finished, or if the last kept frame is in an intact *finishing block*, which is one of fewer than 64 frames, whatever follows that block. Any other clip is unfinished, since the take may have lost its end, and so can hold only whole blocks. If you accept the end that the take has, carry on from it and finish, as below, and then trim it as you like.

A clip keeps its take's number, so that number can't tell the two apart in one file. To save a clip over its take, replace the file in one step, as `io.save` does.

## Recovering a take
If carrying on is refused as `damaged`, trim off everything from the frame that it names, and carry on from the clip. This program does that, and finishes the take. If your package.stet has limits, add `may edit recovered.take` to them too.

```stet
import io
import stage/marionette { Archive, FrameError, Recorder, trim }

fn main() {
  var saved = io.read("show.take")
  _ = Recorder.carry_on(saved) catch FrameError.damaged(frame) {
    Log.line("dropping everything from frame {frame} on")
    saved = trim(saved, from_start: 0, from_end: Archive.open(saved).frame_count - frame)
  }

  var (recorder, keep) = Recorder.carry_on(saved)
  recorder.finish()
  io.save("recovered.take", concat([saved[..keep], recorder.collect()]))
}
```

Keep the old file. If the damage is in the middle, the blocks after it can still be read there, and aren't in the clip.

## Fields
Each format has `write(edit writer, value)` and a `read`. They can be mixed in one stream with plain fields.

| For | Use | Bits | What comes back |
|-|-|-|-|
| An integer | `writer.write(value, width)` and `reader.read(width)`, or `write_signed` and `read_signed` | 0 to 64 | The same integer |
| An integer with limits | `IntRange(low, high)` | The fewest that will do | The same integer |
| A number with limits | `Range(low, high, max_error)` or `Range.with_bits(low, high, bits)` | 1 to 48 | A number in the range, within `max_error()`. The limits come back exactly |
| A rotation | `RotationFormat(max_error)` or `RotationFormat.with_bits(component_bits)` | 14 to 62 | A quaternion of length 1 and either sign, within `max_error()` radians. The identity comes back exactly |
| A pose | `Skeleton(stage, joints)` | `pose_bits` | Its position and joints, as above |

A range's error is half a step, which is (high − low) / (2^bits − 1) / 2, plus 2e-15 of its larger limit for rounding. A rotation's error is the angle between what was written and what's read, and is at most:

| Bits for each component | 4 | 8 | 9 | 10 | 12 | 16 | 20 |
|-|-|-|-|-|-|-|-|
| Bits in all | 14 | 26 | 29 | 32 | 38 | 50 | 62 |
| Degrees | 25 | 1.2 | 0.56 | 0.28 | 0.069 | 0.0043 | 0.00027 |

A write fails with `too_wide`, `out_of_range` or `not_a_rotation`, and writes nothing. A read fails with `past_end` or `impossible_value`, and consumes nothing. `BitReader(bytes)` fails with `no_end_mark` if the bytes are empty or all zero. A pose with the wrong number of joints is a bug in the caller, and panics.

The writer's buffer grows as a List does. To allocate nothing while recording, call `writer.reserve(poses * skeleton.pose_bits)` first, and `writer.clear()` between takes. `writer.bytes()` lends that buffer, so `copy` the bytes before you change them, as to encrypt them in place, or you'll change the take too. The files in codec/ describe the format.

## The demo
demo/ has the puppet and its routine. This records a million poses and replays them:

    stet build demo/main.stet -o tmp/demo && tmp/demo

```text
1,000,000 poses of 12 joints
47.375 bytes a pose, 47,375,005 in all
recorded in 65 ms
replayed in 50 ms
the root is out by at most 0.49 mm on any axis
a joint is out by at most 0.58 degrees
```

## Speed
bench/ records and replays twenty takes of a million frames, each a pose and six other fields:

    stet build bench/takes.stet -o tmp/takes && tmp/takes

On one core of a busy server that takes 3 s with AVX-512, and 5 s with AVX2. The peak memory is one take's bytes, 57 MB, and little else. Using a new writer for each take adds about 0.4 s.

A pose's joints are encoded sixteen at a time and decoded eight at a time, if it has four or more. A Skeleton works out a few KB of tables for that, so make one and keep it. Writing is quickest for joints of up to 12 bits a component, with quaternions of length 1. Finer joints take about three times as long, and a pose with a tie for a joint's largest component twice as long.

bench/archives.stet times the demo's million poses as an archive, which takes 47.9 MB. Recording them and replaying them in order each take from 1.2 to a little over 2 times as long as with a plain stream. Opening the archive takes about a microsecond, and so does reading a frame from anywhere in it. Trimming it by 601 and 300 frames takes about 0.1 s, which is two thirds as long as replaying the rest and recording it again. Keeping its last 600 frames takes about 50 µs, as it does from a take of 1,000.

The code is tuned for AVX2 and AVX-512, and other builds have to emulate some of it. The bytes and the numbers are the same either way. On the same server, the demo's million poses take about:

| Build | Recording | Replaying |
|-|-|-|
| x86-64 with AVX-512 | 0.07 s | 0.05 s |
| x86-64 without AVX2 | 0.4 s | 5 s |
| Wasm | 0.6 s | 1 s |
| JavaScript | 7 s | 7 s |

## What's proved
The first three lists are about plain streams, whose round trips are in codec/proved.stet. The proofs about rounding stop at *moderate* values: a range whose limits are within ±1e40 and at least 1e-30 apart, and a quaternion whose length is from 1e-20 to 1e20.

**What comes back**
- Any series of unsigned, signed and ranged integers comes back exactly, whatever was written before it. No later write of any kind changes an earlier bit.
- A number in a moderate range comes back within `max_error()`, and a limit comes back exactly. `max_error()` is no more than the formula above, or than what was asked for.
- Each component of a moderate rotation comes back within a bound, which is half a step for the three smaller ones. `max_error()` covers the angle that those bounds allow, by a formula of geometry that isn't itself proved. It's no more than the table above, or than what was asked for.
- A pose of moderate ranges and rotations comes back within the same errors.†
- The fast code writes the fields that the package's plain arithmetic gives, and reads its numbers, to the last bit. For a single rotation that's proved outright, and for a pose it has the assumptions below.†

**What's refused**
- An integer is refused exactly when it doesn't fit its width or its range, and a number exactly when it's outside its range.
- A quaternion is refused exactly when `is_rotation()` is false. Every moderate one is accepted, and one that's all zeros or isn't finite is refused.
- A pose is refused exactly when its root is off the stage, as `out_of_range`, or else when a joint isn't a rotation, as `not_a_rotation`.
- A stream ends at the last 1 bit in its bytes. A plain field is refused exactly when it would go past that, and no other kind of read succeeds past it.
- A write that's refused leaves the writer as it was, and a read that's refused leaves the reader as it was. One that succeeds moves on by exactly its bits.

**Crashes and memory**
- No bytes can crash a reader. No integer or number can crash a write, and nor can a moderate rotation, or a pose that has the right number of them.
- Reading allocates nothing. Once room is reserved, no write of a pose or any other field grows the buffer, and the helpers that encode and store it never allocate. `clear()` keeps that room. In JavaScript, the engine still makes garbage of its own for each pose.

**Archives**

These proofs, and trimming's, are of separate steps. They take an archive's description and its count of frames as opening gives them, and those are only tested.
- A frame is refused exactly when the recorder is finished, a plain stream would refuse its pose, or a value isn't of its channel's kind and within its limits. That leaves the recorder as it was.
- A frame is stored as the fields that a plain stream would have,† after those that are held back. The 64th, or finishing, makes them ready as one block with the right length and check.
- A read that succeeds gives what the bits in that frame's place decode to,† from a block with a good check and the right number.
- A read that fails leaves the pose and the values alone. It fails as `no_such_frame` exactly when the number is outside the count.
- If one byte after the description is changed, each block that could be read is either refused or just as it was.
- A finished archive that's cut anywhere after its description never passes for finished, even with zeros after the cut. That doesn't depend on a checksum.
- If carrying on succeeds, the bytes to keep have every full block, each with a good check. The recorder has every bit of the other frames, and the same count and description.
- What carrying on doesn't keep is zeros, after at most one block. That's the intact one whose frames the recorder has, or else one that's cut short. If the cut is after its lengths, they agree and say that it's longer, and if it's after its number, that's the next.
- No bytes can crash reading a frame, and that allocates nothing.
- No bytes can crash opening, unless they fail a Range's or a Skeleton's run-time check below, or the memory runs out. It never gives a description with more than 65,536 joints or channels. How much memory it takes is only tested.

**Trimming**
- If it succeeds, every bit of every kept frame is in the new bytes, at the place that ARCHIVE.md gives for its new number, and came from a block with a good check.
- The new bytes are just long enough for those frames, with a finishing block exactly when the saved archive was finished, or the last kept frame was in an intact block of fewer than 64.
- Bytes that can't be opened are refused as opening refuses them. Otherwise it fails as `bad_counts` exactly when a count is negative or they add up to too many.
- A clip that would be unfinished is always refused unless a multiple of 64 frames is kept, and nothing else is refused as `unfinished`. `damaged` only names a kept frame.
- It can't change the bytes that it's given, since the compiler lends them only for reading.

† For a pose of four or more joints, these assume facts about floats that the prover doesn't know. The claims name them as `floats_are_standard` and `whole_numbers_are_exact`.

| Assumed | Checked by |
|-|-|
| An F32 from 2^23 to 2^24 counts up in its low bits | A test of every one |
| Narrowing to an F32 rounds both signs alike, and whole numbers under 2^53 are exact in F64s | IEEE 754 says so, and tests sample it |
| The decoder's multiplying by an inverse gives just what dividing would | slow/every_quotient.stet, which tries all 730 billion cases in a few minutes |

## What's checked at run time
Each of these panics if it fails.
- As a `Range` is made, that its high limit has a code. That's proved to pass for a moderate one.
- As a rotation is written, that its codes are in range. That's proved to pass for a moderate one.
- As a `Recorder` is made, that it has at most 65,536 joints and 65,536 channels.
- As a `Skeleton` is made, that its tables fit. Skeletons of 0 to 36 joints are tested, and a few far larger ones.

## What's only tested
- The errors of ranges and rotations that aren't moderate, and just where `is_rotation()` stops.
- That a format which is made from limits or a `max_error` takes the fewest bits that will do.
- That a number which is read is inside its range, a quaternion that's read has a length of 1, and the identity comes back exactly.
- That a write's own few lines allocate nothing either, since `never allocates` can't have a condition. Tests count the bytes that are allocated for every kind of field.
- That the plain arithmetic is what the package first shipped. It's compared with the frozen copy in codec/plain.tests, and the scripts in test/ have that version's digests.
- That an archive works from end to end:
  - Its description comes back exactly, or is refused.
  - The pieces that `collect` gives open with the right count of frames, and as finished if the take was.
  - Undamaged frames can be read, carried on from and trimmed.
  - Carrying on gives the same bytes as one recording.
  - Carrying on accepts every cut, refuses lengths that no block could start with, and names the right frame when it refuses.
  - Trimming from that frame on recovers the frames before it.
- That recording an archive, carrying on and trimming don't crash.
- That opening takes under 64 MB. The most is about 51 MB natively, and by hand, 57 MB as Wasm.
- That a trimmed archive opens with the same description and replays the same numbers, since its description, labels and checks aren't in the proof above. Tests compare it byte for byte with a fresh recording.
- What other damage does to an archive, that a take's number exposes a mixed take, that recording an archive allocates nothing per frame and holds little memory, and that a reader written from ARCHIVE.md gets the same numbers. Its times are only measured by hand.
- That `==` compares just the kinds, limits, bits and frame rate.
- That a program which imports the package can be released. slow/importer.sh releases one for each call, and a few that mix them.
- That every build gives those bytes and numbers. The proofs are about the source, so test/every_build.sh runs the real builds:

| Build | Tried |
|-|-|
| x86-64 Linux with AVX-512, with AVX2, and unoptimised with no vectors | Yes, all on one Intel Xeon |
| JavaScript and Wasm | Yes, in node 22 |
| Optimised x86-64 without AVX2 | By hand, on that Xeon with its features hidden. The script doesn't run it |
| arm64, AMD processors, macOS and Windows | No. It builds for arm64 Linux, but hasn't been run there |
