# marionette
This Stet package records a digital marionette's performance in a few dozen bytes a pose, so that you can keep every take. It rounds each number to the precision that you choose, and stores each rotation by its three smallest components. The demo's puppet has twelve joints, and takes under 48 bytes a pose.

Keep a take in an *archive*, which describes and checks itself. The package also has [plain streams](#plain-streams) of bit fields, which do neither.

## Recording and replaying a take
Add the package to your program with `stet add PATH_TO_THIS_FOLDER stage/marionette`. Your first `stet prove` or release then proves some of its claims again, which takes a minute or two. If your package.stet has limits, add a line such as `may edit show.take` for each file that an example saves.

This program saves a take as it's recorded, and then replays every 80th frame. It won't save over a show.take that's already there.

```stet
import io
import stage/marionette {
  Archive, Channel, FrameRate, IntRange, Quaternion, Range, Recorder, RotationFormat, Skeleton,
}

fn main() {
  record("show.take")
  replay("show.take")
}

fn record(path: Path) {
  // The root stays within 2 m of the centre, and is kept to 1 mm. One joint is kept to 0.01 rad.
  axis = Range(-2.0, 2.0, max_error: 0.001)
  skeleton = Skeleton([axis, axis, axis], [RotationFormat(max_error: 0.01)])

  // A frame is a pose, and a value for each channel.
  scene = Channel.integer(IntRange(1, 40))
  jaw = Channel.number(Range(0.0, 0.6, max_error: 0.002))
  var recorder = Recorder(skeleton, FrameRate(30_000, 1001), [scene, jaw])

  io.save_new(path, recorder.collect())
  var file = io.open_appender(path), pose = skeleton.rest_pose()
  for frame in 0..200 {
    nod = F64(frame) / 200.0
    pose.joints[0] = Quaternion { x: (nod / 2.0).sin(), y: 0.0, z: 0.0, w: (nod / 2.0).cos() }
    recorder.write(pose, [:integer(1), :number(0.25)])
    file.add(recorder.collect())  // This is empty until a block of 64 frames is ready.
  }

  recorder.finish()
  file.add(recorder.collect())
  file.sync()
}

// Opening needs only the bytes, and frames can be read in any order.
fn replay(path: Path) {
  bytes = io.read(path)
  var archive = Archive.open(bytes)
  if not archive.is_finished { Log.line("this take may have lost its end") }
  var pose = archive.description.skeleton.rest_pose(), values = archive.description.lowest_values()
  for frame in 0..archive.frame_count by 80 {
    archive.read(frame, edit pose, edit values)
    nod = pose.joints[0].angle_to(Quaternion.identity())
    Console.print("frame {frame} nods by {nod.to_fixed(1)}")
  }
}
```

```text
frame 0 nods by 0.0
frame 80 nods by 0.4
frame 160 nods by 0.8
```

Read [how a take can be lost](#how-a-take-can-be-lost) before you record one that matters.

## What's proved
The compiler proves these for every input. The proofs about rounding stop at *moderate* values, which are a range whose limits are within ±1e40 and at least 1e-30 apart, and a quaternion whose length is from 1e-20 to 1e20.

**Fields and poses,** in a plain stream:
- Any series of integers comes back exactly, and no later write changes an earlier bit.
- A number in a moderate range comes back within `max_error()`, and a limit comes back exactly.
- Each component of a moderate rotation comes back within a bound. `max_error()` covers the angle that those bounds allow, by a formula of geometry that isn't itself proved.
- For those ranges and for rotations, `max_error()` is no more than you asked for, or than [Precision](#precision) gives.
- A pose of moderate values comes back within the same errors, and the fast code matches the package's plain arithmetic to the last bit.†
- A write is refused exactly when a value is outside its width or range, or a quaternion's `is_rotation()` is false. Every moderate quaternion is accepted, and one that's all zeros or isn't finite is refused.
- No read succeeds past the stream's last 1 bit. A write or a read that's refused leaves the writer or the reader as it was.
- No bytes can crash a reader. No integer, number or moderate rotation can crash a write.
- Reading allocates nothing. Once room is reserved, no write grows the buffer.

**Archives.** These proofs are of separate steps, and take the description and the count of frames as opening gives them.
- A frame is refused exactly when the recorder is finished, its pose would be refused, or a value doesn't suit its channel. That leaves the recorder as it was.
- A frame is stored as the fields that a plain stream would have,† in a block with the right length and check.
- A read gives what the bits in that frame's place decode to,† from a block with a good check and the right number. A read that fails leaves your pose and values alone.
- If one byte after the description is changed, each block that could be read is either refused or just as it was.
- A finished archive that's cut anywhere after its description never passes for finished, even with zeros after the cut.
- If carrying on succeeds, every bit of every frame is in the bytes to keep or in the recorder. It drops only zeros, after at most one block, which is either the last one, whose frames the recorder has, or one that was cut short.
- If trimming succeeds, every bit of every kept frame is in its new place, and came from a block with a good check. The clip is just long enough for those frames, and has a finishing block exactly when [Trimming](#trimming) says so.
- Trimming refuses bad counts and unfinished clips as that section says, only reports damage in a kept frame, and can't change the bytes that it's given.
- No bytes can crash reading a frame, which allocates nothing. No bytes can crash opening, unless the memory runs out or they fail a Range's or a Skeleton's check below.

† For a pose of four or more joints, these assume three facts about floats. A test tries every case of the first, that an F32 from 2^23 to 2^24 counts up in its low bits. Tests only sample the second, that IEEE 754 narrows both signs alike and keeps whole numbers under 2^53 exact. slow/every_quotient.stet tries all 730 billion cases of the third, that the decoder's multiplying by an inverse gives just what dividing would.

Three things are checked as the program runs, and would panic. A `Range` checks that its high limit has a code, and writing a rotation checks its codes, which are both proved to pass for moderate values. A `Skeleton` checks that its tables fit, which is tested with 0 to 36 joints and a few far larger counts.

## What's only tested
- An archive works from end to end. Its description comes back exactly, it opens with the right count of frames and as finished if it was, and undamaged frames can be read, carried on from and trimmed.
- Carrying on and trimming give the same bytes as a fresh recording. Carrying on accepts every cut, refuses lengths that no block could have, and names the right frame, from which the take can be recovered.
- Other damage, such as lost, repeated or swapped bytes, gives no wrong frame, and a take's number exposes two takes in one file.
- Recording an archive, carrying on and trimming don't crash.
- Recording allocates nothing per frame, and opening stays within its limit on memory.
- Values that aren't moderate keep their errors, or are refused. Formats take the fewest bits that will do, numbers come back inside their ranges, and quaternions with a length of 1.
- `==` compares what it should, and a program can be released whichever calls it uses.
- The bytes and numbers are those that the package first shipped with, and a reader written from [ARCHIVE.md](ARCHIVE.md) gets the same.
- Every build agrees, since the proofs are about the source. Scripts run x86-64 Linux with AVX-512, with AVX2 and unoptimised, all on one Intel Xeon, and JavaScript and Wasm in node 22. Optimised x86-64 without AVX2 was tried by hand. It builds for arm64 Linux, but hasn't been run there, or on AMD processors, macOS or Windows.

## How a take can be lost
**The last frames aren't saved until you finish.** The recorder holds back up to 63 frames until their block is full, or you call `finish()`. `collect()` gives each piece only once, and then reuses its memory, so save or copy it straight away.

**Don't cut your only copy when you carry on.** A finished archive's last frames, up to 63, aren't in the bytes to keep. They come back in the first piece that isn't empty. So leave the file alone until you have that piece, replace it in one step, as `io.save` does, and append any later pieces.

**Damage costs whole blocks.** One changed byte costs just its block of 64 frames, but one in the description makes the archive unreadable. Other damage may cost more, and gets past a check about once in four billion times. Damage at the end may leave the archive shorter or unfinished. Nothing stops forgery.

**Damage that only zeroes the end can't be told from a cut.** Carrying on then succeeds, without the frames of any block that the zeros reach.

**Two takes' bytes in one file can pass for one take,** as when saving one over another is interrupted. A take has no id. So if the two have the same description, a whole block of the other's, at the same place in the file, is read with no error in either of these cases:
- They start with the same 64 frames, as they may if the puppet hangs idle.
- The file's first block is damaged, or is itself the other take's.

To prevent that, give each take a number of its own. Add `Channel.integer(IntRange(number, number))` to its channels, with `:integer(number)` as that channel's value in each frame. It costs 17 bytes in all, and the other take's frames then read as `damaged`. A clip keeps its take's number, so to save a clip over its take, replace the file in one step.

**Keep the old file when you recover a take.** If the damage is in the middle, the blocks after it can still be read there, and aren't in the recovered take.

**A plain stream has no description and no check.** If you read it with other formats or in another order, or a bit has flipped, it gives wrong numbers and usually no error. If it's cut short, it passes for a shorter one, so write a count of poses first. `writer.bytes()` lends the writer's own buffer, so `copy` the bytes before you change them, as to encrypt them in place, or you'll change the take too.

## Working with archives
| Call | Fails with |
|-|-|
| `FrameRate(frames, seconds)` | `BadFrameRate`, unless both are positive |
| `recorder.write(pose, values)` | `out_of_range`, which covers a value of the wrong kind, `not_a_rotation` or `AlreadyFinished` |
| `Archive.open(bytes)` | `not_an_archive`, or `bad_description` if that's damaged, incomplete or over the limits below |
| `archive.read(frame, edit pose, edit values)` | `no_such_frame` or `damaged` |
| `Recorder.carry_on(saved)` | What opening does, or `damaged` with the first frame that can't be read, even if that one isn't counted |
| `trim(saved, from_start, from_end)` | What opening does, `bad_counts`, `unfinished`, or `damaged` with the first kept frame that can't be read, by its number before trimming |

The wrong number of joints or values is a bug in the caller, and panics.

An archive may have at most 65,536 joints and 65,536 channels, and making a recorder with more panics. So opening any bytes takes under 64 MB besides those bytes, except in JavaScript, where the largest description takes about 150 MB. Recording, carrying on and trimming also need room for two blocks, which is about 130 MB at the limits.

A block takes 33 bytes more than its frames. Zeros after an archive do no harm, but opening takes longer the more there are. [ARCHIVE.md](ARCHIVE.md) has the exact layout.

To ask whether a take fits your rig, compare descriptions, skeletons, channels or ranges with `==`, as in `archive.description.skeleton == skeleton`. Two are equal exactly when they have the same kinds, limits, bits and frame rate, in the same order.

### Carrying on
`Recorder.carry_on` returns a recorder that has a saved take's frames, and how many of the saved bytes to keep. Its pieces go after those. This program adds a frame to the take above.

```stet
import io
import stage/marionette { Recorder }

fn main() {
  saved = io.read("show.take")
  var (recorder, keep) = Recorder.carry_on(saved)
  recorder.write(recorder.description.skeleton.rest_pose(), [:integer(40), :number(0.6)])
  recorder.finish()
  io.save("show.take", concat([saved[..keep], recorder.collect()]))
}
```

After a take's intact blocks, carrying on passes over only zeros, or the start of the next block cut short. Anything else is refused as `damaged`, even a newline after a finished take, and you can then [recover the take](#recovering-a-take).

### Trimming
`trim(saved, from_start: 10, from_end: 30)` drops that many frames from each end, and returns the bytes of a new archive. This *clip* is just as if only its frames had been recorded, so they're numbered from 0 and keep exactly their numbers. Either count may be 0, and you can drop every frame. It fails with `bad_counts` if a count is negative, or they add up to more than `frame_count`.

A clip is finished only if the take has its own end. That's so if the archive is finished, or if the last kept frame is in an intact *finishing block*, which is one of fewer than 64 frames, whatever follows it. Any other clip can hold only whole blocks, so trimming fails with `unfinished` unless it keeps a multiple of 64 frames. If you accept the end that the take has, finish it as below, and then trim it as you like.

### Recovering a take
If carrying on is refused as `damaged`, trim off everything from the frame that it names, and carry on from the clip. This program does that, and finishes the take.

```stet
import io
import stage/marionette { Archive, FrameError, Recorder, trim }

fn main() {
  var saved = io.read("show.take")
  _ = Recorder.carry_on(saved) catch FrameError.damaged(frame) {
    Log.line("dropping everything from frame {frame} on")
    saved = trim(saved, from_start: 0, from_end: Archive.open(saved).frame_count - frame)
  }

  var (recorder, keep) = Recorder.carry_on(saved)
  recorder.finish()
  io.save("recovered.take", concat([saved[..keep], recorder.collect()]))
}
```

## Plain streams
A plain stream holds only its fields, of any kinds in any order, and has no limit on joints.

```stet
import stage/marionette { BitReader, BitWriter, Range }

fn main() {
  jaw = Range(0.0, 0.6, max_error: 0.002)
  var writer = BitWriter()
  writer.write(5, 3)
  jaw.write(edit writer, 0.25)

  var reader = BitReader(writer.bytes())
  Console.print("{reader.read(3)} and {jaw.read(edit reader).to_fixed(2)}")  // 5 and 0.25
}
```

Each format below has `write(edit writer, value)` and a `read`.

| For | Use | Bits |
|-|-|-|
| An integer | `writer.write(value, width)` and `reader.read(width)`, or `write_signed` and `read_signed` | 0 to 64 |
| An integer with limits | `IntRange(low, high)` | The fewest that will do |
| A number with limits | `Range(low, high, max_error)` or `Range.with_bits(low, high, bits)` | 1 to 48 |
| A rotation | `RotationFormat(max_error)` or `RotationFormat.with_bits(component_bits)` | 14 to 62 |
| A pose | `Skeleton(stage, joints)` | `pose_bits` |

A write fails with `too_wide`, `out_of_range` or `not_a_rotation`, and a read with `past_end` or `impossible_value`. `BitReader(bytes)` fails with `no_end_mark` if the bytes are empty or all zero. A pose with the wrong number of joints panics here too.

## Precision
A range's error is half a step, which is (high − low) / (2^bits − 1) / 2, plus 2e-15 of its larger limit for rounding. A rotation may come back with either sign, and tests show that the identity comes back exactly. Its error is the angle between what was written and what's read. `max_error()` gives that in radians, and it's at most this:

| Bits for each component | 4 | 8 | 9 | 10 | 12 | 16 | 20 |
|-|-|-|-|-|-|-|-|
| Bits in all | 14 | 26 | 29 | 32 | 38 | 50 | 62 |
| Degrees | 25 | 1.2 | 0.56 | 0.28 | 0.069 | 0.0043 | 0.00027 |

## Speed and memory
These times were measured by hand, on one core of a busy server. The demo records a million poses as a plain stream of 47.4 MB, and replays them. Run it with `stet build demo/main.stet -o tmp/demo && tmp/demo`.

| Build | Recording | Replaying |
|-|-|-|
| x86-64 with AVX-512 | 0.07 s | 0.05 s |
| x86-64 without AVX2 | 0.4 s | 5 s |
| Wasm | 0.6 s | 1 s |
| JavaScript | 7 s | 7 s |

As an archive those poses take 47.9 MB, and from 1.2 to a little over 2 times as long. Opening it takes about a microsecond, and so does reading any frame. Trimming reads only the frames that it keeps, so keeping nearly all takes about 0.1 s, and keeping 600 about 50 µs. bench/ has programs that time streams and archives.

A Skeleton works out a few KB of tables, so make one and keep it. Writing is quickest for quaternions of length 1, and takes about three times as long for joints of more than 12 bits a component.

A recorder starts with room for one block, and allocates only when a piece is larger than any before. A writer's buffer grows as a List does, so to allocate nothing, call `writer.reserve(poses * skeleton.pose_bits)` first, and `writer.clear()` between takes. A JavaScript engine still makes garbage of its own for each pose.
