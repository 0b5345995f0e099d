# marionette
A Stet package that records a digital marionette's performance as a stream of bits. It writes and reads fields of any width from 0 to 64, quantises numbers with known ranges, and stores rotations by the smallest-three method. The demo's puppet has twelve joints, and takes under 48 bytes a pose.

## Recording a take
Add the package with `stet add PATH_TO_THIS_FOLDER stage/marionette`. This program records a nod, saves it and replays it. If your package.stet has limits, add `may edit nod.take` to them.

```stet
import io
import stage/marionette { BitReader, BitWriter, Quaternion, Range, RotationFormat, Skeleton }

fn main() {
  // The root stays within 2 m of the centre, and is kept to 1 mm. Two joints are kept to 0.01 rad.
  axis = Range(-2.0, 2.0, max_error: 0.001)
  joint = RotationFormat(max_error: 0.01)
  skeleton = Skeleton([axis, axis, axis], [joint, joint])

  var writer = BitWriter(), pose = skeleton.rest_pose()
  writer.write(3, 32)  // With a count of poses, a take that's cut short can't pass for whole.
  for angle in [0.0, 0.25, 0.5] {
    pose.joints[1] = Quaternion { x: (angle / 2.0).sin(), y: 0.0, z: 0.0, w: (angle / 2.0).cos() }
    skeleton.write(edit writer, pose)
  }

  io.save("nod.take", writer.bytes())

  bytes = io.read("nod.take")
  var reader = BitReader(bytes)
  for _ in 0..reader.read(32) {
    skeleton.read(edit reader, edit pose)
    Console.print(pose.joints[1].angle_to(Quaternion.identity()).to_fixed(2))  // 0.00, 0.25, 0.50
  }
}
```

A stream holds only its fields, with no description and no checksum. So read it with the formats that wrote it, in the same order.

## Fields
Each format has `write(edit writer, value)` and a `read`. They can be mixed in one stream with plain fields.

| For | Use | Bits | What comes back |
|-|-|-|-|
| An integer | `writer.write(value, width)` and `reader.read(width)`, or `write_signed` and `read_signed` | 0 to 64 | The same integer |
| An integer with limits | `IntRange(low, high)` | The fewest that will do | The same integer |
| A number with limits | `Range(low, high, max_error)` or `Range.with_bits(low, high, bits)` | 1 to 48 | A number in the range, within `max_error()`. The limits come back exactly |
| A rotation | `RotationFormat(max_error)` or `RotationFormat.with_bits(component_bits)` | 14 to 62 | A quaternion of length 1 and either sign, within `max_error()` radians. The identity comes back exactly |
| A pose | `Skeleton(stage, joints)` | `pose_bits` | Its position and joints, as above |

A range's error is half a step, which is (high − low) / (2^bits − 1) / 2, plus 2e-15 of its larger limit for rounding. A rotation's error is the angle between what was written and what's read, and is at most:

| Bits for each component | 4 | 8 | 9 | 10 | 12 | 16 | 20 |
|-|-|-|-|-|-|-|-|
| Bits in all | 14 | 26 | 29 | 32 | 38 | 50 | 62 |
| Degrees | 25 | 1.2 | 0.56 | 0.28 | 0.069 | 0.0043 | 0.00027 |

A write fails with `too_wide`, `out_of_range` or `not_a_rotation`, and writes nothing. A read fails with `past_end` or `impossible_value`, and consumes nothing. `BitReader(bytes)` fails with `no_end_mark` if the bytes are empty or all zero. A pose with the wrong number of joints is a bug in the caller, and panics.

The writer's buffer grows as a List does. To allocate nothing while recording, call `writer.reserve(poses * skeleton.pose_bits)` first, and `writer.clear()` between takes. The files in codec/ describe the format.

## The demo
demo/ has the puppet and its routine. This records a million poses and replays them:

    stet build demo/main.stet -o tmp/demo && tmp/demo

```text
1,000,000 poses of 12 joints
47.375 bytes a pose, 47,375,005 in all
recorded in 65 ms
replayed in 50 ms
the root is out by at most 0.49 mm on any axis
a joint is out by at most 0.58 degrees
```

## Speed
bench/ records and replays twenty takes of a million frames, each a pose and six other fields:

    stet build bench/takes.stet -o tmp/takes && tmp/takes

On one core of a busy server that takes 3 s with AVX-512, and 5 s with AVX2. The peak memory is one take's bytes, 57 MB, and little else. Using a new writer for each take adds about 0.4 s.

A pose's joints are encoded sixteen at a time and decoded eight at a time, if it has four or more. A Skeleton works out a few KB of tables for that, so make one and keep it. Writing is quickest for joints of up to 12 bits a component, with quaternions of length 1. Finer joints take about three times as long, and a pose with a tie for a joint's largest component twice as long. The code is tuned for native builds, and JavaScript and Wasm have to emulate some of it. The bytes and the numbers are the same either way.

## What's proved
- No bytes can crash a reader.
- A plain field is refused exactly when it would go past the reader's end, and no other kind of read succeeds past it. That end is the last 1 bit in the bytes.
- Any series of unsigned, signed and ranged integers comes back exactly, whatever was written before it. No later write of any kind changes an earlier bit.
- A number comes back within `max_error()`, and a limit exactly, if the range's limits are within ±1e40 and at least 1e-30 apart. Writing an integer or a number never panics.
- A rotation of length 1e-20 to 1e20 that's written by itself can't panic, and each of its components comes back within a bound. The angle that those bounds allow is `max_error()`.
- A write that's refused leaves the writer as it was, and a read that's refused leaves the reader as it was.
- An integer is refused exactly when it's too wide, and a number exactly when it's outside its range. Which quaternions are refused is only tested.
- A pose is refused exactly when its root is off the stage, as `out_of_range`, or else when a joint's `is_rotation()` is false, as `not_a_rotation`.
- Writing or reading a pose moves on by exactly `pose_bits`.
- Reading allocates nothing. Once room is reserved, no write of a pose or any other field grows the buffer, and none of the helpers that it calls allocates. That a write's own few lines allocate nothing else is only tested.

## What's only tested
- Numbers in other ranges, and rotations, come back within their stated errors. Every precision is tried on its worst cases, and a million different poses are checked in test/.
- The fast code gives the same bytes and numbers as the plain arithmetic in codec/plain.tests, to the last bit. Most rotations are encoded from an estimate, which is trusted only outside a margin for its error. That's tried at the margin's edge, on ties, on damaged fields and on skeletons of 0 to 36 joints.
- Writing doesn't crash. Each write checks at run time that its buffer has room, and that its codes are in range unless they come from a trusted estimate.
