// Records and replays twenty takes of a million frames, as a studio's program would, and times
// them. A frame is a pose of the demo's puppet, followed by a few fields of the studio's own.

import marionette {
  BitReader, BitWriter, IntRange, Pose, Quaternion, Range, RotationFormat, Skeleton,
}
import ../demo/puppet

// A minute of frames is worked out first and then repeated, so that the times are the package's and
// not those of the routine's sines.
const routine_frames = 60 * puppet.frames_per_second

const number_bits = 20
const cue_bits = 3
const offset_bits = 11

data Frame { pose: Pose, cue: u64, offset: Int, scene: Int, jaw: F64, prop: Quaternion }
data Formats { skeleton: Skeleton, scene: IntRange, jaw: Range, prop: RotationFormat }

// `reserved` is one writer for all takes, with room made first. `growing` is a new one for each.
type Writing = reserved | growing

data Options { takes: Size = 20, frames: Size = 1_000_000, writing: Writing = :reserved }

fn main() -> u8 {
  options = read_options() else {
    Log.line("usage: takes [TAKES FRAMES reserved|growing]")
    return 2
  }

  formats = studio_formats()
  routine = List.filled_by(min(options.frames, routine_frames), at => performed(formats, at))
  var writer = BitWriter(), recording = 0s, replaying = 0s, size = 0, total = 0.0
  for _ in 0..options.takes {
    started = Clock.monotonic()
    match options.writing {
      :reserved => {
        writer.clear()
        writer.reserve(options.frames * frame_bits(formats))
      }
      :growing => writer = BitWriter()
    }

    record(formats, routine, options.frames, edit writer)
    bytes = writer.bytes()
    recorded = Clock.monotonic()
    total += replay(formats, bytes)
    recording += recorded - started
    replaying += Clock.monotonic() - recorded
    size += bytes.size
  }

  // The times go to the log, so that two builds can be compared by their output.
  Console.print("{size.with_commas()} bytes, whose fields add up to {total}")
  Log.line("recorded in {recording.ms()} ms, and replayed in {replaying.ms()} ms")
  0
}

fn read_options() -> Options? {
  match Env.args() {
    [] => Options {}
    [takes, frames, writing] => Options {
      takes: try Size.of(try takes.to_int()),
      frames: try Size.of(try frames.to_int()),
      writing: try Writing.from_name(try writing.utf8()),
    }
    else => none
  }
}

fn studio_formats() -> Formats {
  Formats {
    skeleton: puppet.skeleton(),
    scene: IntRange(1, 40),
    jaw: Range(0.0, 0.6, max_error: 0.002),
    prop: RotationFormat(max_error: 0.01),
  }
}

fn frame_bits(formats: Formats) -> Size {
  plain_bits = number_bits + cue_bits + offset_bits
  formats.skeleton.pose_bits
    + plain_bits
    + formats.scene.bits
    + formats.jaw.bits
    + formats.prop.bits()
}

// The prop tumbles, so each of its components has a turn at being the largest.
fn performed(formats: Formats, at: Size) -> Frame {
  var pose = formats.skeleton.rest_pose()
  puppet.perform(at, edit pose)
  seconds = F64(at) / F64(puppet.frames_per_second)
  (roll, spin, tilt) = (2.9 * seconds, 4.3 * seconds, 0.7 * seconds)
  Frame {
    pose,
    cue: u64(at / 45 % 8),
    offset: at * 389 % 2048 - 1024,
    scene: 1 + at / 90 % 40,
    jaw: 0.3 + 0.29 * (9.0 * seconds).sin(),
    prop: Quaternion {
      x: tilt.sin() * roll.sin(),
      y: tilt.sin() * roll.cos(),
      z: tilt.cos() * spin.sin(),
      w: tilt.cos() * spin.cos(),
    },
  }
}

fn record(formats: Formats, routine: [Frame], count: Size, edit writer: BitWriter) {
  for first in 0..count by routine_frames {
    for i, frame in routine.first_items(count - first) {
      formats.skeleton.write(edit writer, frame.pose)
      writer.write(u64(first + i), number_bits)
      writer.write(frame.cue, cue_bits)
      writer.write_signed(frame.offset, offset_bits)
      formats.scene.write(edit writer, frame.scene)
      formats.jaw.write(edit writer, frame.jaw)
      formats.prop.write(edit writer, frame.prop)
    }
  }
}

// Returns a sum over every kind of field, so that the compiler can't leave any of them unread.
fn replay(formats: Formats, bytes: [u8]) -> F64 {
  var reader = BitReader(bytes), pose = formats.skeleton.rest_pose(), total = 0.0
  while reader.bits_left() > 0 {
    formats.skeleton.read(edit reader, edit pose)
    number = Int(reader.read(number_bits))
    cue = Int(reader.read(cue_bits))
    offset = reader.read_signed(offset_bits)
    scene = formats.scene.read(edit reader)
    jaw = formats.jaw.read(edit reader)
    prop = formats.prop.read(edit reader)
    total += F64(number + cue + offset + scene)
      + jaw
      + sum_of(prop)
      + (pose.position[cue % 3] + sum_of(pose.joints[cue]))
  }

  total
}

fn sum_of(rotation: Quaternion) -> F64 { (rotation.x + rotation.y) + (rotation.z + rotation.w) }
