// Records an archive with every kind of field, and checks that it's as archives first were. It
// prints the bytes and each frame for other_reader.py, and every_build.sh runs it on each build.

import codec
import crc
import marionette {
  Archive, Channel, ChannelValue, FrameRate, IntRange, Quaternion, Range, Recorder, RotationFormat,
  Skeleton, trim,
}
import random

const first_digest: u64 = 0x7ef5_9396_ac63_7807

fn main() {
  bytes = record(0, 133)
  if trim(bytes, 3, 1) != record(3, 132) { panic("trimming gives other bytes than recording") }

  var archive = Archive.open(bytes), lines: List<Text> = [codec.hex(bytes)]
  var pose = archive.description.skeleton.rest_pose(), values = archive.description.lowest_values()
  for frame in 0..archive.frame_count {
    archive.read(frame, edit pose, edit values)
    var line = ""
    for x in pose.position { line.add("{x.bits()} ") }
    for joint in pose.joints {
      for part in [joint.x, joint.y, joint.z, joint.w] { line.add("{part.bits()} ") }
    }

    for value in values {
      match value {
        :integer(integer) => line.add("{integer} ")
        :number(number) => line.add("{number.bits()} ")
      }
    }

    lines.push(line)
  }

  text = lines.join("\n")
  Console.print(text)
  digest = crc.crc64(0, text)
  if digest != first_digest {
    panic("the archive's bytes or numbers have changed, to {digest}")
  }
}

// Records just these frames of the take.
fn record(from: Size, to: Size) -> List<u8> {
  stage = [Range.with_bits(-1.0, 1.0, 1), Range.with_bits(-0.5, 0.7, 48), Range(-2.0, 2.0, 0.001)]
  joints = List.filled_by(17, i => RotationFormat.with_bits(4 + i))
  channels: List<Channel> = [
    :integer(IntRange(-3, 40)),
    :number(Range(0.0, 1.0, 0.002)),
    :integer(IntRange(7, 7)),
    :integer(IntRange(Int.min_value(), Int.max_value())),
  ]

  var recorder = Recorder(Skeleton(stage, joints), FrameRate(30_000, 1001), channels)
  var rng = random.new(1), pose = recorder.description.skeleton.rest_pose()
  for frame in 0..to {
    for edit x in pose.position { x = rng.float() - 0.5 }
    for edit joint in pose.joints {
      parts = List.filled_by(4, _ => rng.float() - 0.5)
      joint = Quaternion { x: parts[0], y: parts[1], z: parts[2], w: parts[3] }
    }

    wide = [Int.min_value(), -1, Int.max_value()][rng.below(3)]
    values: List<ChannelValue> = [
      :integer(rng.below(44) - 3),
      :number(rng.float()),
      :integer(7),
      :integer(wide),
    ]

    if frame >= from { recorder.write(pose, values) }
  }

  recorder.finish()
  copy recorder.collect()
}
