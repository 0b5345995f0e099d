// Records a million different poses of the demo's puppet, and checks each one as it's replayed.

import marionette { BitReader, BitWriter, Pose, Skeleton }
import ../demo/puppet

const count = 1_000_000

// These come from the package as it first shipped, before it was tuned.
const bytes_digest: u64 = 0xbe82_4c5e_4e3f_5b14
const numbers_digest: u64 = 0x293c_70d7_4a27_9d02

fn main() {
  skeleton = puppet.skeleton()
  var writer = BitWriter(), original = skeleton.rest_pose(), back = skeleton.rest_pose()
  for frame in 0..count {
    puppet.perform(frame, edit original)
    skeleton.write(edit writer, original)
  }

  bytes = writer.bytes()
  if bytes.size > 48 * count { panic("a pose takes more than four dozen bytes") }

  var digest: u64 = 0
  for byte in bytes { mix(edit digest, byte) }
  if digest != bytes_digest { panic("the take's bytes have changed") }

  var reader = BitReader(bytes)
  digest = 0
  for frame in 0..count {
    puppet.perform(frame, edit original)
    skeleton.read(edit reader, edit back)
    if not is_close(skeleton, original, back) { panic("pose {frame} is beyond the stated error") }
    for x in back.position { mix(edit digest, x.bits()) }
    for joint in back.joints {
      for part in [joint.x, joint.y, joint.z, joint.w] { mix(edit digest, part.bits()) }
    }
  }

  if reader.bits_left() > 0 { panic("there's more after the last pose") }
  if digest != numbers_digest { panic("the take replays with other numbers") }
}

fn mix(edit digest: u64, word: u64) {
  digest = (digest ^ word).rotate_left(5) *% 0x9e37_79b9_7f4a_7c15
}

fn is_close(skeleton: Skeleton, a: Pose, b: Pose) -> Bool {
  for axis, range in skeleton.stage {
    if not a.position[axis].is_near(b.position[axis], range.max_error()) { return false }
  }

  for i, format in skeleton.joints {
    if not (a.joints[i].angle_to(b.joints[i]) <= format.max_error()) { return false }
  }

  true
}
