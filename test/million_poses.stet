// Records a million different poses of the demo's puppet, and checks each one as it's replayed.

import marionette { BitReader, BitWriter, Pose, Skeleton }
import ../demo/puppet
import ./support/digests { million_poses_digest, mix, mix_pose }

const count = 1_000_000

// This comes from the package as it first shipped, before it was tuned.
const bytes_digest: u64 = 0xbe82_4c5e_4e3f_5b14

fn main() {
  skeleton = puppet.skeleton()
  var writer = BitWriter(), original = skeleton.rest_pose(), back = skeleton.rest_pose()
  for frame in 0..count {
    puppet.perform(frame, edit original)
    skeleton.write(edit writer, original)
  }

  bytes = writer.bytes()
  if bytes.size > 48 * count { panic("a pose takes more than four dozen bytes") }

  var digest: u64 = 0
  for byte in bytes { mix(edit digest, byte) }
  if digest != bytes_digest { panic("the take's bytes have changed") }

  var reader = BitReader(bytes)
  digest = 0
  for frame in 0..count {
    puppet.perform(frame, edit original)
    skeleton.read(edit reader, edit back)
    if not is_close(skeleton, original, back) { panic("pose {frame} is beyond the stated error") }
    mix_pose(edit digest, back)
  }

  if reader.bits_left() > 0 { panic("there's more after the last pose") }
  if digest != million_poses_digest { panic("the take replays with other numbers") }
}

fn is_close(skeleton: Skeleton, a: Pose, b: Pose) -> Bool {
  for axis, range in skeleton.stage {
    if not a.position[axis].is_near(b.position[axis], range.max_error()) { return false }
  }

  for i, format in skeleton.joints {
    if not (a.joints[i].angle_to(b.joints[i]) <= format.max_error()) { return false }
  }

  true
}
