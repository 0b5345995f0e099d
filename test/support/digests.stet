// Sums up bytes and numbers in one word, so that a script can tell if any bit of them has changed.

import marionette { Pose, Quaternion }

// This is of the numbers that the puppet's first million poses replay with, from a plain stream or
// an archive. It comes from the package as it first shipped, before it was tuned.
pub const million_poses_digest: u64 = 0x293c_70d7_4a27_9d02

pub fn mix(edit digest: u64, word: u64) {
  digest = (digest ^ word).rotate_left(5) *% 0x9e37_79b9_7f4a_7c15
}

pub fn mix_rotation(edit digest: u64, joint: Quaternion) {
  for part in [joint.x, joint.y, joint.z, joint.w] { mix(edit digest, part.bits()) }
}

pub fn mix_pose(edit digest: u64, pose: Pose) {
  for x in pose.position { mix(edit digest, x.bits()) }
  for joint in pose.joints { mix_rotation(edit digest, joint) }
}
