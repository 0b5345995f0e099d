// Records and replays the values on which a slip in the fast arithmetic would show, with skeletons
// of every size and precision. every_build.sh runs this on each kind of build.

import marionette { BitReader, BitWriter, Quaternion, Range, RotationFormat, Skeleton }
import random
import ./support/digests { mix, mix_pose, mix_rotation }

const poses_each = 60

// These come from the package as it first shipped, before it was tuned.
const bytes_digest: u64 = 0xb4de_ff2c_2f52_5700
const numbers_digest: u64 = 0xbd8b_b7f2_76e7_be44

fn main() {
  var rng = random.new(1), of_bytes: u64 = 0, of_numbers: u64 = 0
  for joint_count in 0..=36 {
    for (least, most) in [(4, 4), (4, 8), (8, 12), (12, 15), (4, 20), (20, 20)] {
      skeleton = any_skeleton(joint_count, least, most, edit rng)
      var bytes = record(skeleton, edit rng)
      for byte in bytes { mix(edit of_bytes, byte) }
      replay(skeleton, bytes, edit of_numbers)

      // Damage brings fields that no writer makes, and ones that have to be refused.
      for _ in 0..4 { bytes[rng.below(bytes.size - 1)] = u8(rng.below(256)) }
      replay(skeleton, bytes, edit of_numbers)
    }
  }

  if of_bytes != bytes_digest { panic("the takes' bytes have changed, to {of_bytes}") }
  if of_numbers != numbers_digest { panic("the takes replay with other numbers: {of_numbers}") }
}

fn any_skeleton(joint_count: Int, least: Int, most: Int, edit rng: random.Rng) -> Skeleton {
  axes = List.filled_by(3, _ => Range.with_bits(-2.0, 0.1 + rng.float(), 1 + rng.below(48)))
  joints = List.filled_by(joint_count, _ => {
    RotationFormat.with_bits(least + rng.below(most - least + 1))
  })

  Skeleton([axes[0], axes[1], axes[2]], joints)
}

// A frame is a pose, and then one of its joints by itself. Only that joint is awkward, since a
// second doubt would hide what the first one's estimate was.
fn record(skeleton: Skeleton, edit rng: random.Rng) -> List<u8> {
  var writer = BitWriter(), pose = skeleton.rest_pose()
  for frame in 0..poses_each {
    for axis, range in skeleton.stage {
      pose.position[axis] = range.low + 0.999 * rng.float() * (range.high - range.low)
    }

    for edit joint in pose.joints { joint = turned(any_parts(edit rng), 1.0, edit rng) }
    if pose.joints.is_empty() {
      skeleton.write(edit writer, pose)
    } else {
      i = frame % pose.joints.size
      pose.joints[i] = awkward(skeleton.joints[i].component_bits, edit rng)
      skeleton.write(edit writer, pose)
      skeleton.joints[i].write(edit writer, pose.joints[i])
    }
  }

  copy writer.bytes()
}

fn replay(skeleton: Skeleton, bytes: [u8], edit digest: u64) {
  var reader = BitReader(bytes), pose = skeleton.rest_pose()
  for frame in 0..poses_each {
    skeleton.read(edit reader, edit pose) catch _ { break }
    mix_pose(edit digest, pose)
    if not pose.joints.is_empty() {
      joint = skeleton.joints[frame % pose.joints.size].read(edit reader) catch _ { break }
      mix_rotation(edit digest, joint)
    }
  }

  mix(edit digest, u64(reader.position))
}

fn any_parts(edit rng: random.Rng) -> [F64; 3] {
  [rng.float() - 0.5, rng.float() - 0.5, rng.float() - 0.5]
}

// It has a component near halfway between two steps, or two that nearly tie for the largest.
fn awkward(bits: Int, edit rng: random.Rng) -> Quaternion {
  zero = (1 << (bits - 1)) - 1
  nudge = (rng.float() - 0.5) * [0.0, 1e-15, 1e-9, 3e-7, 2e-6][rng.below(5)]
  halfway = (F64(zero - 1 - rng.below(zero)) + 0.5) / (F64(zero) * 2.0.sqrt())
  parts = if rng.below(4) == 0 { [-0.7 + nudge, 0.1, 0.1] } else { [halfway + nudge, 0.0, 0.0] }
  length = [1.0, -1.0, 1.0 + 2.7e-7, 1.0 - 2.7e-7, 0.3, -3e-9, 1e-150, 1e150][rng.below(8)]
  turned(parts, length, edit rng)
}

fn turned(parts: [F64; 3], length: F64, edit rng: random.Rng) -> Quaternion {
  [a, b, c] = parts
  all = [(1.0 - a * a - b * b - c * c).sqrt() * length, a * length, b * length, c * length]
  at = rng.below(4)
  Quaternion { x: all[at], y: all[(at + 1) % 4], z: all[(at + 2) % 4], w: all[(at + 3) % 4] }
}
