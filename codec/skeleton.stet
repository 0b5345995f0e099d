// Stores a puppet's pose as the x, y and z of its root, and then each joint's rotation. Every pose
// of a skeleton takes the same number of bits.

import ./bits { BitReader, BitWriter, ReadError, WriteError }
import ./quaternion { Quaternion }
import ./range { Range }
import ./rotation { RotationFormat }

pub data Pose { position: [F64; 3], joints: List<Quaternion> }

pub type Skeleton {
  pub readonly stage: [Range; 3],
  pub readonly joints: List<RotationFormat>,
  pub readonly pose_bits: Size,
}

// The stage has the ranges of the root's x, y and z. Each joint has a precision of its own.
pub fn Skeleton.new(stage: [Range; 3], joints: [RotationFormat]) -> Skeleton {
  pose_bits = stage.sum(range => range.bits) + joints.sum(format => format.bits())
  Skeleton { stage, joints, pose_bits }
}

// Returns a pose with no joint turned, and the root in the middle of the stage. Make one, and reuse
// it for each frame.
pub fn Skeleton.rest_pose(self) -> Pose {
  var position = [0.0; 3]
  for axis, range in @stage { position[axis] = range.low + (range.high - range.low) / 2.0 }
  Pose { position, joints: List.filled(@joints.size, Quaternion.identity()) }
}

// Writes the whole pose or none of it, since part of one would put every later pose out of step.
pub fn Skeleton.write(self, edit writer: BitWriter, pose: Pose) fails WriteError {
  require pose.joints.size == @joints.size

  writer.reserve(@pose_bits)
  @write_reserved(edit writer, pose)
}

fn Skeleton.write_reserved(self, edit writer: BitWriter, pose: Pose) fails WriteError {
  require pose.joints.size == @joints.size

  claim never allocates

  for axis, range in @stage {
    if not range.has(pose.position[axis]) { fail :out_of_range }
  }

  if not pose.joints.all(joint => joint.is_rotation()) { fail :not_a_rotation }
  for axis, range in @stage { writer.put(range.encode(pose.position[axis]), range.bits) }
  for i, format in @joints { writer.put(format.encode(pose.joints[i]), format.bits()) }
}

// Overwrites the pose with the next one. A failure leaves the reader where it was. It leaves the
// pose alone too, unless it's impossible_value, which can come when part of the pose has been read.
pub fn Skeleton.read(self, edit reader: BitReader, edit pose: Pose) fails ReadError {
  require pose.joints.size == @joints.size

  claim never allocates

  if @pose_bits > reader.bits_left() { fail :past_end(reader.position) }
  var ahead = copy reader
  for axis, range in @stage { pose.position[axis] = range.decode(ahead.pull(range.bits)) }
  for i, format in @joints {
    pose.joints[i] = format.decode(ahead.pull(format.bits()))
      else fail :impossible_value(ahead.position - format.bits())
  }

  reader = ahead
}
