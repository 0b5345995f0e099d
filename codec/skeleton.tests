import random

fn skeleton_with(joints: [RotationFormat]) -> Skeleton {
  Skeleton([Range(-2.0, 2.0, 0.001), Range(0.0, 3.0, 0.01), Range(-1.0, 1.0, 0.1)], joints)
}

fn two_joints() -> Skeleton {
  skeleton_with([RotationFormat.with_bits(10), RotationFormat.with_bits(7)])
}

fn random_pose(skeleton: Skeleton, edit rng: random.Rng) -> Pose {
  var pose = skeleton.rest_pose()
  for axis, range in skeleton.stage {
    pose.position[axis] = range.low + rng.float() * (range.high - range.low)
  }

  for edit joint in pose.joints {
    joint = Quaternion { x: rng.normal(), y: rng.normal(), z: rng.normal(), w: rng.normal() }
  }

  pose
}

test "a pose takes the bits of its fields" {
  expect two_joints().pose_bits == (11 + 8 + 4) + (32 + 23)
}

test "a pose at rest is in the middle of the stage" {
  rest = Quaternion.identity()
  expect two_joints().rest_pose() == Pose { position: [0.0, 1.5, 0.0], joints: [rest, rest] }
}

test "poses are their fields in order, and come back close" (
  joints: List<RotationFormat>,
  seed: u8,
) {
  skeleton = skeleton_with(joints)
  var rng = random.new(seed)
  poses = List.filled_by(5, _ => random_pose(skeleton, edit rng))
  var writer = BitWriter(), by_field = BitWriter()
  for pose in poses {
    skeleton.write(edit writer, pose)
    for axis, range in skeleton.stage { range.write(edit by_field, pose.position[axis]) }
    for i, format in joints { format.write(edit by_field, pose.joints[i]) }
  }

  bytes = copy writer.bytes()
  expect by_field.bytes() == bytes
  var reader = BitReader(bytes), back = skeleton.rest_pose()
  for pose in poses {
    skeleton.read(edit reader, edit back)
    for axis, range in skeleton.stage {
      expect (back.position[axis] - pose.position[axis]).abs() <= range.max_error()
    }

    for i, format in joints {
      expect back.joints[i].angle_to(pose.joints[i]) <= format.max_error()
    }
  }

  expect reader.bits_left() == 0
  expect skeleton.read(edit reader, edit back) fails :past_end(_)
}

test "a pose that's refused leaves no part of itself in the take" {
  skeleton = two_joints()
  var writer = BitWriter()
  skeleton.write(edit writer, skeleton.rest_pose())
  before = copy writer.bytes()

  var off_stage = skeleton.rest_pose(), lost_joint = skeleton.rest_pose()
  off_stage.position[each(0..3)] = each(3.1, F64.nan())
  lost_joint.joints[each(0..2)].w = each(0.0, F64.nan())
  expect skeleton.write(edit writer, off_stage) fails :out_of_range
  expect skeleton.write(edit writer, lost_joint) fails :not_a_rotation
  expect writer.bytes() == before
}

test "a pose that's short by any number of bits is refused, and nothing changes" {
  skeleton = two_joints()
  var writer = BitWriter(), pose = skeleton.rest_pose()
  for _ in 0..skeleton.pose_bits {
    var reader = BitReader(writer.bytes())
    expect skeleton.read(edit reader, edit pose) fails :past_end(0)
    expect reader.position == 0 and pose == skeleton.rest_pose()
    writer.write(0, 1)
  }
}

test "a damaged joint is reported where it is, and the reader stays at the pose's start" {
  skeleton = two_joints()
  var writer = BitWriter(), pose = skeleton.rest_pose()
  writer.write(0, 23)
  skeleton.joints[0].write(edit writer, Quaternion.identity())
  writer.write_signed(-1, 23)
  var reader = BitReader(writer.bytes())
  expect skeleton.read(edit reader, edit pose) fails :impossible_value(55)
  expect reader.position == 0
}

test "whatever the bytes, a pose that's read is on the stage and has true rotations" (seed: u16) {
  skeleton = two_joints()
  var rng = random.new(seed), pose = skeleton.rest_pose()
  bytes = rng.bytes(rng.below(100))
  var reader = BitReader(bytes) catch _ { return }
  loop {
    skeleton.read(edit reader, edit pose) catch _ { return }
    for axis, range in skeleton.stage { expect range.low <= pose.position[axis] <= range.high }
    for joint in pose.joints { expect joint.length().is_near(1.0, 1e-14) }
  }
}
