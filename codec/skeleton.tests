import random
import sim
import ./plain
import ./samples

fn skeleton_with(joints: [RotationFormat]) -> Skeleton {
  Skeleton([Range(-2.0, 2.0, 0.001), Range(0.0, 3.0, 0.01), Range(-1.0, 1.0, 0.1)], joints)
}

fn two_joints() -> Skeleton {
  skeleton_with([RotationFormat.with_bits(10), RotationFormat.with_bits(7)])
}

fn random_pose(skeleton: Skeleton, edit rng: random.Rng) -> Pose {
  var pose = skeleton.rest_pose()
  for axis, range in skeleton.stage {
    pose.position[axis] = range.low + rng.float() * (range.high - range.low)
  }

  for edit joint in pose.joints {
    joint = Quaternion { x: rng.normal(), y: rng.normal(), z: rng.normal(), w: rng.normal() }
  }

  pose
}

test "a pose takes the bits of its fields" {
  expect two_joints().pose_bits == (11 + 8 + 4) + (32 + 23)
}

test "a pose at rest is in the middle of the stage" {
  rest = Quaternion.identity()
  expect two_joints().rest_pose() == Pose { position: [0.0, 1.5, 0.0], joints: [rest, rest] }
}

test "poses are their fields in order, and come back close" (
  joints: List<RotationFormat>,
  seed: u8,
) {
  skeleton = skeleton_with(joints)
  var rng = random.new(seed)
  poses = List.filled_by(5, _ => random_pose(skeleton, edit rng))
  var writer = BitWriter(), by_field = BitWriter()
  for pose in poses {
    skeleton.write(edit writer, pose)
    for axis, range in skeleton.stage { range.write(edit by_field, pose.position[axis]) }
    for i, format in joints { format.write(edit by_field, pose.joints[i]) }
  }

  bytes = copy writer.bytes()
  expect by_field.bytes() == bytes
  var reader = BitReader(bytes), back = skeleton.rest_pose()
  for pose in poses {
    skeleton.read(edit reader, edit back)
    for axis, range in skeleton.stage {
      expect (back.position[axis] - pose.position[axis]).abs() <= range.max_error()
    }

    for i, format in joints {
      expect back.joints[i].angle_to(pose.joints[i]) <= format.max_error()
    }
  }

  expect reader.bits_left() == 0
  expect skeleton.read(edit reader, edit back) fails :past_end(_)
}

test "a pose that's refused leaves no part of itself in the take" {
  skeleton = two_joints()
  var writer = BitWriter()
  skeleton.write(edit writer, skeleton.rest_pose())
  before = copy writer.bytes()

  var off_stage = skeleton.rest_pose(), lost_joint = skeleton.rest_pose()
  off_stage.position[each(0..3)] = each(3.1, F64.nan())
  lost_joint.joints[each(0..2)].w = each(0.0, F64.nan())
  expect skeleton.write(edit writer, off_stage) fails :out_of_range
  expect skeleton.write(edit writer, lost_joint) fails :not_a_rotation
  expect writer.bytes() == before
}

test "a pose that's short by any number of bits is refused, and nothing changes" {
  skeleton = two_joints()
  var writer = BitWriter(), pose = skeleton.rest_pose()
  for _ in 0..skeleton.pose_bits {
    var reader = BitReader(writer.bytes())
    expect skeleton.read(edit reader, edit pose) fails :past_end(0)
    expect reader.position == 0 and pose == skeleton.rest_pose()
    writer.write(0, 1)
  }
}

test "a damaged joint is reported where it is, and the reader stays at the pose's start" {
  skeleton = two_joints()
  var writer = BitWriter(), pose = skeleton.rest_pose()
  writer.write(0, 23)
  skeleton.joints[0].write(edit writer, Quaternion.identity())
  writer.write_signed(-1, 23)
  var reader = BitReader(writer.bytes())
  expect skeleton.read(edit reader, edit pose) fails :impossible_value(55)
  expect reader.position == 0
}

test "whatever the bytes, a pose that's read is on the stage and has true rotations" (seed: u16) {
  skeleton = two_joints()
  var rng = random.new(seed), pose = skeleton.rest_pose()
  bytes = rng.bytes(rng.below(100))
  var reader = BitReader(bytes) catch _ { return }
  loop {
    skeleton.read(edit reader, edit pose) catch _ { return }
    for axis, range in skeleton.stage { expect range.low <= pose.position[axis] <= range.high }
    for joint in pose.joints { expect joint.length().is_near(1.0, 1e-14) }
  }
}

// Enough for several rows of joints, with every number left over.
const most_joints_tried = 36

// Its joints are all of the least precision, all of the most, or mixed. So are its axes.
fn any_skeleton(joint_count: Int, edit rng: random.Rng) -> Skeleton {
  (least, most) = [(4, 4), (20, 20), (8, 11), (4, 20), (4, 20)][rng.below(5)]
  joints = List.filled_by(joint_count, _ => {
    RotationFormat.with_bits(least + rng.below(most - least + 1))
  })

  (fewest_bits, most_bits) = [(1, 1), (48, 48), (20, 23), (1, 48)][rng.below(4)]
  axes = [(-2.0, 2.0), (0.1, 0.3), (-8e307, 8e307)].map(((low, high)) => {
    Range.with_bits(low, high, fewest_bits + rng.below(most_bits - fewest_bits + 1))
  })

  Skeleton([axes[0], axes[1], axes[2]], joints)
}

fn awkward_pose(skeleton: Skeleton, edit rng: random.Rng) -> Pose {
  var pose = skeleton.rest_pose()
  for axis, range in skeleton.stage {
    pose.position[axis] = samples.number(range.low, range.high, range.bits, edit rng)
  }

  for i, format in skeleton.joints {
    pose.joints[i] = samples.rotation(format.component_bits, edit rng)
  }

  pose
}

// Returns the pose that should be read back.
fn write_plainly(skeleton: Skeleton, edit writer: BitWriter, pose: Pose) -> Pose {
  var back = skeleton.rest_pose()
  for axis, range in skeleton.stage {
    code = plain.number_code(range.low, range.high, range.bits, pose.position[axis])
    writer.write(code, range.bits)
    back.position[axis] = plain.number(range.low, range.high, range.bits, code)
  }

  for i, format in skeleton.joints {
    field =
      plain.rotation_field(format.component_bits, pose.joints[i]) else panic("it's a rotation")
    writer.write(field, format.bits())
    back.joints[i] = plain.rotation(format.component_bits, field) else panic("it was just written")
  }

  back
}

fn expect_same(a: Pose, b: Pose) {
  expect a.position.map(x => x.bits()) == b.position.map(x => x.bits())
  for i, joint in a.joints { expect plain.is_same(joint, b.joints[i]) }
}

// Each pose follows a field of ones, which moves it about in a word. The last ends the stream.
test "poses of any size are written and read exactly as they first were" (seed: u32) {
  var rng = random.new(seed)
  for joint_count in 0..=most_joints_tried {
    skeleton = any_skeleton(joint_count, edit rng)
    gaps = List.filled_by(3, _ => rng.below(65))
    var writer = BitWriter(), plainly = BitWriter(), expected = List<Pose>()
    for gap in gaps {
      pose = awkward_pose(skeleton, edit rng)
      writer.write_signed(-gap.sign(), gap)
      plainly.write_signed(-gap.sign(), gap)
      skeleton.write(edit writer, pose)
      expected.push(write_plainly(skeleton, edit plainly, pose))
    }

    bytes = copy plainly.bytes()
    expect writer.bytes() == bytes
    var reader = BitReader(bytes), back = skeleton.rest_pose()
    for i, gap in gaps {
      expect reader.read_signed(gap) == -gap.sign()
      skeleton.read(edit reader, edit back)
      expect_same(back, expected[i])
    }

    expect reader.bits_left() == 0
  }
}

test "any joint that isn't a rotation is refused, and the take goes on unharmed" (seed: u32) {
  var rng = random.new(seed)
  skeleton = any_skeleton(1 + rng.below(most_joints_tried), edit rng)
  pose = awkward_pose(skeleton, edit rng)
  var writer = BitWriter(), plainly = BitWriter()
  for i in 0..skeleton.joints.size {
    var bad = copy pose
    length = [0.0, 1e-155, 1.4e154, F64.infinity(), F64.nan()][rng.below(5)]
    bad.joints[i] = Quaternion { x: 0.0, y: length, z: 0.0, w: 0.0 }
    expect skeleton.write(edit writer, bad) fails :not_a_rotation
    bad.position[i % 3] = F64.infinity()
    expect skeleton.write(edit writer, bad) fails :out_of_range
    writer.write(0, 29)
    plainly.write(0, 29)
  }

  skeleton.write(edit writer, pose)
  _ = write_plainly(skeleton, edit plainly, pose)
  expect writer.bytes() == plainly.bytes()
}

test "the first joint that no writer could have made is the one that's reported" (seed: u32) {
  var rng = random.new(seed)
  for joint_count in 1..=most_joints_tried {
    skeleton = any_skeleton(joint_count, edit rng)
    start = rng.below(65)
    var writer = BitWriter(), first_bad: Size? = none, back = skeleton.rest_pose()
    var expected = skeleton.rest_pose()
    writer.write(0, start)
    for axis, range in skeleton.stage {
      range.write(edit writer, range.low)
      expected.position[axis] = range.low
    }

    for i, format in skeleton.joints {
      bits = format.component_bits
      field = if rng.below(joint_count) < 5 {
        samples.rotation_field(bits, edit rng)
      } else {
        plain.rotation_field(bits, samples.rotation(bits, edit rng)) else panic("it's a rotation")
      }

      match plain.rotation(bits, field) {
        some(joint) => expected.joints[i] = joint
        none => first_bad = first_bad else writer.bit_count
      }

      writer.write(field, format.bits())
    }

    var reader = BitReader(writer.bytes())
    _ = reader.read(start)
    if first_bad is some(position) {
      expect skeleton.read(edit reader, edit back) fails :impossible_value(position)
      expect reader.position == start
    } else {
      skeleton.read(edit reader, edit back)
      expect_same(back, expected)
    }
  }
}

test "a pose on the stage is refused exactly when a joint isn't a rotation" (
  odd_one: Quaternion,
  seed: u32,
) {
  var rng = random.new(seed), writer = BitWriter()
  skeleton = any_skeleton(1 + rng.below(most_joints_tried), edit rng)
  var pose = if rng.below(2) == 0 { skeleton.rest_pose() } else { awkward_pose(skeleton, edit rng) }
  pose.joints[rng.below(pose.joints.size)] = odd_one
  if plain.rotation_field(4, odd_one) is none {
    expect skeleton.write(edit writer, pose) fails :not_a_rotation
    expect writer.bit_count == 0
  } else {
    var plainly = BitWriter()
    skeleton.write(edit writer, pose)
    _ = write_plainly(skeleton, edit plainly, pose)
    expect writer.bytes() == plainly.bytes()
  }
}

test "reserved poses are recorded and replayed with no allocation" (seed: u32) {
  var rng = random.new(seed), writer = BitWriter()
  skeleton = any_skeleton(rng.below(most_joints_tried), edit rng)
  var pose = awkward_pose(skeleton, edit rng)
  writer.reserve(100 * skeleton.pose_bits)
  allocated = sim.bytes_allocated(() => {
    for _ in 0..100 { skeleton.write(edit writer, pose) }
    var reader = BitReader(writer.bytes())
    for _ in 0..100 { skeleton.read(edit reader, edit pose) }
  })

  expect allocated == 0
}

// The proofs stop at lengths of 1e-20 and 1e20. In a tie a smaller component is at its limit, and
// at the least lengths the squares lose digits.
test "a rotation of an extreme length is written without a panic, and comes back close" (
  seed: u32,
) {
  var rng = random.new(seed), writer = BitWriter()
  for bits in 4..=20 {
    format = RotationFormat.with_bits(bits)
    skeleton = skeleton_with(List.filled(1 + rng.below(8), format))
    var pose = skeleton.rest_pose(), back = skeleton.rest_pose()
    for edit joint in pose.joints {
      size = [1.06e-154, 1e-100, 1e-21, 1e20, 1e100, 3e153][rng.below(6)] * (1.0 + rng.float())
      other = [0.0, size, 1e-162, size * rng.float()][rng.below(4)]
      joint = Quaternion { x: -size, y: min(other, size), z: 0.0, w: size }
    }

    writer.clear()
    skeleton.write(edit writer, pose)
    format.write(edit writer, pose.joints[0])
    var reader = BitReader(writer.bytes())
    skeleton.read(edit reader, edit back)
    expect plain.is_same(format.read(edit reader), back.joints[0])
    for i, joint in pose.joints { expect back.joints[i].angle_to(joint) <= format.max_error() }
  }
}

test "a plain stream takes more joints than an archive may have" {
  axis = Range.with_bits(0.0, 1.0, 1)
  skeleton = Skeleton([axis, axis, axis], List.filled(65_537, RotationFormat.with_bits(20)))
  var writer = BitWriter(), pose = skeleton.rest_pose(), back = skeleton.rest_pose()
  pose.position = [0.0, 1.0, 0.0]
  pose.joints[65_536] = Quaternion { x: 1.0, y: 0.0, z: 0.0, w: 0.0 }
  skeleton.write(edit writer, pose)
  var reader = BitReader(writer.bytes())
  skeleton.read(edit reader, edit back)
  expect back == pose and reader.bits_left() == 0
}
