// Says what each lane of a row holds, and proves that no joint is left out.

part of row_encoder

spec fn RowEncoder.joint(self, lane: Lane, joints: [Quaternion]) -> Quaternion {
  joints.get(joint_in(lane, @first, joints.size)) else Quaternion.identity()
}

spec fn Components.is_narrowed(self, k: Lane, joint: Quaternion) -> Bool {
  identical(@x[k], F32(joint.x))
    and identical(@y[k], F32(joint.y))
    and identical(@z[k], F32(joint.z))
    and identical(@w[k], F32(joint.w))
}

spec fn Components.is_in_reach(self, k: Lane) -> Bool {
  min_length_squared < @squared(k) < max_length_squared
}

spec fn Components.squared(self, k: Lane) -> F32 {
  (@x[k] * @x[k] + @y[k] * @y[k]) + (@z[k] * @z[k] + @w[k] * @w[k])
}

proof fn is_rotation_if_in_reach(components: Components, k: Lane, joint: Quaternion) {
  require components.is_narrowed(k, joint), components.is_in_reach(k)

  claim joint.is_rotation()
}

proof fn RowEncoder.lanes_have_every_joint(self, joints: [Quaternion]) {
  require group_size <= joints.size <= max_list_size, @end <= joints.size

  claim if every k in 0..lanes { @joint(k, joints).is_rotation() } {
    every i in @first..@end { joints[i].is_rotation() }
  }

  prove every i in @first..@end {
    k = lane_of(i, @first, joints.size)
    k < lanes and identical(@joint(k, joints), joints[i])
  }
}

// Where bit i of a lane's field is, among the lane's three codes in fixed point.
spec fn origin_of(lane: Lane, format: RotationFormat, i: Int) -> Origin {
  require 0 <= i < format.bits()

  bits = format.component_bits
  piece = if i < index_bits + bits { 0 } else if i < index_bits + 2 * bits { 1 } else { 2 }
  Origin { lane, piece, bit: estimate_bits - bits + i - index_bits - piece * bits }
}

spec fn has_field(origins: [Origin], at: Int, lane: Lane, format: RotationFormat) -> Bool {
  0 <= at
    and at + format.bits() <= origins.size
    and every i in 0..format.bits() { origins[at + i] == origin_of(lane, format, i) }
}

spec fn is_placed(origins: [Origin], formats: [RotationFormat], first: Size, joint: Int) -> Bool {
  require first <= joint < formats.size <= max_list_size

  at = bits_of(formats[first..joint])
  origins.get(at) is some(origin)
    and joint_in(origin.lane, first, formats.size) == joint
    and has_field(origins, at, origin.lane, formats[joint])
}

// Whether each joint's field follows the one before, and comes from a lane that has the joint.
spec fn are_placed(origins: [Origin], formats: [RotationFormat], first: Size, end: Int) -> Bool {
  end <= formats.size <= max_list_size
    and every joint in first..end { is_placed(origins, formats, first, joint) }
}

proof fn one_more_is_placed(
  before: [Origin],
  after: [Origin],
  formats: [RotationFormat],
  first: Size,
  joint: Int,
  lane: Lane,
) {
  require first <= joint < formats.size, are_placed(before, formats, first, joint)
  require before.size == bits_of(formats[first..joint]),
    joint_in(lane, first, formats.size) == joint
  require has_field(after, before.size, lane, formats[joint]),
    every i in 0..before.size { after[i] == before[i] }

  claim are_placed(after, formats, first, joint + 1)
}
