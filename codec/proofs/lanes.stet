// Says what each lane of a row holds, and proves that no joint is left out.

part of row_encoder

spec fn RowEncoder.joint(self, lane: Int, joints: [Quaternion]) -> Quaternion {
  joints.get(joint_in(lane, @first, joints.size)) else Quaternion.identity()
}

spec fn Components.is_narrowed(self, k: Lane, joint: Quaternion) -> Bool {
  identical(@x[k], F32(joint.x))
    and identical(@y[k], F32(joint.y))
    and identical(@z[k], F32(joint.z))
    and identical(@w[k], F32(joint.w))
}

spec fn Components.is_in_reach(self, k: Lane) -> Bool {
  min_length_squared < @squared(k) < max_length_squared
}

spec fn Components.squared(self, k: Lane) -> F32 {
  (@x[k] * @x[k] + @y[k] * @y[k]) + (@z[k] * @z[k] + @w[k] * @w[k])
}

proof fn is_rotation_if_in_reach(components: Components, k: Lane, joint: Quaternion) {
  require components.is_narrowed(k, joint), components.is_in_reach(k)

  claim joint.is_rotation()
}

proof fn RowEncoder.lanes_have_every_joint(self, joints: [Quaternion]) {
  require group_size <= joints.size, @end <= joints.size

  claim if every k in 0..lanes { @joint(k, joints).is_rotation() } {
    every i in @first..@end { joints[i].is_rotation() }
  }

  prove every i in @first..@end {
    k = lane_of(i, @first, joints.size)
    k < lanes and identical(@joint(k, joints), joints[i])
  }
}
