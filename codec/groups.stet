// Says which joint goes in each lane of a vector. A row of lanes starts at some joint, and is
// filled a group at a time. A group that would run past the last joint ends there instead, so no
// lane is empty, but some are repeats.

// A skeleton with fewer joints than this has no rows.
pub const group_size = 4

pub inline fn group_start(group: Size, first: Size, joint_count: Size) -> Int {
  min(first + group * group_size, joint_count - group_size)
}

pub inline fn joint_in(lane: Size, first: Size, joint_count: Size) -> Int {
  group_start(lane / group_size, first, joint_count) + lane % group_size
}

// Returns a lane that has the joint.
pub spec fn lane_of(joint: Int, first: Size, joint_count: Size) -> Int {
  require group_size <= joint_count, first <= joint < joint_count

  claim 0 <= result and result / group_size == (joint - first) / group_size
  claim joint_in(result, first, joint_count) == joint

  group = (joint - first) / group_size
  group * group_size + joint - group_start(group, first, joint_count)
}
