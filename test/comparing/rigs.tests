import marionette {
  Archive, Channel, Description, FrameRate, IntRange, Quaternion, Range, Recorder, RotationFormat,
  Skeleton, trim,
}
import ../../demo/puppet
import ../support/takes { archive_of, new_recorder }

fn description_of(saved: [u8]) -> Description { Archive.open(saved).description }

test "a take's description equals its recorder's, and that of any take or clip of the rig" {
  saved = archive_of(200)
  description = description_of(saved)
  expect description == new_recorder().description and description.skeleton == puppet.skeleton()
  expect description == description_of(archive_of(50))
  for (from_start, from_end) in [(0, 0), (10, 30), (200, 0)] {
    expect description == description_of(trim(saved, from_start, from_end))
  }
}

test "descriptions that differ in one thing aren't equal" {
  (skeleton, rate) = (puppet.skeleton(), FrameRate(30_000, 1001))
  (scene, jaw) = (Channel.integer(takes.scene()), Channel.number(takes.jaw()))
  var finer = copy skeleton.joints
  finer[11] = RotationFormat.with_bits(finer[11].component_bits + 1)
  others = [
    Recorder(skeleton, FrameRate(60_000, 2002), [scene, jaw]),
    Recorder(skeleton, rate, [jaw, scene]),
    Recorder(skeleton, rate, [:integer(IntRange(1, 41)), jaw]),
    Recorder(Skeleton(skeleton.stage, finer), rate, [scene, jaw]),
  ]
  for other in others { expect description_of(archive_of(200)) != other.description }
}

test "ranges and channels are compared by their kinds, limits and bits" {
  expect Range(-2.0, 2.0, max_error: 0.001) == Range.with_bits(-2.0, 2.0, 11)
  expect Range(-2.0, 2.0, max_error: 0.001) != Range.with_bits(-2.0, 2.0, 12)
  expect Channel.integer(IntRange(0, 1)) != Channel.number(Range.with_bits(0.0, 1.0, 1))
}

// These are all that a rig is made from. They have few values, so that two often match.
type Choice = Int where 0 <= it <= 1
data RangePlan { low: Choice, high: Choice, extra_bits: Choice }
data ChannelPlan { is_integer: Bool, range: RangePlan }

data RigPlan {
  stage: [RangePlan; 3],
  joints: List<Choice>,
  rate: (Choice, Choice),
  channels: List<ChannelPlan>,
}

// The other way asks for an error in place of bits, and writes 0 as -0.
fn RangePlan.make(self, is_other_way: Bool) -> Range {
  (low, high) = (F64(@low), F64(2 + @high))
  range = Range.with_bits(low, high, 1 + @extra_bits)
  if is_other_way { Range(-(0.0 - low), high, range.max_error()) } else { range }
}

fn ChannelPlan.make(self, is_other_way: Bool) -> Channel {
  if not @is_integer { return :number(@range.make(is_other_way)) }
  :integer(IntRange(@range.low, 2 + @range.high + 2 * @range.extra_bits))
}

// The other way opens an archive.
fn RigPlan.make(self, is_other_way: Bool) -> Description {
  [x, y, z] = @stage
  stage = [x.make(is_other_way), y.make(is_other_way), z.make(is_other_way)]
  skeleton = Skeleton(stage, @joints.map(extra_bits => RotationFormat.with_bits(9 + extra_bits)))
  channels = @channels.map(channel => channel.make(is_other_way))
  var recorder = Recorder(skeleton, FrameRate(1 + @rate.0, 1 + @rate.1), channels)
  if is_other_way { description_of(recorder.collect()) } else { recorder.description }
}

test "two ranges or channels are equal exactly when their plans are" (
  a: ChannelPlan,
  b: ChannelPlan,
) {
  expect a.make(false) == a.make(true) and (a.make(false) == b.make(true)) == (a == b)
  expect (a.range.make(false) == b.range.make(true)) == (a.range == b.range)
}

test "two skeletons or descriptions are equal exactly when their plans are" (
  plan: RigPlan,
  other: RigPlan,
) {
  description = plan.make(false)
  near_plans = [
    plan,
    RigPlan { ..plan, stage: other.stage },
    RigPlan { ..plan, stage: [plan.stage[0], plan.stage[2], plan.stage[1]] },
    RigPlan { ..plan, joints: other.joints },
    RigPlan { ..plan, joints: plan.joints.reversed() },
    RigPlan { ..plan, rate: other.rate },
    RigPlan { ..plan, channels: other.channels },
    RigPlan { ..plan, channels: plan.channels.reversed() },
  ]
  for near in near_plans {
    made = near.make(true)
    expect (made == description) == (near == plan)
    expect (made.skeleton == description.skeleton)
      == (near.stage == plan.stage and near.joints == plan.joints)
  }
}

test "the package's other values can be compared too" {
  (pose, identity) = (puppet.skeleton().rest_pose(), Quaternion.identity())
  expect pose == puppet.skeleton().rest_pose() and pose.joints[0] == identity
  expect IntRange(1, 2) != IntRange(1, 3) and FrameRate(60, 2) != FrameRate(30, 1)
  expect RotationFormat.with_bits(9) != RotationFormat.with_bits(10)
  expect new_recorder().description.lowest_values() == [:integer(1), :number(0.0)]
}
