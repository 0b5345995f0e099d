import marionette {
  Archive, Channel, Description, FrameRate, IntRange, Range, Recorder, RotationFormat, Skeleton,
  trim,
}
import ../../demo/puppet

fn scene(last: Int = 40) -> Channel { :integer(IntRange(1, last)) }

fn jaw() -> Channel { :number(Range(0.0, 0.6, max_error: 0.002)) }

fn new_recorder() -> Recorder {
  Recorder(puppet.skeleton(), FrameRate(30_000, 1001), [scene(), jaw()])
}

fn archive_of(count: Size) -> List<u8> {
  var recorder = new_recorder(), pose = puppet.skeleton().rest_pose()
  for n in 0..count {
    puppet.perform(n, edit pose)
    recorder.write(pose, [:integer(1 + n % 40), :number(if n % 2 == 1 { 0.6 } else { 0.25 })])
  }

  recorder.finish()
  copy recorder.collect()
}

fn description_of(saved: [u8]) -> Description { Archive.open(saved).description }

test "a take's description equals its recorder's, and that of any take or clip of the rig" {
  saved = archive_of(200)
  description = description_of(saved)
  expect description == new_recorder().description and description.skeleton == puppet.skeleton()
  expect description == description_of(archive_of(50))
  for (from_start, from_end) in [(0, 0), (10, 30), (200, 0)] {
    expect description == description_of(trim(saved, from_start, from_end))
  }
}

test "descriptions that differ in one thing aren't equal" {
  (skeleton, rate) = (puppet.skeleton(), FrameRate(30_000, 1001))
  var finer = copy skeleton.joints
  finer[11] = RotationFormat.with_bits(finer[11].component_bits + 1)
  others = [
    Recorder(skeleton, FrameRate(60_000, 2002), [scene(), jaw()]),
    Recorder(skeleton, rate, [jaw(), scene()]),
    Recorder(skeleton, rate, [scene(41), jaw()]),
    Recorder(Skeleton(skeleton.stage, finer), rate, [scene(), jaw()]),
  ]
  for other in others { expect description_of(archive_of(200)) != other.description }
}

test "ranges and channels are compared by their kinds, limits and bits" {
  expect Range(-2.0, 2.0, max_error: 0.001) == Range.with_bits(-2.0, 2.0, 11)
  expect Range(-2.0, 2.0, max_error: 0.001) != Range.with_bits(-2.0, 2.0, 12)
  expect Channel.integer(IntRange(0, 1)) != Channel.number(Range.with_bits(0.0, 1.0, 1))
}
