import ./int_range { IntRange }
import ./range { Range }
import ./rotation { RotationFormat }

fn scene_and_jaw() -> Description {
  jaw = Range(0.0, 0.6, max_error: 0.002)
  skeleton = Skeleton([jaw, jaw, jaw], [RotationFormat.with_bits(9)])
  Description(skeleton, FrameRate(60, 1), [:integer(IntRange(1, 40)), :number(jaw)])
}

test "a rate is two positive integers, as they were given" {
  rate = FrameRate(60, 2)
  expect (rate.frames, rate.seconds) == (60, 2)
  for (frames, seconds) in [(0, 1), (60, 0), (-60, 1), (60, -1), (-60, -1)] {
    expect FrameRate(frames, seconds) fails BadFrameRate {}
  }
}

test "a frame is its pose and then its values, as in a plain stream" {
  description = scene_and_jaw()
  var writer = BitWriter(), plain = BitWriter(), pose = description.skeleton.rest_pose()
  description.write_frame(edit writer, pose, [:integer(40), :number(0.6)])
  description.skeleton.write(edit plain, pose)
  plain.write(39, 6)
  plain.write(255, 8)
  expect writer.bit_count == description.frame_bits
  bytes = copy writer.bytes()
  expect plain.bytes() == bytes

  var reader = BitReader(bytes), values = description.lowest_values()
  expect values == [:integer(1), :number(0.0)]
  description.read_frame(edit reader, edit pose, edit values)
  expect values == [:integer(40), :number(0.6)]
}

test "a frame with a bad value, or one of the wrong kind, writes nothing" {
  description = scene_and_jaw()
  bad: List<(Int, ChannelValue)> = [
    (0, :integer(0)),
    (0, :integer(41)),
    (0, :number(1.0)),
    (1, :number(-0.1)),
    (1, :number(0.7)),
    (1, :number(F64.nan())),
    (1, :integer(0)),
  ]
  pose = description.skeleton.rest_pose()
  for (channel, value) in bad {
    var writer = BitWriter(), values = description.lowest_values()
    values[channel] = value
    expect description.write_frame(edit writer, pose, values) fails :out_of_range
    expect writer.bit_count == 0
  }
}
