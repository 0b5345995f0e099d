import random
import sim
import ../demo/puppet
import ./bits { BitWriter }
import ./channel { Channel }
import ./description { FrameRate }
import ./int_range { IntRange }
import ./range { Range, RangeBits }
import ./recorder { Recorder }
import ./rotation { RotationFormat }
import ./samples
import ./skeleton { Skeleton }
import ./takes { Frame, archive_of, replayed, tiny_archive }

test "an archive describes itself, and is read in any order, with or without padding" {
  bytes = archive_of(200) + List.filled(each(0, 512, 10_000), u8(0))
  var archive = Archive.open(bytes)
  expect archive.is_finished and archive.frame_count == 200

  Description { skeleton, rate, channels, .. } = archive.description
  expect (rate.frames, rate.seconds) == (30_000, 1001)
  expect skeleton.stage == puppet.skeleton().stage and skeleton.joints == puppet.skeleton().joints
  expect channels == [:integer(IntRange(1, 40)), :number(Range.with_bits(0.0, 0.6, 8))]
  expect channels.map(channel => channel.bits()) == [6, 8]

  plain = replayed(200)
  var frame = copy plain[1]
  for n in [199, 0, 64, 63] {
    archive.read(n, edit frame.pose, edit frame.values)
    expect frame.bits() == plain[n].bits()
    if n == 199 { expect frame.values == [:integer(40), :number(0.6)] }
  }

  for n in [200, 256, -1, Int.max_value(), Int.min_value()] {
    expect archive.read(n, edit frame.pose, edit frame.values) fails :no_such_frame(_)
    expect frame.bits() == plain[63].bits()
  }
}

test "frames of 3 bits are counted exactly" {
  for count in 0..=130 {
    for padding in [0, 1, 512] {
      bytes = tiny_archive(count) + List.filled(padding, u8(0))
      var archive = Archive.open(bytes), values = List<ChannelValue>()
      expect archive.is_finished and archive.frame_count == count
      for n in 0..count {
        var pose = Pose { position: [1.0; 3], joints: [] }
        archive.read(n, edit pose, edit values)
        expect pose.position == [0.0; 3]
      }
    }
  }
}

test "bytes that aren't an archive are refused" {
  var writer = BitWriter()
  for frame in takes.routine(3) { puppet.skeleton().write(edit writer, frame.pose) }
  expect Archive.open(writer.bytes()) fails :not_an_archive
  expect Archive.open([]) fails :not_an_archive
  expect Archive.open([0; 100]) fails :not_an_archive
}

test "any rig replays as its plain stream does" (
  joints: List<RotationFormat>,
  bits: RangeBits,
  count: u8,
  seed: u32,
) {
  axis = Range.with_bits(-1.0, 2.0, bits)
  skeleton = Skeleton([axis, axis, axis], joints)
  channels: List<Channel> = [
    :integer(IntRange(Int.min_value(), Int.max_value())),
    :number(axis),
    :integer(IntRange(5, 5)),
  ]

  var rng = random.new(seed), plain = List<Frame>(), pose = skeleton.rest_pose()
  var recorder = Recorder(skeleton, FrameRate(1, 1), channels)
  for _ in 0..count {
    for edit x in pose.position { x = samples.number(-1.0, 2.0, bits, edit rng) }
    for i, format in joints {
      pose.joints[i] = samples.rotation(format.component_bits, edit rng)
    }

    integer = [Int.min_value(), Int.max_value(), -1, rng.below(1 << 60)][rng.below(4)]
    recorder.write(pose, [:integer(integer), :number(pose.position[0]), :integer(5)])

    var writer = BitWriter()
    skeleton.write(edit writer, pose)
    var reader = BitReader(writer.bytes())
    skeleton.read(edit reader, edit pose)
    plain.push(Frame { pose, values: [:integer(integer), :number(pose.position[0]), :integer(5)] })
  }

  recorder.finish()
  var archive = Archive.open(recorder.collect())
  var frame = Frame { pose, values: archive.description.lowest_values() }
  expect archive.is_finished and archive.frame_count == count
  for n, expected in reverse plain {
    archive.read(n, edit frame.pose, edit frame.values)
    expect frame.bits() == expected.bits()
  }
}

test "replaying allocates nothing" {
  bytes = archive_of(200)
  var archive = Archive.open(bytes), frame = copy replayed(1)[0]
  allocated = sim.bytes_allocated(() => {
    for n in 0..=200 {
      archive.read(n * 77 % 201, edit frame.pose, edit frame.values) catch _ {}
    }
  })

  expect allocated == 0
}
