import random
import sim
import ../demo/puppet
import ../test/support/damage {
  flipped, last_joint_bits, lost_frames, numbers, scene_bits, with_ones,
}
import ../test/support/takes {
  Frame, archive_of, block_size, block_start, finish_with, frames_of, header_size, new_recorder,
  replayed, routine,
}
import ../test/support/tiny
import ./bits { BitWriter }
import ./channel { Channel }
import ./description { FrameRate }
import ./int_range { IntRange }
import ./mistakes { misfits, panics }
import ./range { Range, RangeBits }
import ./recorder { Recorder }
import ./rotation { RotationFormat }
import ./samples
import ./skeleton { Skeleton }

test "an archive describes itself, and is read in any order, with or without padding" {
  bytes = archive_of(200) + List.filled(each(0, 512, 10_000), u8(0))
  var archive = Archive.open(bytes)
  expect archive.is_finished and archive.frame_count == 200

  Description { skeleton, rate, channels, .. } = archive.description
  expect (rate.frames, rate.seconds) == (30_000, 1001)
  expect skeleton.stage == puppet.skeleton().stage and skeleton.joints == puppet.skeleton().joints
  expect channels == [:integer(IntRange(1, 40)), :number(Range.with_bits(0.0, 0.6, 8))]
  expect channels.map(channel => channel.bits()) == [6, 8]

  plain = replayed(200)
  var frame = copy plain[1]
  for n in [199, 0, 64, 63] {
    archive.read(n, edit frame.pose, edit frame.values)
    expect frame.bits() == plain[n].bits()
    if n == 199 { expect frame.values == [:integer(40), :number(0.6)] }
  }

  for n in [200, 256, -1, Int.max_value(), Int.min_value()] {
    expect archive.read(n, edit frame.pose, edit frame.values) fails :no_such_frame(_)
    expect frame.bits() == plain[63].bits()
  }
}

test "frames of 3 bits are counted exactly" {
  for count in 0..=130 {
    for padding in [0, 1, 512] {
      bytes = tiny.archive_of(tiny.zeros(count)) + List.filled(padding, u8(0))
      var archive = Archive.open(bytes), values = List<ChannelValue>()
      expect archive.is_finished and archive.frame_count == count
      for n in 0..count {
        var pose = Pose { position: [1.0; 3], joints: [] }
        archive.read(n, edit pose, edit values)
        expect pose.position == [0.0; 3]
      }
    }
  }
}

test "bytes that aren't an archive are refused" {
  var writer = BitWriter()
  for frame in routine(3) { puppet.skeleton().write(edit writer, frame.pose) }
  expect Archive.open(writer.bytes()) fails :not_an_archive
  expect Archive.open([]) fails :not_an_archive
  expect Archive.open([0; 100]) fails :not_an_archive
}

test "any rig replays as its plain stream does" (
  joints: List<RotationFormat>,
  bits: RangeBits,
  count: u8,
  seed: u32,
) {
  axis = Range.with_bits(-1.0, 2.0, bits)
  skeleton = Skeleton([axis, axis, axis], joints)
  channels: List<Channel> = [
    :integer(IntRange(Int.min_value(), Int.max_value())),
    :number(axis),
    :integer(IntRange(5, 5)),
  ]

  var rng = random.new(seed), plain = List<Frame>(), pose = skeleton.rest_pose()
  var recorder = Recorder(skeleton, FrameRate(1, 1), channels)
  for _ in 0..count {
    for edit x in pose.position { x = samples.number(-1.0, 2.0, bits, edit rng) }
    for i, format in joints {
      pose.joints[i] = samples.rotation(format.component_bits, edit rng)
    }

    integer = [Int.min_value(), Int.max_value(), -1, rng.below(1 << 60)][rng.below(4)]
    recorder.write(pose, [:integer(integer), :number(pose.position[0]), :integer(5)])

    var writer = BitWriter()
    skeleton.write(edit writer, pose)
    var reader = BitReader(writer.bytes())
    skeleton.read(edit reader, edit pose)
    plain.push(Frame { pose, values: [:integer(integer), :number(pose.position[0]), :integer(5)] })
  }

  recorder.finish()
  var archive = Archive.open(recorder.collect())
  var frame = Frame { pose, values: archive.description.lowest_values() }
  expect archive.is_finished and archive.frame_count == count
  for n, expected in reverse plain {
    archive.read(n, edit frame.pose, edit frame.values)
    expect frame.bits() == expected.bits()
  }
}

test "reading into the wrong number of joints or values panics" {
  (bytes, misfit) = (archive_of(200), each(misfits()))
  expect panics(() => {
    var archive = Archive.open(bytes), frame = copy misfit
    archive.read(0, edit frame.pose, edit frame.values)
  })
}

test "replaying allocates nothing" {
  bytes = archive_of(200)
  var archive = Archive.open(bytes), frame = copy replayed(1)[0]
  allocated = sim.bytes_allocated(() => {
    for n in 0..=200 {
      archive.read(n * 77 % 201, edit frame.pose, edit frame.values) catch _ {}
    }
  })

  expect allocated == 0
}

// test/every_byte.stet does this for all of the puppet's archive, which is too slow here.
test "any change to one byte, even in the padding, costs only its own block" {
  (plain, change) = (tiny.zeros(133), each(u8(1), 0x80, 0xff))
  whole = tiny.archive_of(plain)
  var bytes = whole + List.filled(150, u8(0))
  for at in tiny.header_size..bytes.size {
    bytes[at] ^= change
    var archive = Archive.open(bytes)
    first = tiny.frames_within(at)
    expected = if at < whole.size { numbers(first, min(first + 64, 133)) } else { [] }
    expect lost_frames(edit archive, plain) == expected and archive.frame_count <= 133
    expect archive.is_finished == (first < 128)
    bytes[at] ^= change
  }
}

test "an archive that's cut is unfinished, and has its whole blocks, even if it's then padded" {
  whole = tiny.archive_of(tiny.zeros(each(0, 5, 63, 64, 65, 191)))
  for size in tiny.header_size..whole.size {
    for padding in [0, 200] {
      archive = Archive.open(concat([whole[..size], List.filled(padding, u8(0))]))
      expect not archive.is_finished and archive.frame_count == tiny.frames_within(size)
    }
  }
}

test "the pieces that were collected open with their frames" {
  var recorder = new_recorder()
  for frame in routine(150) { recorder.write(frame.pose, frame.values) }
  var archive = Archive.open(recorder.collect())
  expect not archive.is_finished and archive.frame_count == 128
  expect lost_frames(edit archive, replayed(128)).is_empty()
}

test "blocks that have changed places give errors" {
  var bytes = archive_of(1000)
  (a, b) = each((0, 1), (2, 9), (13, 14))
  for i in 0..block_size { bytes.swap(block_start(a) + i, block_start(b) + i) }
  var archive = Archive.open(bytes)
  expect lost_frames(edit archive, replayed(1000))
    == numbers(0, 1000).filter(n => n / 64 == a or n / 64 == b)
}

test "stretches that are zeroed, dropped, repeated or swapped never give a wrong frame" (
  seed: u32,
) {
  (whole, plain) = (archive_of(200), replayed(200))
  var rng = random.new(seed)

  // Half of the ends are those of blocks.
  ends = List
    .filled_by(3, _ => {
      if rng.below(2) == 0 {
        min(block_start(rng.below(5)), whole.size)
      } else {
        header_size + rng.below(whole.size - header_size)
      }
    })
    .sorted()

  (before, first, second, after) =
    (whole[..ends[0]], whole[ends[0]..ends[1]], whole[ends[1]..ends[2]], whole[ends[2]..])
  accidents = [
    concat([before, List.filled(first.size, u8(0)), second, after]),
    concat([before, second, after]),
    concat([before, first, first, second, after]),
    concat([before, second, first, after]),
  ]
  for bytes in accidents {
    var archive = Archive.open(bytes)
    expect lost_frames(edit archive, plain).all(n => block_start(n / 64 + 1) > before.size)
    expect not archive.is_finished or archive.frame_count == 200
  }
}

test "a take that was being saved over another doesn't get the other's frames or its end" {
  var bytes = finish_with(new_recorder(), routine(300).reversed())
  size = block_start(2) + each(0, 100)
  bytes[..size].copy_from(archive_of(200)[..size])
  var archive = Archive.open(bytes)
  expect not archive.is_finished and lost_frames(edit archive, replayed(128)).is_empty()
}

// The puppet hangs idle for 64 frames, and then stands at x for 100. The take's number is optional.
fn idle_take(x: F64, number: Int?) -> List<u8> {
  var channels = List<Channel>()
  if number is some(n) { channels.push(:integer(IntRange(n, n))) }
  recorder = Recorder(puppet.skeleton(), FrameRate(60, 1), channels)
  idle = Frame { pose: puppet.skeleton().rest_pose(), values: recorder.description.lowest_values() }
  var frames = List.filled(164, idle)
  for edit frame in frames[64..] { frame.pose.position[0] = x }
  finish_with(recorder, frames)
}

// Returns the start of one idle take and the rest of another, in each way that README warns of: the
// first blocks are alike, the first is replaced, or it's damaged.
fn mixes(ours: [u8], theirs: [u8]) -> List<List<u8>> {
  archive = Archive.open(ours)
  (first, second) = (archive.header_size, archive.header_size + archive.blocks.stride())
  alike = concat([ours[..second], theirs[second..]])
  [alike, concat([ours[..first], theirs[first..]]), flipped(alike, first)]
}

test "two takes with no numbers can pass for one" {
  theirs = idle_take(2.0, none)
  for bytes in mixes(idle_take(-2.0, none), theirs) {
    var archive = Archive.open(bytes), frame = copy frames_of(theirs)[0]
    archive.read(100, edit frame.pose, edit frame.values)
    expect archive.is_finished and frame.pose.position[0] == 2.0
  }
}

test "a channel that holds the take's number costs 17 bytes, and exposes a mixed take" {
  (number, other) = each((1, 2), (0, 1 << 31), (20_270_106, 20_270_107))
  ours = idle_take(-2.0, number)
  expect ours.size == idle_take(-2.0, none).size + 17
  for way, bytes in mixes(ours, idle_take(2.0, other)) {
    var archive = Archive.open(bytes)
    expect not archive.is_finished
    expect lost_frames(edit archive, frames_of(ours)) == numbers([64, 0, 0][way], 164)
  }
}

test "blocks can't be read with another description" {
  channels: List<Channel> = [:integer(IntRange(2, 41)), :number(takes.jaw())]
  var other = Recorder(puppet.skeleton(), FrameRate(30_000, 1001), channels)
  bytes = concat([other.collect(), archive_of(200)[header_size..]])
  var archive = Archive.open(bytes)
  expect not archive.is_finished and lost_frames(edit archive, replayed(200)).size == 200
}

test "an impossible value under a good check is damage, and leaves the caller's frame alone" {
  bytes = with_ones(archive_of(3), each(last_joint_bits, scene_bits))
  var archive = Archive.open(bytes)
  expect lost_frames(edit archive, replayed(3)) == [1]
}
