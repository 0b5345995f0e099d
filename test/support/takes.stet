// The take of the demo's puppet that the tests and the scripts share. It uses only what an importer
// can, since test/comparing.sh copies it into one.

import marionette {
  Archive, BitReader, BitWriter, Channel, ChannelValue, FrameRate, IntRange, Pose, Range, Recorder,
}
import ../../demo/puppet

pub data Frame { pose: Pose, values: List<ChannelValue> }

// These are worked out by hand from ARCHIVE.md.
pub const frame_bits = 393
pub const header_size = 159
pub const block_size = 3177

pub fn block_start(number: Int) -> Int { header_size + number * block_size }

pub fn scene() -> IntRange { IntRange(1, 40) }

pub fn jaw() -> Range { Range(0.0, 0.6, max_error: 0.002) }

pub fn new_recorder() -> Recorder {
  channels: List<Channel> = [:integer(scene()), :number(jaw())]
  Recorder(puppet.skeleton(), FrameRate(30_000, 1001), channels)
}

pub fn routine(count: Size) -> List<Frame> {
  var pose = puppet.skeleton().rest_pose(), frames = List<Frame>()
  for n in 0..count {
    puppet.perform(n, edit pose)
    opening = if n % 2 == 1 { 0.6 } else { 0.25 }
    frames.push(Frame { pose, values: [:integer(1 + n % 40), :number(opening)] })
  }

  frames
}

pub fn finish_with(take recorder: Recorder, frames: [Frame]) -> List<u8> {
  for frame in frames { recorder.write(frame.pose, frame.values) }
  recorder.finish()
  copy recorder.collect()
}

pub fn archive_of(count: Size) -> List<u8> { finish_with(new_recorder(), routine(count)) }

// Carries on from the saved bytes with these frames, finishes, and returns the whole archive.
pub fn carried_on(saved: [u8], frames: [Frame]) -> List<u8> {
  (recorder, keep) = Recorder.carry_on(saved)
  concat([saved[..keep], finish_with(recorder, frames)])
}

pub fn frames_of(bytes: [u8]) -> List<Frame> {
  var archive = Archive.open(bytes), frames = List<Frame>()
  var pose = archive.description.skeleton.rest_pose(), values = archive.description.lowest_values()
  for n in 0..archive.frame_count {
    archive.read(n, edit pose, edit values)
    frames.push(Frame { pose, values })
  }

  frames
}

// Returns the routine as a plain stream replays it.
pub fn replayed(count: Size) -> List<Frame> {
  (skeleton, opening) = (puppet.skeleton(), jaw())
  var writer = BitWriter(), frames = routine(count)
  for edit frame in frames {
    [:integer(integer), :number(number)] = frame.values else panic("a frame has a scene and a jaw")
    writer.clear()
    skeleton.write(edit writer, frame.pose)
    scene().write(edit writer, integer)
    opening.write(edit writer, number)
    var reader = BitReader(writer.bytes())
    skeleton.read(edit reader, edit frame.pose)
    frame.values = [:integer(scene().read(edit reader)), :number(opening.read(edit reader))]
  }

  frames
}

// Unlike `==`, this tells 0 from -0.
pub fn Frame.bits(self) -> List<u64> {
  numbers = copy @pose.position[..]
    + @pose.joints.flat_map(joint => copy [joint.x, joint.y, joint.z, joint.w][..])
  numbers.map(number => number.bits()) + @values.map(value => match value {
    :integer(integer) => u64.wrap(integer)
    :number(number) => number.bits()
  })
}
