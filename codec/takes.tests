// The takes that the tests of archives share. "A" is the first 200 frames, finished.

import ../demo/puppet
import ./channel { Channel, ChannelValue }
import ./description { FrameRate }
import ./int_range { IntRange }
import ./range { Range }
import ./recorder { Recorder }
import ./skeleton { Pose }

pub data Frame { pose: Pose, values: List<ChannelValue> }

// These are worked out by hand from ARCHIVE.md.
pub const header_size = 159
pub const block_size = 3177

pub fn scene() -> IntRange { IntRange(1, 40) }

pub fn jaw() -> Range { Range(0.0, 0.6, max_error: 0.002) }

pub fn new_recorder() -> Recorder {
  channels: List<Channel> = [:integer(scene()), :number(jaw())]
  Recorder(puppet.skeleton(), FrameRate(30_000, 1001), channels)
}

pub fn routine(count: Size) -> List<Frame> {
  var pose = puppet.skeleton().rest_pose(), frames = List<Frame>()
  for n in 0..count {
    puppet.perform(n, edit pose)
    opening = if n % 2 == 1 { 0.6 } else { 0.25 }
    frames.push(Frame { pose, values: [:integer(1 + n % 40), :number(opening)] })
  }

  frames
}

pub fn finish_with(take recorder: Recorder, frames: [Frame]) -> List<u8> {
  for frame in frames { recorder.write(frame.pose, frame.values) }
  recorder.finish()
  copy recorder.collect()
}

pub fn archive_of(count: Size) -> List<u8> { finish_with(new_recorder(), routine(count)) }
