// Says what an archive's frames hold. A frame is a pose and then a value for each channel, as the
// fields that a plain stream would have.

import ./bits { BitReader, BitWriter, ReadError, WriteError }
import ./channel { Channel, ChannelValue }
import ./skeleton { Pose, Skeleton }

pub data BadFrameRate {}

pub BadFrameRate is Shown {
  fn text(self) -> Text { "a frame rate has to be a ratio of two positive integers" }
}

// This many frames take this many seconds.
pub type FrameRate { pub readonly frames: Int, pub readonly seconds: Int }
  where frames > 0 and seconds > 0

pub fn FrameRate.new(frames: Int, seconds: Int) -> FrameRate fails BadFrameRate {
  if frames <= 0 or seconds <= 0 { fail BadFrameRate {} }
  FrameRate { frames, seconds }
}

pub type Description {
  pub readonly skeleton: Skeleton,
  pub readonly rate: FrameRate,
  pub readonly channels: List<Channel>,
  pub readonly frame_bits: Size,
}

internal fn Description.new(
  take skeleton: Skeleton,
  rate: FrameRate,
  channels: [Channel],
) -> Description {
  frame_bits = skeleton.pose_bits + channels.sum(channel => channel.bits())
  Description { skeleton, rate, channels, frame_bits }
}

// Returns each channel's low limit. Make one list, and reuse it for each frame.
pub fn Description.lowest_values(self) -> List<ChannelValue> {
  @channels.map(channel => channel.lowest())
}

// Writes the whole frame or none of it.
internal fn Description.write_frame(
  self,
  edit writer: BitWriter,
  pose: Pose,
  values: [ChannelValue],
) fails WriteError {
  require pose.joints.size == @skeleton.joints.size, values.size == @channels.size

  for i, channel in @channels {
    if not channel.has(values[i]) { fail :out_of_range }
  }

  @skeleton.write(edit writer, pose)
  for i, channel in @channels { channel.write(edit writer, values[i]) }
}

// A failure may come when part of the frame has been read.
internal fn Description.read_frame(
  self,
  edit reader: BitReader,
  edit pose: Pose,
  edit values: [ChannelValue],
) fails ReadError {
  require pose.joints.size == @skeleton.joints.size, values.size == @channels.size

  @skeleton.read(edit reader, edit pose)
  for i, channel in @channels { values[i] = channel.read(edit reader) }
}
