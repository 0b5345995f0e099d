// Says what an archive's frames hold. A frame is a pose and then a value for each channel, as the
// fields that a plain stream would have.

import ./bits { BitReader, BitWriter, ReadError, WriteError, grow }
import ./channel { Channel, ChannelValue }
import ./rotation { no_code }
import ./row_decoder { whole_numbers_are_exact }
import ./row_encoder { floats_are_standard }
import ./skeleton { Pose, Skeleton }

pub data BadFrameRate {}

pub BadFrameRate is Shown {
  fn text(self) -> Text { "a frame rate has to be a ratio of two positive integers" }
}

// This many frames take this many seconds.
pub type FrameRate { pub readonly frames: Int, pub readonly seconds: Int }
  where frames > 0 and seconds > 0

pub fn FrameRate.new(frames: Int, seconds: Int) -> FrameRate fails BadFrameRate {
  claim succeeds == (frames > 0 and seconds > 0)
  claim if succeeds { result.frames == frames and result.seconds == seconds }

  if frames <= 0 or seconds <= 0 { fail BadFrameRate {} }
  FrameRate { frames, seconds }
}

// A skeleton's tables take hundreds of bytes for a joint, which is one byte of an archive. These
// limits keep opening under 64 MB.
internal const max_joints = 65_536
internal const max_channels = 65_536

pub type Description {
  pub readonly skeleton: Skeleton,
  pub readonly rate: FrameRate,
  pub readonly channels: List<Channel>,
  pub readonly frame_bits: Size,
} where skeleton.joints.size <= max_joints and channels.size <= max_channels
  claim @frame_bits == @skeleton.pose_bits + channel_bits(@channels) and @frame_bits > 0

spec fn channel_bits(channels: [Channel]) -> Int { channels.sum(channel => channel.bits()) }

internal fn Description.new(
  take skeleton: Skeleton,
  rate: FrameRate,
  channels: [Channel],
) -> Description {
  frame_bits = skeleton.pose_bits + channels.sum(channel => channel.bits())
  Description { skeleton, rate, channels, frame_bits }
}

// Returns each channel's low limit. Make one list, and reuse it for each frame.
pub fn Description.lowest_values(self) -> List<ChannelValue> {
  @channels.map(channel => channel.lowest())
}

// Whether a plain stream would take the pose and each value.
pub spec fn Description.accepts(self, pose: Pose, values: [ChannelValue]) -> Bool {
  pose.joints.size == @skeleton.joints.size
    and values.size == @channels.size
    and (every axis, range in @skeleton.stage { range.low <= pose.position[axis] <= range.high })
    and (every joint in pose.joints { joint.is_rotation() })
    and every i, channel in @channels { channel.has(values[i]) }
}

// Whether the writer has this many of the values, of a frame that starts at this position.
spec fn Description.holds_values(
  self,
  writer: BitWriter,
  at: Int,
  values: [ChannelValue],
  count: Int,
) -> Bool {
  count <= values.size and count <= @channels.size and every i in 0..count {
    @channels[i].has(values[i])
      and writer.holds(
        at + @skeleton.pose_bits + channel_bits(@channels[..i]),
        @channels[i].field(values[i]),
        @channels[i].bits(),
      )
  }
}

// Whether the writer has the frame at this position, as the fields of a plain stream.
internal spec fn Description.is_written(
  self,
  writer: BitWriter,
  at: Int,
  pose: Pose,
  values: [ChannelValue],
) -> Bool {
  @accepts(pose, values)
    and @holds_values(writer, at, values, values.size)
    and if floats_are_standard() { @skeleton.is_written(writer, at, pose) }
}

// Writes the whole frame or none of it.
internal fn Description.write_frame(
  self,
  edit writer: BitWriter,
  pose: Pose,
  values: [ChannelValue],
) fails WriteError {
  require pose.joints.size == @skeleton.joints.size, values.size == @channels.size

  claim never panics except [no_code]
  claim if every joint in pose.joints { joint.is_moderate() } { no_code never called }
  claim succeeds == @accepts(pose, values)
  claim if fails { identical(writer, old writer) } else { writer.extends(old writer, @frame_bits) }
  claim if succeeds { @is_written(writer, old writer.bit_count, pose, values) }
  claim if (old writer).has_room(@frame_bits) { grow never called }

  for i, channel in @channels {
    if not channel.has(values[i]) { fail :out_of_range }
  }

  @skeleton.write(edit writer, pose)
  spec posed = writer
  for i, channel in @channels {
    invariant writer.extends(posed, channel_bits(@channels[..i]))
    invariant @holds_values(writer, old writer.bit_count, values, i)

    prove channel_bits(@channels[..i]) + channel.bits() <= channel_bits(@channels)
    channel.write(edit writer, values[i])
  }
}

spec fn Description.has_values(
  self,
  reader: BitReader,
  values: [ChannelValue],
  count: Int,
) -> Bool {
  count <= values.size and count <= @channels.size and every i in 0..count {
    @channels[i].decodes(
      reader.field_ahead(@skeleton.pose_bits + channel_bits(@channels[..i]), @channels[i].bits()),
      values[i],
    )
  }
}

// Whether the frame is what the reader's next fields decode to.
internal spec fn Description.is_read(
  self,
  reader: BitReader,
  pose: Pose,
  values: [ChannelValue],
) -> Bool {
  @skeleton.has_root(reader, pose.position, 3)
    and @has_values(reader, values, @channels.size)
    and if whole_numbers_are_exact() {
      @skeleton.has_joints(reader, pose.joints, @skeleton.joints.size)
    }
}

// A failure may come when part of the frame has been read.
internal fn Description.read_frame(
  self,
  edit reader: BitReader,
  edit pose: Pose,
  edit values: [ChannelValue],
) fails ReadError {
  require pose.joints.size == @skeleton.joints.size, values.size == @channels.size

  claim never panics
  claim pose.joints.size == old pose.joints.size
  claim if succeeds {
    reader.is_after(old reader, @frame_bits) and @is_read(old reader, pose, values)
  }

  @skeleton.read(edit reader, edit pose)
  for i, channel in @channels {
    invariant reader.is_after(old reader, @skeleton.pose_bits + channel_bits(@channels[..i]))

    values[i] = channel.read(edit reader)
  }
}
