// Records a digital marionette's performance as a stream of bits, or as an archive that describes
// and checks itself.

pub module

import ./codec/archive
import ./codec/bits
import ./codec/channel
import ./codec/description
import ./codec/header
import ./codec/int_range
import ./codec/quaternion
import ./codec/range
import ./codec/recorder
import ./codec/rotation
import ./codec/skeleton
import ./codec/trimming

pub type BitWriter = bits.BitWriter
pub type BitReader = bits.BitReader
pub type Width = bits.Width
pub type WriteError = bits.WriteError
pub type ReadError = bits.ReadError

pub type IntRange = int_range.IntRange
pub type Range = range.Range
pub type RangeBits = range.RangeBits
pub type RangeError = range.RangeError

pub type Quaternion = quaternion.Quaternion
pub type RotationFormat = rotation.RotationFormat
pub type ComponentBits = rotation.ComponentBits
pub type AngleTooSmall = rotation.AngleTooSmall

pub type Pose = skeleton.Pose
pub type Skeleton = skeleton.Skeleton

pub type Channel = channel.Channel
pub type ChannelValue = channel.ChannelValue
pub type FrameRate = description.FrameRate
pub type BadFrameRate = description.BadFrameRate
pub type Description = description.Description

pub type Recorder = recorder.Recorder
pub type AlreadyFinished = recorder.AlreadyFinished
pub type Archive = archive.Archive
pub type OpenError = header.OpenError
pub type FrameError = archive.FrameError
pub type TrimError = trimming.TrimError

// Returns a new archive without this many frames at each end. Only the frames that are kept are
// read, and it fails with the first of those that's damaged, by its number in the saved archive.
//
// The new archive is finished if the saved one is, or if the last kept frame is in a finishing
// block. Otherwise it can hold only whole blocks, so that fails with `unfinished` unless a multiple
// of 64 frames is kept.
pub fn trim(saved: [u8], from_start: Int, from_end: Int) -> List<u8>
    fails OpenError | TrimError | FrameError {
  trimming.trim(saved, from_start, from_end)
}
