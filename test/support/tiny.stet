// A take with no joints and no channels, whose frames take 3 bits. It's small enough for a test to
// try every cut and every byte.

import marionette { FrameRate, Pose, Range, RangeBits, Recorder, Skeleton }
import ./takes { Frame, finish_with }

// These are worked out by hand from ARCHIVE.md, for 1 bit on each axis.
pub const header_size = 112
pub const block_size = 57

pub fn new_recorder(axis_bits: RangeBits = 1) -> Recorder {
  axis = Range.with_bits(0.0, 1.0, axis_bits)
  Recorder(Skeleton([axis, axis, axis], []), FrameRate(60, 1), [])
}

// Its x, y and z are bits 0, 1 and 2 of n.
fn frame(n: Size) -> Frame {
  position = [F64(n % 2), F64(n / 2 % 2), F64(n / 4 % 2)]
  Frame { pose: Pose { position, joints: [] }, values: [] }
}

pub fn counting(from: Size, to: Size) -> List<Frame> {
  List.filled_by(to - from, i => frame(from + i))
}

// Every bit of these is 0, so they're the hardest to tell from padding.
pub fn zeros(count: Size) -> List<Frame> { List.filled(count, frame(0)) }

pub fn archive_of(frames: [Frame]) -> List<u8> { finish_with(new_recorder(), frames) }

// How many frames are in the full blocks that end within this many bytes of an archive.
pub fn frames_within(size: Size) -> Int { (size - header_size) / block_size * 64 }
