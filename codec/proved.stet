// Rules about several calls, which are proved by making them. No program runs this file.

import ./bits { BitReader, BitWriter, Width, fits_signed, grow, signed_field }
import ./int_range { IntRange }
import ./quaternion { Quaternion }
import ./range { Range, are_moderate }
import ./rotation { RotationFormat }
import ./row_decoder { whole_numbers_are_exact }
import ./row_encoder { floats_are_standard }
import ./skeleton { Pose, Skeleton }

pub type Integer = unsigned(u64, Width) | signed(Int, Width) | ranged(Int, IntRange)

// Rule 1. Whatever the writer held before, integers that it accepts are all read back exactly, and
// the stream ends at the last one's last bit.
pub fn integers_come_back(take writer: BitWriter, integers: [Integer]) -> Bool {
  claim succeeds and result == every integer in integers { fits(integer) }

  start = writer.bit_count
  for i, integer in integers {
    invariant writer.bit_count == start + widths(integers[..i])
    invariant every k in 0..i {
      is_written(writer, start + widths(integers[..k]), integers[k])
    }

    write(edit writer, integer) catch _ { return false }
  }

  spec written = writer
  var reader = BitReader(writer.bytes())
  move_to(edit reader, start)
  for i, integer in integers {
    invariant reader.replays(written) and reader.position == start + widths(integers[..i])

    proof reader.finds(written, 0, field_of(integer), width_of(integer))
    if not is_next(edit reader, integer) { return false }
  }

  reader.bits_left() == 0
}

fn move_to(edit reader: BitReader, position: Size) {
  proved require reader.position <= position <= reader.bit_count

  claim succeeds and reader.is_after(old reader, position - old reader.position)

  while reader.position < position { _ = reader.read(min(position - reader.position, 64)) }
}

fn write(edit writer: BitWriter, integer: Integer) {
  claim succeeds == fits(integer)
  claim if succeeds {
    writer.adds(old writer, field_of(integer), width_of(integer))
  }

  match integer {
    :unsigned(value, width) => writer.write(value, width)
    :signed(value, width) => writer.write_signed(value, width)
    :ranged(value, range) => range.write(edit writer, value)
  }
}

fn is_next(edit reader: BitReader, integer: Integer) -> Bool {
  proved require fits(integer), width_of(integer) <= reader.bits_left()
  proved require reader.next(width_of(integer)) == field_of(integer)

  claim succeeds and result and reader.is_after(old reader, width_of(integer))

  match integer {
    :unsigned(value, width) => reader.read(width) == value
    :signed(value, width) => reader.read_signed(width) == value
    :ranged(value, range) => range.read(edit reader) == value
  }
}

spec fn width_of(integer: Integer) -> Width {
  match integer {
    :unsigned(_, width) | :signed(_, width) => width
    :ranged(_, range) => range.bits
  }
}

spec fn widths(integers: [Integer]) -> Int { integers.sum(integer => width_of(integer)) }

spec fn fits(integer: Integer) -> Bool {
  match integer {
    :unsigned(value, width) => value < 1 << width
    :signed(value, width) => fits_signed(value, width)
    :ranged(value, range) => range.low <= value <= range.high
  }
}

spec fn field_of(integer: Integer) -> u64 {
  require fits(integer)

  match integer {
    :unsigned(value, _) => value
    :signed(value, width) => u64(signed_field(value, width))
    :ranged(value, range) => u64(value - range.low)
  }
}

spec fn is_written(writer: BitWriter, at: Int, integer: Integer) -> Bool {
  fits(integer) and writer.holds(at, field_of(integer), width_of(integer))
}

// Rule 2. This returns what's read back.
pub fn number_comes_back(take writer: BitWriter, range: Range, value: F64) -> F64 {
  proved require are_moderate(range.low, range.high), range.low <= value <= range.high

  claim succeeds and (result - value).abs() <= range.max_error()
  claim if succeeds and (value == range.low or value == range.high) { result == value }

  start = writer.bit_count
  range.write(edit writer, value)
  spec written = writer
  var reader = BitReader(writer.bytes())
  move_to(edit reader, start)
  proof {
    reader.finds(written, 0, range.encode(value), range.bits)
    range.keeps_its_error(value)
    range.keeps_its_limits(value)
  }

  range.read(edit reader)
}

// Rule 3. This returns what's read back.
pub fn rotation_comes_back(
  take writer: BitWriter,
  format: RotationFormat,
  rotation: Quaternion,
) -> Quaternion {
  proved require rotation.is_moderate()

  claim succeeds and format.is_close(rotation, result)

  start = writer.bit_count
  format.write(edit writer, rotation)
  spec written = writer
  var reader = BitReader(writer.bytes())
  move_to(edit reader, start)
  proof {
    reader.finds(written, 0, format.field(rotation), format.bits())
    format.keeps_its_error(rotation)
  }

  format.read(edit reader)
}

// Rules 2 and 3, for a pose. This returns what's read back.
pub fn pose_comes_back(take writer: BitWriter, skeleton: Skeleton, pose: Pose) -> Pose {
  require pose.joints.size == skeleton.joints.size
  proved require floats_are_standard(), whole_numbers_are_exact()
  proved require every joint in pose.joints { joint.is_moderate() }
  proved require every axis, range in skeleton.stage {
    are_moderate(range.low, range.high) and range.low <= pose.position[axis] <= range.high
  }

  claim succeeds
    and result.joints.size == pose.joints.size
    and (every axis, range in skeleton.stage {
      (result.position[axis] - pose.position[axis]).abs() <= range.max_error()
    })
    and every i, format in skeleton.joints { format.is_close(pose.joints[i], result.joints[i]) }

  start = writer.bit_count
  skeleton.write(edit writer, pose)
  spec written = writer
  var reader = BitReader(writer.bytes()), back = skeleton.rest_pose()
  move_to(edit reader, start)
  proof skeleton.finds(reader, written, pose)
  spec before = reader
  skeleton.read(edit reader, edit back)
  proof skeleton.keeps_its_errors(before, pose, back)
  back
}

// Rule 6. Reserving room for a take is the only time that the buffer grows, even if poses are
// refused.
pub fn take_grows_once(edit writer: BitWriter, skeleton: Skeleton, poses: [Pose]) {
  writer.reserve(poses.size * skeleton.pose_bits)
  record(edit writer, skeleton, poses)
}

fn record(edit writer: BitWriter, skeleton: Skeleton, poses: [Pose]) {
  proved require writer.has_room(poses.size * skeleton.pose_bits)

  claim grow never called and writer.buffer_size() == (old writer).buffer_size()

  for i, pose in poses {
    invariant writer.buffer_size() == (old writer).buffer_size()
    invariant writer.has_room((poses.size - i) * skeleton.pose_bits)

    skeleton.write(edit writer, pose) catch _ {}
  }
}
