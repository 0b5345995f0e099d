// Stores a puppet's pose as the x, y and z of its root, and then each joint's rotation. Every pose
// of a skeleton takes the same number of bits.

part proofs/skeleton

import ./bits {
  BitReader, BitWriter, ReadError, Row, WriteError, grow, is_clear_from, row_bit, row_words,
}
import ./groups { group_size }
import ./quaternion { Quaternion }
import ./range { Range, are_moderate }
import ./rotation { RotationFormat, bits_of, no_code }
import ./row_decoder { RowDecoder, decoders_for, is_decoded, whole_numbers_are_exact }
import ./row_encoder { RowEncoder, bits_in, covers, encoders_for, floats_are_standard }

pub data Pose { position: [F64; 3], joints: List<Quaternion> }

pub type Skeleton {
  pub readonly stage: [Range; 3],
  pub readonly joints: List<RotationFormat>,
  pub readonly pose_bits: Size,
  encoders: List<RowEncoder>,
  decoders: List<RowDecoder>,
}
  claim @pose_bits == root_bits(@stage) + bits_of(@joints)
  claim @encoders.is_empty() or bits_in(@encoders) == bits_of(@joints)
  claim @encoders.is_empty() or (group_size <= @joints.size and covers(@encoders, @joints.size))
  claim every encoder in @encoders { encoder.formats == @joints }
  claim @joints.size < group_size or @decoders.size * row_words >= @joints.size
  claim every i, decoder in @decoders {
    decoder.formats == @joints
      and decoder.root_bits == root_bits(@stage)
      and decoder.first == i * row_words
  }

// How many bits the root takes on these axes. With all three, that's where the joints start.
spec fn root_bits(axes: [Range]) -> Int { axes.sum(range => range.bits) }

// The other fields follow from these two.
Skeleton is Equal {
  fn equals(self, other: Self) -> Bool { @stage == other.stage and @joints == other.joints }
}

// The stage has the ranges of the root's x, y and z. Each joint has a precision of its own.
pub fn Skeleton.new(stage: [Range; 3], joints: [RotationFormat]) -> Skeleton {
  claim identical(result.stage, stage) and result.joints == joints

  joints_start = stage.sum(range => range.bits)
  pose_bits = joints_start + joints.sum(format => format.bits())
  (encoders, decoders) = (encoders_for(joints), decoders_for(joints, joints_start))
  Skeleton { stage, joints, pose_bits, encoders, decoders }
}

// Returns a pose with no joint turned, and the root in the middle of the stage. Make one, and reuse
// it for each frame.
pub fn Skeleton.rest_pose(self) -> Pose {
  var position = [0.0; 3]
  for axis, range in @stage { position[axis] = range.low + (range.high - range.low) / 2.0 }
  Pose { position, joints: List.filled(@joints.size, Quaternion.identity()) }
}

// Whether the writer has the pose at this position, as the fields that its ranges and formats would
// write one at a time.
pub spec fn Skeleton.is_written(self, writer: BitWriter, at: Int, pose: Pose) -> Bool {
  require @is_on_stage(pose), pose.joints.size == @joints.size

  holds_root(writer, at, @stage, root_of(@stage, pose), 3)
    and holds_joints(writer, at + root_bits(@stage), @joints, pose.joints, @joints.size)
}

spec fn root_of(stage: [Range; 3], pose: Pose) -> [u64; 3] {
  [
    stage[0].encode(pose.position[0]),
    stage[1].encode(pose.position[1]),
    stage[2].encode(pose.position[2]),
  ]
}

spec fn holds_root(
  writer: BitWriter,
  at: Int,
  stage: [Range; 3],
  root: [u64; 3],
  count: Int,
) -> Bool {
  (count < 1 or writer.holds(at, root[0], stage[0].bits))
    and (count < 2 or writer.holds(at + stage[0].bits, root[1], stage[1].bits))
    and (count < 3 or writer.holds(at + stage[0].bits + stage[1].bits, root[2], stage[2].bits))
}

pub spec fn holds_joints(
  writer: BitWriter,
  at: Int,
  formats: [RotationFormat],
  joints: [Quaternion],
  count: Int,
) -> Bool {
  count <= formats.size and count <= joints.size and every i in 0..count {
    writer.holds(at + bits_of(formats[..i]), formats[i].field(joints[i]), formats[i].bits())
  }
}

// Writes the whole pose or none of it, since part of one would put every later pose out of step.
pub simd fn Skeleton.write(self, edit writer: BitWriter, pose: Pose) fails WriteError {
  require pose.joints.size == @joints.size

  claim never panics except [no_code]
  claim if every joint in pose.joints { joint.is_moderate() } { no_code never called }
  claim succeeds == (@is_on_stage(pose) and every joint in pose.joints { joint.is_rotation() })
  claim (fails :out_of_range) == not @is_on_stage(pose)
  claim never fails :too_wide(_)
  claim if fails { identical(writer, old writer) }
  claim if succeeds { writer.extends(old writer, @pose_bits) }
  claim if succeeds and floats_are_standard() { @is_written(writer, old writer.bit_count, pose) }
  claim if (old writer).has_room(@pose_bits) { grow never called }

  if not @is_on_stage(pose) { fail :out_of_range }
  encoder = @encoders.first() else return @write_singly(edit writer, pose)

  // The root goes first, so that its divisions run while the joints are encoded.
  root = @encode_root(pose)

  // Encoding the first row checks its joints, and most puppets have no others.
  first_row = encoder.encode(pose.joints) else fail :not_a_rotation
  if @encoders.size > 1 and not are_rotations(pose.joints[encoder.end..]) { fail :not_a_rotation }
  writer.reserve(@pose_bits)
  @put(edit writer, root, first_row, pose.joints)
}

// Writes a pose that has been checked, into room that has been reserved.
inline fn Skeleton.put(
  self,
  edit writer: BitWriter,
  root: [u64; 3],
  first_row: Row,
  joints: [Quaternion],
) {
  require not @encoders.is_empty()
  proved require joints.size == @joints.size, every joint in joints { joint.is_rotation() }
  proved require writer.has_room(@pose_bits),
    every axis, range in @stage { root[axis] < 1 << range.bits }
  proved require is_row(@encoders[0], first_row, joints)

  spec start = old writer.bit_count
  claim never allocates
  claim never panics except [no_code]
  claim if every joint in joints { joint.is_moderate() } { no_code never called }
  claim writer.extends(old writer, @pose_bits) and holds_root(writer, start, @stage, root, 3)
  claim if floats_are_standard() {
    holds_joints(writer, start + root_bits(@stage), @joints, joints, joints.size)
  }

  put_root(edit writer, @stage, root)
  spec before = writer
  writer.put_row(first_row, @encoders[0].bits())
  proof row_is_added(before, writer, before.bit_count, @encoders[0], first_row, joints)
  if @encoders.size > 1 { put_rows(@encoders, edit writer, joints) }
  proof root_stays(before, writer, start, @stage, root)
}

inline fn put_root(edit writer: BitWriter, stage: [Range; 3], root: [u64; 3]) {
  proved require writer.has_room(root_bits(stage))
  proved require every axis, range in stage { root[axis] < 1 << range.bits }

  claim never panics
  claim writer.extends(old writer, root_bits(stage))
  claim holds_root(writer, old writer.bit_count, stage, root, 3)

  for axis, range in stage {
    invariant writer.extends(old writer, root_bits(stage[..axis]))
    invariant holds_root(writer, old writer.bit_count, stage, root, axis)

    writer.put(root[axis], range.bits)
  }
}

// Writes a pose that's on the stage, and has too few joints for a row.
fn Skeleton.write_singly(self, edit writer: BitWriter, pose: Pose) fails WriteError {
  require pose.joints.size == @joints.size
  proved require @is_on_stage(pose)

  if not are_rotations(pose.joints) { fail :not_a_rotation }
  writer.reserve(@pose_bits)
  @put_singly(edit writer, pose)
}

fn Skeleton.put_singly(self, edit writer: BitWriter, pose: Pose) {
  require pose.joints.size == @joints.size
  proved require @is_on_stage(pose), writer.has_room(@pose_bits)

  claim never allocates
  claim never panics except [no_code]
  claim if every joint in pose.joints { joint.is_moderate() } { no_code never called }
  claim writer.extends(old writer, @pose_bits) and @is_written(writer, old writer.bit_count, pose)

  put_root(edit writer, @stage, @encode_root(pose))
  spec before = writer
  for i, format in @joints {
    invariant writer.extends(before, bits_of(@joints[..i]))
    invariant holds_joints(writer, before.bit_count, @joints, pose.joints, i)

    spec earlier = writer
    prove bits_of(@joints[..i]) + format.bits() <= bits_of(@joints)
    writer.put(format.encode(pose.joints[i]), format.bits())
    proof joints_stay(earlier, writer, before.bit_count, @joints, pose.joints, i)
  }

  proof root_stays(before, writer, old writer.bit_count, @stage, root_of(@stage, pose))
}

inline fn Skeleton.encode_root(self, pose: Pose) -> [u64; 3] {
  proved require @is_on_stage(pose)

  claim never allocates
  claim never panics
  claim result == root_of(@stage, pose)
  claim every axis, range in @stage { result[axis] < 1 << range.bits }

  [x, y, z] = pose.position
  [@stage[0].encode(x), @stage[1].encode(y), @stage[2].encode(z)]
}

fn are_rotations(joints: [Quaternion]) -> Bool {
  claim never allocates

  joints.all(joint => joint.is_rotation())
}

fn Skeleton.is_on_stage(self, pose: Pose) -> Bool {
  claim never allocates
  claim result == every axis, range in @stage { range.low <= pose.position[axis] <= range.high }

  [x, y, z] = pose.position
  @stage[0].has(x) and @stage[1].has(y) and @stage[2].has(z)
}

// Writes the rows after the first. Their joints have been checked, and their room reserved.
simd fn put_rows(encoders: [RowEncoder], edit writer: BitWriter, joints: [Quaternion]) {
  proved require covers(encoders, joints.size), every joint in joints { joint.is_rotation() }
  proved require every encoder in encoders {
    encoder.formats == encoders[0].formats and encoder.formats.size == joints.size
  }

  proved require writer.has_room(bits_in(encoders[1..]))

  spec formats = encoders[0].formats
  spec start = old writer.bit_count - encoders[0].bits()
  claim never panics except [no_code]
  claim if every joint in joints { joint.is_moderate() } { no_code never called }
  claim writer.extends(old writer, bits_in(encoders[1..]))
  claim if floats_are_standard()
      and holds_joints(old writer, start, formats, joints, encoders[0].end) {
    holds_joints(writer, start, formats, joints, joints.size)
  }

  for i, encoder in encoders[1..] {
    invariant writer.extends(old writer, bits_in(encoders[1..i + 1]))
    invariant writer.bit_count == start + bits_of(formats[..encoders[i].end])
    invariant if floats_are_standard()
        and holds_joints(old writer, start, formats, joints, encoders[0].end) {
      holds_joints(writer, start, formats, joints, encoders[i].end)
    }

    spec before = writer
    prove bits_in(encoders[1..i + 1]) + encoder.bits() <= bits_in(encoders[1..])
    prove encoder.first == encoders[i].end and encoder.formats == formats
    row = encoder.encode(joints) else panic("the joints have been checked")
    writer.put_row(row, encoder.bits())
    proof row_is_added(before, writer, start, encoder, row, joints)
  }
}

// Whether the root, and this many joints, are what their fields decode to.
pub spec fn Skeleton.has_root(self, reader: BitReader, position: [F64; 3], count: Int) -> Bool {
  every axis, range in @stage {
    axis >= count
      or identical(
        position[axis],
        range.decode(reader.field_ahead(root_bits(@stage[..axis]), range.bits)),
      )
  }
}

pub spec fn Skeleton.has_joints(self, reader: BitReader, joints: [Quaternion], count: Int) -> Bool {
  count <= joints.size
    and count <= @joints.size
    and every i in 0..count { is_decoded(reader, root_bits(@stage), @joints, i, joints[i]) }
}

// Whether a whole pose is next, with no field that's impossible.
pub spec fn Skeleton.is_next(self, reader: BitReader) -> Bool {
  @pose_bits <= reader.bits_left() and every i, format in @joints {
    format.decode(reader.field_ahead(root_bits(@stage) + bits_of(@joints[..i]), format.bits()))
      is not none
  }
}

// Overwrites the pose with the next one. A failure leaves the reader where it was. It leaves the
// pose alone too, unless it's impossible_value, which can come when part of the pose has been read.
pub simd fn Skeleton.read(self, edit reader: BitReader, edit pose: Pose) fails ReadError {
  require pose.joints.size == @joints.size

  claim never panics
  claim never allocates
  claim if @pose_bits > (old reader).bits_left() { fails }
  claim if fails { identical(reader, old reader) }
  claim if succeeds {
    reader.is_after(old reader, @pose_bits) and @has_root(old reader, pose.position, 3)
  }

  claim if @is_next(old reader) { succeeds }
  claim if succeeds and whole_numbers_are_exact() {
    @has_joints(old reader, pose.joints, @joints.size)
  }

  claim if fails :past_end(_) { identical(pose, old pose) }

  if @pose_bits > reader.bits_left() { fail :past_end(reader.position) }
  if not @read_rows(reader, edit pose.joints) { return @read_singly(edit reader, edit pose) }
  var ahead = copy reader
  @read_root(edit ahead, edit pose.position)
  reader.skip(@pose_bits)
}

inline fn Skeleton.read_rows(self, reader: BitReader, edit joints: [Quaternion]) -> Bool {
  proved require joints.size == @joints.size

  claim if result and whole_numbers_are_exact() { @has_joints(reader, joints, joints.size) }

  if joints.size < group_size { return false }
  for i, decoder in @decoders {
    invariant if whole_numbers_are_exact() {
      @has_joints(reader, joints, min(i * row_words, joints.size))
    }

    if not decoder.decode(reader, edit joints) { return false }
  }

  true
}

// Reads what the rows can't: a pose with few joints, at the end of the bytes, or with an impossible
// rotation.
fn Skeleton.read_singly(self, edit reader: BitReader, edit pose: Pose) fails ReadError {
  require pose.joints.size == @joints.size, @pose_bits <= reader.bits_left()

  claim if fails { identical(reader, old reader) } else { reader.is_after(old reader, @pose_bits) }
  claim never fails :past_end(_)
  claim if @is_next(old reader) { succeeds }
  claim if succeeds {
    @has_root(old reader, pose.position, 3) and @has_joints(old reader, pose.joints, @joints.size)
  }

  var ahead = copy reader
  @read_root(edit ahead, edit pose.position)
  for i, format in @joints {
    invariant ahead.is_after(reader, root_bits(@stage) + bits_of(@joints[..i]))
    invariant @has_joints(reader, pose.joints, i)

    pose.joints[i] = format.decode(ahead.read(format.bits()))
      else fail :impossible_value(ahead.position - format.bits())
  }

  reader = ahead
}

inline fn Skeleton.read_root(self, edit reader: BitReader, edit position: [F64; 3])
    fails ReadError {
  proved require @pose_bits <= reader.bits_left()

  claim never panics
  claim succeeds and reader.is_after(old reader, root_bits(@stage))
  claim @has_root(old reader, position, 3)

  for axis, range in @stage {
    invariant reader.is_after(old reader, root_bits(@stage[..axis]))

    position[axis] = range.decode(reader.read(range.bits))
  }
}
