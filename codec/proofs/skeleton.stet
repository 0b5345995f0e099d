// Proves that a pose's fields stay in the stream as the rest of it is written.

part of skeleton

spec fn is_row(encoder: RowEncoder, words: Row, joints: [Quaternion]) -> Bool {
  is_clear_from(words, encoder.bits())
    and if floats_are_standard() { encoder.has_fields(words, joints) }
}

proof fn root_stays(
  before: BitWriter,
  after: BitWriter,
  at: Int,
  stage: [Range; 3],
  root: [u64; 3],
) {
  require before.bit_count <= after.bit_count,
    after.extends(before, after.bit_count - before.bit_count)
  require holds_root(before, at, stage, root, 3)

  claim holds_root(after, at, stage, root, 3)
}

proof fn joints_stay(
  before: BitWriter,
  after: BitWriter,
  at: Int,
  formats: [RotationFormat],
  joints: [Quaternion],
  count: Int,
) {
  require before.bit_count <= after.bit_count,
    after.extends(before, after.bit_count - before.bit_count)
  require holds_joints(before, at, formats, joints, count)

  claim holds_joints(after, at, formats, joints, count)
}

// The joints start at `at`, and the row has just been put after those before its own.
proof fn row_is_added(
  before: BitWriter,
  after: BitWriter,
  at: Int,
  encoder: RowEncoder,
  words: Row,
  joints: [Quaternion],
) {
  spec (formats, first) = (encoder.formats, encoder.first)

  require before.bit_count == at + bits_of(formats[..first]), after.extends(before, encoder.bits())
  require every i in 0..encoder.bits() { after.bit(before.bit_count + i) == row_bit(words, i) }

  claim after.bit_count == at + bits_of(formats[..encoder.end])
  claim if encoder.has_fields(words, joints) and holds_joints(before, at, formats, joints, first) {
    holds_joints(after, at, formats, joints, encoder.end)
  } by {
    prove every i in first..encoder.end {
      after.holds(at + bits_of(formats[..i]), formats[i].field(joints[i]), formats[i].bits())
    } by {
      offset = bits_of(formats[first..i])
      prove bits_of(formats[..i]) == bits_of(formats[..first]) + offset
      prove 0 <= offset and offset + formats[i].bits() <= encoder.bits()
    }
  }
}

// Whether the reader has come to the fields of this pose.
spec fn Skeleton.has_fields(self, reader: BitReader, pose: Pose) -> Bool {
  pose.joints.size == @joints.size
    and @is_on_stage(pose)
    and (every axis, range in @stage {
      reader.field_ahead(root_bits(@stage[..axis]), range.bits) == range.encode(pose.position[axis])
    })
    and every i, format in @joints {
      reader.field_ahead(root_bits(@stage) + bits_of(@joints[..i]), format.bits())
        == format.field(pose.joints[i])
    }
}

pub proof fn Skeleton.finds(self, reader: BitReader, writer: BitWriter, pose: Pose) {
  require pose.joints.size == @joints.size,
    @is_on_stage(pose),
    every joint in pose.joints { joint.is_moderate() }
  require reader.replays(writer),
    @is_written(writer, reader.position, pose),
    @pose_bits <= reader.bits_left()

  claim @has_fields(reader, pose) and @is_next(reader)

  root = root_of(@stage, pose)
  reader.finds(writer, 0, root[0], @stage[0].bits)
  reader.finds(writer, @stage[0].bits, root[1], @stage[1].bits)
  reader.finds(writer, @stage[0].bits + @stage[1].bits, root[2], @stage[2].bits)
  prove every i in 0..@joints.size {
    field = reader.field_ahead(root_bits(@stage) + bits_of(@joints[..i]), @joints[i].bits())
    field == @joints[i].field(pose.joints[i]) and @joints[i].decode(field) is not none
  } by {
    reader.finds(
      writer,
      root_bits(@stage) + bits_of(@joints[..i]),
      @joints[i].field(pose.joints[i]),
      @joints[i].bits(),
    )
    @joints[i].keeps_its_error(pose.joints[i])
  }
}

pub proof fn Skeleton.keeps_its_errors(self, reader: BitReader, pose: Pose, back: Pose) {
  require @has_fields(reader, pose),
    @has_root(reader, back.position, 3),
    @has_joints(reader, back.joints, @joints.size)
  require (every range in @stage { are_moderate(range.low, range.high) }),
    every joint in pose.joints { joint.is_moderate() }

  claim every axis in 0..3 {
    (back.position[axis] - pose.position[axis]).abs() <= @stage[axis].max_error()
  } by {
    @stage[axis].keeps_its_error(pose.position[axis])
  }

  claim every i in 0..@joints.size { @joints[i].is_close(pose.joints[i], back.joints[i]) } by {
    @joints[i].keeps_its_error(pose.joints[i])
  }
}
