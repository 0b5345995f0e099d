// Proves that a pose's fields stay in the stream as the rest of it is written.

part of skeleton

spec fn is_row(encoder: RowEncoder, words: Row, joints: [Quaternion]) -> Bool {
  is_clear_from(words, encoder.bits())
    and if floats_are_standard() { encoder.has_fields(words, joints) }
}

proof fn field_stays(before: BitWriter, after: BitWriter, at: Int, field: u64, width: Width) {
  require before.bit_count <= after.bit_count,
    after.extends(before, after.bit_count - before.bit_count)
  require before.holds(at, field, width)

  claim after.holds(at, field, width)
}

proof fn root_stays(
  before: BitWriter,
  after: BitWriter,
  at: Int,
  stage: [Range; 3],
  root: [u64; 3],
) {
  require before.bit_count <= after.bit_count,
    after.extends(before, after.bit_count - before.bit_count)
  require holds_root(before, at, stage, root, 3)

  claim holds_root(after, at, stage, root, 3)
}

proof fn joints_stay(
  before: BitWriter,
  after: BitWriter,
  at: Int,
  formats: [RotationFormat],
  joints: [Quaternion],
  count: Int,
) {
  require before.bit_count <= after.bit_count,
    after.extends(before, after.bit_count - before.bit_count)
  require holds_joints(before, at, formats, joints, count)

  claim holds_joints(after, at, formats, joints, count)

  prove every i in 0..count {
    after.holds(at + bits_of(formats[..i]), formats[i].field(joints[i]), formats[i].bits())
  } by {
    field_stays(
      before,
      after,
      at + bits_of(formats[..i]),
      formats[i].field(joints[i]),
      formats[i].bits(),
    )
  }
}

// The joints start at `at`, and the row has just been put after those before its own.
proof fn row_is_added(
  before: BitWriter,
  after: BitWriter,
  at: Int,
  encoder: RowEncoder,
  words: Row,
  joints: [Quaternion],
) {
  spec (formats, first) = (encoder.formats, encoder.first)

  require before.bit_count == at + bits_of(formats[..first]), after.extends(before, encoder.bits())
  require every i in 0..encoder.bits() { after.bit(before.bit_count + i) == row_bit(words, i) }

  claim after.bit_count == at + bits_of(formats[..encoder.end])
  claim if encoder.has_fields(words, joints) and holds_joints(before, at, formats, joints, first) {
    holds_joints(after, at, formats, joints, encoder.end)
  } by {
    joints_stay(before, after, at, formats, joints, first)
    prove every i in first..encoder.end {
      after.holds(at + bits_of(formats[..i]), formats[i].field(joints[i]), formats[i].bits())
    } by {
      offset = bits_of(formats[first..i])
      prove bits_of(formats[..i]) == bits_of(formats[..first]) + offset
      prove 0 <= offset and offset + formats[i].bits() <= encoder.bits()
      prove row_holds(words, offset, formats[i].field(joints[i]), formats[i].bits())
    }
  }
}
