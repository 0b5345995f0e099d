// Proves that codes in fixed point are packed as their joints' fields.

part of row_encoder

spec fn RowEncoder.format(self, k: Lane) -> RotationFormat {
  @formats[joint_in(k, @first, @formats.size)]
}

// What 1 is in a format's fixed point.
spec fn one_of(format: RotationFormat) -> Int { 1 << (estimate_bits - format.component_bits) }

// Whether the lane's tables are for this format.
spec fn RowEncoder.suits(self, k: Lane, format: RotationFormat) -> Bool {
  one = one_of(format)
  identical(@scale[k], F32(format.steps_in_one() * F64(one)))
    and identical(@bias[k], F32((1 << estimate_bits) + format.zero_code() * one + one / 2 + margin))
    and @sure_mask[k] == one - 2 * margin
    and @odd_bit[k] == one / 4
    and @late_bit[k] == one / 2
    and identical(@steps_in_one[k], format.steps_in_one())
    and identical(@rounding_offset[k], F64(format.zero_code()) + 0.5)
    and @fraction_bits[k] == estimate_bits - format.component_bits
}

// The whole part of a code in fixed point, and the index that the first has below that.
spec fn code_in(format: RotationFormat, fixed: u32) -> u32 {
  (fixed & ((1 << estimate_bits) - 1)) >> (estimate_bits - format.component_bits)
}

spec fn index_in(format: RotationFormat, fixed: u32) -> u32 {
  (fixed >> (estimate_bits - index_bits - format.component_bits)) & 3
}

spec fn are_codes(format: RotationFormat, rotation: Quaternion, a: u32, b: u32, c: u32) -> Bool {
  index_in(format, a) == largest_index(rotation)
    and code_in(format, a) == format.code(rotation, 1)
    and code_in(format, b) == format.code(rotation, 2)
    and code_in(format, c) == format.code(rotation, 3)
}

spec fn RowEncoder.has_codes(self, k: Lane, joints: [Quaternion], a: u32, b: u32, c: u32) -> Bool {
  are_codes(@format(k), @joint(k, joints), a, b, c)
}

proof fn code_is_whole(format: RotationFormat, rotation: Quaternion, k: Int) {
  require 1 <= k < 4

  spec (position, offset) = (format.position(rotation, k), F64(format.zero_code()) + 0.5)
  claim if rotation.is_moderate() { has_code(position, offset) }
  claim if has_code(position, offset) {
    whole(position) == format.code(rotation, k) and whole(position) < 1 << format.component_bits
  }

  if rotation.is_moderate() { format.has_codes(rotation) }
  offset_is_exact(format.component_bits)
  truncates(position, format.zero_code())
}

// The prover doesn't know that a sum is exact, but can run a function on each precision.
fn has_exact_offset(bits: ComponentBits) -> Bool {
  zero = RotationFormat.with_bits(bits).zero_code()
  2.0 * (F64(zero) + 0.5) == F64(2 * zero + 1)
}

fn has_exact_offsets(most: ComponentBits) -> Bool {
  every bits in 4..most + 1 { has_exact_offset(bits) }
}

proof fn offset_is_exact(bits: ComponentBits) {
  claim has_exact_offset(bits)

  prove has_exact_offsets(20)
}

proof fn truncates(position: F64, zero: Int) {
  require 7 <= zero <= 524_287

  claim if 0.0 <= position < F64(2 * zero + 1) {
    position.to_int(0, 2 * zero) is some(code) and whole(position) == code
  }
}

proof fn shifts_into_place(format: RotationFormat, index: u64, a: u32, b: u32, c: u32) {
  require index < 4

  spec (bits, shift) = (format.component_bits, estimate_bits - format.component_bits)
  spec first = (a <<% shift) | (u32.wrap(index) *% u32(one_of(format) / 4))
  claim if a < 1 << bits {
    code_in(format, first) == a and index_in(format, first) == index
  }

  claim if b < 1 << bits { code_in(format, b <<% shift) == b }
  claim if c < 1 << bits { code_in(format, c <<% shift) == c }
}

proof fn bit_of_field(format: RotationFormat, a: u32, b: u32, c: u32, i: Int) {
  require 0 <= i < format.bits()

  spec field =
    format.joined(index_in(format, a), code_in(format, a), code_in(format, b), code_in(format, c))
  spec origin = origin_of(0, format, i)
  claim has_bit(field, i)
    == has_bit32(if origin.piece == 0 { a } else if origin.piece == 1 { b } else { c }, origin.bit)
}

proof fn RowEncoder.packs_fields(self, joints: [Quaternion], codes: [Halves; 3], words: Row) {
  require joints.size == @formats.size
  require every k in 0..lanes { @has_codes(k, joints, codes[0][k], codes[1][k], codes[2][k]) }
  require every i, origin in @packing.origins {
    row_bit(words, i) == has_bit32(codes[origin.piece][origin.lane], origin.bit)
  }

  claim @has_fields(words, joints)

  prove every joint in @first..@end {
    row_holds(
      words,
      bits_of(@formats[@first..joint]),
      @formats[joint].field(joints[joint]),
      @formats[joint].bits(),
    )
  } by {
    at = bits_of(@formats[@first..joint])
    lane = @packing.origins[at].lane
    packs_field(@packing.origins, at, lane, @formats[joint], joints[joint], codes, words)
  }
}

proof fn packs_field(
  origins: [Origin],
  at: Int,
  lane: Lane,
  format: RotationFormat,
  rotation: Quaternion,
  codes: [Halves; 3],
  words: Row,
) {
  require has_field(origins, at, lane, format),
    are_codes(format, rotation, codes[0][lane], codes[1][lane], codes[2][lane])
  require every i, origin in origins {
    row_bit(words, i) == has_bit32(codes[origin.piece][origin.lane], origin.bit)
  }

  claim row_holds(words, at, format.field(rotation), format.bits())

  format.field_fits(rotation)
  prove every i in 0..format.bits() {
    row_bit(words, at + i) == has_bit(format.field(rotation), i)
  } by {
    prove origins[at + i] == origin_of(lane, format, i)
    bit_of_field(format, codes[0][lane], codes[1][lane], codes[2][lane], i)
  }
}
