// Proves that the margin covers the error of a row's estimates in F32s.

part of row_encoder

// The most that narrowing or an F32 operation changes a number, relative to its size.
const u = 1.0 / F64(1 << 24)

spec fn Narrowed.squared(self) -> F32 { (@x * @x + @y * @y) + (@z * @z + @w * @w) }

spec fn Narrowed.is_unit(self) -> Bool { (@squared() - 1.0).abs() <= unit_tolerance }

spec fn narrowed(q: Quaternion) -> Narrowed {
  Narrowed { x: F32(q.x), y: F32(q.y), z: F32(q.z), w: F32(q.w) }
}

// Whether a lane is sure of these codes, with either of the scales that it may use.
spec fn RowEncoder.is_estimate(self, k: Lane, joint: Narrowed, a: u32, b: u32, c: u32) -> Bool {
  codes = LaneCodes { first: a, second: b, third: c, is_sure: true }
  (joint.is_unit() and @estimate_lane(k, joint, @scale[k], @sure_mask[k]) == codes)
    or @estimate_lane(k, joint, @scale[k] / joint.squared().sqrt(), @sure_mask[k]) == codes
}

proof fn RowEncoder.estimates_are_fields(
  self,
  joints: [Quaternion],
  components: Components,
  codes: Codes,
) {
  require floats_are_standard(), joints.size == @formats.size
  require every k in 0..lanes {
    components.is_narrowed(k, @joint(k, joints)) and components.is_in_reach(k)
  }

  require every k in 0..lanes {
    @is_estimate(k, components.lane(k), codes.first[k], codes.second[k], codes.third[k])
  }

  spec pieces = [codes.first, codes.second, codes.third]
  claim @has_fields(@packing.pack(pieces), joints)

  prove every k in 0..lanes {
    @has_codes(k, joints, codes.first[k], codes.second[k], codes.third[k])
  } by {
    @estimate_is_exact(k, @joint(k, joints), codes.first[k], codes.second[k], codes.third[k])
  }

  @packs_fields(joints, pieces, @packing.pack(pieces))
}

proof fn RowEncoder.estimate_is_exact(self, k: Lane, rotation: Quaternion, a: u32, b: u32, c: u32) {
  spec joint = narrowed(rotation)

  require floats_are_standard(), min_length_squared < joint.squared() < max_length_squared
  require @is_estimate(k, joint, a, b, c)

  claim are_codes(@format(k), rotation, a, b, c)

  format = @format(k)
  squared_is_near(rotation)
  tables_are_exact(format.component_bits)
  full = format.steps_in_one() * F64(one_of(format))
  if joint.is_unit() {
    unit_scale_is_near(full, joint.squared(), rotation.length_squared())
    @sure_lane_is_exact(k, rotation, @scale[k])
  }

  divided_scale_is_near(full, joint.squared(), rotation.length_squared())

  // Any length that's in reach can be divided out instead.
  @sure_lane_is_exact(k, rotation, @scale[k] / joint.squared().sqrt())
}

// `full` is a length of 1 in fixed point. A scale times the rotation's length is within about 9.6u
// of that.
spec fn is_scale(size: F32, length: F64, full: F64) -> Bool {
  1e-4 <= size <= 1e17 and (F64(size) * length - full).abs() <= 3.39
}

spec fn is_square(narrow: F32, exact: F64) -> Bool {
  9e-19 <= exact <= 2e18 and (F64(narrow) - exact).abs() <= 5.01 * u * exact
}

proof fn squared_is_near(q: Quaternion) {
  require min_length_squared < narrowed(q).squared() < max_length_squared

  claim is_square(narrowed(q).squared(), q.length_squared())

  prove q.x.abs() <= 1e10 and q.y.abs() <= 1e10 and q.z.abs() <= 1e10 and q.w.abs() <= 1e10

  square_is_near(q.x)
  square_is_near(q.y)
  square_is_near(q.z)
  square_is_near(q.w)
  n = narrowed(q)
  sum_is_near(
    (n.x * n.x, n.y * n.y, n.z * n.z, n.w * n.w),
    (q.x * q.x, q.y * q.y, q.z * q.z, q.w * q.w),
  )
}

spec fn is_term(narrow: F32, exact: F64) -> Bool {
  0.0 <= exact <= 2e20
    and 0.0 <= narrow <= 3e20
    and (F64(narrow) - exact).abs() <= 3.001 * u * exact + 1e-30
}

proof fn square_is_near(x: F64) {
  require x.abs() <= 1e10

  claim is_term(F32(x) * F32(x), x * x)
}

proof fn sum_is_near(n: (F32, F32, F32, F32), e: (F64, F64, F64, F64)) {
  require is_term(n.0, e.0), is_term(n.1, e.1), is_term(n.2, e.2), is_term(n.3, e.3)

  spec (narrow, exact) = ((n.0 + n.1) + (n.2 + n.3), (e.0 + e.1) + (e.2 + e.3))

  require min_length_squared < narrow < max_length_squared

  claim is_square(narrow, exact) by {
    cases F64(n.0) - e.0 >= 0.0,
      F64(n.1) - e.1 >= 0.0,
      F64(n.2) - e.2 >= 0.0,
      F64(n.3) - e.3 >= 0.0,
      F64(narrow) - exact >= 0.0
  }
}

proof fn unit_scale_is_near(full: F64, narrow: F32, exact: F64) {
  require 5e6 <= full <= 5_931_642.0,
    is_square(narrow, exact),
    (narrow - 1.0).abs() <= unit_tolerance

  claim is_scale(F32(full), exact.sqrt(), full)
}

proof fn divided_scale_is_near(full: F64, narrow: F32, exact: F64) {
  require 5e6 <= full <= 5_931_642.0, is_square(narrow, exact)

  claim is_scale(F32(full) / narrow.sqrt(), exact.sqrt(), full)

  prove 8e-19 <= narrow <= 3e18

  ratio = exact.sqrt() / F64(narrow.sqrt())
  prove 0.999_999_5 <= ratio * ratio <= 1.000_000_5
}

fn has_exact_tables(bits: ComponentBits) -> Bool {
  (format, one) = (RotationFormat.with_bits(bits), 1 << (estimate_bits - bits))
  bias = (1 << estimate_bits) + format.zero_code() * one + one / 2 + margin
  5e6 <= format.steps_in_one() * F64(one) <= 5_931_642.0
    and F64(F32(bias)) == F64(bias)
    and F64(bias)
      == F64(1 << estimate_bits) + (F64(format.zero_code()) + 0.5) * F64(one) + F64(margin)
}

fn are_all_tables_exact(most: ComponentBits) -> Bool {
  every bits in 4..most + 1 { has_exact_tables(bits) }
}

proof fn tables_are_exact(bits: ComponentBits) {
  claim has_exact_tables(bits)

  // The prover runs this call. Without it, the proof fails in a program that imports the package.
  prove are_all_tables_exact(20)
}

proof fn RowEncoder.sure_lane_is_exact(self, k: Lane, rotation: Quaternion, size: F32) {
  spec format = @format(k)

  require floats_are_standard(), 9e-19 <= rotation.length_squared() <= 2e18
  require is_scale(size, rotation.length(), format.steps_in_one() * F64(one_of(format)))

  spec lane = @estimate_lane(k, narrowed(rotation), size, @sure_mask[k])
  claim if lane.is_sure {
    are_codes(format, rotation, lane.first, lane.second, lane.third)
  }

  prove @suits(k, format)
  untied_largest_is_right(rotation, @odd_bit[k], @late_bit[k])
  sure_code_is_exact(format, rotation, 1, size)
  sure_code_is_exact(format, rotation, 2, size)
  sure_code_is_exact(format, rotation, 3, size)
  index_is_kept(format, estimated(format, rotation, 1, size), largest_index(rotation))
}

spec fn index_flags(index: Int, odd_bit: u32, late_bit: u32) -> u32 {
  (if index >= 2 { late_bit } else { 0 }) | (if index % 2 == 1 { odd_bit } else { 0 })
}

proof fn untied_largest_is_right(q: Quaternion, odd_bit: u32, late_bit: u32) {
  require floats_are_standard(), q.is_moderate()

  spec (found, largest) = (narrowed(q).largest_first(odd_bit, late_bit), largest_index(q))
  claim if found.5 {
    found.0 == index_flags(largest, odd_bit, late_bit)
      and (found.1 < 0.0) == (q.part(largest) < 0.0)
      and identical(found.2, F32(q.part(largest + 1)))
      and identical(found.3, F32(q.part(largest + 2)))
      and identical(found.4, F32(q.part(largest + 3)))
  }

  normalised(q)
  keeps_sign(q.x)
  keeps_sign(q.y)
  keeps_sign(q.z)
  keeps_sign(q.w)
  narrows_in_order(q.x, q.y)
  narrows_in_order(q.x, q.z)
  narrows_in_order(q.x, q.w)
  narrows_in_order(q.y, q.z)
  narrows_in_order(q.y, q.w)
  narrows_in_order(q.z, q.w)
}

proof fn keeps_sign(x: F64) {
  require x.abs() <= 2e20

  claim F32(x).abs() <= 3e20 and (F32(x) == 0.0 or (F32(x) < 0.0) == (x < 0.0))
}

proof fn narrows_in_order(a: F64, b: F64) {
  require floats_are_standard(), a.abs() <= 2e20, b.abs() <= 2e20

  claim if a.abs() <= b.abs() { F32(a).abs() <= F32(b).abs() } by { stays_smaller(a, b) }
  claim if b.abs() <= a.abs() { F32(b).abs() <= F32(a).abs() } by { stays_smaller(b, a) }
}

proof fn stays_smaller(a: F64, b: F64) {
  require floats_are_standard(), a.abs() <= b.abs() <= 2e20

  claim F32(a).abs() <= F32(b).abs()

  // This is the one use of the assumption about narrowing.
  prove narrows_like_its_negative(b)

  if b < 0.0 { stays_between(b, a, -b) } else { stays_between(-b, a, b) }
}

proof fn stays_between(low: F64, x: F64, high: F64) {
  require low <= x <= high

  claim F32(low) <= F32(x) <= F32(high)
}

// What a lane works out for component k, counting round from the largest.
spec fn estimated(format: RotationFormat, rotation: Quaternion, k: Int, size: F32) -> u32 {
  largest = largest_index(rotation)
  scale = if rotation.part(largest) < 0.0 { -size } else { size }
  fixed_point(F32(rotation.part(largest + k)) * scale + bias_of(format))
}

proof fn sure_code_is_exact(format: RotationFormat, rotation: Quaternion, k: Int, size: F32) {
  spec one = one_of(format)

  require floats_are_standard(), 9e-19 <= rotation.length_squared() <= 2e18, 1 <= k < 4
  require is_scale(size, rotation.length(), format.steps_in_one() * F64(one))

  spec fixed = estimated(format, rotation, k, size)
  claim fixed & u32(one - 2 * margin) == 0 or code_in(format, fixed) == format.code(rotation, k)

  part_is_ready(format, rotation, k)
  (part, sign) =
    (rotation.part(largest_index(rotation) + k), rotation.part(largest_index(rotation)))
  estimate_is_near(format, part, rotation.length(), size, sign < 0.0, format.position(rotation, k))
  estimate = F32(part) * (if sign < 0.0 { -size } else { size }) + bias_of(format)
  if format.component_bits < 20 {
    sure_bits_give_code(format, estimate, format.position(rotation, k))
  }
}

spec fn bias_of(format: RotationFormat) -> F32 {
  F32((1 << estimate_bits) + format.zero_code() * one_of(format) + one_of(format) / 2 + margin)
}

// Whether the position is where the plain arithmetic puts a smaller component.
spec fn is_position(
  format: RotationFormat,
  part: F64,
  length: F64,
  is_negated: Bool,
  position: F64,
) -> Bool {
  (size, offset) = (format.steps_in_one() / length, F64(format.zero_code()) + 0.5)
  part.abs() <= 2e20
    and 9e-10 <= length <= 2e9
    and (part / length).abs() <= 0.707_107
    and identical(position, part * (if is_negated { -size } else { size }) + offset)
    and 0.0 <= position <= 2.0 * offset
}

proof fn part_is_ready(format: RotationFormat, rotation: Quaternion, k: Int) {
  require 9e-19 <= rotation.length_squared() <= 2e18, 1 <= k < 4

  spec (largest, position) = (largest_index(rotation), format.position(rotation, k))
  claim is_position(
    format,
    rotation.part(largest + k),
    rotation.length(),
    rotation.part(largest) < 0.0,
    position,
  )
  claim 0.0 <= position <= 2e6 and position.to_int(0, 2 * format.zero_code()) is not none

  unit_parts(rotation)
  format.has_codes(rotation)
  prove 7.0 <= F64(format.zero_code()) <= 524_287.0
  prove 9.0 <= format.steps_in_one() <= 8e5 and 9e-10 <= rotation.length() <= 2e9
  copysign_negates(format.steps_in_one() / rotation.length(), rotation.part(largest))
}

proof fn estimate_is_near(
  format: RotationFormat,
  part: F64,
  length: F64,
  size: F32,
  is_negated: Bool,
  position: F64,
) {
  spec (steps, one) = (format.steps_in_one(), F64(one_of(format)))

  require is_position(format, part, length, is_negated, position),
    is_scale(size, length, steps * one)

  spec product = F32(part) * if is_negated { -size } else { size }
  claim (F64(product + bias_of(format)) - 8_388_612.0 - position * one).abs() <= 3.95

  tables_are_in_range(format)
  product_is_near(part, length, steps, one, size, is_negated)
  exact = part * if is_negated { -(steps / length) } else { steps / length }
  sum_is_within_margin(product, bias_of(format), exact, F64(format.zero_code()) + 0.5, one)
}

proof fn tables_are_in_range(format: RotationFormat) {
  spec (steps, one, offset) =
    (format.steps_in_one(), F64(one_of(format)), F64(format.zero_code()) + 0.5)
  claim 9.0 <= steps <= 8e5 and 8.0 <= one <= 524_288.0 and 5e6 <= steps * one <= 5_931_642.0
  claim 7.0 <= offset <= 524_288.0 and offset * one <= 4_194_304.0
  claim F64(bias_of(format)) == 8_388_608.0 + offset * one + 4.0

  tables_are_exact(format.component_bits)
  bias_is_inside(format.component_bits)
  prove 7.0 <= F64(format.zero_code()) <= 524_287.0
}

proof fn product_is_near(
  part: F64,
  length: F64,
  steps: F64,
  one: F64,
  size: F32,
  is_negated: Bool,
) {
  require part.abs() <= 2e20, 9e-10 <= length <= 2e9, (part / length).abs() <= 0.707_107
  require 9.0 <= steps <= 8e5,
    8.0 <= one <= 524_288.0,
    5e6 <= steps * one <= 5_931_642.0,
    is_scale(size, length, steps * one)

  spec product = F32(part) * if is_negated { -size } else { size }
  spec exact = part * if is_negated { -(steps / length) } else { steps / length }
  claim exact.abs() <= 6e5 and product.abs() <= 5e6 and (F64(product) - exact * one).abs() <= 2.92

  prove part.abs() <= 2e9
  unit = part / length
  scaled = F64(size) * length
  prove 4e6 <= scaled <= 5_931_646.0
  prove (unit * scaled).abs() <= 4_194_310.0
  prove (unit * scaled - unit * (steps * one)).abs() <= 2.4
  prove (F64(F32(part) * size) - unit * scaled).abs() <= 0.51 by { cases part >= 0.0 }
  prove (part * (steps / length) * one - unit * (steps * one)).abs() <= 0.001 by {
    cases part >= 0.0
  }

  cases is_negated, part >= 0.0
}

proof fn bias_is_inside(bits: ComponentBits) {
  spec (one, zero) = (1 << (estimate_bits - bits), (1 << (bits - 1)) - 1)
  claim (2 * zero + 2) * one == 1 << estimate_bits and 8 <= one
}

proof fn sum_is_within_margin(product: F32, bias: F32, exact: F64, offset: F64, one: F64) {
  require 8.0 <= one <= 524_288.0,
    7.0 <= offset <= 524_288.0,
    exact.abs() <= 6e5,
    product.abs() <= 5e6
  require (F64(product) - exact * one).abs() <= 2.92, offset * one <= 4_194_304.0
  require F64(bias) == 8_388_608.0 + offset * one + 4.0, 0.0 <= exact + offset <= 2.0 * offset

  claim (F64(product + bias) - 8_388_612.0 - (exact + offset) * one).abs() <= 3.95
}

proof fn sure_bits_give_code(format: RotationFormat, estimate: F32, position: F64) {
  spec one = one_of(format)

  require floats_are_standard(), format.component_bits < 20, 0.0 <= position <= 2e6
  require position.to_int(0, 2 * format.zero_code()) is not none
  require (F64(estimate) - 8_388_612.0 - position * F64(one)).abs() <= 3.95

  spec fixed = fixed_point(estimate)
  claim fixed & u32(one - 2 * margin) == 0
    or code_in(format, fixed) == position.to_int(0, 2 * format.zero_code())

  code = position.to_int(0, 2 * format.zero_code()) else 0
  prove 0 <= code * one and (code + 2) * one <= 1 << estimate_bits
  prove F64(code) <= position <= F64(code) + 1.0
  low_bits_are_between(estimate, position * F64(one), code * one, (code + 1) * one)
  sure_bits(format, fixed, code)
}

proof fn low_bits_are_between(estimate: F32, exact: F64, from: Int, to: Int) {
  require floats_are_standard(), 0 <= from <= to <= (1 << 23) - 16
  require F64(from) - 0.001 <= exact <= F64(to) + 0.001
  require (F64(estimate) - 8_388_612.0 - exact).abs() <= 3.95

  claim from <= fixed_point(estimate) & 0x7f_ffff < to + 2 * margin

  counts_up(estimate)
  is_between_integers(Int(fixed_point(estimate) & 0x7f_ffff), exact, from, to)
}

proof fn counts_up(estimate: F32) {
  require floats_are_standard(), 8_388_608.0 <= estimate < 16_777_216.0

  claim F64(estimate) == F64((1 << 23) + Int(fixed_point(estimate) & 0x7f_ffff))

  // This is the one use of the assumption about an F32's bits.
  prove counts_in_low_bits(estimate)
}

proof fn is_between_integers(low: Int, exact: F64, from: Int, to: Int) {
  require 0 <= low < 1 << 23,
    0 <= from <= to <= 1 << 23,
    F64(from) - 0.001 <= exact <= F64(to) + 0.001
  require (F64((1 << 23) + low) - 8_388_612.0 - exact).abs() <= 3.95

  claim from <= low < to + 2 * margin
}

proof fn sure_bits(format: RotationFormat, fixed: u32, code: Int) {
  spec one = one_of(format)

  require 0 <= code,
    code * one <= fixed & 0x7f_ffff,
    fixed & 0x7f_ffff < (code + 1) * one + 2 * margin

  claim fixed & u32(one - 2 * margin) == 0 or code_in(format, fixed) == code
}

proof fn index_is_kept(format: RotationFormat, fixed: u32, index: Int) {
  require 0 <= index < 4

  spec (odd_bit, late_bit) = (u32(one_of(format) / 4), u32(one_of(format) / 2))
  spec first = (fixed & ~(late_bit | odd_bit)) | index_flags(index, odd_bit, late_bit)
  claim code_in(format, first) == code_in(format, fixed) and index_in(format, first) == index
}
