// Follows the rounding in a rotation's arithmetic. Each lemma is kept to a few operations, since
// the prover takes the worst case of every rounding at once.

part of rotation

// A moderate rotation's three smaller components all have codes.
internal proof fn RotationFormat.has_codes(self, rotation: Quaternion) {
  require rotation.is_moderate()

  claim every k in 1..4 {
    0.0 <= @position(rotation, k) <= 2.0 * F64(@zero_code()) + 0.8
  }

  claim every k in 1..4 {
    @position(rotation, k).to_int(0, 2 * @zero_code()) is not none
  }

  @code_is_close(rotation, 1)
  @code_is_close(rotation, 2)
  @code_is_close(rotation, 3)
}

// The value that's read back for a smaller component.
spec fn RotationFormat.rounded(self, rotation: Quaternion, k: Int) -> F64 {
  F64(Int(@code(rotation, k)) - @zero_code()) * @step()
}

proof fn RotationFormat.code_is_close(self, rotation: Quaternion, k: Int) {
  require rotation.is_moderate(), 1 <= k < 4

  claim 0.0 <= @position(rotation, k) <= 2.0 * F64(@zero_code()) + 0.8
  claim @position(rotation, k).to_int(0, 2 * @zero_code()) is not none
  claim (@rounded(rotation, k) - unit_part(rotation, k)).abs() <= @smaller_error()

  unit_parts(rotation)
  (part, sign) =
    (rotation.part(largest_index(rotation) + k), rotation.part(largest_index(rotation)))
  zero = @zero_code()
  scaled(part, rotation.length(), F64(zero), sign)
  steps = part * (@steps_in_one() / rotation.length()).copysign(sign)
  stepped(steps, zero, unit_part(rotation, k))
}

spec fn squares(a: F64, b: F64, c: F64, d: F64) -> F64 { (a * a + b * b) + (c * c + d * d) }

// Whether the four have a length of 1 and the first is largest, as nearly as rounding allows.
spec fn is_unit(w: F64, a: F64, b: F64, c: F64) -> Bool {
  0.0 <= w <= 1.001
    and a.abs() <= w + 1e-15
    and b.abs() <= w + 1e-15
    and c.abs() <= w + 1e-15
    and (squares(w, a, b, c) - 1.0).abs() <= 4e-15
}

// A little over 1/√2.
const max_smaller = 0.707_106_781_186_6

internal proof fn unit_parts(rotation: Quaternion) {
  require rotation.is_moderate()

  spec (largest, length) = (largest_index(rotation), rotation.length())
  claim 9e-21 <= length <= 2e20 and every i in 0..8 { rotation.part(i).abs() <= 2e20 }
  claim 1e-21 <= rotation.part(largest).abs()
  claim is_unit(
    unit_part(rotation, 0),
    unit_part(rotation, 1),
    unit_part(rotation, 2),
    unit_part(rotation, 3),
  )
  claim every k in 1..4 { (rotation.part(largest + k) / length).abs() <= max_smaller }

  normalised(rotation)
  (p, q, r, s) = (
    rotation.part(largest),
    rotation.part(largest + 1),
    rotation.part(largest + 2),
    rotation.part(largest + 3),
  )
  in_any_order(rotation.x / length, rotation.y / length, rotation.z / length, rotation.w / length)
  prove (squares(p / length, q / length, r / length, s / length) - 1.0).abs() <= 3e-15

  ordered(p, q, r, s, length)
}

internal proof fn normalised(q: Quaternion) {
  require q.is_moderate()

  claim q.x.abs() <= 2e20 and q.y.abs() <= 2e20 and q.z.abs() <= 2e20 and q.w.abs() <= 2e20

  spec length = q.length()
  spec (x, y, z, w) = (q.x / length, q.y / length, q.z / length, q.w / length)
  claim 9e-21 <= length <= 2e20
  claim x.abs() <= 1.001 and y.abs() <= 1.001 and z.abs() <= 1.001 and w.abs() <= 1.001
  claim (squares(x, y, z, w) - 1.0).abs() <= 2e-15
}

proof fn in_any_order(x: F64, y: F64, z: F64, w: F64) {
  require x.abs() <= 1.001, y.abs() <= 1.001, z.abs() <= 1.001, w.abs() <= 1.001
  require (squares(x, y, z, w) - 1.0).abs() <= 2e-15

  claim (squares(y, z, w, x) - 1.0).abs() <= 3e-15
  claim (squares(z, w, x, y) - 1.0).abs() <= 3e-15
  claim (squares(w, x, y, z) - 1.0).abs() <= 3e-15
}

proof fn ordered(p: F64, q: F64, r: F64, s: F64, length: F64) {
  spec (w, a, b, c) = (p / length, q / length, r / length, s / length)

  require 9e-21 <= length <= 2e20, p.abs() <= 2e20, w.abs() <= 1.001
  require q.abs() <= p.abs(), r.abs() <= p.abs(), s.abs() <= p.abs()
  require (squares(w, a, b, c) - 1.0).abs() <= 3e-15

  claim 1e-21 <= p.abs()
  claim if p < 0.0 { is_unit(-w, -a, -b, -c) } else { is_unit(w, a, b, c) }
  claim a.abs() <= max_smaller and b.abs() <= max_smaller and c.abs() <= max_smaller

  still_smaller(q, p, length)
  still_smaller(r, p, length)
  still_smaller(s, p, length)
  smaller_parts(w, a, b, c)
  prove 1e-21 <= p.abs() by { cases p < 0.0 }
  prove (w < 0.0) == (p < 0.0) by { cases p < 0.0 }
}

proof fn smaller_parts(w: F64, a: F64, b: F64, c: F64) {
  require w.abs() <= 1.001, (squares(w, a, b, c) - 1.0).abs() <= 3e-15
  require a.abs() <= w.abs() + 1e-15, b.abs() <= w.abs() + 1e-15, c.abs() <= w.abs() + 1e-15

  claim w.abs() >= 0.5 - 4e-15 and (squares(-w, -a, -b, -c) - 1.0).abs() <= 4e-15
  claim a.abs() <= max_smaller and b.abs() <= max_smaller and c.abs() <= max_smaller

  smaller_square(a, w)
  smaller_square(b, w)
  smaller_square(c, w)
  prove w * w >= 0.25 - 3.8e-15
  prove a * a <= 0.5 + 1e-14 and b * b <= 0.5 + 1e-14 and c * c <= 0.5 + 1e-14
}

proof fn smaller_square(a: F64, w: F64) {
  require w.abs() <= 1.001, a.abs() <= w.abs() + 1e-15

  claim a * a <= w * w + 3e-15
}

proof fn still_smaller(a: F64, b: F64, length: F64) {
  require 9e-21 <= length <= 2e20, a.abs() <= b.abs() <= 2e20, (b / length).abs() <= 1.001

  claim (a / length).abs() <= (b / length).abs() + 1e-15
}

internal proof fn copysign_negates(size: F64, sign: F64) {
  require 1e-20 <= size <= 1e27, 1e-21 <= sign.abs() <= 2e20

  claim identical(size.copysign(sign), if sign < 0.0 { -size } else { size })

  prove size.copysign(sign) == if sign < 0.0 { -size } else { size } by { cases sign < 0.0 }
}

proof fn scaled(part: F64, length: F64, zero: F64, sign: F64) {
  require part.abs() <= 2e20, 9e-21 <= length <= 2e20, 7.0 <= zero <= 524_287.0
  require (part / length).abs() <= max_smaller, 1e-21 <= sign.abs() <= 2e20

  spec size = zero * root_two / length
  spec steps = part * size.copysign(sign)
  spec unit = if sign < 0.0 { -(part / length) } else { part / length }
  claim steps.abs() <= zero + 0.25 and (steps * (1.0 / (zero * root_two)) - unit).abs() <= 2e-15

  copysign_negates(size, sign)
  scaled_either_way(part, length, zero, sign < 0.0)
}

proof fn scaled_either_way(part: F64, length: F64, zero: F64, is_negated: Bool) {
  require part.abs() <= 2e20, 9e-21 <= length <= 2e20, 7.0 <= zero <= 524_287.0
  require (part / length).abs() <= max_smaller

  spec size = zero * root_two / length
  spec steps = part * if is_negated { -size } else { size }
  spec unit = if is_negated { -(part / length) } else { part / length }
  claim steps.abs() <= zero + 0.25
  claim (steps * (1.0 / (zero * root_two)) - unit).abs() <= 2e-15

  prove 1e-20 <= size <= 1e27
  cases is_negated, part >= 0.0
}

proof fn stepped(steps: F64, zero: Int, unit: F64) {
  spec step = 1.0 / (F64(zero) * root_two)

  require 7 <= zero <= 524_287, steps.abs() <= F64(zero) + 0.25
  require unit.abs() <= 1.001, (steps * step - unit).abs() <= 2e-15

  spec position = steps + (F64(zero) + 0.5)
  claim 0.0 <= position <= 2.0 * F64(zero) + 0.8
  claim position.to_int(0, 2 * zero) is some(code)
    and (F64(code - zero) * step - unit).abs() <= step / 2.0 + 1e-14

  prove 0.0 <= position <= 2.0 * F64(zero) + 0.8
  prove position.to_int(0, 2 * zero) is not none
  code = position.to_int(0, 2 * zero) else 0
  prove F64(code) <= position <= F64(code) + 1.0
  prove (F64(code - zero) * step - steps * step).abs() <= step / 2.0 + 5e-15
}

// Rule 3, for the arithmetic. proved.stet takes it through a stream.
pub proof fn RotationFormat.keeps_its_error(self, rotation: Quaternion) {
  require rotation.is_moderate()

  claim @decode(@field(rotation)) is some(back) and @is_close(rotation, back)

  unit_parts(rotation)
  @code_is_close(rotation, 1)
  @code_is_close(rotation, 2)
  @code_is_close(rotation, 3)
  @errors_are_in_step()
  (a, b, c) = (@code(rotation, 1), @code(rotation, 2), @code(rotation, 3))
  index = largest_index(rotation)
  zero = @zero_code()
  (w, x, y, z) =
    (unit_part(rotation, 0), unit_part(rotation, 1), unit_part(rotation, 2), unit_part(rotation, 3))
  (p, q, r) = (@rounded(rotation, 1), @rounded(rotation, 2), @rounded(rotation, 3))
  left_over(Int(a) - zero, Int(b) - zero, Int(c) - zero, zero)
  square = @missing(a, b, c) / F64(@whole())
  largest_is_close(w, x, y, z, p, q, r, square, @smaller_error(), @largest_error())
  @decodes_as(index, a, b, c)
}

spec fn RotationFormat.missing(self, a: u64, b: u64, c: u64) -> F64 {
  require a <= 2 * @zero_code(), b <= 2 * @zero_code(), c <= 2 * @zero_code()

  (x, y, z) = (Int(a) - @zero_code(), Int(b) - @zero_code(), Int(c) - @zero_code())
  F64(@whole()) - F64(x * x + y * y + z * z)
}

proof fn RotationFormat.decodes_as(self, index: Int, a: u64, b: u64, c: u64) {
  spec zero = @zero_code()

  require 0 <= index < 4, a <= 2 * zero, b <= 2 * zero, c <= 2 * zero, @missing(a, b, c) >= 0.0

  claim @decode(@joined(u64(index), a, b, c)) is some(back)
    and identical(back.part(index), (@missing(a, b, c) / F64(@whole())).sqrt())
    and identical(back.part(index + 1), F64(Int(a) - zero) * @step())
    and identical(back.part(index + 2), F64(Int(b) - zero) * @step())
    and identical(back.part(index + 3), F64(Int(c) - zero) * @step())

  @comes_apart(u64(index), a, b, c)
  @grid_is_right()
}

// The build works this out, since the prover can't read a table's floats.
const grids_are_right: Bool = has_every_grid(grids)

fn has_every_grid(table: [Grid; max_bits + 1]) -> Bool {
  every bits in min_bits..max_bits + 1 {
    table[bits] == RotationFormat { component_bits: bits }.grid()
  }
}

// This is a lemma of its own, since a program that imports the package can't prove it as a step
// among other facts.
proof fn every_grid_is_right() {
  claim has_every_grid(grids)

  // The build has worked this out.
  prove grids_are_right
}

internal proof fn RotationFormat.grid_is_right(self) {
  spec grid = grids[@component_bits]
  claim grid.zero_code == @zero_code() and grid.code_mask == (1 << @component_bits) - 1
  claim identical(grid.step, @step()) and identical(grid.whole, F64(@whole()))
  claim grid == @grid()

  every_grid_is_right()
  prove grid == RotationFormat { component_bits: @component_bits }.grid()
  prove 1e-6 <= @step() <= 1.0 and 9.0 <= @steps_in_one() and 98.0 <= F64(@whole())
}

proof fn RotationFormat.comes_apart(self, index: u64, a: u64, b: u64, c: u64) {
  spec (bits, mask) = (@component_bits, (u64(1) << @component_bits) - 1)

  require index < 4, a <= mask, b <= mask, c <= mask

  spec field = @joined(index, a, b, c)
  claim field & 3 == index and (field >> index_bits) & mask == a
  claim (field >> index_bits >> bits) & mask == b
    and (field >> index_bits >> bits >> bits) & mask == c
}

spec fn are_in_step(smaller: F64, largest: F64) -> Bool {
  6e-7 <= smaller <= 0.051
    and 1e-6 <= largest <= 0.25
    and 3.0 * smaller + 3.0 * smaller * smaller + 8e-14 <= largest - largest * largest
}

proof fn RotationFormat.errors_are_in_step(self) {
  claim are_in_step(@smaller_error(), @largest_error())
}

// Counting squares in steps gives what 1 leaves over from the squares of the three that are read.
proof fn left_over(a: Int, b: Int, c: Int, zero: Int) {
  require 7 <= zero <= 524_287, -zero <= a <= zero, -zero <= b <= zero, -zero <= c <= zero

  spec (step, whole) = (1.0 / (F64(zero) * root_two), F64(2 * zero * zero))
  spec (p, q, r) = (F64(a) * step, F64(b) * step, F64(c) * step)
  spec missing = whole - F64(a * a + b * b + c * c)
  claim ((missing / whole).abs() <= 1.001) and (missing >= 0.0 or missing / whole <= 0.0)
  claim (missing / whole + (p * p + q * q + r * r) - 1.0).abs() <= 1.2e-14

  square_in_steps(a, zero)
  square_in_steps(b, zero)
  square_in_steps(c, zero)
  shares_add_up(a * a, b * b, c * c, 2 * zero * zero)
}

proof fn square_in_steps(a: Int, zero: Int) {
  require 7 <= zero <= 524_287, -zero <= a <= zero

  spec part = F64(a) * (1.0 / (F64(zero) * root_two))
  claim 0 <= a * a <= zero * zero and 49 <= zero * zero <= 1 << 38
  claim part.abs() <= 0.71 and (F64(a * a) / F64(2 * zero * zero) - part * part).abs() <= 2e-15
}

proof fn shares_add_up(a: Int, b: Int, c: Int, whole: Int) {
  require 98 <= whole <= 1 << 39, 0 <= 2 * a <= whole, 0 <= 2 * b <= whole, 0 <= 2 * c <= whole

  spec missing = F64(whole) - F64(a + b + c)
  claim (missing / F64(whole)).abs() <= 1.001 and (missing >= 0.0 or missing / F64(whole) <= 0.0)
  claim (
    missing / F64(whole) + F64(a) / F64(whole) + F64(b) / F64(whole) + F64(c) / F64(whole) - 1.0
  ).abs() <= 4e-15
}

// The three smaller components add up to at most 3/2, which limits how far rounding them moves the
// square of the largest. That one is at least 1/2, which limits how far it moves itself.
proof fn largest_is_close(
  w: F64,
  a: F64,
  b: F64,
  c: F64,
  p: F64,
  q: F64,
  r: F64,
  square: F64,
  smaller: F64,
  largest: F64,
) {
  require is_unit(w, a, b, c), are_in_step(smaller, largest)
  require (p - a).abs() <= smaller, (q - b).abs() <= smaller, (r - c).abs() <= smaller
  require square.abs() <= 1.001, (square + (p * p + q * q + r * r) - 1.0).abs() <= 1.2e-14

  claim square > 0.0 and (square.sqrt() - w).abs() <= largest

  three_add_up(w, a, b, c)
  square_moves(a, p, smaller)
  square_moves(b, q, smaller)
  square_moves(c, r, smaller)
  prove smaller * a.abs() + smaller * b.abs() + smaller * c.abs() <= 1.5 * smaller + 3e-15
  prove (square - w * w).abs() <= 3.0 * smaller + 3.0 * smaller * smaller + 4e-14
  prove square >= 0.05
  root_moves(w, square, largest)
}

proof fn three_add_up(w: F64, a: F64, b: F64, c: F64) {
  require is_unit(w, a, b, c)

  claim w * w >= 0.25 - 4.5e-15 and w >= 0.5 - 5e-15 and a.abs() + b.abs() + c.abs() <= 1.5 + 2e-14

  smaller_square(a, w)
  smaller_square(b, w)
  smaller_square(c, w)
  below_tangent(a)
  below_tangent(b)
  below_tangent(c)
  prove w * w >= 0.25 - 4.5e-15
}

proof fn below_tangent(a: F64) {
  require a.abs() <= 1.002

  claim a.abs() <= a * a + 0.25 + 1e-15

  prove (a.abs() - 0.5) * (a.abs() - 0.5) >= 0.0
}

proof fn square_moves(a: F64, p: F64, error: F64) {
  require 6e-7 <= error <= 0.051, a.abs() <= 1.002, (p - a).abs() <= error

  claim p.abs() <= 1.06 and (p * p - a * a).abs() <= 2.0 * (error * a.abs()) + error * error + 3e-15

  prove 0.0 <= (p - a) * (p - a) <= error * error + 1e-17
}

proof fn root_moves(w: F64, square: F64, error: F64) {
  require 0.5 - 5e-15 <= w <= 1.001, 0.05 <= square <= 1.001, 1e-6 <= error <= 0.25
  require (square - w * w).abs() <= error - error * error - 3e-14

  claim (square.sqrt() - w).abs() <= error
}

// Two quaternions of length 1 that are this far apart differ by a rotation of this angle. That
// formula is geometry, and isn't proved. The build works out the rest.
fn RotationFormat.worst_angle(self) -> F64 {
  (smaller, largest) = (@smaller_error(), @largest_error())
  4.0 * ((3.0 * smaller * smaller + largest * largest).sqrt() / 2.0).asin()
}

fn states_every_error() -> Bool {
  every bits in min_bits..max_bits + 1 {
    format = RotationFormat { component_bits: bits }
    format.worst_angle() <= format.max_error() <= format.worst_angle() + 1e-12
  }
}

const errors_are_stated: Bool = states_every_error()

// A quaternion that `is_close` is within max_error() of the rotation, which says no more than that.
claim errors_are_stated

// The other claims measure an error by the format's own step, so they'd allow a coarser one. This
// is README's table, of component bits, bits in all and degrees.
const promised: List<(ComponentBits, Width, F64)> = [
  (4, 14, 25.0),
  (8, 26, 1.2),
  (9, 29, 0.56),
  (10, 32, 0.28),
  (12, 38, 0.069),
  (16, 50, 0.004_3),
  (20, 62, 0.000_27),
]

const promises_are_kept: Bool = promised.all(((component_bits, bits, degrees)) => {
  format = RotationFormat.with_bits(component_bits)
  format.bits() == bits and format.max_error().to_degrees() <= degrees
})

claim promises_are_kept
