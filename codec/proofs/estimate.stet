// Proves that the margin covers an estimate's error, for a rotation that's written by itself.

part of rotation

const fixed_one = F64(1 << fraction_bits)

proof fn RotationFormat.estimates_are_near(self, rotation: Quaternion) {
  spec grid = grids[@component_bits]

  require (rotation.length_squared() - 1.0).abs() <= grid.unit_tolerance

  spec largest = largest_index(rotation)
  spec scale = if rotation.part(largest) < 0.0 { -grid.scale } else { grid.scale }
  claim rotation.is_moderate()
  claim every k in 1..4 {
    @code(rotation, k) < 1 << @component_bits
      and (sure_code(rotation.part(largest + k) * scale + grid.bias) else @code(rotation, k))
        == @code(rotation, k)
  }

  @estimate_is_near(rotation, 1)
  @estimate_is_near(rotation, 2)
  @estimate_is_near(rotation, 3)
}

proof fn RotationFormat.grid_is_for_estimates(self) {
  spec (grid, zero) = (grids[@component_bits], F64(@zero_code()))
  claim 7.0 <= zero <= 524_287.0
  claim identical(grid.scale, zero * root_two * fixed_one)
  claim identical(grid.bias, (zero + 0.5) * fixed_one + F64(margin))
  claim 0.0 <= grid.unit_tolerance <= 1e-4 and grid.unit_tolerance * zero <= 1.0 / 2048.0

  @grid_is_right()
  prove 7.0 <= zero <= 524_287.0
  prove 0.0 <= grid.unit_tolerance <= 1e-4 and grid.unit_tolerance * zero <= 1.0 / 2048.0 by {
    cases @component_bits
  }
}

proof fn RotationFormat.estimate_is_near(self, rotation: Quaternion, k: Int) {
  spec grid = grids[@component_bits]

  require rotation.is_moderate(),
    (rotation.length_squared() - 1.0).abs() <= grid.unit_tolerance,
    1 <= k < 4

  spec (part, sign) =
    (rotation.part(largest_index(rotation) + k), rotation.part(largest_index(rotation)))
  spec estimate = part * (if sign < 0.0 { -grid.scale } else { grid.scale }) + grid.bias
  claim (sure_code(estimate) else @code(rotation, k)) == @code(rotation, k)

  @grid_is_for_estimates()
  unit_parts(rotation)
  @has_codes(rotation)
  zero = F64(@zero_code())
  copysign_negates(zero * root_two / rotation.length(), sign)
  length_is_near(rotation.length_squared(), grid.unit_tolerance)
  within_margin(part, rotation.length(), zero, grid.unit_tolerance, sign < 0.0)
  sure_code_is_exact(estimate, @position(rotation, k))
}

proof fn length_is_near(squared: F64, tolerance: F64) {
  require 0.0 <= tolerance <= 1e-4, (squared - 1.0).abs() <= tolerance

  claim (squared.sqrt() - 1.0).abs() <= 0.6 * tolerance + 1e-15
}

proof fn within_margin(part: F64, length: F64, zero: F64, tolerance: F64, is_negated: Bool) {
  require 7.0 <= zero <= 524_287.0, 0.0 <= tolerance <= 1e-4, tolerance * zero <= 1.0 / 2048.0
  require (length - 1.0).abs() <= 0.6 * tolerance + 1e-15,
    part.abs() <= 2e20,
    (part / length).abs() <= max_smaller

  spec (size, scale) = (zero * root_two / length, zero * root_two * fixed_one)
  spec position = part * (if is_negated { -size } else { size }) + (zero + 0.5)
  spec estimate =
    part * (if is_negated { -scale } else { scale }) + ((zero + 0.5) * fixed_one + F64(margin))
  claim (estimate - F64(margin) - position * fixed_one).abs() <= 0.75 * F64(margin)

  prove 0.999 <= length <= 1.001
  prove part.abs() <= 0.708
  prove (zero * (length - 1.0)).abs() <= 3e-4
  cases is_negated
}

proof fn sure_code_is_exact(estimate: F64, position: F64) {
  require 0.0 <= position <= 1.1e6,
    (estimate - F64(margin) - position * fixed_one).abs() <= 0.75 * F64(margin)

  claim if sure_code(estimate) is some(code) { position.to_int() is some(exact) and code == exact }

  fixed = estimate.to_int() else 0
  exact = position.to_int() else 0
  prove exact * (1 << fraction_bits) <= fixed
  prove fixed < (exact + 1) * (1 << fraction_bits) + 2 * margin
}

proof fn RotationFormat.joins_from_the_top(self, index: u64, a: u64, b: u64, c: u64) {
  spec bits = @component_bits

  require index < 4, a < 1 << bits, b < 1 << bits, c < 1 << bits

  claim @joined(index, a, b, c) < 1 << @bits()
  claim @joined(index, a, b, c) == (((((c <<% bits) | b) <<% bits) | a) <<% index_bits) | index
}

internal proof fn RotationFormat.field_fits(self, rotation: Quaternion) {
  claim @field(rotation) < 1 << @bits()
}
