// Stores a rotation by the smallest-three method.
//
// The quaternion is scaled to a length of 1, with the sign that makes its largest component
// positive. That one is left out, since the other three determine it. The field is, from its lowest
// bit:
//
//   2 bits    which component is largest, from 0 for x to 3 for w. In a tie it's the first
//   3 codes   the components after it, going round from w to x
//
// None of the three can be beyond ±1/√2, so the codes are spread over just that range. The code of
// all ones isn't used, which leaves one in the middle for 0, so a joint at rest comes back exactly.

part proofs/rotation, proofs/estimate

import ./bits { BitReader, BitWriter, ReadError, Width, WriteError, grow }
import ./quaternion { Quaternion }

internal const index_bits = 2
const root_two = 2.0.sqrt()

// With fewer bits, three rounded components could leave nothing for the fourth. With more, a
// rotation wouldn't fit in a word.
const min_bits = 4
const max_bits = 20

// An estimate is a code in fixed point, with this many bits of fraction.
const fraction_bits = 30

// An estimate is trusted only if it's 2^-11 of a step from any other code.
const margin = 1 << (fraction_bits - 11)
const sure_mask: u64 = (1 << fraction_bits) - 2 * margin

pub type ComponentBits = Int where min_bits <= it <= max_bits

pub data AngleTooSmall {}

pub AngleTooSmall is Shown {
  fn text(self) -> Text { "a rotation can't be stored that precisely" }
}

pub type RotationFormat { pub readonly component_bits: ComponentBits }

// Returns the format with the fewest bits that keeps rotations within max_error radians.
pub fn RotationFormat.new(max_error: F64) -> RotationFormat fails AngleTooSmall {
  claim if succeeds { result.max_error() <= max_error }

  for component_bits in min_bits..=max_bits {
    format = RotationFormat { component_bits }
    if format.max_error() <= max_error { return format }
  }

  fail AngleTooSmall {}
}

pub fn RotationFormat.with_bits(component_bits: ComponentBits) -> RotationFormat {
  RotationFormat { component_bits }
}

// How many bits a whole rotation takes.
pub fn RotationFormat.bits(self) -> Width { index_bits + 3 * @component_bits }

internal spec fn bits_of(joints: [RotationFormat]) -> Int { joints.sum(format => format.bits()) }

// The largest angle in radians between a rotation and what's read back.
pub fn RotationFormat.max_error(self) -> F64 {
  // As a vector, the three components are at most √3/2 long, and rounding moves them by at most √3
  // half steps. That moves the quaternion furthest over its sphere if it's straight outward from
  // the longest vector, and a rotation turns by twice that arc.
  longest = 3.0.sqrt() / 2.0
  moved = 3.0.sqrt() * @step() / 2.0
  arithmetic_error = 1e-12
  2.0 * ((longest + moved).asin() - longest.asin()) + arithmetic_error
}

// The most by which each of the three smaller components is moved.
fn RotationFormat.smaller_error(self) -> F64 { @step() / 2.0 + 1e-14 }

// The largest is moved most when all four are 1/2, and the other three are rounded up.
fn RotationFormat.largest_error(self) -> F64 {
  smaller = 0.5 + @smaller_error()
  0.5 - (1.0 - 3.0 * smaller * smaller).sqrt() + 2e-13
}

// Whether `back` is near the rotation, once that's scaled to a length of 1 and its largest
// component is positive. The three smaller components are within half a step.
pub spec fn RotationFormat.is_close(self, rotation: Quaternion, back: Quaternion) -> Bool {
  largest = largest_index(rotation)
  (back.part(largest) - unit_part(rotation, 0)).abs() <= @largest_error() and every k in 1..4 {
    (back.part(largest + k) - unit_part(rotation, k)).abs() <= @smaller_error()
  }
}

// Component k, counting round from the largest, of the same rotation with a length of 1.
spec fn unit_part(rotation: Quaternion, k: Int) -> F64 {
  size = rotation.part(largest_index(rotation) + k) / rotation.length()
  if rotation.part(largest_index(rotation)) < 0.0 { -size } else { size }
}

internal spec fn largest_index(rotation: Quaternion) -> Int {
  claim 0 <= result < 4

  find_largest([rotation.x, rotation.y, rotation.z, rotation.w])
}

// The field that the format gives a rotation. Each way of encoding is compared with this.
pub spec fn RotationFormat.field(self, rotation: Quaternion) -> u64 {
  opaque
  @joined(u64(largest_index(rotation)), @code(rotation, 1), @code(rotation, 2), @code(rotation, 3))
}

internal spec fn RotationFormat.joined(self, index: u64, a: u64, b: u64, c: u64) -> u64 {
  index
    | (a <<% index_bits)
    | (b <<% (index_bits + @component_bits))
    | (c <<% (index_bits + 2 * @component_bits))
}

internal spec fn RotationFormat.code(self, rotation: Quaternion, k: Int) -> u64 {
  u64(@position(rotation, k).to_int(0, 2 * @zero_code()) else 0)
}

// Where component k, counting round from the largest, falls among the codes.
internal spec fn RotationFormat.position(self, rotation: Quaternion, k: Int) -> F64 {
  largest = largest_index(rotation)
  scale = (@steps_in_one() / rotation.length()).copysign(rotation.part(largest))
  rotation.part(largest + k) * scale + (F64(@zero_code()) + 0.5)
}

// The quaternion needn't have a length of 1.
pub fn RotationFormat.write(self, edit writer: BitWriter, rotation: Quaternion) fails WriteError {
  claim never panics except [no_code]
  claim if rotation.is_moderate() { no_code never called }
  claim fails == not rotation.is_rotation()
  claim if fails {
    identical(writer, old writer)
  } else {
    writer.adds(old writer, @field(rotation), @bits())
  }

  claim if (old writer).has_room(@bits()) { grow never called }

  field = @estimate(rotation) else @checked_encode(rotation) else fail :not_a_rotation
  writer.append(field, @bits())
}

// The result has a length of 1, and may have the opposite sign to the quaternion that was written.
pub fn RotationFormat.read(self, edit reader: BitReader) -> Quaternion fails ReadError {
  claim never panics
  claim never allocates
  claim if @bits() > (old reader).bits_left() { fails }
  claim if fails { identical(reader, old reader) } else { reader.is_after(old reader, @bits()) }
  claim if @bits() <= (old reader).bits_left() {
    if @decode((old reader).next(@bits())) is some(back) {
      succeeds and identical(result, back)
    } else {
      fails
    }
  }

  var ahead = copy reader
  rotation = @decode(ahead.read(@bits())) else fail :impossible_value(reader.position)
  reader = ahead
  rotation
}

// Gives what `encode` would, with no square root or division, or none if it can't be sure to.
// That's when the length isn't 1, or a component is almost halfway between two steps.
inline fn RotationFormat.estimate(self, rotation: Quaternion) -> u64? {
  claim never allocates
  claim never panics
  claim if result is some(field) { field == @field(rotation) and field < 1 << @bits() }

  grid = grids[@component_bits]
  if not ((rotation.length_squared() - 1.0).abs() <= grid.unit_tolerance) { return none }
  (index, largest, first, second, third) = largest_first(rotation)
  scale = if largest < 0.0 { -grid.scale } else { grid.scale }
  proof { @estimates_are_near(rotation) }
  a = try sure_code(first * scale + grid.bias)
  b = try sure_code(second * scale + grid.bias)
  c = try sure_code(third * scale + grid.bias)
  proof @joins_from_the_top(index, a, b, c)
  codes = (((c << @component_bits) | b) << @component_bits) | a
  (codes << index_bits) | index
}

// A joint keeps its largest component for many frames, so branches are quicker here than indexes.
internal inline fn largest_first(rotation: Quaternion) -> (u64, F64, F64, F64, F64) {
  spec index = largest_index(rotation)
  claim result.0 == index and identical(result.1, rotation.part(index))
  claim identical(result.2, rotation.part(index + 1))
    and identical(result.3, rotation.part(index + 2))
  claim identical(result.4, rotation.part(index + 3))

  Quaternion { x, y, z, w } = rotation
  (is_y, is_w) = (y.abs() > x.abs(), w.abs() > z.abs())
  if (if is_w { w.abs() } else { z.abs() }) > (if is_y { y.abs() } else { x.abs() }) {
    if is_w { (3, w, x, y, z) } else { (2, z, w, x, y) }
  } else {
    if is_y { (1, y, z, w, x) } else { (0, x, y, z, w) }
  }
}

// The bias has the margin added, so an estimate that's within it of either end of its code has a
// fraction under twice the margin.
inline fn sure_code(estimate: F64) -> u64? {
  fixed = u64.wrap(try estimate.to_int())
  if fixed & sure_mask == 0 { return none }
  fixed >> fraction_bits
}

// Returns none if the quaternion isn't a rotation.
fn RotationFormat.checked_encode(self, rotation: Quaternion) -> u64? {
  claim never allocates

  if rotation.is_rotation() { @encode(rotation) } else { none }
}

// The quaternion has to be a rotation.
internal inline fn RotationFormat.encode(self, rotation: Quaternion) -> u64 {
  claim never panics except [no_code]
  claim if rotation.is_moderate() { no_code never called }
  claim result == @field(rotation) and result < 1 << @bits()

  proof if rotation.is_moderate() { @has_codes(rotation) }
  components = [rotation.x, rotation.y, rotation.z, rotation.w]
  largest = find_largest(components)
  scale = (@steps_in_one() / rotation.length()).copysign(components[largest])
  var field = u64(largest)
  for i in 0..3 {
    invariant field < 1 << (index_bits + i * @component_bits)
    invariant field == @joined(
      u64(largest),
      if i > 0 { @code(rotation, 1) } else { 0 },
      if i > 1 { @code(rotation, 2) } else { 0 },
      if i > 2 { @code(rotation, 3) } else { 0 },
    )

    steps = components[(largest + 1 + i) % 4] * scale
    prove identical(steps + (F64(@zero_code()) + 0.5), @position(rotation, i + 1))
    code = (steps + (F64(@zero_code()) + 0.5)).to_int(0, 2 * @zero_code()) else no_code()
    field |= u64(code) << (index_bits + i * @component_bits)
  }

  field
}

// It has a name so that claims can say when it's never reached.
internal fn no_code() -> never { panic("a smaller component is within 1/√2") }

// Returns none if a code is the unused one, or the three are too large for a quaternion of
// length 1.
internal inline fn RotationFormat.decode(self, field: u64) -> Quaternion? {
  grid = grids[@component_bits]
  (codes, bits) = (field >> index_bits, @component_bits)
  a = Int(codes & grid.code_mask) - grid.zero_code
  b = Int((codes >> bits) & grid.code_mask) - grid.zero_code
  c = Int((codes >> bits >> bits) & grid.code_mask) - grid.zero_code

  // Squares are counted in steps, where they're exact.
  missing = grid.whole - F64(a * a + b * b + c * c)
  if max(max(a, b), c) > grid.zero_code or missing < 0.0 { return none }
  largest = (missing / grid.whole).sqrt()
  (first, second, third) = (F64(a) * grid.step, F64(b) * grid.step, F64(c) * grid.step)
  match field & 3 {
    0 => Quaternion { x: largest, y: first, z: second, w: third }
    1 => Quaternion { x: third, y: largest, z: first, w: second }
    2 => Quaternion { x: second, y: third, z: largest, w: first }
    else => Quaternion { x: first, y: second, z: third, w: largest }
  }
}

// The code for 0, which is also the number of steps from there to either limit.
internal fn RotationFormat.zero_code(self) -> Int { (1 << (@component_bits - 1)) - 1 }

// The square of a length of 1, counted in steps.
internal fn RotationFormat.whole(self) -> Int { 2 * @zero_code() * @zero_code() }

internal fn RotationFormat.steps_in_one(self) -> F64 { F64(@zero_code()) * root_two }

internal fn RotationFormat.step(self) -> F64 { 1.0 / @steps_in_one() }

// This has no branches, since a skeleton's loop calls it for one joint after another.
inline fn find_largest(components: [F64; 4]) -> Int {
  first = Int(components[1].abs() > components[0].abs())
  second = 2 + Int(components[3].abs() > components[2].abs())
  first + (second - first) * Int(components[second].abs() > components[first].abs())
}

type ZeroCode = Int where 0 <= it < 1 << (max_bits - 1)
type CodeMask = u64 where it < 1 << max_bits

// The numbers that a precision needs for each rotation, worked out as the package is built.
type Grid {
  scale: F64,
  bias: F64,
  unit_tolerance: F64,
  step: F64,
  whole: F64,
  zero_code: ZeroCode,
  code_mask: CodeMask,
}

// It's indexed by component_bits, so those before min_bits are never used.
const grids = all_grids()

fn all_grids() -> [Grid; max_bits + 1] {
  var all = [RotationFormat.with_bits(min_bits).grid(); max_bits + 1]
  for bits in min_bits..=max_bits { all[bits] = RotationFormat.with_bits(bits).grid() }
  all
}

fn RotationFormat.grid(self) -> Grid {
  Grid {
    scale: @steps_in_one() * F64(1 << fraction_bits),
    bias: (F64(@zero_code()) + 0.5) * F64(1 << fraction_bits) + F64(margin),

    // Taking such a length as 1 moves a component by at most half the margin.
    unit_tolerance: 1.0 / F64(1 << (@component_bits + 10)),
    step: @step(),
    whole: F64(@whole()),
    zero_code: @zero_code(),
    code_mask: (u64(1) << @component_bits) - 1,
  }
}
