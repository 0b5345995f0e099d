// Stores a rotation by the smallest-three method.
//
// The quaternion is scaled to a length of 1, with the sign that makes its largest component
// positive. That one is left out, since the other three determine it. The field is, from its lowest
// bit:
//
//   2 bits    which component is largest, from 0 for x to 3 for w. In a tie it's the first
//   3 codes   the components after it, going round from w to x
//
// None of the three can be beyond ±1/√2, so the codes are spread over just that range. The code of
// all ones isn't used, which leaves one in the middle for 0, so a joint at rest comes back exactly.

import ./bits { BitReader, BitWriter, ReadError, Width, WriteError }
import ./quaternion { Quaternion }

internal const index_bits = 2
const root_two = 2.0.sqrt()

// With fewer bits, three rounded components could leave nothing for the fourth. With more, a
// rotation wouldn't fit in a word.
const min_bits = 4
const max_bits = 20

pub type ComponentBits = Int where min_bits <= it <= max_bits

pub data AngleTooSmall {}

pub AngleTooSmall is Shown {
  fn text(self) -> Text { "a rotation can't be stored that precisely" }
}

pub type RotationFormat { pub readonly component_bits: ComponentBits }

// Returns the format with the fewest bits that keeps rotations within max_error radians.
pub fn RotationFormat.new(max_error: F64) -> RotationFormat fails AngleTooSmall {
  for component_bits in min_bits..=max_bits {
    format = RotationFormat { component_bits }
    if format.max_error() <= max_error { return format }
  }

  fail AngleTooSmall {}
}

pub fn RotationFormat.with_bits(component_bits: ComponentBits) -> RotationFormat {
  RotationFormat { component_bits }
}

// How many bits a whole rotation takes.
pub fn RotationFormat.bits(self) -> Width { index_bits + 3 * @component_bits }

// The largest angle in radians between a rotation and what's read back.
pub fn RotationFormat.max_error(self) -> F64 {
  // As a vector, the three components are at most √3/2 long, and rounding moves them by at most √3
  // half steps. That moves the quaternion furthest over its sphere if it's straight outward from
  // the longest vector, and a rotation turns by twice that arc.
  longest = 3.0.sqrt() / 2.0
  moved = 3.0.sqrt() * @step() / 2.0
  arithmetic_error = 1e-12
  2.0 * ((longest + moved).asin() - longest.asin()) + arithmetic_error
}

// The quaternion needn't have a length of 1.
pub fn RotationFormat.write(self, edit writer: BitWriter, rotation: Quaternion) fails WriteError {
  claim fails == not rotation.is_rotation()
  claim if fails { identical(writer, old writer) }

  if not rotation.is_rotation() { fail :not_a_rotation }
  writer.append(@encode(rotation), @bits())
}

// The result has a length of 1, and may have the opposite sign to the quaternion that was written.
pub fn RotationFormat.read(self, edit reader: BitReader) -> Quaternion fails ReadError {
  claim never panics
  claim never allocates
  claim if @bits() > (old reader).bits_left() { fails }
  claim if fails { identical(reader, old reader) }

  var ahead = copy reader
  rotation = @decode(ahead.read(@bits())) else fail :impossible_value(reader.position)
  reader = ahead
  rotation
}

// The quaternion has to be a rotation.
internal inline fn RotationFormat.encode(self, rotation: Quaternion) -> u64 {
  components = [rotation.x, rotation.y, rotation.z, rotation.w]
  largest = find_largest(components)
  scale = (@steps_in_one() / rotation.length()).copysign(components[largest])
  var field = u64(largest)
  for i in 0..3 {
    steps = components[(largest + 1 + i) % 4] * scale
    code = (steps + (F64(@zero_code()) + 0.5)).to_int(0, 2 * @zero_code())
      else panic("a smaller component is within 1/√2")
    field |= u64(code) << (index_bits + i * @component_bits)
  }

  field
}

// Returns none if a code is the unused one, or the three are too large for a quaternion of
// length 1.
internal inline fn RotationFormat.decode(self, field: u64) -> Quaternion? {
  largest = Int(field & 3)
  mask = (u64(1) << @component_bits) - 1

  // Squares are counted in steps, where they're exact.
  whole = @whole()
  var missing = whole, components = [0.0; 4]
  for i in 0..3 {
    code = (field >> (index_bits + i * @component_bits)) & mask
    if code == mask { return none }
    steps = Int(code) - @zero_code()
    missing -= steps * steps
    components[(largest + 1 + i) % 4] = F64(steps) * @step()
  }

  if missing < 0 { return none }
  components[largest] = (F64(missing) / F64(whole)).sqrt()
  Quaternion { x: components[0], y: components[1], z: components[2], w: components[3] }
}

// The code for 0, which is also the number of steps from there to either limit.
internal fn RotationFormat.zero_code(self) -> Int { (1 << (@component_bits - 1)) - 1 }

// The square of a length of 1, counted in steps.
internal fn RotationFormat.whole(self) -> Int { 2 * @zero_code() * @zero_code() }

internal fn RotationFormat.steps_in_one(self) -> F64 { F64(@zero_code()) * root_two }

internal fn RotationFormat.step(self) -> F64 { 1.0 / @steps_in_one() }

// This has no branches, since a tumbling joint would make them hard to predict.
inline fn find_largest(components: [F64; 4]) -> Int {
  first = Int(components[1].abs() > components[0].abs())
  second = 2 + Int(components[3].abs() > components[2].abs())
  first + (second - first) * Int(components[second].abs() > components[first].abs())
}
