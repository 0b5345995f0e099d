// Decodes up to eight joints side by side, one in each lane of a vector. The rotations are exactly
// those that RotationFormat.decode gives.

import ./bits { BitReader, Row, row_words, word_bits }
import ./groups { group_size, group_start, joint_in }
import ./quaternion { Quaternion }
import ./rotation { RotationFormat, index_bits }

const lanes = row_words

// An integer in the low bits of this F64 is added to it, which is the quickest way to convert one.
const two_to_52 = F64(1 << 52)

type Floats = [F64; lanes]
type Word = Int where 0 <= it < row_words
type Shift = Int where 0 <= it < word_bits

data Components { x: Floats, y: Floats, z: Floats, w: Floats }

pub type RowDecoder {
  // A field's head is its part in the word where it starts, and its tail is any part in the next.
  head_word: [Word; lanes] = [0; lanes],
  tail_word: [Word; lanes] = [0; lanes],
  head_shift: [Shift; lanes] = [0; lanes],
  tail_shift: [Shift; lanes] = [0; lanes],

  // These come from each joint's format.
  component_bits: [Shift; lanes] = [0; lanes],
  code_mask: [u64; lanes] = [0; lanes],
  biased_zero: Floats = [0.0; lanes],
  max_steps: Floats = [0.0; lanes],
  step: Floats = [0.0; lanes],
  whole: Floats = [0.0; lanes],
  inverse_high: Floats = [0.0; lanes],
  inverse_low: Floats = [0.0; lanes],

  // The row's first joint, and how many bits into a pose its first lane's field is.
  first: Size,
  offset: Size,
}

// Returns the rows that cover a skeleton's joints in order, or none if it has too few. The joints
// start this many bits into a pose.
pub fn decoders_for(formats: [RotationFormat], offset: Size) -> List<RowDecoder> {
  if formats.size < group_size { return [] }
  var offsets: List<Size> = [offset]
  for i, format in formats { offsets.push(offsets[i] + format.bits()) }
  List.filled_by(formats.size.ceil_div(lanes), row => RowDecoder(formats, offsets, row * lanes))
}

fn RowDecoder.new(formats: [RotationFormat], offsets: [Size], first: Size) -> RowDecoder {
  var row = RowDecoder { first, offset: offsets[joint_in(0, first, formats.size)] }
  for lane in 0..lanes {
    joint = joint_in(lane, first, formats.size)
    start = offsets[joint] - row.offset
    row.head_word[lane] = start / word_bits
    row.tail_word[lane] = start / word_bits + 1
    row.head_shift[lane] = start % word_bits

    // A field has at most 62 bits, so a shift of 63 does as well as one of 64 would.
    row.tail_shift[lane] = min(word_bits - start % word_bits, word_bits - 1)

    format = formats[joint]
    row.component_bits[lane] = format.component_bits
    row.code_mask[lane] = (u64(1) << format.component_bits) - 1
    row.biased_zero[lane] = two_to_52 + F64(format.zero_code())
    row.max_steps[lane] = F64(format.zero_code())
    row.step[lane] = format.step()
    row.whole[lane] = F64(format.whole())
    (row.inverse_high[lane], row.inverse_low[lane]) = inverse_of(row.whole[lane])
  }

  row
}

// Takes a reader at the start of a pose, and all of the pose's joints. Returns false, and changes
// none of them, if a field is impossible or the bytes end too soon to load a whole row.
pub inline fn RowDecoder.decode(self, reader: BitReader, edit joints: [Quaternion]) -> Bool {
  require joints.size >= group_size

  words = reader.peek_row(@offset) else return false
  components = @rebuild(@unpack(words)) else return false
  @store(components, edit joints)
  true
}

// Each lane has other bits above its field.
inline fn RowDecoder.unpack(self, words: Row) -> [u64; lanes] {
  var fields = [u64(0); lanes]
  for k in 0..lanes {
    head = words[@head_word[k]] >> @head_shift[k]
    fields[k] = head | (words[@tail_word[k]] <<% @tail_shift[k])
  }

  fields
}

inline fn RowDecoder.rebuild(self, fields: [u64; lanes]) -> Components? {
  var x = [0.0; lanes], y = [0.0; lanes], z = [0.0; lanes], w = [0.0; lanes], is_impossible = false
  for k in 0..lanes {
    // These are counted in steps, and are small enough for F64s to hold exactly.
    (codes, bits) = (fields[k] >> index_bits, @component_bits[k])
    a = biased(codes & @code_mask[k]) - @biased_zero[k]
    b = biased((codes >> bits) & @code_mask[k]) - @biased_zero[k]
    c = biased((codes >> bits >> bits) & @code_mask[k]) - @biased_zero[k]
    missing = (-c).mul_add(c, (-b).mul_add(b, (-a).mul_add(a, @whole[k])))
    is_impossible = is_impossible | (missing < 0.0) | (greater(greater(a, b), c) > @max_steps[k])

    largest = quotient(missing, @inverse_high[k], @inverse_low[k]).sqrt()
    (first, second, third) = (a * @step[k], b * @step[k], c * @step[k])

    // Turn the four round by one place and then by two, to put the largest at its index.
    (is_odd, is_late) = (fields[k] & 1 != 0, fields[k] & 2 != 0)
    (p, q) = if is_odd { (third, largest) } else { (largest, first) }
    (r, s) = if is_odd { (first, second) } else { (second, third) }
    (x[k], y[k], z[k], w[k]) = if is_late { (r, s, p, q) } else { (p, q, r, s) }
  }

  if is_impossible { none } else { Components { x, y, z, w } }
}

// Going through `flat` is what lets the compiler transpose the lanes with shuffles.
inline fn RowDecoder.store(self, components: Components, edit joints: [Quaternion]) {
  Components { x, y, z, w } = components
  var flat = [0.0; 4 * lanes]
  for k in 0..lanes {
    (flat[4 * k], flat[4 * k + 1], flat[4 * k + 2], flat[4 * k + 3]) = (x[k], y[k], z[k], w[k])
  }

  for group in 0..lanes / group_size {
    edit four = joints[group_start(group, @first, joints.size)..][..group_size]
    for k in 0..group_size {
      at = 4 * (group * group_size + k)
      four[k] = Quaternion { x: flat[at], y: flat[at + 1], z: flat[at + 2], w: flat[at + 3] }
    }
  }
}

// Returns two numbers that add up to 1 / divisor, to about 106 bits.
fn inverse_of(divisor: F64) -> (F64, F64) {
  high = 1.0 / divisor
  (high, (-divisor).mul_add(high, 1.0) / divisor)
}

// Gives just what dividing would, for integers under 2^40, and leaves the processor's one divider
// to the square root. The sum is within 2^-103 of the true quotient, relative to its size, and a
// quotient of such integers is never within 2^-94 of halfway between two F64s.
inline fn quotient(dividend: F64, inverse_high: F64, inverse_low: F64) -> F64 {
  dividend.mul_add(inverse_high, dividend * inverse_low)
}

inline fn biased(code: u64) -> F64 { F64.from_bits(two_to_52.bits() | code) }

// This is one instruction, unlike `max`, since it doesn't look for a NaN.
inline fn greater(a: F64, b: F64) -> F64 {
  if b > a { b } else { a }
}
