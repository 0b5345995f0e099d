// Decodes up to eight joints side by side, one in each lane of a vector. The rotations are exactly
// those that RotationFormat.decode gives.

part proofs/row_decoder

import ./bits { BitReader, Row, row_words, word_bits }
import ./groups { group_size, group_start, joint_in }
import ./lists { max_list_size }
import ./quaternion { Quaternion }
import ./rotation { ComponentBits, RotationFormat, bits_of, index_bits }

const lanes = row_words

// An integer in the low bits of this F64 is added to it, which is the quickest way to convert one.
const two_to_52 = F64(1 << 52)

type Floats = [F64; lanes]
type Word = Int where 0 <= it < row_words
type Shift = Int where 0 <= it < word_bits

data Components { x: Floats, y: Floats, z: Floats, w: Floats }

pub type RowDecoder {
  // A field's head is its part in the word where it starts, and its tail is any part in the next.
  head_word: [Word; lanes] = [0; lanes],
  tail_word: [Word; lanes] = [0; lanes],
  head_shift: [Shift; lanes] = [0; lanes],
  tail_shift: [Shift; lanes] = [0; lanes],

  // These come from each joint's format.
  component_bits: [Shift; lanes] = [0; lanes],
  code_mask: [u64; lanes] = [0; lanes],
  biased_zero: Floats = [0.0; lanes],
  max_steps: Floats = [0.0; lanes],
  step: Floats = [0.0; lanes],
  whole: Floats = [0.0; lanes],
  inverse_high: Floats = [0.0; lanes],
  inverse_low: Floats = [0.0; lanes],

  // The row's first joint, and how many bits into a pose its first lane's field is.
  pub readonly first: Size,
  offset: Size,
  pub readonly formats: ProofOnly<List<RotationFormat>>,
  pub readonly root_bits: ProofOnly<Size>,
}
  claim group_size <= @formats.size <= max_list_size
  claim every k in 0..lanes { @suits(k) }

// What the proof of a row's arithmetic assumes. The first three are facts of IEEE 754 that the
// prover doesn't know, and slow/every_quotient.stet tries every case of the last.
pub spec fn whole_numbers_are_exact() -> Bool {
  opaque
  (every code in 0..1 << 20 {
    every zero in 0..1 << 20 { is_exact_when_biased(code, zero) }
  })
    and (every a in -(1 << 20)..1 << 20 {
      every total in -(1 << 42)..1 << 42 { is_exact_less_square(total, a) }
    })
    and (every a in 0..1 << 42 {
      every b in 0..1 << 42 { is_exact_difference(a, b) }
    })
    and every bits in 4..21 {
      every missing in 0..1 << 40 { is_exact_quotient(bits, missing) }
    }
}

// Whether the rotation is what the format decodes from its field, which is this far ahead.
pub spec fn is_decoded(
  reader: BitReader,
  root_bits: Int,
  formats: [RotationFormat],
  i: Int,
  joint: Quaternion,
) -> Bool {
  require 0 <= i < formats.size

  formats[i].decode(reader.field_ahead(root_bits + bits_of(formats[..i]), formats[i].bits()))
      is some(back)
    and identical(joint, back)
}

// Returns the rows that cover a skeleton's joints in order, or none if it has too few. The joints
// start this many bits into a pose.
pub fn decoders_for(formats: [RotationFormat], offset: Size) -> List<RowDecoder> {
  claim formats.size < group_size or result.size * lanes >= formats.size
  claim every i, row in result {
    row.formats == formats and row.root_bits == offset and row.first == i * lanes
  }

  if formats.size < group_size { return [] }
  var offsets: List<Size> = [offset]
  for i, format in formats { offsets.push(offsets[i] + format.bits()) }

  List.filled_by(formats.size.ceil_div(lanes), row => RowDecoder(formats, offsets, row * lanes))
}

fn RowDecoder.new(formats: [RotationFormat], offsets: [Size], first: Size) -> RowDecoder {
  proved require group_size <= formats.size, offsets.size == formats.size + 1
  proved require every j in 0..offsets.size { offsets[j] == offsets[0] + bits_of(formats[..j]) }

  claim result.formats == formats and result.root_bits == offsets[0] and result.first == first

  var row = RowDecoder {
    first,
    offset: offsets[joint_in(0, first, formats.size)],
    formats: proof_only(formats),
    root_bits: proof_only(offsets[0]),
  }

  for lane in 0..lanes {
    joint = joint_in(lane, first, formats.size)
    start = offsets[joint] - row.offset
    row.head_word[lane] = start / word_bits
    row.tail_word[lane] = start / word_bits + 1
    row.head_shift[lane] = start % word_bits

    // A field has at most 62 bits, so a shift of 63 does as well as one of 64 would.
    row.tail_shift[lane] = min(word_bits - start % word_bits, word_bits - 1)

    format = formats[joint]
    row.component_bits[lane] = format.component_bits
    row.code_mask[lane] = (u64(1) << format.component_bits) - 1
    row.biased_zero[lane] = two_to_52 + F64(format.zero_code())
    row.max_steps[lane] = F64(format.zero_code())
    row.step[lane] = format.step()
    row.whole[lane] = F64(format.whole())
    (row.inverse_high[lane], row.inverse_low[lane]) = inverse_of(row.whole[lane])
  }

  row
}

// Takes a reader at the start of a pose, and all of the pose's joints. Returns false, and changes
// none of them, if a field is impossible or the bytes end too soon to load a whole row.
pub inline fn RowDecoder.decode(self, reader: BitReader, edit joints: [Quaternion]) -> Bool {
  require joints.size >= group_size
  proved require joints.size == @formats.size

  claim if result and whole_numbers_are_exact() {
    every i, joint in joints {
      is_decoded(reader, @root_bits, @formats, i, joint)
        or (not (@first <= i < @first + lanes) and identical(joint, (old joints)[i]))
    }
  }

  words = reader.peek_row(@offset) else return false
  components = @rebuild(@unpack(words)) else return false
  proof if whole_numbers_are_exact() {
    @lanes_are_decoded(reader, words, @unpack(words), components)
  }

  @store(components, edit joints)
  true
}

// Each lane has other bits above its field.
inline fn RowDecoder.unpack(self, words: Row) -> [u64; lanes] {
  claim every k in 0..lanes { result[k] == @unpacked(k, words) }

  var fields = [u64(0); lanes]
  for k in 0..lanes {
    head = words[@head_word[k]] >> @head_shift[k]
    fields[k] = head | (words[@tail_word[k]] <<% @tail_shift[k])
  }

  fields
}

inline fn RowDecoder.rebuild(self, fields: [u64; lanes]) -> Components? {
  claim if result is some(components) {
    every k in 0..lanes {
      identical(@rebuild_lane(k, fields[k]), (components.lane(k), false))
    }
  }

  var x = [0.0; lanes], y = [0.0; lanes], z = [0.0; lanes], w = [0.0; lanes], is_impossible = false
  for k in 0..lanes {
    invariant is_impossible or every j in 0..k {
      identical(
        @rebuild_lane(j, fields[j]),
        (Quaternion { x: x[j], y: y[j], z: z[j], w: w[j] }, false),
      )
    }

    (joint, is_bad) = @rebuild_lane(k, fields[k])
    (x[k], y[k], z[k], w[k]) = (joint.x, joint.y, joint.z, joint.w)
    is_impossible = is_impossible | is_bad
  }

  if is_impossible { none } else { Components { x, y, z, w } }
}

// Returns a lane's joint, and whether its field is impossible.
inline fn RowDecoder.rebuild_lane(self, k: Word, field: u64) -> (Quaternion, Bool) {
  // These are counted in steps, and are small enough for F64s to hold exactly.
  (codes, bits) = (field >> index_bits, @component_bits[k])
  a = biased(codes & @code_mask[k]) - @biased_zero[k]
  b = biased((codes >> bits) & @code_mask[k]) - @biased_zero[k]
  c = biased((codes >> bits >> bits) & @code_mask[k]) - @biased_zero[k]
  missing = (-c).mul_add(c, (-b).mul_add(b, (-a).mul_add(a, @whole[k])))
  is_impossible = (missing < 0.0) | (greater(greater(a, b), c) > @max_steps[k])

  largest = quotient(missing, @inverse_high[k], @inverse_low[k]).sqrt()
  (first, second, third) = (a * @step[k], b * @step[k], c * @step[k])

  // Turn the four round by one place and then by two, to put the largest at its index.
  (is_odd, is_late) = (field & 1 != 0, field & 2 != 0)
  (p, q) = if is_odd { (third, largest) } else { (largest, first) }
  (r, s) = if is_odd { (first, second) } else { (second, third) }
  (x, y, z, w) = if is_late { (r, s, p, q) } else { (p, q, r, s) }
  (Quaternion { x, y, z, w }, is_impossible)
}

// Going through `flat` is what lets the compiler transpose the lanes with shuffles.
inline fn RowDecoder.store(self, components: Components, edit joints: [Quaternion]) {
  proved require group_size <= joints.size

  spec early = group_start(0, @first, old joints.size)
  spec late = group_start(1, @first, old joints.size)
  claim every i, joint in joints {
    identical(
      joint,
      if late <= i < late + group_size {
        components.lane(group_size + i - late)
      } else if early <= i < early + group_size {
        components.lane(i - early)
      } else {
        (old joints)[i]
      },
    )
  }

  Components { x, y, z, w } = components
  var flat = [0.0; 4 * lanes]
  for k in 0..lanes {
    (flat[4 * k], flat[4 * k + 1], flat[4 * k + 2], flat[4 * k + 3]) = (x[k], y[k], z[k], w[k])
  }

  for group in 0..lanes / group_size {
    edit four = joints[group_start(group, @first, joints.size)..][..group_size]
    for k in 0..group_size {
      at = 4 * (group * group_size + k)
      four[k] = Quaternion { x: flat[at], y: flat[at + 1], z: flat[at + 2], w: flat[at + 3] }
    }
  }
}

// Returns two numbers that add up to 1 / divisor, to about 106 bits.
pub fn inverse_of(divisor: F64) -> (F64, F64) {
  high = 1.0 / divisor
  (high, (-divisor).mul_add(high, 1.0) / divisor)
}

// Gives just what dividing would, for integers under 2^40, and leaves the processor's one divider
// to the square root. The sum is within 2^-103 of the true quotient, relative to its size, and a
// quotient of such integers is never within 2^-94 of halfway between two F64s.
pub inline fn quotient(dividend: F64, inverse_high: F64, inverse_low: F64) -> F64 {
  dividend.mul_add(inverse_high, dividend * inverse_low)
}

inline fn biased(code: u64) -> F64 { F64.from_bits(two_to_52.bits() | code) }

// This is one instruction, unlike `max`, since it doesn't look for a NaN.
inline fn greater(a: F64, b: F64) -> F64 {
  if b > a { b } else { a }
}
