// Encodes up to sixteen joints side by side, one in each lane of a vector.
//
// The fields are exactly those that RotationFormat.encode gives. They're estimated in F32s, which
// settles nearly every row, and a row that's in any doubt is worked out in F64s.

part proofs/lanes, proofs/row_fields, proofs/row_estimate

import ./bits { Row, RowBits, is_clear_from, row_bit, row_holds }
import ./groups { group_size, group_start, joint_in, lane_of }
import ./lists { max_list_size }
import ./packing { Halves, Lane, Origin, Packing, lanes }
import ./quaternion { Quaternion }
import ./rotation {
  ComponentBits, RotationFormat, bits_of, copysign_negates, index_bits, largest_first,
  largest_index, no_code, normalised, unit_parts,
}

// An estimate is a code in fixed point, held in the low bits of an F32 between 2^23 and 2^24.
const estimate_bits = 23

// An estimate is off by less than this many of its last bit. With u = 2^-24, a component's relative
// error is 3u from narrowing it and scaling it. Dividing by the length adds 4.5u, and taking the
// length as 1 adds 8.5u in place of that. A component is under 2^22 in fixed point, so 11.5u of it
// is under 3, and rounding the sum adds a half. proofs/row_estimate.stet proves it.
const margin = 4
const unit_tolerance: F32 = 12.0 / F32(1 << 24)

// Beyond these, an F32's square could overflow or lose digits.
const min_length_squared: F32 = 1e-18
const max_length_squared: F32 = 1e18

// Each bit of precision doubles the chance of a doubt. Sixteen joints of 12 bits would have one in
// a sixth of their rows, and with more than that, estimating is a waste of time.
const max_doubt_weight = lanes << 12

type Floats = [F32; lanes]
type Shift = u32 where it < estimate_bits

data Components { x: Floats, y: Floats, z: Floats, w: Floats }

// Each lane has three codes in fixed point. The first has the largest component's index in place of
// the top of its fraction.
data Codes { first: Halves, second: Halves, third: Halves }

// These are one lane of each.
data Narrowed { x: F32, y: F32, z: F32, w: F32 }
data LaneCodes { first: u32, second: u32, third: u32, is_sure: Bool }

// It encodes the joints from first up to end. Its other lanes hold other joints or repeats, which
// aren't packed.
pub type RowEncoder {
  scale: Floats = [0.0; lanes],

  // This has the margin added, so that an estimate that's too close to either end of its code has
  // none of the bits in sure_mask.
  bias: Floats = [0.0; lanes],
  sure_mask: Halves = [0; lanes],
  odd_bit: Halves = [0; lanes],
  late_bit: Halves = [0; lanes],
  doubt_weight: Int = 0,

  // These are for working a row out exactly.
  steps_in_one: [F64; lanes] = [0.0; lanes],
  rounding_offset: [F64; lanes] = [0.0; lanes],
  fraction_bits: [Shift; lanes] = [0; lanes],
  packing: Packing = Packing(),
  pub readonly formats: ProofOnly<List<RotationFormat>>,
  pub readonly first: Size,
  pub readonly end: Size,
}
  claim @first <= @end <= @first + lanes and @end <= @formats.size and group_size <= @formats.size
  claim @packing.bits == bits_of(@formats[@first..@end])
  claim are_placed(@packing.origins, @formats, @first, @end)
  claim every k in 0..lanes { @suits(k, @formats[joint_in(k, @first, @formats.size)]) }

// Returns the rows that cover a skeleton's joints in order, or none if it has too few.
pub fn encoders_for(formats: [RotationFormat]) -> List<RowEncoder> {
  claim result.is_empty() or bits_in(result) == bits_of(formats)
  claim result.is_empty() or covers(result, formats.size)
  claim every row in result { row.formats == formats }

  var rows = List<RowEncoder>(), done: Size = 0
  if formats.size < group_size { return rows }
  for joint in 0..formats.size {
    invariant joint <= done <= formats.size and bits_in(rows) == bits_of(formats[..done])
    invariant if rows.is_empty() { done == 0 } else { covers(rows, done) }

    if joint < done { continue }
    row = RowEncoder(formats, done)
    done = row.end
    rows.push(row)
  }

  rows
}

fn RowEncoder.new(formats: [RotationFormat], first: Size) -> RowEncoder {
  require first < formats.size, group_size <= formats.size

  claim first < result.end <= formats.size and result.bits() == bits_of(formats[first..result.end])
  claim result.first == first and result.formats == formats

  var row = RowEncoder { formats: proof_only(formats), first, end: first }
  for lane in 0..lanes {
    invariant every k in 0..lane { row.suits(k, formats[joint_in(k, first, formats.size)]) }
    invariant first < row.end or lane <= lane_of(first, first, formats.size)

    joint = joint_in(lane, first, formats.size)
    format = formats[joint]
    bits = format.component_bits
    fraction_bits = estimate_bits - bits
    one = 1 << fraction_bits
    row.scale[lane] = F32(format.steps_in_one() * F64(one))
    row.bias[lane] = F32((1 << estimate_bits) + format.zero_code() * one + one / 2 + margin)
    row.sure_mask[lane] = u32(one - 2 * margin)
    (row.odd_bit[lane], row.late_bit[lane]) = (u32(one / 4), u32(one / 2))
    row.doubt_weight += 1 << bits
    row.steps_in_one[lane] = format.steps_in_one()
    row.rounding_offset[lane] = F64(format.zero_code()) + 0.5
    row.fraction_bits[lane] = u32(fraction_bits)
    if joint == row.end and row.packing.has_room(format.bits()) {
      spec before = row.packing.origins
      add_field(edit row.packing, lane, format)
      proof one_more_is_placed(before, row.packing.origins, formats, first, joint, lane)
      row.end += 1
    }
  }

  row
}

fn add_field(edit packing: Packing, lane: Lane, format: RotationFormat) {
  require packing.has_room(format.bits())
  proved require every origin in packing.origins { origin.lane < lane }

  claim packing.bits == old packing.bits + format.bits()
  claim every origin in packing.origins { origin.lane <= lane }
  claim every i in 0..old packing.bits { packing.origins[i] == old packing.origins[i] }
  claim has_field(packing.origins, old packing.bits, lane, format)

  bits = format.component_bits
  fraction_bits = estimate_bits - bits
  packing.add(lane, 0, fraction_bits - index_bits, index_bits + bits)
  packing.add(lane, 1, fraction_bits, bits)
  packing.add(lane, 2, fraction_bits, bits)
}

pub fn RowEncoder.bits(self) -> RowBits { @packing.bits }

pub spec fn bits_in(rows: [RowEncoder]) -> Int { rows.sum(row => row.bits()) }

// Whether each row starts where the one before ends, and they have this many joints in all.
pub spec fn covers(rows: [RowEncoder], joint_count: Int) -> Bool {
  not rows.is_empty()
    and rows[0].first == 0
    and rows[rows.size - 1].end == joint_count
    and (every row in rows { row.end <= joint_count })
    and every i in 1..rows.size { rows[i].first == rows[i - 1].end }
}

// Two facts of IEEE 754 that the prover doesn't know, and that the margin's proof assumes. An F32
// from 2^23 to 2^24 counts up in its low bits, and narrowing rounds both signs alike.
pub spec fn floats_are_standard() -> Bool {
  opaque
  (every x: F32 { counts_in_low_bits(x) }) and every x: F64 { narrows_like_its_negative(x) }
}

fn counts_in_low_bits(x: F32) -> Bool {
  not (8_388_608.0 <= x < 16_777_216.0) or F64(x) == F64((1 << 23) + Int(x.bits() & 0x7f_ffff))
}

fn narrows_like_its_negative(x: F64) -> Bool { x.is_nan() or F32(-x) == -F32(x) }

// Whether the words have the field of each joint in the row, in order.
pub spec fn RowEncoder.has_fields(self, words: Row, joints: [Quaternion]) -> Bool {
  joints.size == @formats.size and every joint in @first..@end {
    row_holds(
      words,
      bits_of(@formats[@first..joint]),
      @formats[joint].field(joints[joint]),
      @formats[joint].bits(),
    )
  }
}

// Takes all of a pose's joints. Returns none if the one in any lane isn't a rotation.
pub inline fn RowEncoder.encode(self, joints: [Quaternion]) -> Row? {
  proved require joints.size == @formats.size

  claim never allocates
  claim never panics except [no_code]
  claim if every joint in joints { joint.is_moderate() } { no_code never called }
  claim if result is some(words) { is_clear_from(words, @bits()) }
  claim if floats_are_standard() and result is some(words) { @has_fields(words, joints) }
  claim if every joint in joints { joint.is_rotation() } { result is not none }
  claim if result is not none {
    every i in @first..@end { joints[i].is_rotation() }
  }

  proof @lanes_have_every_joint(joints)
  spec components = @load(joints)
  if @doubt_weight <= max_doubt_weight and @estimate(@load(joints)) is some(codes) {
    prove every k in 0..lanes { @joint(k, joints).is_rotation() } by {
      is_rotation_if_in_reach(components, k, @joint(k, joints))
    }

    proof if floats_are_standard() { @estimates_are_fields(joints, components, codes) }
    return @packing.pack([codes.first, codes.second, codes.third])
  }

  @encode_exactly(joints)
}

// This is RotationFormat.encode's arithmetic, step for step.
simd fn RowEncoder.encode_exactly(self, joints: [Quaternion]) -> Row? {
  proved require joints.size == @formats.size

  claim never panics except [no_code]
  claim if every joint in joints { joint.is_moderate() } { no_code never called }
  claim if result is some(words) { is_clear_from(words, @bits()) and @has_fields(words, joints) }
  claim (result is not none) == every k in 0..lanes { @joint(k, joints).is_rotation() }

  var flat = [0.0; 4 * lanes]
  for group in 0..lanes / group_size {
    four = joints[group_start(group, @first, joints.size)..][..group_size]
    for k in 0..group_size {
      at = 4 * (group * group_size + k)
      (flat[at], flat[at + 1], flat[at + 2], flat[at + 3]) =
        (four[k].x, four[k].y, four[k].z, four[k].w)
    }
  }

  var firsts = [u32(0); lanes], seconds = [u32(0); lanes], thirds = [u32(0); lanes]
  var are_rotations = true, are_in_range = true
  for k in 0..lanes {
    invariant are_rotations == every j in 0..k { @joint(j, joints).is_rotation() }
    invariant are_in_range or any j in 0..k { not @joint(j, joints).is_moderate() }

    rotation = Quaternion {
      x: flat[4 * k],
      y: flat[4 * k + 1],
      z: flat[4 * k + 2],
      w: flat[4 * k + 3],
    }

    prove identical(rotation, @joint(k, joints))
    are_rotations = are_rotations & rotation.is_rotation()
    lane = @encode_lane(k, rotation)
    (firsts[k], seconds[k], thirds[k]) = (lane.first, lane.second, lane.third)
    are_in_range = are_in_range & lane.is_sure
  }

  if not are_rotations { return none }
  if not are_in_range { no_code() }
  proof @packs_fields(joints, [firsts, seconds, thirds], @packing.pack([firsts, seconds, thirds]))
  @packing.pack([firsts, seconds, thirds])
}

inline fn RowEncoder.encode_lane(self, k: Lane, rotation: Quaternion) -> LaneCodes {
  claim never panics
  claim if rotation.is_moderate() { result.is_sure }
  claim if result.is_sure {
    are_codes(@format(k), rotation, result.first, result.second, result.third)
  }

  (index, largest, first, second, third) = largest_first(rotation)
  scale = (@steps_in_one[k] / rotation.length()).copysign(largest)
  offset = @rounding_offset[k]
  (a, b, c) = (first * scale + offset, second * scale + offset, third * scale + offset)
  shift = Int(@fraction_bits[k])
  proof {
    prove @suits(k, @format(k))
    prove identical(a, @format(k).position(rotation, 1))
    prove identical(b, @format(k).position(rotation, 2))
    prove identical(c, @format(k).position(rotation, 3))
    code_is_whole(@format(k), rotation, 1)
    code_is_whole(@format(k), rotation, 2)
    code_is_whole(@format(k), rotation, 3)
    shifts_into_place(@format(k), index, whole(a), whole(b), whole(c))
  }

  LaneCodes {
    first: (whole(a) <<% shift) | (u32.wrap(index) *% @odd_bit[k]),
    second: whole(b) <<% shift,
    third: whole(c) <<% shift,
    is_sure: has_code(a, offset) & has_code(b, offset) & has_code(c, offset),
  }
}

inline fn has_code(steps: F64, rounding_offset: F64) -> Bool {
  (0.0 <= steps) & (steps < 2.0 * rounding_offset)
}

// Only a lane that's refused can be clamped.
inline fn whole(steps: F64) -> u32 { u32(steps.to_int_clamped(0, 1 << estimate_bits)) }

// Narrowing comes before transposing, since that leaves half as much to move.
inline fn RowEncoder.load(self, joints: [Quaternion]) -> Components {
  proved require group_size <= joints.size

  claim every k in 0..lanes { result.is_narrowed(k, @joint(k, joints)) }

  var flat = [F32(0); 4 * lanes]
  for group in 0..lanes / group_size {
    four = joints[group_start(group, @first, joints.size)..][..group_size]
    for k in 0..group_size {
      at = 4 * (group * group_size + k)
      (flat[at], flat[at + 1]) = (F32(four[k].x), F32(four[k].y))
      (flat[at + 2], flat[at + 3]) = (F32(four[k].z), F32(four[k].w))
    }
  }

  var x = [F32(0); lanes], y = [F32(0); lanes], z = [F32(0); lanes], w = [F32(0); lanes]
  for k in 0..lanes {
    (x[k], y[k], z[k], w[k]) = (flat[4 * k], flat[4 * k + 1], flat[4 * k + 2], flat[4 * k + 3])
  }

  Components { x, y, z, w }
}

// Returns none if any lane is in doubt.
inline fn RowEncoder.estimate(self, components: Components) -> Codes? {
  claim if result is some(codes) {
    every k in 0..lanes {
      @is_estimate(k, components.lane(k), codes.first[k], codes.second[k], codes.third[k])
    }
  }

  claim if result is not none {
    every k in 0..lanes { components.is_in_reach(k) }
  }

  Components { x, y, z, w } = components
  var squared = [F32(0); lanes], are_all_units = true
  for k in 0..lanes {
    invariant every j in 0..k { identical(squared[j], components.squared(j)) }
    invariant if are_all_units {
      every j in 0..k { components.is_in_reach(j) and components.lane(j).is_unit() }
    }

    squared[k] = (x[k] * x[k] + y[k] * y[k]) + (z[k] * z[k] + w[k] * w[k])
    are_all_units = are_all_units & ((squared[k] - 1.0).abs() <= unit_tolerance)
  }

  // Most callers' quaternions have a length of 1 already, and needn't wait for a square root.
  var scales = @scale, sure_masks = @sure_mask
  if not are_all_units {
    for k in 0..lanes {
      invariant every j in 0..k { sure_masks[j] == 0 or components.is_in_reach(j) }

      invariant every j in 0..k {
        identical(scales[j], @scale[j] / squared[j].sqrt())
          and (sure_masks[j] == 0 or sure_masks[j] == @sure_mask[j])
      }

      invariant every j in k..lanes {
        identical(scales[j], @scale[j]) and sure_masks[j] == @sure_mask[j]
      }

      scales[k] /= squared[k].sqrt()
      is_in_reach = (min_length_squared < squared[k]) & (squared[k] < max_length_squared)
      sure_masks[k] = if is_in_reach { sure_masks[k] } else { 0 }
    }
  }

  var firsts = [u32(0); lanes], seconds = [u32(0); lanes], thirds = [u32(0); lanes], is_sure = true
  for k in 0..lanes {
    invariant if is_sure {
      every j in 0..k { sure_masks[j] != 0 }
    }

    invariant if is_sure {
      every j in 0..k {
        @is_estimate(j, components.lane(j), firsts[j], seconds[j], thirds[j])
      }
    }

    lane = @estimate_lane(k, components.lane(k), scales[k], sure_masks[k])
    (firsts[k], seconds[k], thirds[k]) = (lane.first, lane.second, lane.third)
    is_sure = is_sure & lane.is_sure
  }

  if is_sure { Codes { first: firsts, second: seconds, third: thirds } } else { none }
}

inline fn Components.lane(self, k: Lane) -> Narrowed {
  Narrowed { x: @x[k], y: @y[k], z: @z[k], w: @w[k] }
}

inline fn RowEncoder.estimate_lane(
  self,
  k: Lane,
  joint: Narrowed,
  size: F32,
  mask: u32,
) -> LaneCodes {
  (index, largest, first, second, third, is_untied) = joint.largest_first(@odd_bit[k], @late_bit[k])
  scale = if largest < 0.0 { -size } else { size }
  a = fixed_point(first * scale + @bias[k])
  b = fixed_point(second * scale + @bias[k])
  c = fixed_point(third * scale + @bias[k])
  LaneCodes {
    first: (a & ~(@late_bit[k] | @odd_bit[k])) | index,
    second: b,
    third: c,
    is_sure: is_untied & (a & mask != 0) & (b & mask != 0) & (c & mask != 0),
  }
}

// Turns the four round by two places and then by one, to bring the largest to the front.
inline fn Narrowed.largest_first(
  self,
  odd_bit: u32,
  late_bit: u32,
) -> (u32, F32, F32, F32, F32, Bool) {
  Narrowed { x, y, z, w } = self
  (early, late) = (greater(x.abs(), y.abs()), greater(z.abs(), w.abs()))
  (p, q, r, s) = if late > early { (z, w, x, y) } else { (x, y, z, w) }
  is_odd = q.abs() > p.abs()
  (largest, first, second, third) = if is_odd { (q, r, s, p) } else { (p, q, r, s) }
  index = (if late > early { late_bit } else { 0 }) | (if is_odd { odd_bit } else { 0 })

  // Narrowing keeps numbers in order, but may make two of them equal.
  is_untied = (early != late) & (p.abs() != q.abs())
  (index, largest, first, second, third, is_untied)
}

// Only a lane that's in doubt can have a NaN. Dropping it takes one instruction, where `bits` would
// spend two on making it standard.
inline fn fixed_point(estimate: F32) -> u32 { greater(1.0, estimate).bits() }

// This is one instruction, unlike `max`, since it gives a if either is NaN.
inline fn greater(a: F32, b: F32) -> F32 {
  if b > a { b } else { a }
}
