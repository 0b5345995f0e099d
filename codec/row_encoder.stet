// Encodes up to sixteen joints side by side, one in each lane of a vector.
//
// The fields are exactly those that RotationFormat.encode gives. They're estimated in F32s, which
// settles nearly all of them, and a joint whose estimate leaves any doubt is encoded by itself.

import hint
import ./bits { Row, RowBits }
import ./groups { group_size, group_start, joint_in }
import ./packing { Halves, Packing, lanes, pieces }
import ./quaternion { Quaternion }
import ./rotation { RotationFormat, index_bits }

// An estimate is a code in fixed point, held in the low bits of an F32 between 2^23 and 2^24.
const estimate_bits = 23

// An estimate is off by less than this many of its last bit. With u = 2^-24, a component's relative
// error is 3u from narrowing it and scaling it. Dividing by the length adds 4.5u, and taking the
// length as 1 adds 8.5u in place of that. A component is under 2^22 in fixed point, so 11.5u of it
// is under 3, and rounding the sum adds a half.
const margin = 4
const unit_tolerance: F32 = 12.0 / F32(1 << 24)

// Beyond these, an F32's square could overflow or lose digits.
const min_length_squared: F32 = 1e-18
const max_length_squared: F32 = 1e18

type Floats = [F32; lanes]

data Components { x: Floats, y: Floats, z: Floats, w: Floats }

// Each lane has three estimates, and the first has the largest component's index in place of the
// top of its fraction. Bit k of doubts is set if lane k can't be trusted.
data Estimates { first: Halves, second: Halves, third: Halves, doubts: u32 }

// It encodes the joints from first up to end. Its other lanes hold other joints or repeats, which
// aren't packed.
pub type RowEncoder {
  scale: Floats = [0.0; lanes],

  // This has the margin added, so that an estimate that's too close to either end of its code has
  // none of the bits in sure_mask.
  bias: Floats = [0.0; lanes],
  sure_mask: Halves = [0; lanes],
  odd_bit: Halves = [0; lanes],
  late_bit: Halves = [0; lanes],
  packing: Packing = Packing(),
  first: Size,
  pub readonly end: Size,
}

// Returns the rows that cover a skeleton's joints in order, or none if it has too few.
pub fn encoders_for(formats: [RotationFormat]) -> List<RowEncoder> {
  var rows = List<RowEncoder>(), done: Size = 0
  if formats.size < group_size { return rows }
  while done < formats.size {
    row = RowEncoder(formats, done)
    done = row.end
    rows.push(row)
  }

  rows
}

fn RowEncoder.new(formats: [RotationFormat], first: Size) -> RowEncoder {
  require first < formats.size, group_size <= formats.size

  var row = RowEncoder { first, end: first }
  for lane in 0..lanes {
    joint = joint_in(lane, first, formats.size)
    format = formats[joint]
    bits = format.component_bits
    fraction_bits = estimate_bits - bits
    one = 1 << fraction_bits
    row.scale[lane] = F32(format.steps_in_one() * F64(one))
    row.bias[lane] = F32((1 << estimate_bits) + format.zero_code() * one + one / 2 + margin)
    row.sure_mask[lane] = u32(one - 2 * margin)
    (row.odd_bit[lane], row.late_bit[lane]) = (u32(one / 4), u32(one / 2))
    if joint == row.end and row.packing.has_room(format.bits()) {
      row.packing.add(lane, 0, fraction_bits - index_bits, index_bits + bits)
      row.packing.add(lane, 1, fraction_bits, bits)
      row.packing.add(lane, 2, fraction_bits, bits)
      row.end += 1
    }
  }

  row
}

pub fn RowEncoder.bits(self) -> RowBits { @packing.bits }

// Takes all of a skeleton's formats and joints. Returns none if a joint in any lane isn't a
// rotation.
pub inline fn RowEncoder.encode(self, formats: [RotationFormat], joints: [Quaternion]) -> Row? {
  require joints.size == formats.size

  estimates = @estimate(@load(joints))
  var first = copy estimates.first, second = copy estimates.second, third = copy estimates.third
  var doubts = estimates.doubts
  while doubts != 0 {
    hint.cold_path()
    lane = doubts.trailing_zeros()
    doubts &= doubts - 1
    joint = joint_in(lane, @first, joints.size)
    (a, b, c) = try exact_codes(formats[joint], joints[joint])

    // Writing first[lane] would move the vector from its register to memory.
    for k in 0..lanes {
      (first[k], second[k], third[k]) = if k == lane {
        (a, b, c)
      } else {
        (first[k], second[k], third[k])
      }
    }
  }

  @packing.pack([first, second, third])
}

// Puts the pieces of a joint's true field where its estimates would have them.
fn exact_codes(format: RotationFormat, rotation: Quaternion) -> (u32, u32, u32)? {
  hint.no_inline()
  field = try format.checked_encode(rotation)
  bits = format.component_bits
  first = field <<% (estimate_bits - bits - index_bits)
  second = (field >> (index_bits + bits)) <<% (estimate_bits - bits)
  third = (field >> (index_bits + 2 * bits)) <<% (estimate_bits - bits)
  (u32.wrap(first), u32.wrap(second), u32.wrap(third))
}

// Narrowing comes before transposing, since that leaves half as much to move.
inline fn RowEncoder.load(self, joints: [Quaternion]) -> Components {
  var flat = [F32(0); 4 * lanes]
  for group in 0..lanes / group_size {
    four = joints[group_start(group, @first, joints.size)..][..group_size]
    for k in 0..group_size {
      at = 4 * (group * group_size + k)
      (flat[at], flat[at + 1]) = (F32(four[k].x), F32(four[k].y))
      (flat[at + 2], flat[at + 3]) = (F32(four[k].z), F32(four[k].w))
    }
  }

  var x = [F32(0); lanes], y = [F32(0); lanes], z = [F32(0); lanes], w = [F32(0); lanes]
  for k in 0..lanes {
    (x[k], y[k], z[k], w[k]) = (flat[4 * k], flat[4 * k + 1], flat[4 * k + 2], flat[4 * k + 3])
  }

  Components { x, y, z, w }
}

inline fn RowEncoder.estimate(self, components: Components) -> Estimates {
  Components { x, y, z, w } = components
  var squared = [F32(0); lanes], are_all_units = true
  for k in 0..lanes {
    squared[k] = (x[k] * x[k] + y[k] * y[k]) + (z[k] * z[k] + w[k] * w[k])
    are_all_units = are_all_units & ((squared[k] - 1.0).abs() <= unit_tolerance)
  }

  // Most callers' quaternions have a length of 1 already, and needn't wait for a square root.
  var scales = @scale, sure_masks = @sure_mask
  if not are_all_units {
    for k in 0..lanes {
      scales[k] /= squared[k].sqrt()
      is_in_reach = (min_length_squared < squared[k]) & (squared[k] < max_length_squared)
      sure_masks[k] = if is_in_reach { sure_masks[k] } else { 0 }
    }
  }

  var firsts = [u32(0); lanes], seconds = [u32(0); lanes], thirds = [u32(0); lanes], doubts: u32 = 0
  for k in 0..lanes {
    // Turn the four round by two places and then by one, to bring the largest to the front.
    (early, late) = (greater(x[k].abs(), y[k].abs()), greater(z[k].abs(), w[k].abs()))
    (p, q, r, s) = if late > early { (z[k], w[k], x[k], y[k]) } else { (x[k], y[k], z[k], w[k]) }
    is_odd = q.abs() > p.abs()
    (largest, first, second, third) = if is_odd { (q, r, s, p) } else { (p, q, r, s) }
    index = (if late > early { @late_bit[k] } else { 0 }) | (if is_odd { @odd_bit[k] } else { 0 })

    scale = if largest < 0.0 { -scales[k] } else { scales[k] }
    a = fixed_point(first * scale + @bias[k])
    b = fixed_point(second * scale + @bias[k])
    c = fixed_point(third * scale + @bias[k])

    // Narrowing keeps numbers in order, but may make two of them equal.
    is_untied = (early != late) & (p.abs() != q.abs())
    mask = sure_masks[k]
    is_sure = is_untied & (a & mask != 0) & (b & mask != 0) & (c & mask != 0)
    doubts |= if is_sure { 0 } else { u32(1) << k }

    (firsts[k], seconds[k], thirds[k]) = ((a & ~(@late_bit[k] | @odd_bit[k])) | index, b, c)
  }

  Estimates { first: firsts, second: seconds, third: thirds, doubts }
}

// Only a lane that's in doubt can have a NaN. Dropping it takes one instruction, where `bits` would
// spend two on making it standard.
inline fn fixed_point(estimate: F32) -> u32 { greater(1.0, estimate).bits() }

// This is one instruction, unlike `max`, since it gives a if either is NaN.
inline fn greater(a: F32, b: F32) -> F32 {
  if b > a { b } else { a }
}
