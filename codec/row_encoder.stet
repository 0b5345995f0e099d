// Encodes up to sixteen joints side by side, one in each lane of a vector.
//
// The fields are exactly those that RotationFormat.encode gives. They're estimated in F32s, which
// settles nearly all of them, and a joint whose estimate leaves any doubt is encoded by itself.

import hint
import ./bits { Row, RowBits }
import ./groups { group_size, group_start, joint_in }
import ./packing { Packing, lanes }
import ./quaternion { Quaternion }
import ./rotation { RotationFormat, index_bits }

// An estimate is a code in fixed point, held in the low bits of an F32 between 2^23 and 2^24.
const estimate_bits = 23
const estimate_mask: u32 = (1 << estimate_bits) - 1

// An estimate is off by less than this many of its last bit. With u = 2^-24, a component's relative
// error is 3u from narrowing it and scaling it. Dividing by the length adds 4.5u, and taking the
// length as 1 adds 8.5u in place of that. A component is under 2^22 in fixed point, so 11.5u of it
// is under 3, and rounding the sum adds a half.
const margin = 4
const unit_tolerance: F32 = 12.0 / F32(1 << 24)

// Beyond these, an F32's square could overflow or lose digits.
const min_length_squared: F32 = 1e-18
const max_length_squared: F32 = 1e18

type Floats = [F32; lanes]
type FractionBits = u32 where it < estimate_bits
type FieldShift = Int where 0 <= it < 64

data Components { x: Floats, y: Floats, z: Floats, w: Floats }

// Bit k of doubts is set if lane k's field can't be trusted.
data Estimates { fields: [u64; lanes], doubts: u32 }

// It encodes the joints from first up to end. Its other lanes hold other joints or repeats, which
// aren't packed.
pub type RowEncoder {
  scale: Floats = [0.0; lanes],

  // This has the margin added, so that an estimate that's too close to either end of its code has
  // none of the bits in sure_mask.
  bias: Floats = [0.0; lanes],
  sure_mask: [u32; lanes] = [0; lanes],
  fraction_bits: [FractionBits; lanes] = [0; lanes],
  second_shift: [FieldShift; lanes] = [0; lanes],
  third_shift: [FieldShift; lanes] = [0; lanes],
  packing: Packing = Packing(),
  first: Size,
  pub readonly end: Size,
}

// Returns the rows that cover a skeleton's joints in order, or none if it has too few.
pub fn encoders_for(formats: [RotationFormat]) -> List<RowEncoder> {
  var rows = List<RowEncoder>(), done: Size = 0
  if formats.size < group_size { return rows }
  while done < formats.size {
    row = RowEncoder(formats, done)
    done = row.end
    rows.push(row)
  }

  rows
}

fn RowEncoder.new(formats: [RotationFormat], first: Size) -> RowEncoder {
  require first < formats.size, group_size <= formats.size

  var row = RowEncoder { first, end: first }
  for lane in 0..lanes {
    joint = joint_in(lane, first, formats.size)
    format = formats[joint]
    fraction_bits = estimate_bits - format.component_bits
    one = 1 << fraction_bits
    row.scale[lane] = F32(format.steps_in_one() * F64(one))
    row.bias[lane] = F32((1 << estimate_bits) + format.zero_code() * one + one / 2 + margin)
    row.sure_mask[lane] = u32(one - 2 * margin)
    row.fraction_bits[lane] = u32(fraction_bits)
    row.second_shift[lane] = index_bits + format.component_bits
    row.third_shift[lane] = index_bits + 2 * format.component_bits
    if joint == row.end and row.packing.has_room(format.bits()) {
      row.packing.add(lane, format.bits())
      row.end += 1
    }
  }

  row
}

pub fn RowEncoder.bits(self) -> RowBits { @packing.bits }

// Takes all of a skeleton's formats and joints. Returns none if a joint in any lane isn't a
// rotation.
pub inline fn RowEncoder.encode(self, formats: [RotationFormat], joints: [Quaternion]) -> Row? {
  require joints.size == formats.size

  estimates = @estimate(@load(joints))
  var fields = copy estimates.fields, doubts = estimates.doubts
  while doubts != 0 {
    hint.cold_path()
    lane = doubts.trailing_zeros()
    doubts &= doubts - 1
    joint = joint_in(lane, @first, joints.size)
    field = try formats[joint].checked_encode(joints[joint])

    // Writing fields[lane] would move the whole vector from its registers to memory.
    for k in 0..lanes {
      fields[k] = if k == lane { field } else { fields[k] }
    }
  }

  @packing.pack(fields)
}

// Narrowing comes before transposing, since that leaves half as much to move.
inline fn RowEncoder.load(self, joints: [Quaternion]) -> Components {
  var flat = [F32(0); 4 * lanes]
  for group in 0..lanes / group_size {
    four = joints[group_start(group, @first, joints.size)..][..group_size]
    for k in 0..group_size {
      at = 4 * (group * group_size + k)
      (flat[at], flat[at + 1]) = (F32(four[k].x), F32(four[k].y))
      (flat[at + 2], flat[at + 3]) = (F32(four[k].z), F32(four[k].w))
    }
  }

  var x = [F32(0); lanes], y = [F32(0); lanes], z = [F32(0); lanes], w = [F32(0); lanes]
  for k in 0..lanes {
    (x[k], y[k], z[k], w[k]) = (flat[4 * k], flat[4 * k + 1], flat[4 * k + 2], flat[4 * k + 3])
  }

  Components { x, y, z, w }
}

inline fn RowEncoder.estimate(self, components: Components) -> Estimates {
  Components { x, y, z, w } = components
  var squared = [F32(0); lanes], are_all_units = true
  for k in 0..lanes {
    squared[k] = (x[k] * x[k] + y[k] * y[k]) + (z[k] * z[k] + w[k] * w[k])
    are_all_units = are_all_units & ((squared[k] - 1.0).abs() <= unit_tolerance)
  }

  // Most callers' quaternions have a length of 1 already, and needn't wait for a square root.
  var scales = @scale, sure_masks = @sure_mask
  if not are_all_units {
    for k in 0..lanes {
      scales[k] /= squared[k].sqrt()
      is_in_reach = (min_length_squared < squared[k]) & (squared[k] < max_length_squared)
      sure_masks[k] = if is_in_reach { sure_masks[k] } else { 0 }
    }
  }

  var firsts = [u32(0); lanes], seconds = [u32(0); lanes], thirds = [u32(0); lanes], doubts: u32 = 0
  for k in 0..lanes {
    // Turn the four round by two places and then by one, to bring the largest to the front.
    (early, late) = (greater(x[k].abs(), y[k].abs()), greater(z[k].abs(), w[k].abs()))
    (p, q, r, s) = if late > early { (z[k], w[k], x[k], y[k]) } else { (x[k], y[k], z[k], w[k]) }
    is_odd = q.abs() > p.abs()
    (largest, first, second, third) = if is_odd { (q, r, s, p) } else { (p, q, r, s) }
    index: u32 = (if late > early { u32(2) } else { 0 }) | (if is_odd { u32(1) } else { 0 })

    scale = if largest < 0.0 { -scales[k] } else { scales[k] }
    a = fixed_point(first * scale + @bias[k])
    b = fixed_point(second * scale + @bias[k])
    c = fixed_point(third * scale + @bias[k])

    // Narrowing keeps numbers in order, but may make two of them equal.
    is_untied = (early != late) & (p.abs() != q.abs())
    mask = sure_masks[k]
    is_sure = is_untied & (a & mask != 0) & (b & mask != 0) & (c & mask != 0)
    doubts |= if is_sure { 0 } else { u32(1) << k }

    shift = Int(@fraction_bits[k])
    (firsts[k], seconds[k], thirds[k]) =
      ((a >> shift << index_bits) | index, b >> shift, c >> shift)
  }

  var fields = [u64(0); lanes]
  for k in 0..lanes {
    fields[k] =
      u64(firsts[k]) | (u64(seconds[k]) <<% @second_shift[k]) | (u64(thirds[k]) <<% @third_shift[k])
  }

  Estimates { fields, doubts }
}

// Only a lane that's in doubt can have a NaN. Dropping it takes one instruction, where `bits` would
// spend two on making it standard.
inline fn fixed_point(estimate: F32) -> u32 { greater(1.0, estimate).bits() & estimate_mask }

// This is one instruction, unlike `max`, since it gives a if either is NaN.
inline fn greater(a: F32, b: F32) -> F32 {
  if b > a { b } else { a }
}
