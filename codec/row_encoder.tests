import random
import ./plain

// Returns how many lanes were settled by their estimates.
fn expect_exact_or_doubted(bits: Int, joints: [Quaternion]) -> Int {
  row = RowEncoder(List.filled(lanes, RotationFormat.with_bits(bits)), 0)
  estimates = row.estimate(row.load(joints))
  for lane, joint in joints {
    if (estimates.doubts >> lane) & 1 == 0 {
      codes = [estimates.first, estimates.second, estimates.third]
      fixed = codes.map(piece => u64(piece[lane]) % (1 << estimate_bits))
      first = fixed[0] >> (estimate_bits - bits - 2)
      (second, third) = (fixed[1] >> (estimate_bits - bits), fixed[2] >> (estimate_bits - bits))
      expect first + ((second + (third << bits)) << (2 + bits)) == plain.rotation_field(bits, joint)
    }
  }

  lanes - estimates.doubts.count_ones()
}

fn turned(c: [F64], length: F64, edit rng: random.Rng) -> Quaternion {
  first = rng.below(4)
  parts = List.filled_by(4, i => c[(first + i) % 4] * length)
  Quaternion { x: parts[0], y: parts[1], z: parts[2], w: parts[3] }
}

// The error is greatest in a large component, with a length that only just passes for 1. So this
// has one near 1/√2, which is within a few margins of the end of its code.
fn near_the_margin(bits: Int, length: F64, edit rng: random.Rng) -> Quaternion {
  zero = (1 << (bits - 1)) - 1
  nudge = (rng.float() - 0.5) * 12.0 / F64(1 << (estimate_bits - bits))
  steps = F64(zero - 1 - rng.below(zero / 8 + 1)) + 0.5 + nudge
  c = [1.0, -1.0][rng.below(2)] * steps / (F64(zero) * 2.0.sqrt())
  turned([(1.0 - c * c).sqrt(), c, 0.0, 0.0], length, edit rng)
}

test "an estimate that's trusted is exact, however near it is to another code" (seed: u32) {
  var rng = random.new(seed), settled = 0
  for bits in 4..=20 {
    for length in [1.0, -1.0 - 2.7e-7, 1.0 - 2.7e-7, 1.0 + 6e-7, 0.707_1, -3e-9, 9e8] {
      joints = List.filled_by(lanes, _ => near_the_margin(bits, length, edit rng))
      settled += expect_exact_or_doubted(bits, joints)
    }
  }

  expect settled > 100
}

test "a component that's largest by less than an F32 can tell is doubted" (seed: u32) {
  var rng = random.new(seed)
  joints = List.filled_by(lanes, lane => {
    var c = [0.7, 0.1, -0.1, 0.1]
    c[1 + lane % 3] = -0.7 - 1e-12
    turned(c, 1.0, edit rng)
  })

  expect expect_exact_or_doubted(9, joints) == 0
}

// Doubting every lane would give the right fields too, but slowly.
test "nearly all ordinary joints are settled by their estimates" {
  var rng = random.new(1), settled = 0
  length = each(1.0, 3.0)
  for _ in 0..100 {
    joints = List.filled_by(lanes, _ => {
      c = List.filled_by(4, _ => rng.normal())
      turned(c, length / c.sum(part => part * part).sqrt(), edit rng)
    })

    settled += expect_exact_or_doubted(11, joints)
  }

  expect settled > 98 * lanes
  expect expect_exact_or_doubted(11, List.filled(lanes, Quaternion.identity())) == lanes
}
