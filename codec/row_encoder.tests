import random
import ./bits { BitWriter }
import ./plain

fn expect_fields(row: RowEncoder, words: Row, bits: Int, joints: [Quaternion]) {
  var writer = BitWriter(), plainly = BitWriter()
  writer.reserve(row.bits())
  writer.put_row(words, row.bits())
  for joint in joints[..row.end] {
    plainly.write(plain.rotation_field(bits, joint) else panic("it's a rotation"), 2 + 3 * bits)
  }

  expect writer.bytes() == plainly.bytes()
}

// Tries both ways of encoding a row, and returns whether the estimate settled it.
fn expect_exact_or_doubted(bits: Int, joints: [Quaternion]) -> Bool {
  row = RowEncoder(List.filled(joints.size, RotationFormat.with_bits(bits)), 0)
  expect_fields(row, row.encode_exactly(joints) else panic("they're rotations"), bits, joints)
  codes = row.estimate(row.load(joints)) else return false
  expect_fields(row, row.packing.pack([codes.first, codes.second, codes.third]), bits, joints)
  true
}

fn turned(c: [F64], length: F64, edit rng: random.Rng) -> Quaternion {
  first = rng.below(4)
  parts = List.filled_by(4, i => c[(first + i) % 4] * length)
  Quaternion { x: parts[0], y: parts[1], z: parts[2], w: parts[3] }
}

// The error is greatest in a large component, with a length that only just passes for 1. So this
// has one near 1/√2, which is within a few margins of the end of its code.
fn near_the_margin(bits: Int, length: F64, edit rng: random.Rng) -> Quaternion {
  zero = (1 << (bits - 1)) - 1
  nudge = (rng.float() - 0.5) * 12.0 / F64(1 << (estimate_bits - bits))
  steps = F64(zero - 1 - rng.below(zero / 8 + 1)) + 0.5 + nudge
  c = [1.0, -1.0][rng.below(2)] * steps / (F64(zero) * 2.0.sqrt())
  turned([(1.0 - c * c).sqrt(), c, 0.0, 0.0], length, edit rng)
}

// One doubt would hide what the other lanes' estimates were, so they all have the same joint.
test "an estimate that's trusted is exact, however near it is to another code" (seed: u32) {
  var rng = random.new(seed), settled = 0
  for bits in 4..=20 {
    for length in [1.0, -1.0 - 2.7e-7, 1.0 - 2.7e-7, 1.0 + 6e-7, 0.707_1, -3e-9, 9e8] {
      for _ in 0..4 {
        joints = List.filled(group_size, near_the_margin(bits, length, edit rng))
        settled += Int(expect_exact_or_doubted(bits, joints))
      }
    }
  }

  expect settled > 25
}

test "a component that's largest by less than an F32 can tell is doubted, in any lane" (seed: u32) {
  var rng = random.new(seed)
  for lane in 0..lanes {
    var c = [0.7, 0.1, -0.1, 0.1], joints = List.filled(lanes, Quaternion.identity())
    c[1 + rng.below(3)] = -0.7 - 1e-12
    joints[lane] = turned(c, 1.0, edit rng)
    expect not expect_exact_or_doubted(8, joints)
  }
}

// Doubting every row would give the right fields too, but slowly.
test "nearly all rows of ordinary joints are settled by their estimates" {
  var rng = random.new(1), settled = 0
  length = each(1.0, 3.0)
  for _ in 0..200 {
    joints = List.filled_by(lanes, _ => {
      c = List.filled_by(4, _ => rng.normal())
      turned(c, length / c.sum(part => part * part).sqrt(), edit rng)
    })

    settled += Int(expect_exact_or_doubted(8, joints))
  }

  expect settled > 190
  expect expect_exact_or_doubted(11, List.filled(lanes, Quaternion.identity()))
}

// The proof of the margin assumes these two facts, in floats_are_standard.
test "every F32 from 2^23 to 2^24 counts up in its low bits" {
  set_time_limit(120s)
  (first, end) = (F32(1 << 23).bits(), F32(1 << 24).bits())
  expect every bits in first - 1..end + 1 { counts_in_low_bits(F32.from_bits(bits)) }
}

test "narrowing rounds both signs alike, even halfway between two F32s" (x: F64, bits: u32) {
  halfway = (F64(F32.from_bits(bits)) + F64(F32.from_bits(bits +% 1))) / 2.0
  for value in [x, halfway, halfway.nextafter(0.0), halfway.nextafter(2.0 * halfway)] {
    expect narrows_like_its_negative(value)
  }
}
