import random
import ./plain
import ./samples

fn quaternion(c: [F64]) -> Quaternion { Quaternion { x: c[0], y: c[1], z: c[2], w: c[3] } }

fn round_trip(format: RotationFormat, rotation: Quaternion) -> Quaternion {
  var writer = BitWriter()
  format.write(edit writer, rotation)
  expect writer.bit_count == format.bits()
  var reader = BitReader(writer.bytes())
  format.read(edit reader)
}

// The smallest-three method in its textbook form.
fn plain_field(components: [F64], bits: Int) -> u64 {
  var largest = 0
  for i in 1..4 {
    if components[i].abs() > components[largest].abs() { largest = i }
  }

  length = components.map(c => c * c).sum().sqrt() * components[largest].sign()
  limit = 0.5.sqrt()
  var field = 0
  for i in reverse 1..4 {
    fraction = (components[(largest + i) % 4] / length + limit) / (2.0 * limit)
    code = (fraction * F64(2.pow(bits) - 2)).round().to_int() else panic("it's finite")
    field = field * 2.pow(bits) + code
  }

  u64(field * 4 + largest)
}

// Returns the angle by which the rotation was moved.
fn expect_close(format: RotationFormat, components: [F64]) -> F64 {
  rotation = quaternion(components)
  back = round_trip(format, rotation)
  expect back.angle_to(rotation) <= format.max_error()
  expect back.length().is_near(1.0, 1e-14)
  expect round_trip(format, quaternion(components.map(c => -c))) == back
  back.angle_to(rotation)
}

test "the format, worked by hand" {
  // y is largest, and negative. So z, w and x become 0, -0.48 and 0.36, which are 0, -5 and 4 steps
  // of 0.101 from the middle code, 7.
  var writer = BitWriter()
  RotationFormat.with_bits(4).write(edit writer, quaternion([-0.36, -0.8, 0.0, 0.48]))
  var reader = BitReader(writer.bytes())
  expect reader.read(14) == 0b1011_0010_0111_01
}

test "random rotations match a plain version, and come back within the stated error" {
  var rng = random.new(1)
  for bits in min_bits..=max_bits {
    format = RotationFormat.with_bits(bits)
    for _ in 0..500 {
      components = List.filled_by(4, _ => rng.normal())
      expect format.encode(quaternion(components)) == plain_field(components, bits)
      _ = expect_close(format, components)
    }
  }
}

test "every tie between components, with every sign" {
  values = [-1.0, -0.5, 0.0, 0.5, 1.0]
  for bits in min_bits..=max_bits {
    format = RotationFormat.with_bits(bits)
    for n in 0..625 {
      components = List.filled_by(4, i => values[n / 5.pow(i) % 5])
      if components.any(c => c != 0.0) {
        expect format.encode(quaternion(components)) == plain_field(components, bits)
        _ = expect_close(format, components)
      }
    }
  }
}

// The error is worst where all four components are near 1/2, and three are halfway between steps.
test "the worst rotations are within the stated error, and come close to it" {
  for bits in min_bits..=max_bits {
    format = RotationFormat.with_bits(bits)
    step = 2.0.sqrt() / F64(2.pow(bits) - 2)
    halfway = ((0.5 / step - 0.5).floor() + 0.5) * step
    var worst = 0.0
    for c in [halfway - 1e-13, halfway + 1e-13] {
      worst = max(worst, expect_close(format, [c, c, c, (1.0 - 3.0 * c * c).sqrt()]))
    }

    expect worst > format.max_error() * if bits < 8 { 0.6 } else { 0.95 }
  }
}

test "any quaternion is refused or comes back close" (components: [F64; 4], bits: ComponentBits) {
  format = RotationFormat.with_bits(bits)
  if quaternion(components).is_rotation() {
    _ = expect_close(format, components)
  } else {
    expect round_trip(format, quaternion(components)) fails WriteError.not_a_rotation
  }
}

test "a quaternion's length doesn't matter" {
  for length in [1.5e-154, 0.999, 1.3e154] {
    _ = expect_close(RotationFormat.with_bits(20), [0.1, -0.7, 0.7, 0.1].map(c => c * length))
  }
}

test "a joint at rest comes back exactly" (bits: ComponentBits) {
  expect round_trip(RotationFormat.with_bits(bits), Quaternion.identity()) == Quaternion.identity()
}

test "what isn't a rotation is refused, and nothing is written" {
  var writer = BitWriter()
  for c in [0.0, F64.nan(), F64.infinity()] {
    expect RotationFormat.with_bits(9)
      .write(edit writer, quaternion([0.0, c, 0.0, 0.0])) fails :not_a_rotation
  }

  expect writer.bit_count == 0
}

test "every 14-bit field is read as a rotation, or refused and not consumed" {
  var writer = BitWriter()
  for field in 0..1 << 14 {
    writer.clear()
    writer.write(u64(field), 14)
    var reader = BitReader(writer.bytes())
    steps = [2, 6, 10].map(shift => (field >> shift) % 16 - 7)
    if steps.has(8) or steps.sum(n => n * n) > 2 * 7 * 7 {
      expect RotationFormat.with_bits(4).read(edit reader) fails :impossible_value(0)
      expect reader.position == 0
    } else {
      expect RotationFormat.with_bits(4).read(edit reader).length().is_near(1.0, 1e-14)
    }
  }
}

fn bits_for(degrees: F64) -> Int { RotationFormat(degrees.to_radians()).bits() }

test bits_for {
  90.0   => 14
  1.0    => 29
  0.5    => 32
  0.1    => 38
  0.0003 => 62
}

test "a precision that's out of reach is refused" {
  for max_error in [1e-6, 0.0, -1.0, F64.nan()] {
    expect RotationFormat(max_error) fails AngleTooSmall {}
  }
}

test "rotations are written exactly as they first were" (seed: u32) {
  var rng = random.new(seed), writer = BitWriter()
  for bits in min_bits..=max_bits {
    format = RotationFormat.with_bits(bits)
    for _ in 0..20 {
      rotation = samples.rotation(bits, edit rng)
      writer.clear()
      format.write(edit writer, rotation)
      var reader = BitReader(writer.bytes())
      expect reader.read(format.bits()) == plain.rotation_field(bits, rotation)
    }
  }
}

test "fields are read exactly as they first were" (seed: u32) {
  var rng = random.new(seed), writer = BitWriter()
  for bits in min_bits..=max_bits {
    format = RotationFormat.with_bits(bits)
    for _ in 0..20 {
      field = samples.rotation_field(bits, edit rng)
      writer.clear()
      writer.write(field, format.bits())
      var reader = BitReader(writer.bytes())
      if plain.rotation(bits, field) is some(expected) {
        expect plain.is_same(format.read(edit reader), expected)
      } else {
        expect format.read(edit reader) fails :impossible_value(0)
      }
    }
  }
}

// The error is greatest in a large component, with a length that only just passes for 1.
test "an estimate is exact or refused, however near it is to another code" (seed: u32) {
  var rng = random.new(seed), trusted = 0
  for bits in min_bits..=max_bits {
    format = RotationFormat.with_bits(bits)
    zero = format.zero_code()
    for _ in 0..50 {
      steps = F64(zero - 1 - rng.below(zero / 8 + 1)) + 0.5 + (rng.float() - 0.5) / 512.0
      c = [1.0, -1.0][rng.below(2)] * steps * format.step()
      length = 1.0 + [0.499, -0.499, 0.0, 1.5][rng.below(4)] * grids[bits].unit_tolerance
      rotation = quaternion([0.0, (1.0 - c * c).sqrt() * length, 0.0, c * length])
      if format.estimate(rotation) is some(field) {
        expect field == plain.rotation_field(bits, rotation)
        trusted += 1
      }
    }
  }

  expect trusted > 100
}
