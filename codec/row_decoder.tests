import random
import ./bits { BitWriter }
import ./plain
import ./samples

// Refusing every row would give the right poses too, but slowly.
test "a row is decoded exactly, unless a field in it is impossible" (seed: u32) {
  var rng = random.new(seed)
  for offset in 0..16 {
    (least, most) = [(4, 4), (20, 20), (4, 20)][rng.below(3)]
    bits = List.filled_by(group_size + rng.below(5), _ => least + rng.below(most - least + 1))
    formats = bits.map(each_bits => RotationFormat.with_bits(each_bits))
    fields = bits.map(each_bits => samples.rotation_field(each_bits, edit rng))
    var writer = BitWriter()
    writer.write(0, offset)
    for i, format in formats { writer.write(fields[i], format.bits()) }
    for _ in 0..row_words { writer.write(u64.max_value(), 64) }

    expected = List.filled_by(bits.size, i => plain.rotation(bits[i], fields[i]))
    var joints = List.filled(bits.size, Quaternion.identity())
    is_decoded = decoders_for(formats, offset)[0].decode(BitReader(writer.bytes()), edit joints)
    expect is_decoded == expected.all(rotation => rotation is not none)
    for i, joint in joints {
      kept = if is_decoded { expected[i] } else { none }
      expect plain.is_same(joint, kept else Quaternion.identity())
    }
  }
}

test "multiplying by the inverse gives just what dividing would" (seed: u32) {
  var rng = random.new(seed)
  for bits in 4..=20 {
    whole = RotationFormat.with_bits(bits).whole()
    (high, low) = inverse_of(F64(whole))
    for missing in [0, 1, whole / 2, whole] + List.filled_by(200, _ => rng.below(whole)) {
      expect quotient(F64(missing), high, low).bits() == (F64(missing) / F64(whole)).bits()
    }
  }
}

// The decoder's proof assumes these, in whole_numbers_are_exact. Zeros have to match in sign too.
test "whole numbers are exact in F64s" (a: Small, b: Small, total: Large, other: Large) {
  for small in [a, 0] {
    for large in [total, small * small, 0] {
      expect is_exact_less_square(large, small)
      expect is_exact_difference(large.abs(), other.abs()) and is_exact_difference(large, large)
    }

    expect is_exact_when_biased(small.abs(), b.abs()) and is_exact_when_biased(b.abs(), b.abs())
  }
}

test "every quotient of a coarse precision is exact" {
  for bits in 4..=10 {
    expect every missing in 0..1 << (2 * bits - 1) { is_exact_quotient(bits, missing) }
  }
}
