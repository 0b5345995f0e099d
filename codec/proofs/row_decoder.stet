// Proves that each lane decodes its own joint's field, as RotationFormat.decode would.

part of row_decoder

spec fn Components.lane(self, k: Word) -> Quaternion {
  Quaternion { x: @x[k], y: @y[k], z: @z[k], w: @w[k] }
}

spec fn RowDecoder.joint(self, k: Word) -> Int {
  joint_in(k, @first, min(@formats.size, max_list_size))
}

// Whether the lane's tables are for its joint.
spec fn RowDecoder.suits(self, k: Word) -> Bool {
  @formats.get(@joint(k)) is some(format)
    and @offset + word_bits * @head_word[k] + @head_shift[k]
      == @root_bits + bits_of(@formats[..@joint(k)])
    and @tail_word[k] == @head_word[k] + 1
    and @tail_shift[k] == min(word_bits - @head_shift[k], word_bits - 1)
    and @component_bits[k] == format.component_bits
    and @code_mask[k] == (1 << format.component_bits) - 1
    and identical(@biased_zero[k], two_to_52 + F64(format.zero_code()))
    and identical(@max_steps[k], F64(format.zero_code()))
    and identical(@step[k], format.step())
    and identical(@whole[k], F64(format.whole()))
    and identical((@inverse_high[k], @inverse_low[k]), inverse_of(F64(format.whole())))
}

spec fn RowDecoder.unpacked(self, k: Word, words: Row) -> u64 {
  (words[@head_word[k]] >> @head_shift[k]) | (words[@tail_word[k]] <<% @tail_shift[k])
}

type Small = Int where -(1 << 20) <= it <= 1 << 20
type Large = Int where -(1 << 42) <= it <= 1 << 42

fn is_exactly(x: F64, n: Int) -> Bool { x.bits() == F64(n).bits() }

fn is_exact_when_biased(code: Small, zero: Small) -> Bool {
  is_exactly(biased(u64.wrap(code)) - (two_to_52 + F64(zero)), code - zero)
}

fn is_exact_less_square(total: Large, a: Small) -> Bool {
  is_exactly((-F64(a)).mul_add(F64(a), F64(total)), total - a * a)
}

fn is_exact_difference(a: Large, b: Large) -> Bool { is_exactly(F64(a) - F64(b), a - b) }

fn is_exact_quotient(bits: ComponentBits, missing: Int) -> Bool {
  whole = RotationFormat.with_bits(bits).whole()
  (high, low) = inverse_of(F64(whole))
  missing > whole or quotient(F64(missing), high, low).bits() == (F64(missing) / F64(whole)).bits()
}

proof fn RowDecoder.lanes_are_decoded(
  self,
  reader: BitReader,
  words: Row,
  fields: [u64; lanes],
  components: Components,
) {
  require whole_numbers_are_exact(), reader.has_row(@offset, words)
  require every k in 0..lanes {
    fields[k] == @unpacked(k, words)
      and identical(@rebuild_lane(k, fields[k]), (components.lane(k), false))
  }

  claim every k in 0..lanes {
    is_decoded(reader, @root_bits, @formats, @joint(k), components.lane(k))
  } by {
    format = @formats[@joint(k)]
    reader.field_in_row(@offset, words, @head_word[k], @head_shift[k], format.bits())
    @lane_is_decoded(k, format, fields[k])
  }
}

proof fn RowDecoder.lane_is_decoded(self, k: Word, format: RotationFormat, both: u64) {
  require whole_numbers_are_exact(), @formats.get(@joint(k)) == format, not @rebuild_lane(k, both).1

  spec field = both & ((u64(1) << format.bits()) - 1)
  claim format.decode(field) is some(back) and identical(@rebuild_lane(k, both).0, back)

  prove @suits(k)
  format.grid_is_right()
  ignores_high_bits(format.component_bits, both)
  (codes, bits, mask) =
    (both >> index_bits, format.component_bits, (u64(1) << format.component_bits) - 1)
  zero = format.zero_code()
  prove 7 <= zero < 1 << 19 and mask < 1 << 20
  code_is_exact(codes & mask, zero)
  code_is_exact((codes >> bits) & mask, zero)
  code_is_exact((codes >> bits >> bits) & mask, zero)
  (a, b, c) = (
    Int(codes & mask) - zero,
    Int((codes >> bits) & mask) - zero,
    Int((codes >> bits >> bits) & mask) - zero,
  )
  missing_is_exact(format, a, b, c)
}

proof fn ignores_high_bits(bits: ComponentBits, both: u64) {
  spec (field, mask) = (both & ((u64(1) << (index_bits + 3 * bits)) - 1), (u64(1) << bits) - 1)
  spec (own, all) = (field >> index_bits, both >> index_bits)
  claim field & 3 == both & 3 and own & mask == all & mask
  claim (own >> bits) & mask == (all >> bits) & mask
    and (own >> bits >> bits) & mask == (all >> bits >> bits) & mask
}

proof fn code_is_exact(code: u64, zero: Int) {
  require whole_numbers_are_exact(), code < 1 << 20, 0 <= zero < 1 << 19

  claim identical(biased(code) - (two_to_52 + F64(zero)), F64(Int(code) - zero))
  claim (F64(Int(code) - zero) > F64(zero)) == (Int(code) - zero > zero)

  prove is_exact_when_biased(Int(code), zero)
}

proof fn missing_is_exact(format: RotationFormat, a: Small, b: Small, c: Small) {
  require whole_numbers_are_exact(), a < 1 << 20, b < 1 << 20, c < 1 << 20

  spec (whole, inverse) = (F64(format.whole()), inverse_of(F64(format.whole())))
  spec missing =
    (-F64(c)).mul_add(F64(c), (-F64(b)).mul_add(F64(b), (-F64(a)).mul_add(F64(a), whole)))
  claim identical(missing, whole - F64(a * a + b * b + c * c))
  claim missing < 0.0 or identical(quotient(missing, inverse.0, inverse.1), missing / whole)

  total = format.whole()
  prove is_exact_less_square(total, a)
  prove is_exact_less_square(total - a * a - b * b, c)
  left = total - a * a - b * b - c * c
  if left >= 0 { prove is_exact_quotient(format.component_bits, left) } else { prove missing < 0.0 }
}
