// Follows single bits through the shifts, masks, loads and stores of the writer and the reader.

part of bits

// Whether the word's lowest bits, this many, are those of the bytes from a position on.
spec fn matches(word: u64, bytes: [u8], at: Int, count: Int) -> Bool {
  every i in 0..count { has_bit(word, i) == bit_at(bytes, at + i) }
}

proof fn same_bits_are_equal(a: u64, b: u64) {
  require every i in 0..64 { has_bit(a, i) == has_bit(b, i) }

  claim a == b by bits
}

proof fn bit_of_right_shift(word: u64, n: Int, i: Int) {
  require 0 <= n < 64, 0 <= i

  claim has_bit(word >> n, i) == has_bit(word, i + n)
}

proof fn bit_of_left_shift(word: u64, n: Int, i: Int) {
  require 0 <= n < 64, i < 64

  claim has_bit(word <<% n, i) == has_bit(word, i - n)
}

proof fn bit_of_or(a: u64, b: u64, i: Int) {
  claim has_bit(a | b, i) == (has_bit(a, i) or has_bit(b, i))
}

proof fn bit_of_mask(word: u64, width: Width, i: Int) {
  claim has_bit(word & low_bits(width), i) == (i < width and has_bit(word, i))
}

proof fn bit_of_byte(word: u64, i: Int) {
  require 0 <= i < 64

  claim has_bit(byte_of(word, i / 8), i % 8) == has_bit(word, i)
}

proof fn top_bit_is_last(byte: u8) {
  require byte != 0

  spec top = u64(byte).bit_width() - 1
  claim 0 <= top < 8 and has_bit(byte, top)
  claim every i in 0..8 { i <= top or not has_bit(byte, i) }
}

proof fn same_bytes_match(word: u64, bytes: [u8], offset: Int) {
  require 0 <= offset, every k in 0..8 { byte_of(word, k) == byte_or_zero(bytes, offset + k) }

  claim matches(word, bytes, 8 * offset, word_bits)

  prove every i in 0..64 { has_bit(word, i) == bit_at(bytes, 8 * offset + i) } by {
    bit_of_byte(word, i)
    prove byte_of(word, i / 8) == byte_or_zero(bytes, offset + i / 8)
  }
}

proof fn shifted_right(word: u64, bytes: [u8], at: Int, count: Int, n: Int) {
  require matches(word, bytes, at, count), 0 <= n < 64

  claim matches(word >> n, bytes, at + n, count - n)

  prove every i in 0..count - n { has_bit(word >> n, i) == bit_at(bytes, at + n + i) } by {
    bit_of_right_shift(word, n, i)
  }
}

// A word from the next byte on has the bits that shifting the first one lost.
proof fn joined(low: u64, high: u64, bytes: [u8], offset: Int, shift: Int) {
  require 0 <= shift < 8, matches(low, bytes, 8 * offset + shift, 64 - shift)
  require low <= u64.max_value() >> shift, matches(high, bytes, 8 * (offset + 1), 64)

  claim matches(low | (high <<% (8 - shift)), bytes, 8 * offset + shift, 64)

  prove every i in 0..64 {
    has_bit(low | (high <<% (8 - shift)), i) == bit_at(bytes, 8 * offset + shift + i)
  } by {
    bit_of_or(low, high <<% (8 - shift), i)
    bit_of_left_shift(high, 8 - shift, i)
    prove if i >= 64 - shift { not has_bit(low, i) }
  }
}

proof fn masked(word: u64, bytes: [u8], at: Int, width: Width) {
  require matches(word, bytes, at, width)

  claim word & low_bits(width) == field_at(bytes, at, width)

  prove every i in 0..64 {
    has_bit(word & low_bits(width), i) == has_bit(field_at(bytes, at, width), i)
  } by {
    bit_of_mask(word, width, i)
  }

  same_bits_are_equal(word & low_bits(width), field_at(bytes, at, width))
}

internal proof fn field_fits(bytes: [u8], at: Int, width: Width) {
  claim field_at(bytes, at, width) < 1 << width

  masked(field_at(bytes, at, width), bytes, at, width)
}
