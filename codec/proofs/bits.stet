// Follows single bits through the shifts, masks, loads and stores of the writer and the reader.

part of bits

// Whether the word's lowest bits, this many, are those of the bytes from a position on.
spec fn matches(word: u64, bytes: [u8], at: Int, count: Int) -> Bool {
  every i in 0..count { has_bit(word, i) == bit_at(bytes, at + i) }
}

proof fn same_bits_are_equal(a: u64, b: u64) {
  require every i in 0..64 { has_bit(a, i) == has_bit(b, i) }

  claim a == b by bits
}

proof fn bit_of_mask(word: u64, width: Width, i: Int) {
  claim has_bit(word & low_bits(width), i) == (i < width and has_bit(word, i))
}

proof fn same_bytes_match(word: u64, bytes: [u8], offset: Int) {
  require 0 <= offset, every k in 0..8 { byte_of(word, k) == byte_or_zero(bytes, offset + k) }

  claim matches(word, bytes, 8 * offset, word_bits)
}

proof fn masked(word: u64, bytes: [u8], at: Int, width: Width) {
  require matches(word, bytes, at, width)

  claim word & low_bits(width) == field_at(bytes, at, width)

  prove every i in 0..64 {
    has_bit(word & low_bits(width), i) == has_bit(field_at(bytes, at, width), i)
  } by {
    bit_of_mask(word, width, i)
  }
}

internal proof fn field_fits(bytes: [u8], at: Int, width: Width) {
  claim field_at(bytes, at, width) < 1 << width
}

proof fn signed_field_is_low_bits(value: Int, width: Width) {
  require Int.min_value() <= value <= Int.max_value()

  spec field = u64.wrap(value) & low_bits(width)
  claim field < 1 << width
  claim if fits_signed(value, width) {
    field == signed_field(value, width) and sign_extended(field, width) == value
  }
}

// Storing a word gives the bytes its bits there, and leaves those before it alone.
proof fn stored(before: [u8], after: [u8], offset: Int, word: u64) {
  require has_le64(after, offset, word), before.size == after.size
  require every k in 0..offset { after[k] == before[k] }

  claim every i in 0..8 * offset { bit_at(after, i) == bit_at(before, i) }
  claim every i in 8 * offset..8 * offset + 64 { bit_at(after, i) == has_bit(word, i - 8 * offset) }
}

proof fn bit_above(word: u64, width: Int, i: Int) {
  require 0 <= width <= 64, word < 1 << width, width <= i

  claim not has_bit(word, i)
}

proof fn marked(word: u64, used: Int) {
  require 0 <= used < 64, word < 1 << used

  claim every i in 0..64 {
    has_bit(word | (u64(1) << used), i) == (i == used or i < used and has_bit(word, i))
  }
}

// A field goes after the bits that have been gathered, and what doesn't fit starts the next word.
proof fn gathered_bits(word: u64, used: Int, value: u64, width: Width) {
  require 0 <= used < 64, word < 1 << used, value < 1 << width

  spec full = word | (value <<% used)
  spec rest = (value >> 1) >> (63 - used)
  claim every i in 0..64 {
    has_bit(full, i) == if i < used { has_bit(word, i) } else { has_bit(value, i - used) }
  }

  claim every i in 0..64 { has_bit(rest, i) == has_bit(value, i + 64 - used) }
  claim if used + width < 64 { full < 1 << (used + width) } else { rest < 1 << (used + width - 64) }

  prove every i in 0..64 {
    has_bit(full, i) == if i < used { has_bit(word, i) } else { has_bit(value, i - used) }
  } by {
    if i >= used { bit_above(word, used, i) }
  }
}

// Whether `full` is the words, moved up to follow the bits that had been gathered.
spec fn is_moved(full: Row, gathered: u64, used: Int, words: Row) -> Bool {
  require 0 <= used < 64

  full[0] == gathered | (words[0] <<% used) and every k in 1..row_words {
    full[k] == ((words[k - 1] >> 1) >> (63 - used)) | (words[k] <<% used)
  }
}

proof fn moved_bits(full: Row, gathered: u64, used: Int, words: Row, bits: RowBits) {
  require 0 <= used < 64, gathered < 1 << used, is_moved(full, gathered, used, words)
  require is_clear_from(words, bits)

  claim every i in 0..512 {
    row_bit(full, i) == if i < used { has_bit(gathered, i) } else { row_bit(words, i - used) }
  }

  claim full[(used + bits) / 64] < 1 << ((used + bits) % 64)

  prove every i in 0..512 {
    row_bit(full, i) == if i < used { has_bit(gathered, i) } else { row_bit(words, i - used) }
  } by {
    k = i / 64
    if k == 0 { gathered_bits(gathered, used, words[0], 64) }
  }

  last = (used + bits) / 64

  fits_if_clear(full[last], (used + bits) % 64)
}

proof fn fits_if_clear(word: u64, width: Width) {
  require every i in width..64 { not has_bit(word, i) }

  claim word < 1 << width

  same_bits_are_equal(word & low_bits(width), word)
}

proof fn stored_row(before: [u8], after: [u8], offset: Int, words: Row) {
  require 0 <= offset,
    every k in 0..row_words { has_le64(after, offset + k * word_bytes, words[k]) }
  require before.size == after.size,
    offset <= after.size,
    every k in 0..offset { after[k] == before[k] }

  claim every i in 0..8 * offset { bit_at(after, i) == bit_at(before, i) }
  claim every i in 8 * offset..8 * offset + 512 {
    bit_at(after, i) == row_bit(words, i - 8 * offset)
  }

  prove every i in 8 * offset..8 * offset + 512 {
    bit_at(after, i) == row_bit(words, i - 8 * offset)
  } by {
    k = (i - 8 * offset) / 64
    stored(after, after, offset + k * word_bytes, words[k])
  }
}

// A reader that has come to a field gets what was written there.
pub proof fn BitReader.finds(self, writer: BitWriter, ahead: Int, field: u64, width: Width) {
  require @replays(writer), writer.holds(@position + ahead, field, width)

  claim @field_ahead(ahead, width) == field

  (bytes, at) = (@bytes, @position + ahead)
  prove every i in 0..word_bits { has_bit(field_at(bytes, at, width), i) == has_bit(field, i) } by {
    if i >= width { bit_above(field, width, i) }
  }
}

proof fn loaded_across(bytes: [u8], offset: Int, window: [u8], k: Int, shift: Int) {
  require 0 <= offset,
    offset + row_bytes + 1 <= bytes.size,
    window == bytes[offset..offset + row_bytes + 1]
  require 0 <= k < row_words, 0 <= shift < 8

  spec (low, high) = (window.load_le64(k * word_bytes), window.load_le64(k * word_bytes + 1))
  claim matches(
    (low >> shift) | (high <<% (8 - shift)),
    bytes,
    8 * offset + shift + k * word_bits,
    word_bits,
  )

  at = offset + k * word_bytes
  loaded_word_has_bytes(window, k * word_bytes + 1)
  same_bytes_match(low, bytes, at)
  same_bytes_match(high, bytes, at + 1)
}

// A field that starts in one of a row's words may end in the next. Its top bit is never needed.
internal proof fn BitReader.field_in_row(
  self,
  ahead: Int,
  words: Row,
  word: Int,
  shift: Int,
  width: Width,
) {
  require @has_row(ahead, words), 0 <= word < row_words - 1, 0 <= shift < 64, width < 64

  spec both = (words[word] >> shift) | (words[word + 1] <<% min(64 - shift, 63))
  claim both & ((u64(1) << width) - 1) == @field_ahead(ahead + 64 * word + shift, width)

  at = @position + ahead + 64 * word + shift

  masked(both, @bytes, at, width)
}
