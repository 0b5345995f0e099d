// Writes and reads fields of any width from 0 to 64 bits.
//
// A stream is its fields, lowest bit first, with nothing between them. After the last comes a 1
// bit, the end mark, and then zeros up to a whole byte. Without the mark, a reader couldn't tell
// those zeros from data.

part proofs/bits

internal const word_bits = 64
const word_bytes = 8

// The buffer is lengthened by this many spare bytes, so that few writes have to do it.
const growth_bytes = 4096

// A row is the words that fill the widest vector. Its last is kept empty, so that its bits still
// fit when they're moved to follow those in the accumulator.
internal const row_words = 8
internal const max_row_bits = (row_words - 1) * word_bits
const row_bytes = row_words * word_bytes

internal type Row = [u64; row_words]
internal type RowBits = Int where 0 <= it <= max_row_bits

pub type Width = Int where 0 <= it <= word_bits

// Bit i of some bytes, counting from the lowest bit of the first.
pub spec fn bit_at(bytes: [u8], i: Int) -> Bool {
  0 <= i < 8 * bytes.size and has_bit(bytes[i / 8], i % 8)
}

// The unsigned integer that has these bits of the bytes, lowest first.
pub spec fn field_at(bytes: [u8], at: Int, width: Int) -> u64 {
  opaque

  require 0 <= width <= word_bits
  decreases width

  claim every i in 0..word_bits { has_bit(result, i) == (i < width and bit_at(bytes, at + i)) }

  if width == 0 { return 0 }
  proof set_bit_if(field_at(bytes, at, width - 1), width - 1, bit_at(bytes, at + width - 1))
  field_at(bytes, at, width - 1)
    | (if bit_at(bytes, at + width - 1) { u64(1) <<% (width - 1) } else { 0 })
}

internal spec fn row_bit(words: Row, i: Int) -> Bool {
  0 <= i < row_words * word_bits and has_bit(words[i / word_bits], i % word_bits)
}

internal spec fn row_holds(words: Row, at: Int, field: u64, width: Width) -> Bool {
  field < 1 << width and every i in 0..width { row_bit(words, at + i) == has_bit(field, i) }
}

internal spec fn is_clear_from(words: Row, bits: Int) -> Bool {
  every i in bits..row_words * word_bits { not row_bit(words, i) }
}

// Whether this is the last bit that's 1.
pub spec fn ends_at(bytes: [u8], mark: Int) -> Bool {
  bit_at(bytes, mark) and every i in mark + 1..8 * bytes.size { not bit_at(bytes, i) }
}

// Whether two's complement can hold the integer in this many bits.
pub spec fn fits_signed(value: Int, width: Width) -> Bool {
  if width == 0 { value == 0 } else { -(1 << (width - 1)) <= value < 1 << (width - 1) }
}

// The bits that stand for a signed integer.
pub spec fn signed_field(value: Int, width: Width) -> Int {
  if value < 0 { value + (1 << width) } else { value }
}

pub type WriteError = too_wide(Width) | out_of_range | not_a_rotation

pub WriteError is Shown {
  fn text(self) -> Text {
    match self {
      :too_wide(width) => "the integer doesn't fit in a {width}-bit field"
      :out_of_range => "the number is outside its range"
      :not_a_rotation => "the quaternion isn't a rotation, since its length is 0 or isn't finite"
    }
  }
}

// Bits gather in the accumulator, and move to the buffer when they fill a word. The buffer always
// has room for a row, starting with the word that's being gathered.
pub type BitWriter { buffer: List<u8>, accumulator: u64, pub readonly bit_count: Size }
  where word_offset(bit_count) + row_bytes <= buffer.size
  claim @accumulator < 1 << (@bit_count % word_bits)

// Bit i of what has been written.
pub spec fn BitWriter.bit(self, i: Int) -> Bool {
  gathered_from = @bit_count / word_bits * word_bits
  if i < gathered_from { bit_at(@buffer, i) } else { has_bit(@accumulator, i - gathered_from) }
}

pub spec fn BitWriter.buffer_size(self) -> Size { @buffer.size }

// Whether it has all of the earlier writer's bits, and has lost no memory.
pub spec fn BitWriter.keeps(self, earlier: BitWriter) -> Bool {
  @buffer.size >= earlier.buffer.size
    and every i in 0..earlier.bit_count { @bit(i) == earlier.bit(i) }
}

// Whether it has this many bits after the earlier writer's. Its buffer has grown only if there was
// no room for them.
pub spec fn BitWriter.extends(self, earlier: BitWriter, bits: Int) -> Bool {
  @bit_count == earlier.bit_count + bits
    and @keeps(earlier)
    and if earlier.has_room(bits) { @buffer.size == earlier.buffer.size }
}

// Whether the field has been written at this position.
pub spec fn BitWriter.holds(self, at: Int, field: u64, width: Width) -> Bool {
  0 <= at
    and at + width <= @bit_count
    and field < 1 << width
    and every i in 0..width { @bit(at + i) == has_bit(field, i) }
}

// Whether it's the earlier writer with one more field.
pub spec fn BitWriter.adds(self, earlier: BitWriter, field: u64, width: Width) -> Bool {
  @extends(earlier, width) and @holds(earlier.bit_count, field, width)
}

// Whether the bytes are what has been written, then the end mark, and then only zeros.
pub spec fn BitWriter.is_saved_as(self, bytes: [u8]) -> Bool {
  (every i in 0..@bit_count { bit_at(bytes, i) == @bit(i) }) and ends_at(bytes, @bit_count)
}

pub fn BitWriter.new() -> BitWriter {
  claim result.bit_count == 0

  BitWriter { buffer: List.filled(row_bytes, u8(0)), accumulator: 0, bit_count: 0 }
}

// Makes room for this many more bits, so that writing them allocates nothing. Without it, the
// buffer grows as a List does.
pub inline fn BitWriter.reserve(edit self, bits: Size) {
  claim @has_room(bits) and @bit_count == old @bit_count and @keeps(old self)
  claim if (old self).has_room(bits) { identical(self, old self) and grow never called }

  needed = word_offset(@bit_count + bits) + row_bytes
  if needed > @buffer.size { grow(edit @buffer, needed) }
}

// This is the only allocation in any write. `never allocates` can't have a condition, so each write
// claims that this isn't called if there's room, and its other helpers claim `never allocates`.
internal inline fn grow(edit buffer: List<u8>, needed: Int) {
  buffer.grow_to(needed + growth_bytes, 0)
}

pub inline fn BitWriter.write(edit self, value: u64, width: Width) fails WriteError {
  claim never panics
  claim fails == (value >= 1 << width)
  claim if fails { identical(self, old self) } else { @adds(old self, value, width) }
  claim if (old self).has_room(width) { grow never called }

  if value > low_bits(width) { fail :too_wide(width) }
  @append(value, width)
}

// Writes in two's complement, so 8 bits hold -128 to 127.
pub inline fn BitWriter.write_signed(edit self, value: Int, width: Width) fails WriteError {
  claim never panics
  claim fails == not fits_signed(value, width)
  claim if fails {
    identical(self, old self)
  } else {
    @adds(old self, u64(signed_field(value, width)), width)
  }

  claim if (old self).has_room(width) { grow never called }

  proof signed_field_is_low_bits(value, width)
  field = u64.wrap(value) & low_bits(width)
  if sign_extended(field, width) != value { fail :too_wide(width) }
  @append(field, width)
}

// Returns the stream so far. Writing can go on afterward, so a take can be saved as it's recorded.
pub fn BitWriter.bytes(edit self) -> edit [u8] {
  @mark_end()
  @buffer[..@bit_count / 8 + 1]
}

// The mark goes only in the buffer, where the next full word will replace it.
inline fn BitWriter.mark_end(edit self) {
  claim never allocates
  claim @extends(old self, 0) and @is_saved_as(@buffer[..@bit_count / 8 + 1])

  end_mark = u64(1) << (@bit_count % word_bits)
  @buffer.store_le64(word_offset(@bit_count), @accumulator | end_mark)
  proof marked(@accumulator, @bit_count % word_bits)
}

// Starts an empty stream, and keeps the memory for it.
pub fn BitWriter.clear(edit self) {
  claim never allocates
  claim @bit_count == 0 and @has_room(old @bit_count)
  claim @buffer_size() == (old self).buffer_size()

  @accumulator = 0
  @bit_count = 0
}

// Whether this many more bits can be written without growing the buffer.
pub spec fn BitWriter.has_room(self, bits: Int) -> Bool {
  (@bit_count + bits) / word_bits * word_bytes + row_bytes <= @buffer.size
}

// Writes a field that's known to fit its width. Only one that fills a word can need more room.
internal inline fn BitWriter.append(edit self, value: u64, width: Width) {
  proved require value < 1 << width

  claim @adds(old self, value, width)
  claim if (old self).has_room(width) { grow never called }

  if @bit_count % word_bits + width >= word_bits { @reserve(width) }
  @put(value, width)
}

// Writes a field that's known to fit its width, into room that has been reserved.
internal inline fn BitWriter.put(edit self, value: u64, width: Width) {
  proved require value < 1 << width

  claim never allocates
  claim @adds(old self, value, width)

  proof gathered_bits(@accumulator, @bit_count % word_bits, value, width)
  used = @bit_count % word_bits
  var gathered = @accumulator | (value <<% used)
  if used + width >= word_bits {
    @buffer.store_le64(word_offset(@bit_count), gathered)
    proof stored(old @buffer, @buffer, word_offset(@bit_count), gathered)

    // This takes two shifts, since one can't move all 64 bits.
    gathered = (value >> 1) >> (word_bits - 1 - used)
  }

  @accumulator = gathered
  @bit_count += width
}

// Does what `put` would with each word in turn.
internal inline fn BitWriter.put_row(edit self, words: Row, bits: RowBits) {
  proved require is_clear_from(words, bits)

  claim never allocates
  claim @extends(old self, bits)
  claim every i in 0..bits { @bit(old @bit_count + i) == row_bit(words, i) }

  used = @bit_count % word_bits
  var carried = [u64(0); row_words], gathered = [u64(0); row_words], full = [u64(0); row_words]
  for k in 0..row_words { carried[k] = (words[k] >> 1) >> (word_bits - 1 - used) }
  for k in 0..row_words {
    gathered[k] = if k == 0 { @accumulator } else { carried[(k + row_words - 1) % row_words] }
  }

  for k in 0..row_words { full[k] = gathered[k] | (words[k] <<% used) }
  prove is_moved(full, @accumulator, used, words)
  proof moved_bits(full, @accumulator, used, words, bits)
  edit room = @buffer[word_offset(@bit_count)..][..row_bytes]
  for k in 0..row_words { room.store_le64(k * word_bytes, full[k]) }
  prove every k in 0..row_words {
    has_le64(@buffer, word_offset(@bit_count) + k * word_bytes, full[k])
  } by {
    cases k
  }

  proof stored_row(old @buffer, @buffer, word_offset(@bit_count), full)

  // Turning the row keeps it in its register. Reading full[last] would wait for memory.
  last = (used + bits) >> 6
  var turned = [u64(0); row_words]
  for k in 0..row_words { turned[k] = full[(last + k) & (row_words - 1)] }
  prove turned[0] == full[last]
  @accumulator = turned[0]
  @bit_count += bits
}

// A case's number is the position of the read that was refused.
pub type ReadError = no_end_mark | past_end(Size) | impossible_value(Size)

pub ReadError is Shown {
  fn text(self) -> Text {
    match self {
      :no_end_mark => "the bytes aren't a bit stream, since they have no end mark"
      :past_end(position) => "the read at bit {position} goes past the end of the stream"
      :impossible_value(position) => "no writer could have made the value at bit {position}"
    }
  }
}

// A word that's loaded from any byte has at least this many bits after any bit of that byte.
const max_held = word_bits - 7

// The accumulator has the bits from the position up to held_end, which is never past the stream's
// end, so one test tells that a field is both there and loaded. The reader borrows its bytes, so
// it's cheap to copy one as a bookmark.
pub type BitReader {
  bytes: [u8],
  accumulator: u64,
  held_end: Size,
  pub readonly position: Size,
  pub readonly bit_count: Size,
}
  where position <= held_end <= bit_count
    and held_end - position <= max_held
    and bit_count / 8 < bytes.size
  claim matches(@accumulator, @bytes, @position, @held_end - @position)

// The field that the next read of this width would return.
pub spec fn BitReader.next(self, width: Width) -> u64 { @field_ahead(0, width) }

pub spec fn BitReader.field_ahead(self, ahead: Int, width: Width) -> u64 {
  field_at(@bytes, @position + ahead, width)
}

// Whether the words are the bits from this far ahead on.
internal spec fn BitReader.has_row(self, ahead: Int, words: Row) -> Bool {
  every i in 0..row_words * word_bits { row_bit(words, i) == bit_at(@bytes, @position + ahead + i) }
}

// Whether it was made from bytes that the writer gave, as it is now.
pub spec fn BitReader.replays(self, writer: BitWriter) -> Bool {
  writer.is_saved_as(@bytes) and @bit_count == writer.bit_count
}

// Whether it's the earlier reader, moved on by this many bits.
pub spec fn BitReader.is_after(self, earlier: BitReader, bits: Int) -> Bool {
  @bytes == earlier.bytes
    and @bit_count == earlier.bit_count
    and @position == earlier.position + bits
}

// The end mark is the last 1 bit, so zeros after it, as in a file that was padded, do no harm.
pub fn BitReader.new(bytes: [u8]) -> BitReader fails ReadError {
  claim never panics
  claim never allocates
  claim fails == every byte in bytes { byte == 0 }
  claim if succeeds { result.bytes == bytes and result.position == 0 }
  claim if succeeds { ends_at(bytes, result.bit_count) }

  last = bytes.find_last_where(byte => byte != 0) else fail :no_end_mark
  bit_count = last * 8 + u64(bytes[last]).bit_width() - 1
  BitReader { bytes, accumulator: 0, held_end: 0, position: 0, bit_count }
}

pub fn BitReader.bits_left(self) -> Size { @bit_count - @position }

pub inline fn BitReader.read(edit self, width: Width) -> u64 fails ReadError {
  claim never panics
  claim never allocates
  claim fails == (old @position + width > @bit_count)
  claim if fails { identical(self, old self) } else { @is_after(old self, width) }
  claim if succeeds { result == (old self).next(width) }

  end = @position + width
  var value = @accumulator
  if end <= @held_end {
    @accumulator >>= width
  } else {
    if end > @bit_count { fail :past_end(@position) }
    (first_byte, shift) = (@position >> 3, @position & 7)
    value = load_word(@bytes, first_byte) >> shift
    if width <= max_held {
      @accumulator = value >> width
      @held_end = min(@position + max_held, @bit_count)
    } else {
      value |= load_word(@bytes, first_byte + 1) <<% (8 - shift)
      @held_end = end
    }
  }

  proof masked(value, @bytes, @position, width)
  @position = end
  value & low_bits(width)
}

pub inline fn BitReader.read_signed(edit self, width: Width) -> Int fails ReadError {
  claim never panics
  claim never allocates
  claim fails == (old @position + width > @bit_count)
  claim if fails { identical(self, old self) } else { @is_after(old self, width) }
  claim if succeeds {
    fits_signed(result, width) and signed_field(result, width) == (old self).next(width)
  }

  proof field_fits(@bytes, @position, width)
  sign_extended(@read(width), width)
}

// Returns the row that starts this many bits ahead, or none if the bytes end first. It may go on
// past the end mark.
internal inline fn BitReader.peek_row(self, ahead: Size) -> Row? {
  claim if result is some(words) { @has_row(ahead, words) }

  start = @position + ahead
  (first_byte, shift) = (start >> 3, start & 7)
  if first_byte >= @bytes.size - row_bytes { return none }
  window = @bytes[first_byte..][..row_bytes + 1]
  var low = [u64(0); row_words], high = [u64(0); row_words], words = [u64(0); row_words]
  for k in 0..row_words { low[k] = window.load_le64(k * word_bytes) }
  for k in 0..row_words { high[k] = window.load_le64(k * word_bytes + 1) }
  for k in 0..row_words { words[k] = (low[k] >> shift) | (high[k] <<% (8 - shift)) }
  prove every k in 0..row_words { matches(words[k], @bytes, start + k * word_bits, word_bits) } by {
    loaded_across(@bytes, first_byte, window, k, shift)
  }

  words
}

// Passes over bits that are known to be there.
internal inline fn BitReader.skip(edit self, bits: Size) {
  require bits <= @bits_left()

  @position += bits
  @held_end = @position
}

// A stream's last word may be short.
inline fn load_word(bytes: [u8], offset: Size) -> u64 {
  require offset <= bytes.size

  claim matches(result, bytes, 8 * offset, word_bits)

  if offset <= bytes.size - word_bytes {
    bytes.load_le64(offset)
  } else {
    bytes[offset..].load_le64_padded()
  }
}

// Returns the offset in bytes of the word that holds a bit.
fn word_offset(bit: Int) -> Int { (bit >> 6) * word_bytes }

// Returns the largest value of a width. A table is quicker than a shift, which needs a case for 64.
inline fn low_bits(width: Width) -> u64 {
  claim never allocates
  claim result == (1 << width) - 1

  masks[width]
}

const masks = all_masks()

fn all_masks() -> [u64; word_bits + 1] {
  var all = [u64(0); word_bits + 1]
  for width in 1..=word_bits { all[width] = u64.max_value() >> (word_bits - width) }
  all
}

fn sign_extended(field: u64, width: Width) -> Int {
  claim never allocates
  claim fits_signed(result, width)
  claim if field < 1 << width { signed_field(result, width) == field }

  if width == 0 { return 0 }
  Int.wrap(field <<% (word_bits - width)) >> (word_bits - width)
}
