data Field { value: u64, width: Width }

// Cuts a generated value down to its width.
fn Field.fitted(self) -> u64 {
  if @width == 0 { 0 } else { @value >> (64 - @width) }
}

fn written(fields: [Field]) -> List<u8> {
  var writer = BitWriter()
  for field in fields { writer.write(field.fitted(), field.width) }
  copy writer.bytes()
}

// Follows the format one bit at a time. A round trip alone would pass if the writer and the reader
// shared a mistake.
fn plainly_written(fields: [Field]) -> List<u8> {
  var bits = List<Bool>()
  for field in fields {
    for i in 0..field.width { bits.push((field.fitted() >> i) & 1 == 1) }
  }

  bits.push(true)
  var bytes = List.filled(bits.size.ceil_div(8), u8(0))
  for i, bit in bits {
    if bit { bytes[i / 8] |= u8(1) << (i % 8) }
  }

  bytes
}

test "the format, worked by hand" {
  var writer = BitWriter()
  expect writer.bytes() == [0b1]
  writer.write(0b101, 3)
  expect writer.bytes() == [0b1_101]
  writer.write(0b00110, 5)
  expect writer.bytes() == [0b00110_101, 0b1]
  writer.write(0x2ff, 10)
  expect writer.bytes() == [0b00110_101, 0xff, 0b1_10] and writer.bit_count == 18
}

test "the writer matches a plain version" (fields: List<Field>) {
  expect written(fields) == plainly_written(fields)
}

test "a value that's too wide is refused, and leaves the stream as it was" {
  var writer = BitWriter()
  writer.write(5, 3)
  for width in 0..64 {
    expect writer.write(u64(1) << width, width) fails :too_wide(width)
  }

  expect writer.bytes() == [0b1_101]
}

test "a cleared writer keeps nothing of its last stream" (first: List<Field>, second: List<Field>) {
  var writer = BitWriter()
  for field in first { writer.write(field.fitted(), field.width) }
  writer.clear()
  for field in second { writer.write(field.fitted(), field.width) }
  expect writer.bytes() == plainly_written(second)
}

test "a stream outgrows its buffer several times" {
  fields =
    List.filled_by(4000, i => Field { value: u64(i) *% 0x9e37_79b9_7f4a_7c15, width: i % 65 })
  expect written(fields) == plainly_written(fields)
}

// The most is four times what the buffer grows by.
type WordCount = Int where 0 <= it <= 2048

test "the buffer doesn't grow while reserved room is filled" (before: Width, words: WordCount) {
  var writer = BitWriter()
  writer.write(0, before)
  writer.reserve(64 * words)
  size = writer.buffer.size
  for _ in 0..words { writer.write(1, 64) }
  _ = writer.bytes()
  expect writer.buffer.size == size
}

fn expect_round_trip(fields: [Field]) {
  bytes = written(fields)
  expect bytes == plainly_written(fields)
  var reader = BitReader(bytes)
  for field in fields { expect reader.read(field.width) == field.fitted() }
  expect reader.bits_left() == 0
  expect reader.read(1) fails :past_end(_)
}

test "integers come back exactly" (fields: List<Field>) { expect_round_trip(fields) }

// Generated values lean toward small ones, which would hide a lost high bit.
test "every width at every place in a word, in the middle of a stream and at its end" {
  for before in 0..=64 {
    for width in 0..=64 {
      for value in [u64(0), u64.max_value(), 0x9e37_79b9_7f4a_7c15] {
        first = Field { value: ~value, width: before }
        expect_round_trip([first, Field { value, width }])
        expect_round_trip([first, Field { value, width }, Field { value: ~value, width: 64 }])
      }
    }
  }
}

test "a read that's too long is refused, and the bits that are left can still be read" {
  for left in 0..64 {
    field = Field { value: 0x9e37_79b9_7f4a_7c15, width: left }
    bytes = written([Field { value: 0, width: 13 }, field])
    var reader = BitReader(bytes)
    _ = reader.read(13)
    for width in left + 1..=64 { expect reader.read(width) fails :past_end(13) }
    expect reader.read(left) == field.fitted()
  }
}

test "bytes with no end mark are refused" {
  expect BitReader([]) fails :no_end_mark
  expect BitReader([0, 0, 0]) fails :no_end_mark
}

test "zeros after the end mark aren't data" {
  bytes = [u8(0b1_101), 0, 0]
  var reader = BitReader(bytes)
  expect reader.bit_count == 3 and reader.read(3) == 0b101
}

test "a stream that's cut short gives only bits that were written" {
  fields = List.filled_by(20, i => Field { value: u64(i + 1) *% 0x9e37_79b9_7f4a_7c15, width: 23 })
  bytes = written(fields)
  for size in 1..bytes.size {
    var reader = BitReader(bytes[..size])
    whole = reader.bit_count / 23
    expect whole < fields.size
    for field in fields[..whole] { expect reader.read(23) == field.fitted() }
    expect reader.read(23) fails :past_end(_)
  }
}

test "writing goes on after the stream so far has been taken" (fields: List<Field>) {
  var writer = BitWriter()
  for i, field in fields {
    expect writer.bytes() == plainly_written(fields[..i])
    writer.write(field.fitted(), field.width)
  }
}

test "a signed field is in two's complement" {
  var writer = BitWriter()
  writer.write_signed(-3, 4)
  expect writer.bytes() == [0b1_1101]
}

test "a signed field holds exactly the integers of its width" {
  for width in 1..=64 {
    highest = Int.max_value() >> (64 - width)
    lowest = -highest - 1
    values = [lowest, highest, -1, 0, lowest / 3, highest / 3]
    var writer = BitWriter()
    for value in values { writer.write_signed(value, width) }
    if width < 64 {
      expect writer.write_signed(highest + 1, width) fails :too_wide(width)
      expect writer.write_signed(lowest - 1, width) fails :too_wide(width)
    }

    var reader = BitReader(writer.bytes())
    for value in values { expect reader.read_signed(width) == value }
    expect reader.read_signed(1) fails :past_end(_)
  }
}

test "a signed field of no bits holds only 0" {
  var writer = BitWriter()
  writer.write_signed(0, 0)
  expect writer.write_signed(-1, 0) fails :too_wide(0)
  var reader = BitReader(writer.bytes())
  expect reader.read_signed(0) == 0
}
