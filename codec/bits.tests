data Field { value: u64, width: Width }

// Cuts a generated value down to its width.
fn Field.fitted(self) -> u64 {
  if @width == 0 { 0 } else { @value >> (64 - @width) }
}

fn written(fields: [Field]) -> List<u8> {
  var writer = BitWriter()
  for field in fields { writer.write(field.fitted(), field.width) }
  copy writer.bytes()
}

// Follows the format one bit at a time. A round trip alone would pass if the writer and the reader
// shared a mistake.
fn plainly_written(fields: [Field]) -> List<u8> {
  var bits = List<Bool>()
  for field in fields {
    for i in 0..field.width { bits.push((field.fitted() >> i) & 1 == 1) }
  }

  bits.push(true)
  var bytes = List.filled(bits.size.ceil_div(8), u8(0))
  for i, bit in bits {
    if bit { bytes[i / 8] |= u8(1) << (i % 8) }
  }

  bytes
}

test "the format, worked by hand" {
  var writer = BitWriter()
  expect writer.bytes() == [0b1]
  writer.write(0b101, 3)
  expect writer.bytes() == [0b1_101]
  writer.write(0b00110, 5)
  expect writer.bytes() == [0b00110_101, 0b1]
  writer.write(0x2ff, 10)
  expect writer.bytes() == [0b00110_101, 0xff, 0b1_10] and writer.bit_count == 18
}

test "the writer matches a plain version" (fields: List<Field>) {
  expect written(fields) == plainly_written(fields)
}

test "a value that's too wide is refused, and leaves the stream as it was" {
  var writer = BitWriter()
  writer.write(5, 3)
  for width in 0..64 {
    expect writer.write(u64(1) << width, width) fails :too_wide(width)
  }

  expect writer.bytes() == [0b1_101]
}

test "a cleared writer keeps nothing of its last stream" (first: List<Field>, second: List<Field>) {
  var writer = BitWriter()
  for field in first { writer.write(field.fitted(), field.width) }
  writer.clear()
  for field in second { writer.write(field.fitted(), field.width) }
  expect writer.bytes() == plainly_written(second)
}

test "a stream outgrows its buffer several times" {
  fields =
    List.filled_by(4000, i => Field { value: u64(i) *% 0x9e37_79b9_7f4a_7c15, width: i % 65 })
  expect written(fields) == plainly_written(fields)
}

test "the buffer doesn't grow while reserved room is filled" (before: Width, words: u16) {
  var writer = BitWriter()
  writer.write(0, before)
  writer.reserve(64 * Int(words))
  size = writer.buffer.size
  for _ in 0..words { writer.write(1, 64) }
  _ = writer.bytes()
  expect writer.buffer.size == size
}
