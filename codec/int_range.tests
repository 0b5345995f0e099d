fn bits_for(low: Int, high: Int) -> Int { IntRange(low, high).bits }

test bits_for {
  7, 7                             => 0
  0, 1                             => 1
  -4, 3                            => 3
  -4, 4                            => 4
  1000, 1255                       => 8
  Int.min_value(), Int.max_value() => 64
}

test "an integer in its range comes back exactly, as do both limits" (a: Int, b: Int, c: Int) {
  values = [a, b, c].sorted()
  range = IntRange(values[0], values[2])
  var writer = BitWriter()
  for value in values { range.write(edit writer, value) }
  expect writer.bit_count == 3 * range.bits
  var reader = BitReader(writer.bytes())
  for value in values { expect range.read(edit reader) == value }
}

test "an integer outside its range is refused, even if it would fit the bits" {
  var writer = BitWriter()
  for value in [Int.min_value(), 9, 15, Int.max_value()] {
    expect IntRange(10, 14).write(edit writer, value) fails :out_of_range
  }

  expect writer.bit_count == 0
}

test "a code beyond the range is refused, and isn't consumed" {
  bytes = [u8(0b1_101_100)]
  range = IntRange(10, 14)
  var reader = BitReader(bytes)
  expect range.read(edit reader) == 14
  expect range.read(edit reader) fails :impossible_value(3)
  expect reader.read(3) == 0b101
  expect range.read(edit reader) fails :past_end(6)
}
