import random
import ./plain
import ./samples

fn round_trip(range: Range, value: F64) -> F64 {
  var writer = BitWriter()
  range.write(edit writer, value)
  expect writer.bit_count == range.bits
  var reader = BitReader(writer.bytes())
  range.read(edit reader)
}

fn expect_close(range: Range, value: F64) {
  back = round_trip(range, value)
  expect (back - value).abs() <= range.max_error()
  expect range.low <= back <= range.high
}

test "the format, worked by hand" {
  // The values are 10, 12, 14 and so on up to 24.
  range = Range.with_bits(10.0, 24.0, 3)
  var writer = BitWriter()
  for value in [12.9, 13.1] { range.write(edit writer, value) }
  expect writer.bytes() == [0b1_010_001]
  expect round_trip(range, 12.9) == 12.0 and round_trip(range, 13.1) == 14.0
  expect range.max_error().is_near(1.0, 1e-12)
}

fn bits_for(low: F64, high: F64, max_error: F64) -> Int { Range(low, high, max_error).bits }

test bits_for {
  0.0, 1.0, 0.6      => 1
  0.0, 255.0, 0.501  => 8
  0.0, 255.0, 0.499  => 9
  -2.0, 2.0, 0.000_5 => 12
  0.0, 1.0, 4e-15    => 48
}

const awkward_limits: List<(F64, F64)> = [
  (-1.0, 1.0),
  (0.1, 0.3),
  (-1e9, -1e-9),
  (1e15, 1e15 + 1.0),
  (1e-280, 3e-280),
  (-8e307, 8e307),
  (0.0, F64.max_value()),
]

// The worst numbers are those halfway between two steps.
test "numbers come back within the stated error, at every precision" {
  var rng = random.new(1)
  for (low, high) in awkward_limits {
    for bits in 1..=max_bits {
      range = Range.with_bits(low, high, bits)
      expect round_trip(range, low) == low and round_trip(range, high) == high
      steps = (1 << bits) - 1
      for code in [0, steps - 1] + List.filled_by(20, _ => rng.below(steps)) {
        halfway = low + (high - low) * ((F64(code) + 0.5) / F64(steps))
        for value in [halfway, halfway.nextafter(low), halfway.nextafter(high)] {
          expect_close(range, value)
        }
      }
    }
  }
}

test "any range that can be made keeps its stated error" (a: F64, b: F64, c: F64, bits: RangeBits) {
  range = Range.with_bits(min(a, b), max(a, b), bits) catch _ { return }
  for value in [a, b, a / 2.0 + b / 2.0, c] {
    if range.low <= value <= range.high { expect_close(range, value) }
  }
}

// The error is only proved for moderate limits. These have any exponent, and may be only a few
// floats apart.
test "ranges of every size keep their stated error, and read only numbers inside them" (seed: u32) {
  var rng = random.new(seed)
  for bits in 1..=max_bits {
    low = (2.0 * rng.float() - 1.0).ldexp(rng.below(1960) - 937)
    high = max(low + (low.abs() * rng.float()).ldexp(rng.below(64) - 56), low.nextafter(1e308))
    range = Range.with_bits(low, high, bits) catch _ { continue }
    expect round_trip(range, low) == low and round_trip(range, high) == high
    expect low <= range.decode(u64(range.last_code - 1)) <= high
    for _ in 0..4 {
      expect_close(range, samples.number(low, high, bits, edit rng))
    }
  }
}

test "a number outside its range is refused" {
  range = Range.with_bits(-1.0, 1.0, 8)
  var writer = BitWriter()
  for value in [1.0.nextafter(2.0), (-1.0).nextafter(-2.0), F64.infinity(), F64.nan()] {
    expect range.write(edit writer, value) fails :out_of_range
  }

  expect writer.bit_count == 0
}

test "a range that makes no sense is refused" {
  for high in [0.0, -1.0, F64.infinity(), F64.nan()] {
    expect Range(0.0, high, 0.1) fails :bad_limits
  }

  expect Range(-1e308, 1e308, 1e300) fails :bad_limits
  for max_error in [1e-16, 0.0, -1.0, F64.nan()] {
    expect Range(0.0, 1.0, max_error) fails :too_precise
  }

  expect Range.with_bits(0.0, 1e-300, 48) fails :too_precise
}

test "a number that's cut short is refused" {
  bytes = [u8(0b1_0000000)]
  var reader = BitReader(bytes)
  expect Range.with_bits(0.0, 1.0, 8).read(edit reader) fails :past_end(0)
}

test "numbers are written and read exactly as they first were" (seed: u32) {
  var rng = random.new(seed), writer = BitWriter()
  for (low, high) in awkward_limits {
    for bits in 1..=max_bits {
      range = Range.with_bits(low, high, bits)
      value = samples.number(low, high, bits, edit rng)
      code = plain.number_code(low, high, bits, value)
      writer.clear()
      range.write(edit writer, value)
      var reader = BitReader(writer.bytes()), codes = copy reader
      expect codes.read(bits) == code
      expect range.read(edit reader).bits() == plain.number(low, high, bits, code).bits()
    }
  }
}
