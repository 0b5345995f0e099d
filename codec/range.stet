// Quantises a number with known limits. Evenly spaced values, from the lower limit to the upper,
// are numbered from 0, and the code for a number is that of the nearest one.

part proofs/range

import ./bits { BitReader, BitWriter, ReadError, WriteError, grow }

// An F64 has 53 bits, and the other five keep its rounding well under half a step.
const max_bits = 48

pub type RangeBits = Int where 1 <= it <= max_bits

type Code = Int where 0 <= it < 1 << max_bits

pub type RangeError = bad_limits | too_precise

pub RangeError is Shown {
  fn text(self) -> Text {
    match self {
      :bad_limits => "a range's high limit has to be above its low one, by a finite amount"
      :too_precise => "the range can't be stored that precisely"
    }
  }
}

pub type Range {
  pub readonly low: F64,
  pub readonly high: F64,
  pub readonly bits: RangeBits,
  step: F64,
  last_code: Code,
}
  // The high limit has a code, so every number in the range does. Testing that as a range is made
  // means that no write can panic in the middle of a take.
  where (high - low) / step + 0.5 <= F64(last_code) + 0.75
  claim @last_code == (1 << @bits) - 1
  claim @low < @high and (@high - @low).is_finite()
  claim identical(@step, (@high - @low) / F64(@last_code)) and @step >= F64.smallest_normal()

// The private fields follow from the limits and the bits.
Range is Equal

// Whether the limits are of a size at which the prover can follow rounding.
pub spec fn are_moderate(low: F64, high: F64) -> Bool {
  -1e40 <= low and high <= 1e40 and high - low >= 1e-30
}

// Returns the range with the fewest bits that keeps numbers within max_error. Both limits are
// included.
pub fn Range.new(low: F64, high: F64, max_error: F64) -> Range fails RangeError {
  claim if succeeds {
    identical(result.low, low) and identical(result.high, high) and result.max_error() <= max_error
  }

  for bits in 1..=max_bits {
    range = Range.with_bits(low, high, bits)
    if range.max_error() <= max_error { return range }
  }

  fail :too_precise
}

pub fn Range.with_bits(low: F64, high: F64, bits: RangeBits) -> Range fails RangeError {
  claim if succeeds {
    identical(result.low, low) and identical(result.high, high) and result.bits == bits
  }

  claim if are_moderate(low, high) { succeeds }

  if not (low < high and (high - low).is_finite()) { fail :bad_limits }
  last_code = (1 << bits) - 1
  step = (high - low) / F64(last_code)

  // A smaller step would itself be rounded by more than max_error allows for.
  if step < F64.smallest_normal() { fail :too_precise }
  Range { low, high, bits, step, last_code }
}

// The most by which a number can differ from what's read back. That's half a step, and a little
// for the rounding of the arithmetic.
pub fn Range.max_error(self) -> F64 {
  claim if are_moderate(@low, @high) {
    result <= (@high - @low) / F64((1 << @bits) - 1) / 2.0 + 2e-15 * max(@low.abs(), @high.abs())
  }

  @step / 2.0 + 8.0 * F64.epsilon() * max(@low.abs(), @high.abs())
}

pub fn Range.has(self, value: F64) -> Bool {
  claim never allocates

  @low <= value <= @high
}

pub fn Range.write(self, edit writer: BitWriter, value: F64) fails WriteError {
  claim never panics
  claim fails == not (@low <= value <= @high)
  claim if fails {
    identical(writer, old writer)
  } else {
    writer.adds(old writer, @encode(value), @bits)
  }

  claim if (old writer).has_room(@bits) { grow never called }

  if not @has(value) { fail :out_of_range }
  writer.append(@encode(value), @bits)
}

pub fn Range.read(self, edit reader: BitReader) -> F64 fails ReadError {
  claim never panics
  claim never allocates
  claim fails == (@bits > (old reader).bits_left())
  claim if fails { identical(reader, old reader) } else { reader.is_after(old reader, @bits) }
  claim if succeeds { identical(result, @decode((old reader).next(@bits))) }

  @decode(reader.read(@bits))
}

// The value has to be in the range.
internal inline fn Range.encode(self, value: F64) -> u64 {
  claim never allocates
  claim result < 1 << @bits

  proof if @has(value) { @has_code(value) }
  nearest = ((value - @low) / @step + 0.5).to_int() else panic("a number in the range is finite")
  if not (0 <= nearest <= @last_code) { panic("a number in the range has a code") }
  u64(nearest)
}

// The last code is a case of its own, since rounding could otherwise carry it past the limit.
internal inline fn Range.decode(self, code: u64) -> F64 {
  steps = Int(code)
  if steps < @last_code { @low + F64(steps) * @step } else { @high }
}
