// Follows the rounding in a range's arithmetic.

part of range

// Rule 2, for the arithmetic. proved.stet takes it through a stream.
pub proof fn Range.keeps_its_error(self, value: F64) {
  require are_moderate(@low, @high), @low <= value <= @high

  spec back = @decode(@encode(value))
  claim (back - value).abs() <= @max_error()

  @has_code(value)
  code = Int(@encode(value))
  largest = max(@low.abs(), @high.abs())
  prove 1e-45 <= @step <= 3e40
  width_is_bounded(@low, @high, F64(@last_code), largest)
  if code < @last_code {
    @inner_code_is_inside(code)
    inner_code_is_close(@low, @step, value, F64(code), largest)
  } else {
    last_code_is_close(@low, @high, F64(@last_code), value, largest)
  }
}

proof fn width_is_bounded(low: F64, high: F64, last: F64, largest: F64) {
  require 1e-31 <= largest <= 1e40, -largest <= low <= high <= largest, 1.0 <= last <= 3e14

  claim high - low <= 2.001 * largest and (high - low) / last <= 2.001 * largest
}

proof fn inner_code_is_close(low: F64, step: F64, value: F64, code: F64, largest: F64) {
  spec steps = (value - low) / step + 0.5

  require 1e-31 <= largest <= 1e40, -largest <= low <= value <= largest, 1e-45 <= step <= 3e40
  require 0.0 <= code <= 3e14, code <= steps <= code + 1.0
  require step <= 2.001 * largest, code * step <= 2.001 * largest

  claim (low + code * step - value).abs() <= step / 2.0 + 8.0 * F64.epsilon() * largest by {
    cases low >= 0.0, value >= 0.0, low + code * step >= 0.0, low + code * step - value >= 0.0
  }
}

proof fn last_code_is_close(low: F64, high: F64, last: F64, value: F64, largest: F64) {
  spec step = (high - low) / last

  require 1e-31 <= largest <= 1e40,
    -largest <= low <= value <= high <= largest,
    1e-45 <= step <= 3e40
  require 1.0 <= last <= 3e14, last <= (value - low) / step + 0.5

  claim (high - value).abs() <= step / 2.0 + 8.0 * F64.epsilon() * largest
}

// Rounding keeps numbers in order, at any size.
proof fn Range.has_code(self, value: F64) {
  require @low <= value <= @high

  claim ((value - @low) / @step + 0.5).to_int() is some(code) and 0 <= code <= @last_code

  prove @low.is_finite() and @step.is_finite()
  prove 0.0 <= value - @low <= @high - @low
  prove 0.0 <= (value - @low) / @step <= (@high - @low) / @step
  prove 0.0 <= (value - @low) / @step + 0.5 <= F64(@last_code) + 0.75
}

proof fn Range.inner_code_is_inside(self, code: Int) {
  require are_moderate(@low, @high), 0 <= code < @last_code

  claim 0.0 <= F64(code) * @step <= @high - @low
}

pub proof fn Range.keeps_its_limits(self, value: F64) {
  require are_moderate(@low, @high), @low <= value <= @high

  claim if value == @low or value == @high { @decode(@encode(value)) == value }

  @has_code(value)
  prove 1e-45 <= @step <= 3e40
  if value == @low { prove @encode(value) == 0 }
  if value == @high { high_has_last_code(@low, @high, @last_code, value) }
}

proof fn high_has_last_code(low: F64, high: F64, last: Code, value: F64) {
  spec step = (high - low) / F64(last)

  require are_moderate(low, high), 1 <= last, value == high

  claim ((value - low) / step + 0.5).to_int() is some(code) and code >= last

  prove 1e-30 <= high - low <= 3e40
  prove F64(last) <= (value - low) / step + 0.5 <= 3e14
}

// The test in a range's `where` can't fail.
pub proof fn moderate_range_is_made(low: F64, high: F64, bits: RangeBits) {
  require are_moderate(low, high)

  claim Range.with_bits(low, high, bits) returns _

  last = F64((1 << bits) - 1)
  prove (high - low) / ((high - low) / last) + 0.5 <= last + 0.75
}
