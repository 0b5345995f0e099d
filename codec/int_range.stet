// Stores an integer with known limits exactly, as its distance from the lower one.

import ./bits { BitReader, BitWriter, ReadError, Width, WriteError, grow }

pub type IntRange { pub readonly low: Int, pub readonly high: Int, pub readonly bits: Width }
  where low <= high
  claim @high - @low < 1 << @bits

// Both limits are included. The range takes the fewest bits that can tell its integers apart.
pub fn IntRange.new(low: Int, high: Int) -> IntRange {
  require low <= high

  claim result.low == low and result.high == high

  IntRange { low, high, bits: distance(low, high).bit_width() }
}

pub fn IntRange.write(self, edit writer: BitWriter, value: Int) fails WriteError {
  claim never panics
  claim fails == not (@low <= value <= @high)
  claim if fails {
    identical(writer, old writer)
  } else {
    writer.adds(old writer, u64(value - @low), @bits)
  }

  claim if (old writer).has_room(@bits) { grow never called }

  if not (@low <= value <= @high) { fail :out_of_range }
  writer.append(distance(@low, value), @bits)
}

pub fn IntRange.read(self, edit reader: BitReader) -> Int fails ReadError {
  claim never panics
  claim never allocates
  claim fails == (@bits > (old reader).bits_left() or (old reader).next(@bits) > @high - @low)
  claim if fails { identical(reader, old reader) } else { reader.is_after(old reader, @bits) }
  claim if succeeds {
    @low <= result <= @high and result - @low == (old reader).next(@bits)
  }

  var ahead = copy reader
  code = ahead.read(@bits)
  if code > distance(@low, @high) { fail :impossible_value(reader.position) }
  reader = ahead
  Int(i128(@low) + i128(code))
}

// The distance between two Ints may be too large for an Int.
fn distance(low: Int, high: Int) -> u64 {
  require low <= high

  claim never allocates

  u64(i128(high) - i128(low))
}
