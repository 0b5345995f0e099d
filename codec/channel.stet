// A channel is something that an archive keeps beside each pose, such as a scene or a jaw.

import ./bits { BitReader, BitWriter, ReadError, Width, WriteError }
import ./int_range { IntRange }
import ./range { Range }

pub type Channel = integer(IntRange) | number(Range)
pub type ChannelValue = integer(Int) | number(F64)

pub fn Channel.bits(self) -> Width {
  match self {
    :integer(range) => range.bits
    :number(range) => range.bits
  }
}

// Whether the value is of the channel's kind, and within its limits.
pub fn Channel.has(self, value: ChannelValue) -> Bool {
  match self {
    :integer(range) => value is :integer(integer) and range.low <= integer <= range.high
    :number(range) => value is :number(number) and range.has(number)
  }
}

internal fn Channel.lowest(self) -> ChannelValue {
  match self {
    :integer(range) => :integer(range.low)
    :number(range) => :number(range.low)
  }
}

internal fn Channel.write(self, edit writer: BitWriter, value: ChannelValue) fails WriteError {
  match (self, value) {
    (:integer(range), :integer(integer)) => range.write(edit writer, integer)
    (:number(range), :number(number)) => range.write(edit writer, number)
    else => fail :out_of_range
  }
}

internal fn Channel.read(self, edit reader: BitReader) -> ChannelValue fails ReadError {
  match self {
    :integer(range) => :integer(range.read(edit reader))
    :number(range) => :number(range.read(edit reader))
  }
}
