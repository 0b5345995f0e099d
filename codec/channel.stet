// A channel is something that an archive keeps beside each pose, such as a scene or a jaw.

import ./bits { BitReader, BitWriter, ReadError, Width, WriteError, grow }
import ./int_range { IntRange }
import ./range { Range }

pub type Channel = integer(IntRange) | number(Range)
pub type ChannelValue = integer(Int) | number(F64)

pub fn Channel.bits(self) -> Width {
  match self {
    :integer(range) => range.bits
    :number(range) => range.bits
  }
}

// Whether the value is of the channel's kind, and within its limits.
pub fn Channel.has(self, value: ChannelValue) -> Bool {
  match self {
    :integer(range) => value is :integer(integer) and range.low <= integer <= range.high
    :number(range) => value is :number(number) and range.has(number)
  }
}

internal fn Channel.lowest(self) -> ChannelValue {
  match self {
    :integer(range) => :integer(range.low)
    :number(range) => :number(range.low)
  }
}

// The field that the channel's range would write in a plain stream.
internal spec fn Channel.field(self, value: ChannelValue) -> u64 {
  require @has(value)

  match (self, value) {
    (:integer(range), :integer(integer)) => u64(integer - range.low)
    (:number(range), :number(number)) => range.encode(number)
    else => 0
  }
}

// Whether the channel's range would read this value from the field.
internal spec fn Channel.decodes(self, field: u64, value: ChannelValue) -> Bool {
  field < 1 << @bits() and match self {
    :integer(range) => value is :integer(integer) and integer - range.low == field
    :number(range) => value is :number(number) and identical(number, range.decode(field))
  }
}

internal fn Channel.write(self, edit writer: BitWriter, value: ChannelValue) fails WriteError {
  claim never panics
  claim succeeds == @has(value)
  claim if succeeds { writer.adds(old writer, @field(value), @bits()) }
  claim if (old writer).has_room(@bits()) { grow never called }

  match (self, value) {
    (:integer(range), :integer(integer)) => range.write(edit writer, integer)
    (:number(range), :number(number)) => range.write(edit writer, number)
    else => fail :out_of_range
  }
}

internal fn Channel.read(self, edit reader: BitReader) -> ChannelValue fails ReadError {
  claim never panics
  claim if succeeds {
    reader.is_after(old reader, @bits()) and @decodes((old reader).next(@bits()), result)
  }

  match self {
    :integer(range) => :integer(range.read(edit reader))
    :number(range) => :number(range.read(edit reader))
  }
}
