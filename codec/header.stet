// Writes and reads the start of an archive, which is a signature and then its description as a
// chunk. ARCHIVE.md has the layout.

import ./bits { BitReader, BitWriter }
import ./channel { Channel }
import ./chunk { append_chunk, first_chunk }
import ./description { Description, FrameRate, max_channels, max_joints }
import ./int_range { IntRange }
import ./range { Range, RangeBits }
import ./rotation { ComponentBits, RotationFormat }
import ./skeleton { Skeleton }

// Another layout would need another signature.
const signature = "MARION01"

const integer_kind = 0
const number_kind = 1

pub type OpenError = not_an_archive | bad_description

pub OpenError is Shown {
  fn text(self) -> Text {
    match self {
      :not_an_archive => "the bytes aren't an archive"
      :bad_description => "the archive's description is damaged or incomplete"
    }
  }
}

internal data Header { description: Description, size: Size, check: u32 }

// Returns the description's check.
internal fn append_header(edit out: List<u8>, description: Description) -> u32 {
  var writer = BitWriter()
  writer.append(u64(description.rate.frames), 64)
  writer.append(u64(description.rate.seconds), 64)
  for range in description.skeleton.stage { write_range(edit writer, range) }
  writer.append(u64(description.skeleton.joints.size), 64)
  for format in description.skeleton.joints { writer.append(u64(format.component_bits), 8) }
  writer.append(u64(description.channels.size), 64)
  for channel in description.channels { write_channel(edit writer, channel) }

  out.extend(signature)
  append_chunk(edit out, 0, edit writer)
}

fn write_range(edit writer: BitWriter, range: Range) {
  writer.append(range.low.bits(), 64)
  writer.append(range.high.bits(), 64)
  writer.append(u64(range.bits), 8)
}

fn write_channel(edit writer: BitWriter, channel: Channel) {
  match channel {
    :integer(range) => {
      writer.append(integer_kind, 8)
      writer.append(u64.wrap(range.low), 64)
      writer.append(u64.wrap(range.high), 64)
    }
    :number(range) => {
      writer.append(number_kind, 8)
      write_range(edit writer, range)
    }
  }
}

internal fn read_header(bytes: [u8]) -> Header fails OpenError {
  rest = bytes.strip_prefix(signature) else fail :not_an_archive
  chunk = first_chunk(rest) else fail :bad_description
  if not chunk.is_intact(0) { fail :bad_description }
  description = read_description(chunk.stream()) catch _ { fail :bad_description }
  Header { description, size: signature.size + chunk.bytes.size, check: chunk.check() }
}

fn read_description(stream: [u8]) -> Description {
  var reader = BitReader(stream), joints = List<RotationFormat>(), channels = List<Channel>()
  rate = FrameRate(reader.read_signed(64), reader.read_signed(64))
  stage = [read_range(edit reader), read_range(edit reader), read_range(edit reader)]
  for _ in 0..read_count(edit reader, max_joints) {
    bits = ComponentBits.of(Int(reader.read(8))) else fail OpenError.bad_description
    joints.push(RotationFormat.with_bits(bits))
  }

  for _ in 0..read_count(edit reader, max_channels) { channels.push(read_channel(edit reader)) }
  if reader.bits_left() > 0 { fail OpenError.bad_description }
  Description(Skeleton(stage, joints), rate, channels)
}

fn read_count(edit reader: BitReader, limit: Size) -> Size {
  count = reader.read(64)
  if count > u64(limit) { fail OpenError.bad_description }
  Int(count)
}

fn read_range(edit reader: BitReader) -> Range {
  (low, high) = (F64.from_bits(reader.read(64)), F64.from_bits(reader.read(64)))
  bits = RangeBits.of(Int(reader.read(8))) else fail OpenError.bad_description
  Range.with_bits(low, high, bits)
}

fn read_channel(edit reader: BitReader) -> Channel {
  match reader.read(8) {
    header.integer_kind => {
      (low, high) = (reader.read_signed(64), reader.read_signed(64))
      if low > high { fail OpenError.bad_description }
      :integer(IntRange(low, high))
    }
    header.number_kind => :number(read_range(edit reader))
    else => fail OpenError.bad_description
  }
}
