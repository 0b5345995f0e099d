// An archive's frames are kept in blocks of 64. Those are all the same size, so any frame is found
// by arithmetic. A block with fewer frames, even none, finishes the archive.
//
// A block is a chunk whose stream has a label and then the frames. The label has the block's number
// and the first block's check, so that a block can't pass for one in another place or another take.

part proofs/blocks

import ./bits { BitReader, BitWriter, grow }
import ./chunk {
  Chunk, changed_chunk_is_refused, chunk_size, cut_chunk_is_refused, differ_only_at, first_chunk,
  has_length, is_cut_chunk, is_sound,
}
import ./layout
import ./lists { max_list_size }

internal const block_frames = 64

const number_bits = 64
const check_bits = 32
const label_bits = number_bits + check_bits

internal spec fn has_label(writer: BitWriter, number: Size, first_check: u32) -> Bool {
  writer.holds(0, u64(number), layout.number_bits)
    and writer.holds(layout.number_bits, first_check, layout.check_bits)
}

// The first block can't hold its own check, and has 0 there.
internal fn start_block(edit writer: BitWriter, number: Size, first_check: u32) {
  claim writer.bit_count == layout.label_bits and has_label(writer, number, first_check)
  claim writer.buffer_size() >= (old writer).buffer_size()
  claim if old writer.bit_count >= layout.label_bits { grow never called }

  writer.clear()
  writer.append(u64(number), number_bits)
  writer.append(first_check, check_bits)
}

internal fn block_bits(frame_bits: Int, frames: Int) -> Int { label_bits + frames * frame_bits }

// How many frames a block has room for, from this one on.
internal fn left_in_block(frame: Size) -> Size { block_frames - frame % block_frames }

// Bit i of a frame, counting frames from the reader's position.
internal spec fn bit_ahead(reader: BitReader, frame_bits: Int, frame: Int, i: Int) -> Bool {
  opaque

  has_bit(reader.field_ahead(frame * frame_bits + i, 1), 0)
}

// These are the bytes after the description, without any zeros at their end.
internal type Blocks {
  bytes: [u8],
  frame_bits: Size,
  pub readonly seed: u32,

  // If the first block is damaged, this is none, and the others can still be read.
  pub readonly first_check: u32? = none,
} where frame_bits > 0

internal fn Blocks.new(bytes: [u8], frame_bits: Size, seed: u32) -> Blocks {
  require frame_bits > 0

  claim never panics
  claim result.bytes == bytes[..unpadded_size(bytes)]
  claim result.frame_bits == frame_bits and result.seed == seed
  claim if result.intact(0) is not none { result.first_check is not none }

  blocks = Blocks { bytes: bytes[..unpadded_size(bytes)], frame_bits, seed }
  Blocks { ..blocks, first_check: blocks.intact(0)?.check() }
}

fn unpadded_size(bytes: [u8]) -> Size {
  if bytes.find_last_where(byte => byte != 0) is some(last) { last + 1 } else { 0 }
}

// How many bytes a block of 64 frames takes.
internal fn Blocks.stride(self) -> Int {
  claim result == layout.stride(@frame_bits)

  chunk_size(block_bits(@frame_bits, block_frames))
}

// Returns the block if it's in its place and all there, though its frames may be damaged.
fn Blocks.find(self, number: Size) -> Chunk? {
  claim never panics

  if number > @bytes.size / @stride() { return none }
  block = try first_chunk(@bytes[number * @stride()..])
  if not (label_bits <= block.bit_count <= block_bits(@frame_bits, block_frames)) { return none }
  if block.stream().load_le64(0) == u64(number) { block } else { none }
}

// Whether the block is in the place for this number, says that it belongs there, and is sound.
internal spec fn Blocks.has(self, number: Size, block: Chunk) -> Bool {
  start = number * @stride()
  start + block.bytes.size <= @bytes.size
    and block.bytes == @bytes[start..start + block.bytes.size]
    and is_sound(block.bytes, @seed)
    and layout.label_bits <= block.bit_count
    and block.stream().load_le64(0) == number
    and if number > 0 and @first_check is some(check) {
      block.stream().load_le32(layout.number_size) == check
    }
}

// Returns the block if its frames can be trusted.
internal fn Blocks.intact(self, number: Size) -> Chunk? {
  claim never panics
  claim if result is some(block) { @has(number, block) }

  block = try @find(number)
  is_foreign = number > 0
    and @first_check is some(check)
    and block.stream().load_le32(number_bits / 8) != check
  if block.is_intact(@seed) and not is_foreign { block } else { none }
}

internal spec fn Blocks.are_intact(self, count: Size) -> Bool {
  every number in 0..count { @intact(number) is not none }
}

// Returns the check that goes in the label of the block after these intact ones.
internal fn Blocks.check_in_label(self, number: Size) -> u32 {
  proved require number == 0 or @first_check is not none

  claim never panics

  if number == 0 { 0 } else { @first_check else panic("the first block is intact") }
}

// Whether the block is intact, and has too few frames for another to follow it.
internal fn Blocks.is_finishing(self, number: Size) -> Bool {
  @intact(number) is some(block) and block.bytes.size < @stride()
}

internal fn Blocks.is_finished(self) -> Bool {
  claim never panics

  @intact(@bytes.size / @stride()) is some(last) and last.bytes.size == @bytes.size % @stride()
}

// Whether the bytes, which follow the full blocks, are only zeros after either the intact block
// that has the other frames, or one that was cut short.
internal spec fn Blocks.are_spare(self, rest: [u8]) -> Bool {
  next = @frame_count() / layout.block_frames
  any size in 0..rest.size + 1 {
    (every i in size..rest.size { rest[i] == 0 })
      and ((@intact(next) is some(last) and last.bytes == rest[..size] and size < @stride())
        or @is_cut_short(next, rest[..size]))
  }
}

// Whether the bytes are less than a block, by their own account. If they reach its two lengths,
// those agree and say that there's more, and if they reach its number, that's this one.
spec fn Blocks.is_cut_short(self, number: Size, bytes: [u8]) -> Bool {
  bytes.size < @stride()
    and (if bytes.size >= layout.stream_at {
      layout.lengths_agree(bytes) and bytes.size < layout.chunk_size(layout.length_of(bytes))
    })
    and if bytes.size >= layout.stream_at + layout.number_size {
      bytes.load_le64(layout.stream_at) == number
    }
}

// Whether all that follows the full blocks that are counted is a finishing block, the start of the
// next block, or nothing.
internal fn Blocks.ends_cleanly(self) -> Bool {
  claim never panics

  if @is_finished() { return true }
  next = @frame_count() / block_frames
  rest = @bytes[next * @stride()..]
  for frames in 0..=block_frames {
    if is_cut_chunk(rest, block_bits(@frame_bits, frames), u64(next)) { return true }
  }

  false
}

// This counts damaged frames too, since it only looks at the end.
internal fn Blocks.frame_count(self) -> Size {
  claim never panics

  if @frames_through(@last_number(@bytes.size)) is some(count) { return count }

  // The last bytes aren't a block. They may be damage in the padding, long after the real end.
  end = unpadded_size(@bytes[..@last_number(@bytes.size) * @stride()])
  @frames_through(@last_number(end)) else (end / @stride() * block_frames)
}

// Returns the number of the block where this many bytes end.
fn Blocks.last_number(self, size: Size) -> Size { max(size - 1, 0) / @stride() }

// Counts the frames up to the end of a block, if that block can be found.
fn Blocks.frames_through(self, number: Size) -> Size? {
  block = try @find(number)
  number * block_frames + (block.bit_count - label_bits) / @frame_bits
}
