// An archive's frames are kept in blocks of 64. Those are all the same size, so any frame is found
// by arithmetic. A block with fewer frames, even none, finishes the archive.
//
// A block is a chunk whose stream has a label and then the frames. The label has the block's number
// and the first block's check, so that a block can't pass for one in another place or another take.
//
// ending.stet judges where the blocks end, and how.

part ending, proofs/blocks

import ./bits { BitReader, BitWriter, grow }
import ./chunk {
  Chunk, changed_chunk_is_refused, chunk_size, cut_chunk_is_refused, differ_only_at, first_chunk,
  has_length, is_cut_chunk, is_sound,
}
import ./layout
import ./lists { max_list_size }

internal const block_frames = 64

const number_bits = 64
const check_bits = 32
const label_bits = number_bits + check_bits

internal spec fn has_label(writer: BitWriter, number: Size, first_check: u32) -> Bool {
  writer.holds(0, u64(number), layout.number_bits)
    and writer.holds(layout.number_bits, first_check, layout.check_bits)
}

// The first block can't hold its own check, and has 0 there.
internal fn start_block(edit writer: BitWriter, number: Size, first_check: u32) {
  claim writer.bit_count == layout.label_bits and has_label(writer, number, first_check)
  claim writer.buffer_size() >= (old writer).buffer_size()
  claim if old writer.bit_count >= layout.label_bits { grow never called }

  writer.clear()
  writer.append(u64(number), number_bits)
  writer.append(first_check, check_bits)
}

internal fn block_bits(frame_bits: Int, frames: Int) -> Int { label_bits + frames * frame_bits }

// How many frames a block has room for, from this one on.
internal fn left_in_block(frame: Size) -> Size { block_frames - frame % block_frames }

// Bit i of a frame, counting frames from the reader's position.
internal spec fn bit_ahead(reader: BitReader, frame_bits: Int, frame: Int, i: Int) -> Bool {
  opaque

  has_bit(reader.field_ahead(frame * frame_bits + i, 1), 0)
}

// These are the bytes after the description, without any zeros at their end.
internal type Blocks {
  bytes: [u8],
  frame_bits: Size,
  pub readonly seed: u32,

  // If the first block is damaged, this is none, and the others can still be read.
  pub readonly first_check: u32? = none,
} where frame_bits > 0

internal fn Blocks.new(bytes: [u8], frame_bits: Size, seed: u32) -> Blocks {
  require frame_bits > 0

  claim never panics
  claim result.bytes == bytes[..unpadded_size(bytes)]
  claim result.frame_bits == frame_bits and result.seed == seed
  claim if result.intact(0) is not none { result.first_check is not none }

  blocks = Blocks { bytes: bytes[..unpadded_size(bytes)], frame_bits, seed }
  Blocks { ..blocks, first_check: blocks.intact(0)?.check() }
}

fn unpadded_size(bytes: [u8]) -> Size {
  if bytes.find_last_where(byte => byte != 0) is some(last) { last + 1 } else { 0 }
}

// How many bytes a block of 64 frames takes.
internal fn Blocks.stride(self) -> Int {
  claim result == layout.stride(@frame_bits)

  chunk_size(block_bits(@frame_bits, block_frames))
}

// Returns the block if it's in its place and all there, though its frames may be damaged.
fn Blocks.find(self, number: Size) -> Chunk? {
  claim never panics

  if number > @bytes.size / @stride() { return none }
  block = try first_chunk(@bytes[number * @stride()..])
  if not (label_bits <= block.bit_count <= block_bits(@frame_bits, block_frames)) { return none }
  if block.stream().load_le64(0) == u64(number) { block } else { none }
}

// Whether the block is in the place for this number, says that it belongs there, and is sound.
internal spec fn Blocks.has(self, number: Size, block: Chunk) -> Bool {
  start = number * @stride()
  start + block.bytes.size <= @bytes.size
    and block.bytes == @bytes[start..start + block.bytes.size]
    and is_sound(block.bytes, @seed)
    and layout.label_bits <= block.bit_count
    and block.stream().load_le64(0) == number
    and if number > 0 and @first_check is some(check) {
      block.stream().load_le32(layout.number_size) == check
    }
}

// Returns the block if its frames can be trusted.
internal fn Blocks.intact(self, number: Size) -> Chunk? {
  claim never panics
  claim if result is some(block) { @has(number, block) }

  block = try @find(number)
  is_foreign = number > 0
    and @first_check is some(check)
    and block.stream().load_le32(number_bits / 8) != check
  if block.is_intact(@seed) and not is_foreign { block } else { none }
}

internal spec fn Blocks.are_intact(self, count: Size) -> Bool {
  every number in 0..count { @intact(number) is not none }
}

// Returns the check that goes in the label of the block after these intact ones.
internal fn Blocks.check_in_label(self, number: Size) -> u32 {
  proved require number == 0 or @first_check is not none

  claim never panics

  if number == 0 { 0 } else { @first_check else panic("the first block is intact") }
}
