// An archive's frames are kept in blocks of 64. Those are all the same size, so any frame is found
// by arithmetic. A block with fewer frames, even none, finishes the archive.
//
// A block is a chunk whose stream has a label and then the frames. The label has the block's number
// and the first block's check, so that a block can't pass for one in another place or another take.

import ./bits { BitWriter }

internal const block_frames = 64
internal const label_bits = 64 + 32

// The first block can't hold its own check, and has 0 there.
internal fn start_block(edit writer: BitWriter, number: Size, first_check: u32) {
  writer.clear()
  writer.append(u64(number), 64)
  writer.append(first_check, 32)
}

internal fn block_bits(frame_bits: Int, frames: Int) -> Int { label_bits + frames * frame_bits }
