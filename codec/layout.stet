// States ARCHIVE.md's layout for claims and proofs, which write it as `layout.NAME`. The code has
// its own constants and arithmetic, and mustn't use these, or one slip would change both.

import ./bits { bit_at }

// A chunk starts with its check, its length and that length inverted. These are in bytes.
internal const length_at = 4
internal const inverse_at = length_at + 8
internal const stream_at = inverse_at + 8

// A block's stream starts with its label, which is its number and then the first block's check.
internal const number_bits = 64
internal const check_bits = 32
internal const label_bits = number_bits + check_bits
internal const number_size = number_bits / 8

internal const block_frames = 64

// How many bits of fields a chunk says that it has.
internal spec fn length_of(chunk: [u8]) -> u64 {
  require stream_at <= chunk.size

  chunk.load_le64(length_at)
}

internal spec fn lengths_agree(chunk: [u8]) -> Bool {
  stream_at <= chunk.size and length_of(chunk) == ~chunk.load_le64(inverse_at)
}

// The last byte has the end mark, and any bits that don't fill a byte.
internal spec fn chunk_size(bit_count: Int) -> Int { stream_at + bit_count / 8 + 1 }

// How many bits the label and this many frames take, which is also where the next frame starts.
internal spec fn block_bits(frame_bits: Int, frames: Int) -> Int {
  label_bits + frames * frame_bits
}

// How many bytes a full block takes, which ARCHIVE.md calls S. Its frames fill whole bytes.
internal spec fn stride(frame_bits: Int) -> Int {
  chunk_size(label_bits) + block_frames / 8 * frame_bits
}

// Where the block with this number is, in an archive whose blocks begin at `start`.
internal spec fn block_start(start: Int, frame_bits: Int, number: Int) -> Int {
  start + number * stride(frame_bits)
}

// Where such an archive ends. It has only its full blocks unless it's finished.
internal spec fn archive_size(start: Int, frame_bits: Int, frames: Int, is_finished: Bool) -> Int {
  opaque

  last = if is_finished { chunk_size(block_bits(frame_bits, frames % block_frames)) } else { 0 }
  block_start(start, frame_bits, frames / block_frames) + last
}

// Bit i of a frame of such an archive.
internal spec fn frame_bit(bytes: [u8], start: Int, frame_bits: Int, frame: Int, i: Int) -> Bool {
  opaque

  stream = block_start(start, frame_bits, frame / block_frames) + stream_at
  bit_at(bytes, 8 * stream + block_bits(frame_bits, frame % block_frames) + i)
}
