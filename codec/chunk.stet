// Wraps a plain stream with its length and a check, so that damage to it shows. An archive is made
// of such chunks, as ARCHIVE.md describes.

part proofs/chunk

import crc
import ./bits { BitWriter }
import ./layout
import ./lists { max_list_size }

// The check comes first, so that a chunk ends with its stream's end mark, and never with a zero.
const length_at = 4

// The length is stored twice, since a CRC is only sure to show a change in bytes of the same
// length.
const inverse_at = 12
const stream_at = 20

// Its bytes are all there, but they may be damaged.
internal type Chunk { pub readonly bytes: [u8], pub readonly bit_count: Size }
  where bytes.size == chunk_size(bit_count)
  claim layout.lengths_agree(@bytes) and layout.length_of(@bytes) == @bit_count

internal fn chunk_size(bit_count: Int) -> Int { stream_at + bit_count / 8 + 1 }

// Whether the bytes are just one chunk, whose length and check are right.
internal spec fn is_sound(bytes: [u8], seed: u32) -> Bool {
  layout.lengths_agree(bytes)
    and bytes.size == layout.chunk_size(layout.length_of(bytes))
    and bytes.load_le32(0) == crc.crc32_of(seed, bytes[layout.length_at..])
}

internal spec fn has_length(bytes: [u8], bit_count: Int) -> Bool {
  layout.stream_at < bytes.size and layout.length_of(bytes) == bit_count
}

internal spec fn is_chunk_of(bytes: [u8], seed: u32, writer: BitWriter) -> Bool {
  is_sound(bytes, seed)
    and has_length(bytes, writer.bit_count)
    and writer.is_saved_as(bytes[layout.stream_at..])
}

// Appends the writer's stream as a chunk, and returns its check.
internal fn append_chunk(edit out: List<u8>, seed: u32, edit writer: BitWriter) -> u32 {
  claim out.size == old out.size + layout.chunk_size(writer.bit_count)
    and out[..old out.size] == old out
  claim is_chunk_of(out[old out.size..], seed, old writer) and result == out.load_le32(old out.size)
  claim writer.extends(old writer, 0)

  start = out.size
  out.put_le32(0)
  out.put_le64(u64(writer.bit_count))
  out.put_le64(~u64(writer.bit_count))
  out.extend(writer.bytes())
  check = crc.crc32(seed, out[start + length_at..])
  out.store_le32(start, check)
  check
}

// Returns none if the chunk's length is damaged, or the bytes end before it does.
internal fn first_chunk(bytes: [u8]) -> Chunk? {
  claim never panics
  claim if result is some(chunk) {
    chunk.bytes.size <= bytes.size and chunk.bytes == bytes[..chunk.bytes.size]
  }

  if bytes.size <= stream_at { return none }
  length = bytes.load_le64(length_at)
  if length != ~bytes.load_le64(inverse_at) or length / 8 >= u64(bytes.size - stream_at) {
    return none
  }

  Chunk { bytes: bytes[..chunk_size(Int(length))], bit_count: Int(length) }
}

// Whether the bytes stop before the end of a chunk with this length and this first word in its
// stream, and are right about those as far as they go.
internal fn is_cut_chunk(bytes: [u8], bit_count: Int, first_word: u64) -> Bool {
  require bit_count >= 0

  bytes.size < chunk_size(bit_count)
    and has_word_so_far(bytes, length_at, u64(bit_count))
    and has_word_so_far(bytes, inverse_at, ~u64(bit_count))
    and has_word_so_far(bytes, stream_at, first_word)
}

fn has_word_so_far(bytes: [u8], at: Size, word: u64) -> Bool {
  claim if result and at + 8 <= bytes.size { bytes.load_le64(at) == word }

  at >= bytes.size or word.le_bytes().starts_with(bytes[at..].first_items(8))
}

internal fn Chunk.check(self) -> u32 { @bytes.load_le32(0) }

internal fn Chunk.is_intact(self, seed: u32) -> Bool {
  @check() == crc.crc32(seed, @bytes[length_at..])
}

internal fn Chunk.stream(self) -> [u8] { @bytes[stream_at..] }
