// Wraps a plain stream with its length and a check, so that damage to it shows. An archive is made
// of such chunks, as ARCHIVE.md describes.

import crc
import ./bits { BitWriter }

// The check comes first, so that a chunk ends with its stream's end mark, and never with a zero.
const length_at = 4

// The length is stored twice, since a CRC is only sure to show a change in bytes of the same
// length.
const inverse_at = 12
const stream_at = 20

// Its bytes are all there, but they may be damaged.
internal type Chunk { pub readonly bytes: [u8], pub readonly bit_count: Size }
  where bytes.size == chunk_size(bit_count)

internal fn chunk_size(bit_count: Int) -> Int { stream_at + bit_count / 8 + 1 }

// Appends the writer's stream as a chunk, and returns its check.
internal fn append_chunk(edit out: List<u8>, seed: u32, edit writer: BitWriter) -> u32 {
  start = out.size
  out.put_le32(0)
  out.put_le64(u64(writer.bit_count))
  out.put_le64(~u64(writer.bit_count))
  out.extend(writer.bytes())
  check = crc.crc32(seed, out[start + length_at..])
  out.store_le32(start, check)
  check
}

// Returns none if the chunk's length is damaged, or the bytes end before it does.
internal fn first_chunk(bytes: [u8]) -> Chunk? {
  if bytes.size <= stream_at { return none }
  length = bytes.load_le64(length_at)
  if length != ~bytes.load_le64(inverse_at) or length / 8 >= u64(bytes.size - stream_at) {
    return none
  }

  Chunk { bytes: bytes[..chunk_size(Int(length))], bit_count: Int(length) }
}

internal fn Chunk.check(self) -> u32 { @bytes.load_le32(0) }

internal fn Chunk.is_intact(self, seed: u32) -> Bool {
  @check() == crc.crc32(seed, @bytes[length_at..])
}

internal fn Chunk.stream(self) -> [u8] { @bytes[stream_at..] }
