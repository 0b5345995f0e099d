fn chunk_of(fields: [u8], seed: u32) -> List<u8> {
  var writer = BitWriter(), out = List<u8>()
  for field in fields { writer.write(field, 9) }
  _ = append_chunk(edit out, seed, edit writer)
  out
}

fn starts_intact(bytes: [u8], seed: u32) -> Bool {
  first_chunk(bytes) is some(chunk) and chunk.is_intact(seed)
}

// The check is from zlib.
test "a chunk, worked by hand" {
  bytes = chunk_of([5], 7)
  expect bytes.load_le32(0) == 0x4312_aab2
  expect bytes.load_le64(4) == 9 and bytes.load_le64(12) == ~u64(9)
  expect bytes[20..] == [5, 0b1_0]
}

test "a chunk is found whatever follows it, and only with its own seed" (
  fields: List<u8>,
  rest: List<u8>,
  seed: u32,
) {
  bytes = chunk_of(fields, seed) + rest
  chunk = try first_chunk(bytes)
  expect chunk.bytes == chunk_of(fields, seed) and chunk.bit_count == 9 * fields.size
  expect chunk.is_intact(seed) and not chunk.is_intact(seed ^ 1)
}

test "every cut and every changed byte shows" {
  var bytes = chunk_of([0, 200, 0], 0)
  for at in 0..bytes.size {
    expect first_chunk(bytes[..at]) is none
    for change in 1..256 {
      bytes[at] ^= u8(change)
      expect not starts_intact(bytes, 0)
      bytes[at] ^= u8(change)
    }
  }
}
