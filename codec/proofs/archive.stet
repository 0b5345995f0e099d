// Says what an archive's own bytes have, given frames that have been checked.

part of archive

internal proof fn Archive.stored_blocks_are_intact(self) {
  require @are_stored(0, @frame_count)

  claim @blocks.are_intact(@frame_count / block_frames)

  prove every number in 0..@frame_count / block_frames { @blocks.intact(number) is not none } by {
    prove @is_stored(number * block_frames)
  }
}

internal proof fn Archive.reader_has_frames(
  self,
  saved: [u8],
  first: Size,
  count: Size,
  reader: BitReader,
) {
  require @is_from(saved), identical(some(reader), @start_of(first))
  require count <= left_in_block(first), count * @description.frame_bits <= reader.bits_left()

  spec frame_bits = @description.frame_bits
  claim every frame in 0..count {
    every i in 0..frame_bits {
      bit_ahead(reader, frame_bits, frame, i)
        == frame_bit(saved, @header_size, frame_bits, first + frame, i)
    }
  }

  if @blocks.intact(first / 64) is some(block) {
    (stream, at) = (block.stream(), @header_size + first / 64 * (33 + 8 * frame_bits) + 20)
    prove @blocks.stride() == 33 + 8 * frame_bits
    prove at + stream.size <= saved.size and stream == saved[at..at + stream.size]
    prove reader.position == 96 + first % 64 * frame_bits and reader.bit_count < 8 * stream.size
    prove every frame in 0..count {
      every i in 0..frame_bits {
        bit_ahead(reader, frame_bits, frame, i)
          == frame_bit(saved, @header_size, frame_bits, first + frame, i)
      }
    } by {
      bit = reader.position + frame * frame_bits + i
      prove (first + frame) / 64 == first / 64 and (first + frame) % 64 == first % 64 + frame
      prove 0 <= bit < 8 * stream.size
      prove bit_ahead(reader, frame_bits, frame, i) == bit_at(stream, bit)
    }
  }
}
