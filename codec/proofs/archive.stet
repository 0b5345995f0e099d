// Says what an archive's own bytes have, given frames that have been checked.

part of archive

internal proof fn Archive.stored_blocks_are_intact(self) {
  require @are_stored(0, @frame_count)

  claim @blocks.are_intact(@frame_count / layout.block_frames)

  prove every number in 0..@frame_count / layout.block_frames {
    @blocks.intact(number) is not none
  } by {
    prove @is_stored(number * layout.block_frames)
  }
}

proof fn Archive.stored_frames_are_ahead(self, first: Size, count: Size) {
  require 0 < count <= left_in_block(first), @are_stored(first, count)

  claim @start_of(first) is some(reader) and count * @description.frame_bits <= reader.bits_left()

  last = first + count - 1
  prove @is_stored(first) and @is_stored(last)
  prove last / layout.block_frames == first / layout.block_frames
  prove last % layout.block_frames == first % layout.block_frames + count - 1
}

internal proof fn Archive.reader_has_frames(
  self,
  saved: [u8],
  first: Size,
  count: Size,
  reader: BitReader,
) {
  require @is_from(saved), identical(some(reader), @start_of(first))
  require count <= left_in_block(first), count * @description.frame_bits <= reader.bits_left()

  spec frame_bits = @description.frame_bits
  claim every frame in 0..count {
    every i in 0..frame_bits {
      bit_ahead(reader, frame_bits, frame, i)
        == layout.frame_bit(saved, @header_size, frame_bits, first + frame, i)
    }
  }

  (number, skipped) = (first / layout.block_frames, first % layout.block_frames)
  if @blocks.intact(number) is some(block) {
    stream = block.stream()
    at = layout.block_start(@header_size, frame_bits, number) + layout.stream_at
    prove at + stream.size <= saved.size and stream == saved[at..at + stream.size]
    prove reader.position == layout.block_bits(frame_bits, skipped)
      and reader.bit_count < 8 * stream.size
    prove every frame in 0..count {
      every i in 0..frame_bits {
        bit_ahead(reader, frame_bits, frame, i)
          == layout.frame_bit(saved, @header_size, frame_bits, first + frame, i)
      }
    } by {
      bit = reader.position + frame * frame_bits + i
      prove (first + frame) / layout.block_frames == number
        and (first + frame) % layout.block_frames == skipped + frame
      prove 0 <= bit < 8 * stream.size
      prove bit_ahead(reader, frame_bits, frame, i) == bit_at(stream, bit)
    }
  }
}
