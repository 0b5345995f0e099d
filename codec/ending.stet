// Judges a take's end. A finishing block is an intact one with too few frames for another to follow
// it. Leaving out any zeros at the very end, an archive's full blocks are followed by one of these:
//
// 1. A finishing block and nothing else. That's `is_finished`, which opening reports.
// 2. Nothing, or the start of the next block. That's `ends_in_a_cut`, as when recording is stopped.
// 3. Anything else, such as a damaged block, or a finishing block and then junk.
//
// Carrying on needs 1 or 2, which is `ends_cleanly`, since it drops all that follows the full
// blocks. Trimming finishes a clip for 1, and also if the clip's last frame is in a
// `finishing_block`, whatever follows that.
//
// The spec functions at the bottom never run. They say again what carrying on may drop, and
// `clean_end_is_safe_to_drop` proves that `ends_cleanly` allows no more than they do.

part of blocks

internal fn Blocks.finishing_block(self, number: Size) -> Chunk? {
  block = try @intact(number)
  if block.bytes.size < @stride() { block } else { none }
}

internal fn Blocks.is_finished(self) -> Bool {
  claim never panics

  @finishing_block(@bytes.size / @stride()) is some(last)
    and last.bytes.size == @bytes.size % @stride()
}

// The next block might have had any number of frames, so this tries each.
fn Blocks.ends_in_a_cut(self) -> Bool {
  claim never panics

  next = @frame_count() / block_frames
  rest = @bytes[next * @stride()..]
  for frames in 0..=block_frames {
    if is_cut_chunk(rest, block_bits(@frame_bits, frames), u64(next)) { return true }
  }

  false
}

internal fn Blocks.ends_cleanly(self) -> Bool {
  claim never panics

  @is_finished() or @ends_in_a_cut()
}

// This counts damaged frames too, since it only looks at the end.
internal fn Blocks.frame_count(self) -> Size {
  claim never panics
  claim result / layout.block_frames * @stride() <= @bytes.size

  if @frames_through(@last_number(@bytes.size)) is some(count) { return count }

  // The last bytes aren't a block. They may be damage in the padding, long after the real end.
  end = unpadded_size(@bytes[..@last_number(@bytes.size) * @stride()])
  @frames_through(@last_number(end)) else (end / @stride() * block_frames)
}

// Returns the number of the block where this many bytes end.
fn Blocks.last_number(self, size: Size) -> Size { max(size - 1, 0) / @stride() }

// Counts the frames up to the end of a block, if that block can be found.
fn Blocks.frames_through(self, number: Size) -> Size? {
  claim if result is some(count) { count / layout.block_frames * @stride() <= @bytes.size }

  block = try @find(number)
  number * block_frames + (block.bit_count - label_bits) / @frame_bits
}

// Whether the bytes, which follow the full blocks, are only zeros after either the finishing block
// that has the other frames, or a block that was cut short.
internal spec fn Blocks.are_safe_to_drop(self, rest: [u8]) -> Bool {
  next = @frame_count() / layout.block_frames
  any size in 0..rest.size + 1 {
    size < layout.stride(@frame_bits)
      and (every i in size..rest.size { rest[i] == 0 })
      and ((@intact(next) is some(last) and last.bytes == rest[..size])
        or is_cut_block(rest[..size], next))
  }
}

// Whether the bytes stop before a block's end, by their own account. If they reach its two lengths,
// those agree and say that there's more, and if they reach its number, that's this one.
spec fn is_cut_block(bytes: [u8], number: Size) -> Bool {
  (if bytes.size >= layout.stream_at {
    layout.lengths_agree(bytes) and bytes.size < layout.chunk_size(layout.length_of(bytes))
  })
    and if bytes.size >= layout.stream_at + layout.number_size {
      bytes.load_le64(layout.stream_at) == number
    }
}
