// Proves what a changed byte or a cut can't do to an archive's blocks.

part of blocks

// Rule 8. If one byte is changed, a block that could be read is either refused or just as it was.
internal proof fn changed_byte_gives_no_wrong_block(
  before: Blocks,
  after: Blocks,
  at: Size,
  number: Size,
) {
  require before.frame_bits == after.frame_bits, before.seed == after.seed
  require differ_only_at(before.bytes, after.bytes, at)

  claim if before.intact(number) is some(right) and after.intact(number) is some(block) {
    block.bytes == right.bytes
  }

  if before.intact(number) is some(right) and after.intact(number) is some(block) {
    start = number * before.stride()
    if start <= at < start + right.bytes.size {
      changed_chunk_is_refused(right.bytes, after.bytes[start..], at - start, before.seed)
    }
  }
}

spec fn states_length(bytes: [u8], stride: Int, number: Int, bit_count: Int) -> Bool {
  opaque
  0 <= number * stride <= bytes.size and has_length(bytes[number * stride..], bit_count)
}

// Whether the bytes are this many full blocks and then a shorter one, going by their lengths. Those
// are the chunks that Recorder.write and Recorder.finish claim to make.
internal spec fn is_whole_take(bytes: [u8], frame_bits: Size, full: Size, last_bits: Size) -> Bool {
  full_bits = layout.block_bits(frame_bits, layout.block_frames)
  stride = layout.stride(frame_bits)
  last_bits < full_bits
    and bytes.size == full * stride + layout.chunk_size(last_bits)
    and (every number in 0..full { states_length(bytes, stride, number, full_bits) })
    and states_length(bytes, stride, full, last_bits)
}

// Rule 9. This relies on no check, so it holds whatever the frames are, even if zeros follow the
// cut.
internal proof fn cut_is_unfinished(
  whole: [u8],
  frame_bits: Size,
  full: Size,
  last_bits: Size,
  cut: [u8],
  size: Size,
  seed: u32,
) {
  require frame_bits > 0, is_whole_take(whole, frame_bits, full, last_bits)
  require size < whole.size, cut.size <= max_list_size
  require every i, byte in cut {
    byte == if i < size { whole[i] } else { 0 }
  }

  claim not Blocks(cut, frame_bits, seed).is_finished()

  blocks = Blocks(cut, frame_bits, seed)
  (end, stride) = (blocks.bytes.size, blocks.stride())
  last = end / stride
  prove end <= size and blocks.bytes == whole[..end]
  bit_count = if last < full {
    layout.block_bits(frame_bits, layout.block_frames)
  } else {
    last_bits
  }

  prove states_length(whole, stride, last, bit_count)

  // The block where the bytes end says that it's longer than what's left of it.
  prove end - last * stride < layout.chunk_size(bit_count)
  cut_chunk_is_refused(whole[last * stride..], bit_count, blocks.bytes[last * stride..])
}

proof fn Blocks.finishing_block_is_counted(self) {
  require @is_finished()

  spec number = @bytes.size / @stride()
  claim @frame_count() / layout.block_frames == number

  if @intact(number) is some(last) {
    held = (last.bit_count - layout.label_bits) / @frame_bits
    prove @last_number(@bytes.size) == number
    prove 0 <= held < layout.block_frames
  }
}

proof fn Blocks.cut_is_of_the_next_block(self) {
  require @ends_in_a_cut()

  spec next = @frame_count() / layout.block_frames
  spec start = next * @stride()
  claim start <= @bytes.size < start + @stride() and is_cut_block(@bytes[start..], next)
}

// Rule 10. The blocks were made from these bytes, which may end with zeros.
internal proof fn Blocks.clean_end_is_safe_to_drop(self, padded: [u8]) {
  require padded.size <= max_list_size, identical(self, Blocks(padded, @frame_bits, @seed))
  require @ends_cleanly()

  spec next = @frame_count() / layout.block_frames
  spec start = next * @stride()
  claim start <= padded.size and @are_safe_to_drop(padded[start..])

  if @is_finished() {
    @finishing_block_is_counted()
    prove @intact(next) is some(last) and last.bytes == @bytes[start..]
  } else {
    @cut_is_of_the_next_block()
  }

  (rest, size) = (padded[start..], @bytes.size - start)
  prove 0 <= size <= rest.size and rest[..size] == @bytes[start..]
  prove every i in size..rest.size { rest[i] == 0 }
}
