// Follows each bit of a frame from the block that's being filled into the archive's bytes.

part of recorder

// Bit i of a frame, when this many blocks are in the bytes and the writer has the frames after
// them.
spec fn recorded_bit(
  bytes: [u8],
  start: Int,
  frame_bits: Int,
  full: Int,
  block: BitWriter,
  frame: Int,
  i: Int,
) -> Bool {
  opaque

  if frame < full * layout.block_frames {
    layout.frame_bit(bytes, start, frame_bits, frame, i)
  } else {
    block.bit(layout.block_bits(frame_bits, frame - full * layout.block_frames) + i)
  }
}

proof fn frames_are_appended(
  bytes: [u8],
  start: Int,
  frame_bits: Size,
  full: Size,
  held: Size,
  earlier: BitWriter,
  block: BitWriter,
  reader: BitReader,
  count: Size,
) {
  require earlier.bit_count == layout.block_bits(frame_bits, held)
  require block.extends(earlier, count * frame_bits)
  require is_copied(reader, block, earlier.bit_count, count * frame_bits)

  spec had = full * layout.block_frames + held
  claim every frame in 0..had + count {
    every i in 0..frame_bits {
      recorded_bit(bytes, start, frame_bits, full, block, frame, i)
        == if frame < had {
          recorded_bit(bytes, start, frame_bits, full, earlier, frame, i)
        } else {
          bit_ahead(reader, frame_bits, frame - had, i)
        }
    }
  }
}

proof fn block_is_added(
  before: [u8],
  after: [u8],
  start: Size,
  frame_bits: Size,
  full: Size,
  held: Size,
  block: BitWriter,
  seed: u32,
) {
  require before.size == layout.block_start(start, frame_bits, full)
  require before.is_prefix_of(after), is_chunk_of(after[before.size..], seed, block)
  require held <= layout.block_frames, block.bit_count == layout.block_bits(frame_bits, held)

  claim every frame in 0..full * layout.block_frames + held {
    every i in 0..frame_bits {
      layout.frame_bit(after, start, frame_bits, frame, i)
        == recorded_bit(before, start, frame_bits, full, block, frame, i)
    }
  } by {
    stream = layout.block_start(start, frame_bits, frame / layout.block_frames) + layout.stream_at
    at = layout.block_bits(frame_bits, frame % layout.block_frames) + i
    if frame < full * layout.block_frames { prove 0 <= 8 * stream + at < 8 * before.size }
  }
}

internal proof fn Recorder.finishing_keeps_bits(self, earlier: Recorder) {
  require earlier.has_whole_take(), @adds(earlier, earlier.block)

  spec (start, frame_bits) = (earlier.header_size, earlier.description.frame_bits)
  claim @ready().size
    == layout.archive_size(start, frame_bits, earlier.frame_count, is_finished: true)
  claim every frame in 0..earlier.frame_count {
    every i in 0..frame_bits {
      layout.frame_bit(@ready(), start, frame_bits, frame, i) == earlier.bit(frame, i)
    }
  }

  (full, held) =
    (earlier.frame_count / layout.block_frames, earlier.frame_count % layout.block_frames)
  block_is_added(
    earlier.ready(),
    @ready(),
    start,
    frame_bits,
    full,
    held,
    earlier.block,
    @outbox.seed,
  )
}
