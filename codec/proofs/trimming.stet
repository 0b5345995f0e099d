// Says what a clip has to hold, by ARCHIVE.md's layout, and what it holds on the way there.

part of trimming

// Whether the archive is finished, or the last of these frames is in an intact block of under 64.
spec fn has_an_end(archive: Archive, first: Int, frames: Int) -> Bool {
  archive.is_finished
    or (0 <= first < first + frames <= archive.frame_count
      and archive.blocks.intact((first + frames - 1) / layout.block_frames) is some(block)
      and block.bit_count < layout.block_bits(archive.description.frame_bits, layout.block_frames))
}

// Whether the blocks from `start` on have just these frames of the archive, with every bit as it
// was. By rule 9, they end with a finishing block only if the take has its own end.
spec fn is_clip(
  bytes: [u8],
  start: Int,
  saved: [u8],
  archive: Archive,
  first: Int,
  frames: Int,
) -> Bool {
  frame_bits = archive.description.frame_bits
  bytes.size == layout.archive_size(start, frame_bits, frames, has_an_end(archive, first, frames))
    and every frame in 0..frames {
      every i in 0..frame_bits {
        layout.frame_bit(bytes, start, frame_bits, frame, i)
          == layout.frame_bit(saved, archive.header_size, frame_bits, first + frame, i)
      }
    }
}

// Whether the recorder's frames are the archive's from this one on, and came from intact blocks.
spec fn has_clip(recorder: Recorder, saved: [u8], archive: Archive, first: Size) -> Bool {
  frame_bits = archive.description.frame_bits
  (every frame in first..first + recorder.frame_count {
    archive.blocks.intact(frame / layout.block_frames) is not none
  })
    and every frame in 0..recorder.frame_count {
      every i in 0..frame_bits {
        recorder.bit(frame, i)
          == layout.frame_bit(saved, archive.header_size, frame_bits, first + frame, i)
      }
    }
}

// Whether the bytes are just long enough for the recorder's frames, and have every bit of them.
spec fn is_archive_of(bytes: [u8], recorder: Recorder, is_finished: Bool) -> Bool {
  (start, frame_bits) = (recorder.header_size, recorder.description.frame_bits)
  bytes.size == layout.archive_size(start, frame_bits, recorder.frame_count, is_finished)
    and every frame in 0..recorder.frame_count {
      every i in 0..frame_bits {
        layout.frame_bit(bytes, start, frame_bits, frame, i) == recorder.bit(frame, i)
      }
    }
}
