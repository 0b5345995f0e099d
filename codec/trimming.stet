// Drops frames from the ends of an archive, by recording the others into a new one.

import ./archive { Archive, FrameError }
import ./blocks { block_frames, left_in_block }
import ./description { Description }
import ./header { OpenError }
import ./layout
import ./recorder { Recorder }

pub type TrimError = bad_counts | unfinished

pub TrimError is Shown {
  fn text(self) -> Text {
    match self {
      :bad_counts => "the counts to drop can't be negative, or add up to more frames than there are"
      :unfinished => "the archive is unfinished, and may have lost its end, so finish it first"
    }
  }
}

// marionette.stet describes this for callers.
pub fn trim(saved: [u8], from_start: Int, from_end: Int) -> List<u8>
    fails OpenError | TrimError | FrameError {
  claim (fails OpenError.not_an_archive) == (Archive.open(saved) fails :not_an_archive)
  claim (fails OpenError.bad_description) == (Archive.open(saved) fails :bad_description)
  claim if Archive.open(saved) returns opened {
    (fails TrimError.bad_counts)
      == (from_start < 0 or from_end < 0 or from_start + from_end > opened.frame_count)
  }

  // Rule 8. No frame of a damaged block gets a new check.
  claim if succeeds and Archive.open(saved) returns opened {
    every frame in from_start..opened.frame_count - from_end {
      opened.blocks.intact(frame / layout.block_frames) is not none
    }
  }

  // Damage is only reported in a kept frame.
  claim never fails FrameError.no_such_frame(_)
  claim if fails FrameError.damaged(frame) and Archive.open(saved) returns opened {
    from_start <= frame < opened.frame_count - from_end
  }

  claim if Archive.open(saved) returns opened {
    frames = opened.frame_count - from_start - from_end
    if has_an_end(opened, from_start, frames) or frames % layout.block_frames == 0 {
      never fails TrimError.unfinished
    } else {
      fails
    }
  }

  // Rule 11.
  claim if succeeds
      and Archive.open(saved) returns opened
      and recorder_for(opened.description) returns empty {
    frames = opened.frame_count - from_start - from_end
    is_clip(result, empty.ready().size, saved, opened, from_start, frames)
  }

  var archive = Archive.open(saved)
  if from_start < 0 or from_end < 0 or from_start > archive.frame_count - from_end {
    fail TrimError.bad_counts
  }

  kept = archive.frame_count - from_start - from_end
  var recorder = recorder_for(archive.description)
  copy_clip(proof_only(saved), edit archive, from_start, kept, edit recorder)

  // A take that has its finishing block hasn't lost its end, whatever comes after that.
  is_finished = archive.is_finished
    or (kept > 0
      and archive.blocks.finishing_block((from_start + kept - 1) / block_frames) is not none)
  bytes_of(recorder, is_finished)
}

// Whether the archive is finished, or the last of these frames is in an intact block of under 64.
spec fn has_an_end(archive: Archive, first: Int, frames: Int) -> Bool {
  archive.is_finished
    or (0 <= first < first + frames <= archive.frame_count
      and archive.blocks.intact((first + frames - 1) / layout.block_frames) is some(block)
      and block.bit_count < layout.block_bits(archive.description.frame_bits, layout.block_frames))
}

// Whether the blocks from `start` on have just these frames of the archive, with every bit as it
// was. By rule 9, they end with a finishing block only if the take has its own end.
spec fn is_clip(
  bytes: [u8],
  start: Int,
  saved: [u8],
  archive: Archive,
  first: Int,
  frames: Int,
) -> Bool {
  frame_bits = archive.description.frame_bits
  bytes.size == layout.archive_size(start, frame_bits, frames, has_an_end(archive, first, frames))
    and every frame in 0..frames {
      every i in 0..frame_bits {
        layout.frame_bit(bytes, start, frame_bits, frame, i)
          == layout.frame_bit(saved, archive.header_size, frame_bits, first + frame, i)
      }
    }
}

fn recorder_for(description: Description) -> Recorder {
  claim result.frame_count == 0 and not result.is_finished
  claim result.description.frame_bits == description.frame_bits
  claim result.has_whole_take()

  Recorder(description.skeleton, description.rate, description.channels)
}

fn copy_clip(
  saved: ProofOnly<[u8]>,
  edit archive: Archive,
  first: Size,
  kept: Size,
  edit recorder: Recorder,
) fails FrameError {
  require first + kept <= archive.frame_count
  require recorder.frame_count == 0, not recorder.is_finished
  require recorder.description.frame_bits == archive.description.frame_bits
  proved require recorder.has_whole_take()

  claim if succeeds { recorder.frame_count == kept and recorder.has_whole_take() }
  claim if succeeds and archive.is_from(saved) { has_clip(recorder, saved, old archive, first) }
  claim if fails :damaged(frame) { first <= frame < first + kept }
  claim never fails :no_such_frame(_)
  claim recorder.header_size == (old recorder).ready().size

  while recorder.frame_count < kept {
    // The frames that have been copied so far are right.
    invariant recorder.has_whole_take()
    invariant if archive.is_from(saved) { has_clip(recorder, saved, old archive, first) }
    decreases kept - recorder.frame_count

    // Each run of frames stops where a block ends, in either archive.
    (from, to) = (first + recorder.frame_count, recorder.frame_count)
    count = min(kept - to, min(left_in_block(from), left_in_block(to)))
    archive.check_frames(from, count)
    reader = archive.reader_for(from, count)
    proof if archive.is_from(saved) { archive.reader_has_frames(saved, from, count, reader) }
    recorder.copy_frames(reader, count)
  }
}

// Whether the recorder's frames are the archive's from this one on, and came from intact blocks.
spec fn has_clip(recorder: Recorder, saved: [u8], archive: Archive, first: Size) -> Bool {
  frame_bits = archive.description.frame_bits
  (every frame in first..first + recorder.frame_count {
    archive.blocks.intact(frame / layout.block_frames) is not none
  })
    and every frame in 0..recorder.frame_count {
      every i in 0..frame_bits {
        recorder.bit(frame, i)
          == layout.frame_bit(saved, archive.header_size, frame_bits, first + frame, i)
      }
    }
}

// Finishing an archive that has lost its end would let it pass for whole. But only finishing makes
// the frames that are held back ready, so otherwise there can't be any.
fn bytes_of(take recorder: Recorder, is_finished: Bool) -> List<u8> fails TrimError {
  require not recorder.is_finished
  proved require recorder.has_whole_take()

  spec earlier = old recorder
  spec start = earlier.header_size
  spec frame_bits = earlier.description.frame_bits
  claim succeeds == (is_finished or earlier.frame_count % layout.block_frames == 0)
  claim never fails :bad_counts
  claim if succeeds {
    result.size == layout.archive_size(start, frame_bits, earlier.frame_count, is_finished)
      and every frame in 0..earlier.frame_count {
        every i in 0..frame_bits {
          layout.frame_bit(result, start, frame_bits, frame, i) == earlier.bit(frame, i)
        }
      }
  }

  if is_finished {
    recorder.finish()
    proof recorder.finishing_keeps_bits(earlier)
  } else if recorder.frame_count % block_frames != 0 {
    fail :unfinished
  }

  recorder.into_bytes()
}
