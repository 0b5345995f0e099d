// Drops frames from the ends of an archive, by recording the others into a new one. The spec
// functions that its claims use are in proofs/trimming.stet.

part proofs/trimming

import ./archive { Archive, FrameError }
import ./blocks { block_frames, left_in_block }
import ./description { Description }
import ./header { OpenError }
import ./layout
import ./recorder { Recorder }

pub type TrimError = bad_counts | unfinished

pub TrimError is Shown {
  fn text(self) -> Text {
    match self {
      :bad_counts => "the counts to drop can't be negative, or add up to more frames than there are"
      :unfinished => "the archive is unfinished, and may have lost its end, so finish it first"
    }
  }
}

// marionette.stet describes this for callers.
pub fn trim(saved: [u8], from_start: Int, from_end: Int) -> List<u8>
    fails OpenError | TrimError | FrameError {
  // It refuses just what opening does, and then just the counts that don't fit.
  claim (fails OpenError.not_an_archive) == (Archive.open(saved) fails :not_an_archive)
  claim (fails OpenError.bad_description) == (Archive.open(saved) fails :bad_description)
  claim if Archive.open(saved) returns opened {
    (fails TrimError.bad_counts)
      == (from_start < 0 or from_end < 0 or from_start + from_end > opened.frame_count)
  }

  // Rule 8. No frame of a damaged block gets a new check.
  claim if succeeds and Archive.open(saved) returns opened {
    every frame in from_start..opened.frame_count - from_end {
      opened.blocks.intact(frame / layout.block_frames) is not none
    }
  }

  // Damage is only reported in a kept frame.
  claim never fails FrameError.no_such_frame(_)
  claim if fails FrameError.damaged(frame) and Archive.open(saved) returns opened {
    from_start <= frame < opened.frame_count - from_end
  }

  // Rule 9. A clip with no end of its own can only be whole blocks.
  claim if Archive.open(saved) returns opened {
    frames = opened.frame_count - from_start - from_end
    if has_an_end(opened, from_start, frames) or frames % layout.block_frames == 0 {
      never fails TrimError.unfinished
    } else {
      fails
    }
  }

  // Rule 11. Every kept bit is in its new place.
  claim if succeeds
      and Archive.open(saved) returns opened
      and recorder_for(opened.description) returns empty {
    frames = opened.frame_count - from_start - from_end
    is_clip(result, empty.ready().size, saved, opened, from_start, frames)
  }

  var archive = Archive.open(saved)
  if from_start < 0 or from_end < 0 or from_start > archive.frame_count - from_end {
    fail TrimError.bad_counts
  }

  kept = archive.frame_count - from_start - from_end
  var recorder = recorder_for(archive.description)
  copy_clip(proof_only(saved), edit archive, from_start, kept, edit recorder)
  finish_or_refuse(recorder, is_finished_clip(archive, from_start, kept))
}

// A take that has its finishing block hasn't lost its end, whatever comes after that.
fn is_finished_clip(archive: Archive, first: Size, kept: Size) -> Bool {
  require first + kept <= archive.frame_count

  claim result == has_an_end(archive, first, kept)

  archive.is_finished
    or (kept > 0 and archive.blocks.finishing_block((first + kept - 1) / block_frames) is not none)
}

fn recorder_for(description: Description) -> Recorder {
  claim result.frame_count == 0 and not result.is_finished
  claim result.description.frame_bits == description.frame_bits
  claim result.has_whole_take()

  Recorder(description.skeleton, description.rate, description.channels)
}

// Copies the kept frames into a new recorder, and fails with the first that can't be read.
fn copy_clip(
  saved: ProofOnly<[u8]>,
  edit archive: Archive,
  first: Size,
  kept: Size,
  edit recorder: Recorder,
) fails FrameError {
  require first + kept <= archive.frame_count
  require recorder.frame_count == 0, not recorder.is_finished
  require recorder.description.frame_bits == archive.description.frame_bits
  proved require recorder.has_whole_take()

  claim if succeeds { recorder.frame_count == kept and recorder.has_whole_take() }
  claim if succeeds and archive.is_from(saved) { has_clip(recorder, saved, old archive, first) }
  claim if fails :damaged(frame) { first <= frame < first + kept }
  claim never fails :no_such_frame(_)
  claim recorder.header_size == (old recorder).ready().size

  while recorder.frame_count < kept {
    // The frames that have been copied so far are all there, and right.
    invariant recorder.has_whole_take()
    invariant if archive.is_from(saved) { has_clip(recorder, saved, old archive, first) }
    decreases kept - recorder.frame_count

    // Each run of frames stops where a block ends, in either archive.
    (from, to) = (first + recorder.frame_count, recorder.frame_count)
    count = min(kept - to, min(left_in_block(from), left_in_block(to)))
    archive.check_frames(from, count)
    reader = archive.reader_for(from, count)
    proof if archive.is_from(saved) { archive.reader_has_frames(saved, from, count, reader) }
    recorder.copy_frames(reader, count)
  }
}

// Returns the clip's bytes. Finishing one that has lost its end would let it pass for whole. But
// only finishing makes the frames that are held back ready, so it's refused if it has any.
fn finish_or_refuse(take recorder: Recorder, is_finished: Bool) -> List<u8> fails TrimError {
  require not recorder.is_finished
  proved require recorder.has_whole_take()

  claim succeeds == (is_finished or old recorder.frame_count % layout.block_frames == 0)
  claim never fails :bad_counts
  claim if succeeds { is_archive_of(result, old recorder, is_finished) }

  if is_finished {
    recorder.finish()
    proof recorder.finishing_keeps_bits(old recorder)
  } else if recorder.frame_count % block_frames != 0 {
    fail :unfinished
  }

  recorder.into_bytes()
}
