// Drops frames from the ends of an archive, by recording the others into a new one.

import ./archive { Archive, FrameError }
import ./blocks { block_frames, left_in_block }
import ./description { Description }
import ./header { OpenError }
import ./recorder { Recorder }

pub type TrimError = bad_counts | unfinished

pub TrimError is Shown {
  fn text(self) -> Text {
    match self {
      :bad_counts => "the counts to drop can't be negative, or add up to more frames than there are"
      :unfinished => "the archive is unfinished, and may have lost its end, so finish it first"
    }
  }
}

// marionette.stet describes this for callers.
pub fn trim(saved: [u8], from_start: Int, from_end: Int) -> List<u8>
    fails OpenError | TrimError | FrameError {
  var archive = Archive.open(saved)
  if from_start < 0 or from_end < 0 or from_start > archive.frame_count - from_end {
    fail TrimError.bad_counts
  }

  Description { skeleton, rate, channels, .. } = archive.description
  var recorder = Recorder(skeleton, rate, channels)
  kept = archive.frame_count - from_start - from_end
  while recorder.frame_count < kept {
    // Each run of frames stops where a block ends, in either archive.
    (from, to) = (from_start + recorder.frame_count, recorder.frame_count)
    count = min(kept - to, min(left_in_block(from), left_in_block(to)))
    recorder.copy_frames(archive.checked_frames(from, count), count)
  }

  // Rule 9. Finishing an archive that has lost its end would let it pass for whole.
  if archive.is_finished {
    recorder.finish()
  } else if recorder.frame_count % block_frames != 0 {
    fail TrimError.unfinished
  }

  recorder.into_bytes()
}
