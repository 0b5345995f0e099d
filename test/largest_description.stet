// Opens the largest description that an archive may have, and forged ones that are larger, and
// checks the memory that it takes.

import marionette { Archive, FrameError, OpenError, Recorder, TrimError, trim }
import tasks
import ./support/forgery

const most = 65_536

fn main() {
  largest = header(most, most)
  if is_refused(() => { _ = Archive.open(largest) }) { panic("the largest was refused") }

  for (joints, channels) in [(10_000_000, 0), (most + 1, 0), (0, most + 1), (most, most + 1)] {
    bytes = header(joints, channels)
    are_all_refused = is_refused(() => { _ = Archive.open(bytes) })
      and is_refused(() => { _ = Recorder.carry_on(bytes) })
      and is_refused(() => { _ = trim(bytes, 0, 0) })
    if not are_all_refused {
      panic("{joints} joints and {channels} channels weren't refused")
    }
  }
}

// It fails if the work takes 64 MB.
fn is_refused(work: concurrent fn() fails OpenError | FrameError | TrimError) -> Bool {
  limits = tasks.Limits { memory: 64_000_000 }
  tasks.isolated(limits, () => work()) catch OpenError.bad_description { return true }
  false
}

// Each joint has 20 bits, and each channel is a number of 48.
fn header(joints: Size, channels: Size) -> List<u8> {
  fields = forgery.description(
    List.filled(joints, u8(20)),
    List.filled(channels, forgery.number_channel()),
  )
  forgery.header(fields)
}
