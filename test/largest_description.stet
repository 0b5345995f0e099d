// Opens the largest description that an archive may have, and forged ones that are larger, and
// checks the memory that it takes.

import crc
import marionette { Archive, FrameError, OpenError, Recorder, TrimError, trim }
import tasks

const most = 65_536

fn main() {
  largest = header(most, most)
  if is_refused(() => { _ = Archive.open(largest) }) { panic("the largest was refused") }

  for (joints, channels) in [(10_000_000, 0), (most + 1, 0), (0, most + 1), (most, most + 1)] {
    bytes = header(joints, channels)
    are_all_refused = is_refused(() => { _ = Archive.open(bytes) })
      and is_refused(() => { _ = Recorder.carry_on(bytes) })
      and is_refused(() => { _ = trim(bytes, 0, 0) })
    if not are_all_refused {
      panic("{joints} joints and {channels} channels weren't refused")
    }
  }
}

// It fails if the work takes 64 MB.
fn is_refused(work: concurrent fn() fails OpenError | FrameError | TrimError) -> Bool {
  limits = tasks.Limits { memory: 64_000_000 }
  tasks.isolated(limits, () => work()) catch OpenError.bad_description { return true }
  false
}

// This follows ARCHIVE.md. Each joint has 20 bits, and each channel is a number of 48.
fn header(joints: Size, channels: Size) -> List<u8> {
  range = concat([0.0.bits().le_bytes(), 1.0.bits().le_bytes(), [48]])
  length = u64(8 * (16 + 3 * 17 + 8 + joints + 8 + 18 * channels))
  var bytes = copy "MARION01".bytes
  bytes.put_le32(0)
  for word in [length, ~length, 60, 1] { bytes.put_le64(word) }
  for _ in 0..3 { bytes.extend(range) }
  bytes.put_le64(u64(joints))
  bytes.grow_by(joints, 20)
  bytes.put_le64(u64(channels))
  for _ in 0..channels { bytes.extend(concat([[1], range])) }
  bytes.push(1)
  bytes.store_le32(8, crc.crc32(0, bytes[12..]))
  bytes
}
