// Archives a million different poses of the demo's puppet, and checks the memory, the size and the
// numbers. Then trims them.

import marionette { Archive, ChannelValue, FrameRate, Recorder, trim }
import unix
import ../demo/puppet
import ./support/digests { million_poses_digest, mix_pose }

const count = 1_000_000

fn main() {
  before = peak_memory()
  record(0, count, _ => {})
  if peak_memory() - before >= 1_000_000 { panic("the recorder held a megabyte") }

  var bytes = List<u8>()
  record(0, count, piece => bytes.extend(piece))
  if bytes.size >= 48 * count { panic("a frame takes four dozen bytes") }

  var archive = Archive.open(bytes), digest: u64 = 0
  if not archive.is_finished or archive.frame_count != count { panic("the end wasn't found") }
  var pose = archive.description.skeleton.rest_pose(), values = List<ChannelValue>()
  for frame in 0..count {
    archive.read(frame, edit pose, edit values)
    mix_pose(edit digest, pose)
  }

  if digest != million_poses_digest { panic("the archive replays with other numbers") }
  check_trimming(bytes)
}

fn check_trimming(bytes: [u8]) {
  trimmed = trim(bytes, 601, 300)
  if trimmed.size != 47_847_602 or Archive.open(trimmed).frame_count != 999_099 {
    panic("the trimmed archive has the wrong size")
  }

  var afresh = List<u8>()
  record(601, count - 300, piece => afresh.extend(piece))
  if trimmed != afresh { panic("trimming and recording afresh give different bytes") }
}

fn record(from: Size, to: Size, save: fn([u8])) {
  var recorder = Recorder(puppet.skeleton(), FrameRate(60, 1), [])
  var pose = recorder.description.skeleton.rest_pose()
  for frame in from..to {
    puppet.perform(frame, edit pose)
    recorder.write(pose, [])
    if (frame + 1) % 1000 == 0 { save(recorder.collect()) }
  }

  recorder.finish()
  save(recorder.collect())
}

fn peak_memory() -> Int {
  :ok(_, _, peak) = Process.resource_usage() else panic("the memory can't be measured")
  peak
}
