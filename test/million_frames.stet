// Archives a million different poses of the demo's puppet, and checks the memory, the size and the
// numbers.

import marionette { Archive, ChannelValue, FrameRate, Recorder }
import unix
import ../demo/puppet

const count = 1_000_000

// This is a plain stream's, from million_poses.stet.
const numbers_digest: u64 = 0x293c_70d7_4a27_9d02

fn main() {
  before = peak_memory()
  record(_ => {})
  if peak_memory() - before >= 1_000_000 { panic("the recorder held a megabyte") }

  var bytes = List<u8>()
  record(piece => bytes.extend(piece))
  if bytes.size >= 48 * count { panic("a frame takes four dozen bytes") }

  var archive = Archive.open(bytes), digest: u64 = 0
  if not archive.is_finished or archive.frame_count != count { panic("the end wasn't found") }
  var pose = archive.description.skeleton.rest_pose(), values = List<ChannelValue>()
  for frame in 0..count {
    archive.read(frame, edit pose, edit values)
    for x in pose.position { mix(edit digest, x.bits()) }
    for joint in pose.joints {
      for part in [joint.x, joint.y, joint.z, joint.w] { mix(edit digest, part.bits()) }
    }
  }

  if digest != numbers_digest { panic("the archive replays with other numbers") }
}

fn record(save: fn([u8])) {
  var recorder = Recorder(puppet.skeleton(), FrameRate(60, 1), [])
  var pose = recorder.description.skeleton.rest_pose()
  for frame in 0..count {
    puppet.perform(frame, edit pose)
    recorder.write(pose, [])
    if (frame + 1) % 1000 == 0 { save(recorder.collect()) }
  }

  recorder.finish()
  save(recorder.collect())
}

fn peak_memory() -> Int {
  :ok(_, _, peak) = Process.resource_usage() else panic("the memory can't be measured")
  peak
}

fn mix(edit digest: u64, word: u64) {
  digest = (digest ^ word).rotate_left(5) *% 0x9e37_79b9_7f4a_7c15
}
