// Times a million poses of the demo's puppet as a plain stream and as an archive. Each time is the
// best of several.

import marionette {
  Archive, BitReader, BitWriter, ChannelValue, FrameRate, Pose, Recorder, Skeleton,
}
import ../demo/puppet

const count = 1_000_000
const routine_frames = 60 * puppet.frames_per_second

fn main() {
  skeleton = puppet.skeleton()
  var routine = List.filled(routine_frames, skeleton.rest_pose())
  for frame in 0..routine_frames { puppet.perform(frame, edit routine[frame]) }

  var writer = BitWriter(), bytes = List<u8>()
  var pose = skeleton.rest_pose(), values = List<ChannelValue>()
  time("record a plain stream", () => {
    writer.clear()
    for frame in 0..count { skeleton.write(edit writer, routine[frame % routine_frames]) }
  })

  for period in [1, 1000, count] {
    time(
      "record an archive, collected every {period}",
      () => record(skeleton, routine, period, edit bytes),
    )
  }

  time("replay the plain stream", () => {
    var reader = BitReader(writer.bytes())
    for _ in 0..count { skeleton.read(edit reader, edit pose) }
  })

  time("replay the archive", () => {
    var archive = Archive.open(bytes)
    for frame in 0..count { archive.read(frame, edit pose, edit values) }
  })

  time("read its frames in a scattered order", () => {
    var archive = Archive.open(bytes)
    for i in 0..count { archive.read(i * 7919 % count, edit pose, edit values) }
  })

  for frame in [0, count - 1] {
    time("open it and read frame {frame}", () => {
      var archive = Archive.open(bytes)
      archive.read(frame, edit pose, edit values)
    })
  }

  time("carry on from it", () => { _ = Recorder.carry_on(bytes) })
}

fn record(skeleton: Skeleton, routine: [Pose], period: Int, edit bytes: List<u8>) {
  var recorder = Recorder(skeleton, FrameRate(puppet.frames_per_second, 1), [])
  bytes.clear()
  for frame in 0..count {
    recorder.write(routine[frame % routine_frames], [])
    if frame % period == 0 { bytes.extend(recorder.collect()) }
  }

  recorder.finish()
  bytes.extend(recorder.collect())
}

fn time<E>(name: Str, work: fn() fails E) fails E {
  var best = 1h
  for _ in 0..7 {
    started = Clock.monotonic()
    work()
    best = min(best, Clock.monotonic() - started)
  }

  Console.print("{best.micros().with_commas().pad_start(10)} us to {name}")
}
