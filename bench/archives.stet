// Times a million poses of the demo's puppet as a plain stream and as an archive. Each time is the
// best of several.

import marionette {
  Archive, BitReader, BitWriter, ChannelValue, Description, FrameRate, Pose, Recorder, Skeleton,
  trim,
}
import ../demo/puppet

const count = 1_000_000
const routine_frames = 60 * puppet.frames_per_second

fn main() {
  skeleton = puppet.skeleton()
  var routine = List.filled(routine_frames, skeleton.rest_pose())
  for frame in 0..routine_frames { puppet.perform(frame, edit routine[frame]) }

  var writer = BitWriter(), bytes = List<u8>()
  var pose = skeleton.rest_pose(), values = List<ChannelValue>()
  time("record a plain stream", () => {
    writer.clear()
    for frame in 0..count { skeleton.write(edit writer, routine[frame % routine_frames]) }
  })

  for period in [1, 1000, count] {
    time(
      "record an archive, collected every {period}",
      () => record(skeleton, routine, period, edit bytes),
    )
  }

  time("replay the plain stream", () => {
    var reader = BitReader(writer.bytes())
    for _ in 0..count { skeleton.read(edit reader, edit pose) }
  })

  time("replay the archive", () => {
    var archive = Archive.open(bytes)
    for frame in 0..count { archive.read(frame, edit pose, edit values) }
  })

  time("read its frames in a scattered order", () => {
    var archive = Archive.open(bytes)
    for i in 0..count { archive.read(i * 7919 % count, edit pose, edit values) }
  })

  for frame in [0, count - 1] {
    time("open it and read frame {frame}", () => {
      var archive = Archive.open(bytes)
      archive.read(frame, edit pose, edit values)
    })
  }

  time("carry on from it", () => { _ = Recorder.carry_on(bytes) })

  time("trim it by 601 and 300", () => { _ = trim(bytes, 601, 300) })
  time("replay those frames and record them again", () => { _ = record_again(bytes, 601, 300) })

  short = trim(bytes, 0, count - 1000)
  time("keep its last 600 frames", () => { _ = trim(bytes, count - 600, 0) })
  time("keep the last 600 of 1,000", () => { _ = trim(short, 400, 0) })
  time("replay those frames and record them again", () => { _ = record_again(short, 400, 0) })
}

// Trimming should take no longer than this. It returns the new archive's size.
fn record_again(saved: [u8], from_start: Size, from_end: Size) -> Size {
  var archive = Archive.open(saved)
  Description { skeleton, rate, channels, .. } = archive.description
  var recorder = Recorder(skeleton, rate, channels)
  var pose = skeleton.rest_pose(), values = archive.description.lowest_values()
  for frame in from_start..archive.frame_count - from_end {
    archive.read(frame, edit pose, edit values)
    recorder.write(pose, values)
  }

  recorder.finish()
  recorder.collect().size
}

fn record(skeleton: Skeleton, routine: [Pose], period: Int, edit bytes: List<u8>) {
  var recorder = Recorder(skeleton, FrameRate(puppet.frames_per_second, 1), [])
  bytes.clear()
  for frame in 0..count {
    recorder.write(routine[frame % routine_frames], [])
    if frame % period == 0 { bytes.extend(recorder.collect()) }
  }

  recorder.finish()
  bytes.extend(recorder.collect())
}

fn time<E>(name: Str, work: fn() fails E) fails E {
  var best = 1h
  for _ in 0..7 {
    started = Clock.monotonic()
    work()
    best = min(best, Clock.monotonic() - started)
  }

  Console.print("{best.micros().with_commas().pad_start(10)} us to {name}")
}
