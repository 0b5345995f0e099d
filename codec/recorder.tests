import sim
import ./quaternion { Quaternion }
import ./takes { archive_of, block_size, header_size, new_recorder, routine }

test "refused frames leave no trace, whenever the bytes are collected" {
  var recorder = new_recorder(), bytes = List<u8>()
  (frames, period) = (routine(200), each(1, 7, 64, 150, 1000))
  for n, frame in frames {
    recorder.write(frame.pose, frame.values)
    if n == 62 {
      var lost = copy frame.pose
      lost.joints[11] = Quaternion { x: 0.0, y: 0.0, z: 0.0, w: 0.0 }
      expect recorder.write(frame.pose, [:integer(41), :number(0.25)]) fails WriteError.out_of_range
      expect recorder.write(frame.pose, [:integer(1), :number(0.7)]) fails WriteError.out_of_range
      expect recorder.write(lost, frame.values) fails WriteError.not_a_rotation
    }

    if (n + 1) % period == 0 { bytes.extend(recorder.collect()) }
  }

  recorder.finish()
  expect recorder.write(frames[0].pose, frames[0].values) fails AlreadyFinished {}
  bytes.extend(recorder.collect())
  expect bytes == archive_of(200) and recorder.frame_count == 200

  recorder.finish()
  expect recorder.collect().is_empty()
}

test "the description is ready at once, and a block with its 64th frame" {
  var recorder = new_recorder()
  expect recorder.collect().size == header_size
  for n, frame in routine(130) {
    recorder.write(frame.pose, frame.values)
    expect recorder.collect().size == if n % 64 == 63 { block_size } else { 0 }
  }
}

test "recording allocates nothing, once there's room for a piece" {
  var recorder = new_recorder()
  (frames, period) = (routine(200), each(1, 64, 200))
  _ = recorder.collect()
  for round in 0..3 {
    allocated = sim.bytes_allocated(() => {
      for n in 0..1600 {
        recorder.write(frames[n % 200].pose, frames[n % 200].values)
        if (n + 1) % period == 0 { _ = recorder.collect() }
      }
    })

    if period <= 64 or round > 0 { expect allocated == 0 }
  }
}
