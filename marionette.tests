import sim
import ./test/support/takes { archive_of, block_start }

test "every kind of field can share one stream" {
  scene = IntRange(1, 40)
  jaw = Range(0.0, 0.6, max_error: 0.01)
  wrist = RotationFormat(max_error: 0.01)
  skeleton = Skeleton([jaw, jaw, jaw], [wrist])
  turn = Quaternion { x: -0.5, y: 0.1, z: -0.8, w: 0.3 }

  var writer = BitWriter(), pose = skeleton.rest_pose()
  writer.write(1, 1)
  scene.write(edit writer, 17)
  jaw.write(edit writer, 0.25)
  wrist.write(edit writer, turn)
  skeleton.write(edit writer, Pose { position: [0.0, 0.6, 0.0], joints: [turn] })
  writer.write_signed(-5, 4)

  var reader = BitReader(writer.bytes())
  expect reader.read(1) == 1
  expect scene.read(edit reader) == 17
  expect jaw.read(edit reader).is_near(0.25, 0.01)
  expect wrist.read(edit reader).angle_to(turn) <= 0.01
  skeleton.read(edit reader, edit pose)
  expect pose.position == [0.0, 0.6, 0.0] and pose.joints[0].angle_to(turn) <= 0.01
  expect reader.read_signed(4) == -5
  expect reader.read(1) fails :past_end(89)  // The fields take 1, 6, 5, 29, 44 and 4 bits.
}

// The room is reserved to the bit, and is several times what the buffer grows by. Half of the
// quaternions are too long to be estimated, and some values are refused.
test "every kind of field is written in reserved room and read with no allocation" (start: Width) {
  scene = IntRange(1, 40)
  jaw = Range(0.0, 0.6, max_error: 0.01)
  wrist = RotationFormat(max_error: 0.01)
  turns = [Quaternion.identity(), Quaternion { x: -5.0, y: 1.0, z: -8.0, w: 3.0 }]
  frames = 1000
  var writer = BitWriter()
  writer.reserve(start + frames * (64 + 11 + scene.bits + jaw.bits + wrist.bits()))
  allocated = sim.bytes_allocated(() => {
    for _ in 0..2 {
      writer.clear()
      writer.write(0, start)
      for frame in 0..frames {
        writer.write(u64.max_value(), 64)
        writer.write_signed(-frame, 11)
        scene.write(edit writer, 17)
        jaw.write(edit writer, 0.25)
        wrist.write(edit writer, turns[frame % 2])
        jaw.write(edit writer, 0.7) catch _ {}
      }
    }

    var reader = BitReader(writer.bytes())
    _ = reader.read(start)
    while reader.bits_left() > 0 {
      _ = (reader.read(64), reader.read_signed(11), scene.read(edit reader))
      _ = (jaw.read(edit reader), wrist.read(edit reader))
    }
  })

  expect allocated == 0
}

fn words_of<E: Shown>(call: fn() fails E) -> Text? {
  call() catch failure { return "{failure}" }
  none
}

test "failures say what's wrong" {
  whole = archive_of(200)
  cut = whole[..block_start(3)]
  expect words_of(() => { _ = trim([0; 100], 0, 0) }) == "the bytes aren't an archive"
  expect words_of(() => { _ = trim(whole[..100], 0, 0) })
    == "the archive's description is damaged or incomplete"
  expect words_of(() => { _ = Recorder.carry_on(concat([cut, [0xff; 5]])) })
    == "frame 192 of the archive is damaged"
  expect words_of(() => { _ = trim(cut, 100, 100) })
    == "the counts to drop can't be negative, or add up to more frames than there are"
  expect words_of(() => { _ = trim(cut, 130, 0) })
    == "the archive is unfinished, and may have lost its end, so finish it first"

  var writer = BitWriter()
  expect words_of(() => writer.write(8, 3)) == "the integer doesn't fit in a 3-bit field"
}
