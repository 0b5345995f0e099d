test "every kind of field can share one stream" {
  scene = IntRange(1, 40)
  jaw = Range(0.0, 0.6, max_error: 0.01)
  wrist = RotationFormat(max_error: 0.01)
  skeleton = Skeleton([jaw, jaw, jaw], [wrist])
  turn = Quaternion { x: -0.5, y: 0.1, z: -0.8, w: 0.3 }

  var writer = BitWriter(), pose = skeleton.rest_pose()
  writer.write(1, 1)
  scene.write(edit writer, 17)
  jaw.write(edit writer, 0.25)
  wrist.write(edit writer, turn)
  skeleton.write(edit writer, Pose { position: [0.0, 0.6, 0.0], joints: [turn] })
  writer.write_signed(-5, 4)

  var reader = BitReader(writer.bytes())
  expect reader.read(1) == 1
  expect scene.read(edit reader) == 17
  expect jaw.read(edit reader).is_near(0.25, 0.01)
  expect wrist.read(edit reader).angle_to(turn) <= 0.01
  skeleton.read(edit reader, edit pose)
  expect pose.position == [0.0, 0.6, 0.0] and pose.joints[0].angle_to(turn) <= 0.01
  expect reader.read_signed(4) == -5
  expect reader.read(1) fails :past_end(89)  // The fields take 1, 6, 5, 29, 44 and 4 bits.
}
