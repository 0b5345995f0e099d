import math { pi }

fn around_y(angle: F64, length: F64 = 1.0) -> Quaternion {
  Quaternion { x: 0.0, y: length * (angle / 2.0).sin(), z: 0.0, w: length * (angle / 2.0).cos() }
}

test "the angle between two turns on one axis is their difference, whatever the length or sign" {
  for angle in [0.0, 1e-9, 0.5, 3.0, pi] {
    for length in [1.0, -1.0, 7.0, -1e-100] {
      expect around_y(0.25).angle_to(around_y(0.25 + angle, length)).is_near(angle, 1e-14)
    }
  }
}

test "the angle is of the shorter way round" {
  expect Quaternion.identity().angle_to(around_y(2.0 * pi - 0.5)).is_near(0.5, 1e-14)
}

test "quarter turns on two axes are a third of a turn apart" {
  around_x = Quaternion { x: 1.0, y: 0.0, z: 0.0, w: 1.0 }
  around_z = Quaternion { x: 0.0, y: 0.0, z: 1.0, w: 1.0 }
  expect around_x.angle_to(around_z).is_near(2.0 * pi / 3.0, 1e-14)
}

test "a quaternion that can't be scaled isn't a rotation" {
  for length in [0.0, 1e-160, 1e160, F64.infinity(), F64.nan()] {
    expect not around_y(1.0, length).is_rotation()
  }

  for length in [1e-150, -1.0, 1e150] { expect around_y(1.0, length).is_rotation() }
}
