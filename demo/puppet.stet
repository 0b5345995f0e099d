// A puppet of twelve joints, and a routine for it to perform. Lengths are in metres. x runs across
// the stage, y up, and z toward the audience.

import marionette { Pose, Quaternion, Range, RotationFormat, Skeleton }
import math { tau }

pub const frames_per_second = 60

// An error at a joint moves all that hangs from it, so joints nearer the root get more bits. The
// last three columns are the routine: each joint swings about an angle, at its own point in a step.
table Joint      | bits: Int | bend: F64 | swing: F64 | phase: F64 {
  hips           | 11        | 0.0       | 0.1        | 0.0
  chest          | 10        | 0.1       | 0.15       | 0.5
  neck           | 9         | 0.0       | 0.1        | 0.6
  head           | 9         | -0.1      | 0.25       | 0.7
  left_shoulder  | 9         | 0.0       | 0.9        | 0.5
  left_elbow     | 8         | -0.9      | 0.6        | 0.6
  right_shoulder | 9         | -2.4      | 0.4        | 0.0
  right_elbow    | 8         | -0.5      | 0.5        | 0.1
  left_hip       | 9         | -0.2      | 0.7        | 0.0
  left_knee      | 8         | 0.7       | 0.7        | 0.25
  right_hip      | 9         | -0.2      | 0.7        | 0.5
  right_knee     | 8         | 0.7       | 0.7        | 0.75
}

pub fn skeleton() -> Skeleton {
  max_error = 0.0005
  stage = [Range(-2.0, 2.0, max_error), Range(0.0, 2.0, max_error), Range(-1.0, 1.0, max_error)]
  Skeleton(stage, Joint.all.map(joint => RotationFormat.with_bits(joint.bits)))
}

// Sets the pose for a frame. The puppet skips round the stage, waving, and pirouettes as it goes.
pub fn perform(frame: Size, edit pose: Pose) {
  seconds = F64(frame) / F64(frames_per_second)
  steps = seconds / 1.13
  lap = tau * seconds / 19.7
  pose.position = [1.8 * lap.cos(), 0.9 + 0.2 * (tau * steps).sin().abs(), 0.8 * lap.sin()]
  for joint in Joint.all {
    beat = tau * (steps + joint.phase)
    turn = if joint is :hips { 3.0 * lap } else { 0.3 * joint.swing * (beat / 3.0).cos() }
    pose.joints[Int(joint)] = bent_and_turned(joint.bend + joint.swing * beat.sin(), turn)
  }
}

// Bends around x, and then turns around y.
fn bent_and_turned(bend: F64, turn: F64) -> Quaternion {
  (bend_sin, bend_cos) = ((bend / 2.0).sin(), (bend / 2.0).cos())
  (turn_sin, turn_cos) = ((turn / 2.0).sin(), (turn / 2.0).cos())
  Quaternion {
    x: turn_cos * bend_sin,
    y: turn_sin * bend_cos,
    z: -turn_sin * bend_sin,
    w: turn_cos * bend_cos,
  }
}
