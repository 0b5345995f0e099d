// A quaternion and any multiple of it, such as its negative, stand for the same rotation.
pub data Quaternion { x: F64, y: F64, z: F64, w: F64 }

// The rotation that turns nothing.
pub fn Quaternion.identity() -> Quaternion { Quaternion { x: 0.0, y: 0.0, z: 0.0, w: 1.0 } }

// Whether it can be scaled to a length of 1. That takes a length from about 1e-154 to 1e154.
pub fn Quaternion.is_rotation(self) -> Bool {
  claim if @is_moderate() { result }
  claim if result {
    every i in 0..4 { @part(i).is_finite() }
  }

  claim if result {
    any i in 0..4 { @part(i) != 0.0 }
  }

  F64.smallest_normal() <= @length_squared() <= F64.max_value()
}

// Whether its length is from 1e-20 to 1e20, where the prover can follow rounding.
pub spec fn Quaternion.is_moderate(self) -> Bool { 1e-40 <= @length_squared() <= 1e40 }

// The components are numbered from 0 for x, and go round from w to x.
pub spec fn Quaternion.part(self, i: Int) -> F64 {
  match i % 4 {
    0 => @x
    1 => @y
    2 => @z
    else => @w
  }
}

// Returns the angle in radians, from 0 to pi, of the shortest turn from one rotation to the other.
pub fn Quaternion.angle_to(self, other: Quaternion) -> F64 {
  require @is_rotation(), other.is_rotation()

  // The usual acos of a dot product would lose half the digits of a small angle.
  a = @unit()
  b = other.unit()
  apart = Quaternion { x: a.x - b.x, y: a.y - b.y, z: a.z - b.z, w: a.w - b.w }.length()
  together = Quaternion { x: a.x + b.x, y: a.y + b.y, z: a.z + b.z, w: a.w + b.w }.length()
  4.0 * min(apart, together).atan2(max(apart, together))
}

internal fn Quaternion.length(self) -> F64 { @length_squared().sqrt() }

internal fn Quaternion.length_squared(self) -> F64 { (@x * @x + @y * @y) + (@z * @z + @w * @w) }

fn Quaternion.unit(self) -> Quaternion {
  length = @length()
  Quaternion { x: @x / length, y: @y / length, z: @z / length, w: @w / length }
}
