// The format's arithmetic, one number at a time, as the package first shipped it. Takes that were
// recorded then have to replay with the same numbers, so the tuned code is compared with this to
// the last bit. It shares no code with the package, and should never change.

import ./quaternion { Quaternion }

pub fn number_code(low: F64, high: F64, bits: Int, value: F64) -> u64 {
  step = (high - low) / F64((1 << bits) - 1)
  u64(((value - low) / step + 0.5).to_int() else panic("a number in the range has a code"))
}

pub fn number(low: F64, high: F64, bits: Int, code: u64) -> F64 {
  last = (1 << bits) - 1
  if code == last { high } else { low + F64(code) * ((high - low) / F64(last)) }
}

// Returns none if the quaternion isn't a rotation.
pub fn rotation_field(bits: Int, rotation: Quaternion) -> u64? {
  Quaternion { x, y, z, w } = rotation
  squared = (x * x + y * y) + (z * z + w * w)
  if not (F64.smallest_normal() <= squared <= F64.max_value()) { return none }

  components = [x, y, z, w]
  var largest = 0
  for i in 1..4 {
    if components[i].abs() > components[largest].abs() { largest = i }
  }

  zero = F64((1 << (bits - 1)) - 1)
  scale = (zero * 2.0.sqrt() / squared.sqrt()).copysign(components[largest])
  var field = u64(largest)
  for i in 0..3 {
    code =
      (components[(largest + 1 + i) % 4] * scale + (zero + 0.5)).to_int() else panic("it's finite")
    field |= u64(code) << (2 + i * bits)
  }

  field
}

// Returns none if no writer could have made the field.
pub fn rotation(bits: Int, field: u64) -> Quaternion? {
  largest = Int(field & 3)
  unused = (1 << bits) - 1
  zero = (1 << (bits - 1)) - 1
  whole = 2 * zero * zero
  var missing = whole, components = [0.0; 4]
  for i in 0..3 {
    code = Int(field >> (2 + i * bits)) & unused
    if code == unused { return none }
    missing -= (code - zero) * (code - zero)
    components[(largest + 1 + i) % 4] = F64(code - zero) * (1.0 / (F64(zero) * 2.0.sqrt()))
  }

  if missing < 0 { return none }
  components[largest] = (F64(missing) / F64(whole)).sqrt()
  Quaternion { x: components[0], y: components[1], z: components[2], w: components[3] }
}

// Unlike `==`, this tells 0 from -0.
pub fn is_same(a: Quaternion, b: Quaternion) -> Bool {
  [(a.x, b.x), (a.y, b.y), (a.z, b.z), (a.w, b.w)].all(((p, q)) => p.bits() == q.bits())
}
