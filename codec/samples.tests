// Draws the values on which a slip in the arithmetic would show, among ordinary ones.

import random
import ./quaternion { Quaternion }

// Each is a rotation. A fifth are of each kind.
pub fn rotation(bits: Int, edit rng: random.Rng) -> Quaternion {
  var c = List.filled_by(4, _ => rng.normal())
  match rng.below(5) {
    0 => c = scaled(c, 1.0 / c.sum(part => part * part).sqrt())
    1 => c = scaled(c, 10.0.powi(rng.below(281) - 140))
    2 => c = tied(edit rng)
    3 => c = between_steps(bits, edit rng)
    else => {}
  }

  first = rng.below(4)
  Quaternion { x: c[first], y: c[(first + 1) % 4], z: c[(first + 2) % 4], w: c[(first + 3) % 4] }
}

// The field may be one that no writer could have made, but most can be read.
pub fn rotation_field(bits: Int, edit rng: random.Rng) -> u64 {
  zero = (1 << (bits - 1)) - 1
  var field = 0
  for _ in 0..3 {
    code = match rng.below(8) {
      0 => [0, zero, 2 * zero, 2 * zero + 1][rng.below(4)]
      1 => zero
      else => zero / 4 + rng.below(zero * 3 / 2)
    }

    field = (field << bits) + code
  }

  u64(field * 4 + rng.below(4))
}

// The number is in the range, and often at a limit or about halfway between two steps.
pub fn number(low: F64, high: F64, bits: Int, edit rng: random.Rng) -> F64 {
  steps = (1 << bits) - 1
  halfway = low + (high - low) * ((F64(rng.below(steps)) + 0.5) / F64(steps))
  anywhere = low + (high - low) * rng.float()
  choices = [
    low,
    high,
    anywhere,
    anywhere,
    halfway,
    halfway.nextafter(low),
    halfway.nextafter(high),
  ]
  choices[rng.below(choices.size)].clamp(low, high)
}

fn scaled(components: [F64], by: F64) -> List<F64> { components.map(part => part * by) }

fn tied(edit rng: random.Rng) -> List<F64> {
  values = [1.0, -1.0, 1.0.nextafter(0.0), -0.5, 0.0, -0.0, 1e-320]
  [values[rng.below(2)]] + List.filled_by(3, _ => values[rng.below(values.size)])
}

// Three components are about halfway between steps, where the last bit decides each code.
fn between_steps(bits: Int, edit rng: random.Rng) -> List<F64> {
  zero = (1 << (bits - 1)) - 1
  reach = zero * 7 / 10
  step = 1.0 / (F64(zero) * 2.0.sqrt())
  three = List.filled_by(3, _ => (F64(rng.below(2 * reach) - reach) + 0.5) * step)
  three + [(1.0 - three.sum(part => part * part)).sqrt()]
}
