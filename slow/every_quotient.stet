// Checks that a row's decoder gets just what dividing would, for every quotient of every precision.
// The proof of the decoder assumes it. This takes minutes, so run it when `quotient` changes:
//
//     stet build slow/every_quotient.stet -o tmp/quotients && tmp/quotients

import parallel
import ../codec/row_decoder { inverse_of, quotient }

const lanes = 8
const block_size = 1 << 24

fn main() {
  for bits in 4..=20 {
    // The divisor is the square of a length of 1, counted in steps, and no dividend is larger.
    whole = 2 * ((1 << (bits - 1)) - 1).pow(2)
    are_exact = parallel.filled_by(whole / block_size + 1, block => {
      is_exact_from(F64(block * block_size), F64(whole))
    })

    if are_exact.has(false) { panic("a quotient is wrong for components of {bits} bits") }
    Console.print("{bits} bits: every quotient is exact")
  }
}

// Tries a block of dividends. Those past the divisor do no harm.
simd fn is_exact_from(first: F64, whole: F64) -> Bool {
  (high, low) = inverse_of(whole)
  var dividends = [0.0; lanes], differences = [u64(0); lanes]
  for k in 0..lanes { dividends[k] = first + F64(k) }
  for _ in 0..block_size / lanes {
    for k in 0..lanes {
      differences[k] |= quotient(dividends[k], high, low).bits() ^ (dividends[k] / whole).bits()
      dividends[k] += F64(lanes)
    }
  }

  differences.all(difference => difference == 0)
}
