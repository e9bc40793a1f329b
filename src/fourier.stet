// The fast Fourier transform.

import math { tau }
import ./complex { Complex }

// Returns a polynomial's values at evenly spaced points round the unit circle, from 1 onward. Their
// number is the first power of two that's at least this many.
pub fn values_round_circle(coefficients: [Complex], least_count: Int) -> List<Complex> {
  var count = 1
  while count < least_count { count *= 2 }

  // Powers that differ by the count are equal at every point.
  var values = List.filled(count, Complex(0.0))
  for k, coefficient in coefficients { values[k % count] += coefficient }

  // Each pass splits every polynomial in two, one for its even points and one for its odd ones.
  var half = count / 2
  while half > 0 {
    stride = count / 2 / half
    var next = List.filled(count, Complex(0.0))
    for k in 0..half {
      turn = Complex.at_angle(tau * F64(k * stride) / F64(count))
      for at in 0..stride {
        (low, high) = (values[k * stride + at], values[(k + half) * stride + at])
        next[2 * k * stride + at] = low + high
        next[(2 * k + 1) * stride + at] = (low - high) * turn
      }
    }

    values = next
    half /= 2
  }

  values
}
