// The evenly spaced points at which the series samples a transform, and the sum of its terms.

import math { pi, tau }
import ../band { Band }
import ../complex { Complex }

// In local units. The next period leaks in by exp(-damping * period), which is 2e-15, and rounding
// is magnified by up to exp(damping), which is 5,000. The damping isn't a round number, so that no
// sample falls on a point such as 1, where a formula may be 0 / 0.
pub const period = 4.0
pub const damping = 2.7 * pi
pub const spacing = tau / period

// The local unit of time is `slack` times the band's. That takes as many times the terms, and
// magnifies rounding far less.
pub data Grid { band: Band, slack: F64 }

pub fn Grid.local_time(self, time: F64) -> F64 { @band.local_time(time) / @slack }

pub fn Grid.sample(self, transform: fn(Complex) -> Complex, point: Complex) -> Complex {
  @band.sample(transform, point / @slack) / @slack
}

// Returns the series' kth term, before it's weighted.
pub fn Grid.term(self, transform: fn(Complex) -> Complex, k: Int) -> Complex {
  @sample(transform, Complex(damping, spacing * F64(k)))
}

// Returns the step in phase from one term to the next. The series is a polynomial in this.
pub fn turn_at(local_time: F64) -> Complex { Complex.at_angle(spacing * local_time) }

pub fn polynomial(coefficients: [Complex], z: Complex) -> Complex {
  var sum = Complex(0.0)
  for coefficient in reverse coefficients { sum = sum * z + coefficient }
  sum
}

// Returns the factor that turns a sum of terms into the function's value.
pub fn undamping(local_time: F64) -> F64 { (damping * local_time).exp() * 2.0 / period }
