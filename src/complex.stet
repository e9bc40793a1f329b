// Complex numbers, with the operators and functions that transforms are usually written in.

pub data Complex { re: F64, im: F64 }

pub Complex is vector (re as real)

pub Complex is Shown {
  fn text(self) -> Text {
    if @im < 0.0 { "{@re} - {-@im}i" } else { "{@re} + {@im.abs()}i" }
  }
}

pub fn Complex.new(re: F64, im: F64 = 0.0) -> Complex { Complex { re, im } }

// Returns the point on the unit circle at an angle in radians.
pub fn Complex.at_angle(angle: F64) -> Complex { Complex(angle.cos(), angle.sin()) }

pub fn Complex.is_finite(self) -> Bool { @re.is_finite() and @im.is_finite() }

pub fn Complex.abs(self) -> F64 { @re.hypot(@im) }

// Returns the angle from the positive real axis, from -pi to pi.
pub fn Complex.arg(self) -> F64 { @im.atan2(@re) }

pub fn Complex.conj(self) -> Complex { Complex(@re, -@im) }

pub fn Complex.times(self, other: Complex) -> Complex {
  Complex(@re * other.re - @im * other.im, @re * other.im + @im * other.re)
}

// This is Smith's division, which doesn't square the divisor and so keeps the floats' whole range.
pub fn Complex.over(self, other: Complex) -> Complex {
  if other.re.abs() >= other.im.abs() {
    ratio = other.im / other.re
    Complex(@re + @im * ratio, @im - @re * ratio) / (other.re + other.im * ratio)
  } else {
    ratio = other.re / other.im
    Complex(@re * ratio + @im, @im * ratio - @re) / (other.re * ratio + other.im)
  }
}

// Returns the principal root. Its branch cut is the negative real axis, as for `ln` and `pow`.
pub fn Complex.sqrt(self) -> Complex {
  larger = (@abs() / 2.0 + @re.abs() / 2.0).sqrt()
  if larger == 0.0 { return Complex(0.0, @im) }

  // Finding the smaller part by division avoids cancellation near the real axis.
  smaller = @im.abs() / (2.0 * larger)
  if @re >= 0.0 {
    Complex(larger, smaller.copysign(@im))
  } else {
    Complex(smaller, larger.copysign(@im))
  }
}

pub fn Complex.exp(self) -> Complex {
  size = @re.exp()

  // The angle may be too large to have a sine, which doesn't matter once the size has underflowed.
  if size == 0.0 { Complex(0.0) } else { Complex.at_angle(@im) * size }
}

pub fn Complex.ln(self) -> Complex { Complex(@abs().ln(), @arg()) }

pub fn Complex.pow(self, exponent: F64) -> Complex {
  Complex.at_angle(@arg() * exponent) * @abs().pow(exponent)
}

pub fn Complex.sinh(self) -> Complex { Complex(@re.sinh() * @im.cos(), @re.cosh() * @im.sin()) }

pub fn Complex.cosh(self) -> Complex { Complex(@re.cosh() * @im.cos(), @re.sinh() * @im.sin()) }

pub fn Complex.tanh(self) -> Complex {
  // Beyond this it's within rounding of 1 or -1, and sinh and cosh would go on to overflow.
  if @re.abs() > 20.0 { Complex(@re.sign()) } else { @sinh() / @cosh() }
}
