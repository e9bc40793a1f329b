// The transforms of the shapes that an input is split into.

import ./complex { Complex }
import ./parts { Shape }

pub fn spectrum(shape: Shape, s: Complex) -> Complex {
  match shape {
    :step => 1 / s
    :ramp(exponent) => 1 / s / Complex(s.re.ldexp(exponent), s.im.ldexp(exponent))
  }
}
