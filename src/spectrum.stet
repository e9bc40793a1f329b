// The transforms of the shapes that an input is split into.
//
// A stretch of the input is taken to end at time 0. Its transform is then the integral of its level
// times exp(s x), where x is how long before its end that level was.

import math { tau }
import ./complex { Complex }
import ./drive { Input, Run, Segment }
import ./parts { Shape, Stretch }
import ./wide { Wide }

// A run's power series is used while |s| times its width is within this reach, where this many
// terms are enough.
const reach = 2.0
const terms = 25

// Every call on a Spectra has to be given the same input.
pub type Spectra { expansions: Map<Run, Expansion> }

// A transform is `unit` times a power series in s times `unit`, which is a power of two.
type Expansion { unit: F64, coefficients: [F64; terms] }

pub fn Spectra.new() -> Spectra { Spectra { expansions: Map() } }

pub fn Spectra.at(edit self, input: Input, shape: Shape, s: Complex) -> Complex {
  match shape {
    :step => 1 / s
    :ramp(exponent) => 1 / s / Complex(s.re.ldexp(exponent), s.im.ldexp(exponent))
    :stretch(Stretch { run, repeats }) =>
      @of_run(input, run, s, s.abs()) * geometric_sum(s * input.width(run), repeats)
  }
}

// Returns 1 + exp(z) + exp(2 z) and so on, to this many terms.
fn geometric_sum(z: Complex, count: Int) -> Complex {
  if count == 1 { return Complex(1.0) }

  // Near a harmonic both sides of the ratio vanish, so they have to share their angle's rounding.
  near = Complex(z.re, z.im - tau * (z.im / tau).round())
  exp_less_one(near * F64(count)) / exp_less_one(near)
}

// This keeps its digits near 0.
fn exp_less_one(z: Complex) -> Complex {
  if z.re.abs() > 1.0 { return z.exp() - 1 }
  half = Complex.at_angle(z.im / 2.0)
  Complex(-half.im, half.re) * (2.0 * half.im * z.re.exp()) + z.re.expm1()
}

// The size is that of s.
// allow(may-not-terminate): each call halves the run, so it goes no deeper than a count has bits.
fn Spectra.of_run(edit self, input: Input, run: Run, s: Complex, size: F64) -> Complex {
  if size * input.width(run) <= reach {
    return @expansions.get_or_insert_by(run, () => Expansion(input, run)).at(s)
  }

  if run.count == 1 { return of_segment(input.segments[run.first], s) }
  (earlier, later) = run.halves()
  @of_run(input, later, s, size) + (s * input.width(later)).exp() * @of_run(input, earlier, s, size)
}

// This would cancel if s times the width were small.
fn of_segment(segment: Segment, s: Complex) -> Complex {
  z = s * segment.width()
  growth = z.exp()
  (segment.first * growth - segment.last + (segment.last - segment.first) * (growth - 1) / z) / s
}

// The coefficients are the run's moments. They're summed with twice the digits, since a wave's
// areas cancel, and whatever was left over would build up in a system that integrates.
fn Expansion.new(input: Input, run: Run) -> Expansion {
  exponent = input.width(run).frexp().1
  end = input.segments[run.first + run.count - 1].end
  var sums = [Wide(0.0); terms]
  for segment in input.segments[run.first..run.first + run.count] {
    (far, near) =
      (Wide(end, -segment.start).ldexp(-exponent), Wide(end, -segment.end).ldexp(-exponent))
    width = Wide(segment.end, -segment.start).ldexp(-exponent)

    // The kth sum gets the coefficient of z^k in width (first / (1 - far z) + last / (1 - near z)),
    // divided by both (1 - far z) and (1 - near z).
    var first = width.times(Wide(segment.first)), last = width.times(Wide(segment.last))
    var once = Wide(0.0), twice = Wide(0.0)
    for edit sum in sums {
      once = once.times(far).plus(first.plus(last))
      twice = twice.times(near).plus(once)
      sum = sum.plus(twice)
      first = first.times(far)
      last = last.times(near)
    }
  }

  var coefficients = [0.0; terms], factorial = 1.0
  for k, sum in sums {
    factorial *= F64(k + 2)
    coefficients[k] = sum.high / factorial
  }

  Expansion { unit: 1.0.ldexp(exponent), coefficients }
}

fn Expansion.at(self, s: Complex) -> Complex {
  z = s * @unit
  var sum = Complex(0.0)
  for coefficient in reverse @coefficients { sum = sum * z + coefficient }
  sum * @unit
}
