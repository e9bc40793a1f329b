// Transforms whose inverses are known in closed form, from the standard tables.

import math { pi }
import ./complex { Complex }
import ./singularities { Singularity }

pub type Pair =
  | step
  | cubic
  | decay
  | stiff
  | growth
  | sine
  | ringing
  | resonance
  | swelling
  | erlang
  | inverse_root
  | logarithm
  | heat_front
  | first_passage

pub fn Pair.transform(self, s: Complex) -> Complex {
  match self {
    :step => 1 / s
    :cubic => 6 / (s * s * s * s)
    :decay => 1 / (s + 1)
    :stiff => 1 / (s + 0.01) - 1 / (s + 1e6)
    :growth => 1 / (s - 0.5)
    :sine => 1 / (s * s + 1)
    :ringing => (s + 0.2) / ((s + 0.2) * (s + 0.2) + 9)
    :resonance => 2 * s / ((s * s + 1) * (s * s + 1))
    :swelling => 2 / ((s - 0.1) * (s - 0.1) + 4)
    :erlang => (s + 1).pow(-10.0)
    :inverse_root => 1 / s.sqrt()
    :logarithm => -s.ln() / s
    :heat_front => (-s.sqrt()).exp() / s
    :first_passage => (-s.sqrt()).exp()
  }
}

pub fn Pair.inverse(self, t: F64) -> F64 {
  match self {
    :step => 1.0
    :cubic => t * t * t
    :decay => (-t).exp()
    :stiff => (-0.01 * t).exp() - (-1e6 * t).exp()
    :growth => (0.5 * t).exp()
    :sine => t.sin()
    :ringing => (-0.2 * t).exp() * (3.0 * t).cos()
    :resonance => t * t.sin()
    :swelling => (0.1 * t).exp() * (2.0 * t).sin()
    :erlang => t.powi(9) * (-t).exp() / 362_880.0
    :inverse_root => 1.0 / (pi * t).sqrt()
    :logarithm => t.ln() + 0.5772156649015329
    :heat_front => (0.5 / t.sqrt()).erfc()
    :first_passage => (-0.25 / t).exp() / (2.0 * (pi * t * t * t).sqrt())
  }
}

pub fn Pair.singularities(self) -> List<Singularity> {
  match self {
    :growth => [:point(Complex(0.5))]
    :sine | :resonance => [:point(Complex(0.0, 1.0))]
    :ringing => [:point(Complex(-0.2, 3.0))]
    :swelling => [:point(Complex(0.1, 2.0))]
    else => []
  }
}

// This is 1 until time 1, then -1 until time 2, and so on.
pub fn square_wave(s: Complex) -> Complex { (s / 2).tanh() / s }

pub const square_wave_poles: List<Singularity> = [:row(rightmost: 0.0, gap: 2.0 * pi)]
