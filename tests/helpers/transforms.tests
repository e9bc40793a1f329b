// Transforms that tests on many subjects use. src/pairs.tests has more, with their inverses.

import laplace { Complex, Singularity }

pub fn step(s: Complex) -> Complex { 1 / s }

// The inverse is exp(-t). As a transfer function, it's an RC circuit.
pub fn rc(s: Complex) -> Complex { 1 / (s + 1) }

// The inverse is 1 - exp(-t).
pub fn charging(s: Complex) -> Complex { 1 / (s * (s + 1)) }

pub fn sine(s: Complex) -> Complex { 1 / (s * s + 1) }

pub const unit_pole: List<Singularity> = [:point(Complex(0.0, 1.0))]

pub fn damped_cosine(s: Complex, decay: F64, frequency: F64) -> Complex {
  (s + decay) / ((s + decay) * (s + decay) + frequency * frequency)
}
