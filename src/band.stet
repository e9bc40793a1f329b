// Times are grouped into bands, and the times in a band share their evaluations of the transform.
//
// A band runs from one power of two up to the next. Its ends don't depend on which times were asked
// for, so neither does any answer. The methods work in a band's own units, in which it runs from
// 0.5 to 1 and exponential growth has been divided out.

import ./complex { Complex }

pub data Estimate { value: F64, error: F64 }

// What a method returns when it has nothing to offer.
pub const unknown = Estimate { value: F64.nan(), error: F64.infinity() }

// The band ends at 2 to the power of the exponent.
pub type Band { pub readonly exponent: Int, pub readonly growth_rate: F64 }

pub fn Band.containing(time: F64, growth_rate: F64) -> Band {
  Band { exponent: time.frexp().1, growth_rate }
}

pub fn Band.local_time(self, time: F64) -> F64 { time.ldexp(-@exponent) }

// Converts a frequency, or a rate of growth or decay, to the band's units.
pub fn Band.local_rate(self, rate: F64) -> F64 { rate.ldexp(@exponent) }

// Evaluates the transform at a point in the band's units.
pub fn Band.sample(self, transform: fn(Complex) -> Complex, point: Complex) -> Complex {
  s = @shrink(point) + @growth_rate

  // Most transforms are 0 at infinity, which would pass for a real sample.
  if s.is_finite() { @shrink(transform(s)) } else { Complex(F64.nan(), F64.nan()) }
}

fn Band.shrink(self, z: Complex) -> Complex {
  Complex(z.re.ldexp(-@exponent), z.im.ldexp(-@exponent))
}

// Returns the rounding error to allow for in each term of a sum, relative to the term's size. It
// grows with the local frequency, since rounding a large angle shifts its sine by more.
pub fn Band.noise(self, frequency: F64) -> F64 {
  F64.epsilon() * (8.0 + frequency + @local_rate(@growth_rate))
}

// Whether a method's changes, relative to the size of its terms, are small but no longer shrinking.
// They then come from digits that the caller's formula has lost, which more samples won't restore.
pub fn has_stalled(previous_change: F64, change: F64) -> Bool { previous_change <= change < 1e-6 }

// Converts a method's estimate for a time back from the band's units.
pub fn Band.restore(self, local: Estimate, time: F64) -> Estimate {
  growth = (@growth_rate * time).exp()
  value = local.value * growth
  error = local.error * growth
  if value.is_finite() and error.is_finite() { Estimate { value, error } } else { unknown }
}
