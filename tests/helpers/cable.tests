// A line with echoes, which is the simplest system that has a row.

import laplace { Complex, Singularity }

// Its input comes back after each delay, multiplied by the gain.
pub data Cable { delay: F64 = 1.0, gain: F64 }

pub fn Cable.transfer(self, s: Complex) -> Complex { 1 / (1 - @gain * (-@delay * s).exp()) }

// At the far end, nothing arrives until the first delay has passed.
pub fn Cable.far_end(self, s: Complex) -> Complex {
  z = (-@delay * s).exp()
  z / (1 - @gain * z)
}

pub fn Cable.row(self) -> Singularity { :row(@gain.abs().ln() / @delay, 6.3 / @delay) }

// It's 1 at first, and gains the powers of `gain`, one after each delay.
pub fn Cable.step_response(self, age: F64) -> F64 {
  count = (age / @delay).floor() + 1.0
  if @gain == 1.0 { count } else { (1.0 - @gain.pow(count)) / (1.0 - @gain) }
}

// Returns the response to a square wave that starts at 1, from no more than a thousand echoes.
pub fn Cable.square_response(self, time: F64, period: F64) -> F64 {
  var sum = 0.0
  for k in 0..=(time / @delay).floor().to_int_clamped(0, 1_000) {
    level = if (time - F64(k) * @delay).floor_mod(period) < period / 2.0 { 1.0 } else { -1.0 }
    sum += @gain.powi(k) * level
  }

  sum
}
