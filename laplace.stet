// Recovers a real function of time from its Laplace transform, by Talbot's contour and by an
// accelerated Fourier series, and trusts only the answers on which they agree.

pub module

import ./src/answer
import ./src/complex
import ./src/inverse { Inverse }
import ./src/singularities

pub type Answer = answer.Answer
pub type Complex = complex.Complex
pub type Method = answer.Method
pub type Singularity = singularities.Singularity
pub type Tolerance = answer.Tolerance
pub type Verdict = answer.Verdict

pub data Options {
  // This decides the verdicts. It doesn't change the values, or the work that's done.
  tolerance: Tolerance = Tolerance {},
  // The most evaluations that each method may make for one band of times, which spans a factor of
  // two. More are needed to follow an oscillation for longer.
  max_evaluations: Int = 20_000,
}

// The series needs at least 225 to give any answer.
pub const fewest_evaluations = 256

// Each position counts from 0, in the list that the caller gave.
pub type InvalidInput = time(Int) | singularity(Int) | tolerance | max_evaluations

pub InvalidInput is Shown {
  fn text(self) -> Text {
    match self {
      :time(at) => "time {at} isn't finite"
      :singularity(at) => "singularity {at} isn't finite"
      :tolerance => "a tolerance has to be finite, and can't be negative"
      :max_evaluations => "max_evaluations has to be at least {fewest_evaluations}"
    }
  }
}

// Returns one answer for each time, in the order given. The function is zero before time 0.
//
// Declare every singularity that's off the negative real axis and the origin. Both methods can miss
// one that's left out, and then agree on a wrong answer.
pub fn invert(
  transform: fn(Complex) -> Complex,
  times: [F64],
  singularities: [Singularity] = [],
  options: Options = Options {},
) -> List<Answer> fails InvalidInput {
  check_request(times, options)
  if singularities.find_where(each => not each.place().is_finite()) is some(at) {
    fail :singularity(at)
  }

  var inverse = Inverse(singularities, options.max_evaluations)
  times.map(time => inverse.at(transform, time).judge(time, options.tolerance))
}

fn check_request(times: [F64], options: Options) fails InvalidInput {
  if times.find_where(time => not time.is_finite()) is some(at) { fail :time(at) }
  if not is_amount(options.tolerance.absolute) or not is_amount(options.tolerance.relative) {
    fail :tolerance
  }

  if options.max_evaluations < fewest_evaluations { fail :max_evaluations }
}

fn is_amount(x: F64) -> Bool { x.is_finite() and x >= 0.0 }
