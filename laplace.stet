// Recovers a real function of time from its Laplace transform, by Talbot's contour and by an
// accelerated Fourier series, and trusts only the answers on which they agree.
//
// This file has the calls without a drive, and driven.stet has those with one. src/vocabulary.stet
// defines the terms in their claims.

pub module

part driven, src/refusals, src/sums, src/vocabulary

import ./src/answer { is_compared }
import ./src/complex
import ./src/limit
import ./src/singularities

pub type Answer = answer.Answer
pub type Complex = complex.Complex
pub type Method = answer.Method
pub type Range = answer.Range
pub type Singularity = singularities.Singularity
pub type Tolerance = answer.Tolerance
pub type Verdict = answer.Verdict

// A copy of the function that starts at `time`, and is multiplied by `weight`. A time that's later
// by no more than 1e-15 times `time` counts as exactly at its start.
pub data Delay { time: F64, weight: F64 = 1.0 }

// One term of a sum, with what `invert` would be told about it. The transform is a named function,
// or a call such as `decay(_, rate)`.
pub data Term {
  transform: fn(Complex) -> Complex,
  singularities: List<Singularity> = [],
  delays: List<Delay> = [Delay { time: 0.0 }],
}

pub data Options {
  // This decides the verdicts. It doesn't change the values, or the work that's done.
  tolerance: Tolerance = Tolerance {},
  // The most evaluations that one run of a method may make for a band of times, which spans a
  // factor of two. Each method has one run in a band, but with a drive the series can have a
  // second, for answers that can't be trusted. More are needed to follow an oscillation for longer.
  max_evaluations: Int = 20_000,
  // A finite value that's outside this is given as the nearer end, and the distance is added to its
  // error. It's for the whole answer, so a term or a copy may be outside it.
  range: Range = :any_value,
}

// `Options.max_evaluations` can be from 256 to 10,000,000.
pub const fewest_evaluations = limit.fewest
pub const most_evaluations = limit.most

// Positions count from 0. A singularity or a delay has its term's position, and then its own.
pub type InvalidInput =
  | time(Int)
  | singularity(Int, Int)
  | delay(Int, Int)
  | tolerance
  | max_evaluations

pub InvalidInput is Shown {
  fn text(self) -> Text {
    match self {
      :time(at) => "time {at} isn't finite"
      :singularity(term, at) =>
        "singularity {at} of term {term} isn't finite, or is a row whose gap isn't above 0"
      :delay(term, at) => "delay {at} of term {term} starts before time 0, or isn't finite"
      :tolerance => "a tolerance has to be finite, and can't be negative"
      :max_evaluations =>
        "max_evaluations has to be from {fewest_evaluations} to {most_evaluations.with_commas()}"
    }
  }
}

// Returns one answer for each time, in the order given.
//
// Declare every singularity that's off the negative real axis and the origin. Both methods can miss
// one that's left out, and then agree on a wrong answer.
//
// Leave factors of exp(-s * delay) out of the transform, and declare them as delays. The function
// is the sum of one copy for each delay, and those copies share their evaluations.
pub fn invert(
  transform: fn(Complex) -> Complex,
  times: [F64],
  singularities: [Singularity] = [],
  delays: [Delay] = [Delay { time: 0.0 }],
  options: Options = Options {},
) -> List<Answer> fails InvalidInput {
  claim succeeds == (is_valid_request(times, options) and is_valid_term(singularities, delays))
  claim if succeeds {
    answers_each(result, times) and are_judged_by(result, options.tolerance)
  }

  claim if succeeds { are_kept_in(result, options.range) }
  claim if succeeds {
    every i, time in times {
      if is_before(time, delays) { is_exact_zero(result[i]) }
    }
  }

  claim if succeeds {
    every i, time in times {
      if rules_out_contour(time, singularities, delays, options.max_evaluations) {
        is_without_contour(result[i])
      }
    }
  }

  claim if succeeds {
    every i, time in times {
      if allows_contour(time, singularities, delays, options.max_evaluations) {
        result[i].verdict is :trusted | :doubtful
      }
    }
  }

  claim if succeeds {
    every i, time in times {
      if result[i].verdict is :trusted {
        agreed_on_each_copy(time, singularities, delays, result[i].disagreement)
      }
    }
  }

  check_request(times, options)
  check_term(0, singularities, delays)

  var findings = List.filled(times.size, answer.nothing)
  add_term(edit findings, times, transform, singularities, delays, none, options.max_evaluations)
  List.filled_by(times.size, i => answer_for(times[i], findings[i], options))
}

// Like `invert`, for a sum of different transforms. Each is inverted by itself, with its own
// singularities and delays.
pub fn invert_sum(terms: [Term], times: [F64], options: Options = Options {}) -> List<Answer>
    fails InvalidInput {
  claim succeeds
    == (is_valid_request(times, options)
      and every term in terms { is_valid_term(term.singularities, term.delays) })
  claim if succeeds {
    answers_each(result, times) and are_judged_by(result, options.tolerance)
  }

  claim if succeeds { are_kept_in(result, options.range) }
  claim if succeeds {
    every i, time in times {
      if (every term in terms { is_before(time, term.delays) }) { is_exact_zero(result[i]) }
    }
  }

  claim if succeeds {
    every i, time in times {
      if (any term in terms {
        rules_out_contour(time, term.singularities, term.delays, options.max_evaluations)
      }) {
        is_without_contour(result[i])
      }
    }
  }

  claim if succeeds {
    every i, time in times {
      if (every term in terms {
        allows_contour(time, term.singularities, term.delays, options.max_evaluations)
      }) {
        result[i].verdict is :trusted | :doubtful
      }
    }
  }

  claim if succeeds {
    every i, time in times {
      if result[i].verdict is :trusted {
        every term in terms {
          agreed_on_each_copy(time, term.singularities, term.delays, result[i].disagreement)
        }
      }
    }
  }

  check_request(times, options)
  for at, term in terms { check_term(at, term.singularities, term.delays) }

  findings = add_up(terms, times, options.max_evaluations)
  List.filled_by(times.size, i => answer_for(times[i], findings[i], options))
}
