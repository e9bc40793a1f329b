// Recovers a real function of time from its Laplace transform, by Talbot's contour and by an
// accelerated Fourier series, and trusts only the answers on which they agree.

pub module

part driven

import ./src/answer { Finding, is_compared, keeps_doubts }
import ./src/complex
import ./src/contour { is_low_enough, is_too_high }
import ./src/inverse { Inverse }
import ./src/limit { Limit }
import ./src/singularities

pub type Answer = answer.Answer
pub type Complex = complex.Complex
pub type Method = answer.Method
pub type Range = answer.Range
pub type Singularity = singularities.Singularity
pub type Tolerance = answer.Tolerance
pub type Verdict = answer.Verdict

// A copy of the function that starts at `time`, and is multiplied by `weight`. A time that's later
// by no more than 1e-15 times `time` counts as exactly at its start.
pub data Delay { time: F64, weight: F64 = 1.0 }

// One term of a sum, with what `invert` would be told about it. The transform is a named function,
// or a call such as `decay(_, rate)`.
pub data Term {
  transform: fn(Complex) -> Complex,
  singularities: List<Singularity> = [],
  delays: List<Delay> = [Delay { time: 0.0 }],
}

pub data Options {
  // This decides the verdicts. It doesn't change the values, or the work that's done.
  tolerance: Tolerance = Tolerance {},
  // The most evaluations that one run of a method may make for a band of times, which spans a
  // factor of two. Each method has one run in a band, but with a drive the series can have a
  // second, for answers that can't be trusted. More are needed to follow an oscillation for longer.
  max_evaluations: Int = 20_000,
  // A finite value that's outside this is given as the nearer end, and the distance is added to its
  // error. It's for the whole answer, so a term or a copy may be outside it.
  range: Range = :any_value,
}

// `Options.max_evaluations` can be from 256 to 10,000,000.
pub const fewest_evaluations = limit.fewest
pub const most_evaluations = limit.most

// Positions count from 0. A singularity or a delay has its term's position, and then its own.
pub type InvalidInput =
  | time(Int)
  | singularity(Int, Int)
  | delay(Int, Int)
  | tolerance
  | max_evaluations

pub InvalidInput is Shown {
  fn text(self) -> Text {
    match self {
      :time(at) => "time {at} isn't finite"
      :singularity(term, at) =>
        "singularity {at} of term {term} isn't finite, or is a row whose gap isn't above 0"
      :delay(term, at) => "delay {at} of term {term} starts before time 0, or isn't finite"
      :tolerance => "a tolerance has to be finite, and can't be negative"
      :max_evaluations =>
        "max_evaluations has to be from {fewest_evaluations} to {most_evaluations.with_commas()}"
    }
  }
}

// Returns one answer for each time, in the order given.
//
// Declare every singularity that's off the negative real axis and the origin. Both methods can miss
// one that's left out, and then agree on a wrong answer.
//
// Leave factors of exp(-s * delay) out of the transform, and declare them as delays. The function
// is the sum of one copy for each delay, and those copies share their evaluations.
pub fn invert(
  transform: fn(Complex) -> Complex,
  times: [F64],
  singularities: [Singularity] = [],
  delays: [Delay] = [Delay { time: 0.0 }],
  options: Options = Options {},
) -> List<Answer> fails InvalidInput {
  claim succeeds == (is_valid_request(times, options) and is_valid_term(singularities, delays))
  claim if succeeds {
    answers_each(result, times) and are_judged_by(result, options.tolerance)
  }

  claim if succeeds { are_kept_in(result, options.range) }
  claim if succeeds {
    every i, time in times {
      if is_before(time, delays) { is_exact_zero(result[i]) }
    }
  }

  claim if succeeds {
    every i, time in times {
      if rules_out_contour(time, singularities, delays, options.max_evaluations) {
        is_without_contour(result[i])
      }
    }
  }

  claim if succeeds {
    every i, time in times {
      if allows_contour(time, singularities, delays, options.max_evaluations) {
        result[i].verdict is :trusted | :doubtful
      }
    }
  }

  claim if succeeds {
    every i, time in times {
      if result[i].verdict is :trusted {
        agreed_on_each_copy(time, singularities, delays, result[i].disagreement)
      }
    }
  }

  check_request(times, options)
  check_term(0, singularities, delays)

  var findings = List.filled(times.size, answer.nothing)
  add_term(edit findings, times, transform, singularities, delays, options.max_evaluations)
  List.filled_by(times.size, i => answer_for(times[i], findings[i], options))
}

// Like `invert`, for a sum of different transforms. Each is inverted by itself, with its own
// singularities and delays.
pub fn invert_sum(terms: [Term], times: [F64], options: Options = Options {}) -> List<Answer>
    fails InvalidInput {
  claim succeeds
    == (is_valid_request(times, options)
      and every term in terms { is_valid_term(term.singularities, term.delays) })
  claim if succeeds {
    answers_each(result, times) and are_judged_by(result, options.tolerance)
  }

  claim if succeeds { are_kept_in(result, options.range) }
  claim if succeeds {
    every i, time in times {
      if (every term in terms { is_before(time, term.delays) }) { is_exact_zero(result[i]) }
    }
  }

  claim if succeeds {
    every i, time in times {
      if (any term in terms {
        rules_out_contour(time, term.singularities, term.delays, options.max_evaluations)
      }) {
        is_without_contour(result[i])
      }
    }
  }

  claim if succeeds {
    every i, time in times {
      if (every term in terms {
        allows_contour(time, term.singularities, term.delays, options.max_evaluations)
      }) {
        result[i].verdict is :trusted | :doubtful
      }
    }
  }

  claim if succeeds {
    every i, time in times {
      if result[i].verdict is :trusted {
        every term in terms {
          agreed_on_each_copy(time, term.singularities, term.delays, result[i].disagreement)
        }
      }
    }
  }

  check_request(times, options)
  for at, term in terms { check_term(at, term.singularities, term.delays) }

  var findings = List.filled(times.size, answer.nothing)
  for done, term in terms {
    invariant every i, time in times {
      if (every earlier in terms[..done] { is_before(time, earlier.delays) }) {
        identical(findings[i], answer.nothing)
      }
    }

    invariant every i, time in times {
      if (any earlier in terms[..done] {
        rules_out_contour(time, earlier.singularities, earlier.delays, options.max_evaluations)
      }) {
        lacks_contour(findings[i])
      }
    }

    invariant every i, time in times {
      if (every earlier in terms[..done] {
        allows_contour(time, earlier.singularities, earlier.delays, options.max_evaluations)
      }) {
        findings[i].is_confirmed
      }
    }

    invariant every i, time in times {
      if is_compared(findings[i]) {
        every earlier in terms[..done] {
          agreed_on_each_copy(time, earlier.singularities, earlier.delays, findings[i].disagreement)
        }
      }
    }

    add_term(
      edit findings,
      times,
      term.transform,
      term.singularities,
      term.delays,
      options.max_evaluations,
    )
  }

  List.filled_by(times.size, i => answer_for(times[i], findings[i], options))
}

// The range comes first, so that the verdict is on the value and the error that the caller gets.
fn answer_for(time: F64, total: Finding, options: Options) -> Answer {
  proved require is_amount(options.tolerance.absolute), is_amount(options.tolerance.relative)

  spec usual = total.judge(time, options.tolerance)

  claim if is_in(usual.value, options.range) or not usual.value.is_finite() {
    identical(result, usual)
  } else {
    identical(result.value, if usual.value < 0.0 { 0.0 } else { 1.0 })
  }

  claim result.method == usual.method and identical(result.disagreement, usual.disagreement)

  // A range never makes an answer look surer than it is, or hides how far it was moved.
  claim result.verdict is :doubtful or result.verdict == usual.verdict
  claim if usual.value.is_finite() and usual.error >= 0.0 {
    result.error >= usual.error and result.error >= (usual.value - result.value).abs()
  }

  kept = total.kept_in(options.range)
  proof moving_allows_no_more(options.tolerance, total.value)
  kept.judge(time, options.tolerance)
}

// A value is only moved towards 0, where the tolerance is no wider.
proof fn moving_allows_no_more(tolerance: Tolerance, value: F64) {
  require is_amount(tolerance.absolute), is_amount(tolerance.relative)

  spec limit = tolerance.absolute + tolerance.relative * value.abs()

  claim if value.is_finite() { tolerance.absolute + tolerance.relative * 0.0 <= limit }
  claim if value.is_finite() and value > 1.0 {
    tolerance.absolute + tolerance.relative * 1.0 <= limit
  }
}

// Adds a term's value at each time to the finding for that time.
fn add_term(
  edit findings: [Finding],
  times: [F64],
  transform: fn(Complex) -> Complex,
  singularities: [Singularity],
  delays: [Delay],
  max_evaluations: Limit,
) {
  require findings.size == times.size

  // A term adds nothing before its delay, whatever the other terms have added.
  claim every i, time in times {
    if is_before(time, delays) { identical(findings[i], (old findings)[i]) }
  }

  claim every i, time in times {
    if rules_out_contour(time, singularities, delays, max_evaluations)
        or lacks_contour((old findings)[i]) {
      lacks_contour(findings[i])
    }
  }

  claim every i, time in times {
    if allows_contour(time, singularities, delays, max_evaluations)
        and (old findings)[i].is_confirmed {
      findings[i].is_confirmed
    }
  }

  claim every i, time in times {
    if is_compared(findings[i]) {
      keeps_doubts(findings[i], (old findings)[i])
        and agreed_on_each_copy(time, singularities, delays, findings[i].disagreement)
    }
  }

  var inverse = Inverse(singularities, max_evaluations)
  for i, time in times {
    add_copies(edit findings[i], time, edit inverse, transform, delays)
  }
}

// Adds the copies of a term that have started by one time.
fn add_copies(
  edit finding: Finding,
  time: F64,
  edit inverse: Inverse,
  transform: fn(Complex) -> Complex,
  delays: [Delay],
) {
  spec singularities = old inverse.singularities
  spec evaluations = old inverse.max_evaluations

  claim identical(inverse.singularities, singularities) and inverse.max_evaluations == evaluations
  claim if is_before(time, delays) { identical(finding, old finding) }
  claim if rules_out_contour(time, singularities, delays, evaluations)
      or lacks_contour(old finding) {
    lacks_contour(finding)
  }

  claim if allows_contour(time, singularities, delays, evaluations) and (old finding).is_confirmed {
    finding.is_confirmed
  }

  claim if is_compared(finding) {
    keeps_doubts(finding, old finding)
      and agreed_on_each_copy(time, singularities, delays, finding.disagreement)
  }

  for done, delay in delays {
    invariant if is_compared(finding) {
      keeps_doubts(finding, old finding)
        and agreed_on_each_copy(time, singularities, delays[..done], finding.disagreement)
    }

    invariant identical(inverse.singularities, singularities)
      and inverse.max_evaluations == evaluations
    invariant if is_before(time, delays) { identical(finding, old finding) }
    invariant if rules_out_contour(time, singularities, delays[..done], evaluations)
        or lacks_contour(old finding) {
      lacks_contour(finding)
    }

    invariant if allows_contour(time, singularities, delays, evaluations)
        and (old finding).is_confirmed {
      finding.is_confirmed
    }

    if delay.is_active_at(time) {
      finding = finding.plus(inverse.at(transform, delay.age_at(time)), delay.weight)
    }
  }
}

// A copy with no weight is left out, since its value could be NaN.
fn Delay.is_active_at(self, time: F64) -> Bool { time >= @time and @weight != 0.0 }

// A time on a grid often rounds to just after the delay that was meant. Many formulas cancel at so
// small an age, and in the same way for both methods, so it counts as 0.
fn Delay.age_at(self, time: F64) -> F64 {
  age = time - @time

  // Near the margin this product is exact, where 1e-15 times the delay would be rounded.
  if age * 1e15 <= @time { 0.0 } else { age }
}

fn check_term(term: Int, singularities: [Singularity], delays: [Delay]) fails InvalidInput {
  if singularities.find_where(each => not each.is_valid()) is some(at) {
    fail :singularity(term, at)
  }

  if delays.find_where(each => not is_amount(each.time) or not each.weight.is_finite())
      is some(at) {
    fail :delay(term, at)
  }
}

fn check_request(times: [F64], options: Options) fails InvalidInput {
  if times.find_where(time => not time.is_finite()) is some(at) { fail :time(at) }
  if not is_amount(options.tolerance.absolute) or not is_amount(options.tolerance.relative) {
    fail :tolerance
  }

  if not fewest_evaluations <= options.max_evaluations <= most_evaluations { fail :max_evaluations }
}

fn is_amount(x: F64) -> Bool { x.is_finite() and x >= 0.0 }

// The claims above are written in terms of these.

spec fn is_valid_request(times: [F64], options: Options) -> Bool {
  (every time in times { time.is_finite() })
    and 0.0 <= options.tolerance.absolute < F64.infinity()
    and 0.0 <= options.tolerance.relative < F64.infinity()
    and 256 <= options.max_evaluations <= 10_000_000
}

spec fn is_valid_term(singularities: [Singularity], delays: [Delay]) -> Bool {
  (every singularity in singularities {
    match singularity {
      :point(s) => s.re.is_finite() and s.im.is_finite()
      :row(rightmost, gap) => rightmost.is_finite() and 0.0 < gap < F64.infinity()
    }
  })
    and every delay in delays {
      0.0 <= delay.time < F64.infinity() and delay.weight.is_finite()
    }
}

spec fn answers_each(answers: [Answer], times: [F64]) -> Bool {
  answers.size == times.size and every i, time in times { identical(answers[i].time, time) }
}

spec fn are_judged_by(answers: [Answer], tolerance: Tolerance) -> Bool {
  every each in answers { (each.verdict is :doubtful) == not each.is_within(tolerance) }
}

spec fn is_in(value: F64, range: Range) -> Bool {
  match range {
    :any_value => true
    :never_negative => 0.0 <= value
    :probability => 0.0 <= value <= 1.0
  }
}

spec fn are_kept_in(answers: [Answer], range: Range) -> Bool {
  every each in answers {
    if each.value.is_finite() { is_in(each.value, range) }
  }
}

spec fn is_before(time: F64, delays: [Delay]) -> Bool {
  every delay in delays { time < delay.time }
}

spec fn is_exact_zero(found: Answer) -> Bool {
  found.value == 0.0 and found.error == 0.0 and found.method is :before_start
}

spec fn has_started(delay: Delay, time: F64) -> Bool { delay.time <= time and delay.weight != 0.0 }

// Whether a copy that has started is exactly at its delay, or no older than 1e-15 times that.
spec fn is_at_start(delay: Delay, time: F64) -> Bool {
  age = time - delay.time
  age == 0.0 or age * 1e15 <= delay.time
}

// Some copy is at its start, or has a row or a point that's too high for its age.
spec fn rules_out_contour(
  time: F64,
  singularities: [Singularity],
  delays: [Delay],
  evaluations: Int,
) -> Bool {
  any delay in delays {
    age = time - delay.time
    has_started(delay, time)
      and (is_at_start(delay, time) or is_too_high(singularities, age.frexp().1, evaluations))
  }
}

spec fn allows_contour(
  time: F64,
  singularities: [Singularity],
  delays: [Delay],
  evaluations: Int,
) -> Bool {
  every delay in delays {
    age = time - delay.time
    if has_started(delay, time) {
      not is_at_start(delay, time) and is_low_enough(singularities, age.frexp().1, evaluations)
    }
  }
}

spec fn is_without_contour(found: Answer) -> Bool {
  found.verdict is not :trusted and found.method is not :contour
}

spec fn lacks_contour(finding: Finding) -> Bool {
  not finding.is_confirmed and finding.method is not :contour | :before_start
}

// Both methods were run on each copy that has started, and differed by no more than the limit.
spec fn agreed_on_each_copy(
  time: F64,
  singularities: [Singularity],
  delays: [Delay],
  limit: F64,
) -> Bool {
  every delay in delays {
    if has_started(delay, time) {
      any Inverse.at(inverse, _, age) returned part {
        identical(inverse.singularities, singularities)
          and identical(age, time - delay.time)
          and is_compared(part)
          and delay.weight.abs() * part.disagreement <= limit
      }
    }
  }
}
