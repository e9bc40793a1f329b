// The terms that the calls' claims are written in. Some look like the code that they check, but
// they're kept apart from it, with their own numbers, so that one slip can't change both.

part of laplace

import ./contour { is_low_enough, is_too_high }

// What's refused.

spec fn is_valid_request(times: [F64], options: Options) -> Bool {
  (every time in times { time.is_finite() })
    and 0.0 <= options.tolerance.absolute < F64.infinity()
    and 0.0 <= options.tolerance.relative < F64.infinity()
    and 256 <= options.max_evaluations <= 10_000_000
}

spec fn is_valid_term(singularities: [Singularity], delays: [Delay]) -> Bool {
  (every singularity in singularities {
    match singularity {
      :point(s) => s.re.is_finite() and s.im.is_finite()
      :row(rightmost, gap) => rightmost.is_finite() and 0.0 < gap < F64.infinity()
    }
  })
    and every delay in delays {
      0.0 <= delay.time < F64.infinity() and delay.weight.is_finite()
    }
}

spec fn is_valid_period(input: Drive) -> Bool {
  if input.period is some(period) { 0.0 < period < F64.infinity() }
}

spec fn is_valid_corner(input: Drive, at: Int) -> Bool {
  0 <= at < input.corners.size and {
    corner = input.corners[at]
    corner.level.is_finite()
      and 0.0 <= corner.time < F64.infinity()
      and (at == 0 or input.corners[at - 1].time <= corner.time)
      and (if input.period is some(period) { corner.time <= period })
  }
}

spec fn is_valid_drive(input: Drive) -> Bool {
  is_valid_period(input) and every at in 0..input.corners.size { is_valid_corner(input, at) }
}

spec fn is_valid_driven_term(each: DrivenTerm) -> Bool {
  is_valid_term(each.term.singularities, each.term.delays)
    and (if each.drive is some(input) { is_valid_drive(input) })
}

// What any answer is like.

spec fn answers_each(answers: [Answer], times: [F64]) -> Bool {
  answers.size == times.size and every i, time in times { identical(answers[i].time, time) }
}

spec fn are_judged_by(answers: [Answer], tolerance: Tolerance) -> Bool {
  every each in answers { (each.verdict is :doubtful) == not each.is_within(tolerance) }
}

spec fn is_in(value: F64, range: Range) -> Bool {
  match range {
    :any_value => true
    :never_negative => 0.0 <= value
    :probability => 0.0 <= value <= 1.0
  }
}

spec fn are_kept_in(answers: [Answer], range: Range) -> Bool {
  every each in answers {
    if each.value.is_finite() { is_in(each.value, range) }
  }
}

spec fn is_before(time: F64, delays: [Delay]) -> Bool {
  every delay in delays { time < delay.time }
}

spec fn is_exact_zero(found: Answer) -> Bool {
  found.value == 0.0 and found.error == 0.0 and found.method is :before_start
}

// Which methods an answer has behind it.

spec fn has_started(delay: Delay, time: F64) -> Bool { delay.time <= time and delay.weight != 0.0 }

// Whether a copy that has started is exactly at its delay, or no older than 1e-15 times that.
spec fn is_at_start(delay: Delay, time: F64) -> Bool {
  age = time - delay.time
  age == 0.0 or age * 1e15 <= delay.time
}

// Some copy is at its start, or has a row or a point that's too high for its age.
spec fn rules_out_contour(
  time: F64,
  singularities: [Singularity],
  delays: [Delay],
  evaluations: Int,
) -> Bool {
  any delay in delays {
    age = time - delay.time
    has_started(delay, time)
      and (is_at_start(delay, time) or is_too_high(singularities, age.frexp().1, evaluations))
  }
}

spec fn allows_contour(
  time: F64,
  singularities: [Singularity],
  delays: [Delay],
  evaluations: Int,
) -> Bool {
  every delay in delays {
    age = time - delay.time
    if has_started(delay, time) {
      not is_at_start(delay, time) and is_low_enough(singularities, age.frexp().1, evaluations)
    }
  }
}

spec fn is_without_contour(found: Answer) -> Bool {
  found.verdict is not :trusted and found.method is not :contour
}

spec fn lacks_contour(finding: Finding) -> Bool {
  not finding.is_confirmed and finding.method is not :contour | :before_start
}

// Both methods were run on each copy that has started, and differed by no more than the limit.
spec fn agreed_on_each_copy(
  time: F64,
  singularities: [Singularity],
  delays: [Delay],
  limit: F64,
) -> Bool {
  every delay in delays {
    if has_started(delay, time) {
      any Inverse.at(inverse, _, age) returned part {
        identical(inverse.singularities, singularities)
          and identical(age, time - delay.time)
          and is_compared(part)
          and delay.weight.abs() * part.disagreement <= limit
      }
    }
  }
}

// Each copy that has started was worked out. Unless its input was still at 0, the methods agreed on
// it, and Response.at says what that means for its parts.
spec fn agreed_on_each_response(
  time: F64,
  singularities: [Singularity],
  delays: [Delay],
  limit: F64,
) -> Bool {
  every delay in delays {
    if has_started(delay, time) {
      any Response.at(response, _, at, shift) returned outcome {
        identical(response.singularities, singularities)
          and identical(at, time)
          and identical(shift, delay.time)
          and if outcome is some(found) {
            is_compared(found) and delay.weight.abs() * found.disagreement <= limit
          }
      }
    }
  }
}

spec fn agreed_on_term(each: DrivenTerm, time: F64, limit: F64) -> Bool {
  if each.drive is none {
    agreed_on_each_copy(time, each.term.singularities, each.term.delays, limit)
  } else {
    agreed_on_each_response(time, each.term.singularities, each.term.delays, limit)
  }
}

// The rest are only for the claims in sums.stet. The calls' own claims don't use Summand, so they'd
// catch a slip in it.

spec fn agreed_on_each(
  time: F64,
  singularities: [Singularity],
  delays: [Delay],
  is_driven: Bool,
  limit: F64,
) -> Bool {
  if is_driven {
    agreed_on_each_response(time, singularities, delays, limit)
  } else {
    agreed_on_each_copy(time, singularities, delays, limit)
  }
}

// Without knowing a drive's parts, nothing can be said of its contours.
spec fn term_rules_out_contour(each: any Summand, time: F64, evaluations: Int) -> Bool {
  term = each.as_term()
  each.input() is none and rules_out_contour(time, term.singularities, term.delays, evaluations)
}

spec fn term_allows_contour(each: any Summand, time: F64, evaluations: Int) -> Bool {
  term = each.as_term()
  each.input() is none and allows_contour(time, term.singularities, term.delays, evaluations)
}

spec fn term_agreed(each: any Summand, time: F64, limit: F64) -> Bool {
  term = each.as_term()
  agreed_on_each(time, term.singularities, term.delays, each.input() is not none, limit)
}

// What the sums' claims rely on, of the finding that these terms add up to at a time.
spec fn is_total_of(total: Finding, terms: [any Summand], time: F64, evaluations: Int) -> Bool {
  is_before_all = every each in terms { is_before(time, each.as_term().delays) }
  is_ruled_out = any each in terms { term_rules_out_contour(each, time, evaluations) }
  is_allowed = every each in terms { term_allows_contour(each, time, evaluations) }
  has_agreed = every each in terms { term_agreed(each, time, total.disagreement) }

  (if is_before_all { identical(total, answer.nothing) })
    and (if is_ruled_out { lacks_contour(total) })
    and (if is_allowed { total.is_confirmed })
    and (if is_compared(total) { has_agreed })
}
