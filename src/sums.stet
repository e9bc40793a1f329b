// Adds up each time's terms and copies, and turns the total into its answer.

part of laplace

import ./answer { Finding, keeps_doubts }
import ./drive { Input }
import ./inverse { Inverse }
import ./limit { Limit }
import ./response { Response }

// A term of either kind of sum.
trait Summand {
  as_term(self) -> read Term
  input(self) -> read Drive?
}

Term is Summand {
  fn as_term(self) -> read Term { self }
  fn input(self) -> read Drive? { none }
}

DrivenTerm is Summand {
  fn as_term(self) -> read Term { @term }
  fn input(self) -> read Drive? { @drive }
}

// Returns the total of the terms at each time.
fn add_up<T: Summand>(terms: [T], times: [F64], max_evaluations: Limit) -> List<Finding> {
  claim result.size == times.size
  claim every i, time in times { is_total_of(result[i], terms, time, max_evaluations) }

  var findings = List.filled(times.size, answer.nothing)
  for done, each in terms {
    invariant every i, time in times {
      is_total_of(findings[i], terms[..done], time, max_evaluations)
    }

    Term { transform, singularities, delays } = each.as_term()
    add_term(edit findings, times, transform, singularities, delays, each.input(), max_evaluations)
  }

  findings
}

// Adds a term's value at each time to the finding for that time.
fn add_term(
  edit findings: [Finding],
  times: [F64],
  transform: fn(Complex) -> Complex,
  singularities: [Singularity],
  delays: [Delay],
  input: read Drive?,
  max_evaluations: Limit,
) {
  require findings.size == times.size

  spec is_driven = input is not none

  // A term adds nothing before its delay, whatever the other terms have added.
  claim every i, time in times {
    if is_before(time, delays) { identical(findings[i], (old findings)[i]) }
  }

  claim every i, time in times {
    if (not is_driven and rules_out_contour(time, singularities, delays, max_evaluations))
        or lacks_contour((old findings)[i]) {
      lacks_contour(findings[i])
    }
  }

  claim every i, time in times {
    if not is_driven
        and allows_contour(time, singularities, delays, max_evaluations)
        and (old findings)[i].is_confirmed {
      findings[i].is_confirmed
    }
  }

  claim every i, time in times {
    if is_compared(findings[i]) {
      keeps_doubts(findings[i], (old findings)[i])
        and agreed_on_each(time, singularities, delays, is_driven, findings[i].disagreement)
    }
  }

  var source = Source(singularities, input, max_evaluations)
  for i, time in times {
    invariant source.is_for(singularities, is_driven, max_evaluations)
    invariant every done, earlier in times[..i] {
      if is_compared(findings[done]) {
        keeps_doubts(findings[done], (old findings)[done])
          and agreed_on_each(earlier, singularities, delays, is_driven, findings[done].disagreement)
      }
    }

    add_copies(edit findings[i], time, edit source, transform, delays)
    prove if is_compared(findings[i]) {
      agreed_on_each(time, singularities, delays, is_driven, findings[i].disagreement)
    }
  }
}

// Adds the copies of a term that have started by one time.
fn add_copies(
  edit finding: Finding,
  time: F64,
  edit source: Source,
  transform: fn(Complex) -> Complex,
  delays: [Delay],
) {
  spec singularities = (old source).singularities()
  spec evaluations = (old source).max_evaluations()
  spec is_driven = (old source).is_driven()

  claim source.is_for(singularities, is_driven, evaluations)
  claim if is_before(time, delays) { identical(finding, old finding) }
  claim if (not is_driven and rules_out_contour(time, singularities, delays, evaluations))
      or lacks_contour(old finding) {
    lacks_contour(finding)
  }

  claim if not is_driven
      and allows_contour(time, singularities, delays, evaluations)
      and (old finding).is_confirmed {
    finding.is_confirmed
  }

  claim if is_compared(finding) {
    keeps_doubts(finding, old finding)
      and agreed_on_each(time, singularities, delays, is_driven, finding.disagreement)
  }

  for done, delay in delays {
    invariant source.is_for(singularities, is_driven, evaluations)
    invariant if is_compared(finding) { keeps_doubts(finding, old finding) }
    invariant if is_compared(finding) and not is_driven {
      agreed_on_each_copy(time, singularities, delays[..done], finding.disagreement)
    }

    invariant if is_compared(finding) and is_driven {
      agreed_on_each_response(time, singularities, delays[..done], finding.disagreement)
    }

    invariant if is_before(time, delays) { identical(finding, old finding) }
    invariant if (not is_driven
          and rules_out_contour(time, singularities, delays[..done], evaluations))
        or lacks_contour(old finding) {
      lacks_contour(finding)
    }

    invariant if not is_driven
        and allows_contour(time, singularities, delays, evaluations)
        and (old finding).is_confirmed {
      finding.is_confirmed
    }

    if delay.is_active_at(time) and source.copy_at(transform, time, delay) is some(found) {
      spec before = finding
      finding = finding.plus(found, delay.weight)
      prove if is_compared(finding) {
        keeps_doubts(finding, before)
          and is_compared(found)
          and delay.weight.abs() * found.disagreement <= finding.disagreement
      }
    }
  }
}

// What works out a term's copies. It's the only thing that a drive changes.
type Source = plain(Inverse) | driven(Response)

fn Source.new(singularities: [Singularity], input: read Drive?, max_evaluations: Limit) -> Source {
  match input {
    none => :plain(Inverse(singularities, max_evaluations))
    some(given) => :driven(Response(Input(given), singularities, max_evaluations))
  }
}

// Returns none until a drive has left 0. A response is given the time and the delay apart, since it
// has its own margin round each corner.
fn Source.copy_at(
  edit self,
  transform: fn(Complex) -> Complex,
  time: F64,
  delay: Delay,
) -> Finding? {
  spec singularities = (old self).singularities()
  spec evaluations = (old self).max_evaluations()
  spec is_driven = (old self).is_driven()

  claim @is_for(singularities, is_driven, evaluations)

  match edit self {
    :plain(inverse) => inverse.at(transform, delay.age_at(time))
    :driven(response) => response.at(transform, time, delay.time)
  }
}

spec fn Source.singularities(self) -> [Singularity] {
  match self {
    :plain(inverse) => inverse.singularities
    :driven(response) => response.singularities
  }
}

spec fn Source.max_evaluations(self) -> Int {
  match self {
    :plain(inverse) => inverse.max_evaluations
    :driven(response) => response.max_evaluations
  }
}

spec fn Source.is_for(
  self,
  singularities: [Singularity],
  is_driven: Bool,
  evaluations: Int,
) -> Bool {
  identical(@singularities(), singularities)
    and @is_driven() == is_driven
    and @max_evaluations() == evaluations
}

spec fn Source.is_driven(self) -> Bool { self is :driven(_) }

// A copy with no weight is left out, since its value could be NaN.
fn Delay.is_active_at(self, time: F64) -> Bool { time >= @time and @weight != 0.0 }

// A time on a grid often rounds to just after the delay that was meant. Many formulas cancel at so
// small an age, and in the same way for both methods, so it counts as 0.
fn Delay.age_at(self, time: F64) -> F64 {
  age = time - @time

  // Near the margin this product is exact, where 1e-15 times the delay would be rounded.
  if age * 1e15 <= @time { 0.0 } else { age }
}

// The range comes first, so that the verdict is on the value and the error that the caller gets.
fn answer_for(time: F64, total: Finding, options: Options) -> Answer {
  proved require is_amount(options.tolerance.absolute), is_amount(options.tolerance.relative)

  spec usual = total.judge(time, options.tolerance)

  claim if is_in(usual.value, options.range) or not usual.value.is_finite() {
    identical(result, usual)
  } else {
    identical(result.value, if usual.value < 0.0 { 0.0 } else { 1.0 })
  }

  claim result.method == usual.method and identical(result.disagreement, usual.disagreement)

  // A range never makes an answer look surer than it is, or hides how far it was moved.
  claim result.verdict is :doubtful or result.verdict == usual.verdict
  claim if usual.value.is_finite() and usual.error >= 0.0 {
    result.error >= usual.error and result.error >= (usual.value - result.value).abs()
  }

  kept = total.kept_in(options.range)
  proof moving_allows_no_more(options.tolerance, total.value)
  kept.judge(time, options.tolerance)
}

// A value is only moved towards 0, where the tolerance is no wider.
proof fn moving_allows_no_more(tolerance: Tolerance, value: F64) {
  require is_amount(tolerance.absolute), is_amount(tolerance.relative)

  spec limit = tolerance.absolute + tolerance.relative * value.abs()

  claim if value.is_finite() { tolerance.absolute + tolerance.relative * 0.0 <= limit }
  claim if value.is_finite() and value > 1.0 {
    tolerance.absolute + tolerance.relative * 1.0 <= limit
  }
}
