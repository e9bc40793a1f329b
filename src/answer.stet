// What the methods found for one time, and how far that can be trusted.

import ./band { Estimate }

// Which method a value came from.
pub type Method =
  // Nothing has started yet, so the value is exactly zero.
  | before_start
  | contour
  | series
  // The time is exactly at a start, so the value is the one just after it, from the limit of s
  // F(s).
  | initial_value
  // It's a sum of parts that came from different methods.
  | mixed

pub type Verdict =
  // Both methods agree, and the error estimate is within tolerance. An exact zero is trusted too.
  | trusted
  // The error estimate is within tolerance, but there was no second method to compare with.
  | unconfirmed
  // The methods disagree by more than the tolerance, or the error estimate exceeds it.
  | doubtful

pub data Answer {
  time: F64,
  // This is NaN if no method gave a finite number.
  value: F64,
  // An estimate of the absolute error, which includes the disagreement. It may be infinite.
  error: F64,
  // How far apart the two methods were, or 0 if they weren't compared.
  disagreement: F64,
  method: Method,
  verdict: Verdict,
}

pub fn Answer.trusted_value(self) -> F64? {
  if @verdict is :trusted { @value } else { none }
}

// An answer may be off by `absolute`, plus `relative` times its own size.
pub data Tolerance { absolute: F64 = 1e-8, relative: F64 = 1e-8 }

pub spec fn Answer.is_within(self, tolerance: Tolerance) -> Bool {
  limit = tolerance.absolute + tolerance.relative * @value.abs()
  (@value.is_finite() and @disagreement.is_finite() and @error.is_finite())
    and @disagreement <= limit
    and @error <= limit
}

// The values that an answer may have. A probability is from 0 to 1.
pub type Range = any_value | never_negative | probability

// An answer that hasn't been judged yet.
pub type Finding {
  pub readonly value: F64,
  pub readonly error: F64,
  pub readonly disagreement: F64,
  pub readonly method: Method,
  pub readonly is_confirmed: Bool,
}
  claim not @disagreement < 0.0

pub const nothing = Finding {
  value: 0.0,
  error: 0.0,
  disagreement: 0.0,
  method: :before_start,
  is_confirmed: true,
}

pub fn Finding.unconfirmed(estimate: Estimate, method: Method) -> Finding {
  Finding {
    value: estimate.value,
    error: estimate.error,
    disagreement: 0.0,
    method,
    is_confirmed: false,
  }
}

// Takes the value of the method with the smaller error estimate. If those estimates don't account
// for the gap, it takes the series, which can follow an oscillation that the contour has missed.
pub fn Finding.compared(contour: Estimate, series: Estimate) -> Finding {
  claim identical(
    result.value,
    if result.method is :contour { contour.value } else { series.value },
  )
  claim result.disagreement == (contour.value - series.value).abs()
    or result.disagreement == F64.infinity()

  gap = (contour.value - series.value).abs()
  disagreement = if gap.is_nan() { F64.infinity() } else { gap }
  is_explained = disagreement <= contour.error + series.error
  if contour.error < series.error and is_explained {
    error = contour.error + disagreement
    return Finding {
      value: contour.value,
      error,
      disagreement,
      method: :contour,
      is_confirmed: true,
    }
  }

  // The series can't see digits that a formula loses in its first terms, so its own estimate isn't
  // enough.
  error = max(contour.error, series.error) + disagreement
  Finding { value: series.value, error, disagreement, method: :series, is_confirmed: true }
}

// Disagreements add up, so that two wrong parts can't pass for right by canceling.
pub fn Finding.plus(self, part: Finding, weight: F64) -> Finding {
  // Adding a part hides no doubt, either about the sum so far or about the part at its weight.
  claim if not (@error < 0.0 or part.error < 0.0) {
    not result.error < @error and not result.error < weight.abs() * part.error
  }

  claim not result.disagreement < @disagreement
    and not result.disagreement < weight.abs() * part.disagreement

  value = @value + weight * part.value
  rounding = if value.is_finite() { F64.epsilon() * value.abs() } else { F64.infinity() }
  Finding {
    value,
    error: @error + weight.abs() * part.error + rounding,
    disagreement: @disagreement + weight.abs() * part.disagreement,
    method: if @method is :before_start or @method == part.method { part.method } else { :mixed },
    is_confirmed: @is_confirmed and part.is_confirmed,
  }
}

// The true value may be outside the range too, so the error grows by as much as the value moves.
pub fn Finding.kept_in(self, range: Range) -> Finding {
  if range is :any_value or not @value.is_finite() { return self }
  if @value < 0.0 { return @moved_to(0.0) }
  if range is :probability and @value > 1.0 { return @moved_to(1.0) }
  self
}

fn Finding.moved_to(self, value: F64) -> Finding {
  Finding { ..self, value, error: @error + (@value - value).abs() }
}

pub fn Finding.judge(self, time: F64, tolerance: Tolerance) -> Answer {
  claim (result.verdict is not :doubtful) == result.is_within(tolerance)
  claim (result.verdict is :trusted) == (result.is_within(tolerance) and @is_confirmed)

  allowed = tolerance.absolute + tolerance.relative * @value.abs()

  // A wide tolerance can overflow, and mustn't then excuse a method that failed.
  is_finite = @value.is_finite() and @error.is_finite() and @disagreement.is_finite()
  is_accurate = is_finite and @error <= allowed and @disagreement <= allowed
  verdict: Verdict = if not is_accurate {
    :doubtful
  } else if @is_confirmed {
    :trusted
  } else {
    :unconfirmed
  }

  Answer {
    time,
    value: @value,
    error: @error,
    disagreement: @disagreement,
    method: @method,
    verdict,
  }
}

// An infinite disagreement means that one of the methods gave no value.
pub spec fn is_compared(finding: Finding) -> Bool {
  finding.is_confirmed and finding.disagreement.is_finite()
}

// Whether the later finding could be the earlier one with more parts added.
pub spec fn keeps_doubts(later: Finding, earlier: Finding) -> Bool {
  is_compared(earlier) and earlier.disagreement <= later.disagreement
}
