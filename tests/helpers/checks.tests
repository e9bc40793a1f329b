// The ways to check one answer against a known value.

import laplace { Answer, Verdict }

// How far a value that's written to eight places may be from the true one.
pub const eight_places = 5e-9

// For a value that's known in full.
pub fn expect_within_error(answer: Answer, exact: F64, verdict: Verdict = :trusted) {
  expect answer.value.is_near(exact, answer.error)
  expect answer.verdict == verdict
}

// For a value that's known to eight places. The answer's own error plays no part.
pub fn expect_about(answer: Answer, value: F64, verdict: Verdict = :trusted) {
  expect answer.value.is_near(value, 1e-8)
  expect answer.verdict == verdict
}

// For a time that may be out of reach. `rounding` is how far out the known value may be itself.
pub fn expect_honest(answer: Answer, exact: F64, rounding: F64 = 0.0) {
  if answer.value.is_nan() {
    expect_unknown(answer)
  } else {
    expect answer.value.is_near(exact, answer.error + rounding)
  }
}

pub fn expect_unknown(answer: Answer) {
  expect answer.value.is_nan() and answer.verdict is :doubtful
}

// For a time at which nothing has started.
pub fn expect_nothing(answer: Answer) {
  expect answer.value == 0.0 and answer.error == 0.0
  expect answer.method is :before_start and answer.verdict is :trusted
}
