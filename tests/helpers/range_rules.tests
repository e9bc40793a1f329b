// What any range has to do to any answer, for the tests that generate problems.

import laplace { Answer, Range }

fn ends_of(range: Range) -> (F64, F64) {
  match range {
    :any_value => (-F64.infinity(), F64.infinity())
    :never_negative => (0.0, F64.infinity())
    :probability => (0.0, 1.0)
  }
}

// Compares an answer in a range with the one that the same time gets with none.
pub fn expect_kept_in(range: Range, answer: Answer, usual: Answer) {
  (low, high) = ends_of(range)
  if not usual.value.is_finite() or low <= usual.value <= high {
    expect "{answer}" == "{usual}"
    return
  }

  expect answer.value == if usual.value < low { low } else { high }
  expect answer.verdict is :doubtful or answer.verdict == usual.verdict
  expect "{Answer { ..answer, value: usual.value, error: usual.error, verdict: usual.verdict }}"
    == "{usual}"
}
