// When an answer is doubtful, and how the tolerance decides that.

import laplace { Complex, Options, Tolerance, Verdict }
import ./helpers/transforms { sine }

test "the methods disagree when the contour misses a pole that wasn't declared" {
  answer = laplace.invert(sine, [20.0])[0]
  expect answer.verdict is :doubtful and answer.disagreement > 0.1
  expect answer.method is :series and answer.value.is_near(20.0.sin(), 1e-9)
  expect answer.error >= answer.disagreement
}

test "the tolerance decides how much disagreement is doubtful" {
  // Only the contour's nodes are left of the imaginary axis, so only its answer is disturbed.
  (absolute, relative, verdict) = each(
    (1e-8, 1e-8, Verdict.doubtful),
    (1e-2, 0.0, Verdict.trusted),
    (0.0, 1e-5, Verdict.trusted),
    (1e-5, 0.0, Verdict.doubtful),
  )

  options = Options { tolerance: Tolerance { absolute, relative }, max_evaluations: 1_000 }
  answer =
    laplace.invert(s => if s.re < 0.0 { 1000.01 / s } else { 1000 / s }, [1.0], options: options)[0]
  expect answer.verdict == verdict
  expect answer.trusted_value() == if verdict is :trusted { answer.value } else { none }
}

test "a transform that isn't finite gives a doubtful answer" {
  bad = each(F64.nan(), F64.infinity())
  everywhere = laplace.invert(_ => Complex(bad), [1.0])[0]
  expect everywhere.verdict is :doubtful and everywhere.value.is_nan()

  on_the_left = laplace.invert(s => if s.re < 0.0 { Complex(bad) } else { 1 / s }, [1.0])[0]
  expect on_the_left.verdict is :doubtful and on_the_left.error == F64.infinity()
  expect on_the_left.method is :series and on_the_left.value.is_near(1.0, 1e-9)
}

test "no tolerance is so wide that it trusts an answer on which one method failed" {
  widest = Tolerance { absolute: F64.max_value(), relative: F64.max_value() }
  options = Options { tolerance: widest }
  expect laplace.invert(s => 2 / s, [1.0], options: options)[0].verdict is :trusted

  answers = laplace.invert(
    s => if s.re < 0.0 { Complex(F64.nan()) } else { 2 / s },
    [1.0],
    options: options,
  )
  expect answers[0].verdict is :doubtful
}
