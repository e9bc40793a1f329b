// Answers that are kept in a range, as a user would ask for them.

import laplace { Answer, Complex, Delay, DrivenTerm, Options, Range, Term, Tolerance, Verdict }
import ./helpers/checks { expect_about, expect_unknown }
import ./helpers/drives { drive_of }
import ./helpers/evaluations { evaluations_for }
import ./helpers/transforms { charging, rc }

const never_negative = Options { range: :never_negative }
const probability = Options { range: :probability }

// Time t is at position t - 1.
const whole_times: List<F64> = List.filled_by(100, i => F64(i + 1))

fn level(s: Complex, height: F64) -> Complex { height / s }

fn negative_tail(s: Complex) -> Complex { -1 / (s + 1) }

// This compares bits, so that -0 doesn't pass for 0.
fn expect_exactly(answer: Answer, value: F64, verdict: Verdict = :trusted) {
  expect answer.value.bits() == value.bits()
  expect answer.verdict == verdict
}

test "a tail that's never negative ends at exactly 0, and with no range dips below it" {
  answers = laplace.invert(rc, whole_times, options: never_negative)
  expect answers.all(answer => answer.verdict is :trusted and answer.value >= 0.0)
  expect_about(answers[0], 0.36787944)
  expect_exactly(answers[68], 0.0)
  expect_exactly(answers[71], 0.0)

  usual = laplace.invert(rc, whole_times)
  expect usual[68].value.is_near(-5.3e-18, 0.05e-18)
  expect usual[71].value.is_near(-1.4e-17, 0.05e-17)
}

test "a probability ends at exactly 1, which a value that's only never negative can pass" {
  answers = laplace.invert(charging, whole_times, options: probability)
  expect answers.all(answer => answer.verdict is :trusted and answer.value <= 1.0)
  expect_exactly(answers[35], 1.0)
  expect_exactly(answers[40], 1.0)

  unbounded = laplace.invert(charging, whole_times, options: never_negative)
  expect_exactly(unbounded[40], 1.0000000000000013)
}

test "a range takes no more evaluations" {
  options = Options { range: each(Range.all) }
  expect evaluations_for(charging, whole_times, options: options)
    == evaluations_for(charging, whole_times)
}

test "the range is for the whole answer, and not for each copy" {
  pulse = [Delay { time: 1.0 }, Delay { time: 2.0, weight: -1.0 }]
  answers = laplace.invert(charging, [0.5, 3.0, 70.0], delays: pulse, options: never_negative)
  expect_exactly(answers[0], 0.0)
  expect answers[0].error == 0.0
  expect_about(answers[1], 0.23254416)
  expect_exactly(answers[2], 0.0)
}

test "the range is for the whole answer, and not for each term" {
  terms = [
    Term { transform: level(_, 2.0) },
    Term { transform: level(_, -1.0) },
    Term { transform: negative_tail },
  ]

  answers = laplace.invert_sum(terms, [1.0, 40.0], probability)
  expect_about(answers[0], 0.63212056)
  expect_exactly(answers[1], 1.0)

  undriven = terms.map(term => DrivenTerm { term })
  expect laplace.invert_driven_sum(undriven, [1.0, 40.0], probability) == answers
}

test "a driven answer is kept in range, alone or as the only term of a sum" {
  drive = drive_of([(0.0, 0.0), (1.0, 1.0), (100.0, 1.0), (101.0, 0.0)])
  times = [0.5, 60.0, 160.0]
  answers = laplace.invert_driven(rc, drive, times, options: probability)
  expect_about(answers[0], 0.10653066)
  expect_exactly(answers[1], 1.0)
  expect_exactly(answers[2], 0.0)

  only = DrivenTerm { term: Term { transform: rc }, drive }
  expect laplace.invert_driven_sum([only], times, probability) == answers
}

test "a value that's never negative can be above 1, or be NaN" {
  answers = laplace.invert(s => 2 / (s + 1), [0.0, 0.5], options: never_negative)
  expect_about(answers[0], 2.0, :unconfirmed)
  expect_about(answers[1], 1.21306132)

  unbounded = laplace.invert(s => 1 / s.sqrt(), [0.0], options: never_negative)[0]
  expect_unknown(unbounded)
}

test "a doubtful answer is kept in range, and stays doubtful" {
  options = Options { ..never_negative, tolerance: Tolerance { absolute: 1e-20, relative: 1e-3 } }
  expect_exactly(laplace.invert(rc, [69.0], options: options)[0], 0.0, :doubtful)
}

test "an infinite value is left as it is" {
  weight = each(1e308, -1e308)
  options = Options { range: each(Range.all) }
  answer =
    laplace.invert(s => 4 / s, [1.0], delays: [Delay { time: 0.0, weight }], options: options)
  expect_exactly(answer[0], weight * F64.infinity(), :doubtful)
}

test "a function that's really outside its range is doubtful, and is within its error" {
  time = each(0.0, 0.5)
  (height, end) = each((2.0, 1.0), (-2.0, 0.0))
  answer = laplace.invert(s => height / (s + 1), [time], options: probability)[0]
  expect_exactly(answer, end, :doubtful)

  distance = (height * (-time).exp() - end).abs()
  expect distance <= answer.error <= distance + 1e-8
}

test "a relative tolerance goes by the value that's given, and not by the one that was moved" {
  options = Options { ..never_negative, tolerance: Tolerance { absolute: 0.0, relative: 2.0 } }
  expect_exactly(laplace.invert(negative_tail, [1.0], options: options)[0], 0.0, :doubtful)
}
