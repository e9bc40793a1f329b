// Systems under a long input that doesn't repeat.

import laplace { Answer, Complex, Drive, Options }
import ./helpers/checks { expect_about, expect_within_error }
import ./helpers/drives { drive_of, log_of }
import ./helpers/evaluations { driven_evaluations_for }
import ./helpers/transforms { sine, unit_pole }

fn wall(s: Complex) -> Complex { (-s.sqrt()).exp() }

fn log_to(last: Int) -> Drive { log_of(last + 1, k => F64(k * k % 11) / 10.0) }

test "a wall is trusted at each time of its log, and a longer log changes no earlier answer" {
  times = List.filled_by(1_000, k => F64(k + 1))
  answers = laplace.invert_driven(wall, log_to(1_000), times)
  expect answers.all(answer => answer.verdict is :trusted)
  expect_about(answers[0], 0.02798589)
  expect_about(answers[499], 0.41812561)
  expect_about(answers[999], 0.35905628)
  expect laplace.invert_driven(wall, log_to(500), times[..499]) == answers[..499].list()
}

fn ringing_under(log: Drive, times: [F64]) -> List<Answer> {
  options = Options { max_evaluations: 5_000 }
  laplace.invert_driven(
    s => 1 / (s * s + 1.2 * s + 1),
    log,
    times,
    [:point(Complex(-0.6, 0.8))],
    options: options,
  )
}

test "a ringing under a log depends on no other time or later corner, with its contours or without" {
  // The trusted times and the others have stretches in common, at the same ages.
  times = [640.0, 512.0, 700.5, 448.0, 799.0]
  answers = ringing_under(log_to(800), times)
  expect answers.map(answer => answer.verdict)
    == [:unconfirmed, :trusted, :unconfirmed, :trusted, :unconfirmed]
  expect times.flat_map(time => ringing_under(log_to(800), [time])) == answers
  expect ringing_under(log_to(2_000), times.reversed()) == answers.reversed()
}

test "a long log takes no more evaluations than one part in each band" {
  expect driven_evaluations_for(wall, log_to(200), List.filled_by(200, k => F64(k + 1))) < 8 * 1_000
}

test "a stretch in which the input is 0 costs no contour" {
  // The point is too high for any age over 1,024.
  quiet =
    drive_of(List.filled_by(200, k => (10.0 * F64(k), 0.0)) + [(2_000.0, 0.0), (2_000.0, 1.0)])
  answers = laplace.invert_driven(sine, quiet, [2_003.0], unit_pole)
  expect_within_error(answers[0], 1.0 - 3.0.cos())
}
