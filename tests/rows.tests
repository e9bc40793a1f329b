// Functions whose transforms have an endless row of poles, from their first cycle to long after the
// series can follow them.

import laplace { Answer, Complex, Singularity }
import math { pi }

fn is_unknown_or_near(answer: Answer, exact: F64) -> Bool {
  answer.value.is_nan() or answer.value.is_near(exact, answer.error)
}

fn is_unconfirmed_near(answer: Answer, exact: F64) -> Bool {
  answer.verdict is :unconfirmed and answer.value.is_near(exact, 1e-8)
}

// This holds sin(k pi / 16) from time k / 32. Its poles are at 2 pi, 62 pi, 66 pi, 126 pi and so
// on.
fn stepped_sine(s: Complex) -> Complex {
  z = (-s / 32).exp()
  (1 - z) * z * (pi / 16.0).sin() / (s * (1 - 2 * z * (pi / 16.0).cos() + z * z))
}

test "a stepped sine isn't taken for a smooth one, once its steps are out of reach" {
  row: Singularity = :row(Complex(0.0, 2.0 * pi))
  [early, late] = laplace.invert(stepped_sine, [0.3, 130.03], [row]) else panic("two times")
  expect is_unconfirmed_near(early, 0.98078528)
  expect late.verdict is :doubtful and is_unknown_or_near(late, 0.0)
}

test "a square wave isn't taken for 0, once all of its poles are out of reach" {
  row: Singularity = :row(Complex(0.0))
  [early, late] =
    laplace.invert(s => (s / 2).tanh() / s, [10.5, 10_000.5], [row]) else panic("two times")
  expect is_unconfirmed_near(early, 1.0)
  expect late.verdict is :doubtful and is_unknown_or_near(late, 1.0)
}

test "the wait in an M/D/1 queue has an answer both before and after its row has died away" {
  row: Singularity = :row(Complex(-2.45, 7.45))
  answers =
    laplace.invert(s => (1 - 0.3 * s / (s - 0.7 + 0.7 * (-s).exp())) / s, [2.5, 10.5, 300.5], [row])

  for i, exact in [0.14770393, 0.00066425, 0.0] { expect is_unconfirmed_near(answers[i], exact) }
}
