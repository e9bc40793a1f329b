// Systems under an input that repeats, from its first cycle to its billionth.

import laplace { Complex }
import ./helpers/checks { expect_about, expect_unknown, expect_within_error }
import ./helpers/drives { drive_of, square, square_of, triangle }
import ./helpers/evaluations { driven_evaluations_for }
import ./helpers/transforms { rc, sine }

test "a circuit under a square wave is trusted between its jumps, for a billion cycles" {
  answers = laplace.invert_driven(rc, square, [0.5, 1.0, 2_000_000.5, 2e9 - 1.5, 2e9])
  expect_about(answers[0], 0.39346934)
  expect_about(answers[1], 0.63212056, :unconfirmed)
  expect_about(answers[2], 0.11318112)
  expect_about(answers[3], 0.11318112)
  expect_within_error(answers[4], -(0.5.tanh()), :unconfirmed)

  for answer in laplace.invert_driven(rc, square, [2e9 + 1e-5, 3e9, F64.max_value()]) {
    expect_unknown(answer)
  }
}

test "a thousand times after a million cycles are all trusted" {
  times = List.filled_by(1_000, i => 2_000_000.005 + 0.01 * F64(i))
  for answer in laplace.invert_driven(rc, square, times) {
    level = if answer.time.floor_mod(2.0) < 1.0 { 1.0 } else { -1.0 }
    expect_within_error(
      answer,
      level * (1.0 - (1.0 + 0.5.tanh()) * (-answer.time.floor_mod(1.0)).exp()),
    )
  }
}

test "a circuit under a triangle wave is trusted at its corners too" {
  answers = laplace.invert_driven(rc, triangle, [1_000.5, 2_000_000.5, 2_000_001.0])
  for i, value in [0.38681888, 0.38681888, 0.53788284] { expect_about(answers[i], value) }
}

test "a deep solid remembers a million pulses of heat" {
  pulses = square_of(1.0, low: 0.0)
  answers = laplace.invert_driven(s => 1 / s.sqrt(), pulses, [0.25, 1.25, 1_000_000.25])
  expect_about(answers[0], 0.56418958)
  expect_about(answers[1], 0.84855082)
  expect answers[2].value.is_near(564.344978, 1e-5) and answers[2].verdict is :trusted
}

test "a system that integrates is trusted after many cycles, if their areas cancel" {
  time = 2.0 * each(0.0, 1e3, 999_999_999.0) + 0.25
  expect_within_error(laplace.invert_driven(s => 1 / s, square, [time])[0], 0.25)

  // A mass that's pushed like this doesn't drift.
  push = drive_of([(0.0, 1.0), (0.5, 1.0), (0.5, -1.0), (1.5, -1.0), (1.5, 1.0)], 2.0)
  expect_within_error(laplace.invert_driven(s => 1 / (s * s), push, [time])[0], 0.25 * 0.25 / 2.0)
}

test "an integrator keeps what rounding left in each cycle's area" {
  // The value is from Python's fractions.
  wave = drive_of([(0.0, 1.0), (0.1, 1.0), (0.1, -1.0), (0.3, -1.0), (0.3, 1.0)], 0.4)
  expect_within_error(laplace.invert_driven(s => 1 / s, wave, [2e8])[0], 2.7755575615628914e-8)
}

test "the work grows with the logarithm of the cycles" {
  expect driven_evaluations_for(rc, square, [2e9 - 0.5]) < 32 * 1_000
}

// Systems with a point.

test "a ringing circuit is unconfirmed once its point is too high for the oldest cycles" {
  pulses = drive_of([(0.0, 0.0), (1e-6, 1.0), (3.0, 1.0), (3.000001, 0.0)], 10.0)
  answers = laplace.invert_driven(
    s => 1 / (s * s + 1.2 * s + 1),
    pulses,
    [25.0, 1_000_005.0],
    [:point(Complex(-0.6, 0.8))],
  )

  expect_about(answers[0], 0.27691875)
  expect_about(answers[1], 0.27691875, :unconfirmed)
}

test "a lightly damped circuit isn't doubtful after many cycles" {
  (decay, half) = (each(0.1, 0.05, 0.02, 0.01), each(1.0, 5.0, 50.0))
  pole = Complex(-decay, 1.0)
  wave = square_of(2.0 * half)
  times = [1e5, 1e9].map(time => time + 0.25)
  for answer in laplace.invert_driven(s => 1 / ((s - pole) * (s - pole.conj())), wave, times, [
    :point(pole),
  ]) {
    // Each of the earlier jumps leaves a term of a geometric series.
    steady = (2 * (pole * 0.25).exp() / (1 + (pole * half).exp()) - 1) / pole
    expect_within_error(answer, steady.im, :unconfirmed)
  }
}

test "a pole that wasn't declared makes the oldest cycles disagree, and the answer doubtful" {
  answers = laplace.invert_driven(sine, triangle, [1.5, 60.5])
  expect answers[0].verdict is :trusted
  expect answers[1].verdict is :doubtful and answers[1].disagreement > 0.01
}

test "an oscillation that neither method can reach at some age leaves a drive with no value" {
  pole = Complex(-0.001, 1.0)
  answer = laplace.invert_driven(
    s => 1 / ((s - pole) * (s - pole.conj())),
    square,
    [1e6 + 0.5],
    [:point(pole)],
  )[0]
  expect_unknown(answer)
}

test "a system that grows is followed through its cycles" {
  answer = laplace.invert_driven(s => 1 / (s - 1), square, [200.5], [:point(Complex(1.0))])[0]
  expect_within_error(answer, 0.5.tanh() * 200.5.exp())
}
