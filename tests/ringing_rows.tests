// Terms in which a row keeps setting off a ringing, or another row.

import laplace { Answer, Complex, Corner, Drive, Options, Singularity, Term }

// These two are for values that are known to eight places.

fn expect_honest(answer: Answer, exact: F64) {
  is_unknown = answer.value.is_nan() and answer.verdict is :doubtful
  expect is_unknown or answer.value.is_near(exact, answer.error + 5e-9)
}

fn expect_unconfirmed(answer: Answer, exact: F64) {
  expect answer.verdict is :unconfirmed and answer.value.is_near(exact, 1e-8)
}

fn circuit(s: Complex) -> Complex { 1e6 / (s * s + 10 * s + 1e6) }

fn wave(s: Complex) -> Complex { (s / 2).tanh() / s }

const circuit_pole: Singularity = :point(Complex(-5.0, 999_975.0.sqrt()))
const wave_row: Singularity = :row(rightmost: 0.0, gap: 6.3)

fn circuit_under_wave(times: [F64], options: Options = Options {}) -> List<Answer> {
  laplace.invert(s => circuit(s) * wave(s), times, [circuit_pole, wave_row], options: options)
}

test "a tuned circuit rings again at each edge of a square wave" {
  early = circuit_under_wave([0.5, 1.5])
  for i, exact in [1.07297905, -1.14588407] { expect_unconfirmed(early[i], exact) }
  for i, answer in circuit_under_wave(List.filled_by(120, i => 10.5 + F64(i))) {
    expect_honest(answer, if i % 2 == 0 { 1.14580461 } else { -1.14580461 })
  }
}

test "a higher limit follows that ringing for longer" {
  answers = circuit_under_wave([40.5], Options { max_evaluations: 1_000_000 })
  expect_unconfirmed(answers[0], 1.14580461)
}

test "an all-pass filter rings again too" {
  answers = laplace.invert(
    s => (s * s - 10 * s + 1e6) / (s * s + 10 * s + 1e6) * wave(s),
    [40.5],
    [circuit_pole, wave_row],
  )

  expect_honest(answers[0], 1.00149589)
}

test "a short cable echoes each edge of a square wave" {
  answers = laplace.invert(
    s => 1.99 * (-0.001 * s).exp() / (1 + 0.99 * (-0.002 * s).exp()) * wave(s),
    [46.5],
    [:row(rightmost: -5.0, gap: 3_200.0), wave_row],
  )

  expect_honest(answers[0], 0.83894120)
}

test "a driven circuit rings at each echo, until the echoes have died away" {
  answers = laplace.invert_driven(
    s => circuit(s) / (1 + 0.9 * (-s).exp()),
    Drive { corners: [Corner { time: 0.0, level: 1.0 }] },
    [32.5, 100.5, 2_100.5],
    [circuit_pole, :row(rightmost: -0.105, gap: 6.3)],
  )

  expect_honest(answers[0], 0.54508354)
  expect_honest(answers[1], 0.52633031)
  expect_unconfirmed(answers[2], 0.52631579)
}

fn circuit_under_step(s: Complex) -> Complex { circuit(s) / s }

test "a row sets off nothing in another term" {
  terms = [
    Term { transform: circuit_under_step, singularities: [circuit_pole] },
    Term { transform: wave, singularities: [wave_row] },
  ]

  expect_unconfirmed(laplace.invert_sum(terms, [40.5])[0], 2.0)
}

test "a slow ringing is followed under a square wave" {
  singularities = [Singularity.point(Complex(-0.6, 0.8)), wave_row]
  answers = laplace.invert(s => wave(s) / (s * s + 1.2 * s + 1), [40.5], singularities)
  expect_unconfirmed(answers[0], -0.11760234)
}
