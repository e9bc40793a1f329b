// Queues, whose usual formulas lose digits.

import laplace { Complex, Singularity }
import ./helpers/checks { expect_about, expect_within_error }

// The M/M/1 queue.

// The busy period of an M/M/1 queue at a load of 0.8. Its terms cancel when s is large.
fn busy_period(s: Complex) -> Complex {
  spread = 2.0 * 0.8.sqrt()
  (1.8 + s - (s + 1.8 - spread).sqrt() * (s + 1.8 + spread).sqrt()) / 1.6
}

test "a formula that loses digits far out isn't chased there" {
  // The exact values are from mpmath's Bessel function.
  (time, exact) =
    each((0.3, 0.6039804526387625), (0.7, 0.3430035109813053), (30.0, 0.0014425066105383858))
  var count = 0
  answers = laplace.invert(
    s => {
      count += 1
      busy_period(s)
    },
    [time],
  )

  expect_within_error(answers[0], exact)
  expect count < 2_000
}

test "the error estimate allows for a formula that loses digits near the origin" {
  // This is the chance of a longer wait in the same queue, by the Pollaczek-Khinchine formula.
  times = List.filled_by(120, i => 80.0 * 1.04.powi(i))
  for answer in laplace.invert(s => (1 - 0.2 * s / (s - 0.8 + 0.8 / (1 + s))) / s, times) {
    expect_within_error(answer, 0.8 * (-0.2 * answer.time).exp())
  }
}

// The M/D/1 queue, whose fixed service time gives it a row.

// The chance of a longer wait at a load of 0.7. It cancels near the origin.
fn usual_longer_wait(s: Complex) -> Complex { (1 - 0.3 * s / (s - 0.7 + 0.7 * (-s).exp())) / s }

test "the wait in an M/D/1 queue, whose poles have no end, comes from the series alone" {
  // The exact values are from mpmath, working to 60 digits.
  answers = laplace.invert(usual_longer_wait, [0.5, 2.5, 20.5], [:row(rightmost: 0.0, gap: 8.0)])
  for i, exact in [0.5742797354220228, 0.14770393318277636, 7.740975037280536e-07] {
    expect_within_error(answers[i], exact, :unconfirmed)
  }
}

test "the wait in an M/D/1 queue has an answer both before and after its row has died away" {
  row: Singularity = :row(rightmost: -2.0, gap: 8.0)
  answers = laplace.invert(usual_longer_wait, [2.5, 10.5, 300.5], [row])

  for i, exact in [0.14770393, 0.00066425, 0.0] { expect_about(answers[i], exact, :unconfirmed) }
}

fn longer_wait(s: Complex, load: F64) -> Complex {
  h = (s / 2).tanh()
  1 / s - (1.0 - load) / (s - 2.0 * load * h / (1 + h))
}

test "the M/D/1 queue's formula with tanh keeps its digits, long after the usual one" {
  answers = laplace.invert(s => longer_wait(s, 0.7), [5.5, 300.0, 3e4, 3e7], [:row(-2.0, 8.0)])
  expect_about(answers[0], 0.01945804, :unconfirmed)
  for answer in answers[1..] {
    expect answer.verdict is :unconfirmed and answer.value.abs() < 1e-12
  }
}
