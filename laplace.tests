// Each time gets its own answer, and the standard transforms get the right ones.
//
// The other tests are filed by subject. Those in tests/ use the package as a caller would:
// - Any call: verdicts, evaluations, delays, starts, sums, ranges and refusals.
// - Declared singularities: points, rows, ringing_rows and first_echoes.
// - Drives: drives, periodic_drives, logs and driven_rows.
// - Known answers: queues and references, and the models in generated and generated_drives.
// - Numbers that were set by trial: allowances.
//
// What they share is in tests/helpers/. A module in src/ has its own tests beside it, and the
// scripts in test/ run the largest inputs.

import ./src/pairs { Pair }
import ./tests/helpers/checks { expect_within_error }
import ./tests/helpers/transforms { sine }

test "each known pair is trusted, and is within its error estimate" {
  pair = each(Pair.all)
  times = List.filled_by(60, i => 0.001 * 1.2.powi(i))
  for answer in invert(s => pair.transform(s), times, pair.singularities()) {
    expect_within_error(answer, pair.inverse(answer.time))
  }
}

test "unsorted, repeated and negative times each get their own answer" {
  times = [3.0, -1.0, 0.01, 3.0, 700.0, 0.5]
  answers = invert(s => 1 / (s * s), times)
  expect answers.map(answer => answer.time) == times.list()
  for answer in answers { expect_within_error(answer, max(answer.time, 0.0)) }
  expect invert(sine, []).is_empty()
}

type Tick = Int where -20 <= it <= 400
type Ticks = List<Tick> where it.size <= 8

test "a time's answer doesn't depend on the other times" (ticks: Ticks) {
  // Its high-order pole makes some times in a band need more nodes than others.
  times = ticks.map(tick => F64(tick) / 7.0)
  for i, answer in invert(s => (s + 1).pow(-40.0), times) {
    expect "{answer}" == "{invert(s => (s + 1).pow(-40.0), [times[i]])[0]}"
  }
}

test "times at the ends of the floats' range are right or doubtful" {
  for answer in invert(s => 1 / s, [1e-300, 1e300]) { expect_within_error(answer, 1.0) }
  for answer in invert(s => 1 / s, [5e-324, 1e-308, F64.max_value()]) {
    if answer.verdict is not :doubtful { expect_within_error(answer, 1.0) }
  }

  expect invert(s => 1 / (s - 1), [710.0], [:point(Complex(1.0))])[0].verdict is :doubtful
}
