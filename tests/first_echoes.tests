// Systems with a row, before their first echo.

import laplace { Answer, Complex, Corner, Drive, Options, Singularity }
import ./helpers/cable { Cable }
import ./helpers/checks { expect_about, expect_honest, expect_within_error }
import ./helpers/drives { square_of }

test "a row is within its error of 0 before its first echo" {
  (delay, gap, low, period, time) =
    each((150.0, 0.042, 0.0, 1.0, 22.125), (590.0, 6.3 / 590.0, -1.0, 1.59, 284.178))
  (cable, input) = (Cable { delay, gain: 1.0 }, square_of(period, low))
  answers = laplace.invert_driven(s => cable.far_end(s), input, [time], [:row(0.0, gap)])
  expect_within_error(answers[0], 0.0, :unconfirmed)
}

test "a fast input costs a row nothing before its first echo" {
  cable = Cable { gain: -1.0 }
  answer = laplace.invert_driven(
    s => cable.transfer(s) / s,
    square_of(1e-6),
    [0.20000025],
    [cable.row()],
  )[0]
  expect_about(answer, 2.5e-7, :unconfirmed)
}

// Generated systems, whose first echo is at time 1.

type Octave = Int where 0 <= it <= 9
type Level = Int where -2 <= it <= 2
type Levels = List<Level> where 1 <= it.size <= 4
type Limit = Int where 400 <= it <= 2_000

// What each echo goes through. The rates are from 1 to 300.
type Filter = plain | smoothing(Octave) | sharpening(Octave) | ringing(Octave)

fn rate(octave: Octave) -> F64 { 1.9.powi(octave) }

fn pole(octave: Octave) -> Complex { Complex(-0.05, 1.0) * rate(octave) }

fn Filter.transfer(self, s: Complex) -> Complex {
  match self {
    :plain => Complex(1.0)
    :smoothing(octave) => rate(octave) / (s + rate(octave))
    :sharpening(octave) => (s / (s + rate(octave))).pow(3.0)
    :ringing(octave) => s * rate(octave) / ((s - pole(octave)) * (s - pole(octave).conj()))
  }
}

// The far end of a cable, through a filter.
data Setup { filter: Filter, is_inverting: Bool, limit: Limit }

fn Setup.transfer(self, s: Complex) -> Complex {
  @filter.transfer(s) * Cable { gain: if @is_inverting { -0.9 } else { 1.0 } }.far_end(s)
}

fn Setup.singularities(self) -> List<Singularity> {
  if @filter is :ringing(octave) {
    [:row(0.0, 6.3), :point(pole(octave))]
  } else {
    [:row(0.0, 6.3)]
  }
}

// It holds each level for a step, and the steps are from 1 down to 1/300 long.
fn staircase(levels: Levels, brevity: Octave, repeats: Bool) -> Drive {
  step = 1.0 / rate(brevity)
  corners = List.filled_by(2 * levels.size, k => Corner {
    time: step * F64((k + 1) / 2),
    level: F64(levels[k / 2]),
  })

  Drive { corners, period: if repeats { step * F64(levels.size) } else { none } }
}

// These go back to where the first echo is beyond the series' next period.
const times = List.filled_by(24, i => 0.97 * 0.9.powi(i))

fn Setup.expect_zero(self, answers: [Answer]) {
  for answer in answers {
    expect_honest(answer, 0.0)

    // Long before the echo, an error that's honest needn't be large. A ringing may be out of reach.
    if answer.time < 0.125 and @filter is not :ringing(_) { expect answer.error < 1e-12 }
  }
}

test "a row is within its error of 0 before its first echo, under any drive" (
  setup: Setup,
  levels: Levels,
  brevity: Octave,
  repeats: Bool,
) {
  input = staircase(levels, brevity, repeats)
  options = Options { max_evaluations: setup.limit }
  setup.expect_zero(
    laplace.invert_driven(
      s => setup.transfer(s),
      input,
      times,
      setup.singularities(),
      options: options,
    )
  )
}

test "a row is within its error of 0 before its first echo, without a drive" (setup: Setup) {
  options = Options { max_evaluations: setup.limit }
  setup.expect_zero(
    laplace.invert(s => setup.transfer(s) / s, times, setup.singularities(), options: options)
  )
}
