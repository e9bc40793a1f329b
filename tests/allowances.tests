// Error estimates that depend on a number that was set by trial.
//
// Those numbers leave a margin, so one can be weakened a long way before a test of accuracy happens
// to fail. Each figure here is just what the package gave when it was recorded, for a problem in
// which that number matters. If you mean to change one, run the generated tests for a long time
// with `stet test --for`, and then record the new figure.

import laplace { Complex, Options, Singularity }
import ./helpers/cable { Cable }
import ./helpers/drives { square_of }

fn expect_recorded(error: F64, recorded: F64) { expect error.is_near(recorded, 0.01 * recorded) }

// A step goes through a cable whose delay is 1, and then through another.
fn two_rows_error(gain: F64, second: Cable, max_evaluations: Int, time: F64) -> F64 {
  first = Cable { gain }
  laplace.invert(
    s => first.transfer(s) * second.transfer(s) / s,
    [time],
    [first.row(), second.row()],
    options: Options { max_evaluations },
  )[0].error
}

test "the allowance for unresolved jumps is as recorded" {
  // How far to each side it looks.
  expect_recorded(two_rows_error(0.99, Cable { delay: 1.9743, gain: -1.0 }, 700, 2.49735), 3.04e-7)

  // The factor for several rows.
  expect_recorded(two_rows_error(0.5, Cable { delay: 2.089, gain: 0.99 }, 2_700, 13.17865), 0.0224)
}

test "the allowance for bursts is as recorded" {
  // The spare jumps, and a burst's frequency with a trace in the change.
  fitting = Cable { delay: 1.5, gain: -1.0 }
  expect_recorded(two_rows_error(-1.0, fitting, 2_900, 17.03415), 9.68)

  // Its frequency with no trace, and the clearance of its other edge.
  expect_recorded(two_rows_error(-1.0, fitting, 2_900, 28.85485), 11.36)

  // The grid that jumps are found on, and a burst's height.
  expect_recorded(two_rows_error(1.0, Cable { delay: 1.0359, gain: 1.0 }, 2_400, 14.17865), 5.23)

  // The faintest jump that counts.
  expect_recorded(two_rows_error(-0.2, Cable { delay: 0.9983, gain: -0.2 }, 2_300, 13.66775), 2e-8)

  // The strength of the other edge.
  expect_recorded(two_rows_error(0.99, Cable { delay: 1.0077, gain: -0.9 }, 2_900, 15.49735), 1.38)
}

// A chain of echo chambers, and then a band-pass filter if there's a pole.
data System { chamber: Cable, order: F64 = 1.0, pole: Complex? = none }

fn System.transfer(self, s: Complex) -> Complex {
  filter = @pole.map(pole => s / ((s - pole) * (s - pole.conj()))) else Complex(1.0)
  (@chamber.transfer(s) / 2).pow(@order) * filter
}

fn System.singularities(self) -> List<Singularity> {
  if @pole is some(pole) { [@chamber.row(), :point(pole)] } else { [@chamber.row()] }
}

fn System.error_under_wave(self, period: F64, max_evaluations: Int, time: F64) -> F64 {
  options = Options { max_evaluations }
  wave = square_of(period)
  laplace.invert_driven(
    s => @transfer(s),
    wave,
    [time],
    @singularities(),
    options: options,
  )[0].error
}

test "the allowance for a faded row is as recorded" {
  // How near the row it's measured, and how many of its poles a point strengthens.
  system = System { chamber: Cable { gain: -0.5 }, order: 120.0, pole: Complex(-30.0, 1_000.0) }
  options = Options { max_evaluations: 600 }
  answers =
    laplace.invert(s => system.transfer(s) / s, [256.3], system.singularities(), options: options)
  expect_recorded(answers[0].error, 83.1)
}

test "the allowance for a row's leak is as recorded" {
  // The terms that are clear of the origin.
  system = System { chamber: Cable { gain: -1.0 }, pole: Complex(-5.0, 100.0) }
  expect_recorded(system.error_under_wave(0.004, 600, 0.06), 6.72e-14)
}

test "the allowance for a fast input is as recorded" {
  // How many harmonics have to be in reach.
  expect_recorded(System { chamber: Cable { gain: -1.0 } }.error_under_wave(0.02, 1_000, 1.3), 4.66)

  // How few jumps the series is sure to show.
  ringing = System { chamber: Cable { gain: -0.5 }, pole: Complex(-5.0, 30.0) }
  expect_recorded(ringing.error_under_wave(0.02, 1_000, 1.3), 0.00209)
}
