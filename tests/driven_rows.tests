// Driven systems that have a row, and inputs that are too fast for the series to follow its echoes.

import laplace { Delay, Options }
import ./helpers/cable { Cable }
import ./helpers/checks { expect_within_error }
import ./helpers/drives { drive_of, square, square_of }
import ./helpers/evaluations { driven_evaluations_for }

test "a system with a row is unconfirmed between its echoes" {
  cable = Cable { gain: -1.0 }
  answers = laplace.invert_driven(s => cable.transfer(s), square, [0.5, 6.5, 21.5], [cable.row()])
  for answer in answers {
    expect_within_error(answer, cable.square_response(answer.time, 2.0), :unconfirmed)
  }
}

test "a row that dies away isn't doubtful after many cycles" {
  (cable, period) = (Cable { gain: each(0.5, -0.3, 0.1) }, each(2.0, 20.0))
  times = [100.5, 1_003.5, 1e9 + 7.5]
  delays = [Delay { time: 0.0, weight: 5.0 }]
  for answer in laplace.invert_driven(
    s => cable.transfer(s),
    square_of(period),
    times,
    [cable.row()],
    delays,
  ) {
    expect_within_error(answer, 5.0 * cable.square_response(answer.time, period), :unconfirmed)
  }
}

test "a row that rings with an input too fast for the series has that in its error" {
  // Every echo of this wave arrives in step, so they add up.
  cable = Cable { gain: -1.0 }
  period = 2.0 / each(101.0, 1_001.0, 100_001.0)
  times = [1.3, 4.6, 17.2].map(time => time + period / 7.0)
  options = Options { max_evaluations: 2_000 }
  for answer in laplace.invert_driven(
    s => cable.transfer(s),
    square_of(period),
    times,
    [cable.row()],
    options: options,
  ) {
    expect answer.verdict is :doubtful

    // Where the series begins to see the wave, it's like a narrow pulse, and has no value.
    exact = cable.square_response(answer.time, period)
    expect answer.error == F64.infinity() or answer.value.is_near(exact, answer.error)
  }
}

test "allowing for a fast input takes no evaluations beyond the limit" {
  cable = Cable { gain: 0.5 }
  burst = drive_of(List.filled_by(65, k => (F64(k) / 1_000.0, F64(k % 2))))
  times = [each(5.5, 100.5)]
  expect driven_evaluations_for(s => cable.transfer(s), burst, times, [cable.row()]) <= 20_000
}
