// Driven systems, as a user would write them.

import laplace { Answer, Complex, Delay, Drive, Options }
import ./helpers/cable { Cable }
import ./helpers/checks { expect_about, expect_nothing, expect_unknown, expect_within_error }
import ./helpers/drives { drive_of, log_of, square, square_of, triangle, unit_step }
import ./helpers/evaluations { driven_evaluations_for }
import ./helpers/transforms { rc, sine, unit_pole }

fn high_pass(s: Complex) -> Complex { s / (s + 1) }

test "a circuit follows a ramp, and is trusted at its corners" {
  answers = laplace.invert_driven(rc, drive_of([(1.0, 0.0), (3.0, 2.0)]), [0.5, 1.0, 2.0, 3.0, 5.0])
  for answer in answers[..2] { expect_nothing(answer) }
  for i, value in [0.36787944, 1.13533528, 1.88298036] { expect_about(answers[i + 2], value) }
}

test "until its input leaves 0, a system isn't evaluated" {
  // The jumps at time 2 cancel.
  input = drive_of(
    [(0.0, 0.0), (2.0, 0.0), (2.0, 5.0), (2.0, 0.0), (3.0, 0.0), (4.0, 1.0)],
    each(none, 9.0),
  )
  times = [-1.0, 0.0, 1.0, 2.0, 2.5, 3.0, 3.0.nextafter(4.0)]
  for answer in laplace.invert_driven(_ => panic("it's at rest"), input, times) {
    expect_nothing(answer)
  }
}

test "an input that's always 0 is exactly 0, however late" {
  input = drive_of(each([], [(0.5, 0.0)], [(1.0, 4.0)]), 1.0)
  for answer in laplace.invert_driven(rc, input, [1.0, 3e9]) { expect_nothing(answer) }
  expect_nothing(laplace.invert_driven(rc, drive_of([]), [1.0])[0])
}

test "a sawtooth jumps back at the end of each cycle, on whichever side a time has rounded" {
  sawtooth = drive_of([(0.0, 0.0), (0.1, 1.0)], 0.1)
  answers = laplace.invert_driven(high_pass, sawtooth, [0.25, 0.3, 0.1 * 3.0])
  expect_about(answers[0], 0.40005477)
  expect_about(answers[1], -0.13175038, :unconfirmed)
  expect answers[2] == Answer { ..answers[1], time: 0.1 * 3.0 }
}

test "there's no margin before a driven term's delay" {
  delays = [Delay { time: 0.9 }]
  answers = laplace.invert_driven(high_pass, unit_step, [0.3 * 3.0, 0.9], [], delays)
  expect_nothing(answers[0])
  expect_within_error(answers[1], 1.0, :unconfirmed)
}

test "at a corner with no net jump, the answer is the value just before it" {
  // This system's response is its input's slope.
  input = drive_of([(0.0, 0.0), (0.3, 0.6), (0.3, 7.0), (0.3, 0.6), (1.3, -2.4)])
  answers = laplace.invert_driven(s => s, input, [0.3, 0.1 * 3.0, 0.3 + 1e-12, 1.3, 2.0])
  for i, slope in [2.0, 2.0, -3.0, -3.0, 0.0] { expect_about(answers[i], slope) }
}

test "a response that's unbounded just after a jump has no value there" {
  [at, after] =
    laplace.invert_driven(s => s.sqrt(), drive_of([(1.0, 1.0)]), [1.0, 2.0]) else panic("two times")
  expect_unknown(at)
  expect_about(after, 0.56418958)
}

test "each delay shifts and weights the whole response, and one with no weight is left out" {
  delays = [
    Delay { time: 1.0, weight: 3.0 },
    Delay { time: 3.0, weight: -1.0 },
    Delay { time: 4.0, weight: 0.0 },
  ]
  answers = laplace.invert_driven(rc, unit_step, [0.5, 2.0, 4.0], delays: delays)
  expect_nothing(answers[0])
  expect_within_error(answers[1], -3.0 * (-1.0).expm1())
  expect_within_error(answers[2], (-1.0).expm1() - 3.0 * (-3.0).expm1())
}

test "an edge can be as sharp as a float allows" {
  expect_about(
    laplace.invert_driven(rc, drive_of([(0.0, 0.0), (1e-9, 1.0)]), [10.0])[0],
    0.99995460,
  )

  width = each(1e-9, 1e-20, 1e-200)
  edge = drive_of([(0.0, 0.0), (width, 1.0)])
  times = [0.5 * width, width, 3.0 * width, 7.0 * width, 1.0]
  for answer in laplace.invert_driven(high_pass, edge, times) {
    risen = min(answer.time, width)
    expect_within_error(answer, -(-risen).expm1() / width * (risen - answer.time).exp())
  }
}

test "a tall, narrow pulse acts as an impulse" {
  pulse = drive_of([(0.0, 0.0), (1e-15, 1e15), (2e-15, 0.0)])
  expect_about(laplace.invert_driven(rc, pulse, [1.0])[0], 0.36787944)
}

fn wall(s: Complex) -> Complex { (-s.sqrt()).exp() }

fn log_to(last: Int) -> Drive { log_of(last + 1, k => F64(k * k % 11) / 10.0) }

test "a wall is trusted at each time of its log, and a longer log changes no earlier answer" {
  times = List.filled_by(1_000, k => F64(k + 1))
  answers = laplace.invert_driven(wall, log_to(1_000), times)
  expect answers.all(answer => answer.verdict is :trusted)
  expect_about(answers[0], 0.02798589)
  expect_about(answers[499], 0.41812561)
  expect_about(answers[999], 0.35905628)
  expect laplace.invert_driven(wall, log_to(500), times[..499]) == answers[..499].list()
}

fn ringing_under(log: Drive, times: [F64]) -> List<Answer> {
  options = Options { max_evaluations: 5_000 }
  laplace.invert_driven(
    s => 1 / (s * s + 1.2 * s + 1),
    log,
    times,
    [:point(Complex(-0.6, 0.8))],
    options: options,
  )
}

test "a ringing under a log depends on no other time or later corner, with its contours or without" {
  // The trusted times and the others have stretches in common, at the same ages.
  times = [640.0, 512.0, 700.5, 448.0, 799.0]
  answers = ringing_under(log_to(800), times)
  expect answers.map(answer => answer.verdict)
    == [:unconfirmed, :trusted, :unconfirmed, :trusted, :unconfirmed]
  expect times.flat_map(time => ringing_under(log_to(800), [time])) == answers
  expect ringing_under(log_to(2_000), times.reversed()) == answers.reversed()
}

test "a long log takes no more evaluations than one part in each band" {
  expect driven_evaluations_for(wall, log_to(200), List.filled_by(200, k => F64(k + 1))) < 8 * 1_000
}

test "a stretch in which the input is 0 costs no contour" {
  // The point is too high for any age over 1,024.
  quiet =
    drive_of(List.filled_by(200, k => (10.0 * F64(k), 0.0)) + [(2_000.0, 0.0), (2_000.0, 1.0)])
  answers = laplace.invert_driven(sine, quiet, [2_003.0], unit_pole)
  expect_within_error(answers[0], 1.0 - 3.0.cos())
}

test "a circuit under a square wave is trusted between its jumps, for a billion cycles" {
  answers = laplace.invert_driven(rc, square, [0.5, 1.0, 2_000_000.5, 2e9 - 1.5, 2e9])
  expect_about(answers[0], 0.39346934)
  expect_about(answers[1], 0.63212056, :unconfirmed)
  expect_about(answers[2], 0.11318112)
  expect_about(answers[3], 0.11318112)
  expect_within_error(answers[4], -(0.5.tanh()), :unconfirmed)

  for answer in laplace.invert_driven(rc, square, [2e9 + 1e-5, 3e9, F64.max_value()]) {
    expect_unknown(answer)
  }
}

test "a thousand times after a million cycles are all trusted" {
  times = List.filled_by(1_000, i => 2_000_000.005 + 0.01 * F64(i))
  for answer in laplace.invert_driven(rc, square, times) {
    level = if answer.time.floor_mod(2.0) < 1.0 { 1.0 } else { -1.0 }
    expect_within_error(
      answer,
      level * (1.0 - (1.0 + 0.5.tanh()) * (-answer.time.floor_mod(1.0)).exp()),
    )
  }
}

test "a circuit under a triangle wave is trusted at its corners too" {
  answers = laplace.invert_driven(rc, triangle, [1_000.5, 2_000_000.5, 2_000_001.0])
  for i, value in [0.38681888, 0.38681888, 0.53788284] { expect_about(answers[i], value) }
}

test "a ringing circuit is unconfirmed once its point is too high for the oldest cycles" {
  pulses = drive_of([(0.0, 0.0), (1e-6, 1.0), (3.0, 1.0), (3.000001, 0.0)], 10.0)
  answers = laplace.invert_driven(
    s => 1 / (s * s + 1.2 * s + 1),
    pulses,
    [25.0, 1_000_005.0],
    [:point(Complex(-0.6, 0.8))],
  )

  expect_about(answers[0], 0.27691875)
  expect_about(answers[1], 0.27691875, :unconfirmed)
}

test "a deep solid remembers a million pulses of heat" {
  pulses = square_of(1.0, low: 0.0)
  answers = laplace.invert_driven(s => 1 / s.sqrt(), pulses, [0.25, 1.25, 1_000_000.25])
  expect_about(answers[0], 0.56418958)
  expect_about(answers[1], 0.84855082)
  expect answers[2].value.is_near(564.344978, 1e-5) and answers[2].verdict is :trusted
}

test "a system that integrates is trusted after many cycles, if their areas cancel" {
  time = 2.0 * each(0.0, 1e3, 999_999_999.0) + 0.25
  expect_within_error(laplace.invert_driven(s => 1 / s, square, [time])[0], 0.25)

  // A mass that's pushed like this doesn't drift.
  push = drive_of([(0.0, 1.0), (0.5, 1.0), (0.5, -1.0), (1.5, -1.0), (1.5, 1.0)], 2.0)
  expect_within_error(laplace.invert_driven(s => 1 / (s * s), push, [time])[0], 0.25 * 0.25 / 2.0)
}

test "an integrator keeps what rounding left in each cycle's area" {
  // The value is from Python's fractions.
  wave = drive_of([(0.0, 1.0), (0.1, 1.0), (0.1, -1.0), (0.3, -1.0), (0.3, 1.0)], 0.4)
  expect_within_error(laplace.invert_driven(s => 1 / s, wave, [2e8])[0], 2.7755575615628914e-8)
}

test "the work grows with the logarithm of the cycles" {
  expect driven_evaluations_for(rc, square, [2e9 - 0.5]) < 32 * 1_000
}

test "a lightly damped circuit isn't doubtful after many cycles" {
  (decay, half) = (each(0.1, 0.05, 0.02, 0.01), each(1.0, 5.0, 50.0))
  pole = Complex(-decay, 1.0)
  wave = square_of(2.0 * half)
  times = [1e5, 1e9].map(time => time + 0.25)
  for answer in laplace.invert_driven(s => 1 / ((s - pole) * (s - pole.conj())), wave, times, [
    :point(pole),
  ]) {
    // Each of the earlier jumps leaves a term of a geometric series.
    steady = (2 * (pole * 0.25).exp() / (1 + (pole * half).exp()) - 1) / pole
    expect_within_error(answer, steady.im, :unconfirmed)
  }
}

test "a system with a row is unconfirmed between its echoes" {
  cable = Cable { gain: -1.0 }
  answers = laplace.invert_driven(s => cable.transfer(s), square, [0.5, 6.5, 21.5], [cable.row()])
  for answer in answers {
    expect_within_error(answer, cable.square_response(answer.time, 2.0), :unconfirmed)
  }
}

test "a row that rings with an input too fast for the series has that in its error" {
  // Every echo of this wave arrives in step, so they add up.
  cable = Cable { gain: -1.0 }
  period = 2.0 / each(101.0, 1_001.0, 100_001.0)
  times = [1.3, 4.6, 17.2].map(time => time + period / 7.0)
  options = Options { max_evaluations: 2_000 }
  for answer in laplace.invert_driven(
    s => cable.transfer(s),
    square_of(period),
    times,
    [cable.row()],
    options: options,
  ) {
    expect answer.verdict is :doubtful

    // Where the series begins to see the wave, it's like a narrow pulse, and has no value.
    exact = cable.square_response(answer.time, period)
    expect answer.error == F64.infinity() or answer.value.is_near(exact, answer.error)
  }
}

test "a fast input costs a row nothing before its first echo" {
  cable = Cable { gain: -1.0 }
  answer = laplace.invert_driven(
    s => cable.transfer(s) / s,
    square_of(1e-6),
    [0.20000025],
    [cable.row()],
  )[0]
  expect_about(answer, 2.5e-7, :unconfirmed)
}

test "a row that dies away isn't doubtful after many cycles" {
  (cable, period) = (Cable { gain: each(0.5, -0.3, 0.1) }, each(2.0, 20.0))
  times = [100.5, 1_003.5, 1e9 + 7.5]
  delays = [Delay { time: 0.0, weight: 5.0 }]
  for answer in laplace.invert_driven(
    s => cable.transfer(s),
    square_of(period),
    times,
    [cable.row()],
    delays,
  ) {
    expect_within_error(answer, 5.0 * cable.square_response(answer.time, period), :unconfirmed)
  }
}

test "a pole that wasn't declared makes the oldest cycles disagree, and the answer doubtful" {
  answers = laplace.invert_driven(sine, triangle, [1.5, 60.5])
  expect answers[0].verdict is :trusted
  expect answers[1].verdict is :doubtful and answers[1].disagreement > 0.01
}

test "an oscillation that neither method can reach at some age leaves a drive with no value" {
  pole = Complex(-0.001, 1.0)
  answer = laplace.invert_driven(
    s => 1 / ((s - pole) * (s - pole.conj())),
    square,
    [1e6 + 0.5],
    [:point(pole)],
  )[0]
  expect_unknown(answer)
}

test "a system that grows is followed through its cycles" {
  answer = laplace.invert_driven(s => 1 / (s - 1), square, [200.5], [:point(Complex(1.0))])[0]
  expect_within_error(answer, 0.5.tanh() * 200.5.exp())
}

test "a narrow pulse and its opposite keep the digits of what's left" {
  // The value is from mpmath.
  corners = [(1.0, 0.0), (2.0, 0.7), (3.0, -0.7), (4.0, 0.0), (5.0, 0.0)]
  doublet = drive_of(corners.map(((time, level)) => (time.ldexp(-30), level)))
  expect_within_error(laplace.invert_driven(rc, doublet, [0.125])[0], -5.358108342841421e-19)
}

test "allowing for a fast input takes no evaluations beyond the limit" {
  cable = Cable { gain: 0.5 }
  burst = drive_of(List.filled_by(65, k => (F64(k) / 1_000.0, F64(k % 2))))
  times = [each(5.5, 100.5)]
  expect driven_evaluations_for(s => cable.transfer(s), burst, times, [cable.row()]) <= 20_000
}

test "a row is within its error of 0 before its first echo" {
  (delay, gap, low, period, time) =
    each((150.0, 0.042, 0.0, 1.0, 22.125), (590.0, 6.3 / 590.0, -1.0, 1.59, 284.178))
  (cable, input) = (Cable { delay, gain: 1.0 }, square_of(period, low))
  answers = laplace.invert_driven(s => cable.far_end(s), input, [time], [:row(0.0, gap)])
  expect_within_error(answers[0], 0.0, :unconfirmed)
}
