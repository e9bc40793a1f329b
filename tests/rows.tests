// Functions whose transforms have an endless row of poles, from their first cycle to long after the
// series can follow them.

import laplace { Complex, Options, Singularity }
import math { pi }
import /src/pairs { square_wave, square_wave_poles }
import ./helpers/cable { Cable }
import ./helpers/checks { expect_about, expect_honest, expect_unknown }
import ./helpers/drives { unit_step }

test "the contour is skipped for an endless row, and the series alone is unconfirmed" {
  [middle, jump] =
    laplace.invert(square_wave, [1.5, 3.0], square_wave_poles) else panic("two times")
  expect middle.method is :series and middle.verdict is :unconfirmed
  expect middle.value.is_near(-1.0, middle.error) and middle.trusted_value() is none
  expect jump.method is :series and jump.verdict is :doubtful
}

test "a square wave isn't doubtful late in a band, where rounding is magnified most" {
  for answer in laplace.invert(square_wave, [0.24, 1.9, 15.5], square_wave_poles) {
    expect answer.verdict is :unconfirmed
    expect answer.value.is_near(if answer.time < 1.0 { 1.0 } else { -1.0 }, answer.error)
  }
}

test "a square wave isn't taken for a sine, late on when its poles are many terms apart" {
  times = [100.5, 200.5, 400.25, 1_000.5]
  options = Options { max_evaluations: 40_000 }
  by_default = laplace.invert(square_wave, times, square_wave_poles)
  for answer in by_default[..2].list()
      + laplace.invert(square_wave, times, square_wave_poles, options: options) {
    expect answer.value.is_near(1.0, answer.error) and answer.error < 1.0
  }

  expect by_default[2].value.is_near(1.0, by_default[2].error) and by_default[2].error < 2.0
  expect by_default[3].value.is_nan()
}

// This holds sin(k pi / 16) from time k / 32. Its poles are at 2 pi, 62 pi, 66 pi, 126 pi and so
// on.
fn stepped_sine(s: Complex) -> Complex {
  z = (-s / 32).exp()
  (1 - z) * z * (pi / 16.0).sin() / (s * (1 - 2 * z * (pi / 16.0).cos() + z * z))
}

test "a stepped sine isn't taken for a smooth one, once its steps are out of reach" {
  row: Singularity = :row(rightmost: 0.0, gap: 60.0 * pi)
  [early, late] = laplace.invert(stepped_sine, [0.3, 130.03], [row]) else panic("two times")
  expect_about(early, 0.98078528, :unconfirmed)
  expect late.verdict is :doubtful
  expect_honest(late, 0.0)
}

test "a square wave isn't taken for 0, once all of its poles are out of reach" {
  row: Singularity = :row(rightmost: 0.0, gap: 2.0 * pi)
  [early, late] = laplace.invert(square_wave, [10.5, 10_000.5], [row]) else panic("two times")
  expect_about(early, 1.0, :unconfirmed)
  expect late.verdict is :doubtful
  expect_honest(late, 1.0)
}

test "a train of pulses or spikes isn't taken to be low, once they're too narrow to resolve" {
  // The first is on for 1% of each period. The second is a square wave through a capacitor.
  pulse = laplace.invert(s => rise(0.01 * s) / (s * rise(s)), [200.005], [:row(0.0, 4.0 * pi)])[0]
  spike = laplace.invert(s => (s / 2).tanh() / (s + 100), [300.001], [:row(0.0, 2.0 * pi)])[0]
  expect_honest(pulse, 1.0)
  expect_honest(spike, 2.0 * (-0.1).exp())
}

test "a row's error isn't lost at a time when the nearest jumps cancel in its estimate" {
  (staircase, damping, limit, step, offset): (Staircase, Octave?, Limit, Int, F64) = each(
    (:sine(19), none, 760, 13, 161.0),
    (:sine(7), none, 1_360, 16, 105.0),
    (:repeating([1, 2, -3, 2, -1]), none, 1_360, 23, 151.0),
    (:repeating([-3, 1, 3, -2]), 0, 360, 6, 1.0),
    (:repeating([3, -1, -2]), 1, 1_360, 30, 153.0),
  )

  wave = Wave { staircase, damping, slack: 0, limit }
  options = Options { max_evaluations: limit }
  times = [F64(step) + offset / 256.0]
  answer = laplace.invert(s => wave.transform(s), times, [wave.row()], options: options)[0]
  expect answer.value.is_near(wave.level(step), answer.error)
}

test "samples that have all but underflowed aren't taken for a narrow pulse" {
  wave = Wave { staircase: :echoes(359), damping: 3, slack: 1, limit: 1_746 }
  options = Options { max_evaluations: wave.limit }
  answer = laplace.invert(s => wave.transform(s), [2.25], [wave.row()], options: options)[0]
  expect_about(answer, 0.0, :unconfirmed)
}

test "of several rows, the widest gap decides how late an answer can be, while any of them lasts" {
  rows: List<Singularity> = [:row(0.0, 2.0 * pi), :row(-1.0, 1e3)]
  answers = laplace.invert(square_wave, [0.5, 10.5, 140.5], each(rows, rows.reversed()))
  expect_about(answers[0], 1.0, :unconfirmed)
  for answer in answers[1..] { expect_unknown(answer) }
}

test "a row can grow, with a drive or without" {
  (cable, row) = (Cable { gain: 2.0 }, Singularity.row(rightmost: 0.7, gap: 6.3))
  times = [0.0, 0.5, 10.5]
  answers = each(
    laplace.invert(s => cable.transfer(s) / s, times, [row]),
    laplace.invert_driven(s => cable.transfer(s), unit_step, times, [row]),
  )

  for i, exact in [1.0, 1.0, 2_047.0] { expect_about(answers[i], exact, :unconfirmed) }
}

test "a gap or a time at the end of the floats' range gives a doubtful answer" {
  (row, time): (Singularity, F64) = each(
    (:row(0.0, F64.max_value()), 1.5),
    (:row(-1.0, F64.max_value()), 1e3),
    (:row(0.0, 7.0), F64.max_value()),
  )
  expect laplace.invert(square_wave, [time], [row])[0].verdict is :doubtful
}

test "a row that has died away has no answer unless the limit lets its gap be searched" {
  cable = Cable { gain: 0.5 }
  (gap, max_evaluations, is_searched) =
    each((13_000.0, 20_000, true), (14_000.0, 20_000, false), (14_000.0, 21_000, true))
  options = Options { max_evaluations }
  answers =
    laplace.invert(s => cable.transfer(s) / s, [1_000.5], [:row(-0.69, gap)], options: options)
  if is_searched { expect_about(answers[0], 2.0, :unconfirmed) } else { expect_unknown(answers[0]) }
}

test "a long-faded row does no harm, though the formula overflows at its frequency" {
  // A slab is heated through a cable whose echoes last for a microsecond.
  slab = laplace.invert(s => 1 / (s * s.sqrt().cosh()), [1.0])[0]
  driven = laplace.invert(
    s => 1.5 / ((1 + 0.5 * (-1e-8 * s).exp()) * s * s.sqrt().cosh()),
    [1.0],
    [:row(rightmost: 1e8 * 0.5.ln(), gap: 2e8 * pi)],
  )[0]

  expect_about(driven, slab.value, :unconfirmed)
}

// Generated functions that hold a level for each unit of time, so that their values are exact.

type Steps = Int where 3 <= it <= 40
type Level = Int where -3 <= it <= 3
type Levels = List<Level> where 1 <= it.size <= 6
type Order = Int where 1 <= it <= 400

type Staircase =
  | sine(Steps)
  | repeating(Levels)
  // A pulse that goes through this many echo chambers, so that each pole is repeated as often.
  | echoes(Order)

type Octave = Int where 0 <= it <= 6
type Limit = Int where 256 <= it <= 3_000

// The declared gap is 1.7 times wider than it has to be for each step of slack.
data Wave { staircase: Staircase, damping: Octave?, slack: Octave, limit: Limit }

// The rate at which the levels fade from one step to the next.
fn Wave.decay(self) -> F64 { @damping.map(octave => 0.5.powi(octave)) else 0.0 }

// Echoes that fade are scaled so that their sizes add up to 1. Those that don't grow as a power of
// time, which soon overflows unless there are only a few.
fn Wave.echo_count(self, order: Order) -> Int {
  if @damping is none { (order - 1) % 8 + 1 } else { order }
}

fn Wave.echo_gain(self) -> F64 {
  if @damping is none { 1.0 } else { 1.0 - (-@decay()).exp() }
}

// Returns 1 - exp(-x), in a form that keeps its digits when x is small.
fn rise(x: Complex) -> Complex { 2 * (-x / 2).exp() * (x / 2).sinh() }

fn Wave.transform(self, s: Complex) -> Complex {
  x = s + @decay()
  z = (-x).exp()
  rise(s) / s * match @staircase {
    :sine(steps) => {
      turn = Complex(0.0, 2.0 * pi / F64(steps))
      z * turn.im.sin() / (rise(x - turn) * rise(x + turn))
    }
    :repeating(levels) => {
      var cycle = Complex(0.0)
      for level in reverse levels { cycle = cycle * z + F64(level) }
      cycle / rise(x * F64(levels.size))
    }
    :echoes(order) => (@echo_gain() / (1 + z)).pow(F64(@echo_count(order)))
  }
}

fn Wave.level(self, step: Int) -> F64 {
  fading = -@decay() * F64(step)
  match @staircase {
    :sine(steps) => fading.exp() * (2.0 * pi * F64(step % steps) / F64(steps)).sin()
    :repeating(levels) => fading.exp() * F64(levels[step % levels.size])
    :echoes(order) => {
      count = @echo_count(order)
      log_ways = List.filled_by(count - 1, k => (1.0 + F64(step) / F64(k + 1)).ln()).sum()
      size = (fading + log_ways + F64(count) * @echo_gain().ln()).exp()
      if step % 2 == 0 { size } else { -size }
    }
  }
}

fn Wave.gap(self) -> F64 { 2.0 * pi * 1.7.powi(@slack) }
fn Wave.row(self) -> Singularity { :row(-@decay(), @gap()) }

// Whether README.md says that there's an answer: early on, or once the row has died away.
fn Wave.is_in_reach(self, time: F64) -> Bool {
  has_died_away = @decay() * time > 200.0 and @gap() / @decay() < F64(@limit - 230)
  has_died_away or @gap() * time < 0.08 * F64(@limit - 300)
}

// Whether the limit is too low for the gap, with the row still there.
fn Wave.is_out_of_reach(self, time: F64) -> Bool {
  @decay() * time < 100.0 and @gap() * time > 0.18 * F64(@limit)
}

type Sixteenths = Int where 1 <= it <= 15

test "a staircase is within its error estimate, however late the time" (
  wave: Wave,
  offset: Sixteenths,
) {
  steps = List.filled_by(50, i => 1.4.powi(i).to_int() else panic("it's under 2e7"))
  times = steps.map(step => F64(step) + F64(offset) / 16.0)
  options = Options { max_evaluations: wave.limit }
  for i, answer in laplace.invert(s => wave.transform(s), times, [wave.row()], options: options) {
    // Once a wave has faded, all that's left is the formula's own rounding, as its levels cancel.
    rounding = if wave.decay() * answer.time > 100.0 { 1e-14 } else { 0.0 }
    expect_honest(answer, wave.level(steps[i]), rounding)
    if wave.is_in_reach(answer.time) { expect not answer.value.is_nan() }
    if wave.is_out_of_reach(answer.time) { expect answer.verdict is :doubtful }
  }
}

// Something brief happens once in each unit of time, and lasts for 1/2 to 1/20,000 of it.
type Brevity = Int where 1 <= it <= 16
type Event = pulse | spike | filtered_pulse
data Train { event: Event, brevity: Brevity, limit: Limit } where limit >= 400

fn Train.width(self) -> F64 { 0.5 / 1.85.powi(@brevity - 1) }

fn Train.transform(self, s: Complex) -> Complex {
  x = s * @width()
  match @event {
    :pulse => rise(x) / (s * rise(s))
    :spike => @width() / ((1 + x) * rise(s))
    :filtered_pulse => rise(x) / (s * (1 + x) * rise(s))
  }
}

// Returns the response to one event, at an age that's measured in its widths.
fn Event.value_at(self, age: F64) -> F64 {
  match self {
    :pulse => if age < 1.0 { 1.0 } else { 0.0 }
    :spike => (-age).exp()
    :filtered_pulse => (-max(age - 1.0, 0.0)).exp() - (-age).exp()
  }
}

fn Train.value_at(self, time: F64) -> F64 {
  count = time.ceil().to_int() else panic("the time is finite")
  List.filled_by(count, k => @event.value_at((time - F64(k)) / @width())).sum()
}

test "a train is within its error estimate, during and around each event, however brief" (
  train: Train,
) {
  // These cycles are in the last bands that have answers, and the times cross a whole cycle.
  last = (F64(train.limit) / 150.0).ceil()
  offsets = List.filled_by(30, i => train.width() * F64(2 * i - 19) / 16.0)
    + List.filled_by(40, i => (F64(i) + 0.3) / 40.0)
  times = [last, (last / 2.0).ceil()].flat_map(cycle => offsets.map(offset => cycle + offset))
  options = Options { max_evaluations: train.limit }
  for answer in laplace.invert(
    s => train.transform(s),
    times,
    [:row(0.0, 4.0 * pi)],
    options: options,
  ) {
    expect_honest(answer, train.value_at(answer.time))
    if train.brevity == 1 and 4.0 * pi * answer.time < 0.08 * F64(train.limit - 300) {
      expect not answer.value.is_nan()
    }
  }
}
