// Functions whose transforms have an endless row of poles, from their first cycle to long after the
// series can follow them.

import laplace { Answer, Complex, Options, Singularity }
import math { pi }

fn is_unknown_or_near(answer: Answer, exact: F64) -> Bool {
  answer.value.is_nan() or answer.value.is_near(exact, answer.error)
}

fn is_unconfirmed_near(answer: Answer, exact: F64) -> Bool {
  answer.verdict is :unconfirmed and answer.value.is_near(exact, 1e-8)
}

// This holds sin(k pi / 16) from time k / 32. Its poles are at 2 pi, 62 pi, 66 pi, 126 pi and so
// on.
fn stepped_sine(s: Complex) -> Complex {
  z = (-s / 32).exp()
  (1 - z) * z * (pi / 16.0).sin() / (s * (1 - 2 * z * (pi / 16.0).cos() + z * z))
}

test "a stepped sine isn't taken for a smooth one, once its steps are out of reach" {
  row: Singularity = :row(Complex(0.0, 2.0 * pi))
  [early, late] = laplace.invert(stepped_sine, [0.3, 130.03], [row]) else panic("two times")
  expect is_unconfirmed_near(early, 0.98078528)
  expect late.verdict is :doubtful and is_unknown_or_near(late, 0.0)
}

test "a square wave isn't taken for 0, once all of its poles are out of reach" {
  row: Singularity = :row(Complex(0.0))
  [early, late] =
    laplace.invert(s => (s / 2).tanh() / s, [10.5, 10_000.5], [row]) else panic("two times")
  expect is_unconfirmed_near(early, 1.0)
  expect late.verdict is :doubtful and is_unknown_or_near(late, 1.0)
}

test "the wait in an M/D/1 queue has an answer both before and after its row has died away" {
  row: Singularity = :row(Complex(-2.45, 7.45))
  answers =
    laplace.invert(s => (1 - 0.3 * s / (s - 0.7 + 0.7 * (-s).exp())) / s, [2.5, 10.5, 300.5], [row])

  for i, exact in [0.14770393, 0.00066425, 0.0] { expect is_unconfirmed_near(answers[i], exact) }
}

// Generated functions that hold a level for each unit of time, so that their values are exact.

type Steps = Int where 3 <= it <= 40
type Level = Int where -3 <= it <= 3
type Levels = List<Level> where 1 <= it.size <= 6
type Order = Int where 1 <= it <= 400

type Staircase =
  | sine(Steps)
  | repeating(Levels)
  // A pulse that goes through this many echo chambers, so that each pole is repeated as often.
  | echoes(Order)

type Octave = Int where 0 <= it <= 6
type Limit = Int where 256 <= it <= 3_000

data Wave { staircase: Staircase, damping: Octave?, limit: Limit }

// The rate at which the levels fade from one step to the next.
fn Wave.decay(self) -> F64 { @damping.map(octave => 0.5.powi(octave)) else 0.0 }

// Echoes that fade are scaled so that their sizes add up to 1. Those that don't grow as a power of
// time, which soon overflows unless there are only a few.
fn Wave.echo_count(self, order: Order) -> Int {
  if @damping is none { (order - 1) % 8 + 1 } else { order }
}

fn Wave.echo_gain(self) -> F64 {
  if @damping is none { 1.0 } else { 1.0 - (-@decay()).exp() }
}

// Returns 1 - exp(-x), in a form that keeps its digits when x is small.
fn rise(x: Complex) -> Complex { 2 * (-x / 2).exp() * (x / 2).sinh() }

fn Wave.transform(self, s: Complex) -> Complex {
  x = s + @decay()
  z = (-x).exp()
  rise(s) / s * match @staircase {
    :sine(steps) => {
      turn = Complex(0.0, 2.0 * pi / F64(steps))
      z * turn.im.sin() / (rise(x - turn) * rise(x + turn))
    }
    :repeating(levels) => {
      var cycle = Complex(0.0)
      for level in reverse levels { cycle = cycle * z + F64(level) }
      cycle / rise(x * F64(levels.size))
    }
    :echoes(order) => (@echo_gain() / (1 + z)).pow(F64(@echo_count(order)))
  }
}

fn Wave.level(self, step: Int) -> F64 {
  fading = -@decay() * F64(step)
  match @staircase {
    :sine(steps) => fading.exp() * (2.0 * pi * F64(step % steps) / F64(steps)).sin()
    :repeating(levels) => fading.exp() * F64(levels[step % levels.size])
    :echoes(order) => {
      count = @echo_count(order)
      log_ways = List.filled_by(count - 1, k => (1.0 + F64(step) / F64(k + 1)).ln()).sum()
      size = (fading + log_ways + F64(count) * @echo_gain().ln()).exp()
      if step % 2 == 0 { size } else { -size }
    }
  }
}

fn Wave.row(self) -> Singularity { :row(Complex(-@decay())) }

type Sixteenths = Int where 1 <= it <= 15

test "a staircase is within its error estimate, however late the time" (
  wave: Wave,
  offset: Sixteenths,
) {
  steps = List.filled_by(50, i => 1.4.powi(i).to_int() else panic("it's under 2e7"))
  times = steps.map(step => F64(step) + F64(offset) / 16.0)
  options = Options { max_evaluations: wave.limit }
  for i, answer in laplace.invert(s => wave.transform(s), times, [wave.row()], options: options) {
    // Once a wave has faded, all that's left is the formula's own rounding, as its levels cancel.
    rounding = if wave.decay() * answer.time > 100.0 { 1e-14 } else { 0.0 }
    exact = wave.level(steps[i])
    expect answer.value.is_nan() or answer.value.is_near(exact, answer.error + rounding)
  }
}
