// Generated drives, at any scale of time, against a model that steps a system's state through them.

import laplace { Answer, Complex, Corner, Delay, Drive, Options, Range, Tolerance }
import ./helpers/range_rules { expect_kept_in }

// Ticks are eighths of a unit, and units are powers of two, so the model's times are exact.
type Gap = Int where 0 <= it <= 9
type Level = Int where -2 <= it <= 3
type Octave = Int where -3 <= it <= 4
type Scale = Int where -40 <= it <= 40

// A corner is some ticks after the one before, or else makes a very sharp edge with it.
type Spacing = ticks(Gap) | sharp
data Move { spacing: Spacing, level: Level }
type Moves = List<Move> where it.size <= 12

// Its impulse response is the real part of exp(pole t), plus an impulse if it has a bypass.
data System { decay: Octave, frequency: Octave?, has_bypass: Bool }

// A time is this many ticks into a cycle, after 2 to the power of the doublings, less 1, cycles.
type Doublings = Int where 0 <= it <= 29
type Tick = Int where 0 <= it <= 120
data Ask { doublings: Doublings, tick: Tick }

// If it repeats, the period ends this many ticks after the tick of the last corner.
data Problem { system: System, moves: Moves, rest: Gap?, delay: Gap, asks: List<Ask>, scale: Scale }
  where asks.size <= 4

fn System.pole(self) -> Complex {
  Complex(-(1.9.powi(@decay)), @frequency.map(octave => 1.7.powi(octave)) else 0.0)
}

fn System.bypass(self) -> F64 {
  if @has_bypass { -1.0 } else { 0.0 }
}

fn System.transfer(self, s: Complex) -> Complex {
  (1 / (s - @pole()) + 1 / (s - @pole().conj())) / 2 + @bypass()
}

// Returns the state after the input has run straight from one corner to another.
fn System.advance(self, state: Complex, from: Corner, to: Corner) -> Complex {
  width = to.time - from.time
  z = @pole() * width

  // This is (exp(z) - 1 - z) / z^2.
  var ramp = Complex(0.0)
  if z.abs() > 1.0 {
    ramp = (z.exp() - 1 - z) / (z * z)
  } else {
    for k in reverse 2..22 { ramp = (ramp * z + 1) / F64(k) }
  }

  state * z.exp() + (from.level * (1 + z * ramp) + (to.level - from.level) * ramp) * width
}

fn Problem.corners(self) -> List<Corner> {
  var time = 0.0
  @moves.map(move => {
    time = match move.spacing {
      :ticks(0) => time
      :ticks(gap) => ((8.0 * time).floor() + F64(gap)) / 8.0
      :sharp => time + 1.0.ldexp(-30)
    }

    Corner { time, level: F64(move.level) * 0.7 }
  })
}

fn Problem.period(self) -> F64? {
  last = @corners().last()?.time else 0.0
  max((8.0 * last).ceil() + F64(try @rest), 1.0) / 8.0
}

// Returns the whole cycles before a time, and how far it is into the next.
fn Problem.split(self, ask: Ask) -> (F64, F64) {
  period = @period() else return (0.0, F64(ask.tick) / 8.0)
  (1.0.ldexp(ask.doublings) - 1.0, (F64(ask.tick) / 8.0).floor_mod(period))
}

fn Problem.time_of(self, ask: Ask) -> F64 {
  (cycles, phase) = @split(ask)
  F64(@delay) / 8.0 + cycles * (@period() else 0.0) + phase
}

// Returns the state and the level just before a time in the first cycle, which isn't 0.
fn Problem.just_before(self, time: F64) -> (Complex, F64) {
  var state = Complex(0.0), previous: Corner? = none
  for corner in @corners() {
    if corner.time >= time {
      from = previous else break
      share = (time - from.time) / (corner.time - from.time)
      level = if share == 1.0 {
        corner.level
      } else {
        from.level + (corner.level - from.level) * share
      }

      return (@system.advance(state, from, Corner { time, level }), level)
    }

    if previous is some(from) { state = @system.advance(state, from, corner) }
    previous = corner
  }

  last = previous else return (state, 0.0)
  (@system.advance(state, last, Corner { ..last, time }), last.level)
}

// Returns the response, and whether the input jumps there.
fn Problem.expected(self, ask: Ask) -> (F64, Bool) {
  var (cycles, phase) = @split(ask)
  margin = 1e-15 * @time_of(ask)
  is_at_cycle_end = cycles > 0.0 and phase == 0.0
  near = @corners().first_where(corner => (corner.time - phase).abs() <= margin)
  if near is some(corner) and not is_at_cycle_end { phase = corner.time }

  var (state, before) = @just_before(phase)
  after = @corners().last_where(corner => corner.time == phase)?.level else before
  if @period() is some(period) {
    (one_cycle, last_level) = @just_before(period)
    if is_at_cycle_end { before = last_level }
    z = @system.pole() * period
    state += one_cycle * (@system.pole() * phase).exp() * ((z * cycles).exp() - 1) / (z.exp() - 1)
  }

  (state.re + @system.bypass() * after, after != before)
}

// The model's own rounding, which goes by the size of the input's areas even where they cancel.
fn Problem.rounding(self, ask: Ask) -> F64 {
  system = System { ..@system, frequency: none, has_bypass: false }
  moves = @moves.map(move => Move { ..move, level: move.level.abs() })
  4.0 * F64.epsilon() * Problem { ..self, system, moves }.expected(ask).0
}

fn Problem.answers(
  self,
  asks: [Ask],
  tolerance: Tolerance = Tolerance {},
  range: Range = :any_value,
) -> List<Answer> {
  unit = 1.0.ldexp(@scale)
  laplace.invert_driven(
    s => @system.transfer(s * unit),
    Drive {
      corners: @corners().map(corner => Corner { ..corner, time: corner.time * unit }),
      period: @period().map(period => period * unit),
    },
    asks.map(ask => @time_of(ask) * unit),
    [:point(@system.pole() / unit)],
    [Delay { time: F64(@delay) / 8.0 * unit }],
    Options { tolerance, range },
  )
}

test "a driven answer is within its error estimate, and is never trusted at a jump" (
  problem: Problem,
) {
  for i, answer in problem.answers(problem.asks) {
    (exact, is_jump) = problem.expected(problem.asks[i])
    expect answer.value.is_near(exact, answer.error + problem.rounding(problem.asks[i]))
    if is_jump {
      expect answer.verdict is :unconfirmed
    } else if problem.system.pole().im * problem.time_of(problem.asks[i]) < 1_000.0 {
      expect answer.verdict is :trusted
    } else {
      expect answer.verdict is not :doubtful
    }
  }
}

test "adding corners to a log changes no answer before its old end" (
  problem: Problem,
  more: Moves,
) {
  short = Problem { ..problem, moves: problem.moves.first_items(8), rest: none }
  long = Problem { ..short, moves: (short.moves + more).first_items(12) }
  end = short.corners().last()?.time else 0.0
  ticks = List.filled_by(121, tick => Ask { doublings: 0, tick })
  asks = ticks.filter(ask => F64(ask.tick) / 8.0 < end)
  expect long.answers(asks) == short.answers(asks)
}

test "a driven time gets the same answer alone as among others, in either order" (
  problem: Problem,
) {
  alone = problem.asks.flat_map(ask => problem.answers([ask]))
  expect problem.answers(problem.asks) == alone
  expect problem.answers(problem.asks.reversed()) == alone.reversed()
}

test "the tolerance changes nothing but a driven answer's verdict" (problem: Problem) {
  usual = problem.answers(problem.asks)
  for i, answer in problem.answers(problem.asks, Tolerance { absolute: 1e-14, relative: 0.0 }) {
    expect Answer { ..answer, verdict: usual[i].verdict } == usual[i]
  }
}

test "a driven answer in a range is within its error estimate, even if the response is outside it" (
  problem: Problem,
) {
  usual = problem.answers(problem.asks)
  for range in [Range.never_negative, Range.probability] {
    for i, answer in problem.answers(problem.asks, range: range) {
      expect_kept_in(range, answer, usual[i])
      exact = problem.expected(problem.asks[i]).0
      expect answer.value.is_near(exact, answer.error + problem.rounding(problem.asks[i]))
    }
  }
}

type Floats = List<F64> where it.size <= 6

test "a drive of any finite floats gets an answer for each time" (
  places: Floats,
  levels: Floats,
  times: Floats,
  repeats: Bool,
) {
  finite = levels.filter(level => level.is_finite()) + [1.0]
  sorted = places.filter(place => place.is_finite()).map(place => place.abs()).sorted()
  corners =
    List.filled_by(sorted.size, i => Corner { time: sorted[i], level: finite[i % finite.size] })
  period: F64? = if repeats { max(sorted.last() else 0.0, 5e-324) } else { none }
  asked = times.filter(time => time.is_finite()) + sorted
  options = Options { max_evaluations: 256 }
  answers =
    laplace.invert_driven(s => 1 / (s + 1), Drive { corners, period }, asked, options: options)
  expect answers.map(answer => answer.time) == asked

  // This circuit never goes beyond its input.
  peak = finite.map(level => level.abs()).max() else 0.0
  for answer in answers {
    expect answer.verdict is :doubtful or answer.value.abs() <= peak + answer.error
  }
}
