// Terms in which a row keeps setting off a ringing, or another row.

import laplace { Answer, Complex, Corner, Drive, Options, Singularity, Term }
import /src/pairs { square_wave }
import ./helpers/cable { Cable }
import ./helpers/checks {
  eight_places, expect_about, expect_honest, expect_unknown, expect_within_error,
}
import ./helpers/drives { drive_of, unit_step }

fn circuit(s: Complex) -> Complex { 1e6 / (s * s + 10 * s + 1e6) }

const circuit_pole: Singularity = :point(Complex(-5.0, 999_975.0.sqrt()))
const wave_row: Singularity = :row(rightmost: 0.0, gap: 6.3)

fn circuit_under_wave(times: [F64], options: Options = Options {}) -> List<Answer> {
  laplace.invert(
    s => circuit(s) * square_wave(s),
    times,
    [circuit_pole, wave_row],
    options: options,
  )
}

test "a tuned circuit rings again at each edge of a square wave" {
  early = circuit_under_wave([0.5, 1.5])
  for i, exact in [1.07297905, -1.14588407] { expect_about(early[i], exact, :unconfirmed) }
  for i, answer in circuit_under_wave(List.filled_by(120, i => 10.5 + F64(i))) {
    expect_honest(answer, if i % 2 == 0 { 1.14580461 } else { -1.14580461 }, eight_places)
  }
}

test "a higher limit follows that ringing for longer" {
  answers = circuit_under_wave([40.5], Options { max_evaluations: 1_000_000 })
  expect_about(answers[0], 1.14580461, :unconfirmed)
}

test "that ringing has no answer from the first band that the limit can't follow" {
  expect_unknown(circuit_under_wave([2.5])[0])

  answers = circuit_under_wave([126.5, 128.5], Options { max_evaluations: 1_000_000 })
  expect_within_error(answers[0], 1.14580461, :doubtful)
  expect answers[0].value.is_near(1.14580461, 1e-8)
  expect_unknown(answers[1])
}

test "an all-pass filter rings again too" {
  answers = laplace.invert(
    s => (s * s - 10 * s + 1e6) / (s * s + 10 * s + 1e6) * square_wave(s),
    [40.5],
    [circuit_pole, wave_row],
  )

  expect_honest(answers[0], 1.00149589, eight_places)
}

test "a short cable echoes each edge of a square wave" {
  answers = laplace.invert(
    s => 1.99 * (-0.001 * s).exp() / (1 + 0.99 * (-0.002 * s).exp()) * square_wave(s),
    [46.5],
    [:row(rightmost: -5.0, gap: 3_200.0), wave_row],
  )

  expect_honest(answers[0], 0.83894120, eight_places)
}

test "a cable whose echoes almost fit a square wave isn't taken to be smooth" {
  // Each edge arrives with the echoes of all the earlier ones, in a burst. The values are their
  // sum.
  (gain, delay, time, limit, exact) = each(
    (-0.9, 1.015, 60.5, 20_000, 9.46171332),
    (0.99, 1.003, 100.1495, 20_000, 0.07840211),
    (0.999, 1.001, 500.2495, 500_000, 0.02449835),
  )

  cable = Cable { delay, gain }
  options = Options { max_evaluations: limit }
  answers = laplace.invert(
    s => cable.transfer(s) * square_wave(s),
    [time],
    [cable.row(), wave_row],
    options: options,
  )
  expect_honest(answers[0], exact, eight_places)
}

test "two rows are unconfirmed between their jumps, if those are too few for a burst" {
  cable = Cable { gain: 0.5 }
  echoed =
    laplace.invert(s => cable.transfer(s) * square_wave(s), [20.5, 60.5], [cable.row(), wave_row])
  for i, exact in [0.66666698, 0.66666667] { expect_about(echoed[i], exact, :unconfirmed) }

  lasting = Cable { gain: -0.9 }
  built_up =
    laplace.invert(s => lasting.transfer(s) * square_wave(s), [40.5], [lasting.row(), wave_row])
  expect_about(built_up[0], 10.0 * (1.0 - 0.9.powi(41)), :unconfirmed)

  added = laplace.invert(
    s => square_wave(s) + 1.5 * square_wave(1.5 * s),
    [30.5],
    [wave_row, :row(0.0, 4.2)],
  )
  expect_about(added[0], 2.0, :unconfirmed)
}

test "a term can have three rows, in either order" {
  (short, long) = (Cable { gain: 0.5 }, Cable { delay: 2.0, gain: -0.25 })
  rows: List<Singularity> = [wave_row, :row(-0.69, 6.3), :row(-0.69, 3.2)]
  answers = laplace.invert(
    s => square_wave(s) * short.transfer(s) * long.transfer(s),
    [2.5, 10.5],
    each(rows, rows.reversed()),
  )

  for i, exact in [0.5, 0.533203125] { expect_about(answers[i], exact, :unconfirmed) }
}

test "a driven circuit rings at each echo, until the echoes have died away" {
  answers = laplace.invert_driven(
    s => circuit(s) / (1 + 0.9 * (-s).exp()),
    unit_step,
    [32.5, 100.5, 2_100.5],
    [circuit_pole, :row(rightmost: -0.105, gap: 6.3)],
  )

  expect_honest(answers[0], 0.54508354, eight_places)
  expect_honest(answers[1], 0.52633031, eight_places)
  expect_about(answers[2], 0.52631579, :unconfirmed)
}

test "a row whose poles are repeated isn't gone while it's still there, or still sets off a ringing" {
  // A step goes through a chain of echo chambers. The values are from mpmath.
  (chambers, row) = (Cable { gain: -0.5 }, Singularity.row(0.5.ln(), 6.3))
  plain = laplace.invert(s => (chambers.transfer(s) / 2).pow(130.0) / s, [256.5], [row])[0]
  ringing = laplace.invert(
    s => (chambers.transfer(s) / 2).pow(113.0) * circuit(s) * s / 1e6,
    [256.125],
    [row, circuit_pole],
  )[0]

  (answer, exact) = each((plain, 4.96226028339e-12), (ringing, 2.54674449835e-15))
  expect answer.value.is_near(exact, answer.error)
}

test "two rows that ring together with a fast input have that in their error" {
  // The input is a wave for an eighth of a unit, and both delays are whole numbers of its periods.
  (period, cycles) = (1.0 / 1_024.0, 128)
  corners = List.filled_by(4 * cycles + 1, k => Corner {
    time: period / 2.0 * F64((k + 1) / 2),
    level: if k == 4 * cycles { 0.0 } else if k % 4 < 2 { 1.0 } else { -1.0 },
  })

  first = Cable { gain: 1.0 }
  second = Cable { delay: 1.0 + period * each(1.0, 13.0), gain: each(1.0, 0.9) }
  times = [7.0, 15.0, 30.0, 120.0, 250.0].map(time => time + 0.0625 + period / 4.0)
  for answer in laplace.invert_driven(
    s => first.transfer(s) * second.transfer(s),
    Drive { corners },
    times,
    [first.row(), second.row()],
  ) {
    ages = List.filled_by(251, k => answer.time - F64(k) * second.delay)
    var exact = 0.0
    for k, age in ages {
      if age > 0.0 and age.floor_mod(1.0) < 0.125 { exact += second.gain.powi(k) }
    }

    expect_honest(answer, exact, eight_places)
  }
}

fn circuit_under_step(s: Complex) -> Complex { circuit(s) / s }

test "a row sets off nothing in another term" {
  terms = [
    Term { transform: circuit_under_step, singularities: [circuit_pole] },
    Term { transform: square_wave, singularities: [wave_row] },
  ]

  expect_about(laplace.invert_sum(terms, [40.5])[0], 2.0, :unconfirmed)
}

test "a slow ringing is followed under a square wave" {
  singularities = [Singularity.point(Complex(-0.6, 0.8)), wave_row]
  answers = laplace.invert(s => square_wave(s) / (s * s + 1.2 * s + 1), [40.5], singularities)
  expect_about(answers[0], -0.11760234, :unconfirmed)
}

// Generated terms. A step comes back after each unit of time, and every echo goes through a load.
// So the function is a sum of the load's step responses, which are known in closed form.

table Reflection  | gain: F64 {
  whole           | 1.0
  inverted        | -1.0
  strong          | 0.99
  strong_inverted | -0.9
  half            | 0.5
  weak_inverted   | -0.2
}

type Octave = Int where 0 <= it <= 9
type Pass = low | band | all | high

type Load =
  // Its decay is from 0.3 to 100, and its frequency from half to 1,000 times that.
  | circuit(Pass, Octave, Octave)
  // Its echoes are from 1/4 to 1/1,300 apart, and have died down by the next step.
  | short_cable(Octave)
  | long_cable(LongCable)

// Its delay is some sixths of a unit, made longer or shorter by a part in 10 to a part in 1,000.
type Sixths = Int where 1 <= it <= 18
data LongCable { reflection: Reflection, sixths: Sixths, closeness: Octave, is_longer: Bool }

fn pole_of(decay: Octave, quality: Octave) -> Complex {
  Complex(-1.0, 0.5 * 2.33.powi(quality)) * 0.3 * 1.9.powi(decay)
}

fn Pass.numerator(self, s: Complex, pole: Complex) -> Complex {
  match self {
    :low => pole * pole.conj()
    :band => -2.0 * pole.re * s
    :all => (s + pole) * (s + pole.conj())
    :high => s * s
  }
}

// A circuit's step response is its final level, plus a ringing.
fn Pass.level(self) -> F64 {
  if self is :low | :all { 1.0 } else { 0.0 }
}

fn Pass.ringing(self, pole: Complex, age: F64) -> F64 {
  residue = @numerator(pole, pole) / (pole * (pole - pole.conj()))
  2.0 * (residue * (pole * age).exp()).re
}

fn short_cable(octave: Octave) -> Cable {
  delay = 0.25 / 1.9.powi(octave)
  Cable { delay, gain: -(-6.0 * delay).exp() }
}

fn LongCable.cable(self) -> Cable {
  misfit = (if @is_longer { 0.1 } else { -0.1 }) / 1.67.powi(@closeness)
  Cable { delay: F64(@sixths) / 6.0 * (1.0 + misfit), gain: @reflection.gain }
}

fn Load.transfer(self, s: Complex) -> Complex {
  match self {
    :circuit(pass, decay, quality) => {
      pole = pole_of(decay, quality)
      pass.numerator(s, pole) / ((s - pole) * (s - pole.conj()))
    }
    :short_cable(octave) => short_cable(octave).transfer(s)
    :long_cable(long) => long.cable().transfer(s)
  }
}

fn Load.singularity(self) -> Singularity {
  match self {
    :circuit(_, decay, quality) => :point(pole_of(decay, quality))
    :short_cable(octave) => short_cable(octave).row()
    :long_cable(long) => long.cable().row()
  }
}

fn Load.step_response(self, age: F64) -> F64 {
  match self {
    :circuit(pass, decay, quality) => pass.level() + pass.ringing(pole_of(decay, quality), age)
    :short_cable(octave) => short_cable(octave).step_response(age)
    :long_cable(long) => long.cable().step_response(age)
  }
}

type Limit = Int where 400 <= it <= 3_000

// If it's driven, the step is a drive, which ends after a quarter of a unit.
data Setup { reflection: Reflection, load: Load, is_driven: Bool, limit: Limit }

fn Setup.source(self) -> Cable { Cable { gain: @reflection.gain } }

fn Setup.transfer(self, s: Complex) -> Complex { @source().transfer(s) * @load.transfer(s) }

fn Setup.singularities(self) -> List<Singularity> { [@source().row(), @load.singularity()] }

fn Setup.answers(self, times: [F64]) -> List<Answer> {
  options = Options { max_evaluations: @limit }
  if not @is_driven {
    return laplace.invert(s => @transfer(s) / s, times, @singularities(), options: options)
  }

  pulse = drive_of([(0.0, 1.0), (0.25, 1.0), (0.25, 0.0)])
  laplace.invert_driven(s => @transfer(s), pulse, times, @singularities(), options: options)
}

// Returns what each echo that has come by this time adds to the step response.
fn Setup.echoes(self, time: F64) -> List<F64> {
  count = time.ceil().to_int() else panic("the time is finite")
  List.filled_by(count, k => @reflection.gain.powi(k) * @load.step_response(time - F64(k)))
}

fn Setup.expect_honest(self, answer: Answer) {
  ending = if @is_driven { @echoes(answer.time - 0.25) } else { List<F64>() }
  echoes = @echoes(answer.time) + ending.map(echo => -echo)

  // This is the model's own rounding, as the echoes cancel.
  rounding = 4.0 * F64.epsilon() * echoes.sum(echo => echo.abs())
  expect_honest(answer, echoes.sum(), rounding)
}

// The tenths keep every time clear of a jump.
type Tenths = Int where 0 <= it <= 9

test "whatever a row sets off, an answer is within its error estimate" (
  setup: Setup,
  offset: Tenths,
) {
  times = List.filled_by(20, i => 1.5.powi(i).floor() - 1.0 + 0.1 * F64(offset) + 0.0317)
  for answer in setup.answers(times) { setup.expect_honest(answer) }
}

test "two rows are within the error estimate all through a cycle, however their echoes bunch up" (
  reflection: Reflection,
  long: LongCable,
  is_driven: Bool,
  limit: Limit,
) {
  // These cycles are in the last bands that have answers, and the times crowd round their starts.
  // They keep clear of a pulse that's hidden beside the jump there, which is a limit in README.md.
  setup = Setup { reflection, load: :long_cable(long), is_driven, limit }
  last = (F64(limit - 300) / 82.0 * min(long.cable().delay, 1.0)).ceil()
  offsets = List.filled_by(24, i => 0.0043 * (-1.23).powi(i))
  times = [last, (last / 2.0).ceil()].flat_map(cycle => offsets.map(offset => cycle + offset))
  for answer in setup.answers(times) { setup.expect_honest(answer) }
}

test "there's an answer while the limit can follow all of a term, and once it has all died away" (
  setup: Setup,
) {
  places = setup.singularities().map(singularity => singularity.place())
  top = max(places[0].im, places[1].im)
  slowest = min(-places[0].re, -places[1].re)
  for answer in setup.answers(List.filled_by(24, i => 1.5.powi(i).floor() - 0.3683)) {
    (time, limit) = (answer.time, F64(setup.limit))

    // A long cable's bursts can be like a narrow pulse, which has no value sooner.
    if top * time < (limit - 300.0) / 13.0 and setup.load is not :long_cable(_) {
      expect not answer.value.is_nan()
    }

    if top * (time - 0.25) > limit / 5.0 and -places[0].re * time < 100.0 { expect_unknown(answer) }

    if slowest * time > 201.0 and places.sum(place => place.im / -place.re) < limit / 4.0 {
      expect answer.verdict is :unconfirmed
    }
  }
}

// A step goes through this many echo chambers, and then through a circuit if there is one.
type Order = Int where 1 <= it <= 150
type Gain = Int where 1 <= it <= 6

test "a row of repeated poles is within its error estimate, just after it has died away" (
  order: Order,
  tenths: Gain,
  circuit: (Pass, Octave, Octave)?,
  limit: Limit,
) {
  chamber = Cable { gain: -0.1 * F64(tenths) }
  load = circuit.map(((pass, decay, quality)) => Load.circuit(pass, decay, quality))
  start = 1.0.ldexp((100.0 / -chamber.gain.abs().ln()).frexp().1)
  answers = laplace.invert(
    s => ((1.0 + chamber.gain) * chamber.transfer(s)).pow(F64(order))
      * (load?.transfer(s) else Complex(1.0)) / s,
    List.filled_by(10, i => start + 1.07 * F64(i) + 0.01),
    if load is some(it) { [chamber.row(), it.singularity()] } else { [chamber.row()] },
    options: Options { max_evaluations: limit },
  )

  // The echoes so far cancel, so this takes those that are still to come from their total.
  level = circuit.map(((pass, _, _)) => pass.level()) else 1.0
  total = level * ((1.0 + chamber.gain) / (1.0 - chamber.gain)).powi(order)
  for answer in answers {
    var exact = total, weight = (1.0 + chamber.gain).powi(order), peak = 0.0
    for k in 0..2_000 {
      age = answer.time - F64(k)
      if age < 0.0 {
        exact -= weight * level
      } else if circuit is some((pass, decay, quality)) {
        exact += weight * pass.ringing(pole_of(decay, quality), age)
      }

      peak = max(peak, weight.abs())
      weight *= chamber.gain * F64(order + k) / F64(k + 1)
    }

    // The series hides the early echoes to within their last digit, and they dwarf what's left.
    expect_honest(answer, exact, F64.epsilon() * peak)
  }
}
