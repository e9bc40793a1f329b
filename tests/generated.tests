// Generated sums of delayed terms, at any scale of time, whose inverses are known in closed form.

import laplace { Answer, Complex, Delay, Options, Range, Term, Tolerance }
import math { pi }
import ./helpers/checks { expect_honest }
import ./helpers/range_rules { expect_kept_in }

type Order = Int where 1 <= it <= 6
type Octave = Int where -4 <= it <= 8
type Decade = Int where -12 <= it <= 12

// Rates and times are in the problem's unit of time.
type Shape =
  | ringing(Order, Envelope, Octave)
  | decay(Order, Octave)
  | heat_front(Octave)
  | square_wave(Octave)

type Envelope = steady | decaying(Octave) | growing

// There are few enough ticks that a time is often exactly at a delay.
type Tick = Int where 0 <= it <= 60
data Start { tick: Tick, size: Decade, is_negative: Bool }
data Part { shape: Shape, starts: List<Start> } where starts.size <= 3

type Limit = Int where 256 <= it <= 2_000

data Problem { parts: List<Part>, ticks: List<Tick>, unit: Decade, limit: Limit }
  where parts.size <= 3 and ticks.size <= 8

fn rate(octave: Octave) -> F64 { 1.9.powi(octave) }

fn Envelope.decay(self) -> F64 {
  match self {
    :steady => 0.0
    :decaying(octave) => rate(octave)
    :growing => -0.3
  }
}

fn repeated_pole(s: Complex, place: Complex, order: Order) -> Complex {
  var product = Complex(1.0)
  for _ in 0..order { product = product / (s - place) }
  product
}

// Returns t^(order - 1) / (order - 1)!, which is what repeating a pole multiplies its part by.
fn power_of_time(t: F64, order: Order) -> F64 {
  var product = 1.0
  for k in 1..order { product *= t / F64(k) }
  product
}

fn transform(s: Complex, shape: Shape, unit: F64) -> Complex {
  z = s * unit
  unit * match shape {
    :ringing(order, envelope, octave) => {
      place = Complex(-envelope.decay(), rate(octave))
      (repeated_pole(z, place, order) + repeated_pole(z, place.conj(), order)) / 2
    }
    :decay(order, octave) => repeated_pole(z, Complex(-rate(octave)), order)
    :heat_front(octave) => (-(z / rate(octave)).sqrt()).exp() / z
    :square_wave(octave) => (z / (2.0 * rate(octave))).tanh() / z
  }
}

fn Shape.value_at(self, t: F64) -> F64 {
  match self {
    :ringing(order, envelope, octave) =>
      power_of_time(t, order) * (-envelope.decay() * t).exp() * (rate(octave) * t).cos()
    :decay(order, octave) => power_of_time(t, order) * (-rate(octave) * t).exp()
    :heat_front(octave) => (0.5 / (rate(octave) * t).sqrt()).erfc()
    :square_wave(octave) => if (pi * rate(octave) * t).sin() < 0.0 { -1.0 } else { 1.0 }
  }
}

fn Shape.singularities(self, unit: F64) -> List<laplace.Singularity> {
  match self {
    :ringing(_, envelope, octave) => [:point(Complex(-envelope.decay(), rate(octave)) / unit)]
    :square_wave(octave) => [:row(0.0, 2.0 * pi * rate(octave) / unit)]
    :decay(_, _) | :heat_front(_) => []
  }
}

fn Problem.time_unit(self) -> F64 { 10.0.powi(@unit) }

// The ticks run from 0 to about 130 units, and are closer together early on.
fn Problem.time_at(self, tick: Tick) -> F64 { F64(tick).powi(3) / 1_700.0 * @time_unit() }

fn Problem.times(self) -> List<F64> { @ticks.map(tick => @time_at(tick)) }

fn Problem.delay(self, start: Start) -> Delay {
  size = 10.0.powi(start.size)
  Delay { time: @time_at(start.tick), weight: if start.is_negative { -size } else { size } }
}

fn Problem.terms(self) -> List<Term> {
  unit = @time_unit()
  @parts.map(part => Term {
    transform: transform(_, part.shape, unit),
    singularities: part.shape.singularities(unit),
    delays: part.starts.map(start => @delay(start)),
  })
}

fn Problem.value_at(self, time: F64) -> F64 {
  @parts.sum(part => part.starts.sum(start => {
    delay = @delay(start)
    t = (time - delay.time) / @time_unit()
    if t < 0.0 { 0.0 } else { delay.weight * part.shape.value_at(t) }
  }))
}

fn Problem.answers(
  self,
  times: [F64],
  tolerance: Tolerance = Tolerance {},
  range: Range = :any_value,
) -> List<Answer> {
  laplace.invert_sum(@terms(), times, Options { max_evaluations: @limit, tolerance, range })
}

// Whether every oscillation is one that README.md says the series can follow this far.
fn Problem.is_in_reach(self, time: F64) -> Bool {
  @terms().all(term => term.singularities.all(singularity => match singularity {
    :point(place) => place.im * time < 0.75 * F64(@limit - 230)
    :row(_, gap) => gap * time < 0.08 * F64(@limit - 300)
  }))
}

test "an answer is within its error estimate, and has one while it's in reach" (problem: Problem) {
  for answer in problem.answers(problem.times()) {
    expect_honest(answer, problem.value_at(answer.time))
    if problem.is_in_reach(answer.time) { expect not answer.value.is_nan() }
  }
}

// These compare answers as text, which shows every digit and makes a NaN equal to itself.

test "a time gets the same answer alone as among others, in either order" (problem: Problem) {
  times = problem.times()
  alone = times.flat_map(time => problem.answers([time]))
  expect "{problem.answers(times)}" == "{alone}"
  expect "{problem.answers(times.reversed())}" == "{alone.reversed()}"
}

test "a copy changes no answer before its delay" (problem: Problem, tick: Tick) {
  started = problem.parts.map(part => Part {
    ..part,
    starts: part.starts.filter(start => start.tick <= tick),
  })

  times = [problem.time_at(tick)]
  expect "{problem.answers(times)}" == "{Problem { ..problem, parts: started }.answers(times)}"
}

test "the tolerance changes nothing but the verdicts" (problem: Problem, absolute: Decade) {
  times = problem.times()
  usual = problem.answers(times)
  for i, answer in problem.answers(times, Tolerance {
    absolute: 10.0.powi(absolute),
    relative: 0.0,
  }) {
    expect "{Answer { ..answer, verdict: usual[i].verdict }}" == "{usual[i]}"
  }
}

test "an answer in a range is within its error estimate, even if the function is outside it" (
  problem: Problem,
) {
  times = problem.times()
  usual = problem.answers(times)
  for range in [Range.never_negative, Range.probability] {
    for i, answer in problem.answers(times, range: range) {
      expect_kept_in(range, answer, usual[i])
      expect_honest(answer, problem.value_at(times[i]))
    }
  }
}

// A pulse that a flow carries past a detector, on top of a steady level. Its width runs from half
// of its time of arrival down to a part in 30,000, and its area from 1 down to 1e-12.
type Sharpness = Int where 3 <= it <= 31
type Faintness = Int where 0 <= it <= 12
type Arrival = Int where 16 <= it <= 31

data Pulse { sharpness: Sharpness, faintness: Faintness, arrival: Arrival, has_level: Bool }

fn Pulse.peclet(self) -> F64 { 2.0.powi(@sharpness) }
fn Pulse.area(self) -> F64 { 10.0.powi(-@faintness) }
fn Pulse.time(self) -> F64 { F64(@arrival) / 16.0 }

fn Pulse.level(self) -> F64 {
  if @has_level { 1.0 } else { 0.0 }
}

fn Pulse.transform(self, s: Complex) -> Complex {
  z = s * @time()
  @level() / s + @area() * (-2 * z / (1 + (1 + 4 * z / @peclet()).sqrt())).exp()
}

fn Pulse.value_at(self, time: F64) -> F64 {
  t = time / @time()
  height = @area() / @time() * (@peclet() / (4.0 * pi * t * t * t)).sqrt()
  @level() + height * (-@peclet() * (1.0 - t) * (1.0 - t) / (4.0 * t)).exp()
}

test "an answer is within its error estimate, however sharp a pulse is" (
  pulse: Pulse,
  limit: Limit,
) {
  // The first times cross the pulse itself, and the rest follow what comes after it.
  across = List.filled_by(13, i => (F64(i - 6) / pulse.peclet().sqrt()).exp())
  times = (across + List.filled_by(12, i => 1.01 + 0.04 * F64(i))).map(t => t * pulse.time())
  options = Options { max_evaluations: limit }
  for answer in laplace.invert(s => pulse.transform(s), times, options: options) {
    expect answer.value.is_near(pulse.value_at(answer.time), answer.error)
    if pulse.peclet() < 30.0 { expect answer.verdict is :trusted }
  }
}

// A chain of equal resonators, whose response swells until a time equal to their number.
type Resonators = Int where 1 <= it <= 100_000
type Quality = Int where 2 <= it <= 200

// Returns exp(-t) t^(count - 1) / (count - 1)!. Adding logarithms would lose too many digits, so
// this takes some of the decay whenever the product gets large.
fn swell(t: F64, count: Resonators) -> F64 {
  var product = 1.0, decay = t
  for k in 1..count {
    product *= t / F64(k)
    if product > 1e100 {
      product *= (-128.0).exp()
      decay -= 128.0
    }
  }

  product * (-decay).exp()
}

test "a pole's part is within the error estimate, however often it's repeated" (
  count: Resonators,
  quality: Quality,
) {
  (order, place) = (F64(count), Complex(-1.0, F64(quality)))
  answers = laplace.invert(
    s => ((s - place).pow(-order) + (s - place.conj()).pow(-order)) / 2,
    [0.5, 0.9, 1.0, 1.1, 2.0].map(share => share * order) + [1e8],
    [:point(place)],
    options: Options { max_evaluations: 1_000 },
  )

  for answer in answers {
    t = answer.time
    exact = swell(t, count) * (place.im * t).cos()
    if t < 1e8 {
      expect answer.error == F64.infinity() or answer.value.is_near(exact, answer.error)
    } else {
      // All that's left is the formula's own rounding, since its halves cancel near the origin.
      rounding = F64.epsilon() * place.abs().pow(-order)
      expect answer.verdict is :unconfirmed and answer.value.is_near(exact, answer.error + rounding)
    }
  }
}
