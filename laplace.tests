import ./src/pairs { Pair, square_wave, square_wave_poles }
import ./tests/helpers/checks { expect_about, expect_nothing, expect_within_error }
import ./tests/helpers/evaluations { evaluations_for }
import ./tests/helpers/transforms { charging, damped_cosine, rc, sine, unit_pole }

test "each known pair is trusted, and is within its error estimate" {
  pair = each(Pair.all)
  times = List.filled_by(60, i => 0.001 * 1.2.powi(i))
  for answer in invert(s => pair.transform(s), times, pair.singularities()) {
    expect_within_error(answer, pair.inverse(answer.time))
  }
}

test "unsorted, repeated and negative times each get their own answer" {
  times = [3.0, -1.0, 0.01, 3.0, 700.0, 0.5]
  answers = invert(s => 1 / (s * s), times)
  expect answers.map(answer => answer.time) == times.list()
  for answer in answers { expect_within_error(answer, max(answer.time, 0.0)) }
  expect invert(sine, []).is_empty()
}

type Tick = Int where -20 <= it <= 400
type Ticks = List<Tick> where it.size <= 8

test "a time's answer doesn't depend on the other times" (ticks: Ticks) {
  // Its high-order pole makes some times in a band need more nodes than others.
  times = ticks.map(tick => F64(tick) / 7.0)
  for i, answer in invert(s => (s + 1).pow(-40.0), times) {
    expect "{answer}" == "{invert(s => (s + 1).pow(-40.0), [times[i]])[0]}"
  }
}

test "times in one band share their evaluations" {
  expect evaluations_for(rc, [1.5]) == 365
  expect evaluations_for(rc, List.filled_by(500, i => 1.0 + F64(i) / 500.0)) == 365
  expect evaluations_for(rc, [1.5, 3.0, 1.2, 2.5]) == 2 * 365
  expect evaluations_for(rc, [-1.0]) == 0
}

test "the value at a start is found once, for all the times and delays that need it" {
  expect evaluations_for(rc, [0.0]) == 64
  expect evaluations_for(rc, [0.0, -0.0, 1.5, 0.0]) == 64 + 365
  expect evaluations_for(rc, [0.0, 1.5], delays: [Delay { time: 0.0 }, Delay { time: 1.5 }])
    == 64 + 365
}

test "a row takes all of the caller's evaluations, even if fewer would seem to do" {
  max_evaluations = each(300, 1_001, 25_000)
  count = evaluations_for(rc, [1.5], [:row(0.0, 1.0)], options: Options { max_evaluations })
  expect max_evaluations - 1 <= count <= max_evaluations
}

test "a term gets the answers that it would by itself, with the caller's options" {
  options = Options {
    max_evaluations: each(256, 3_000, 50_000),
    tolerance: Tolerance { absolute: each(1e-8, 0.0), relative: 0.0 },
  }

  (times, delays) = ([0.5, 1.0, 20.0, 100.0, 1_100.0], [Delay { time: 1.0, weight: 3.0 }])
  term = Term { transform: sine, singularities: unit_pole, delays }
  expect "{invert_sum([term], times, options)}"
    == "{invert(sine, times, unit_pole, delays, options)}"
}

test "the contour is skipped for an endless row, and the series alone is unconfirmed" {
  [middle, jump] = invert(square_wave, [1.5, 3.0], square_wave_poles) else panic("two times")
  expect middle.method is :series and middle.verdict is :unconfirmed
  expect middle.value.is_near(-1.0, middle.error) and middle.trusted_value() is none
  expect jump.method is :series and jump.verdict is :doubtful
}

test "a square wave isn't doubtful late in a band, where rounding is magnified most" {
  for answer in invert(square_wave, [0.24, 1.9, 15.5], square_wave_poles) {
    expect answer.verdict is :unconfirmed
    expect answer.value.is_near(if answer.time < 1.0 { 1.0 } else { -1.0 }, answer.error)
  }
}

test "a square wave isn't taken for a sine, late on when its poles are many terms apart" {
  times = [100.5, 200.5, 400.25, 1_000.5]
  options = Options { max_evaluations: 40_000 }
  by_default = invert(square_wave, times, square_wave_poles)
  for answer in by_default[..2].list()
      + invert(square_wave, times, square_wave_poles, options: options) {
    expect answer.value.is_near(1.0, answer.error) and answer.error < 1.0
  }

  expect by_default[2].value.is_near(1.0, by_default[2].error) and by_default[2].error < 2.0
  expect by_default[3].value.is_nan()
}

test "an oscillation that's too high for the contour is followed until it has died away" {
  // The decay rates put the moment at which it's left out in each part of a band.
  (decay, frequency) = (each(1.0, 1.2, 1.45, 1.7), 100.0)
  times = List.filled_by(40, i => 16.0 * 1.15.powi(i))
  poles: List<Singularity> = [:point(Complex(-decay, frequency))]
  for answer in invert(s => damped_cosine(s, decay, frequency), times, poles) {
    exact = (-decay * answer.time).exp() * (frequency * answer.time).cos()
    expect answer.value.is_near(exact, answer.error)
    expect answer.verdict is :unconfirmed
  }
}

// The response of a chain of equal resonators, which swells until time `order` and then dies away.
fn resonators(s: Complex, order: Int) -> Complex {
  ((s + Complex(1.0, 50.0)).pow(-F64(order)) + (s + Complex(1.0, -50.0)).pow(-F64(order))) / 2
}

test "a repeated pole isn't taken to have died away while its power of time keeps it up" {
  order = each(1, 4, 20, 60, 100, 250, 900)
  times = [100.0, 128.0, 200.0, 256.0, 600.0, 1_024.0, 5_000.0]
  pole = Complex(-1.0, each(50.0, -50.0))
  for answer in invert(s => resonators(s, order), times, [:point(pole)]) {
    t = answer.time
    log_size = List.filled_by(order - 1, k => (t / F64(k + 1)).ln()).sum() - t
    expect answer.value.is_near(log_size.exp() * (50.0 * t).cos(), answer.error)
    if order <= 20 { expect answer.verdict is :unconfirmed }
  }
}

test "a pole that's repeated thousands of times is doubtful at its peak, and 0 long after it" {
  [peak, after] = invert(s => resonators(s, 5_000), [5_000.0, 1e6], [:point(Complex(-1.0, 50.0))])
    else panic("two times")
  expect peak.verdict is :doubtful and peak.error > 0.005
  expect after.verdict is :unconfirmed and after.value.is_near(0.0, after.error)
}

test "a long-faded oscillation does no harm, though the formula overflows at its frequency" {
  // A slab is heated through a circuit that rings for a microsecond.
  slab = invert(s => 1 / (s * s.sqrt().cosh()), [1.0])[0]
  driven = invert(
    s => 101e14 / (((s + 1e7) * (s + 1e7) + 1e16) * s * s.sqrt().cosh()),
    [1.0],
    [:point(Complex(-1e7, 1e8))],
  )[0]

  expect_about(driven, slab.value, :unconfirmed)
}

test "the contour is skipped once a point is too high for it, unless it's allowed more nodes" {
  [early, late] = invert(sine, [1_000.0, 1_100.0], unit_pole) else panic("two times")
  expect_within_error(early, 1_000.0.sin())
  expect late.method is :series and late.verdict is :unconfirmed
  expect late.value.is_near(1_100.0.sin(), late.error)

  options = Options { max_evaluations: 50_000 }
  expect_within_error(invert(sine, [1_100.0], unit_pole, options: options)[0], 1_100.0.sin())
}

test "an oscillation that neither method can reach has no value" {
  answer = invert(sine, [1e9], unit_pole)[0]
  expect answer.value.is_nan() and answer.error == F64.infinity() and answer.verdict is :doubtful
}

test "the methods disagree when the contour misses a pole that wasn't declared" {
  answer = invert(sine, [20.0])[0]
  expect answer.verdict is :doubtful and answer.disagreement > 0.1
  expect answer.method is :series and answer.value.is_near(20.0.sin(), 1e-9)
  expect answer.error >= answer.disagreement
}

test "the tolerance decides how much disagreement is doubtful" {
  // Only the contour's nodes are left of the imaginary axis, so only its answer is disturbed.
  (absolute, relative, verdict) = each(
    (1e-8, 1e-8, Verdict.doubtful),
    (1e-2, 0.0, Verdict.trusted),
    (0.0, 1e-5, Verdict.trusted),
    (1e-5, 0.0, Verdict.doubtful),
  )

  options = Options { tolerance: Tolerance { absolute, relative }, max_evaluations: 1_000 }
  answer = invert(s => if s.re < 0.0 { 1000.01 / s } else { 1000 / s }, [1.0], options: options)[0]
  expect answer.verdict == verdict
  expect answer.trusted_value() == if verdict is :trusted { answer.value } else { none }
}

// The busy period of an M/M/1 queue at a load of 0.8. Its terms cancel when s is large.
fn busy_period(s: Complex) -> Complex {
  spread = 2.0 * 0.8.sqrt()
  (1.8 + s - (s + 1.8 - spread).sqrt() * (s + 1.8 + spread).sqrt()) / 1.6
}

test "a formula that loses digits far out isn't chased there" {
  // The exact values are from mpmath's Bessel function.
  (time, exact) =
    each((0.3, 0.6039804526387625), (0.7, 0.3430035109813053), (30.0, 0.0014425066105383858))
  var count = 0
  answers = invert(
    s => {
      count += 1
      busy_period(s)
    },
    [time],
  )

  expect_within_error(answers[0], exact)
  expect count < 2_000
}

test "the error estimate allows for a formula that loses digits near the origin" {
  // This is the chance of a longer wait in the same queue, by the Pollaczek-Khinchine formula.
  times = List.filled_by(120, i => 80.0 * 1.04.powi(i))
  for answer in invert(s => (1 - 0.2 * s / (s - 0.8 + 0.8 / (1 + s))) / s, times) {
    expect_within_error(answer, 0.8 * (-0.2 * answer.time).exp())
  }
}

test "a transform that isn't finite gives a doubtful answer" {
  bad = each(F64.nan(), F64.infinity())
  everywhere = invert(_ => Complex(bad), [1.0])[0]
  expect everywhere.verdict is :doubtful and everywhere.value.is_nan()

  on_the_left = invert(s => if s.re < 0.0 { Complex(bad) } else { 1 / s }, [1.0])[0]
  expect on_the_left.verdict is :doubtful and on_the_left.error == F64.infinity()
  expect on_the_left.method is :series and on_the_left.value.is_near(1.0, 1e-9)
}

test "no tolerance is so wide that it trusts an answer on which one method failed" {
  widest = Tolerance { absolute: F64.max_value(), relative: F64.max_value() }
  options = Options { tolerance: widest }
  expect invert(s => 2 / s, [1.0], options: options)[0].verdict is :trusted

  answers =
    invert(s => if s.re < 0.0 { Complex(F64.nan()) } else { 2 / s }, [1.0], options: options)
  expect answers[0].verdict is :doubtful
}

test "times at the ends of the floats' range are right or doubtful" {
  for answer in invert(s => 1 / s, [1e-300, 1e300]) { expect_within_error(answer, 1.0) }
  for answer in invert(s => 1 / s, [5e-324, 1e-308, F64.max_value()]) {
    if answer.verdict is not :doubtful { expect_within_error(answer, 1.0) }
  }

  expect invert(s => 1 / (s - 1), [710.0], [:point(Complex(1.0))])[0].verdict is :doubtful
}

test "before its delay a function is exactly zero, and its transform isn't evaluated" {
  times = [-1.0, 0.0, 1.0, 2.0.nextafter(0.0)]
  answers = invert(_ => panic("it hasn't started"), times, delays: [Delay { time: 2.0 }])
  for answer in answers { expect_nothing(answer) }
}

test "a pulse is right on both sides of each edge" {
  pulse = [Delay { time: 1.0, weight: 5.0 }, Delay { time: 3.0, weight: -5.0 }]
  times = [3.0 + 1e-12, 0.5, 1.0 + 1e-12, 2.0, 3.0 - 1e-12, 9.0]
  for answer in invert(s => 1 / s, times, delays: pulse) {
    expect_within_error(answer, if 1.0 < answer.time < 3.0 { 5.0 } else { 0.0 })
  }
}

test "exactly at a delay, the answer is the value just after it, and is unconfirmed" {
  pulse = [Delay { time: 0.0, weight: 5.0 }, Delay { time: 3.0, weight: -5.0 }]
  [rise, fall] = invert(s => 1 / s, [0.0, 3.0], delays: pulse) else panic("two times")
  expect rise.method is :initial_value and rise.verdict is :unconfirmed
  expect rise.value.is_near(5.0, rise.error)
  expect fall.method is :mixed and fall.verdict is :unconfirmed
  expect fall.value.is_near(0.0, fall.error)
  expect invert(s => 1 / s.sqrt(), [0.0])[0].verdict is :doubtful
}

test "a time that rounds to just after a delay gets the answer at the delay" {
  options = Options { tolerance: Tolerance { absolute: 1e-4, relative: 1e-4 } }
  [at, rounded, later] = invert(
    s => (1 + 1 / s).ln(),
    [0.3, 0.1 * 3.0, 0.4],
    [],
    [Delay { time: 0.3 }],
    options,
  ) else panic("three times")

  expect at.value.is_near(1.0, 1e-6) and at.method is :initial_value and at.verdict is :unconfirmed
  expect rounded == Answer { ..at, time: 0.30000000000000004 }
  expect_about(later, 0.95162582)
}

test "a formula that cancels to 0 just after its delay isn't trusted to be 0" {
  delays = [Delay { time: 0.009 }]
  answer = invert(s => (s + 2).ln() - (s + 1).ln(), [0.003 * 3.0], delays: delays)[0]
  expect answer.value.is_near(1.0, answer.error) and answer.verdict is not :trusted
}

test "a time that rounds to just after one delay is still an ordinary time for another" {
  pulse = [Delay { time: 0.0 }, Delay { time: 0.3, weight: -1.0 }]
  answer = invert(s => 1 / (s + 1), [0.1 * 3.0], delays: pulse)[0]
  expect answer.value.is_near(-0.25918178, 1e-8)
  expect answer.method is :mixed and answer.verdict is :unconfirmed
}

test "there's no margin before a delay, far after it, or for a delay of 0" {
  [before, after] = invert(s => 1 / (s + 1), [0.3 * 3.0, 0.9 + 1e-12], [], [Delay { time: 0.9 }])
    else panic("two times")
  expect before.value == 0.0 and before.error == 0.0 and before.verdict is :trusted
  expect_about(after, 1.0)

  fast = invert(s => 1 / (s + 1e20), [1e-20])[0]
  expect_about(fast, 0.36787944)
}

// A delay is this many of its last digit, so that counting digits in Ints says where the margin is.
type Mantissa = Int where 1 << 52 <= it <= (1 << 53) - 12
type Exponent = Int where -1_074 <= it <= 900

test "a time near a delay is before it, at it or after it, to the last digit" (
  mantissa: Mantissa,
  exponent: Exponent,
  pair: Pair,
) {
  delays = [Delay { time: F64(mantissa).ldexp(exponent) }]
  for digits in -2..=11 {
    time = F64(mantissa + digits).ldexp(exponent)
    is_at_it = 0 <= digits * 1_000_000_000_000_000 <= mantissa
    age = if is_at_it { 0.0 } else { F64(digits).ldexp(exponent) }
    answer = invert(s => pair.transform(s), [time], pair.singularities(), delays)[0]
    undelayed = invert(s => pair.transform(s), [age], pair.singularities())[0]
    expect "{answer}" == "{Answer { ..undelayed, time }}"
    if digits < 0 { expect answer.value == 0.0 and answer.error == 0.0 }
    if is_at_it { expect answer.verdict is not :trusted }
  }
}

test "a start is found beyond the fastest growth that's declared" {
  answer = invert(s => 1 / (s - 1e60), [0.0], [:point(Complex(1e60))])[0]
  expect answer.verdict is :unconfirmed and answer.value.is_near(1.0, answer.error)
}

test "a later copy changes nothing before its delay" {
  early = Delay { time: 0.25 }
  late = Delay { time: 2.0, weight: 1e300 }
  times = [0.1, 1.0, 1.999, 2.0.nextafter(0.0)]
  alone = invert(charging, times, delays: [early])
  expect invert(charging, times, delays: each([early, late], [late, early])) == alone
}

test "delayed copies share their evaluations" {
  delays = List.filled_by(100, i => Delay { time: F64(i) / 200.0 })
  expect evaluations_for(rc, [1.9], delays: delays) == evaluations_for(rc, [1.9])
}

test "no copies, or a copy with no weight, add up to zero" {
  expect invert(sine, [1.0], delays: [])[0].value == 0.0
  expect invert(sine, [1e9], unit_pole, [Delay { time: 0.0, weight: 0.0 }])[0].value == 0.0
}

test "a sum is only as sure as its weakest copy" {
  copies = [Delay { time: 0.0 }, Delay { time: 1_000.0 }]
  answer = invert(sine, [1_100.0], unit_pole, copies)[0]
  expect answer.method is :mixed and answer.verdict is :unconfirmed
  expect answer.value.is_near(1_100.0.sin() + 100.0.sin(), answer.error)

  opposed = [Delay { time: 0.0 }, Delay { time: 0.0, weight: -1.0 }]
  expect invert(sine, [20.0], delays: opposed)[0].verdict is :doubtful
}

test "a copy's error and disagreement are scaled by the size of its weight" {
  weight = each(1e6, -1e6, 1e-6, -1e-6)
  plain = invert(sine, [30.0], unit_pole)[0]
  scaled = invert(sine, [30.0], unit_pole, [Delay { time: 0.0, weight }])[0]
  expect_within_error(scaled, weight * 30.0.sin())
  expect (scaled.error / plain.error).is_near(weight.abs(), 0.01 * weight.abs())
  expect plain.disagreement > 0.0 and scaled.disagreement == weight.abs() * plain.disagreement
}

test "the disagreements and errors of a sum's parts add up, whatever their signs and order" {
  // The pole isn't declared, so the contour misses it, and is out by the whole of each sine.
  copies = [
    Delay { time: 0.0, weight: each(2.0, -2.0) },
    Delay { time: 1.0, weight: each(3.0, -3.0) },
  ]

  delays = each(copies.list(), copies.reversed())
  gap = 2.0 * 31.0.sin().abs() + 3.0 * 30.0.sin().abs()
  as_copies = invert(sine, [31.0], delays: delays)[0]
  expect as_copies.disagreement.is_near(gap, 1e-6) and as_copies.error.is_near(gap, 1e-6)
  expect as_copies.verdict is :doubtful

  terms = delays.map(delay => Term { transform: sine, delays: [delay] })
  expect invert_sum(terms, [31.0]) == [as_copies]
}

test "a delay that's left in the transform is doubtful before it has passed" {
  for answer in invert(s => (-2 * s).exp() / s, [0.01, 0.5, 1.9, 2.0]) {
    expect answer.verdict is :doubtful
  }
}

type Small = Int where 0 <= it <= 12
data Mode { decay: Small, frequency: Small, delay: Small, weight: Small }
type Modes = List<Mode> where it.size <= 4

fn Mode.term(self) -> Term {
  (decay, frequency) = (F64(@decay - 1) / 16.0, F64(@frequency) / 4.0)
  Term {
    transform: damped_cosine(_, decay, frequency),
    singularities: [:point(Complex(-decay, frequency))],
    delays: [Delay { time: F64(@delay), weight: F64(@weight - 5) }],
  }
}

fn Mode.value_at(self, time: F64) -> F64 {
  t = time - F64(@delay)
  if t < 0.0 { return 0.0 }
  F64(@weight - 5) * (-F64(@decay - 1) / 16.0 * t).exp() * (F64(@frequency) / 4.0 * t).cos()
}

test "a sum of delayed oscillations matches its closed form" (modes: Modes, ticks: Ticks) {
  times = ticks.map(tick => F64(tick) / 8.0)
  answers = invert_sum(modes.map(mode => mode.term()), times)
  expect answers.map(answer => answer.time) == times
  for answer in answers {
    expect answer.value.is_near(modes.sum(mode => mode.value_at(answer.time)), answer.error)
    is_at_a_start = modes.any(mode => F64(mode.delay) == answer.time and mode.weight != 5)
    expect answer.verdict == if is_at_a_start { :unconfirmed } else { :trusted }
  }
}

test "a term that hasn't started leaves the answer as it is without it" (modes: Modes, tick: Tick) {
  time = F64(tick) / 32.0
  started = modes.filter(mode => F64(mode.delay) <= time)
  with_all = invert_sum(modes.map(mode => mode.term()), [time])
  expect with_all == invert_sum(started.map(mode => mode.term()), [time])
}

test "one term's endless row costs the contour only once that term has started" {
  wave = Term {
    transform: square_wave,
    singularities: square_wave_poles,
    delays: [Delay { time: 5.0 }],
  }

  [before, after] =
    invert_sum([Term { transform: charging }, wave], [4.0, 5.5]) else panic("two times")
  expect before.method is :contour
  expect_within_error(before, 1.0 - (-4.0).exp())
  expect after.method is :mixed and after.verdict is :unconfirmed
  expect after.value.is_near(2.0 - (-5.5).exp(), after.error)
}

test "a refusal says which term is at fault" {
  early = Term { transform: sine, delays: [Delay { time: -1.0 }] }
  expect invert_sum([Term { transform: charging }, early], []) fails :delay(1, 0)
  expect invert_sum([], [F64.nan()]) fails :time(0)

  lost = Term { transform: sine, singularities: [:point(Complex(F64.nan()))] }
  expect invert_sum([Term { transform: charging }, lost], []) fails :singularity(1, 0)
}

test "input that has no meaning is refused" {
  bad = each(F64.nan(), F64.infinity(), -F64.infinity())
  expect invert(sine, [1.0, bad]) fails :time(1)
  expect invert(sine, [1.0], [:point(Complex(0.0, bad))]) fails :singularity(0, 0)
  expect invert(sine, [1.0], [:row(0.0, bad)]) fails :singularity(0, 0)
  expect invert(sine, [1.0], [:row(bad, 1.0)]) fails :singularity(0, 0)
  for delay in [Delay { time: bad }, Delay { time: -1.0 }, Delay { time: 1.0, weight: bad }] {
    expect invert(sine, [1.0], delays: [Delay { time: 0.0 }, delay]) fails :delay(0, 1)
  }

  for tolerance in [
    Tolerance { absolute: bad },
    Tolerance { relative: bad },
    Tolerance { absolute: -1.0 },
  ] {
    expect invert(sine, [1.0], options: Options { tolerance }) fails :tolerance
  }

  expect invert(sine, [1.0], options: Options { max_evaluations: 255 }) fails :max_evaluations
  expect "{InvalidInput.time(1)}" == "time 1 isn't finite"
}

test "a limit of ten million is accepted, and one more is refused" {
  answer = invert(s => 1 / (s + 1), [1.0], options: Options { max_evaluations: 10_000_000 })[0]
  expect_about(answer, 0.36787944)

  options = Options { max_evaluations: each(10_000_001, Int.max_value()) }
  expect invert(sine, [], options: options) fails :max_evaluations
  expect invert(square_wave, [1.5], square_wave_poles, options: options) fails :max_evaluations
  expect invert_sum([], [], options) fails :max_evaluations
  expect "{InvalidInput.max_evaluations}" == "max_evaluations has to be from 256 to 10,000,000"
}

test "a slab that takes hours to heat starts at 0, when its times are in seconds" {
  pulse = [Delay { time: 0.0 }, Delay { time: 3_000.0, weight: -1.0 }]
  [start, switch_off] = invert(s => 1 / (s * (1e4 * s).sqrt().cosh()), [0.0, 3e3], delays: pulse)
    else panic("two times")

  // The second value is from mpmath.
  expect start.verdict is :unconfirmed and start.value.is_near(0.0, start.error)
  expect switch_off.verdict is :unconfirmed
  expect switch_off.value.is_near(0.39319618278091223, switch_off.error)
}
