import ./src/pairs { Pair, square_wave, square_wave_poles }
import ./tests/helpers/checks { expect_about, expect_within_error }
import ./tests/helpers/transforms { charging, damped_cosine, sine, unit_pole }

test "each known pair is trusted, and is within its error estimate" {
  pair = each(Pair.all)
  times = List.filled_by(60, i => 0.001 * 1.2.powi(i))
  for answer in invert(s => pair.transform(s), times, pair.singularities()) {
    expect_within_error(answer, pair.inverse(answer.time))
  }
}

test "unsorted, repeated and negative times each get their own answer" {
  times = [3.0, -1.0, 0.01, 3.0, 700.0, 0.5]
  answers = invert(s => 1 / (s * s), times)
  expect answers.map(answer => answer.time) == times.list()
  for answer in answers { expect_within_error(answer, max(answer.time, 0.0)) }
  expect invert(sine, []).is_empty()
}

type Tick = Int where -20 <= it <= 400
type Ticks = List<Tick> where it.size <= 8

test "a time's answer doesn't depend on the other times" (ticks: Ticks) {
  // Its high-order pole makes some times in a band need more nodes than others.
  times = ticks.map(tick => F64(tick) / 7.0)
  for i, answer in invert(s => (s + 1).pow(-40.0), times) {
    expect "{answer}" == "{invert(s => (s + 1).pow(-40.0), [times[i]])[0]}"
  }
}

test "a term gets the answers that it would by itself, with the caller's options" {
  options = Options {
    max_evaluations: each(256, 3_000, 50_000),
    tolerance: Tolerance { absolute: each(1e-8, 0.0), relative: 0.0 },
  }

  (times, delays) = ([0.5, 1.0, 20.0, 100.0, 1_100.0], [Delay { time: 1.0, weight: 3.0 }])
  term = Term { transform: sine, singularities: unit_pole, delays }
  expect "{invert_sum([term], times, options)}"
    == "{invert(sine, times, unit_pole, delays, options)}"
}

// The busy period of an M/M/1 queue at a load of 0.8. Its terms cancel when s is large.
fn busy_period(s: Complex) -> Complex {
  spread = 2.0 * 0.8.sqrt()
  (1.8 + s - (s + 1.8 - spread).sqrt() * (s + 1.8 + spread).sqrt()) / 1.6
}

test "a formula that loses digits far out isn't chased there" {
  // The exact values are from mpmath's Bessel function.
  (time, exact) =
    each((0.3, 0.6039804526387625), (0.7, 0.3430035109813053), (30.0, 0.0014425066105383858))
  var count = 0
  answers = invert(
    s => {
      count += 1
      busy_period(s)
    },
    [time],
  )

  expect_within_error(answers[0], exact)
  expect count < 2_000
}

test "the error estimate allows for a formula that loses digits near the origin" {
  // This is the chance of a longer wait in the same queue, by the Pollaczek-Khinchine formula.
  times = List.filled_by(120, i => 80.0 * 1.04.powi(i))
  for answer in invert(s => (1 - 0.2 * s / (s - 0.8 + 0.8 / (1 + s))) / s, times) {
    expect_within_error(answer, 0.8 * (-0.2 * answer.time).exp())
  }
}

test "times at the ends of the floats' range are right or doubtful" {
  for answer in invert(s => 1 / s, [1e-300, 1e300]) { expect_within_error(answer, 1.0) }
  for answer in invert(s => 1 / s, [5e-324, 1e-308, F64.max_value()]) {
    if answer.verdict is not :doubtful { expect_within_error(answer, 1.0) }
  }

  expect invert(s => 1 / (s - 1), [710.0], [:point(Complex(1.0))])[0].verdict is :doubtful
}

test "no copies, or a copy with no weight, add up to zero" {
  expect invert(sine, [1.0], delays: [])[0].value == 0.0
  expect invert(sine, [1e9], unit_pole, [Delay { time: 0.0, weight: 0.0 }])[0].value == 0.0
}

test "a sum is only as sure as its weakest copy" {
  copies = [Delay { time: 0.0 }, Delay { time: 1_000.0 }]
  answer = invert(sine, [1_100.0], unit_pole, copies)[0]
  expect answer.method is :mixed and answer.verdict is :unconfirmed
  expect answer.value.is_near(1_100.0.sin() + 100.0.sin(), answer.error)

  opposed = [Delay { time: 0.0 }, Delay { time: 0.0, weight: -1.0 }]
  expect invert(sine, [20.0], delays: opposed)[0].verdict is :doubtful
}

test "a copy's error and disagreement are scaled by the size of its weight" {
  weight = each(1e6, -1e6, 1e-6, -1e-6)
  plain = invert(sine, [30.0], unit_pole)[0]
  scaled = invert(sine, [30.0], unit_pole, [Delay { time: 0.0, weight }])[0]
  expect_within_error(scaled, weight * 30.0.sin())
  expect (scaled.error / plain.error).is_near(weight.abs(), 0.01 * weight.abs())
  expect plain.disagreement > 0.0 and scaled.disagreement == weight.abs() * plain.disagreement
}

test "the disagreements and errors of a sum's parts add up, whatever their signs and order" {
  // The pole isn't declared, so the contour misses it, and is out by the whole of each sine.
  copies = [
    Delay { time: 0.0, weight: each(2.0, -2.0) },
    Delay { time: 1.0, weight: each(3.0, -3.0) },
  ]

  delays = each(copies.list(), copies.reversed())
  gap = 2.0 * 31.0.sin().abs() + 3.0 * 30.0.sin().abs()
  as_copies = invert(sine, [31.0], delays: delays)[0]
  expect as_copies.disagreement.is_near(gap, 1e-6) and as_copies.error.is_near(gap, 1e-6)
  expect as_copies.verdict is :doubtful

  terms = delays.map(delay => Term { transform: sine, delays: [delay] })
  expect invert_sum(terms, [31.0]) == [as_copies]
}

type Small = Int where 0 <= it <= 12
data Mode { decay: Small, frequency: Small, delay: Small, weight: Small }
type Modes = List<Mode> where it.size <= 4

fn Mode.term(self) -> Term {
  (decay, frequency) = (F64(@decay - 1) / 16.0, F64(@frequency) / 4.0)
  Term {
    transform: damped_cosine(_, decay, frequency),
    singularities: [:point(Complex(-decay, frequency))],
    delays: [Delay { time: F64(@delay), weight: F64(@weight - 5) }],
  }
}

fn Mode.value_at(self, time: F64) -> F64 {
  t = time - F64(@delay)
  if t < 0.0 { return 0.0 }
  F64(@weight - 5) * (-F64(@decay - 1) / 16.0 * t).exp() * (F64(@frequency) / 4.0 * t).cos()
}

test "a sum of delayed oscillations matches its closed form" (modes: Modes, ticks: Ticks) {
  times = ticks.map(tick => F64(tick) / 8.0)
  answers = invert_sum(modes.map(mode => mode.term()), times)
  expect answers.map(answer => answer.time) == times
  for answer in answers {
    expect answer.value.is_near(modes.sum(mode => mode.value_at(answer.time)), answer.error)
    is_at_a_start = modes.any(mode => F64(mode.delay) == answer.time and mode.weight != 5)
    expect answer.verdict == if is_at_a_start { :unconfirmed } else { :trusted }
  }
}

test "a term that hasn't started leaves the answer as it is without it" (modes: Modes, tick: Tick) {
  time = F64(tick) / 32.0
  started = modes.filter(mode => F64(mode.delay) <= time)
  with_all = invert_sum(modes.map(mode => mode.term()), [time])
  expect with_all == invert_sum(started.map(mode => mode.term()), [time])
}

test "one term's endless row costs the contour only once that term has started" {
  wave = Term {
    transform: square_wave,
    singularities: square_wave_poles,
    delays: [Delay { time: 5.0 }],
  }

  [before, after] =
    invert_sum([Term { transform: charging }, wave], [4.0, 5.5]) else panic("two times")
  expect before.method is :contour
  expect_within_error(before, 1.0 - (-4.0).exp())
  expect after.method is :mixed and after.verdict is :unconfirmed
  expect after.value.is_near(2.0 - (-5.5).exp(), after.error)
}

test "a refusal says which term is at fault" {
  early = Term { transform: sine, delays: [Delay { time: -1.0 }] }
  expect invert_sum([Term { transform: charging }, early], []) fails :delay(1, 0)
  expect invert_sum([], [F64.nan()]) fails :time(0)

  lost = Term { transform: sine, singularities: [:point(Complex(F64.nan()))] }
  expect invert_sum([Term { transform: charging }, lost], []) fails :singularity(1, 0)
}

test "input that has no meaning is refused" {
  bad = each(F64.nan(), F64.infinity(), -F64.infinity())
  expect invert(sine, [1.0, bad]) fails :time(1)
  expect invert(sine, [1.0], [:point(Complex(0.0, bad))]) fails :singularity(0, 0)
  expect invert(sine, [1.0], [:row(0.0, bad)]) fails :singularity(0, 0)
  expect invert(sine, [1.0], [:row(bad, 1.0)]) fails :singularity(0, 0)
  for delay in [Delay { time: bad }, Delay { time: -1.0 }, Delay { time: 1.0, weight: bad }] {
    expect invert(sine, [1.0], delays: [Delay { time: 0.0 }, delay]) fails :delay(0, 1)
  }

  for tolerance in [
    Tolerance { absolute: bad },
    Tolerance { relative: bad },
    Tolerance { absolute: -1.0 },
  ] {
    expect invert(sine, [1.0], options: Options { tolerance }) fails :tolerance
  }

  expect invert(sine, [1.0], options: Options { max_evaluations: 255 }) fails :max_evaluations
  expect "{InvalidInput.time(1)}" == "time 1 isn't finite"
}

test "a limit of ten million is accepted, and one more is refused" {
  answer = invert(s => 1 / (s + 1), [1.0], options: Options { max_evaluations: 10_000_000 })[0]
  expect_about(answer, 0.36787944)

  options = Options { max_evaluations: each(10_000_001, Int.max_value()) }
  expect invert(sine, [], options: options) fails :max_evaluations
  expect invert(square_wave, [1.5], square_wave_poles, options: options) fails :max_evaluations
  expect invert_sum([], [], options) fails :max_evaluations
  expect "{InvalidInput.max_evaluations}" == "max_evaluations has to be from 256 to 10,000,000"
}
