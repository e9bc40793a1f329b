// Sums of copies and of terms, with a drive or without.

import laplace { Complex, Delay, DrivenTerm, Options, Term, Tolerance }
import /src/pairs { square_wave, square_wave_poles }
import ./helpers/cable { Cable }
import ./helpers/checks { expect_about, expect_within_error }
import ./helpers/drives { drive_of, square, triangle, unit_step }
import ./helpers/transforms { charging, damped_cosine, rc, sine, step, unit_pole }

test "no copies, or a copy with no weight, add up to zero" {
  expect laplace.invert(sine, [1.0], delays: [])[0].value == 0.0
  expect laplace.invert(sine, [1e9], unit_pole, [Delay { time: 0.0, weight: 0.0 }])[0].value == 0.0
}

test "a sum is only as sure as its weakest copy" {
  copies = [Delay { time: 0.0 }, Delay { time: 1_000.0 }]
  answer = laplace.invert(sine, [1_100.0], unit_pole, copies)[0]
  expect answer.method is :mixed and answer.verdict is :unconfirmed
  expect answer.value.is_near(1_100.0.sin() + 100.0.sin(), answer.error)

  opposed = [Delay { time: 0.0 }, Delay { time: 0.0, weight: -1.0 }]
  expect laplace.invert(sine, [20.0], delays: opposed)[0].verdict is :doubtful
}

test "a copy's error and disagreement are scaled by the size of its weight" {
  weight = each(1e6, -1e6, 1e-6, -1e-6)
  plain = laplace.invert(sine, [30.0], unit_pole)[0]
  scaled = laplace.invert(sine, [30.0], unit_pole, [Delay { time: 0.0, weight }])[0]
  expect_within_error(scaled, weight * 30.0.sin())
  expect (scaled.error / plain.error).is_near(weight.abs(), 0.01 * weight.abs())
  expect plain.disagreement > 0.0 and scaled.disagreement == weight.abs() * plain.disagreement
}

test "the disagreements and errors of a sum's parts add up, whatever their signs and order" {
  // The pole isn't declared, so the contour misses it, and is out by the whole of each sine.
  copies = [
    Delay { time: 0.0, weight: each(2.0, -2.0) },
    Delay { time: 1.0, weight: each(3.0, -3.0) },
  ]

  delays = each(copies.list(), copies.reversed())
  gap = 2.0 * 31.0.sin().abs() + 3.0 * 30.0.sin().abs()
  as_copies = laplace.invert(sine, [31.0], delays: delays)[0]
  expect as_copies.disagreement.is_near(gap, 1e-6) and as_copies.error.is_near(gap, 1e-6)
  expect as_copies.verdict is :doubtful

  terms = delays.map(delay => Term { transform: sine, delays: [delay] })
  expect laplace.invert_sum(terms, [31.0]) == [as_copies]
}

test "a term gets the answers that it would by itself, with the caller's options" {
  options = Options {
    max_evaluations: each(256, 3_000, 50_000),
    tolerance: Tolerance { absolute: each(1e-8, 0.0), relative: 0.0 },
  }

  (times, delays) = ([0.5, 1.0, 20.0, 100.0, 1_100.0], [Delay { time: 1.0, weight: 3.0 }])
  term = Term { transform: sine, singularities: unit_pole, delays }
  expect "{laplace.invert_sum([term], times, options)}"
    == "{laplace.invert(sine, times, unit_pole, delays, options)}"
}

test "one term's endless row costs the contour only once that term has started" {
  wave = Term {
    transform: square_wave,
    singularities: square_wave_poles,
    delays: [Delay { time: 5.0 }],
  }

  [before, after] =
    laplace.invert_sum([Term { transform: charging }, wave], [4.0, 5.5]) else panic("two times")
  expect before.method is :contour
  expect_within_error(before, 1.0 - (-4.0).exp())
  expect after.method is :mixed and after.verdict is :unconfirmed
  expect after.value.is_near(2.0 - (-5.5).exp(), after.error)
}

// Sums with a drive.

test "a driven term and an ordinary one add up" {
  circuit = Term { transform: rc, delays: [Delay { time: 4.0, weight: 3.0 }] }
  terms = [
    DrivenTerm { term: circuit, drive: triangle },
    DrivenTerm { term: Term { transform: step } },
  ]
  answers = laplace.invert_driven_sum(terms, [2.0, 1_004.5])
  expect_about(answers[0], 1.0)
  expect_about(answers[1], 2.16045665)
}

test "a term gets the answers that it would by itself, with a drive or without" {
  (times, delays) = ([0.5, 1.0, 2.0, 20.3, 700.0], [Delay { time: 1.0, weight: 3.0 }])
  term = Term { transform: rc, singularities: [:point(Complex(-1.0, 1.0))], delays }
  options = Options { max_evaluations: each(500, 20_000) }
  expect laplace.invert_driven_sum([DrivenTerm { term }], times, options)
    == laplace.invert_sum([term], times, options)
  expect laplace.invert_driven_sum([DrivenTerm { term, drive: square }], times, options)
    == laplace.invert_driven(rc, square, times, term.singularities, delays, options)
}

test "a driven term that hasn't left 0 leaves a sum as it is without it" {
  other = DrivenTerm { term: Term { transform: rc } }
  waiting = DrivenTerm {
    term: Term { transform: step },
    drive: drive_of([(0.0, 0.0), (2.0, 0.0), (3.0, 1.0)]),
  }

  times = [0.0, 1.0, 2.0]
  expect laplace.invert_driven_sum(each([other, waiting], [waiting, other]), times)
    == laplace.invert_driven_sum([other], times)
}

fn half_echoes(s: Complex) -> Complex { Cable { gain: 0.5 }.transfer(s) }

test "a driven term's row costs a sum its trust only once that term has started" {
  echoing = Term {
    transform: half_echoes,
    singularities: [:row(rightmost: -0.69, gap: 6.3)],
    delays: [Delay { time: 5.0, weight: 2.0 }],
  }

  terms = [
    DrivenTerm { term: Term { transform: rc }, drive: drive_of([(0.0, 0.0), (1.0, 1.0)]) },
    DrivenTerm { term: echoing, drive: unit_step },
    DrivenTerm { term: Term { transform: step } },
  ]

  answers = laplace.invert_driven_sum(terms, [4.0, 7.5])
  expect_about(answers[0], 1.96852857)
  expect_about(answers[1], 5.49904965, :unconfirmed)
}

// Generated sums of delayed oscillations.

type Tick = Int where -20 <= it <= 400
type Ticks = List<Tick> where it.size <= 8

type Small = Int where 0 <= it <= 12
data Mode { decay: Small, frequency: Small, delay: Small, weight: Small }
type Modes = List<Mode> where it.size <= 4

fn Mode.term(self) -> Term {
  (decay, frequency) = (F64(@decay - 1) / 16.0, F64(@frequency) / 4.0)
  Term {
    transform: damped_cosine(_, decay, frequency),
    singularities: [:point(Complex(-decay, frequency))],
    delays: [Delay { time: F64(@delay), weight: F64(@weight - 5) }],
  }
}

fn Mode.value_at(self, time: F64) -> F64 {
  t = time - F64(@delay)
  if t < 0.0 { return 0.0 }
  F64(@weight - 5) * (-F64(@decay - 1) / 16.0 * t).exp() * (F64(@frequency) / 4.0 * t).cos()
}

test "a sum of delayed oscillations matches its closed form" (modes: Modes, ticks: Ticks) {
  times = ticks.map(tick => F64(tick) / 8.0)
  answers = laplace.invert_sum(modes.map(mode => mode.term()), times)
  expect answers.map(answer => answer.time) == times
  for answer in answers {
    expect answer.value.is_near(modes.sum(mode => mode.value_at(answer.time)), answer.error)
    is_at_a_start = modes.any(mode => F64(mode.delay) == answer.time and mode.weight != 5)
    expect answer.verdict == if is_at_a_start { :unconfirmed } else { :trusted }
  }
}

test "a term that hasn't started leaves the answer as it is without it" (modes: Modes, tick: Tick) {
  time = F64(tick) / 32.0
  started = modes.filter(mode => F64(mode.delay) <= time)
  with_all = laplace.invert_sum(modes.map(mode => mode.term()), [time])
  expect with_all == laplace.invert_sum(started.map(mode => mode.term()), [time])
}
