// Delayed copies of a function, and the margin after a delay.

import laplace { Answer, Delay, Options, Tolerance }
import /src/pairs { Pair }
import ./helpers/checks { expect_about, expect_nothing, expect_within_error }
import ./helpers/transforms { charging }

test "before its delay a function is exactly zero, and its transform isn't evaluated" {
  times = [-1.0, 0.0, 1.0, 2.0.nextafter(0.0)]
  answers = laplace.invert(_ => panic("it hasn't started"), times, delays: [Delay { time: 2.0 }])
  for answer in answers { expect_nothing(answer) }
}

test "a later copy changes nothing before its delay" {
  early = Delay { time: 0.25 }
  late = Delay { time: 2.0, weight: 1e300 }
  times = [0.1, 1.0, 1.999, 2.0.nextafter(0.0)]
  alone = laplace.invert(charging, times, delays: [early])
  expect laplace.invert(charging, times, delays: each([early, late], [late, early])) == alone
}

test "a pulse is right on both sides of each edge" {
  pulse = [Delay { time: 1.0, weight: 5.0 }, Delay { time: 3.0, weight: -5.0 }]
  times = [3.0 + 1e-12, 0.5, 1.0 + 1e-12, 2.0, 3.0 - 1e-12, 9.0]
  for answer in laplace.invert(s => 1 / s, times, delays: pulse) {
    expect_within_error(answer, if 1.0 < answer.time < 3.0 { 5.0 } else { 0.0 })
  }
}

test "a delay that's left in the transform is doubtful before it has passed" {
  for answer in laplace.invert(s => (-2 * s).exp() / s, [0.01, 0.5, 1.9, 2.0]) {
    expect answer.verdict is :doubtful
  }
}

// The margin.

test "a time that rounds to just after a delay gets the answer at the delay" {
  options = Options { tolerance: Tolerance { absolute: 1e-4, relative: 1e-4 } }
  [at, rounded, later] = laplace.invert(
    s => (1 + 1 / s).ln(),
    [0.3, 0.1 * 3.0, 0.4],
    [],
    [Delay { time: 0.3 }],
    options,
  ) else panic("three times")

  expect at.value.is_near(1.0, 1e-6) and at.method is :initial_value and at.verdict is :unconfirmed
  expect rounded == Answer { ..at, time: 0.30000000000000004 }
  expect_about(later, 0.95162582)
}

test "a formula that cancels to 0 just after its delay isn't trusted to be 0" {
  delays = [Delay { time: 0.009 }]
  answer = laplace.invert(s => (s + 2).ln() - (s + 1).ln(), [0.003 * 3.0], delays: delays)[0]
  expect answer.value.is_near(1.0, answer.error) and answer.verdict is not :trusted
}

test "a time that rounds to just after one delay is still an ordinary time for another" {
  pulse = [Delay { time: 0.0 }, Delay { time: 0.3, weight: -1.0 }]
  answer = laplace.invert(s => 1 / (s + 1), [0.1 * 3.0], delays: pulse)[0]
  expect answer.value.is_near(-0.25918178, 1e-8)
  expect answer.method is :mixed and answer.verdict is :unconfirmed
}

test "there's no margin before a delay, far after it, or for a delay of 0" {
  [before, after] = laplace.invert(
    s => 1 / (s + 1),
    [0.3 * 3.0, 0.9 + 1e-12],
    [],
    [Delay { time: 0.9 }],
  ) else panic("two times")
  expect before.value == 0.0 and before.error == 0.0 and before.verdict is :trusted
  expect_about(after, 1.0)

  fast = laplace.invert(s => 1 / (s + 1e20), [1e-20])[0]
  expect_about(fast, 0.36787944)
}

// A delay is this many of its last digit, so that counting digits in Ints says where the margin is.
type Mantissa = Int where 1 << 52 <= it <= (1 << 53) - 12

type Exponent = Int where -1_074 <= it <= 900

test "a time near a delay is before it, at it or after it, to the last digit" (
  mantissa: Mantissa,
  exponent: Exponent,
  pair: Pair,
) {
  delays = [Delay { time: F64(mantissa).ldexp(exponent) }]
  for digits in -2..=11 {
    time = F64(mantissa + digits).ldexp(exponent)
    is_at_it = 0 <= digits * 1_000_000_000_000_000 <= mantissa
    age = if is_at_it { 0.0 } else { F64(digits).ldexp(exponent) }
    answer = laplace.invert(s => pair.transform(s), [time], pair.singularities(), delays)[0]
    undelayed = laplace.invert(s => pair.transform(s), [age], pair.singularities())[0]
    expect "{answer}" == "{Answer { ..undelayed, time }}"
    if digits < 0 { expect answer.value == 0.0 and answer.error == 0.0 }
    if is_at_it { expect answer.verdict is not :trusted }
  }
}
