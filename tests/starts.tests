// The value at a function's start. src/initial_value.tests has more on how it's found.

import laplace { Complex, Delay }
import ./helpers/checks { expect_about, expect_unknown }

test "exactly at a delay, the answer is the value just after it, and is unconfirmed" {
  pulse = [Delay { time: 0.0, weight: 5.0 }, Delay { time: 3.0, weight: -5.0 }]
  [rise, fall] = laplace.invert(s => 1 / s, [0.0, 3.0], delays: pulse) else panic("two times")
  expect rise.method is :initial_value and rise.verdict is :unconfirmed
  expect rise.value.is_near(5.0, rise.error)
  expect fall.method is :mixed and fall.verdict is :unconfirmed
  expect fall.value.is_near(0.0, fall.error)
  expect laplace.invert(s => 1 / s.sqrt(), [0.0])[0].verdict is :doubtful
}

test "a start is found beyond the fastest growth that's declared" {
  answer = laplace.invert(s => 1 / (s - 1e60), [0.0], [:point(Complex(1e60))])[0]
  expect answer.verdict is :unconfirmed and answer.value.is_near(1.0, answer.error)
}

test "a slab that takes hours to heat starts at 0, when its times are in seconds" {
  pulse = [Delay { time: 0.0 }, Delay { time: 3_000.0, weight: -1.0 }]
  [start, switch_off] = laplace.invert(
    s => 1 / (s * (1e4 * s).sqrt().cosh()),
    [0.0, 3e3],
    delays: pulse,
  ) else panic("two times")

  // The second value is from mpmath.
  expect start.verdict is :unconfirmed and start.value.is_near(0.0, start.error)
  expect switch_off.verdict is :unconfirmed
  expect switch_off.value.is_near(0.39319618278091223, switch_off.error)
}

test "an impulse at the start has no value there, and later times get the rest of the function" {
  answers = laplace.invert(s => s / (s + 1), [0.0, 1.0])
  expect_unknown(answers[0])
  expect_about(answers[1], -0.36787944)
}
