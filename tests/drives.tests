// What a drive means: its corners, jumps, delays and sharp edges.

import laplace { Answer, Complex, Delay }
import ./helpers/checks { expect_about, expect_nothing, expect_unknown, expect_within_error }
import ./helpers/drives { drive_of, unit_step }
import ./helpers/transforms { rc }

fn high_pass(s: Complex) -> Complex { s / (s + 1) }

test "a circuit follows a ramp, and is trusted at its corners" {
  answers = laplace.invert_driven(rc, drive_of([(1.0, 0.0), (3.0, 2.0)]), [0.5, 1.0, 2.0, 3.0, 5.0])
  for answer in answers[..2] { expect_nothing(answer) }
  for i, value in [0.36787944, 1.13533528, 1.88298036] { expect_about(answers[i + 2], value) }
}

test "until its input leaves 0, a system isn't evaluated" {
  // The jumps at time 2 cancel.
  input = drive_of(
    [(0.0, 0.0), (2.0, 0.0), (2.0, 5.0), (2.0, 0.0), (3.0, 0.0), (4.0, 1.0)],
    each(none, 9.0),
  )
  times = [-1.0, 0.0, 1.0, 2.0, 2.5, 3.0, 3.0.nextafter(4.0)]
  for answer in laplace.invert_driven(_ => panic("it's at rest"), input, times) {
    expect_nothing(answer)
  }
}

test "an input that's always 0 is exactly 0, however late" {
  input = drive_of(each([], [(0.5, 0.0)], [(1.0, 4.0)]), 1.0)
  for answer in laplace.invert_driven(rc, input, [1.0, 3e9]) { expect_nothing(answer) }
  expect_nothing(laplace.invert_driven(rc, drive_of([]), [1.0])[0])
}

test "a sawtooth jumps back at the end of each cycle, on whichever side a time has rounded" {
  sawtooth = drive_of([(0.0, 0.0), (0.1, 1.0)], 0.1)
  answers = laplace.invert_driven(high_pass, sawtooth, [0.25, 0.3, 0.1 * 3.0])
  expect_about(answers[0], 0.40005477)
  expect_about(answers[1], -0.13175038, :unconfirmed)
  expect answers[2] == Answer { ..answers[1], time: 0.1 * 3.0 }
}

test "there's no margin before a driven term's delay" {
  delays = [Delay { time: 0.9 }]
  answers = laplace.invert_driven(high_pass, unit_step, [0.3 * 3.0, 0.9], [], delays)
  expect_nothing(answers[0])
  expect_within_error(answers[1], 1.0, :unconfirmed)
}

test "at a corner with no net jump, the answer is the value just before it" {
  // This system's response is its input's slope.
  input = drive_of([(0.0, 0.0), (0.3, 0.6), (0.3, 7.0), (0.3, 0.6), (1.3, -2.4)])
  answers = laplace.invert_driven(s => s, input, [0.3, 0.1 * 3.0, 0.3 + 1e-12, 1.3, 2.0])
  for i, slope in [2.0, 2.0, -3.0, -3.0, 0.0] { expect_about(answers[i], slope) }
}

test "a response that's unbounded just after a jump has no value there" {
  [at, after] =
    laplace.invert_driven(s => s.sqrt(), drive_of([(1.0, 1.0)]), [1.0, 2.0]) else panic("two times")
  expect_unknown(at)
  expect_about(after, 0.56418958)
}

test "each delay shifts and weights the whole response, and one with no weight is left out" {
  delays = [
    Delay { time: 1.0, weight: 3.0 },
    Delay { time: 3.0, weight: -1.0 },
    Delay { time: 4.0, weight: 0.0 },
  ]
  answers = laplace.invert_driven(rc, unit_step, [0.5, 2.0, 4.0], delays: delays)
  expect_nothing(answers[0])
  expect_within_error(answers[1], -3.0 * (-1.0).expm1())
  expect_within_error(answers[2], (-1.0).expm1() - 3.0 * (-3.0).expm1())
}

test "an edge can be as sharp as a float allows" {
  expect_about(
    laplace.invert_driven(rc, drive_of([(0.0, 0.0), (1e-9, 1.0)]), [10.0])[0],
    0.99995460,
  )

  width = each(1e-9, 1e-20, 1e-200)
  edge = drive_of([(0.0, 0.0), (width, 1.0)])
  times = [0.5 * width, width, 3.0 * width, 7.0 * width, 1.0]
  for answer in laplace.invert_driven(high_pass, edge, times) {
    risen = min(answer.time, width)
    expect_within_error(answer, -(-risen).expm1() / width * (risen - answer.time).exp())
  }
}

test "a tall, narrow pulse acts as an impulse" {
  pulse = drive_of([(0.0, 0.0), (1e-15, 1e15), (2e-15, 0.0)])
  expect_about(laplace.invert_driven(rc, pulse, [1.0])[0], 0.36787944)
}

test "a narrow pulse and its opposite keep the digits of what's left" {
  // The value is from mpmath.
  corners = [(1.0, 0.0), (2.0, 0.7), (3.0, -0.7), (4.0, 0.0), (5.0, 0.0)]
  doublet = drive_of(corners.map(((time, level)) => (time.ldexp(-30), level)))
  expect_within_error(laplace.invert_driven(rc, doublet, [0.125])[0], -5.358108342841421e-19)
}
