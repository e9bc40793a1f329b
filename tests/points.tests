// Declared points that are too high for the contour, while they last and once they've died away.

import laplace { Complex, Options, Singularity }
import ./helpers/checks { expect_about, expect_within_error }
import ./helpers/transforms { damped_cosine, sine, unit_pole }

test "the contour is skipped once a point is too high for it, unless it's allowed more nodes" {
  [early, late] = laplace.invert(sine, [1_000.0, 1_100.0], unit_pole) else panic("two times")
  expect_within_error(early, 1_000.0.sin())
  expect late.method is :series and late.verdict is :unconfirmed
  expect late.value.is_near(1_100.0.sin(), late.error)

  options = Options { max_evaluations: 50_000 }
  expect_within_error(
    laplace.invert(sine, [1_100.0], unit_pole, options: options)[0],
    1_100.0.sin(),
  )
}

test "an oscillation that neither method can reach has no value" {
  answer = laplace.invert(sine, [1e9], unit_pole)[0]
  expect answer.value.is_nan() and answer.error == F64.infinity() and answer.verdict is :doubtful
}

test "an oscillation that's too high for the contour is followed until it has died away" {
  // The decay rates put the moment at which it's left out in each part of a band.
  (decay, frequency) = (each(1.0, 1.2, 1.45, 1.7), 100.0)
  times = List.filled_by(40, i => 16.0 * 1.15.powi(i))
  poles: List<Singularity> = [:point(Complex(-decay, frequency))]
  for answer in laplace.invert(s => damped_cosine(s, decay, frequency), times, poles) {
    exact = (-decay * answer.time).exp() * (frequency * answer.time).cos()
    expect answer.value.is_near(exact, answer.error)
    expect answer.verdict is :unconfirmed
  }
}

// The response of a chain of equal resonators, which swells until time `order` and then dies away.
fn resonators(s: Complex, order: Int) -> Complex {
  ((s + Complex(1.0, 50.0)).pow(-F64(order)) + (s + Complex(1.0, -50.0)).pow(-F64(order))) / 2
}

test "a repeated pole isn't taken to have died away while its power of time keeps it up" {
  order = each(1, 4, 20, 60, 100, 250, 900)
  times = [100.0, 128.0, 200.0, 256.0, 600.0, 1_024.0, 5_000.0]
  pole = Complex(-1.0, each(50.0, -50.0))
  for answer in laplace.invert(s => resonators(s, order), times, [:point(pole)]) {
    t = answer.time
    log_size = List.filled_by(order - 1, k => (t / F64(k + 1)).ln()).sum() - t
    expect answer.value.is_near(log_size.exp() * (50.0 * t).cos(), answer.error)
    if order <= 20 { expect answer.verdict is :unconfirmed }
  }
}

test "a pole that's repeated thousands of times is doubtful at its peak, and 0 long after it" {
  [peak, after] = laplace.invert(
    s => resonators(s, 5_000),
    [5_000.0, 1e6],
    [:point(Complex(-1.0, 50.0))],
  ) else panic("two times")
  expect peak.verdict is :doubtful and peak.error > 0.005
  expect after.verdict is :unconfirmed and after.value.is_near(0.0, after.error)
}

test "a long-faded oscillation does no harm, though the formula overflows at its frequency" {
  // A slab is heated through a circuit that rings for a microsecond.
  slab = laplace.invert(s => 1 / (s * s.sqrt().cosh()), [1.0])[0]
  driven = laplace.invert(
    s => 101e14 / (((s + 1e7) * (s + 1e7) + 1e16) * s * s.sqrt().cosh()),
    [1.0],
    [:point(Complex(-1e7, 1e8))],
  )[0]

  expect_about(driven, slab.value, :unconfirmed)
}
