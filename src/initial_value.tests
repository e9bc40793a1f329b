import ./pairs { Pair, square_wave }
import ./singularities { growth_rate }

fn finds(transform: fn(Complex) -> Complex, exact: F64, within: F64) -> Bool {
  estimate = initial_value(transform, 0.0)
  estimate.value.is_near(exact, estimate.error) and estimate.error <= within
}

test "each known pair starts where it should, or has no value if it's unbounded" {
  pair = each(Pair.all)
  estimate = initial_value(s => pair.transform(s), growth_rate(pair.singularities()))
  if pair is :inverse_root | :logarithm {
    expect estimate.value.is_nan()
  } else {
    expect estimate.value.is_near(pair.inverse(1e-90), estimate.error + 1e-80)
    expect estimate.error < 1e-12
  }
}

test "the start is found at any time scale" {
  rate = each(1e-12, 1.0, 1e12)
  expect finds(s => 1 / (s + rate), 1.0, 1e-12)
  expect finds(s => 1 / (s + 1) + 1 / (s + rate), 2.0, 1e-12)
  expect finds(s => rate / (s * (s + rate)), 0.0, 1e-12)
  expect finds(s => 1 / (s + (rate * s).sqrt()), 1.0, 1e-12)
}

test "the start is found for formulas that break down far out" {
  expect finds(s => (1 + 1 / s).ln(), 1.0, 1e-4)
  expect finds(s => 1 - s / (s + 1), 1.0, 1e-4)
  expect finds(s => 1 / (s * s.sqrt().cosh()), 0.0, 1e-8)
  expect finds(s => (-1000 * s.sqrt()).exp() / s, 0.0, 0.0)
  expect finds(square_wave, 1.0, 1e-12)
}

test "a fast part counts, though the samples settle on the slow part before they reach it" {
  (rate, weight) = (each(1e7, 1e11, 1e19, 1e30), each(1.0, -0.5, 1e-9, 1e6))
  within = 1e-12 * max(1.0, weight)
  expect finds(s => 1 / s + weight / (s + rate), 1.0 + weight, within)
  expect finds(s => 1 / s + weight * s / (s * s + rate * rate), 1.0 + weight, within)
  expect finds(s => (1 + weight * (-rate / s).exp()) / s, 1.0 + weight, within)
}

test "the wandering of lost digits isn't taken for a fast part" {
  for k in 0..200 {
    rate = 1.05.powi(k)
    expect initial_value(s => (1 + rate / s).ln() / rate, 0.0).value.is_near(1.0, 1e-4)
  }
}

test "there's no value if the samples settle, and then leave for good" {
  expect initial_value(s => 1 / s + 1e-20 / s.sqrt(), 0.0).value.is_nan()
  expect initial_value(s => 1 / s + 1 / (s + 1e50), 0.0).value.is_nan()
}

test "a part that's lost to overflow far out still counts" {
  weight = each(1.0, -0.5)
  expect finds(
    s => 1 / s + weight * s.pow(7.0) / (s.pow(4.0) * s.pow(4.0) + 1),
    1.0 + weight,
    1e-12,
  )
}

// The temperature at some depth below the heated face of a slab. It starts at 0, and the formula
// overflows once s times the slab's time scale passes about 500,000.
fn slab(s: Complex, depth: F64, time_scale: F64) -> Complex {
  root = (s * time_scale).sqrt()
  ((1.0 - depth) * root).cosh() / (s * root.cosh())
}

fn is_right_or_unknown(estimate: Estimate, exact: F64) -> Bool {
  estimate.error == F64.infinity() or estimate.value.is_near(exact, estimate.error)
}

test "a level isn't taken for the start if the samples are leaving it when the formula overflows" {
  expect is_right_or_unknown(initial_value(s => 1 / (s + 1) + slab(s, 0.05, 1e-9), 0.0), 1.0)
  expect is_right_or_unknown(initial_value(s => slab(s, 0.05, 1e-20), 0.0), 0.0)
}

test "a turning point isn't taken for the start if the samples go on creeping away from it" {
  expect is_right_or_unknown(initial_value(s => 1 / (s + 1) + 1e-7 * s.pow(-1.01), 0.0), 1.0)
  expect initial_value(s => 1 / (s + 1) + 1e-7 * s.ln() / s, 0.0).value.is_nan()
}
