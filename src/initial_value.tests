import ./pairs { Pair, square_wave }
import ./singularities { growth_rate }

fn finds(transform: fn(Complex) -> Complex, exact: F64, within: F64) -> Bool {
  estimate = initial_value(transform, 0.0)
  estimate.value.is_near(exact, estimate.error) and estimate.error <= within
}

test "each known pair starts where it should, or has no value if it's unbounded" {
  pair = each(Pair.all)
  estimate = initial_value(s => pair.transform(s), growth_rate(pair.singularities()))
  if pair is :inverse_root | :logarithm {
    expect estimate.value.is_nan()
  } else {
    expect estimate.value.is_near(pair.inverse(1e-90), estimate.error + 1e-80)
    expect estimate.error < 1e-12
  }
}

test "the start is found at any time scale" {
  rate = each(1e-12, 1.0, 1e12)
  expect finds(s => 1 / (s + rate), 1.0, 1e-12)
  expect finds(s => 1 / (s + 1) + 1 / (s + rate), 2.0, 1e-12)
  expect finds(s => rate / (s * (s + rate)), 0.0, 1e-12)
  expect finds(s => 1 / (s + (rate * s).sqrt()), 1.0, 1e-12)
}

test "the start is found for formulas that break down far out" {
  expect finds(s => (1 + 1 / s).ln(), 1.0, 1e-4)
  expect finds(s => 1 - s / (s + 1), 1.0, 1e-4)
  expect finds(s => 1 / (s * s.sqrt().cosh()), 0.0, 1e-8)
  expect finds(s => (-1000 * s.sqrt()).exp() / s, 0.0, 0.0)
  expect finds(square_wave, 1.0, 1e-12)
}

test "a fast part counts, though the samples settle on the slow part before they reach it" {
  (rate, weight) = (each(1e7, 1e11, 1e19, 1e30), each(1.0, -0.5, 1e-9, 1e6))
  within = 1e-12 * max(1.0, weight)
  expect finds(s => 1 / s + weight / (s + rate), 1.0 + weight, within)
  expect finds(s => 1 / s + weight * s / (s * s + rate * rate), 1.0 + weight, within)
  expect finds(s => (1 + weight * (-rate / s).exp()) / s, 1.0 + weight, within)
}

test "the wandering of lost digits isn't taken for a fast part" {
  for k in 0..200 {
    rate = 1.05.powi(k)
    expect initial_value(s => (1 + rate / s).ln() / rate, 0.0).value.is_near(1.0, 1e-4)
  }
}

test "there's no value if the samples settle, and then leave for good" {
  expect initial_value(s => 1 / s + 1e-20 / s.sqrt(), 0.0).value.is_nan()
  expect initial_value(s => 1 / s + 1 / (s + 1e50), 0.0).value.is_nan()
}

test "a part that's lost to overflow far out still counts" {
  weight = each(1.0, -0.5)
  expect finds(
    s => 1 / s + weight * s.pow(7.0) / (s.pow(4.0) * s.pow(4.0) + 1),
    1.0 + weight,
    1e-12,
  )
}

// The temperature at some depth below the heated face of a slab. It starts at 0, and the formula
// overflows once s times the slab's time scale passes about 500,000.
fn slab(s: Complex, depth: F64, time_scale: F64) -> Complex {
  root = (s * time_scale).sqrt()
  ((1.0 - depth) * root).cosh() / (s * root.cosh())
}

fn is_right_or_unknown(estimate: Estimate, exact: F64) -> Bool {
  estimate.error == F64.infinity() or estimate.value.is_near(exact, estimate.error)
}

test "a level isn't taken for the start if the samples are leaving it when the formula overflows" {
  expect is_right_or_unknown(initial_value(s => 1 / (s + 1) + slab(s, 0.05, 1e-9), 0.0), 1.0)
  expect is_right_or_unknown(initial_value(s => slab(s, 0.05, 1e-20), 0.0), 0.0)
}

test "a turning point isn't taken for the start if the samples go on creeping away from it" {
  expect is_right_or_unknown(initial_value(s => 1 / (s + 1) + 1e-7 * s.pow(-1.01), 0.0), 1.0)
  expect initial_value(s => 1 / (s + 1) + 1e-7 * s.ln() / s, 0.0).value.is_nan()
}

type Decade = Int where -30 <= it <= 0
type Hundredths = Int where 1 <= it <= 99
type Faintness = Int where 0 <= it <= 9

// Each of these starts at 0, and is slow to show it.
type Creep = heat(Hundredths) | heat_flow(Hundredths) | power(Hundredths) | logarithm

fn Creep.transform(self, s: Complex, time_scale: F64) -> Complex {
  match self {
    :heat(depth) => slab(s, F64(depth) / 100.0, time_scale)
    :heat_flow(depth) => (s * time_scale).sqrt() * slab(s, F64(depth) / 100.0, time_scale)
    :power(exponent) => (1 + s * time_scale).pow(-F64(exponent) / 100.0) / s
    :logarithm => 1 / (s * (2 + s * time_scale).ln())
  }
}

test "a start is right or unknown, whatever creeps up beside a decay" (
  creep: Creep,
  scale: Decade,
  faintness: Faintness,
  is_negative: Bool,
) {
  // A weight of -1 would cancel the decay, and the formula wouldn't keep its digits.
  weight = 10.0.powi(-faintness) * if is_negative { -0.5 } else { 1.0 }
  estimate = initial_value(s => 1 / (s + 1) + weight * creep.transform(s, 10.0.powi(scale)), 0.0)

  // The last 1e-13 of a creep moves each sample by little more than rounding does.
  expect is_right_or_unknown(estimate, 1.0) or estimate.value.is_near(1.0, 1e-13)
}

type Unit = Int where -300 <= it <= 300

test "a start is found whatever the unit of time is" (unit: Unit) {
  scale = 10.0.pow(F64(unit) / 10.0)
  expect finds(s => slab(s, 1.0, scale), 0.0, 1e-8)
  expect finds(s => 1 / s - slab(s, 1.0, scale), 1.0, 1e-8)
  expect finds(s => (s * scale).sqrt() * slab(s, 1.0, scale), 0.0, 1e-8)
  expect finds(s => scale * (s * scale).pow(11.0) / (s * scale + 1).pow(12.0), 1.0, 1e-8)
}

test "a formula that overflows at once stays within the limit on evaluations" {
  first_overflow = each(0.0, 1e-20, 10.0, 200.0)
  var evaluations = 0
  _ = initial_value(s => {
    evaluations += 1
    if s.re < first_overflow { 1 / s } else { Complex(F64.nan()) }
  }, 0.0)

  expect evaluations <= 64
}
