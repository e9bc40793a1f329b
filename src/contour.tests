import ./pairs { Pair, square_wave_poles }
import ./singularities { growth_rate }

fn plan_for(time: F64, singularities: [Singularity], max_evaluations: Int = 4_000) -> Contour? {
  Contour.plan(Band.containing(time, growth_rate(singularities)), singularities, max_evaluations)
}

test "the contour recovers each known pair, to within its error estimate" {
  pair = each(Pair.all)
  for time in [0.003, 0.5, 0.999, 1.0, 7.3, 40.0] {
    var contour = plan_for(time, pair.singularities()) else panic("it can be enclosed")
    estimate = contour.estimate(s => pair.transform(s), time)
    exact = pair.inverse(time)
    expect estimate.value.is_near(exact, estimate.error)
    expect estimate.error < 1e-10 * max(1.0, exact.abs())
  }
}

// Returns how many times the closed path through the points and their mirror images goes round.
fn winding_number(upper_half: [Complex], center: Complex) -> F64 {
  path = upper_half.reversed().map(point => point.conj()) + upper_half.list()
  var angle = 0.0
  for i, point in path {
    angle += ((path[(i + 1) % path.size] - center) / (point - center)).arg()
  }

  angle / (2.0 * pi)
}

// Expects the points that are evaluated to go once round each place, and round the origin.
fn expect_encloses(take contour: Contour, places: [Complex], time: F64) {
  var visited = List<Complex>()
  _ = contour.estimate(s => {
    visited.push(s)
    Complex(0.0)
  }, time)

  visited.sort_by(s => s.im)

  // The nodes stop where exp(s t) is below rounding, and from there the curve runs on to the left.
  last = visited.last() else panic("a contour has nodes")
  rightmost = max(0.0, places.map(place => place.re).max() else 0.0)
  expect ((last.re - rightmost) * time).exp() < F64.epsilon()
  visited.push(Complex(-1e9 / time, last.im))

  for place in places + [Complex(0.0)] { expect winding_number(visited, place).is_near(1.0, 1e-9) }
}

test "the points that are evaluated go once round each declared point" {
  places = [Complex(each(-3.0, 0.0, 0.4), each(-9.0, 0.0, 2.0)), Complex(each(-1.0, 1.5), 5.0)]
  time = each(0.01, 1.0, 15.9)
  singularities = places.map(place => Singularity.point(place))
  expect_encloses(plan_for(time, singularities) else panic("it can be enclosed"), places, time)
}

// A coordinate times the time. Cubing it gives sizes from 0.001 to 1,000, of either sign.
type Root = Int where -100 <= it <= 100
type Roots = List<(Root, Root)> where it.size <= 4
type Sixteenths = Int where -15_000 <= it <= 15_000
type Limit = Int where 256 <= it <= 4_000

test "any contour goes once round each declared point, and only a high point rules one out" (
  roots: Roots,
  log_time: Sixteenths,
  limit: Limit,
) {
  time = 2.0.pow(F64(log_time) / 16.0)
  places = roots.map(((re, im)) => Complex(F64(re).powi(3), F64(im).powi(3)) / (1_000.0 * time))
  top = places.map(place => place.im.abs() * time).max() else 0.0
  if plan_for(time, places.map(place => Singularity.point(place)), limit) is some(contour) {
    expect top <= F64(limit) / 10.0
    expect_encloses(contour, places, time)
  } else {
    expect top > F64(limit - 1) / 20.0
  }
}

test "there's no contour round an endless row, or a point that's too high for the limit" {
  expect plan_for(0.001, square_wave_poles) is none
  expect plan_for(0.001, [:point(Complex(0.0)), :row(0.0, 1e-9)]) is none
  expect plan_for(0.9, [:point(Complex(-1.0, 400.0))]) is not none
  expect plan_for(0.9, [:point(Complex(-1.0, 401.0))]) is none
  expect plan_for(0.9, [:point(Complex(-1.0, -401.0))]) is none
  expect plan_for(1e300, [:point(Complex(0.0, 1e300))]) is none
}

test "a contour that never settles stops at its limit" {
  limit = each(140, 279, 280, 1_000)
  var contour = plan_for(1.0, [], limit) else panic("it can be enclosed")
  var evaluations = 0
  estimate = contour.estimate(s => {
    evaluations += 1
    if s.im < 3.0 { 1 / s } else { -1 / s }  // Every contour has to cross this break.
  }, 1.0)

  expect limit / 2 < evaluations <= limit
  expect estimate.error > 1e-6
}
