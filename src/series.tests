import ./pairs { Pair, square_wave, square_wave_poles }
import ./singularities { growth_rate }

fn plan_for(time: F64, singularities: [Singularity], max_evaluations: Int = 4_000) -> Series? {
  Series.for_band(Band.containing(time, growth_rate(singularities)), singularities, max_evaluations)
}

test "the series recovers each known pair, to within its error estimate" {
  pair = each(Pair.all)
  for time in [0.003, 0.5, 0.999, 1.0, 7.3, 40.0] {
    var series = plan_for(time, pair.singularities()) else panic("it's in reach")
    estimate = series.estimate(s => pair.transform(s), time)
    exact = pair.inverse(time)
    expect estimate.value.is_near(exact, estimate.error)
    expect estimate.error < 1e-8 * max(1.0, exact.abs())
  }
}

test "the series follows a square wave, and owns up to its error beside a jump" {
  var series = plan_for(2.0, square_wave_poles) else panic("it's in reach")
  for (time, exact) in [(2.5, 1.0), (3.5, -1.0)] {
    estimate = series.estimate(square_wave, time)
    expect estimate.value.is_near(exact, estimate.error) and estimate.error < 1e-8
  }

  for gap in [1e-9, 1e-3, 3e-3, 1e-2, 3e-2] {
    estimate = series.estimate(square_wave, 3.0 - gap)
    expect estimate.value.is_near(1.0, estimate.error)
  }
}

test "the series declines an oscillation that it can't reach, unless that has died away" {
  expect plan_for(1e5, [:point(Complex(0.0, 1.0))]) is none
  expect plan_for(1e300, [:point(Complex(0.0, 1e300))]) is none
  expect plan_for(1e3, square_wave_poles) is none
  expect plan_for(1.0, [], 224) is none
  expect plan_for(1e5, [:point(Complex(-0.1, 1.0))]) is not none

  // This one is steady, but the growth beside it has left it far behind.
  expect plan_for(1e3, [:point(Complex(0.0, 100.0)), :point(Complex(0.5))]) is not none
}

// Returns the evaluations for a square wave at a jump, and the estimate there. It never settles, so
// the series goes as far as the limit lets it.
fn run_to_limit(singularities: [Singularity], limit: Int) -> (Int, Estimate) {
  var series = plan_for(1.0, singularities, limit) else panic("it's in reach")
  var evaluations = 0
  estimate = series.estimate(s => {
    evaluations += 1
    square_wave(s)
  }, 1.0)

  (evaluations, estimate)
}

test "the samples that measure faded parts count toward the limit" {
  // One is kept back each time that the row is measured, for when a sample overflows. There's room
  // to do that again at each of 2 points, but not of 50.
  (points, kept_back) = each((2, 3), (50, 1))
  faded = List.filled_by(points, i => Singularity.point(Complex(-200.0, 1e6 + F64(i))))
  spare = List.filled_by(400, i => 600 + i - run_to_limit(faded + [:row(-200.0, 9e3)], 600 + i).0)
  expect spare.min() == kept_back
}

test "the samples that measure a lasting row, and what it sets off, count toward the limit" {
  points = List.filled_by(50, i => Singularity.point(Complex(-200.0, F64(i) / 2.0)))
  expect 999 <= run_to_limit(points + [:row(-200.0, 40.0), :row(0.0, 30.0)], 1_000).0 <= 1_000
}

test "a series that never settles stops at its limit" {
  limit = each(225, 416, 417, 1_000)
  (evaluations, estimate) = run_to_limit([], limit)
  expect limit / 2 < evaluations <= limit
  expect estimate.error > 1.0
}
