// The points and rows that have died away by a band. The series stops short of them, but a repeated
// pole's power of time can make up for its decay, so what's left of each is measured for the error.
//
// Places here are in the band's units, with no slack.

import math { pi }
import ../band { Band }
import ../complex { Complex }
import ../singularities { Singularity, decay_by, local_place }
import ./grid { damping }

// A point is measured this share of the way to it. It isn't a round number, so that the sample
// doesn't fall on another singularity.
const approach = pi / 6.0

// Once exp(s t) would underflow there, it's measured at this real part, where that's about 1e-44.
const late_approach = -64.0 * pi

// A row is measured along a line this share of the way to it. That's nearer than for a point, since
// a pole may be well above or below the nearest sample. It was set by trial, and "the allowance for
// a faded row is as recorded" in tests/allowances.tests guards it.
const row_approach = pi / 4.5

// A gap takes at least this many steps. In longer ones, a repeated pole could hide between two.
// It was set by trial, and "a row whose poles are repeated isn't gone" in tests/ringing_rows.tests
// guards it.
const least_steps = 16.0

// Measuring goes through these lists, and `evaluations` counts them.
pub type Faded {
  band: Band,
  points: List<Complex>,
  // Each row's first gap above the frequencies that the series follows.
  rows: List<Gap>,
  // The points at which each row is measured again, which is all of them or none.
  ringings: List<Complex> = [],
}

// A gap of a row, from `start` upward. No step is longer than the row's distance from the imaginary
// axis.
type Gap { start: Complex, step: F64, count: Int }

// A part of the function that has decayed by exp(-100) when the band starts is usually far below
// rounding. That was set by trial, and "an oscillation that's too high for the contour is followed
// until it has died away" in tests/points.tests guards it.
pub fn has_faded(singularity: Singularity, band: Band) -> Bool {
  decay_by(singularity, band) > 100.0
}

// The series follows frequencies up to `top` anyway. Returns none if a row's gap has too many steps
// to measure.
pub fn Faded.plan(
  band: Band,
  singularities: [Singularity],
  top: F64,
  max_evaluations: Int,
) -> Faded? {
  var points = List<Complex>(), rows = List<Gap>()
  for singularity in singularities {
    if not has_faded(singularity, band) { continue }
    place = local_place(singularity, band)
    if singularity is :row(rightmost, gap) {
      // The count is found in the caller's units, since the band's may overflow.
      steps = gap / (band.growth_rate - rightmost)
      count = try max(steps + 1.0, least_steps).floor().to_int(1, max_evaluations)
      rows.push(Gap { start: Complex(place.re, top), step: place.im / F64(count), count })
    } else if place.im > top {
      points.push(place)
    }
  }

  Faded { band, points, rows }
}

// What's left of a row can be far stronger where it sets off a point than it is in its first gap.
// So it's measured there too, if that takes no more than this many evaluations.
pub fn Faded.add_ringings(edit self, most: F64) {
  // As Ints, this product could overflow.
  if F64(@points.size) * F64(@row_evaluations()) <= most { @ringings = @points }
}

// Returns the most evaluations that `measure_points` and `measure_rows` make between them.
pub fn Faded.evaluations(self) -> Int { @points.size + @row_evaluations() * (1 + @ringings.size) }

fn Faded.row_evaluations(self) -> Int { @rows.sum(gap => gap.evaluations()) }

pub fn Faded.measure_points(self, transform: fn(Complex) -> Complex) -> F64 {
  @points.sum(place => {
    re = approach * place.re
    if fading(re) > 0.0 { return @measure_point(transform, place, re) }

    // A pole that overflows this sample is repeated so often that its part is still 0. It's more
    // likely that the formula can't be evaluated at so high a frequency.
    size = @measure_point(transform, place, late_approach)
    if size.is_finite() { size } else { 0.0 }
  })
}

pub fn Faded.measure_rows(self, transform: fn(Complex) -> Complex) -> F64 {
  @rows.sum(gap => {
    gap.measure(@band, transform) + @ringings.sum(place => @measure_ringing(transform, gap, place))
  })
}

// A part is an integral round its singularity, whose size shows in a sample to the right of that.
fn Faded.measure_point(self, transform: fn(Complex) -> Complex, place: Complex, re: F64) -> F64 {
  radius = re - place.re
  2.0 * radius * @band.sample(transform, Complex(re, place.im)).abs() * fading(re)
}

fn Faded.measure_ringing(self, transform: fn(Complex) -> Complex, gap: Gap, place: Complex) -> F64 {
  height = gap.step * F64(gap.count)
  around = Gap { ..gap, start: Complex(gap.start.re, place.im - height / 2.0) }

  // The faster a point decays, the more of the row's poles it strengthens. It's taken to reach
  // those within twice its decay on each side, which tests/allowances.tests guards with
  // `row_approach`.
  size = around.measure(@band, transform) * (1.0 - 4.0 * place.re / height)

  // Poles that overflow here did in the first gap too. Otherwise the formula can't go so high.
  if size.is_finite() { size } else { 0.0 }
}

// `measure` takes one for each step, and one more if a sample overflows.
fn Gap.evaluations(self) -> Int { @count + 1 }

// Any gap holds a pole that isn't far weaker than those above it, but it may be anywhere there. So
// each sample stands for a pole as far away as the nearest one can be.
fn Gap.measure(self, band: Band, transform: fn(Complex) -> Complex) -> F64 {
  re = row_approach * @start.re
  radius = (re - @start.re).hypot(@step / 2.0)
  reach = @start.re + radius
  var total = 0.0
  for k in 0..@count {
    im = @start.im + @step * (F64(k) + 0.5)
    size = band.sample(transform, Complex(re, im)).abs()
    if not size.is_finite() {
      // No pole is to blame if the formula can't be evaluated at so high a frequency at all.
      is_too_high = not band.sample(transform, Complex(damping, im)).is_finite()
      return if is_too_high and fading(reach) == 0.0 { total } else { F64.infinity() }
    }

    // A huge sample can make up for a weight that would underflow by itself.
    total += 2.0 * radius * (size.ln() + reach * 0.5).exp()
  }

  total
}

// Returns the size of exp(s t) when the band starts, given the real part of s.
fn fading(re: F64) -> F64 { (re * 0.5).exp() }
