// Talbot's contour.
//
// The inversion integral is bent into a curve that opens to the left, where exp(s t) dies away, so
// the trapezoid rule converges fast. That's only valid if every singular point is inside the curve.
// In a band's units, its point at an angle a is reach * a * cot(a) + height * a * i.

import math { pi }
import ./band { Band, Estimate, has_stalled }
import ./complex { Complex }
import ./singularities { Singularity, has_row }

// Where the curve crosses the real axis. Rounding is magnified by up to exp(reach), which is 110.
// It isn't a round number, so that no node falls on a point where a formula may be 0 / 0.
const reach = 1.5 * pi

// A lower curve would pass too close to repeated poles on the negative real axis.
const least_height = 14.0

// The curve goes on to an angle of pi, but from here exp(s t) is below 1e-21 for the whole band.
// A transform can grow enough to make up for that, so the error allows for the rest of the curve.
const last_angle = 3.0

// With this many nodes for each unit of height, the first sum is usually right to within rounding.
const nodes_per_height = 5.0

// Up to an angle of 1, where it has risen to its height, the curve stays at least 3 to the right of
// the band's growth rate. So it encloses any point that's no higher and no further right.
pub type Contour {
  pub readonly band: Band,
  height: F64,
  first_count: Count,
  max_evaluations: Int,
  // Each round after the first puts a node halfway between each two of those so far.
  rounds: List<Round> = [],
}

type Count = Int where it > 0
type Round { first_angle: F64, step: F64, nodes: List<Node>, end: End }

// The weight is the transform times the curve's slope, and the size is its absolute value.
type Node { re: F64, weight: Complex, size: F64 }

// The transform's size at a round's last node, and the derivative of its logarithm there.
type End { re: F64, size: F64, rate: Complex }

// Returns none if no curve encloses the singularities, or one that does would need too many nodes.
pub fn Contour.plan(band: Band, singularities: [Singularity], max_evaluations: Int) -> Contour? {
  claim if result is some(contour) {
    identical(contour.band, band) and contour.rises_past(singularities)
  }

  claim if max_evaluations >= 256 and is_too_high(singularities, band.exponent, max_evaluations) {
    result is none
  }

  claim if max_evaluations >= 256 and is_low_enough(singularities, band.exponent, max_evaluations) {
    result is not none
  }

  if has_row(singularities) { return none }
  var height = least_height
  for done, singularity in singularities {
    invariant height >= least_height
    invariant every earlier in singularities[..done] {
      not earlier.place().im.abs().ldexp(band.exponent) > height
    }

    invariant if max_evaluations >= 256
        and is_low_enough(singularities, band.exponent, max_evaluations) {
      height <= F64(max_evaluations) / 10.1
    }

    frequency = band.local_rate(singularity.place().im.abs())
    if frequency > height { height = frequency }
  }

  first_count = try first_count_for(height, max_evaluations)
  Contour { band, height, first_count, max_evaluations }
}

// Returns none unless the nodes can be doubled at least once, which the error estimate needs.
fn first_count_for(height: F64, max_evaluations: Int) -> Count? {
  claim if max_evaluations >= 256 and height > F64(max_evaluations) / 9.9 { result is none }
  claim if max_evaluations >= 256 and 14.0 <= height <= F64(max_evaluations) / 10.1 {
    result is not none
  }

  (height * nodes_per_height).ceil().to_int(1, max_evaluations / 2)
}

// That a curve which meets this goes round the points is geometry, and is only tested.
pub spec fn Contour.encloses(self, singularities: [Singularity]) -> Bool {
  @rises_past(singularities) and @band.growth_rate >= 0.0 and every singularity in singularities {
    singularity is :point(s) and not s.re > @band.growth_rate
  }
}

// Whether there's no row, and no point is above the curve's height.
pub spec fn Contour.rises_past(self, singularities: [Singularity]) -> Bool {
  every singularity in singularities {
    singularity is :point(s) and not s.im.abs().ldexp(@band.exponent) > @height
  }
}

pub spec fn Contour.has_the_curve_of(self, other: Contour) -> Bool {
  identical(@band, other.band) and identical(@height, other.height)
}

// A point is in reach while its frequency times the band's end, which is 2 to the power of the
// exponent, is within a tenth of the evaluations. These two leave 1% for rounding on either side.

pub spec fn is_too_high(singularities: [Singularity], exponent: Int, evaluations: Int) -> Bool {
  any singularity in singularities {
    match singularity {
      :point(s) => s.im.abs().ldexp(exponent) > F64(evaluations) / 9.9
      :row(_, _) => true
    }
  }
}

pub spec fn is_low_enough(singularities: [Singularity], exponent: Int, evaluations: Int) -> Bool {
  every singularity in singularities {
    singularity is :point(s) and s.im.abs().ldexp(exponent) <= F64(evaluations) / 10.1
  }
}

// Doubles the nodes until that changes the sum by no more than rounding does, or stops helping,
// or evaluations run out.
pub fn Contour.estimate(edit self, transform: fn(Complex) -> Complex, time: F64) -> Estimate {
  claim @has_the_curve_of(old self)

  local_time = @band.local_time(time)
  noise = @band.noise(@height)
  var sum = 0.0, size = 0.0, change = 0.0, count = @first_count, index = 0
  loop {
    decreases @max_evaluations - count

    if index == @rounds.size { @add_round(transform, count) }
    (round_sum, round_size) = @rounds[index].sum(@height, local_time)
    previous_change = replace(edit change, (round_sum - sum).abs())
    sum += round_sum
    size += round_size
    is_settled = index > 0 and not change > noise * size

    // The sums aren't scaled yet, so the previous change counts double.
    if index > 1 and has_stalled(2.0 * previous_change / size, change / size) { break }
    if is_settled or count > @max_evaluations / 2 { break }
    count *= 2
    index += 1
  }

  scale = last_angle / F64(count) / pi

  // Where a formula loses digits, the change is a single random draw of that loss, and may be low.
  error = (8.0 * change + noise * size) * scale + @rounds[index].end.remainder(local_time)
  @band.restore(Estimate { value: sum * scale, error }, time)
}

// Adds the nodes that bring their number up to `count`.
fn Contour.add_round(edit self, transform: fn(Complex) -> Complex, count: Int) {
  added = if @rounds.is_empty() { count } else { count / 2 }
  step = last_angle / F64(added)
  first_angle = if @rounds.is_empty() { 0.0 } else { step / 2.0 }
  angles = List.filled_by(added, k => first_angle + step * F64(k))
  points = angles.map(angle => @point(angle))
  samples = points.map(point => @band.sample(transform, point))
  nodes = List.filled_by(added, k => {
    // Every other node also stands for its mirror image.
    share = if angles[k] == 0.0 { 0.5 } else { 1.0 }
    weight = samples[k] * @slope(angles[k]) * share
    Node { re: points[k].re, weight, size: weight.abs() }
  })

  @rounds.push(Round { first_angle, step, nodes, end: End(points, samples) })
}

fn End.new(points: [Complex], samples: [Complex]) -> End {
  last = points.size - 1
  rate = (samples[last] / samples[last - 1]).ln() / (points[last] - points[last - 1])

  // A sample that has underflowed or canceled to 0 has no logarithm, and shows no growth.
  End {
    re: points[last].re,
    size: samples[last].abs(),
    rate: if rate.is_finite() { rate } else { Complex(0.0) },
  }
}

// Allows for the curve beyond the last node, which no number of nodes would reveal. It matters
// beside a sharp pulse or front, whose transform grows to the left as a delay's does. The integrand
// is taken to go on as an exponential, whose integral is its size over its rate. That isn't divided
// by pi as the value is, which leaves a margin.
fn End.remainder(self, local_time: F64) -> F64 {
  @size * (@re * local_time).exp() / (@rate + local_time).abs()
}

fn Contour.point(self, angle: F64) -> Complex {
  if angle == 0.0 { Complex(reach) } else { Complex(reach * angle / angle.tan(), @height * angle) }
}

fn Contour.slope(self, angle: F64) -> Complex {
  if angle == 0.0 { return Complex(0.0, @height) }
  cotangent = 1.0 / angle.tan()
  Complex(reach * (cotangent - angle * (1.0 + cotangent * cotangent)), @height)
}

// Returns the sum of the round's terms, and of their sizes. The nodes rise evenly, so each term's
// phase is one turn past the last, and none needs a sine of its own.
fn Round.sum(self, height: F64, local_time: F64) -> (F64, F64) {
  turn = Complex.at_angle(height * @step * local_time)
  var sum = Complex(0.0), size = 0.0
  for node in reverse @nodes {
    decay = (node.re * local_time).exp()
    sum = sum * turn + node.weight * decay
    size += node.size * decay
  }

  ((sum * Complex.at_angle(height * @first_angle * local_time)).im, size)
}
