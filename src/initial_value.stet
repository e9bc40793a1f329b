// The value just after a function starts, where neither method works.
//
// By the initial value theorem it's the limit of s F(s) as s grows along the real axis.

import ./band { Estimate, unknown }
import ./complex { Complex }

// The samples span 45 powers of ten, which is enough for a limit that's approached like 1 /
// sqrt(s). The ratio isn't a round number, so that rounding errors don't repeat and pass for a
// limit.
const ratio = 5.3
const sample_count = 64

// Why the samples stop where they do.
type Ending = limit | overflow | cancellation

// `beyond` is a point on the real axis that has no singularity to its right.
//
// The furthest samples aren't always the best, since a formula such as ln(1 + 1 / s) loses all of
// its digits there. So unless they can be believed, this takes the sample at which they have most
// nearly stopped changing.
pub fn initial_value(transform: fn(Complex) -> Complex, beyond: F64) -> Estimate {
  var (samples, ending) = limit_samples(transform, beyond)
  if ending is :overflow { add_nearer_samples(edit samples, transform, beyond) }

  var best = unknown, furthest = unknown
  for i in 3..samples.size {
    [a, b, c, latest] = samples[i - 3..i + 1] else panic("the slice has four samples")

    rounding = rounding_in(latest)
    (first, second, third) = ((b - a).abs(), (c - b).abs(), (latest - c).abs())

    // Changes that aren't shrinking may be the start of a climb to infinity.
    is_slowing = second <= 0.75 * first + rounding and third <= 0.75 * second + rounding
    error = 2.0 * (second + third) + rounding
    furthest = if is_slowing { Estimate { value: latest, error } } else { unknown }

    // The samples can settle on a slow part of the function long before they reach a fast one. Lost
    // digits move them too, but don't leave them this still.
    has_moved_on = (latest - best.value).abs() > best.error + 1_000.0 * (second + third)
    if is_slowing and (error < best.error or has_moved_on) { best = furthest }
  }

  if can_believe_last(samples, ending) { furthest } else { best }
}

fn rounding_in(sample: F64) -> F64 { 8.0 * F64.epsilon() * sample.abs() }

// Whether the last samples show the function itself, so that no earlier level can be its start.
// Lost digits move them at random, and seldom make a formula overflow.
fn can_believe_last(samples: [F64], ending: Ending) -> Bool {
  last = samples.last_items(6)
  match ending {
    :limit => last.is_sorted() or last.reversed().is_sorted()
    :overflow => true
    :cancellation => false
  }
}

// Returns s F(s) at growing values of s, until the formula breaks down.
fn limit_samples(transform: fn(Complex) -> Complex, beyond: F64) -> (List<F64>, Ending) {
  var samples = List<F64>(), s = beyond + 1.0
  for _ in 0..sample_count {
    s *= ratio
    if not s.is_finite() { return (samples, :overflow) }
    sample = s * transform(Complex(s)).re
    if not sample.is_finite() { return (samples, :overflow) }

    // A fall to exactly 0 is real only if the samples were already vanishing. Otherwise the digits
    // have canceled.
    if sample == 0.0
        and samples.last() is some(last)
        and last != 0.0
        and not is_vanishing(samples) {
      return (samples, :cancellation)
    }

    samples.push(sample)
    if ends_in_a_step(samples) {
      samples.truncate(samples.size - 2)
      return (samples, :overflow)
    }
  }

  (samples, :limit)
}

// With a long time scale, a formula can overflow before it has given the four samples that an
// estimate needs. This goes back toward `beyond` for the rest.
fn add_nearer_samples(edit samples: List<F64>, transform: fn(Complex) -> Complex, beyond: F64) {
  var s = beyond + 1.0

  // It has taken at most five evaluations to get so few samples.
  for _ in 0..sample_count - 5 {
    if samples.size >= 4 or s < ratio * beyond { return }
    sample = s * transform(Complex(s)).re
    if sample.is_finite() { samples.insert(0, sample) } else if not samples.is_empty() { return }
    s /= ratio
  }
}

fn is_vanishing(samples: [F64]) -> Bool {
  [.., before, last] = samples else return true
  last.abs() < 1e-3 * before.abs()
}

// Whether the samples have gone straight from one level to another. No transform does that, but a
// formula does when part of it overflows.
fn ends_in_a_step(samples: [F64]) -> Bool {
  [.., a, b, c, d] = samples else return false
  rounding = rounding_in(b) + rounding_in(c)
  (b - a).abs() <= rounding and (d - c).abs() <= rounding and (c - b).abs() > 1e6 * rounding
}
