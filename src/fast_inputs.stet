// The error from a stretch of an input that's too fast for the series, in a system with a row.
//
// A row's poles go on beyond the series' reach, where they may ring with a fast input. The series
// would see neither, and settle on an answer without them.

import ./complex { Complex }
import ./drive { Input }
import ./parts { Stretch }
import ./series/average { bell, narrowest_width }
import ./series/grid { period, polynomial, turn_at, undamping }
import ./series/plan { LastingRows, Plan }

// The series shows all of a stretch's jumps if there are no more than `few_jumps`, or if its first
// width has `terms_per_jump` for each in a unit of local time. Both were set by trial, and "the
// allowance for a fast input is as recorded" in tests/allowances.tests guards them.
const few_jumps = 8.0
const terms_per_jump = 8.0

// An impulse of 1 makes a size of a tenth of the bell's terms, and this leaves a margin of 4. That
// was set by trial, and "a row that rings with an input too fast for the series" in
// tests/driven_rows.tests guards it.
const gain_per_size = 40.0

// The plan is that of the series that inverts the stretch, at this age.
pub fn unseen_error(
  plan: Plan,
  transfer: fn(Complex) -> Complex,
  input: Input,
  stretch: Stretch,
  age: F64,
) -> F64 {
  :lasting_rows(rows) = plan.rest else return 0.0
  width = stretch.width(input)

  // This is 1 when a wave has only its first few harmonics in reach.
  crowding =
    terms_per_jump / (plan.grid.local_time(1.0 / stretch.pace(input)) * F64(plan.first_width))

  // Each segment makes one jump for each of the row's own.
  echoes = 1.0 + F64(rows.gap_terms) * plan.grid.local_time(width) / period
  if F64(stretch.segments()) * echoes <= few_jumps or crowding * echoes <= 1.0 { return 0.0 }

  // Harmonics fall off in proportion, so a slower wave has less beyond the same reach.
  growth = (plan.grid.band.growth_rate * (age + width)).exp()
  gain = top_gain(plan, rows, transfer, age, width) * min(crowding, 1.0) * growth
  if gain.is_nan() { F64.infinity() } else { gain * stretch.peak(input) }
}

// Returns how much the system may pass of the harmonics that are out of reach, in a stretch whose
// level is within 1. That's taken to be no more than it passes at the top of the series, where any
// gap holds a pole. Those are among the series' own terms, so they take no new evaluations.
fn top_gain(
  plan: Plan,
  rows: LastingRows,
  transfer: fn(Complex) -> Complex,
  age: F64,
  width: F64,
) -> F64 {
  grid = plan.grid

  // A bell over this many terms picks out about an eighth of the stretch's ages.
  count = (96.0 / grid.local_time(width)).to_int_clamped(narrowest_width, plan.first_width)
  times = List.filled_by(9, i => grid.local_time(age + width * F64(i) / 8.0))
  weights = List.filled_by(count, k => bell(k, count))
  first = plan.lead + 2 * plan.first_width - count - rows.gap_terms
  terms = List.filled_by(count + rows.gap_terms, k => grid.term(transfer, first + k))

  // The bell moves through the gap in steps that overlap, so that no pole is missed.
  var largest = 0.0
  for offset in 0..=rows.gap_terms by count / 6 {
    coefficients = List.filled_by(count, k => terms[offset + k] * weights[k])
    size = times.sum(time => polynomial(coefficients, turn_at(time)).abs() * undamping(time))
    largest = max(largest, size)
  }

  gain = grid.band.local_rate(gain_per_size * grid.slack * largest / F64(count))

  // Further up, all of a burst's jumps may be in step with the input.
  if rows.beat is some(beat) { gain * beat.most_jumps(grid.local_time(age + width)) } else { gain }
}
