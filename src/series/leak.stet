// What leaks in from the series' next period, which no change of width would reveal. A sample with
// little damping shows how large the function's part at that frequency is by then.
//
// The frequencies here are those of the points that the series follows, and 0, in the band's units.

import ../complex { Complex }
import ./grid { Grid, damping, period, spacing }

// This was set by trial. With much more, the leak is overstated, and "the series recovers each
// known pair" in src/series.tests fails.
const slight_damping = damping / 8.0

// The leak for each unit of a slightly damped sample.
const factor = (slight_damping * (period + 1.0) - damping * period).exp()

// A row's leak is also measured at these terms. They're clear of any zero at the origin, and are
// spaced so that no wave has a zero at all of them. "the allowance for a row's leak is as recorded"
// in tests/allowances.tests guards them.
const clear_terms = [7, 13, 19, 29]

// Returns how many `measure` makes.
pub fn evaluations(frequencies: [F64]) -> Int { frequencies.size }

pub fn measure(grid: Grid, transform: fn(Complex) -> Complex, frequencies: [F64]) -> F64 {
  2.0 * size_at(grid, transform, frequencies) * factor
}

// Returns how many `measure_with_rows` makes.
pub fn evaluations_with_rows(frequencies: [F64], gap_terms: Int) -> Int {
  frequencies.size + gap_terms + clear_terms.size
}

// Returns the leak, and what may leak besides as a share of the terms' size.
pub fn measure_with_rows(
  grid: Grid,
  transform: fn(Complex) -> Complex,
  frequencies: [F64],
  gap_terms: Int,
  terms: [Complex],
) -> (F64, F64) {
  size = size_at(grid, transform, frequencies)

  // A row's first pole may be anywhere in its gap.
  (row_size, gap_gain) = undamp(grid, transform, terms, List.filled_by(gap_terms, k => k + 1))

  // Its echoes can bring any frequency, however little they have of those. So all of the terms are
  // taken to gain as much from less damping as some do, which is more the later the echoes come.
  (_, clear_gain) = undamp(grid, transform, terms, clear_terms)
  (2.0 * (size + row_size) * factor, max(gap_gain, clear_gain) * factor)
}

fn size_at(grid: Grid, transform: fn(Complex) -> Complex, frequencies: [F64]) -> F64 {
  frequencies.sum(
    frequency => grid.sample(transform, Complex(slight_damping, frequency * grid.slack)).abs()
  )
}

// Returns the largest of the chosen terms when they're damped less, and how many times larger that
// is.
fn undamp(
  grid: Grid,
  transform: fn(Complex) -> Complex,
  terms: [Complex],
  chosen: [Int],
) -> (F64, F64) {
  // The least float stands in for terms that are all 0, so that the ratio isn't NaN.
  var size = 0.0, usual = 5e-324
  for k in chosen {
    size = max(size, grid.sample(transform, Complex(slight_damping, spacing * F64(k))).abs())
    usual = max(usual, terms[k].abs())
  }

  (size, size / usual)
}
