// The weighted average of partial sums that makes the series converge.

// A bell this steep and this wide hides the abrupt start from the whole band, to within rounding.
// They were set by trial. With less of either, the counts in tests/evaluations.tests change.
const steepness = 36.0
pub const narrowest_width = 96

// The average that the series ends on for a time. Nothing in it has been undamped yet.
pub data Average {
  local_time: F64,
  value: F64,
  // How much the last widening changed it.
  change: F64,
  // The sum of its terms' sizes, and how much of that to allow for rounding.
  size: F64,
  rounding: F64,
}

// Returns each term's share in the average of `width` partial sums, the first of which has just
// over `lead` terms.
pub fn term_weights(lead: Int, width: Int) -> List<F64> {
  var weights = List.filled(lead + width, 0.0), total = 0.0
  for k in reverse 0..lead + width {
    if k >= lead { total += bell(k - lead, width) }
    weights[k] = total
  }

  for edit weight in weights { weight /= total }

  // Every other sample also stands for its mirror image.
  weights[0] /= 2.0
  weights
}

pub fn bell(k: Int, width: Int) -> F64 {
  x = F64(2 * k + 1) / F64(width) - 1.0
  (steepness * ((1.0 - x * x).sqrt() - 1.0)).exp()
}
