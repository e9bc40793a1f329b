// The accelerated Fourier series.
//
// Samples of the transform on a vertical line are the Fourier coefficients of the function, damped
// and made periodic. That series converges slowly, because the function starts abruptly. As in
// Euler's acceleration, a weighted average of its partial sums converges fast. The weights here are
// a Kaiser-like bell in place of Euler's binomial one, which needs a quarter of the terms. They
// don't depend on the time, so for a whole band the series is one polynomial.
//
// series/plan.stet decides how many terms a band gets, and this file runs that plan.

part series/lasting_rows

import ./band { Band, Estimate, has_stalled }
import ./complex { Complex }
import ./series/average { Average, term_weights }
import ./series/beats { Jump, find_jumps }
import ./series/grid { polynomial, turn_at, undamping }
import ./series/plan { HiddenError, LastingRows, Plan }
import ./singularities { Singularity }

// A plan, and the work that a band's times share. Every call has to be given the same transform.
pub type Series {
  pub readonly plan: Plan,
  terms: List<Complex> = [],
  rounds: List<Round> = [],
  // This is measured along with the first round.
  hidden_error: HiddenError = HiddenError {},
  row_work: RowWork = RowWork {},
}

// The coefficients that turn the previous average into the next, and the sum of their sizes.
type Round { coefficients: List<Complex>, size: F64 }

// Returns none if there's no plan within the limit.
pub fn Series.for_band(
  band: Band,
  singularities: [Singularity],
  max_evaluations: Int,
  most_slack: F64 = 1.0,
) -> Series? {
  Series { plan: try Plan(band, singularities, max_evaluations, most_slack) }
}

pub fn Series.estimate(edit self, transform: fn(Complex) -> Complex, time: F64) -> Estimate {
  average = @widen(transform, @plan.grid.local_time(time))
  scale = undamping(average.local_time)

  // Beside a jump, the change is only about a fifth of the jump, and the error can be half of it.
  // "a series that never settles stops at its limit" in series.tests guards this margin.
  var error = (4.0 * average.change + average.rounding) * scale
  if @plan.rest is :lasting_rows(rows) { error = max(error, @row_error(rows, average)) }

  // Before a row's first echo the whole sum is a leak, which can't be more than its terms.
  error += @hidden_error.amount + average.size * min(@hidden_error.share, scale)
  @plan.grid.band.restore(Estimate { value: average.value * scale, error }, time)
}

// Widens the average until that changes it by no more than rounding does, or stops helping, or
// evaluations run out.
fn Series.widen(edit self, transform: fn(Complex) -> Complex, local_time: F64) -> Average {
  turn = turn_at(local_time)
  var value = 0.0, size = 0.0, change = 0.0, width = @plan.first_width, index = 0
  loop {
    decreases @plan.max_width - width

    if index == @rounds.size { @add_round(transform, width) }
    correction = polynomial(@rounds[index].coefficients, turn)
    size += @rounds[index].size

    // The real part alone could be small by chance, as it oscillates.
    previous_change = replace(edit change, correction.abs())

    // A formula usually loses more digits further out, so the narrower average is then the better.
    if index > 1 and has_stalled(previous_change / size, change / size) { break }
    value += correction.re
    is_settled = index > 0 and not change > @plan.noise * size
    if is_settled or width > @plan.max_width / 2 { break }
    width *= 2
    index += 1
  }

  Average { local_time, value, change, size, rounding: @plan.noise * size }
}

fn Series.add_round(edit self, transform: fn(Complex) -> Complex, width: Int) {
  for k in @terms.size..@plan.lead + width { @terms.push(@plan.grid.term(transform, k)) }

  is_first = @rounds.is_empty()
  if is_first { @hidden_error = @plan.measure(transform, @terms) }
  coefficients = if is_first {
    @weighted(term_weights(@plan.lead, width))
  } else {
    @widening(width)
  }

  @rounds.push(Round { size: coefficients.sum(c => c.abs()), coefficients })
}

// Returns the coefficients that turn an average of half this width into one of this width.
fn Series.widening(self, width: Int) -> List<Complex> {
  var weights = term_weights(@plan.lead, width)
  for k, previous in term_weights(@plan.lead, width / 2) { weights[k] -= previous }
  @weighted(weights)
}

fn Series.weighted(self, weights: [F64]) -> List<Complex> {
  List.filled_by(weights.size, k => @terms[k] * weights[k])
}
