// The accelerated Fourier series.
//
// Samples of the transform on a vertical line are the Fourier coefficients of the function, damped
// and made periodic. That series converges slowly, because the function starts abruptly. As in
// Euler's acceleration, a weighted average of its partial sums converges fast. The weights here are
// a Kaiser-like bell in place of Euler's binomial one, which needs a quarter of the terms. They
// don't depend on the time, so for a whole band the series is one polynomial.

part series/lasting_rows

import ./band { Band, Estimate, has_stalled }
import ./complex { Complex }
import ./series/average { Average, bell, narrowest_width, term_weights }
import ./series/beats { Beat, Jump, find_jumps }
import ./series/faded { Faded, has_faded }
import ./series/grid { Grid, damping, period, polynomial, spacing, turn_at, undamping }
import ./singularities { Singularity, decay_by, has_row, local_place, top_frequency }

// Without this many whole terms first, a decaying function would need a wider average to settle.
const least_lead = 32.0

// A row's leak is also measured at these terms. They're clear of any zero at the origin, and are
// spaced so that no wave has a zero at all of them.
const clear_terms = [7, 13, 19, 29]

type Width = Int where it > 0

pub type Series {
  grid: Grid,
  // The local frequencies of the points that last, and 0.
  frequencies: List<F64>,
  pub readonly rows: LastingRows?,
  faded: Faded,
  // How many terms are taken in full, to get past the declared oscillations.
  lead: Int,
  // How many partial sums the first average covers. Each later one covers twice as many.
  first_width: Width,
  max_width: Int,
  noise: F64,
  // The error that no change of width would reveal.
  hidden_error: F64 = 0.0,
  // For a row, what may leak in from the next period, as a share of the terms' size.
  leak_share: F64 = 0.0,
  samples: List<Complex> = [],
  rounds: List<Round> = [],
  row_work: RowWork = RowWork {},
}

pub data LastingRows {
  // How many terms span the widest of their gaps.
  gap_terms: Int,
  beat: Beat?,
}

// The coefficients that turn the previous average into the next, and the sum of their sizes.
type Round { coefficients: List<Complex>, size: F64 }

// Returns none if the series can't get past the declared oscillations, since it would then settle
// on an answer that leaves them out. It only takes the slack that the limit has room for.
pub fn Series.plan(
  band: Band,
  singularities: [Singularity],
  max_evaluations: Int,
  most_slack: F64 = 1.0,
) -> Series? {
  // A row keeps setting off the term's points and other rows, so none is left out while it lasts.
  unfaded = singularities.filter(singularity => not has_faded(singularity, band))
  has_lasting_row = has_row(unfaded)
  lasting = singularities.filter(singularity => has_lasting_row or not has_faded(singularity, band))
  points = lasting.filter(singularity => singularity is :point(_))
  rows = lasting.filter(singularity => singularity is :row(_, _))
  frequencies = points.map(point => local_place(point, band).im) + [0.0]
  top = band.local_rate(top_frequency(points))
  gap = band.local_rate(top_frequency(rows))

  none_faded: [Singularity] = []
  var faded = try Faded.plan(
    band,
    if has_lasting_row { none_faded } else { singularities },
    top,
    max_evaluations,
  )
  least_terms = top / spacing + least_lead
  var measurements = frequencies.size
  if has_lasting_row { measurements += clear_terms.size }
  spare =
    F64(max_evaluations - measurements - faded.evaluations() - 2 * narrowest_width) - least_terms
  faded.add_ringings(spare / 2.0)
  measurements += faded.evaluations()

  // Slack blurs a row's jumps, which does less harm than rounding after a decay of exp(-15). It has
  // to leave room to double the width twice, and for the width that a row needs.
  has_jumps = rows.any(row => decay_by(row, band) < 15.0)
  row_width = if has_lasting_row { 8.0 * max(least_terms, gap / spacing) } else { 0.0 }
  terms = least_terms + gap / spacing + max(F64(4 * narrowest_width), row_width) + 24.0
  room = F64(max_evaluations - measurements) / terms
  slack = if room > 1.0 and not has_jumps { min(room, most_slack) } else { 1.0 }

  lead = try (slack * least_terms).ceil().to_int(0, max_evaluations)
  gap_terms = try (slack * gap / spacing).round().to_int(0, max_evaluations)
  least_width = try (slack * F64(narrowest_width)).ceil().to_int(1, max_evaluations)
  max_width = max_evaluations - lead - measurements - gap_terms
  if max_width / 2 < least_width { return none }

  // Two averages could agree only because none of a row's poles lies between them. So a row gets
  // every evaluation that's allowed, which has to be enough to put a few there.
  if has_lasting_row and max_width / 8 < max(lead, gap_terms) { return none }
  first_width = if has_lasting_row { max_width / 2 } else { least_width }

  // A part that only a row keeps up spans a hundred terms or more, whose roundings mostly cancel.
  noise = band.noise(max(band.local_rate(top_frequency(unfaded)), max(top, gap) / 10.0))
  Series {
    grid: Grid { band, slack },
    frequencies,
    rows: if has_lasting_row {
      LastingRows { gap_terms, beat: Beat.between(rows.map(row => local_place(row, band) * slack)) }
    } else {
      none
    },
    faded,
    lead,
    first_width,
    max_width,
    noise,
  }
}

pub fn Series.estimate(edit self, transform: fn(Complex) -> Complex, time: F64) -> Estimate {
  average = @widen(transform, @grid.local_time(time))
  scale = undamping(average.local_time)

  // Beside a jump, the change is only about a fifth of the jump, and the error can be half of it.
  var error = (4.0 * average.change + average.rounding) * scale
  if @rows is some(rows) { error = max(error, @row_error(rows, average)) }

  // Before a row's first echo the whole sum is a leak, which can't be more than its terms.
  error += @hidden_error + average.size * min(@leak_share, scale)
  @grid.band.restore(Estimate { value: average.value * scale, error }, time)
}

// Widens the average until that changes it by no more than rounding does, or stops helping, or
// evaluations run out.
fn Series.widen(edit self, transform: fn(Complex) -> Complex, local_time: F64) -> Average {
  turn = turn_at(local_time)
  var value = 0.0, size = 0.0, change = 0.0, width = @first_width, index = 0
  loop {
    decreases @max_width - width

    if index == @rounds.size { @add_round(transform, width) }
    correction = polynomial(@rounds[index].coefficients, turn)
    size += @rounds[index].size

    // The real part alone could be small by chance, as it oscillates.
    previous_change = replace(edit change, correction.abs())

    // A formula usually loses more digits further out, so the narrower average is then the better.
    if index > 1 and has_stalled(previous_change / size, change / size) { break }
    value += correction.re
    is_settled = index > 0 and not change > @noise * size
    if is_settled or width > @max_width / 2 { break }
    width *= 2
    index += 1
  }

  Average { local_time, value, change, size, rounding: @noise * size }
}

// Whether the changes can show every jump that a lasting row makes of a stretch of an input, whose
// segments come at up to this pace. Each makes one jump for each of the row's own.
pub fn Series.resolves(self, rows: LastingRows, width: F64, segments: Int, pace: F64) -> Bool {
  echoes = 1.0 + F64(rows.gap_terms) * @grid.local_time(width) / period
  F64(segments) * echoes <= 8.0 or @crowding(pace) * echoes <= 1.0
}

// This is 1 when a wave has only its first few harmonics in reach.
fn Series.crowding(self, pace: F64) -> F64 {
  8.0 / (@grid.local_time(1.0 / pace) * F64(@first_width))
}

// Returns how much a system with a lasting row may pass of the harmonics that are out of reach, in
// a stretch whose level is within 1. That's taken to be no more than it passes at the top of the
// series, where any gap holds a pole.
pub fn Series.fast_gain(
  self,
  rows: LastingRows,
  transfer: fn(Complex) -> Complex,
  age: F64,
  width: F64,
  pace: F64,
) -> F64 {
  // A bell over this many terms picks out about an eighth of the stretch's ages.
  count = (96.0 / @grid.local_time(width)).to_int_clamped(narrowest_width, @first_width)
  times = List.filled_by(9, i => @grid.local_time(age + width * F64(i) / 8.0))
  weights = List.filled_by(count, k => bell(k, count))
  first = @lead + 2 * @first_width - count - rows.gap_terms
  samples = List.filled_by(count + rows.gap_terms, k => { @grid.term(transfer, first + k) })

  var largest = 0.0
  for offset in 0..=rows.gap_terms by count / 6 {
    coefficients = List.filled_by(count, k => samples[offset + k] * weights[k])
    largest = max(largest, times.sum(time => {
      polynomial(coefficients, turn_at(time)).abs() * undamping(time)
    }))
  }

  // An impulse of 1 makes a size of a tenth of the count. This leaves a margin of 4.
  var gain = @grid.band.local_rate(40.0 * @grid.slack * largest / F64(count))

  // Further up, all of a burst's jumps may be in step with the input.
  if rows.beat is some(beat) { gain *= beat.most_jumps(@grid.local_time(age + width)) }

  // Harmonics fall off in proportion, so a slower wave has less beyond the same reach.
  gain * min(@crowding(pace), 1.0) * (@grid.band.growth_rate * (age + width)).exp()
}

// Allows for what leaks in from the next period, which no change of width would reveal. A sample
// with little damping shows how large the function's part at that frequency is by then.
fn Series.measure_leak(edit self, transform: fn(Complex) -> Complex) -> F64 {
  slight = damping / 8.0
  size = @frequencies.sum(
    frequency => @grid.sample(transform, Complex(slight, frequency * @grid.slack)).abs()
  )

  factor = (slight * (period + 1.0) - damping * period).exp()
  rows = @rows else return 2.0 * size * factor

  // A row's first pole may be anywhere in its gap.
  (row_size, gap_gain) = @undamp(transform, slight, List.filled_by(rows.gap_terms, k => k + 1))

  // Its echoes can bring any frequency, however little they have of those. So all of the terms are
  // taken to gain as much from less damping as some do, which is more the later the echoes come.
  @leak_share = max(gap_gain, @undamp(transform, slight, clear_terms).1) * factor
  2.0 * (size + row_size) * factor
}

// Returns the largest of some terms when they're damped less, and how many times larger that is.
fn Series.undamp(self, transform: fn(Complex) -> Complex, re: F64, terms: [Int]) -> (F64, F64) {
  var size = 0.0, usual = 5e-324
  for k in terms {
    size = max(size, @grid.sample(transform, Complex(re, spacing * F64(k))).abs())
    usual = max(usual, @samples[k].abs())
  }

  (size, size / usual)
}

fn Series.add_round(edit self, transform: fn(Complex) -> Complex, width: Int) {
  for k in @samples.size..@lead + width { @samples.push(@grid.term(transform, k)) }

  if @rounds.is_empty() {
    @hidden_error =
      @measure_leak(transform) + @faded.measure_points(transform) + @faded.measure_rows(transform)
  }

  coefficients = if @rounds.is_empty() {
    @weighted(term_weights(@lead, width))
  } else {
    @widening(width)
  }

  @rounds.push(Round { size: coefficients.sum(c => c.abs()), coefficients })
}

// Returns the coefficients that turn an average of half this width into one of this width.
fn Series.widening(self, width: Int) -> List<Complex> {
  var weights = term_weights(@lead, width)
  for k, previous in term_weights(@lead, width / 2) { weights[k] -= previous }
  @weighted(weights)
}

fn Series.weighted(self, weights: [F64]) -> List<Complex> {
  List.filled_by(weights.size, k => @samples[k] * weights[k])
}
