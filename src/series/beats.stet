// Allows for the beats between a term's rows.
//
// Where one row sets off another, each of its jumps has echoes. If their periods almost fit, those
// bunch up into bursts that are too fast for the series. It's smooth inside one, and only shows a
// jump at each edge, which looks like any other. Times and rates here are local.

import math { tau }
import ../complex { Complex }
import ../fourier { values_round_circle }
import ./average { Average }
import ./grid { period, spacing, undamping }

// These were set by trial, against the generated tests in tests/ringing_rows.tests, so they aren't
// a proved bound. "the allowance for bursts is as recorded", in tests/allowances.tests, guards each
// of them. "two rows are unconfirmed between their jumps", in tests/ringing_rows.tests, also fails
// if `unseen_frequency` or `edge_spread` is so low that good answers become doubtful.

// A burst is allowed this many more jumps than its rows can have made.
const spare_jumps = 2.0

// Jumps are looked for on a grid with one time for each this many terms, which is about as fine as
// one spreads.
const terms_per_time = 3

// A burst is longest if it's only just too fast, which is near the top of the widest average. It
// can be nearer the middle if the change shows a trace of it. These are multiples of the middle.
const unseen_frequency = 1.7
const traced_frequency = 1.2

// A jump is ignored if it's this many times smaller than the allowance for rounding.
const faintness = 8.0

// A burst's other edge is taken to be this much weaker than the decay makes it, and to spread as a
// bell does, by this many radians of the middle frequency.
const other_edge_share = 1e-3
const edge_spread = 14.0

// A burst can be this many times as high as its edge's peak in the change.
const height_per_peak = 32.0

pub type Beat {
  // The most jumps that a burst can gain in each unit of time.
  pace: F64,
  // How much faster one of the rows decays, which makes a burst weaker away from its edge.
  decay: F64,
  // The period of the row with the widest gap.
  least_period: F64,
}

pub type Jump { time: F64, size: F64 }

// Returns none unless there are several rows, which are given by their places. A burst has at most
// one echo of each jump of the sparser rows, and the two that decay slowest make the strongest.
pub fn Beat.between(rows: [Complex]) -> Beat? {
  [slowest, next, ..] = rows.map(row => -row.re).sorted() else return none
  var gaps = rows.map(row => row.im).sorted()
  widest = try gaps.pop()
  Beat { pace: gaps.sum() / tau, decay: next - slowest, least_period: tau / widest }
}

// Returns how many jumps a burst can have by a time.
pub fn Beat.most_jumps(self, time: F64) -> F64 { @pace * time + spare_jumps }

// Returns the peaks of a change.
pub fn find_jumps(change: [Complex]) -> List<Jump> {
  sizes = values_round_circle(change, change.size / terms_per_time).map(value => value.abs())
  var jumps = List<Jump>()
  for k in 1..sizes.size / 2 {
    if sizes[k] >= max(sizes[k - 1], sizes[k + 1]) {
      jumps.push(Jump { time: period * F64(k) / F64(sizes.size), size: sizes[k] })
    }
  }

  jumps
}

// Any jump that's near enough may be the edge of a burst that the time is in. The jumps are those
// of the change from an average of this width to one of twice that.
pub fn Beat.burst_error(self, jumps: [Jump], width: Int, average: Average) -> F64 {
  Average { local_time: time, change, size, rounding, .. } = average
  middle = spacing * F64(width)
  frequency = middle * if change > rounding { traced_frequency } else { unseen_frequency }
  count = @most_jumps(time)
  var longest = count * tau / frequency

  // Bursts that reach each other can join up with no edge, for a period of the sparser rows.
  if longest >= @least_period { longest += 1.0 / @pace }

  var error = 0.0
  for jump in jumps {
    distance = (jump.time - time).abs()
    if distance > longest or jump.size < rounding / faintness { continue }

    // The other edge has to be far enough beyond the time not to show in the change.
    other_edge = other_edge_share * jump.size * (-@decay * time).exp()
    clearance = edge_spread / middle * max(other_edge / max(change, rounding), 1.0).ln().sqrt()
    if distance + clearance > longest { continue }

    // A peak shows even less of the height if bursts overlap or cancel there.
    height = (height_per_peak + count) * jump.size * undamping(jump.time)

    // A row may decay faster than was declared, so this decay starts from the terms' size at least.
    decayed = max(height, size) * (-@decay * time * distance / longest).exp()
    error = max(error, min(height, decayed))
  }

  error
}
