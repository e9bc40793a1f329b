// How the series spends a band's evaluations. What it takes to measure the hidden error is set
// aside first, and the rest go on terms.

import ../band { Band }
import ../complex { Complex }
import ../singularities { Singularity, decay_by, has_row, local_place, top_frequency }
import ./average { narrowest_width }
import ./beats { Beat }
import ./faded { Faded, has_faded }
import ./grid { Grid, spacing }
import ./leak

// Without this many whole terms first, a decaying function would need a wider average to settle. It
// was set by trial, and "times in one band share their evaluations" in tests/evaluations.tests
// guards it.
const least_lead = 32.0

// Slack has to leave room to double the narrowest width twice, for a function that's slow to
// settle.
const roomy_width = F64(4 * narrowest_width)

// Two averages could agree only because none of a row's poles lies between them. So the widest has
// to span this many gaps, and this many leads, which puts a few poles there. It was set by trial,
// and "a square wave isn't taken for a sine" in tests/rows.tests guards it.
const least_gaps = 8

// Slack blurs a row's jumps, which does less harm than rounding once they've decayed by exp(-15).
// That was set by trial. If it's too high, "a row that dies away isn't doubtful after many cycles"
// in tests/driven_rows.tests fails, and if it's too low, tests/first_echoes.tests does.
const blurred_decay = 15.0

// Slack leaves this many terms spare, since the lead, the gap and the width are then rounded to
// whole terms, and with a row each one that's gained is needed `least_gaps` times over. It's a
// round figure above what that can take, and "slack never costs a band its plan" in plan.tests
// guards it.
const rounding_terms = 24.0

// A part that only a row keeps up spans a hundred terms or more, whose roundings mostly cancel. So
// its frequency counts this many times less in the noise. That was set by trial, and is guarded in
// tests/ringing_rows.tests by "a higher limit follows that ringing for longer" and the test after
// it.
const cancellation = 10.0

type Width = Int where it > 0

pub data Plan {
  grid: Grid,
  // The frequencies of the points that the series follows, and 0, in the band's units.
  frequencies: List<F64>,
  rest: Rest,
  // How many terms are taken in full, to get past those points.
  lead: Int,
  // How many partial sums the first average covers. Each later one covers twice as many.
  first_width: Width,
  max_width: Int,
  // The rounding error to allow for, as a share of the terms' size.
  noise: F64,
}

// The singularities other than those points. A row keeps setting off its term's points and other
// rows, so nothing has faded while one lasts.
pub type Rest = faded(Faded) | lasting_rows(LastingRows)

// These are all of a term's rows, of which at least one hasn't died away.
pub data LastingRows {
  // How many terms span the widest of their gaps.
  gap_terms: Int,
  beat: Beat?,
}

// Returns none if the series can't get past the declared oscillations, since it would then settle
// on an answer that leaves them out. It only takes the slack that the limit has room for.
pub fn Plan.new(
  band: Band,
  singularities: [Singularity],
  max_evaluations: Int,
  most_slack: F64,
) -> Plan? {
  unfaded = singularities.filter(singularity => not has_faded(singularity, band))
  if has_row(unfaded) {
    plan_with_rows(band, singularities, unfaded, max_evaluations, most_slack)
  } else {
    plan_with_points(band, singularities, unfaded, max_evaluations, most_slack)
  }
}

// The series follows the unfaded points, and starts from its narrowest average.
fn plan_with_points(
  band: Band,
  singularities: [Singularity],
  points: [Singularity],
  max_evaluations: Int,
  most_slack: F64,
) -> Plan? {
  (frequencies, top) = (frequencies_of(points, band), band.local_rate(top_frequency(points)))
  lead_terms = top / spacing + least_lead
  var faded = try Faded.plan(band, singularities, top, max_evaluations)
  available = max_evaluations - leak.evaluations(frequencies)

  // The ringings may have half of what the shortest series would leave.
  faded.add_ringings(
    (F64(available - faded.evaluations() - 2 * narrowest_width) - lead_terms) / 2.0
  )
  budget = available - faded.evaluations()

  slack = slack_within(budget, lead_terms + roomy_width, most_slack)
  sizes = try Sizes.within(budget, lead_terms, slack)
  Plan {
    grid: Grid { band, slack },
    frequencies,
    rest: :faded(faded),
    lead: sizes.lead,
    first_width: sizes.least_width,
    max_width: sizes.max_width,
    noise: band.noise(top),
  }
}

// The series follows every point and row, and takes every evaluation that's allowed.
fn plan_with_rows(
  band: Band,
  singularities: [Singularity],
  unfaded: [Singularity],
  max_evaluations: Int,
  most_slack: F64,
) -> Plan? {
  points = singularities.filter(singularity => singularity is :point(_))
  rows = singularities.filter(singularity => singularity is :row(_, _))
  (frequencies, top) = (frequencies_of(points, band), band.local_rate(top_frequency(points)))
  gap = band.local_rate(top_frequency(rows))
  (lead_terms, gap_span) = (top / spacing + least_lead, gap / spacing)

  // Measuring the gap takes more with slack, so here it counts among the terms.
  available = max_evaluations - leak.evaluations_with_rows(frequencies, gap_terms: 0)
  terms = lead_terms + gap_span + max(roomy_width, F64(least_gaps) * max(lead_terms, gap_span))
  has_jumps = rows.any(row => decay_by(row, band) < blurred_decay)
  slack = if has_jumps { 1.0 } else { slack_within(available, terms, most_slack) }

  gap_terms = try (slack * gap / spacing).round().to_int(0, max_evaluations)
  budget = max_evaluations - leak.evaluations_with_rows(frequencies, gap_terms)
  sizes = try Sizes.within(budget, lead_terms, slack)
  if sizes.max_width / least_gaps < max(sizes.lead, gap_terms) { return none }

  beat = Beat.between(rows.map(row => local_place(row, band) * slack))
  Plan {
    grid: Grid { band, slack },
    frequencies,
    rest: :lasting_rows(LastingRows { gap_terms, beat }),
    lead: sizes.lead,
    first_width: sizes.max_width / 2,
    max_width: sizes.max_width,
    noise: band.noise(max(band.local_rate(top_frequency(unfaded)), max(top, gap) / cancellation)),
  }
}

fn frequencies_of(points: [Singularity], band: Band) -> List<F64> {
  points.map(point => local_place(point, band).im) + [0.0]
}

// Returns as much slack as the budget has room for, if it would take this many terms without any.
fn slack_within(budget: Int, terms: F64, most_slack: F64) -> F64 {
  room = F64(budget) / (terms + rounding_terms)
  if room > 1.0 { min(room, most_slack) } else { 1.0 }
}

type Sizes { lead: Int, least_width: Width, max_width: Int }

// Returns none unless the budget lets the least width be doubled, which the error estimate needs.
fn Sizes.within(budget: Int, lead_terms: F64, slack: F64) -> Sizes? {
  lead = try (slack * lead_terms).ceil().to_int(0)
  least_width = try (slack * F64(narrowest_width)).ceil().to_int(1)
  if lead > budget or (budget - lead) / 2 < least_width { return none }
  Sizes { lead, least_width, max_width: budget - lead }
}

// The error that no change of width would reveal. It's an amount, plus a share of the terms' size.
pub data HiddenError { amount: F64 = 0.0, share: F64 = 0.0 }

// Spends the evaluations that were set aside. The terms are those of the first average.
pub fn Plan.measure(self, transform: fn(Complex) -> Complex, terms: [Complex]) -> HiddenError {
  match @rest {
    :faded(faded) => HiddenError {
      amount: leak.measure(@grid, transform, @frequencies)
        + faded.measure_points(transform)
        + faded.measure_rows(transform),
    }
    :lasting_rows(rows) => {
      (amount, share) =
        leak.measure_with_rows(@grid, transform, @frequencies, rows.gap_terms, terms)
      HiddenError { amount, share }
    }
  }
}
