// Inverts a part by the series alone, which is done only in an answer that can't be confirmed.

part of response

import ./fast_inputs { unseen_error }

// Without the contour, an answer's error is the series' own allowance for rounding, added up over a
// hundred parts or so. This much slack makes that about a thousand times smaller.
const most_slack = 3.0

// A contour's work on a stretch grows with the square of its height, and few times share a partial
// one. So that only keeps a contour that fits in this many evaluations.
const partial_stretch_evaluations = 1_000

// In an answer that can't be confirmed, a part still gets both methods if its contour is cheap, or
// is shared by other times. A start needs neither.
fn Response.is_for_series_alone(self, part: Part) -> Bool {
  evaluations = if part.is_partial_stretch(@input) {
    min(partial_stretch_evaluations, @max_evaluations)
  } else {
    @max_evaluations
  }

  part.age > 0.0 and not @has_contour(part, evaluations)
}

fn Response.by_series_alone(edit self, transfer: fn(Complex) -> Complex, part: Part) -> Finding {
  claim @has_the_problem_of(old self)
  claim not result.is_confirmed

  band = @band_of(part)
  edit planned = @series_alone.get_or_insert_by(
    (part.shape, band.exponent),
    () => Series.for_band(band, @singularities, @max_evaluations, most_slack),
  )

  edit series = planned else return Finding.unconfirmed(unknown, :series)
  var estimate =
    series.estimate(s => @transforms.of_response(transfer, @input, part.shape, s), part.age)

  // A row rules out the contour, so every stretch of a system that has one comes this way.
  if part.shape is :stretch(stretch) {
    estimate.error += unseen_error(
      series.plan,
      s => @transforms.of_system(transfer, s),
      @input,
      stretch,
      part.age,
    )
  }

  Finding.unconfirmed(estimate, :series)
}
