// Runs both methods on one transform, and keeps their evaluations for other times.

import ./answer { Finding }
import ./band { Band, Estimate, unknown }
import ./complex { Complex }
import ./contour { Contour, is_low_enough, is_too_high }
import ./initial_value { initial_value }
import ./limit { Limit }
import ./series { Series }
import ./singularities { Singularity, growth_rate }

// Every call on an Inverse has to be given the same transform.
pub type Inverse {
  pub readonly singularities: List<Singularity>,
  growth_rate: F64,
  pub readonly max_evaluations: Limit,
  // The key is the band's exponent.
  bands: Map<Int, Methods>,
  start: Estimate? = none,
}
  claim @growth_rate >= 0.0
    and every singularity in @singularities { not singularity.place().re > @growth_rate }
  claim every exponent, methods in @bands {
    methods.are_planned_for(@singularities, exponent, @max_evaluations)
  }

type Methods { contour: Contour?, series: Series? }

pub fn Inverse.new(singularities: [Singularity], max_evaluations: Limit) -> Inverse {
  Inverse { singularities, growth_rate: growth_rate(singularities), max_evaluations, bands: Map() }
}

// The time is measured from the function's start, so it's never negative.
pub fn Inverse.at(edit self, transform: fn(Complex) -> Complex, time: F64) -> Finding {
  spec exponent = time.frexp().1

  claim identical(@singularities, old @singularities) and @max_evaluations == old @max_evaluations

  // A contour is used only if it encloses the declared points, and only in the band it was made
  // for.
  claim before Contour.estimate(contour, _, at) {
    contour.encloses(old @singularities) and contour.band.exponent == at.frexp().1
  }

  claim if time == 0.0 or is_too_high(@singularities, exponent, @max_evaluations) {
    not result.is_confirmed and result.method is :series | :initial_value
  }

  claim if time != 0.0 and is_low_enough(@singularities, exponent, @max_evaluations) {
    result.is_confirmed
  }

  // A confirmed finding has both methods behind it, unless its disagreement is infinite.
  claim if result.is_confirmed and result.disagreement.is_finite() {
    is_gap_between_methods(result.disagreement, time)
  }

  if time == 0.0 {
    start = @start else initial_value(transform, @growth_rate)
    @start = start
    return Finding.unconfirmed(start, :initial_value)
  }

  band = Band.containing(time, @growth_rate)
  edit methods = @bands.get_or_insert_by(band.exponent, () => Methods {
    contour: Contour.plan(band, @singularities, @max_evaluations),
    series: Series.for_band(band, @singularities, @max_evaluations),
  })

  methods.find(transform, time)
}

fn Methods.find(edit self, transform: fn(Complex) -> Complex, time: F64) -> Finding {
  claim if (old self).contour is some(earlier) {
    @contour is some(contour) and contour.has_the_curve_of(earlier) and result.is_confirmed
  } else {
    @contour is none and not result.is_confirmed and result.method is :series
  }

  claim if result.is_confirmed and result.disagreement.is_finite() {
    is_gap_between_methods(result.disagreement, time)
  }

  by_series = if edit @series is some(series) { series.estimate(transform, time) } else { unknown }
  if edit @contour is some(contour) {
    Finding.compared(contour.estimate(transform, time), by_series)
  } else {
    Finding.unconfirmed(by_series, :series)
  }
}

spec fn Methods.are_planned_for(
  self,
  singularities: [Singularity],
  exponent: Int,
  max_evaluations: Int,
) -> Bool {
  if @contour is some(contour) {
    contour.band.exponent == exponent
      and contour.encloses(singularities)
      and not is_too_high(singularities, exponent, max_evaluations)
  } else {
    not is_low_enough(singularities, exponent, max_evaluations)
  }
}

// Whether both methods have been run for this time, and their values were this far apart.
spec fn is_gap_between_methods(gap: F64, time: F64) -> Bool {
  any Contour.estimate(_, _, contour_time) returned by_contour {
    any Series.estimate(_, _, series_time) returned by_series {
      identical(contour_time, time)
        and identical(series_time, time)
        and gap == (by_contour.value - by_series.value).abs()
    }
  }
}
