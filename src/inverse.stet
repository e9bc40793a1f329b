// Runs both methods on one transform, and keeps their evaluations for other times.

import ./answer { Finding }
import ./band { Band, Estimate, unknown }
import ./complex { Complex }
import ./contour { Contour }
import ./initial_value { initial_value }
import ./series { Series }
import ./singularities { Singularity, growth_rate, has_row }

// Every call on an Inverse has to be given the same transform.
pub type Inverse {
  pub readonly singularities: List<Singularity>,
  growth_rate: F64,
  max_evaluations: Int,
  // The key is the band's exponent.
  bands: Map<Int, Methods>,
  start: Estimate? = none,
}
  claim if has_row(@singularities) {
    every _, methods in @bands { methods.contour is none }
  }

type Methods { contour: Contour?, series: Series? }

pub fn Inverse.new(singularities: [Singularity], max_evaluations: Int) -> Inverse {
  Inverse { singularities, growth_rate: growth_rate(singularities), max_evaluations, bands: Map() }
}

// The time is measured from the function's start, so it's never negative.
pub fn Inverse.at(edit self, transform: fn(Complex) -> Complex, time: F64) -> Finding {
  claim identical(@singularities, old @singularities)
  claim if has_row(@singularities) {
    not result.is_confirmed and result.method is :series | :initial_value
  }

  if time == 0.0 {
    start = @start else initial_value(transform, @growth_rate)
    @start = start
    return Finding.unconfirmed(start, :initial_value)
  }

  band = Band.containing(time, @growth_rate)
  edit methods = @bands.get_or_insert_by(band.exponent, () => Methods {
    contour: Contour.plan(band, @singularities, @max_evaluations),
    series: Series.plan(band, @singularities, @max_evaluations),
  })

  by_series = if edit methods.series is some(series) {
    series.estimate(transform, time)
  } else {
    unknown
  }

  if edit methods.contour is some(contour) {
    Finding.compared(contour.estimate(transform, time), by_series)
  } else {
    Finding.unconfirmed(by_series, :series)
  }
}
