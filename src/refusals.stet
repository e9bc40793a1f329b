// Checks a call's input, before anything is evaluated.

part of laplace

fn check_request(times: [F64], options: Options) fails InvalidInput {
  if times.find_where(time => not time.is_finite()) is some(at) { fail :time(at) }
  if not is_amount(options.tolerance.absolute) or not is_amount(options.tolerance.relative) {
    fail :tolerance
  }

  if not fewest_evaluations <= options.max_evaluations <= most_evaluations { fail :max_evaluations }
}

fn check_term(term: Int, singularities: [Singularity], delays: [Delay]) fails InvalidInput {
  if singularities.find_where(each => not each.is_valid()) is some(at) {
    fail :singularity(term, at)
  }

  if delays.find_where(each => not is_amount(each.time) or not each.weight.is_finite())
      is some(at) {
    fail :delay(term, at)
  }
}

fn check_drive(term: Int, input: Drive) fails InvalidDrive {
  claim succeeds == is_valid_drive(input)
  claim if fails InvalidDrive.period(named) { named == term and not is_valid_period(input) }
  claim if fails InvalidDrive.corner(named, at) {
    named == term and 0 <= at < input.corners.size and not is_valid_corner(input, at)
  }

  if input.period is some(period) and not (period.is_finite() and period > 0.0) {
    fail :period(term)
  }

  latest = input.period else F64.max_value()
  for at, corner in input.corners {
    earliest = if at == 0 { 0.0 } else { input.corners[at - 1].time }
    if not (earliest <= corner.time <= latest and corner.level.is_finite()) {
      fail :corner(term, at)
    }
  }
}

fn is_amount(x: F64) -> Bool { x.is_finite() and x >= 0.0 }
