// A system's response to an input that's given by its corners.

part of laplace

import ./src/drive { Input }
import ./src/response { Response }

pub type Corner = drive.Corner
pub type Drive = drive.Drive

// A term of a sum in which some are driven. With a drive, the term's transform is a system's
// transfer function. Without one, it's an ordinary term.
pub data DrivenTerm { term: Term, drive: Drive? = none }

// A corner has its term's position and then its own, and a period has its term's. These aren't
// cases of InvalidInput, since a program that names all of those would no longer compile.
pub type InvalidDrive = corner(Int, Int) | period(Int)

pub InvalidDrive is Shown {
  fn text(self) -> Text {
    match self {
      :corner(term, at) => "corner {at} of term {term} isn't finite, or is too early or too late"
      :period(term) => "the period of term {term} isn't finite, or isn't above 0"
    }
  }
}

// Like `invert`, for a system's response to an input, from rest. Declare only the transfer
// function's own singularities. Each delay shifts and weights the whole response.
//
// A time within 1e-15 times a corner's place counts as at it. At a jump it gets the value just
// after, which is never trusted, and at any other corner the value just before.
pub fn invert_driven(
  transfer: fn(Complex) -> Complex,
  input: Drive,
  times: [F64],
  singularities: [Singularity] = [],
  delays: [Delay] = [Delay { time: 0.0 }],
  options: Options = Options {},
) -> List<Answer> fails InvalidInput | InvalidDrive {
  check_request(times, options)
  check_term(0, singularities, delays)
  check_drive(0, input)

  var findings = List.filled(times.size, answer.nothing)
  response = Response(Input(input), singularities, options.max_evaluations)
  add_driven_term(edit findings, times, transfer, response, delays)
  List.filled_by(times.size, i => findings[i].judge(times[i], options.tolerance))
}

// Like `invert_sum`, where any of the terms may have a drive.
pub fn invert_driven_sum(
  terms: [DrivenTerm],
  times: [F64],
  options: Options = Options {},
) -> List<Answer> fails InvalidInput | InvalidDrive {
  check_request(times, options)
  for at, each in terms {
    check_term(at, each.term.singularities, each.term.delays)
    if each.drive is some(input) { check_drive(at, input) }
  }

  var findings = List.filled(times.size, answer.nothing)
  for each in terms { each.add_to(edit findings, times, options.max_evaluations) }
  List.filled_by(times.size, i => findings[i].judge(times[i], options.tolerance))
}

fn DrivenTerm.add_to(self, edit findings: [Finding], times: [F64], max_evaluations: Int) {
  Term { transform, singularities, delays } = @term
  if @drive is some(input) {
    response = Response(Input(input), singularities, max_evaluations)
    add_driven_term(edit findings, times, transform, response, delays)
  } else {
    add_term(edit findings, times, transform, singularities, delays, max_evaluations)
  }
}

// Adds a driven term's value at each time to the finding for that time.
fn add_driven_term(
  edit findings: [Finding],
  times: [F64],
  transfer: fn(Complex) -> Complex,
  take response: Response,
  delays: [Delay],
) {
  require findings.size == times.size

  for i, time in times {
    for delay in delays {
      if delay.is_active_at(time) {
        response.add_copy(edit findings[i], transfer, time, delay.time, delay.weight)
      }
    }
  }
}

fn check_drive(term: Int, input: Drive) fails InvalidDrive {
  if input.period is some(period) and not (period.is_finite() and period > 0.0) {
    fail :period(term)
  }

  latest = input.period else F64.max_value()
  for at, corner in input.corners {
    earliest = if at == 0 { 0.0 } else { input.corners[at - 1].time }
    if not (earliest <= corner.time <= latest and corner.level.is_finite()) {
      fail :corner(term, at)
    }
  }
}
