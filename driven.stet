// A system's response to an input that's given by its corners.

part of laplace

import ./src/drive

pub type Corner = drive.Corner
pub type Drive = drive.Drive

// A term of a sum in which some are driven. With a drive, the term's transform is a system's
// transfer function. Without one, it's an ordinary term.
pub data DrivenTerm { term: Term, drive: Drive? = none }

// A corner has its term's position and then its own, and a period has its term's. These aren't
// cases of InvalidInput, since a program that names all of those would no longer compile.
pub type InvalidDrive = corner(Int, Int) | period(Int)

pub InvalidDrive is Shown {
  fn text(self) -> Text {
    match self {
      :corner(term, at) => "corner {at} of term {term} isn't finite, or is too early or too late"
      :period(term) => "the period of term {term} isn't finite, or isn't above 0"
    }
  }
}

// Like `invert`, for a system's response to an input, from rest. Declare only the transfer
// function's own singularities. Each delay shifts and weights the whole response.
//
// A time within 1e-15 times a corner's place counts as at it. At a jump it gets the value just
// after, which is never trusted, and at any other corner the value just before.
pub fn invert_driven(
  transfer: fn(Complex) -> Complex,
  input: Drive,
  times: [F64],
  singularities: [Singularity] = [],
  delays: [Delay] = [Delay { time: 0.0 }],
  options: Options = Options {},
) -> List<Answer> fails InvalidInput | InvalidDrive {
  claim succeeds
    == (is_valid_request(times, options)
      and is_valid_term(singularities, delays)
      and is_valid_drive(input))
  claim if succeeds {
    answers_each(result, times) and are_judged_by(result, options.tolerance)
  }

  claim if succeeds { are_kept_in(result, options.range) }
  claim if succeeds {
    every i, time in times {
      if is_before(time, delays) { is_exact_zero(result[i]) }
    }
  }

  claim if succeeds {
    every i, time in times {
      if result[i].verdict is :trusted {
        agreed_on_each_response(time, singularities, delays, result[i].disagreement)
      }
    }
  }

  check_request(times, options)
  check_term(0, singularities, delays)
  check_drive(0, input)

  var findings = List.filled(times.size, answer.nothing)
  add_term(edit findings, times, transfer, singularities, delays, input, options.max_evaluations)
  List.filled_by(times.size, i => answer_for(times[i], findings[i], options))
}

// Like `invert_sum`, where any of the terms may have a drive.
pub fn invert_driven_sum(
  terms: [DrivenTerm],
  times: [F64],
  options: Options = Options {},
) -> List<Answer> fails InvalidInput | InvalidDrive {
  claim succeeds
    == (is_valid_request(times, options) and every each in terms { is_valid_driven_term(each) })
  claim if succeeds {
    answers_each(result, times) and are_judged_by(result, options.tolerance)
  }

  claim if succeeds { are_kept_in(result, options.range) }
  claim if succeeds {
    every i, time in times {
      if (every each in terms { is_before(time, each.term.delays) }) { is_exact_zero(result[i]) }
    }
  }

  claim if succeeds {
    every i, time in times {
      if result[i].verdict is :trusted {
        every each in terms { agreed_on_term(each, time, result[i].disagreement) }
      }
    }
  }

  check_request(times, options)
  for at, each in terms {
    check_term(at, each.term.singularities, each.term.delays)
    if each.drive is some(input) { check_drive(at, input) }
  }

  findings = add_up(terms, times, options.max_evaluations)
  List.filled_by(times.size, i => answer_for(times[i], findings[i], options))
}
