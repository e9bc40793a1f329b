// Input that's refused, and how the refusal names it.

import laplace { Complex, Delay, DrivenTerm, InvalidDrive, InvalidInput, Options, Term, Tolerance }
import /src/pairs { square_wave, square_wave_poles }
import ./helpers/checks { expect_about }
import ./helpers/drives { drive_of, square }
import ./helpers/transforms { charging, rc, sine }

test "input that has no meaning is refused" {
  bad = each(F64.nan(), F64.infinity(), -F64.infinity())
  expect laplace.invert(sine, [1.0, bad]) fails :time(1)
  expect laplace.invert(sine, [1.0], [:point(Complex(0.0, bad))]) fails :singularity(0, 0)
  expect laplace.invert(sine, [1.0], [:row(0.0, bad)]) fails :singularity(0, 0)
  expect laplace.invert(sine, [1.0], [:row(bad, 1.0)]) fails :singularity(0, 0)
  for delay in [Delay { time: bad }, Delay { time: -1.0 }, Delay { time: 1.0, weight: bad }] {
    expect laplace.invert(sine, [1.0], delays: [Delay { time: 0.0 }, delay]) fails :delay(0, 1)
  }

  for tolerance in [
    Tolerance { absolute: bad },
    Tolerance { relative: bad },
    Tolerance { absolute: -1.0 },
  ] {
    expect laplace.invert(sine, [1.0], options: Options { tolerance }) fails :tolerance
  }

  expect laplace.invert(sine, [1.0], options: Options {
    max_evaluations: 255,
  }) fails :max_evaluations

  expect "{InvalidInput.time(1)}" == "time 1 isn't finite"
}

test "a limit of ten million is accepted, and one more is refused" {
  answer =
    laplace.invert(s => 1 / (s + 1), [1.0], options: Options { max_evaluations: 10_000_000 })[0]
  expect_about(answer, 0.36787944)

  options = Options { max_evaluations: each(10_000_001, Int.max_value()) }
  expect laplace.invert(sine, [], options: options) fails :max_evaluations
  expect laplace.invert(
    square_wave,
    [1.5],
    square_wave_poles,
    options: options,
  ) fails :max_evaluations
  expect laplace.invert_sum([], [], options) fails :max_evaluations
  expect "{InvalidInput.max_evaluations}" == "max_evaluations has to be from 256 to 10,000,000"
}

test "a refusal says which term is at fault" {
  early = Term { transform: sine, delays: [Delay { time: -1.0 }] }
  expect laplace.invert_sum([Term { transform: charging }, early], []) fails :delay(1, 0)
  expect laplace.invert_sum([], [F64.nan()]) fails :time(0)

  lost = Term { transform: sine, singularities: [:point(Complex(F64.nan()))] }
  expect laplace.invert_sum([Term { transform: charging }, lost], []) fails :singularity(1, 0)
}

test "a row whose gap isn't above 0 is refused, by its term and position" {
  term = Term {
    transform: square_wave,
    singularities: [:row(0.0, 5e-324), :row(0.0, each(0.0, -0.0, -1.0))],
  }

  expect laplace.invert(square_wave, [10.5], term.singularities) fails :singularity(0, 1)
  expect laplace.invert_sum([Term { transform: square_wave }, term], []) fails :singularity(1, 1)
  expect "{InvalidInput.singularity(1, 2)}"
    == "singularity 2 of term 1 isn't finite, or is a row whose gap isn't above 0"
}

test "a program without a drive can still name every refusal" {
  term = Term { transform: rc, delays: [Delay { time: -1.0 }] }
  _ = laplace.invert_sum([term], []) catch refusal {
    expect match refusal {
      :delay(_, _) => true
      :time(_) | :singularity(_, _) | :tolerance | :max_evaluations => false
    }

    return
  }

  panic("it should be refused")
}

// Drives.

test "a corner that has no meaning is refused, even if no times are asked for" {
  bad = each(F64.nan(), F64.infinity(), -F64.infinity())
  (input, at) = each(
    (drive_of([(0.0, 0.0), (2.0, 1.0), (1.0, 0.0)]), 2),
    (drive_of([(0.0, 0.0), (3.0, 1.0)], 2.0), 1),
    (drive_of([(-1.0, 0.0)]), 0),
    (drive_of([(0.0, bad)]), 0),
    (drive_of([(0.0, 0.0), (bad, 0.0), (-1.0, 0.0)]), 1),
  )

  expect laplace.invert_driven(rc, input, []) fails InvalidDrive.corner(0, at)
  expect "{InvalidDrive.corner(1, 2)}".starts_with("corner 2 of term 1 ")
}

test "a period that has no meaning is refused, and so is all that's refused without a drive" {
  period = each(0.0, -1.0, F64.infinity(), F64.nan())
  expect laplace.invert_driven(rc, drive_of([(1.0, 1.0)], period), []) fails InvalidDrive.period(0)
  expect "{InvalidDrive.period(1)}" == "the period of term 1 isn't finite, or isn't above 0"

  input = drive_of([])
  expect laplace.invert_driven(rc, input, [F64.nan()]) fails InvalidInput.time(0)
  expect laplace.invert_driven(rc, input, [], [:row(0.0, 0.0)]) fails InvalidInput.singularity(0, 0)
  expect laplace.invert_driven(rc, input, [], [], [Delay { time: -1.0 }]) fails InvalidInput.delay(
    0,
    0,
  )
  expect laplace.invert_driven(rc, input, [], options: Options {
    max_evaluations: 255,
  }) fails InvalidInput.max_evaluations
}

test "a refused drive is named by its term" {
  plain = DrivenTerm { term: Term { transform: rc } }
  late = DrivenTerm { ..plain, drive: drive_of([(0.0, 0.0), (3.0, 1.0)], 2.0) }
  expect laplace.invert_driven_sum([plain, plain, late], []) fails InvalidDrive.corner(2, 1)
  endless = DrivenTerm { ..plain, drive: drive_of([], F64.infinity()) }
  expect laplace.invert_driven_sum([plain, endless], []) fails InvalidDrive.period(1)
  early = DrivenTerm { term: Term { transform: rc, delays: [Delay { time: -1.0 }] }, drive: square }
  expect laplace.invert_driven_sum([plain, early], []) fails InvalidInput.delay(1, 0)
}

test "of several faults, a refusal names a time, then the limit, and then the first faulty term" {
  bad_corner = DrivenTerm { term: Term { transform: rc }, drive: drive_of([(-1.0, 1.0)]) }
  bad_delay = DrivenTerm { term: Term { transform: rc, delays: [Delay { time: -1.0 }] } }
  terms = [bad_corner, bad_delay]
  expect laplace.invert_driven_sum(terms, [1.0]) fails InvalidDrive.corner(0, 0)
  expect laplace.invert_driven_sum(terms.reversed(), [1.0]) fails InvalidInput.delay(0, 0)

  options = Options { max_evaluations: 255 }
  expect laplace.invert_driven_sum(terms, [1.0], options) fails InvalidInput.max_evaluations
  expect laplace.invert_driven_sum(terms, [F64.nan()], options) fails InvalidInput.time(0)
}
