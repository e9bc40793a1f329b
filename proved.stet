// This file is only here for its proofs. Claims about a function that takes a transform are proved
// for the transforms that the package passes, so this passes one that can stand for any.

import ./laplace {
  Answer, Complex, Delay, Drive, InvalidDrive, InvalidInput, Options, Singularity, Term,
}

pub data Sample { s: Complex, value: Complex }

// A call evaluates its transform at finitely many points, so some table gives the same values.
fn look_up(s: Complex, samples: [Sample]) -> Complex {
  samples.first_where(sample => sample.s == s)?.value else Complex(F64.nan())
}

pub fn invert_any(
  samples: [Sample],
  times: [F64],
  singularities: [Singularity],
  delays: [Delay],
  options: Options,
) -> List<Answer> fails InvalidInput {
  laplace.invert(s => look_up(s, samples), times, singularities, delays, options)
}

pub fn invert_any_driven(
  samples: [Sample],
  input: Drive,
  times: [F64],
  singularities: [Singularity],
  delays: [Delay],
  options: Options,
) -> List<Answer> fails InvalidInput | InvalidDrive {
  laplace.invert_driven(s => look_up(s, samples), input, times, singularities, delays, options)
}

pub fn any_term(samples: [Sample], singularities: [Singularity], delays: [Delay]) -> Term {
  Term { transform: look_up(_, samples), singularities, delays }
}
