// Counts how often a call evaluates its transform.

import laplace { Complex, Delay, Drive, Options, Singularity }

pub fn evaluations_for(
  transform: fn(Complex) -> Complex,
  times: [F64],
  singularities: [Singularity] = [],
  delays: [Delay] = [Delay { time: 0.0 }],
  options: Options = Options {},
) -> Int {
  var count = 0
  _ = laplace.invert(s => {
    count += 1
    transform(s)
  }, times, singularities, delays, options)

  count
}

pub fn driven_evaluations_for(
  transfer: fn(Complex) -> Complex,
  input: Drive,
  times: [F64],
  singularities: [Singularity] = [],
) -> Int {
  var count = 0
  _ = laplace.invert_driven(s => {
    count += 1
    transfer(s)
  }, input, times, singularities)

  count
}
