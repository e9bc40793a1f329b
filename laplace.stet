// Recovers a real function of time from its Laplace transform.

pub module

import ./src/complex

pub type Complex = complex.Complex
