// What a caller declares about the places where a transform isn't analytic.

import ./complex { Complex }

// The mirror image below the real axis is implied. So are the origin and the negative real axis,
// which never need declaring.
pub type Singularity =
  // A pole or a branch point. A branch cut may run left from it, or straight to another point.
  | point(Complex)
  // The lowest of an endless row, such as a periodic function has. None of it is further right.
  | row(Complex)

pub fn Singularity.place(self) -> Complex {
  match self {
    :point(place) | :row(place) => place
  }
}

// Returns the fastest rate at which the function of time can grow, or 0 if it doesn't grow
// exponentially.
pub fn growth_rate(singularities: [Singularity]) -> F64 {
  claim result >= 0.0 and every singularity in singularities { not singularity.place().re > result }

  var rate = 0.0
  for singularity in singularities {
    if singularity.place().re > rate { rate = singularity.place().re }
  }

  rate
}

// Returns the greatest distance of a declared place from the real axis.
pub fn top_frequency(singularities: [Singularity]) -> F64 {
  claim every singularity in singularities { not singularity.place().im.abs() > result }

  var top = 0.0
  for singularity in singularities {
    if singularity.place().im.abs() > top { top = singularity.place().im.abs() }
  }

  top
}

pub fn has_row(singularities: [Singularity]) -> Bool {
  singularities.any(singularity => singularity is :row(_))
}
