// What a caller declares about the places where a transform isn't analytic.

import ./band { Band }
import ./complex { Complex }

// The mirror image below the real axis is implied. So are the origin and the negative real axis,
// which never need declaring.
pub type Singularity =
  // A pole or a branch point. A branch cut may run left from it, or straight to another point.
  | point(Complex)
  // An endless row of poles, such as a periodic function has. No real part is over `rightmost`. No
  // step in frequency is over `gap`, from the real axis to the first pole or from one to the next.
  // A pole that's far weaker than later ones counts as missing.
  | row(rightmost: F64, gap: F64)

// For a row, this is as far right and as high as its first pole can be.
pub fn Singularity.place(self) -> Complex {
  match self {
    :point(place) => place
    :row(rightmost, gap) => Complex(rightmost, gap)
  }
}

// Returns the place, or its mirror image above the real axis, in the band's units.
pub fn local_place(singularity: Singularity, band: Band) -> Complex {
  place = singularity.place()
  Complex(band.local_rate(place.re - band.growth_rate), band.local_rate(place.im.abs()))
}

// Returns how far its part of the function has decayed when the band starts, as a power of e.
pub fn decay_by(singularity: Singularity, band: Band) -> F64 {
  -local_place(singularity, band).re * 0.5
}

pub fn Singularity.is_valid(self) -> Bool {
  match self {
    :point(place) => place.is_finite()
    :row(rightmost, gap) => rightmost.is_finite() and gap.is_finite() and gap > 0.0
  }
}

// Returns the fastest rate at which the function of time can grow, or 0 if it doesn't grow
// exponentially.
pub fn growth_rate(singularities: [Singularity]) -> F64 {
  claim result >= 0.0 and every singularity in singularities { not singularity.place().re > result }

  var rate = 0.0
  for singularity in singularities {
    if singularity.place().re > rate { rate = singularity.place().re }
  }

  rate
}

// Returns the greatest distance of a declared place from the real axis.
pub fn top_frequency(singularities: [Singularity]) -> F64 {
  claim every singularity in singularities { not singularity.place().im.abs() > result }

  var top = 0.0
  for singularity in singularities {
    if singularity.place().im.abs() > top { top = singularity.place().im.abs() }
  }

  top
}

pub fn has_row(singularities: [Singularity]) -> Bool {
  singularities.any(singularity => singularity is :row(_, _))
}
