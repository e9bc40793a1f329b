// The transform of a system's response to each shape, which is the system's times the shape's.

import ./complex { Complex }
import ./drive { Input }
import ./parts { Shape }
import ./spectrum { Spectra }

// Every call on a Transforms has to be given the same transfer function and input.
pub type Transforms {
  // The transfer function's values, by the bits of s. Every shape asks for the same ones in a band.
  pub readonly samples: Map<(u64, u64), Complex>,
  spectra: Spectra,
  // How many values `of_response` has given.
  pub readonly count: Int,
}

pub fn Transforms.new() -> Transforms {
  Transforms { samples: Map(), spectra: Spectra(), count: 0 }
}

pub fn Transforms.of_system(edit self, transfer: fn(Complex) -> Complex, s: Complex) -> Complex {
  @samples.get_or_insert_by((s.re.bits(), s.im.bits()), () => transfer(s))
}

pub fn Transforms.of_response(
  edit self,
  transfer: fn(Complex) -> Complex,
  input: Input,
  shape: Shape,
  s: Complex,
) -> Complex {
  @count += 1
  @of_system(transfer, s) * @spectra.at(input, shape, s)
}

pub fn Transforms.restart_count(edit self) { @count = 0 }
