// A system's response to an input. Each part of the input is inverted as a transform of its own,
// which is the system's times that of the part's shape.

import ./answer { Finding }
import ./band { Band, Estimate, unknown }
import ./complex { Complex }
import ./drive { Input }
import ./inverse { Inverse }
import ./parts { Part, Shape, Stretch, parts_at }
import ./series { Series }
import ./singularities { Singularity, growth_rate, has_row }
import ./spectrum { Spectra }

// Without the contour, an answer's error is the series' own allowance for rounding, added up over a
// hundred parts or so. This much slack makes that about a thousand times smaller.
const lone_slack = 3.0

// Every call on a Response has to be given the same transfer function.
pub type Response {
  input: Input,
  singularities: List<Singularity>,
  max_evaluations: Int,
  spectra: Spectra = Spectra(),
  inverses: Map<Shape, Inverse> = Map(),
  // How many values the inverses hold, and how many they may, which is about 150 MB of them. A long
  // log has shapes without end, and one that's made again gives the same answers.
  held: Int = 0,
  most_held: Int = 3_000_000,
  // The transfer function's values, by the bits of s. Every shape asks for the same ones in a band.
  samples: Map<(u64, u64), Complex> = Map(),
}

pub fn Response.new(
  take input: Input,
  singularities: [Singularity],
  max_evaluations: Int,
) -> Response {
  Response { input, singularities, max_evaluations }
}

// Adds a copy of the response to a finding. The time can't be before the copy's delay.
pub fn Response.add_copy(
  edit self,
  edit finding: Finding,
  transfer: fn(Complex) -> Complex,
  time: F64,
  delay: F64,
  weight: F64,
) {
  if @input.is_zero(@input.whole()) { return }
  position = @input.position(time, delay) else {
    finding = finding.plus(Finding.unconfirmed(unknown, :series), weight)
    return
  }

  for part in parts_at(@input, position) {
    finding = finding.plus(@invert(transfer, part), weight * part.weight)
    if has_row(@singularities) and part.shape is :stretch(stretch) {
      unseen = Estimate { value: 0.0, error: @unseen_error(transfer, stretch, part.age) }
      finding = finding.plus(Finding.unconfirmed(unseen, :series), weight)
    }
  }
}

fn Response.invert(edit self, transfer: fn(Complex) -> Complex, part: Part) -> Finding {
  if @held > @most_held {
    @inverses.clear()
    @held = 0
  }

  edit inverse = @inverses.get_or_insert_by(
    part.shape,
    () => Inverse(@singularities, @max_evaluations, lone_slack),
  )
  inverse.at(s => {
    @held += 1
    sample(edit @samples, transfer, s) * @spectra.at(@input, part.shape, s)
  }, part.age)
}

// A row's poles go on beyond the series' reach, where they may ring with a fast input. The series
// would see neither, and settle on an answer without them.
fn Response.unseen_error(
  edit self,
  transfer: fn(Complex) -> Complex,
  stretch: Stretch,
  age: F64,
) -> F64 {
  band = Band.containing(age, growth_rate(@singularities))
  series =
    Series.plan(band, @singularities, @max_evaluations, lone_slack) else return F64.infinity()
  if not series.has_lasting_row { return 0.0 }
  (width, pace) = (stretch.width(@input), stretch.pace(@input))
  if series.resolves(width, stretch.segments(), pace) { return 0.0 }

  gain = series.fast_gain(s => sample(edit @samples, transfer, s), age, width, pace)
  if gain.is_nan() { F64.infinity() } else { gain * stretch.peak(@input) }
}

fn sample(
  edit samples: Map<(u64, u64), Complex>,
  transfer: fn(Complex) -> Complex,
  s: Complex,
) -> Complex {
  samples.get_or_insert_by((s.re.bits(), s.im.bits()), () => transfer(s))
}
