// A system's response to an input. Each part of the input is inverted as a transform of its own,
// which is the system's times that of the part's shape.

import ./answer { Finding, is_compared, keeps_doubts }
import ./band { Band, Estimate, unknown }
import ./complex { Complex }
import ./contour { Contour, is_too_high }
import ./drive { Input }
import ./fast_inputs
import ./inverse { Inverse }
import ./parts { Part, Shape, Stretch, parts_at }
import ./series { Series }
import ./singularities { Singularity, growth_rate, has_row }
import ./spectrum { Spectra }

// Without the contour, an answer's error is the series' own allowance for rounding, added up over a
// hundred parts or so. This much slack makes that about a thousand times smaller.
const lone_slack = 3.0

// A contour's work on a stretch of a log grows with the square of its height. So an answer that
// can't be confirmed anyway only uses those that fit in this many evaluations.
const modest_evaluations = 1_000

// Every call on a Response has to be given the same transfer function.
pub type Response {
  pub readonly input: Input,
  pub readonly singularities: List<Singularity>,
  pub readonly max_evaluations: Int,
  spectra: Spectra = Spectra(),
  inverses: Map<Shape, Inverse> = Map(),
  // How many values the inverses hold, and how many they may, which is about 150 MB of them. A long
  // log has shapes without end, and one that's made again gives the same answers.
  held: Int = 0,
  most_held: Int = 3_000_000,
  // The transfer function's values, by the bits of s. Every shape asks for the same ones in a band.
  samples: Map<(u64, u64), Complex> = Map(),
}
  claim 256 <= @max_evaluations <= 10_000_000
  claim every _, inverse in @inverses {
    identical(inverse.singularities, @singularities) and inverse.max_evaluations == @max_evaluations
  }

pub fn Response.new(
  take input: Input,
  singularities: [Singularity],
  max_evaluations: Int,
) -> Response {
  require 256 <= max_evaluations <= 10_000_000

  Response { input, singularities, max_evaluations }
}

// Returns none until the input has left 0. The time can't be before the delay.
pub fn Response.at(edit self, transfer: fn(Complex) -> Complex, time: F64, delay: F64) -> Finding? {
  claim @has_the_problem_of(old self)

  // Nothing that has parts is left out.
  claim if result is none {
    @input.is_zero(@input.whole())
      or (@input.position(time, delay) is some(position) and parts_at(@input, position).is_empty())
  }

  // A time that's too late has no value, and one at a jump isn't confirmed.
  claim if not @input.is_zero(@input.whole()) {
    match @input.position(time, delay) {
      none => result is some(found) and found.value.is_nan() and not found.is_confirmed
      some(position) => if position.jump != 0.0 { result is some(found) and not found.is_confirmed }
    }
  }

  claim if result is some(found) and is_compared(found) {
    @input.position(time, delay) is some(position) and every part in parts_at(@input, position) {
      agreed_on(part, @singularities, @max_evaluations, found.disagreement)
    }
  }

  if @input.is_zero(@input.whole()) { return none }
  position = @input.position(time, delay) else return Finding.unconfirmed(unknown, :series)
  parts = parts_at(@input, position)
  if parts.is_empty() { none } else { @add_up(transfer, parts) }
}

fn Response.add_up(edit self, transfer: fn(Complex) -> Complex, parts: [Part]) -> Finding {
  claim @has_the_problem_of(old self)
  claim if parts.size > 0 and parts[0].age == 0.0 { not result.is_confirmed }
  claim if is_compared(result) {
    every part in parts {
      agreed_on(part, @singularities, @max_evaluations, result.disagreement)
    }
  }

  // The last part is the oldest, so it needs the highest contour.
  is_confirmable = parts.last_items(1).all(part => @has_contour(part, @max_evaluations))
  var sum = answer.nothing
  for done, part in parts {
    invariant if is_compared(sum) {
      every earlier in parts[..done] {
        agreed_on(earlier, @singularities, @max_evaluations, sum.disagreement)
      }
    }

    is_alone = not is_confirmable and not @has_contour(part, @unconfirmed_limit(part))
    sum = sum.plus(@invert(transfer, part, is_alone), part.weight)
  }

  sum
}

// Returns the most evaluations that a part's contour is worth, in an answer that isn't confirmed.
fn Response.unconfirmed_limit(self, part: Part) -> Int {
  if part.is_within_a_cycle(@input) {
    min(modest_evaluations, @max_evaluations)
  } else {
    @max_evaluations
  }
}

// Whether a contour at the part's age fits in this many evaluations.
fn Response.has_contour(self, part: Part, evaluations: Int) -> Bool {
  band = Band.containing(part.age, growth_rate(@singularities))
  Contour.plan(band, @singularities, evaluations) is not none
}

fn Response.invert(
  edit self,
  transfer: fn(Complex) -> Complex,
  part: Part,
  is_alone: Bool,
) -> Finding {
  claim @has_the_problem_of(old self)
  claim if part.age == 0.0 or is_too_high(@singularities, part.age.frexp().1, @max_evaluations) {
    not result.is_confirmed
  }

  claim if result.is_confirmed {
    any Inverse.at(inverse, _, age) returned found {
      identical(inverse.singularities, @singularities)
        and identical(age, part.age)
        and identical(found, result)
    }
  }

  if @held > @most_held {
    @inverses.clear()
    @held = 0
  }

  edit inverse =
    @inverses.get_or_insert_by(part.shape, () => Inverse(@singularities, @max_evaluations))

  finding = if is_alone and part.age > 0.0 {
    inverse.by_series(s => {
      @held += 1
      sample(edit @samples, transfer, s) * @spectra.at(@input, part.shape, s)
    }, part.age, lone_slack)
  } else {
    inverse.at(s => {
      @held += 1
      sample(edit @samples, transfer, s) * @spectra.at(@input, part.shape, s)
    }, part.age)
  }

  if has_row(@singularities) and part.shape is :stretch(stretch) {
    error = finding.error + @unseen_error(transfer, stretch, part.age)
    return Finding.unconfirmed(Estimate { value: finding.value, error }, finding.method)
  }

  finding
}

fn Response.unseen_error(
  edit self,
  transfer: fn(Complex) -> Complex,
  stretch: Stretch,
  age: F64,
) -> F64 {
  claim @has_the_problem_of(old self)

  band = Band.containing(age, growth_rate(@singularities))
  series =
    Series.for_band(band, @singularities, @max_evaluations, lone_slack) else return F64.infinity()
  fast_inputs.unseen_error(
    series.plan,
    s => sample(edit @samples, transfer, s),
    @input,
    stretch,
    age,
  )
}

fn sample(
  edit samples: Map<(u64, u64), Complex>,
  transfer: fn(Complex) -> Complex,
  s: Complex,
) -> Complex {
  samples.get_or_insert_by((s.re.bits(), s.im.bits()), () => transfer(s))
}

pub spec fn Response.has_the_problem_of(self, other: Response) -> Bool {
  identical(@input, other.input)
    and identical(@singularities, other.singularities)
    and @max_evaluations == other.max_evaluations
}

// The contour could enclose the declared points at the part's age, and both methods were run on it
// there. At the part's weight, they differed by no more than the limit.
spec fn agreed_on(part: Part, singularities: [Singularity], evaluations: Int, limit: F64) -> Bool {
  not is_too_high(singularities, part.age.frexp().1, evaluations)
    and any Response.invert(_, _, inverted, _) returned found {
      identical(inverted, part)
        and is_compared(found)
        and part.weight.abs() * found.disagreement <= limit
    }
}
