// A system's response to an input. Each part of the input is inverted as a transform of its own,
// which is the system's times that of the part's shape.

part series_alone

import ./answer { Finding, is_compared, keeps_doubts }
import ./band { Band, unknown }
import ./complex { Complex }
import ./contour { Contour, is_too_high }
import ./drive { Input }
import ./inverse { Inverse }
import ./limit { Limit }
import ./parts { Part, Shape, parts_at }
import ./series { Series }
import ./singularities { Singularity, growth_rate }
import ./transforms { Transforms }

// Every call on a Response has to be given the same transfer function.
pub type Response {
  pub readonly input: Input,
  pub readonly singularities: List<Singularity>,
  pub readonly max_evaluations: Limit,
  growth_rate: F64,
  transforms: Transforms = Transforms(),
  // A shape has an inverse for both methods, and a series for each band in which that's run alone.
  inverses: Map<Shape, Inverse> = Map(),
  series_alone: Map<(Shape, Int), Series?> = Map(),
  // Those two keep every value that `transforms` gives them. This many take about 150 MB.
  most_held: Int = 3_000_000,
}
  claim every _, inverse in @inverses {
    identical(inverse.singularities, @singularities) and inverse.max_evaluations == @max_evaluations
  }

pub fn Response.new(
  take input: Input,
  singularities: [Singularity],
  max_evaluations: Limit,
) -> Response {
  Response { input, singularities, max_evaluations, growth_rate: growth_rate(singularities) }
}

// Returns none until the input has left 0. The time can't be before the delay.
pub fn Response.at(edit self, transfer: fn(Complex) -> Complex, time: F64, delay: F64) -> Finding? {
  claim @has_the_problem_of(old self)

  // Nothing that has parts is left out.
  claim if result is none {
    @input.is_zero(@input.whole())
      or (@input.position(time, delay) is some(position) and parts_at(@input, position).is_empty())
  }

  // A time that's too late has no value, and one at a jump isn't confirmed.
  claim if not @input.is_zero(@input.whole()) {
    match @input.position(time, delay) {
      none => result is some(found) and found.value.is_nan() and not found.is_confirmed
      some(position) => if position.jump != 0.0 { result is some(found) and not found.is_confirmed }
    }
  }

  claim if result is some(found) and is_compared(found) {
    @input.position(time, delay) is some(position) and every part in parts_at(@input, position) {
      agreed_on(part, @singularities, @max_evaluations, found.disagreement)
    }
  }

  if @input.is_zero(@input.whole()) { return none }
  position = @input.position(time, delay) else return Finding.unconfirmed(unknown, :series)
  parts = parts_at(@input, position)
  if parts.is_empty() { none } else { @add_up(transfer, parts) }
}

fn Response.add_up(edit self, transfer: fn(Complex) -> Complex, parts: [Part]) -> Finding {
  claim @has_the_problem_of(old self)
  claim if parts.size > 0 and parts[0].age == 0.0 { not result.is_confirmed }
  claim if is_compared(result) {
    every part in parts {
      agreed_on(part, @singularities, @max_evaluations, result.disagreement)
    }
  }

  // The last part is the oldest, so it needs the highest contour.
  is_confirmable = parts.last_items(1).all(part => @has_contour(part, @max_evaluations))
  var sum = answer.nothing
  for done, part in parts {
    invariant if is_compared(sum) {
      every earlier in parts[..done] {
        agreed_on(earlier, @singularities, @max_evaluations, sum.disagreement)
      }
    }

    sum = sum.plus(@invert(transfer, part, is_confirmable), part.weight)
  }

  sum
}

fn Response.invert(
  edit self,
  transfer: fn(Complex) -> Complex,
  part: Part,
  is_confirmable: Bool,
) -> Finding {
  claim @has_the_problem_of(old self)
  claim if part.age == 0.0 or is_too_high(@singularities, part.age.frexp().1, @max_evaluations) {
    not result.is_confirmed
  }

  claim if result.is_confirmed {
    any Inverse.at(inverse, _, age) returned found {
      identical(inverse.singularities, @singularities)
        and identical(age, part.age)
        and identical(found, result)
    }
  }

  @make_room()
  if not is_confirmable and @is_for_series_alone(part) { return @by_series_alone(transfer, part) }

  edit inverse =
    @inverses.get_or_insert_by(part.shape, () => Inverse(@singularities, @max_evaluations))
  inverse.at(s => @transforms.of_response(transfer, @input, part.shape, s), part.age)
}

// A long log has shapes without end, and one that's made again gives the same answers.
fn Response.make_room(edit self) {
  if @transforms.count > @most_held {
    @inverses.clear()
    @series_alone.clear()
    @transforms.restart_count()
  }
}

// Whether a contour at the part's age fits in this many evaluations.
fn Response.has_contour(self, part: Part, evaluations: Int) -> Bool {
  Contour.plan(@band_of(part), @singularities, evaluations) is not none
}

fn Response.band_of(self, part: Part) -> Band { Band.containing(part.age, @growth_rate) }

pub spec fn Response.has_the_problem_of(self, other: Response) -> Bool {
  identical(@input, other.input)
    and identical(@singularities, other.singularities)
    and @max_evaluations == other.max_evaluations
}

// The contour could enclose the declared points at the part's age, and both methods were run on it
// there. At the part's weight, they differed by no more than the limit.
spec fn agreed_on(part: Part, singularities: [Singularity], evaluations: Int, limit: F64) -> Bool {
  not is_too_high(singularities, part.age.frexp().1, evaluations)
    and any Response.invert(_, _, inverted, _) returned found {
      identical(inverted, part)
        and is_compared(found)
        and part.weight.abs() * found.disagreement <= limit
    }
}
