// Splits the input so far into parts, whose responses add up to the system's.

import ./drive { Input, Position, Segment }

pub type Shape =
  // A level of 1 that goes on for ever.
  | step
  // A rise of 1 in each 2 to this power of time, which goes on for ever. With a slope of 1, the
  // transform would underflow in a very sharp edge.
  | ramp(Int)

pub data Part { shape: Shape, age: F64, weight: F64 }

const silence = Segment { start: 0.0, end: 1.0, first: 0.0, last: 0.0 }

// Returns no parts if the input hasn't left 0. It only reads segments that have begun.
pub fn parts_at(input: Input, position: Position) -> List<Part> {
  var parts = List<Part>()
  if position.jump != 0.0 {
    parts.push(Part { shape: :step, age: 0.0, weight: position.jump })
  }

  if position.begun == 0 { return parts }

  // This goes back from the latest corner. The segment after that corner still has to be started.
  var corner = position.begun - 1, age = position.elapsed, after = input.segment(corner)
  while corner > 0 {
    before = input.segment(corner - 1)
    add_corner(edit parts, before, after, age)
    after = before
    age += before.width()
    corner -= 1
  }

  add_corner(edit parts, silence, after, age)
  parts
}

// Adds the step and the ramp that turn one segment's line into the next one's.
fn add_corner(edit parts: List<Part>, before: Segment, after: Segment, age: F64) {
  jump = after.first - before.last
  if jump != 0.0 { parts.push(Part { shape: :step, age, weight: jump }) }

  exponent = age.frexp().1
  bend = rise(after, exponent) - rise(before, exponent)
  if bend != 0.0 {
    parts.push(Part { shape: :ramp(exponent), age, weight: bend })
  }
}

// Returns how far the segment's line rises in 2 to this power of time.
fn rise(segment: Segment, exponent: Int) -> F64 {
  if segment.last == segment.first { return 0.0 }
  (segment.last - segment.first) / segment.width().ldexp(-exponent)
}
