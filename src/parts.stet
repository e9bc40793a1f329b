// Splits the input so far into parts, whose responses add up to the system's.
//
// A step and a ramp at each corner would do, but those of a sharp edge cancel. So a stretch of the
// input that's short for its age is one part, however many corners it has. The parts grow with
// their age, and there are about four each time that it doubles.

import ./drive { Input, Position, Run, Segment }
import ./wide { Wide }

pub type Shape =
  // A level of 1 that goes on for ever.
  | step
  // A rise of 1 in each 2 to this power of time, which goes on for ever. With a slope of 1, the
  // transform would underflow in a very sharp edge.
  | ramp(Int)
  | stretch(Stretch)

// Only a whole cycle is repeated.
pub data Stretch { run: Run, repeats: Int = 1 }

pub fn Stretch.segments(self) -> Int { @run.count * @repeats }

pub fn Stretch.width(self, input: Input) -> F64 { input.width(@run) * F64(@repeats) }

// Returns the largest size of its level.
pub fn Stretch.peak(self, input: Input) -> F64 {
  var peak = 0.0
  for segment in input.segments[@run.first..@run.first + @run.count] {
    peak = max(peak, max(segment.first.abs(), segment.last.abs()))
  }

  peak
}

// Returns how many segments it has in a unit of time, where they're closest. They're counted eight
// at a time, so that a sharp edge doesn't pass for a fast wave.
pub fn Stretch.pace(self, input: Input) -> F64 {
  count = min(8, @segments())
  var shortest = F64.infinity()
  for first in @run.first..@run.first + min(@run.count, @segments() - count + 1) {
    var span = 0.0
    for number in first..first + count { span += input.segment(number).width() }
    shortest = min(shortest, span)
  }

  F64(count) / shortest
}

// A stretch's age is the time since it ended.
pub data Part { shape: Shape, age: F64, weight: F64 = 1.0 }

// Whether it's a stretch that has only some of a log's segments, or of a cycle's.
pub fn Part.is_partial_stretch(self, input: Input) -> Bool {
  @shape is :stretch(stretch) and stretch.run != input.whole()
}

// The most that a stretch may last, as a share of its age. Its start is that far beyond its band,
// where the methods magnify rounding more.
const widest = 0.25

const silence = Segment { start: 0.0, end: 1.0, first: 0.0, last: 0.0 }

// Returns no parts if the input hasn't left 0. It only reads segments that have begun.
pub fn parts_at(input: Input, position: Position) -> List<Part> {
  claim if position.jump != 0.0 { result.size > 0 and result[0].age == 0.0 }

  var parts = List<Part>()
  if position.jump != 0.0 {
    parts.push(Part { shape: :step, age: 0.0, weight: position.jump })
  }

  if position.begun == 0 { return parts }

  // This goes back from the latest corner. The line after that corner still has to be started.
  var corner = position.begun - 1, age = Wide(position.elapsed), after = input.segment(corner)
  while corner > 0 {
    if longest_stretch(input, corner, widest * age.high) is some(stretch) {
      add_corner(edit parts, silence, after, age.high)
      if not input.is_zero(stretch.run) {
        parts.push(Part { shape: :stretch(stretch), age: age.high })
      }

      after = silence
      age = age.plus(Wide(stretch.width(input)))
      corner -= stretch.segments()
    } else {
      before = input.segment(corner - 1)
      add_corner(edit parts, before, after, age.high)
      after = before
      age = age.plus(Wide(before.width()))
      corner -= 1
    }
  }

  add_corner(edit parts, silence, after, age.high)
  parts
}

// Returns the longest stretch that ends at a corner and is no wider than the limit. Lengths go by
// powers of two, so that the same few shapes serve every time.
fn longest_stretch(input: Input, corner: Int, limit: F64) -> Stretch? {
  whole = input.whole()
  end = (corner - 1) % whole.count + 1

  // Old cycles are never cut, since their pieces could be far larger than their sum.
  if end == whole.count and input.width(whole) <= limit {
    all = Stretch { run: whole, repeats: corner / whole.count }
    if all.width(input) <= limit { return all }
    var repeats = 1
    while input.width(whole) * F64(2 * repeats) <= limit { repeats *= 2 }
    return Stretch { run: whole, repeats }
  }

  var longest: Stretch? = none, count = 1
  while end % count == 0 {
    run = Run { first: end - count, count }
    if input.width(run) > limit { break }
    longest = Stretch { run }
    count *= 2
  }

  longest
}

// Adds the step and the ramp that turn one segment's line into the next one's.
fn add_corner(edit parts: List<Part>, before: Segment, after: Segment, age: F64) {
  jump = after.first - before.last
  if jump != 0.0 { parts.push(Part { shape: :step, age, weight: jump }) }

  exponent = age.frexp().1
  bend = rise(after, exponent) - rise(before, exponent)
  if bend != 0.0 {
    parts.push(Part { shape: :ramp(exponent), age, weight: bend })
  }
}

// Returns how far the segment's line rises in 2 to this power of time.
fn rise(segment: Segment, exponent: Int) -> F64 {
  if segment.last == segment.first { return 0.0 }
  (segment.last - segment.first) / segment.width().ldexp(-exponent)
}
