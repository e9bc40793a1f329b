// The input that drives a system, and where a time falls among its corners.

import math

pub data Corner { time: F64, level: F64 }

// An input that's 0 before its first corner, runs straight from each to the next, and then holds
// the last level. It jumps between corners that share a time. If it has a period, what it does from
// time 0 to then repeats for ever.
pub data Drive { corners: List<Corner>, period: F64? = none }

// This many periods after its delay, an input is no longer followed.
const most_cycles = 1_000_000_000

// The input runs straight from `first`, just after the start, to `last`, just before the end.
pub data Segment { start: F64, end: F64, first: F64, last: F64 }

pub fn Segment.width(self) -> F64 { @end - @start }

// A drive as segments, none of which is empty. They cover one cycle, or if it doesn't repeat, all
// time from its first corner. They're numbered on through the cycles, and corner n starts segment
// n.
pub type Input {
  pub readonly segments: List<Segment>,
  pub readonly period: F64?,
  // How many segments aren't 0, of those before each position.
  nonzero_counts: List<Int>,
  // This is 1 if the first cycle starts before its first corner.
  first_corner: Int,
}

// The drive has to be valid.
pub fn Input.new(drive: Drive) -> Input {
  var segments = List<Segment>(), previous = Corner { time: 0.0, level: 0.0 }
  end = Corner {
    time: drive.period else F64.infinity(),
    level: drive.corners.last()?.level else 0.0,
  }

  for at, corner in drive.corners + [end] {
    if corner.time > previous.time and (at > 0 or drive.period is not none) {
      last = if at > 0 { corner.level } else { 0.0 }
      segments.push(Segment { start: previous.time, end: corner.time, first: previous.level, last })
    }

    previous = corner
  }

  var nonzero_counts: List<Int> = [0]
  for at, segment in segments {
    is_zero = segment.first == 0.0 and segment.last == 0.0
    nonzero_counts.push(nonzero_counts[at] + if is_zero { 0 } else { 1 })
  }

  starts_late = drive.period is not none and (drive.corners.first() else end).time > 0.0
  first_corner = if starts_late { 1 } else { 0 }
  Input { segments, period: drive.period, nonzero_counts, first_corner }
}

pub fn Input.segment(self, number: Int) -> Segment { @segments[number % @segments.size] }

fn Input.level_before(self, corner: Int) -> F64 {
  if corner == 0 { 0.0 } else { @segment(corner - 1).last }
}

// Segments that follow each other within one cycle.
pub data Run { first: Int, count: Int }

// The earlier half's count is a power of two.
pub fn Run.halves(self) -> (Run, Run) {
  var count = 1
  while 2 * count < @count { count *= 2 }
  (Run { first: @first, count }, Run { first: @first + count, count: @count - count })
}

pub fn Input.whole(self) -> Run { Run { first: 0, count: @segments.size } }

pub fn Input.width(self, run: Run) -> F64 {
  @segments[run.first + run.count - 1].end - @segments[run.first].start
}

pub fn Input.is_zero(self, run: Run) -> Bool {
  @nonzero_counts[run.first] == @nonzero_counts[run.first + run.count]
}

// A time that counts as at a corner is at the end of the segment before it.
pub data Position {
  // How many segments have begun.
  begun: Int,
  // The time since the last of them began.
  elapsed: F64,
  // The net jump at this very time, which is 0 between corners.
  jump: F64 = 0.0,
}

// Returns none if the time is more than a billion periods after the delay. It can't be before it.
pub fn Input.position(self, time: F64, delay: F64) -> Position? {
  corners = if @period is none { @segments.size } else { most_cycles * @segments.size + 1 }

  // A corner's place is the time less its age, so these factors make the margin 1e-15 times that
  // place. Near the margin their products are exact.
  (behind, ahead) = (1e15 + 1.0, 1e15 - 1.0)

  // This finds the earliest corner that isn't behind the time by more than the margin.
  var next = @first_corner, limit = corners
  while next < limit {
    middle = next + (limit - next) / 2
    if @age(middle, time, delay) * behind > time { next = middle + 1 } else { limit = middle }
  }

  if next == corners and @period is not none { return none }
  if next < corners and -@age(next, time, delay) * ahead <= time {
    elapsed = if next == 0 { 0.0 } else { @segment(next - 1).width() }
    return Position { begun: next, elapsed, jump: @segment(next).first - @level_before(next) }
  }

  Position { begun: next, elapsed: if next == 0 { 0.0 } else { @age(next - 1, time, delay) } }
}

// Returns the time since a corner's place, which is only rounded once the place has been taken off.
fn Input.age(self, corner: Int, time: F64, delay: F64) -> F64 {
  (cycles, period) = (F64(corner / @segments.size), @period else 0.0)
  whole = cycles * period
  rounding = cycles.mul_add(period, -whole)
  math.exact_sum([time, -delay, -whole, -rounding, -@segment(corner).start])
}
