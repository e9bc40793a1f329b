// The error near the jumps of a row that lasts. With such a row the series always has exactly two
// rounds, so the second is the last change for every time in the band.

part of series

// These were set by trial. Each names the test that guards it, which is in tests/rows.tests unless
// it says otherwise.

// The changes are also looked at to each side of the time, by this over the first width. That
// is about a third as far as one jump spreads in the last. See "the allowance for unresolved jumps
// is as recorded", in tests/allowances.tests.
const side_step = 3.0

// A jump's changes stay the same size, and a narrow pulse's double, with no sign of where they'll
// end. This is between the two. See "a train of pulses or spikes isn't taken to be low".
const pulse_growth = 1.5

// Lost digits make the changes grow too, but not past this share of the terms' size. See "a row is
// within its error of 0 before its first echo", in tests/first_echoes.tests, which fails if it's
// too low.
const lost_share = 1e-6

// Terms that are smaller than this have lost digits to underflow. See "samples that have all but
// underflowed aren't taken for a narrow pulse".
const least_size = 1e-300

// With one row, the error is this many times the last change. It's less once the changes have
// shrunk by `clear_shrinkage`, since they then come from jumps that are well clear of the time. For
// both, see "a row's error isn't lost at a time when the nearest jumps cancel in its estimate".
const one_row_margin = 8.0
const clear_shrinkage = 100.0

// With several, a large jump's changes can hide a far smaller jump that isn't clear of the time. So
// the margin is wider, and never shrinks. See "the allowance for unresolved jumps is as recorded",
// in tests/allowances.tests.
const several_rows_margin = 32.0

// What only a lasting row needs. Each is worked out for the first time that asks for it.
type RowWork {
  // The coefficients that would turn an average of half the first width into the first.
  earlier_change: List<Complex> = [],
  // Where the last change peaks.
  jumps: List<Jump>? = none,
}

fn Series.row_error(edit self, rows: LastingRows, average: Average) -> F64 {
  has_changed = average.change > F64.epsilon() * average.size
  unresolved = if has_changed { @unresolved_error(rows, average) } else { 0.0 }
  beat = rows.beat else return unresolved

  if @row_work.jumps is none { @row_work.jumps = find_jumps(@rounds[1].coefficients) }
  jumps = @row_work.jumps else panic("they've just been found")
  max(unresolved, beat.burst_error(jumps, @plan.first_width, average))
}

// A row's jumps can be too close together to resolve, and the last change then says too little. So
// this looks to each side of the time, and compares that change with the one before it.
fn Series.unresolved_error(edit self, rows: LastingRows, average: Average) -> F64 {
  if @row_work.earlier_change.is_empty() { @row_work.earlier_change = @widening(@plan.first_width) }

  shift = side_step / F64(@plan.first_width)
  latest = envelope(@rounds[1].coefficients, average.local_time, shift)
  earlier = envelope(@row_work.earlier_change, average.local_time, 2.0 * shift)

  is_narrow_pulse =
    latest > pulse_growth * earlier and latest > lost_share * max(average.size, least_size)
  if is_narrow_pulse { return F64.infinity() }
  if rows.beat is not none { return several_rows_margin * latest }
  one_row_margin * latest * min(clear_shrinkage * latest / earlier, 1.0)
}

// Returns the size of a change around a time. Two jumps can cancel in it at the time itself, but
// it's then larger on both sides.
fn envelope(coefficients: [Complex], local_time: F64, shift: F64) -> F64 {
  times = [local_time - shift, local_time, local_time + shift]
  turns = times.map(time => turn_at(time))

  // Three sums in one loop take little longer than one, whose steps wait for each other.
  var sums = [Complex(0.0); 3]
  for coefficient in reverse coefficients {
    for i in 0..3 { sums[i] = sums[i] * turns[i] + coefficient }
  }

  sizes = List.filled_by(3, i => sums[i].abs() * undamping(times[i]))
  max(sizes[1], min(sizes[0], sizes[2]))
}
