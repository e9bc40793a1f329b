// The error near the jumps of a row that lasts. With such a row the series always has exactly two
// rounds, so the second is the last change for every time in the band.

part of series

// What only a lasting row needs. Each is worked out for the first time that asks for it.
type RowWork {
  // The coefficients that would turn an average of half the first width into the first.
  earlier_change: List<Complex> = [],
  // Where the last change peaks.
  jumps: List<Jump>? = none,
}

fn Series.row_error(edit self, rows: LastingRows, average: Average) -> F64 {
  has_changed = average.change > F64.epsilon() * average.size
  unresolved = if has_changed { @unresolved_error(rows, average) } else { 0.0 }
  beat = rows.beat else return unresolved

  if @row_work.jumps is none { @row_work.jumps = find_jumps(@rounds[1].coefficients) }
  jumps = @row_work.jumps else panic("they've just been found")
  max(unresolved, beat.burst_error(jumps, @plan.first_width, average))
}

// A row's jumps can be too close together to resolve, and the last change then says too little. So
// this looks to each side of the time, and compares that change with the one before it.
fn Series.unresolved_error(edit self, rows: LastingRows, average: Average) -> F64 {
  if @row_work.earlier_change.is_empty() { @row_work.earlier_change = @widening(@plan.first_width) }

  // This is about a third as far as one jump spreads in the last change.
  shift = 3.0 / F64(@plan.first_width)
  latest = envelope(@rounds[1].coefficients, average.local_time, shift)
  earlier = envelope(@row_work.earlier_change, average.local_time, 2.0 * shift)

  // A jump's changes stay the same size. A narrow pulse's double, with no sign of where they'll
  // end. Digits that are lost, in the formula or to underflow, make them grow too, but not far.
  if latest > 1.5 * earlier and latest > 1e-6 * max(average.size, 1e-300) { return F64.infinity() }

  // Changes that have shrunk a hundredfold come from jumps that are well clear of the time. But
  // with several rows, they can hide a far smaller jump that isn't.
  if rows.beat is not none { return 32.0 * latest }
  8.0 * latest * min(100.0 * latest / earlier, 1.0)
}

// Returns the size of a change around a time. Two jumps can cancel in it at the time itself, but
// it's then larger on both sides.
fn envelope(coefficients: [Complex], local_time: F64, shift: F64) -> F64 {
  times = [local_time - shift, local_time, local_time + shift]
  turns = times.map(time => turn_at(time))

  // Three sums in one loop take little longer than one, whose steps wait for each other.
  var sums = [Complex(0.0); 3]
  for coefficient in reverse coefficients {
    for i in 0..3 { sums[i] = sums[i] * turns[i] + coefficient }
  }

  sizes = List.filled_by(3, i => sums[i].abs() * undamping(times[i]))
  max(sizes[1], min(sizes[0], sizes[2]))
}
