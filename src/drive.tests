import /tests/helpers/drives { drive_of }

fn segments_of(corners: [(F64, F64)], period: F64? = none) -> List<(F64, F64, F64, F64)> {
  Input(drive_of(corners, period)).segments
    .map(each => (each.start, each.end, each.first, each.last))
}

test "corners that share a time leave only their net jump, and the last level is held" {
  expect segments_of([]) == []
  expect segments_of([(1.0, 2.0), (3.0, 4.0), (3.0, 9.0), (3.0, 5.0)])
    == [(1.0, 3.0, 2.0, 4.0), (3.0, F64.infinity(), 5.0, 5.0)]
}

test "a cycle is 0 until its first corner, and ends at the period" {
  expect segments_of([], 2.0) == [(0.0, 2.0, 0.0, 0.0)]
  expect segments_of([(2.0, 7.0)], 2.0) == [(0.0, 2.0, 0.0, 0.0)]
  expect segments_of([(1.0, 7.0)], 2.0) == [(0.0, 1.0, 0.0, 0.0), (1.0, 2.0, 7.0, 7.0)]
  expect segments_of([(0.0, 1.0), (2.0, 3.0), (2.0, 9.0)], 2.0) == [(0.0, 2.0, 1.0, 3.0)]
}

test "a time is placed among the corners without rounding, however many cycles came before" {
  sawtooth = Input(drive_of([(0.0, 0.0), (0.1, 1.0)], 0.1))
  at_end = Position { begun: 3, elapsed: 0.1, jump: -1.0 }
  expect sawtooth.position(each(0.3, 0.1 * 3.0), 0.0) == at_end

  // The float 0.1 is 5.55e-18 too large. The time since the corner is from Python's fractions.
  expect sawtooth.position(9e7 + 0.25, 0.2)
    == Position { begun: 900_000_001, elapsed: 0.04999999500399638 }
}

test "of several corners within the margin, a time is at the earliest" {
  close = Input(drive_of([(0.0, 0.0), (1.0, 1.0), (1.0 + 4e-16, 1.0), (1.0 + 4e-16, 5.0)]))
  expect close.position(1.0 + 4e-16, 0.0) == Position { begun: 1, elapsed: 1.0 }
  expect close.position(1.0 + 1.1e-15, 0.0)?.jump == 4.0

  // The first cycle's start isn't a corner, though each cycle's end is.
  late = Input(drive_of([(1e-17, 1.0)], 1.0))
  expect late.position(1.0, 1.0)?.jump == 1.0 and late.position(2.0, 1.0)?.jump == -1.0

  // Here the margin is 100,000 periods.
  expect late.position(1e20 + 163_840.0, 1e20)?.begun == 2 * 63_840
}

// A place is this many of its last digit, so that counting digits in Ints says where the margin is.
type Mantissa = Int where (1 << 52) + 12 <= it <= (1 << 53) - 12
type Exponent = Int where -1_074 <= it <= 900
type Cycles = Int where 0 <= it < most_cycles

fn expect_margin(place: Int, exponent: Int, cycles: Int) {
  (period, start) = (1_000_003, 500)
  delay = F64(place - cycles * period - start).ldexp(exponent)
  input = Input(drive_of([(F64(start).ldexp(exponent), 1.0)], F64(period).ldexp(exponent)))
  for digits in -11..=11 {
    found = input.position(F64(place + digits).ldexp(exponent), delay) else panic("it's in range")
    (begun, elapsed, jump) = if digits.abs() * 1_000_000_000_000_000 <= place {
      (1, start, 1.0)
    } else if digits < 0 {
      (1, start + digits, 0.0)
    } else {
      (2, digits, 0.0)
    }

    expect found
      == Position { begun: 2 * cycles + begun, elapsed: F64(elapsed).ldexp(exponent), jump }
  }
}

test "a time near a corner is before it, at it or after it, to the last digit" (
  place: Mantissa,
  exponent: Exponent,
  cycles: Cycles,
) {
  expect_margin(place, exponent, cycles)
}

test "a time that's exactly on the margin is at the corner" {
  expect_margin(each(5, 9) * 1_000_000_000_000_000 + each(-1, 0, 1), -40, 12_345)
}

test "an input is followed for a billion periods and no more" {
  wave = Input(drive_of([(0.0, 0.0), (0.3, 1.0)], 0.3))
  expect wave.position(3e8 + 5.0, 5.0)?.begun == most_cycles
  expect wave.position(3e8 + 5.0 + 1e-6, 5.0) is none
  expect Input(drive_of([(0.0, 1.0)])).position(1e300, 0.0) == Position { begun: 1, elapsed: 1e300 }
}

test "a corner whose place would overflow is still to come" {
  most = F64.max_value()
  expect Input(drive_of([(most, 1.0)])).position(most, most) == Position { begun: 0, elapsed: 0.0 }
  expect Input(drive_of([(0.0, 1.0)], most)).position(1.0, 0.0)
    == Position { begun: 1, elapsed: 1.0 }
}
