import /tests/helpers/drives { drive_of }

test "a run's transform is right on both sides of where its series gives way to its halves" {
  input =
    Input(drive_of([(5.0, 1.0), (5.5, -2.0), (5.5, 3.0), (5.625, 0.5), (6.0, 0.25), (9.0, 0.0)]))
  s = Complex.at_angle(each(0.0, 1.0, 1.6, 3.0)) * each(1e-9, 0.5, 1.99, 2.01, 5.0, 20.0)

  // This is the midpoint rule, whose steps fall within the segments.
  var integral = Complex(0.0), total = 0.0
  for k in 0..32_768 {
    x = (F64(k) + 0.5) / 32_768.0
    segment =
      input.segments.first_where(each => each.end > 6.0 - x) else panic("the last is endless")
    level =
      segment.first + (segment.last - segment.first) * (6.0 - x - segment.start) / segment.width()
    integral += (s * x).exp() * level / 32_768.0
    total += (s.re * x).exp() / 32_768.0
  }

  var spectra = Spectra()
  expect (
    spectra.at(input, :stretch(Stretch { run: Run { first: 0, count: 3 } }), s) - integral
  ).abs() < 1e-7 * total
}

test "a run whose areas cancel keeps the digits of what's left" {
  // The floats 0.1, 0.3 - 0.1 and 0.4 - 0.3 leave this area, by Python's fractions.
  input =
    Input(drive_of([(0.0, 1.0), (0.1, 1.0), (0.1, -1.0), (0.3, -1.0), (0.3, 1.0), (0.4, 1.0)]))
  var spectra = Spectra()
  area = spectra.at(input, :stretch(Stretch { run: Run { first: 0, count: 3 } }), Complex(1e-40)).re
  expect area.is_near(5.551115123125783e-17, 1e-31)
}

test "a geometric sum keeps its digits at 0 and at a harmonic" {
  z = Complex(each(-3.0, -1e-9, 1e-12, 0.01), each(0.0, 1e-10, 2.0, tau, 3.0 * tau + 1e-9))
  count = each(1, 2, 37)
  var sum = Complex(0.0)
  for k in 0..count { sum += (z * F64(k)).exp() }
  expect (geometric_sum(z, count) - sum).abs() < 1e-11
}
