type Digit = Int where -9 <= it <= 9
type Count = Int where 0 <= it <= 70

test "a polynomial's values round the circle are the sums of its terms" (
  digits: List<(Digit, Digit)>,
  least_count: Count,
) {
  coefficients = digits.map(((re, im)) => Complex(F64(re), F64(im)))
  values = values_round_circle(coefficients, least_count)
  expect least_count <= values.size <= max(2 * least_count - 1, 1)
  for at, value in values {
    var sum = Complex(0.0)
    for k, coefficient in coefficients {
      sum += coefficient * Complex.at_angle(tau * F64(k * at % values.size) / F64(values.size))
    }

    expect (value - sum).abs() <= 1e-13 * F64(digits.size)
  }
}
