fn is_close(actual: Complex, expected: Complex) -> Bool {
  (actual - expected).abs() <= 1e-15 * expected.abs()
}

test "operators mix complex and real numbers" {
  s = Complex(3.0, 4.0)
  expect s * s + 1 == Complex(-6.0, 24.0)
  expect 2 * s - 1 == Complex(5.0, 8.0)
  expect 25 / s == s.conj()
  expect "{s}, {s.conj()}" == "3 + 4i, 3 - 4i"
}

test "the functions match Python's cmath" {
  s = Complex(-1.5, 0.75)
  expect is_close(s.sqrt(), Complex(0.2975323370029233, 1.2603672050487593))
  expect is_close(s.exp(), Complex(0.16326185449063912, 0.15209416568738365))
  expect is_close(s.ln(), Complex(0.5170368837652692, 2.677945044588987))
  expect is_close(s.pow(2.5), Complex(3.337912030052142, 1.457421900263204))
  expect is_close(s.sinh(), Complex(-1.5579700760145927, 1.6034935732013755))
  expect is_close(s.cosh(), Complex(1.7212319305052317, -1.4513994075139918))
  expect is_close(s.tanh(), Complex(-0.9881121005704792, 0.09838781913967143))
}

test "division and roots undo multiplication, in every quadrant and at any scale" {
  s = Complex(each(-3.0, 0.0, 1e-9, 2.0), each(-5.0, -1e-9, 0.5)) * each(1e-200, 1.0, 1e200)
  factor = Complex(0.3, -0.7)
  expect is_close(factor * s / s, factor)
  expect is_close(s.sqrt() * s.sqrt(), s) and s.sqrt().re >= 0.0
}

test "the sign of zero picks the side of the branch cut" {
  expect Complex(-4.0, 0.0).sqrt() == Complex(0.0, 2.0)
  expect Complex(-4.0, -0.0).sqrt() == Complex(0.0, -2.0)
  expect Complex(0.0).sqrt() == Complex(0.0)
}

test "exp and tanh reach their limits far from the origin" {
  expect Complex(-1e20, 1e20).exp() == Complex(0.0)
  expect Complex(1e20, 1e20).tanh() == Complex(1.0)
  expect Complex(-800.0, 1.0).tanh() == Complex(-1.0)
}
