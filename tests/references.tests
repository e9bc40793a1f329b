// Problems with no elementary inverse, as a user would write them. The exact values are from
// mpmath, working to 60 digits.

import laplace { Complex, Options, Singularity, Tolerance, Verdict }
import ./helpers/checks { expect_within_error }

fn expect_values(
  transform: fn(Complex) -> Complex,
  singularities: [Singularity],
  verdict: Verdict,
  exact: [(F64, F64)],
) {
  for i, answer in laplace.invert(transform, exact.map(((time, _)) => time), singularities) {
    expect_within_error(answer, exact[i].1, verdict)
  }
}

test "heat reaches the insulated face of a slab" {
  exact = [(0.02, 1.1466062875167759e-06), (0.3, 0.39319618278091223), (4.0, 0.9999341439939456)]
  expect_values(s => 1 / (s * s.sqrt().cosh()), [], :trusted, exact)
}

test "a material relaxes as a Mittag-Leffler function" {
  exact = [(0.01, 0.973466676363579), (1.0, 0.38694857861897686), (5000.0, 0.00023962076468205716)]
  expect_values(s => s.pow(-0.2) / (s.pow(0.8) + 1), [], :trusted, exact)
}

test "a Bessel function is trusted only if its branch cuts run left" {
  i = Complex(0.0, 1.0)
  exact = [(0.5, 0.9384698072408129), (10.0, -0.24593576445134835), (300.0, -0.03329855487630567)]
  expect_values(s => 1 / ((s - i).sqrt() * (s + i).sqrt()), [:point(i)], :trusted, exact)

  // These cuts run up and down the imaginary axis, so the contour crosses them.
  expect_values(s => 1 / (s * s + 1).sqrt(), [:point(i)], :doubtful, exact)
}

test "a growth is followed almost until it overflows" {
  exact = [
    (513.1, 9.672729998635092e155),
    (700.3, 7.861365234086827e212),
    (900.7, 6.581545608256281e273),
    (1001.9, 3.834855404015855e304),
  ]
  expect_values(s => 1 / (s - 0.7), [:point(Complex(0.7))], :trusted, exact)
}

test "a sharp front in a flow isn't trusted where the methods only happen to be close" {
  // A rise of 1% arrives at time 1, with a Peclet number of 1e8.
  answers = laplace.invert(
    s => (1 + 0.01 * (-2 * s / (1 + (1 + 4e-8 * s).sqrt())).exp()) / s,
    [0.9996, 1.0003],
    options: Options { tolerance: Tolerance { absolute: 1e-4 } },
  )

  for i, exact in [1.0000233525200846, 1.009830421673396] {
    expect_within_error(answers[i], exact, :doubtful)
  }
}
