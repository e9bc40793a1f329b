// Follows a square wave for 10,000 cycles, which takes the largest limit on evaluations.

import laplace { Complex, Options, Tolerance }
import math { pi }

fn main() -> u8 {
  var evaluations = 0
  answer = laplace.invert(
    s => {
      evaluations += 1
      (s / 2).tanh() / s
    },
    [20_000.5],
    [:row(rightmost: 0.0, gap: 2.0 * pi)],
    options: Options {
      // Rounding grows with the number of cycles, and its estimate is over 1e-8 by then.
      tolerance: Tolerance { absolute: 1e-6 },
      max_evaluations: laplace.most_evaluations,
    },
  )[0]

  Console.print("{answer} from {evaluations} evaluations")
  is_right = answer.verdict is :unconfirmed and answer.value.is_near(1.0, answer.error)
  if is_right and evaluations <= laplace.most_evaluations { 0 } else { 1 }
}
