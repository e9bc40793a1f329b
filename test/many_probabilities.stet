// Asks each call for a probability at 200,000 times, and checks every answer.

import laplace { Answer, Complex, DrivenTerm, Options, Term }
import /tests/helpers/drives { unit_step }

fn rc(s: Complex) -> Complex { 1 / (s + 1) }

fn served(s: Complex) -> Complex { 1 / (s * (s + 1)) }

fn is_right(answer: Answer) -> Bool {
  (p, exact) = (answer.value, -(-answer.time).expm1())
  if answer.verdict is :trusted and 0.0 <= p <= 1.0 and p.is_near(exact, answer.error) {
    return true
  }

  Log.line("at {answer.time}, expected {exact} but got {p}, which is {answer.verdict}")
  false
}

fn main() -> u8 {
  times = List.filled_by(200_000, i => F64(i + 1) / 1_000.0)
  options = Options { range: :probability }
  driven = DrivenTerm { term: Term { transform: rc }, drive: unit_step }
  answers = laplace.invert(served, times, options: options)
    + laplace.invert_sum([Term { transform: served }], times, options)
    + laplace.invert_driven(rc, unit_step, times, options: options)
    + laplace.invert_driven_sum([driven], times, options)

  Console.print("{answers.count(answer => answer.value == 1.0)} of {answers.size} are exactly 1")
  if answers.size == 4 * times.size and answers.all(is_right) { 0 } else { 1 }
}
