// Drives a ringing circuit with a long log, and checks every answer and the time that they take.

import laplace { Answer, Complex }
import /tests/helpers/drives { log_of }

const pole = Complex(-0.6, 0.8)

fn level(k: Int) -> F64 { (0.37 * F64(k)).sin() }

// Returns the response at each corner, by stepping the circuit's state from one to the next.
fn responses(count: Int) -> List<F64> {
  decay = pole.exp()
  (step, ramp) = ((decay - 1) / pole, (decay - 1 - pole) / (pole * pole))
  var state = Complex(0.0), exact: List<F64> = [0.0]
  for k in 1..count {
    state = state * decay + level(k - 1) * step + (level(k) - level(k - 1)) * ramp
    exact.push(state.im / pole.im)
  }

  exact
}

// The times allowed are for a machine that takes 1.7 seconds over this, so a busy one gets longer.
fn slowness(asked: [Int]) -> F64 {
  began = Clock.monotonic()
  _ = laplace.invert_driven(s => 1 / (s + 1), log_of(100_000, level), asked.map(k => F64(k)))
  max((Clock.monotonic() - began).float_seconds() / 1.7, 1.0)
}

// The first `trusted` answers have to be trusted, and the rest unconfirmed.
fn follows(count: Int, asked: [Int], trusted: Int, seconds: F64) -> Bool {
  (log, times) = (log_of(count, level), asked.map(k => F64(k)))
  began = Clock.monotonic()
  answers = laplace.invert_driven(s => 1 / (s * s + 1.2 * s + 1), log, times, [:point(pole)])
  took = Clock.monotonic() - began
  Console.print("{times.size} times among {count} corners in {took}")

  exact = responses(count)
  for i, answer in answers {
    if not is_right(answer, exact[asked[i]], i < trusted) { return false }
  }

  took.float_seconds() < seconds
}

fn is_right(answer: Answer, exact: F64, is_trusted: Bool) -> Bool {
  has_verdict = answer.verdict == if is_trusted { :trusted } else { :unconfirmed }
  if has_verdict and answer.value.is_near(exact, answer.error) { return true }
  Log.line("at {answer.time}, expected {exact} but got {answer.value}, which is {answer.verdict}")
  false
}

fn main() -> u8 {
  scattered = List.filled_by(100, i => 997 * (i + 1))
  in_turn = List.filled_by(10_000, k => k)
  scale = slowness(scattered)
  is_fast =
    follows(100_000, scattered, 2, 10.0 * scale) and follows(10_000, in_turn, 2_304, 30.0 * scale)
  if is_fast { 0 } else { 1 }
}
