// Drives a circuit with a long log, and with a billion cycles, and checks every answer.

import laplace { Answer, Complex, Corner, Drive }
import /tests/helpers/drives { square }

fn rc(s: Complex) -> Complex { 1 / (s + 1) }

fn is_right(answer: Answer, exact: F64) -> Bool {
  if answer.verdict is :trusted and answer.value.is_near(exact, answer.error) { return true }
  Log.line("at {answer.time}, expected {exact} but got {answer.value}, which is {answer.verdict}")
  false
}

// The corners are unevenly spaced, and every fiftieth is asked for.
fn follows_a_log() -> Bool {
  corners = List.filled_by(100_001, k => Corner {
    time: 0.1 * F64(k) + 0.04 * F64(k).sin(),
    level: F64(k * k % 11) / 10.0,
  })

  var exact: List<F64> = [0.0]
  for k in 1..corners.size {
    (from, to) = (corners[k - 1], corners[k])
    (width, value) = (to.time - from.time, exact[k - 1])
    charge = -(-width).expm1()
    exact.push(
      value + (from.level - value) * charge + (to.level - from.level) * (1.0 - charge / width)
    )
  }

  times = List.filled_by(2_001, i => corners[50 * i].time)
  for i, answer in laplace.invert_driven(rc, Drive { corners }, times) {
    if not is_right(answer, exact[50 * i]) { return false }
  }

  true
}

fn follows_a_square_wave(start: F64) -> Bool {
  times = List.filled_by(1_000, i => start + 0.005 + 0.01 * F64(i))
  began = Clock.monotonic()
  answers = laplace.invert_driven(rc, square, times)
  took = Clock.monotonic() - began
  Console.print("{answers.size} times from {start} in {took}")
  took < 10s and answers.all(answer => {
    level = if answer.time.floor_mod(2.0) < 1.0 { 1.0 } else { -1.0 }
    is_right(answer, level * (1.0 - (1.0 + 0.5.tanh()) * (-answer.time.floor_mod(1.0)).exp()))
  })
}

fn main() -> u8 {
  if follows_a_square_wave(2e6) and follows_a_square_wave(2e9 - 10.0) and follows_a_log() {
    0
  } else {
    1
  }
}
