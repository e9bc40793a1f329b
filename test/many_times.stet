// Inverts a ringing pulse at 200,000 shuffled times, and checks every answer.

import laplace { Complex, Delay }

fn ringing(t: F64) -> F64 {
  if t < 0.0 { 0.0 } else { (-0.1 * t).exp() * t.sin() }
}

fn main() -> u8 {
  times = List.filled_by(200_000, i => (F64(i * 7_919 % 200_000) + 0.5) / 4_000.0)
  pulse = [Delay { time: 1.0 }, Delay { time: 8.0, weight: -1.0 }]
  var evaluations = 0
  answers = laplace.invert(
    s => {
      evaluations += 1
      1 / ((s + 0.1) * (s + 0.1) + 1)
    },
    times,
    [:point(Complex(-0.1, 1.0))],
    pulse,
  )

  for i, time in times {
    answer = answers[i]
    exact = ringing(time - 1.0) - ringing(time - 8.0)
    if answer.verdict is not :trusted or not answer.value.is_near(exact, answer.error) {
      Log.line("at {time}, expected {exact} but got {answer.value}, which is {answer.verdict}")
      return 1
    }
  }

  Console.print("{answers.size} answers from {evaluations} evaluations")
  if evaluations < 10_000 { 0 } else { 1 }
}
