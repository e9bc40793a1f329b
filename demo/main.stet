// Inverts a problem each from diffusion, circuits and queueing, and prints the answers.

import laplace { Answer, Complex, Delay, Term }

fn print_table(title: Str, answers: [Answer]) {
  Console.print(title)
  for answer in answers {
    time = answer.time.to_fixed(2).pad_start(7)
    value = answer.value.to_fixed(8).pad_start(12)
    error = if answer.error == 0.0 { "exact" } else { "< 1e{answer.error.log10().ceil()}" }
    Console.print(
      "{time} {value}  {error.pad_end(8)} {answer.method.name.pad_end(14)} {answer.verdict.name}"
    )
  }
}

// The voltage on the capacitor of a series RLC circuit, after a step of 1 volt.
fn step_response(s: Complex, damping: F64) -> Complex { 1 / (s * (s * s + 2 * damping * s + 1)) }

// The same for an RC circuit that's driven by a square wave with a half period of 1.
fn ripple(s: Complex) -> Complex { (s / 2).tanh() / (s * (s + 1)) }

fn main() {
  // All of its poles are on the negative real axis, so there's nothing to declare.
  print_table(
    "The cold face of a slab that's heated from time 0",
    laplace.invert(s => 1 / (s * s.sqrt().cosh()), [0.0, 0.1, 1.0, 3.0]),
  )

  pulse = Term {
    transform: step_response(_, 0.6),
    singularities: [:point(Complex(-0.6, 0.8))],
    delays: [Delay { time: 1.0, weight: 5.0 }, Delay { time: 6.0, weight: -5.0 }],
  }

  hum = Term {
    transform: ripple,
    singularities: [:row(rightmost: 0.0, gap: 6.3)],
    delays: [Delay { time: 10.0, weight: 0.1 }],
  }

  print_table(
    "A 5 V pulse from time 1 to 6, with a square wave's ripple from time 10",
    laplace.invert_sum([pulse, hum], [0.5, 5.0, 8.0, 12.5]),
  )

  // The fixed service time gives this an endless row of poles. They aren't declared here, to show
  // the methods disagreeing while those still matter.
  print_table(
    "The chance of a longer wait in an M/D/1 queue at a load of 0.7",
    laplace.invert(s => (1 - 0.3 * s / (s - 0.7 + 0.7 * (-s).exp())) / s, [1.5, 10.0, 20.0]),
  )
}
