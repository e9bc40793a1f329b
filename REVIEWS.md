# Reviews

## 2027-01-09, at "Keep the proofs that took a long search"

### What I tried
All through built callers, with the default options unless I say otherwise.
- About 100 transforms against their closed forms in mpmath: decays, growth, ringing, diffusion, fronts, queues, rows, and delays left in the formula. Some were asked at times from 1e-320 to 1e308, or with limits from 256 to 10,000,000. About 60 more were asked exactly at their start.
- About 200,000 answers under random drives, against exact responses: sharp edges, tied corners, delays, resonance, rows, and up to 100 million cycles.
- About 160,000 answers with a range, against the same calls without. Also reordering the times, and adding corners to a log. All were as promised.
- The costs in README.md, changing only the system.

### Bugs
**1. A ringing circuit under a long log takes minutes, about 100 times what README.md says.**

```stet
log = Drive {
  corners: List.filled_by(100_000, k => Corner { time: F64(k), level: (0.37 * F64(k)).sin() }),
}

times = List.filled_by(100, k => F64((k + 1) * 997))
laplace.invert_driven(s => 1 / (s * s + 1.2 * s + 1), log, times, [:point(Complex(-0.6, 0.8))])
```

It should take about 1.4 s. For a log, README.md gives 4 µs for each corner, and at most 10 ms for each scattered time among 100,000 corners, and its only exception is a row. This is the circuit of its first example. It took 117 s, where `1 / (s + 1)` with no point took 1.4 s. The last value, which is the one that I checked, is right.

| Corners | Times | `1 / (s + 1)` | The ringing circuit |
|-|-|-|-|
| 100,000 | 100, at steps of 997 | 1.4 s | 117 s |
| 100,000 | 1,000, at steps of 97 | 4.8 s | 235 s |
| 10,000 | Each corner in turn, for which README.md says 0.3 ms each | 2.4 s | 36 s |

A row is over its own figure too, which is "up to 100 ms" for each time under a log. `1 / (1 - 0.5 * (-10 * s).exp())` with `:row(rightmost: -0.069, gap: 0.63)`, under the first 10,000 of those corners, took 94 s for the 100 times 97.5, 194.5 and so on. It should take at most 10 s.

**2. A driven row can be just outside its error before its first echo.** This is against rule 12, but is too small to hurt anyone.

Take `(-150 * s).exp() / (1 - (-150 * s).exp())` with `:row(rightmost: 0.0, gap: 0.042)`, driven by the corners (0, 1), (0.5, 1) and (0.5, 0) with a period of 1. Nothing arrives until time 150, so at 22.125 it's exactly 0. The answer is 1.84e-15 with an error of 1.04e-15, unconfirmed. That happened in 6 of 70,000 random answers with rows, and the worst was out by 23 times its error, at 5e-16.

### Named gaps that could hurt, for the owner to decide
README.md or NOTES.md names each of these, and each still happens.
- **A pole that isn't declared gives a trusted wrong answer.** `1 / (s * s + 1)` with no point is a trusted 0 ± 4e-15 at time 1,000, and should be 0.827. It's right at time 10 and doubtful at 100, so a trial at early times wouldn't show the mistake.
- **So does a formula that cancels.** `(s + 2).ln() - (s + 1).ln()` with a delay of 0.001 is a trusted 0 ± 0 at `0.001 + 1e-17`, and should be 1. At time 0, `(1 + 1 / s).ln() + 1 / (s + 1)` is 1 ± 2e-15, unconfirmed, and should be 2.
- **With the contour skipped, an oscillation that has no pole is missed.** `(-1e4 / s).exp() / s` with a point declared at −1e4 + 1e4i is 0 ± 8e-15 at time 100, unconfirmed, and should be 0.0071.
- **The M/D/1 queue's miss grows with the time.** At a load of 0.7, declared as README.md says, the chance of a longer wait is −5e-11 ± 6e-12 at time 300,000. That only matters for a tiny tail.
- **A pattern that names both of the old fields of `Options` no longer compiles,** as the open question in NOTES.md says.
