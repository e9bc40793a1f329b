# Reviews

## 2027-01-09, at "Keep the proofs that took a long search"

### What I tried
All through built callers, with the default options unless I say otherwise.
- About 100 transforms against their closed forms in mpmath: decays, growth, ringing, diffusion, fronts, queues, rows, and delays left in the formula. Some were asked at times from 1e-320 to 1e308, or with limits from 256 to 10,000,000. About 60 more were asked exactly at their start.
- About 200,000 answers under random drives, against exact responses: sharp edges, tied corners, delays, resonance, rows, and up to 100 million cycles.
- About 160,000 answers with a range, against the same calls without. Also reordering the times, and adding corners to a log. All were as promised.
- The costs in README.md, changing only the system.

### Bugs
**1. A ringing circuit under a long log takes minutes, about 100 times what README.md says.**

```stet
log = Drive {
  corners: List.filled_by(100_000, k => Corner { time: F64(k), level: (0.37 * F64(k)).sin() }),
}

times = List.filled_by(100, k => F64((k + 1) * 997))
laplace.invert_driven(s => 1 / (s * s + 1.2 * s + 1), log, times, [:point(Complex(-0.6, 0.8))])
```

It should take about 1.4 s. For a log, README.md gives 4 µs for each corner, and at most 10 ms for each scattered time among 100,000 corners, and its only exception is a row. This is the circuit of its first example. It took 117 s, where `1 / (s + 1)` with no point took 1.4 s. The last value, which is the one that I checked, is right.

| Corners | Times | `1 / (s + 1)` | The ringing circuit |
|-|-|-|-|
| 100,000 | 100, at steps of 997 | 1.4 s | 117 s |
| 100,000 | 1,000, at steps of 97 | 4.8 s | 235 s |
| 10,000 | Each corner in turn, for which README.md says 0.3 ms each | 2.4 s | 36 s |

A row is over its own figure too, which is "up to 100 ms" for each time under a log. `1 / (1 - 0.5 * (-10 * s).exp())` with `:row(rightmost: -0.069, gap: 0.63)`, under the first 10,000 of those corners, took 94 s for the 100 times 97.5, 194.5 and so on. It should take at most 10 s.

**2. A driven row can be just outside its error before its first echo.** This is against rule 12, but is too small to hurt anyone.

Take `(-150 * s).exp() / (1 - (-150 * s).exp())` with `:row(rightmost: 0.0, gap: 0.042)`, driven by the corners (0, 1), (0.5, 1) and (0.5, 0) with a period of 1. Nothing arrives until time 150, so at 22.125 it's exactly 0. The answer is 1.84e-15 with an error of 1.04e-15, unconfirmed. That happened in 6 of 70,000 random answers with rows, and the worst was out by 23 times its error, at 5e-16.

### Named gaps that could hurt, for the owner to decide
README.md or NOTES.md names each of these, and each still happens.
- **A pole that isn't declared gives a trusted wrong answer.** `1 / (s * s + 1)` with no point is a trusted 0 ± 4e-15 at time 1,000, and should be 0.827. It's right at time 10 and doubtful at 100, so a trial at early times wouldn't show the mistake.
- **So does a formula that cancels.** `(s + 2).ln() - (s + 1).ln()` with a delay of 0.001 is a trusted 0 ± 0 at `0.001 + 1e-17`, and should be 1. At time 0, `(1 + 1 / s).ln() + 1 / (s + 1)` is 1 ± 2e-15, unconfirmed, and should be 2.
- **With the contour skipped, an oscillation that has no pole is missed.** `(-1e4 / s).exp() / s` with a point declared at −1e4 + 1e4i is 0 ± 8e-15 at time 100, unconfirmed, and should be 0.0071.
- **The M/D/1 queue's miss grows with the time.** At a load of 0.7, declared as README.md says, the chance of a longer wait is −5e-11 ± 6e-12 at time 300,000. That only matters for a tiny tail.
- **A pattern that names both of the old fields of `Options` no longer compiles,** as the open question in NOTES.md says.

## 2027-01-09, a second look, at "Keep two proofs that the prover saved during the review"

### What I tried
All through a built caller that added the package with `stet add`, against exact answers in mpmath. I looked where the review above didn't.
- About 200,000 answers for rows of echoes that fade, last or grow, where each echo is a step, a decay, a ringing, a diffusion or a spike. These led to the bug below.
- About 44,000 driven answers for unstable, fractional, diffusing, stiff and differentiating systems, in units of time from a nanosecond to a year. Also about 12,000 for driven systems with rows, some with a point too. All were within their errors.
- About 20,000 answers for filters with up to 25 pairs of poles, some almost tied, at limits from 300 to 200,000. Also delay equations and fractional relaxation. All were within their errors.
- The time taken by a million corners, logs in bursts, a year's log as one period, 3,000 terms, 1,000 delays and 10,000 points. None took over 20 s.

The code hasn't changed since the review above, so its two bugs are still open.

### Bugs
**1. A declared ringing is left out when a row keeps setting it off. The answer is 13% out, with an error of 8e-11, and isn't doubtful.**

This is a tuned circuit under README.md's square wave of period 2, with its pole and its row declared as README.md says.

```stet
laplace.invert(
  s => 1e6 / (s * s + 10 * s + 1e6) * (s / 2).tanh() / s,
  [40.5],
  [:point(Complex(-5.0, 999_975.0.sqrt())), :row(rightmost: 0.0, gap: 6.3)],
)
```

It should be 1.14580461, or else doubtful, by rules 5 and 8. Each edge of the wave makes the circuit ring again, and 8% of that is left half a step later. The figure is the sum of the circuit's step responses, and a `max_evaluations` of 1,000,000 gives it too. The program gives 0.99999999999998 ± 8.2e-11, unconfirmed, which is the best verdict that a row can get.

At the middle of each step, it's right until 1.5, and NaN from 2.5 to 31.5. It's wrong in this way from 32.5 to 63.5. After that it's doubtful, but its error of 2e-8 is still far too small. README.md's limits don't cover this, since the oscillation has a declared pole, and is neither faint nor beside a jump.

It isn't only that the resonance makes some of the row's poles stronger than earlier ones. The first case below leaves every pole as strong as the plain square wave's. All three answers are unconfirmed, and the first two have the same point as above.

| Input | Time | Right answer | What it gave |
|-|-|-|-|
| The same call, with the all-pass filter `(s * s - 10 * s + 1e6) / (s * s + 10 * s + 1e6)` in place of the circuit | 40.5 | 1.00149589 | 1.00000000 ± 8.1e-11 |
| `invert_driven` of `1e6 / (s * s + 10 * s + 1e6) / (1 + 0.9 * (-s).exp())`, with `:row(rightmost: -0.105, gap: 6.3)` and the one corner (0, 1) | 32.5 | 0.54508354 | 0.54258061 ± 1.9e-11 |
| The same square wave through a short cable, `1.99 * (-0.001 * s).exp() / (1 + 0.99 * (-0.002 * s).exp())`, with `:row(rightmost: -5.0, gap: 3200.0)` in place of the point | 46.5 | 0.83894120 | 1.00000000 ± 1.8e-10 |

Giving the square wave as a drive of the tuned circuit is safe. At 40.5 that's NaN by default, and right at a limit of 200,000.

### Named gaps, for the owner to decide
Neither of these seems likely to hurt.
- **Just after a spike of a row, a doubtful answer's error can be too small.** `1 / s.sqrt() / (1 + (-0.831 * s).exp())` with `:row(rightmost: 0.0, gap: 22.705662427750053)` is −9.6 ± 32 at time 30.747121326, and should be −50.8. The misses that I saw beside a spike in answers that weren't doubtful were about 1e-8 or less.
- **The M/D/1 queue's miss comes sooner at a light load.** At a load of 0.01 it's −8.5e-14 ± 3.3e-14 at about time 127.5, where it should be 0. At loads from 0.3 to 0.99, all were within their errors up to time 150.
