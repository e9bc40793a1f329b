# laplace

This Stet package turns a Laplace transform back into a real function of time. It's for problems in queueing, diffusion and circuits whose transform has no convenient inverse. You give it the transform and the times that you want, and it gives you a value and an error estimate for each time. It uses two methods, Talbot's contour and an accelerated Fourier series, and trusts an answer only if they agree.

## Inverting a transform
In your project, run `stet add PATH/TO/THIS/FOLDER numerics/laplace`. Then put this in src/main.stet, and run it with `stet run src/main.stet`.

```stet
import numerics/laplace { Complex, Delay }

fn main() {
  // A ringing circuit gets a pulse from time 1 to time 6.
  answers = laplace.invert(
    s => 1 / (s * (s * s + 1.2 * s + 1)),
    [0.5, 5.0, 8.0],
    singularities: [:point(Complex(-0.6, 0.8))],
    delays: [Delay { time: 1.0 }, Delay { time: 6.0, weight: -1.0 }],
  )

  for answer in answers {
    match answer.trusted_value() {
      some(value) => Console.print("f({answer.time}) = {value.to_fixed(8)}")
      none => Console.print("f({answer.time}) is {answer.verdict.name}")
    }
  }
}
```

It prints:

```text
f(0.5) = 0.00000000
f(5) = 1.09453495
f(8) = 0.21247421
```

The singularities are the transform's poles and branch points. You can leave out those at the origin and on the negative real axis. **Declare all of the others, since both methods can miss one and agree on a wrong answer.** The delays take the place of factors of `exp(-s * delay)`, and the function is the sum of one weighted copy for each.

Each answer has a verdict, which is one of these:
- It's `trusted` if the methods agree and the error is within tolerance, or if nothing has started and the value is exactly 0.
- It's `unconfirmed` if the error is within tolerance, but only one method applied. Either the contour was skipped, or the time is exactly at a start.
- It's `doubtful` if the disagreement or the error is beyond tolerance. The value may then be NaN.

## What's proved, and what's only tested
The compiler proves these rules for every call, whatever the transform:
- A call is refused exactly when its input is [invalid](#refusals). Otherwise each time gets one answer, which carries that time, in the order given.
- A term adds exactly nothing before the earliest of its delays. If the time is before all of the delays, the value and the error are exactly 0.
- The contour is only run if it's high enough, and far enough to the right, for every declared point.
- An answer is trusted only if both methods were run on each piece of it, and it's doubtful exactly when its value, error or disagreement isn't finite, or its error or disagreement is beyond tolerance.
- If you choose a range for the values, every finite value is in it.

**No proof says that an answer is accurate,** or that a call can't panic. The values and their error estimates are only tested, against known answers, so an estimate isn't a guaranteed bound. It's also only tested that such a contour does go round each point, that an input is split into the right pieces, and that the pieces are worked out from the right transform and added up correctly. [The last section](#the-proofs-and-tests-in-detail) has the details.

The rest of this page is for reference: [the calls](#the-calls), [ranges](#keeping-values-in-a-range), [drives](#driving-a-system), [rows](#declaring-a-row), [limits](#limits) and [costs](#costs).

## The calls
`invert` takes one transform. To add up different ones, each with its own singularities and delays, give `invert_sum` a list of `Term`s, as demo/main.stet does. `invert_driven` and `invert_driven_sum` are for [a system under a waveform or a log](#driving-a-system).

- **The transform** is a function of a `Complex`, which has the arithmetic operators and `sqrt`, `exp`, `ln`, `pow`, `sinh`, `cosh` and `tanh`.
- **A singularity** is a point or a row, and its mirror image is implied.
  - `:point(s)` is a pole or a branch point. A branch cut has to run left, or straight to another point, so write `(s - i).sqrt() * (s + i).sqrt()` and not `(s * s + 1).sqrt()`.
  - `:row(rightmost: x, gap: g)` is [an endless row of poles](#declaring-a-row), as a periodic function has.
- **A delay** starts a copy of the function. Exactly at that start, you get the value just after it, which is the limit of s F(s). A time that's after a delay by no more than 1e-15 times that delay counts as exactly at it, as `0.1 * 3.0` does for 0.3. There's no margin before a delay, or for a delay of 0.
- **`Options`** has a `tolerance`, `max_evaluations` and a [`range`](#keeping-values-in-a-range). If you take one apart, end the pattern with `..`, so that a new option doesn't break it.
  - The tolerance is 1e-8 absolute plus 1e-8 relative, and decides only the verdicts. Lower the absolute one if your values are tiny.
  - `max_evaluations` is called *the limit* below, and is 20,000. It's for one run of a method in one *band* of times, which goes from one power of two to the next.

Each `Answer` has its `time`, `value`, an `error` estimate, the methods' `disagreement`, the `method` that gave the value, and a `verdict`. A smooth function is usually right to 12 digits or more of its largest values.

### Refusals
A call fails with an `InvalidInput` if a number isn't finite, a delay or a tolerance is negative, a row's gap isn't above 0, or `max_evaluations` is under 256 or over 10,000,000.

A drive is refused with `InvalidDrive.corner(term, position)` if a corner's time or level isn't finite, or its time is negative, earlier than the one before, or after the period. `InvalidDrive.period(term)` is for a period that isn't finite, or isn't above 0. The input is checked even if you ask for no times.

## Keeping values in a range
Rounding can leave a probability or a concentration just outside what's possible. Any call can take a `range` among its options, with or without a sum or a drive.

```stet
import numerics/laplace { Options }

fn main() {
  options = Options { range: :probability }
  p = laplace.invert(s => 1 / (s * (s + 1)), [41.0], options: options)[0].value
  Console.print("{p}, with a spread of {(p * (1.0 - p)).sqrt()}")
}
```

This prints `1, with a spread of 0`. With no range, `p` is 1.0000000000000013 and the spread is NaN.

| `Range` | A value below 0 | A value above 1 |
|-|-|-|
| `:any_value`, the default | is left | is left |
| `:never_negative` | is given as exactly 0 | is left |
| `:probability` | is given as exactly 0 | is given as exactly 1 |

- **It's for the whole answer,** whatever the verdict, once the delays, weights and terms have been added up. A single term or copy may be outside it.
- **An answer is exactly as with no range** if its value was already inside, ends included, or isn't finite. So you can still get NaN or an infinity.
- **A value that's moved has the distance added to its error,** and the verdict goes by the new value and error. So a function that's really outside its range, by more than the tolerance, is doubtful there. An answer whose error was nearly at the tolerance can become doubtful too.
- It takes no more evaluations, changes neither the method nor the disagreement, and brings no new refusal.

## Driving a system
`invert_driven` takes a system's transfer function and a `Drive`, and gives the response from rest.

```stet
import numerics/laplace { Corner, Drive }

fn main() {
  // An RC circuit is under a square wave, and has been for a million cycles.
  square = Drive {
    corners: [
      Corner { time: 0.0, level: 1.0 },
      Corner { time: 1.0, level: 1.0 },
      Corner { time: 1.0, level: -1.0 },
    ],
    period: 2.0,
  }

  ripple = laplace.invert_driven(s => 1 / (s + 1), square, [2_000_000.5])[0]
  Console.print("{ripple.value.to_fixed(8)} is {ripple.verdict.name}")

  // A wall is under logged temperatures, and is asked about at the log's own times.
  log = [(0.0, 0.0), (1.0, 0.1), (2.0, 0.4), (3.0, 0.9)]
  surface = Drive { corners: log.map(((time, level)) => Corner { time, level }) }
  for answer in laplace.invert_driven(s => (-s.sqrt()).exp(), surface, [1.0, 2.0, 3.0]) {
    Console.print("{answer.value.to_fixed(8)} is {answer.verdict.name}")
  }
}
```

This prints 0.11318112 for the circuit, and 0.02798589, 0.13982748 and 0.37285797 for the wall, all trusted. Singularities, delays and options follow the times, as for `invert`. Declare only the system's own singularities. Each delay shifts and weights the whole response. For a sum, give `invert_driven_sum` a list of `DrivenTerm { term, drive }`, and leave out the drive of any term that has none.

- **The input** is 0 before its first corner, runs straight from each to the next, and then holds the last level. It jumps at a first corner that isn't 0, and between corners that share a time, where only the net jump counts. Until it first leaves 0, the term adds exactly nothing.
- **With a period,** what it does from time 0 to the period repeats for ever, and each cycle's end is a corner.
- **At a jump** you get the value just after it, which is never trusted. At any other corner you get the value just before it, which can be. A time is at a corner if it's within 1e-15 times the corner's place, on either side, and isn't before the delay. The place is the corner's time, plus the delay, plus whole periods, unrounded. If several qualify, it's at the earliest.

The input so far is split into *parts*, about four each time that their age doubles, and each part is inverted by itself.

## Declaring a row
- **`rightmost`** is how far right it goes. No pole of it has a greater real part.
- **`gap`** is its largest step in frequency (the imaginary part) from one pole to the next, with the first counted from the real axis. A pole that's far weaker than later ones counts as missing. Any larger figure is truthful too, but the answers end sooner.
- **For a product,** such as a circuit under a wave, declare each factor's own points and rows.

**A periodic input** is best given as a drive, which needs no row. If it's in your formula and its period is T, it has its poles at multiples of 2π/T on the imaginary axis, so `rightmost` is 0. For the gap, find the widest step between the harmonics of its Fourier series, and multiply by 2π/T. If you add up several periodic inputs, declare a row for each.

| Input | Harmonics | Gap |
|-|-|-|
| A sawtooth | 1, 2, 3, … | 2π/T |
| A square or triangle wave | 1, 3, 5, … | 2 × 2π/T |
| A sine that's held in 32 steps | 1, 31, 33, 63, … | 30 × 2π/T |
| Any levels that are held in N equal steps | They repeat after N, more weakly | N × 2π/T is enough |

**The M/D/1 queue,** at a load ρ and a service time of 1, has its poles where s − ρ + ρ exp(−s) = 0. To find the kth, start from s = 2πik and repeat s ← 2πik − ln(1 − s/ρ). At a load of 0.7 that gives −2.45 + 7.45i, −3.02 + 13.88i and so on. The first is the furthest right and its step is the widest, so declare `:row(rightmost: -2.0, gap: 8.0)`. A gap of 8 is enough at any load. Divide both numbers by any other service time.

For the chance of a longer wait, use this form, since [the usual one cancels](#formulas-that-lose-digits):

> 1/s − (1 − ρ) / (s − 2ρh / (1 + h)), where h is tanh(s/2)

A row that's left of 0 has *died away* once −`rightmost` times the time passes 100 to 200, and then sets nothing off. Until then, it *lasts*.

## Limits

### What even a trusted answer can miss
**A pole that you don't declare can give a trusted wrong answer,** and a trial at early times won't show it. `1 / (s * s + 1)` with no point is right at time 10 and doubtful at 100. At 1,000 it's a trusted 0, and should be 0.827.

**A term of your formula that cancels to exactly 0 is lost without warning, even from a trusted answer.** That happens at a start, and can still happen beyond the margin after a delay. `(s + 2).ln() - (s + 1).ln()` with a delay of 0.001 gives a trusted 0 at time `0.001 + 2e-18`, and should give 1.

**An impulse at a function's start isn't reported.** The start itself is NaN and doubtful, and later times get the rest of the function.

### Formulas that lose digits
Write formulas that keep their digits, both when `s` is large and near the origin. An answer that isn't trusted can miss a loss of digits, even where nothing cancels to exactly 0.

The M/D/1 queue's usual formula for the chance of a longer wait, (1 − (1 − ρ)s / (s − ρ + ρ exp(−s))) / s, cancels near the origin. So a late answer can be out by more than its error, and **the miss grows with the time.** At a load of 0.7 it gives 1e-13 at time 300, 2.2e-10 ± 1e-12 at 30,000 and 1.6e-7 ± 7e-10 at 30,000,000. All are unconfirmed, and should be 0. At a light load that starts sooner, as it does by time 100 at a load of 0.01. [The form with tanh](#declaring-a-row) is within 1e-12 of 0 at all three times.

### What else an error estimate can miss
These only affect an answer that isn't trusted.
- Where the contour is skipped, it can miss the height of a pulse that's narrower than about 1/200 of its age, or a fast oscillation that has no pole or branch point, as `exp(-1e4 / s) / s` has. A row's pulses are only missed if they're hidden beside a jump, or are very faint.
- Just after a row's spike, it can miss part of the height. `1 / s.sqrt() / (1 + (-0.831 * s).exp())`, with a gap of 22.7, is a doubtful −9.6 ± 32 at time 30.747121326, and should be −50.8. An answer beside a spike that isn't doubtful can miss by about 1e-8.
- With a row of repeated poles, an answer can miss by about the last digit of the function's earlier peak.
- Where the limit has no room, a row that has died away isn't measured at a point that has died away. The error can then miss the ringing that what's left of the row sets off there.
- Exactly at a start, it can miss a part that's over within about 1e-45, or sooner than your formula can show before it overflows. A slow creep's last 1e-13 of the value can be missed too.

### Where to expect a doubtful answer
- Expect one beside a jump that isn't a declared delay, before and around a sharp pulse or front, for growth as steep as t^10, and where your formula overflows or loses many digits.
- A start is NaN if the function is unbounded there, or is seen to be still changing within about 1e-45 of it, or as near to it as the formula can show before it overflows.
- A pole that's repeated dozens of times can be doubtful for long after it has decayed. A row whose poles are repeated over about 600 times can stay doubtful for good.
- **Several rows in one term** can make bursts of echoes that are too fast to see, where their periods almost fit. No sample shows whether they do, so an answer is doubtful near any jump that could be a burst's edge, even if the rows only add up or their periods fit exactly. Its error is large, and that reaches further with each cycle. By default, with two rows like that of a square wave of period 2, the middle of a step is doubtful from between time 32 and 64.

### How late an answer can be had
**With points,** the contour is skipped once one is too high to enclose within the limit. By default that's when its frequency times the time passes 1,000 to 2,000. The series alone goes about 15 times as far, and after that the value is NaN and the error is infinite. That ends once the oscillation has died away, which takes a decay of exp(−100) to exp(−200).

**With a row,** the contour is always skipped. A row keeps setting off the points and the other rows of its term, so while any row lasts, the series has to follow them all, however fast they decay. Take the largest of the term's gaps and of its points' frequencies. There's an answer until that, times the time since the delay, passes somewhere from (`max_evaluations` − 300) / 13 to `max_evaluations` / 5. After that it's NaN and doubtful. Other terms make no difference, so if two parts only add up, give each its own term.

By default that's time 512 for a square wave of period 2, and time 16 for a sine of period 1 in 32 steps. It's time 2 for the same square wave through a circuit that rings at a frequency of 1,000, or time 128 with a limit of 1,000,000. The largest limit goes 500 times as far as the default. Jumps blur well before then, so the plain square wave is only within 1e-8 at the middle of its steps until time 64. A pulse or a spike that has become too narrow to measure is NaN sooner, at the times around it.

**Once everything in a term has died away,** there's an answer however late it is, provided that the limit has room to check what's left of its rows. A row takes `gap` / −`rightmost` evaluations, or 16 if that's more, and the limit has to be about 230 more than that. So by default, a gap of over about 20,000 times the decay stays NaN and doubtful.

### What limits a drive
While an input goes on it has parts of every age, and an answer is only as sure as the weakest. So whatever would befall the system alone at any age up to the time befalls the answer.
- It's `unconfirmed` once a point is too high for the oldest part, and always if there's a row. To save work, all but the latest stretches of a log then skip the contour too.
- A ringing has to die away while the series can still follow it. By default that's a frequency of up to about 150 times its rate of decay, and answers near 0 can be doubtful from about 80. Beyond that, late answers are NaN until you raise `max_evaluations`. The same goes for a row.
- A system with a sharp front, or a delay that's left in its formula, is doubtful while any part is just arriving or has yet to.
- A system with a row makes an echo of each corner. An answer is doubtful beside one, and throughout an input that's too fast for the series to tell them apart.
- More than a billion periods after the delay, the answer is NaN and doubtful, unless the input is always 0.

## Costs
The times and delays in a band share their evaluations.
- **A smooth function** takes about 365 evaluations for each band, and 3 µs for each time.
- **A row that lasts** takes all of `max_evaluations` for each band, and 100 to 200 µs for each time.
- **A point that has died away** takes one of the band's evaluations. If the limit has room, each row that has died away is also checked again at that point.
- **A start** takes up to 64 evaluations of its own for each term.

A band with a row takes about 50 bytes of memory for each of `max_evaluations`, which is 1 MB by default and 500 MB at the largest limit. One in which both methods run to the limit can take twice that. A term keeps all of its bands until it's done, so ask for far-apart times in separate calls if the limit is large.

### What a drive costs
The parts share the system's evaluations, so a smooth one still takes about 365 for each band, from the youngest part's to the oldest's. The work for one time doesn't grow in proportion to the cycles. Where the contour is skipped, the series takes up to three times its usual number, within the limit, to keep its rounding small. So a band that has parts both with the contour and without runs the series twice, and the limit is for each run.

| Drive | Work |
|-|-|
| The square wave above | 0.15 ms for each time after a million cycles, and 0.2 ms after a billion |
| A periodic drive, for a system with a row | About 5 ms for each time |
| A log | 4 µs for each corner, once, and then as below |

These were measured with the default limit, under a log that has a corner at each unit of time.

| System | Each of 10,000 corners in turn | 100 times scattered among 100,000 corners |
|-|-|-|
| 1/(s + 1) | 0.25 ms each | 1.4 s |
| 1/(s² + 1.2s + 1), with its point | 1 ms each | 4.5 s |
| 1/(1 − 0.5 exp(−10s)), with its row | 80 ms each, for the last 1,000 | 200 s, or 87 s among 10,000 corners |

- **With a point,** the work for a scattered time grows with about the square of how long the ringing lasts, counted in its own cycles. If the frequency is 1, and 10 times the decay, those 100 times take 10 s. At 30 times they take a minute, and at 100 times each takes up to 8 s. A time that can be trusted costs up to the square of `max_evaluations`, so with four times the limit the circuit above takes 50 s.
- **With a row,** it grows with `max_evaluations` times the number of corners that came while the row lasts, which is the last 100 to 200 / −`rightmost` of time. Nearby times share much of it.

A driven term keeps about 150 MB of work to reuse, up to 500 bytes for each corner, and 55 bytes for each evaluation. With a row at the largest limit, that's 550 MB and over 10 seconds for each band, and one time needs several.

## The proofs and tests in detail
The proofs are about what's done with the two methods' numbers. These add to [the rules above](#whats-proved-and-whats-only-tested).

Below, a *copy* is one of a term's delayed copies that has started, and whose weight isn't 0. Its *age* is the time since its delay, and it's *at its start* while that's at most 1e-15 times the delay.

**Without a drive,** in `invert` and `invert_sum`:
- If an answer is trusted, both methods were run on each copy, at its age. The gap between them, times the size of the copy's weight, is no more than the answer's disagreement.
- An answer isn't trusted, and its method isn't `contour`, if any copy is at its start, has a row, or has a point that's too high. A point's *height* is its frequency times the next power of two above the copy's age, and it's too high if that's over `max_evaluations` / 9.9.
- An answer is never `unconfirmed` if no copy is at its start or has a row, and no point's height is over `max_evaluations` / 10.1.

**With a drive,** each copy's input is split into parts. Splitting it is only tested, and so is finding where a time falls among the corners and the cycles.
- If an answer is trusted, both methods were run on each part, at that part's age, with no row and no point too high. The gap between them, at the part's and the copy's weights, is no more than the answer's disagreement.
- An answer is never trusted if a copy is found to be at a jump. A copy that's found to be over a billion periods old is NaN, unless its input is always 0.
- The check of a drive names a corner or a period that's at fault.

**With a range,** these are proved of the last step, which applies the range to the whole answer. It's only tested that the range changes nothing before that step, either in the answer or in the number of evaluations.
- An answer is left exactly as it is if its value is in the range, or isn't finite.
- Any other value is moved to the nearer end. Its new error is at least the old one, and at least the distance moved, provided that the old one wasn't negative or NaN.
- The method and the disagreement stay the same. The verdict stays the same, or becomes doubtful.

### What's only tested
- That each term is worked out from its own transform and drive, and that an answer's value is the weighted sum of what was worked out.
- The values and their error estimates, against mpmath, and against closed forms for generated sums of delayed terms, sharp pulses, repeated poles, starts, rows at any time, and rows that set off a ringing or another row. An estimate isn't a guaranteed bound.
- That a contour that's high enough and far enough to the right does go round each declared point, for generated points, times and limits.
- That a later copy of a term adds nothing while an earlier one is running.
- That a time within the margin after a delay gets the same value as the delay itself.
- That the errors and disagreements of a sum's parts add up, at their weights. One addition is proved not to lessen either, as long as no error is negative.
- That an answer doesn't depend on the other times or their order, and that the tolerance changes only verdicts. Both are tested on those generated sums, which have points, rows and delays.
- That an answer in a range is within its error estimate, on generated sums and drives, even where the true value is outside the range.
- That evaluations are shared and stay within their limit.
- Driven values, errors and verdicts, against a model that steps a circuit through generated drives, for up to half a billion cycles. Systems with rows are tested on generated pulses, and on generated drives before their first echo. Others are tested on examples.
- That a driven term adds nothing until its input leaves 0, and that the margin round a corner is right to the last digit.
- That adding corners to a log changes no answer before its old end, and that a driven answer doesn't depend on the other times.
- That the parts grow with the logarithm of the cycles or the corners.
- The margins in the series' error estimates, which were set by trial. For many of them, the test only checks that an error is still what it was when it was recorded.

The top of laplace.tests says where each subject's tests are. To check a change, run `stet prove --thorough`, and then `stet test --thorough --scripts`.
