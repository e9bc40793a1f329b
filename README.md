# laplace

Recovers a real function of time from its Laplace transform. It inverts by both Talbot's contour and an accelerated Fourier series, and trusts an answer only if the two agree.

Add it with `stet add PATH/TO/THIS/FOLDER numerics/laplace`.

```stet
import numerics/laplace { Complex, Delay }

fn main() {
  // A ringing circuit gets a pulse from time 1 to time 6.
  answers = laplace.invert(
    s => 1 / (s * (s * s + 1.2 * s + 1)),
    [0.5, 5.0, 8.0],
    singularities: [:point(Complex(-0.6, 0.8))],
    delays: [Delay { time: 1.0 }, Delay { time: 6.0, weight: -1.0 }],
  )

  for answer in answers {
    match answer.trusted_value() {
      some(value) => Console.print("f({answer.time}) = {value.to_fixed(8)}")
      none => Console.print("f({answer.time}) is {answer.verdict.name}")
    }
  }
}
```

This prints `f(0.5) = 0.00000000`, `f(5) = 1.09453495` and `f(8) = 0.21247421`. To add up different transforms, each with its own singularities and delays, give `invert_sum` a list of `Term`s, as demo/main.stet does.

## What you supply
- **The transform,** as a function of a `Complex`, which has the arithmetic operators and `sqrt`, `exp`, `ln`, `pow`, `sinh`, `cosh` and `tanh`.
- **Its singularities,** apart from those at the origin and on the negative real axis. Mirror images are implied. **Both methods can miss one that you leave out, and agree on a wrong answer.**
  - `:point(s)` is a pole or a branch point. A branch cut has to run left, or straight to another point, so write `(s - i).sqrt() * (s + i).sqrt()` and not `(s * s + 1).sqrt()`.
  - `:row(s)` is the lowest of an endless row, none of it further right, as a periodic function has. If you only know that nothing is right of `x`, declare `:row(Complex(x))`.
- **Its delays,** in place of factors of `exp(-s * delay)`. The function is the sum of one weighted copy for each.
- **`Options`,** if you like: a `tolerance` (1e-8 absolute plus 1e-8 relative) and `max_evaluations` (20,000). Lower the absolute tolerance if your values are tiny.

## What you get
Each `Answer` has its `time`, `value`, an `error` estimate, the methods' `disagreement`, the `method` that gave the value, and a `verdict`.

| Verdict | Meaning |
|-|-|
| `trusted` | The methods agree and the error is within tolerance, or nothing has started and the value is exactly 0. |
| `unconfirmed` | The error is within tolerance, but only one method applied. Either the contour was skipped, or the time is exactly at a start. |
| `doubtful` | The disagreement or the error is beyond tolerance. The value may be NaN. |

The contour is skipped for an endless row, and for a point that's too high to enclose within `max_evaluations`. By default that's once the point's frequency times the time passes 1,000 to 2,000. The series alone goes about 15 times as far, and has no such limit once an oscillation has died away.

Times are grouped in bands, from one power of two to the next, and a band shares its evaluations among all of its times and delays. A smooth function takes about 365 evaluations for each band and 3 µs for each time, and is usually right to 12 digits or more of its largest values. A row takes all of `max_evaluations` for each band, and 100 µs for each time.

Expect doubtful answers beside a jump that isn't a declared delay, for growth as steep as t^10, and where your formula loses many digits to cancellation. An unconfirmed answer's error estimate can miss such a loss.

## What's proved
These hold for any transform, in calls that return.
- A call is refused exactly when a number isn't finite, a delay or a tolerance is negative, or `max_evaluations` is under 256.
- Otherwise there's one answer for each time, carrying that time, in the order given.
- Before the earliest of its delays, a term leaves the sum exactly as it was. If no term has started, the value and the error are exactly 0.
- An answer is doubtful exactly when its value, error or disagreement isn't finite, or either of those two is beyond tolerance. For one copy of a term, that disagreement is the gap between the two methods, or else infinite.
- Once a term with an endless row has started, the answer isn't trusted, and its method isn't `contour`.

## What's only tested
- The values and their error estimates, against closed forms and mpmath. An estimate isn't a guaranteed bound.
- That the contour goes round each declared point, or is skipped. Only its height is proved to reach the highest one.
- That a later copy of a term adds nothing while an earlier one is running, and that the disagreements of a sum's parts add up.
- That evaluations are shared and stay within their limit, and that an answer doesn't depend on the other times.
