# Notes

## Open questions about the spec
- **Is an answer trusted when the contour was skipped?** The spec trusts only answers on which the methods agree, and calls a result doubtful when they disagree. With one method there is neither, so such an answer gets a third verdict, `unconfirmed`.
- **What is the value exactly at a delay, or at time 0?** Neither method works there. The answer is the value just after the start, found as the limit of s F(s), and it's never trusted.
- **Is a NaN or an infinity a requested time?** It's taken not to be, and the whole call is refused.
- **Can rule 5 hold for a row's poles that are out of reach?** The series can't tell them from poles that have died away. So a square wave that's declared without its lowest pole, or a stepped sine that's declared with it, is smoothed out at late times. The answer is `unconfirmed` and never trusted, but its error estimate is far too small. Calling every such answer doubtful would also reject good ones, such as the M/D/1 queue's. The alternative is for a row to declare its spacing and its decay. For now the rule stands, and these and README.md's rarer cases fall short of it.

## Rules that must always hold
1. Each time that I ask for gets exactly one answer, in the order that I gave.
2. A delayed term adds exactly nothing before its delay, however slightly before.
3. The contour is never used unless it encloses every singular point that I declared.
4. An answer is trusted only if both methods agree on it within my tolerance. If they disagree by more, it's doubtful.
5. If I've declared the singular points and delays truthfully, and my formula keeps its digits, an answer is within its error estimate of the true value.
6. Sharing evaluations never changes an answer: a time gets the same one whichever other times I ask for.
7. A time that's after a delay by no more than 1e-15 times that delay counts as exactly at it. So it's never trusted, unless that copy has no weight.

## Other rules
- A negative time gets an exact zero, since every function starts at time 0 or later.
- An empty list of delays or terms is an empty sum, which is zero. A copy whose weight is 0 is left out.
- A sum's error and disagreement are those of its parts added up, so parts that are wrong in opposite ways are still doubtful. Its method is `mixed` if its parts used different ones.
- The value comes from the method with the smaller error estimate. If the methods differ by more than their estimates, it comes from the series.
- If the series can't reach a declared oscillation either, the value is NaN and the error is infinite. The same goes for a start at which the function is unbounded, or is seen to be still changing within about 1e-45 of it, or as near to it as the formula can show before it overflows.
- The series leaves out an oscillation that has decayed by exp(-100), and counts what's left of it in the error. That takes one of the band's evaluations for each such pole, and one that's repeated dozens of times can be doubtful for long after.
- An impulse at a function's start isn't reported. Later times get the rest of the function.
- The tolerance decides only the verdicts, and never the values. However wide it is, an infinite error is doubtful.
- The value at a start takes up to 64 evaluations of its own for each term.
