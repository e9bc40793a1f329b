# Notes

## Open questions about the spec
- **Should a row that has died away get an answer, if its gap is too wide to search?** A pole that's repeated dozens of times outlasts its decay, and a row no longer says where its first pole is. So the gap is sampled in steps of the row's rate of decay. If that takes more evaluations than the limit allows, the answer is NaN and doubtful however late it is, which keeps rule 8. By default that's a gap of about 20,000 times the decay. The alternative is to answer, and leave such poles out of rule 8.
- **Does rule 8 have rule 5's limits?** It's taken to, since no gap makes a narrow pulse show beside a larger jump. Nor does one show a faint, fast periodic part whose poles are no stronger than a slower part's. So each periodic part is taken to be a row of its own, with its own gap.

## Rules that must always hold
1. Each time that I ask for gets exactly one answer, in the order that I gave.
2. A delayed term adds exactly nothing before its delay, however slightly before.
3. The contour is never used unless it encloses every singular point that I declared.
4. An answer is trusted only if both methods agree on it within my tolerance. If they disagree by more, it's doubtful.
5. If I've declared the singular points and delays truthfully, and my formula keeps its digits, an answer is within its error estimate of the true value. That leaves out what no sample can show, which README.md lists as limits: a term that cancels to 0; where the contour is skipped, a very narrow pulse, or a fast oscillation with no pole or branch point; and at a start, a part that's over too soon, or the last of a slow creep.
6. Sharing evaluations never changes an answer: a time gets the same one whichever other times I ask for.
7. A time that's after a delay by no more than 1e-15 times that delay counts as exactly at it. So it's never trusted, unless that copy has no weight.
8. If I declare a row truthfully, and my formula keeps its digits, rule 5 holds however late the time. Where the limit on evaluations is too low for its gap, and it hasn't died away, the answer is doubtful.

## Other rules
- An answer that only one method gave is `unconfirmed` if its error is within tolerance, and is never trusted.
- At a delay, or at time 0, a copy gives its value just after it starts, which is the limit of s F(s).
- A time that isn't finite is refused, along with the whole call.
- A negative time gets an exact zero, since every function starts at time 0 or later.
- An empty list of delays or terms is an empty sum, which is zero. A copy whose weight is 0 is left out.
- A sum's error and disagreement are those of its parts added up, so parts that are wrong in opposite ways are still doubtful. Its method is `mixed` if its parts used different ones.
- The value comes from the method with the smaller error estimate. If the methods differ by more than their estimates, it comes from the series.
- If the series can't reach a declared oscillation either, the value is NaN and the error is infinite. The same goes for a start at which the function is unbounded, or is seen to be still changing within about 1e-45 of it, or as near to it as the formula can show before it overflows.
- The series leaves out an oscillation that has decayed by exp(-100), and counts what's left of it in the error. That takes one of the band's evaluations for each such point, and a pole that's repeated dozens of times can be doubtful for long after. A row whose poles are repeated over about 600 times can stay doubtful for good.
- An impulse at a function's start isn't reported. Later times get the rest of the function.
- The tolerance decides only the verdicts, and never the values. However wide it is, an infinite error is doubtful.
- The value at a start takes up to 64 evaluations of its own for each term.
