# Notes

## Open questions about the spec
None.

## Rules that must always hold
1. Each time that I ask for gets exactly one answer, in the order that I gave.
2. A delayed term adds exactly nothing before its delay, however slightly before.
3. The contour is never used unless it encloses every singular point that I declared.
4. An answer is trusted only if both methods agree on it within my tolerance. If they disagree by more, it's doubtful.
5. If I've declared the singular points and delays truthfully, and my formula keeps its digits, an answer is within its error estimate of the true value. That leaves out what no sample can show, which README.md lists as limits: a term that cancels to 0; where the contour is skipped, a very narrow pulse, or a fast oscillation with no pole or branch point; the height just after a row's spike; and at a start, a part that's over too soon, or the last of a slow creep.
6. Sharing evaluations never changes an answer: a time gets the same one whichever other times I ask for.
7. A time that's after a delay by no more than 1e-15 times that delay counts as exactly at it. So it's never trusted, unless that copy has no weight. For a driven term, rule 9 replaces this.
8. If I declare a row truthfully, and my formula keeps its digits, rule 5 holds however late the time, even where the row keeps setting off a ringing or another row. While a row lasts, nothing in its term has died away, and the answer is doubtful if the limit on evaluations is too low for any of that term's gaps or points. This has rule 5's limits, and each periodic part is a row of its own, with its own gap.
9. A corner of a drive is at its time, plus the delay, plus whole periods, unrounded. A time within 1e-15 times that place, on either side, counts as at the earliest such corner, unless it's before the delay. At a jump I get the value just after it, which is never trusted. At any other corner I get the value just before it.
10. Until its input first leaves 0, a driven term adds exactly nothing.
11. If my input doesn't repeat, adding corners to its end never changes an answer, even in the last digit, for a time that counts as before its old end.
12. A driven answer is within its error estimate, as any other is, before a row's first echo as after it. It's trusted only if both methods agree on every part of it, however many cycles came before.
13. Every finite value that I get is in the range that I chose.
14. An answer whose value was already in that range, ends included, is exactly as it is with no range.

## Other rules
- An answer that only one method gave is `unconfirmed` if its error is within tolerance, and is never trusted.
- At a delay, or at time 0, a copy gives its value just after it starts, which is the limit of s F(s).
- A time that isn't finite is refused, along with the whole call.
- A negative time gets an exact zero, since every function starts at time 0 or later.
- An empty list of delays or terms is an empty sum, which is zero. A copy whose weight is 0 is left out.
- A sum's error and disagreement are those of its parts added up, so parts that are wrong in opposite ways are still doubtful. Its method is `mixed` if its parts used different ones.
- The value comes from the method with the smaller error estimate. If the methods differ by more than their estimates, it comes from the series.
- If the series can't reach a declared oscillation either, the value is NaN and the error is infinite. The same goes for a start at which the function is unbounded, or is seen to be still changing within about 1e-45 of it, or as near to it as the formula can show before it overflows.
- In a term with no lasting row, the series leaves out an oscillation that has decayed by exp(-100), and counts what's left of it in the error. That takes one of the band's evaluations for each such point, and a pole that's repeated dozens of times can be doubtful for long after. A row whose poles are repeated over about 600 times can stay doubtful for good.
- A row that has died away is NaN and doubtful, however late it is, if its gap is too wide to search within the limit on evaluations. By default that's a gap of about 20,000 times the decay.
- With several rows in a term, an answer is doubtful further from a jump than with one, even if the rows only add up or their periods fit exactly.
- An impulse at a function's start isn't reported. Later times get the rest of the function.
- The tolerance decides only the verdicts, and never the values. However wide it is, an infinite error is doubtful.
- The value at a start takes up to 64 evaluations of its own for each term.
- Sharp edges and many cycles don't make a driven answer doubtful where the response stays modest, within what the limit on evaluations can reach, and the work for one time doesn't grow in proportion to the cycles.
- A system that rings for longer than the limit on evaluations can follow may be doubtful after many cycles, and so may a row under an input that's too fast to resolve.
- Once a point is too high for a driven copy's oldest part, a stretch of a log, or of less than a cycle, only gets a contour that fits in 1,000 evaluations. So the methods are compared on fewer parts of an answer that couldn't be trusted anyway. A band that has both kinds of answer runs the series for each, and the limit on evaluations is for each run.
- More than a billion periods after its delay, a driven copy that has left 0 is NaN and doubtful.
- A drive is refused, even if no times are asked for, if a corner's time or level isn't finite, or its time is negative, earlier than the one before, or later than the period. So is a period that isn't finite, or isn't above 0.
- The billion periods are counted to the corner that a time counts as at, so a time within the margin of the last cycle's end still has an answer.
- The start of the first cycle isn't a corner, unless the drive has one at time 0.
- If both a drive's period and one of its corners are at fault, the refusal names the period. Otherwise it names the first such corner.
- A program without a drive compiles unchanged, even if it names every case of `InvalidInput`. So drives have their own functions and their own refusal.
- A range is for the whole answer, whatever its verdict, and not for a term or a copy. A finite value that's outside it is given as exactly the nearer end, and one that isn't finite is left as it is.
- A range takes no more evaluations, changes neither the method nor the disagreement, and brings no new refusal.
- When a range moves a value, the error grows by the distance moved, so that rule 5 holds even if the true value is outside the range. The verdict goes by the new value and error, so a range can make an answer doubtful, and never makes one less so.
