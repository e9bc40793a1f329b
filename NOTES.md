# Notes

## Open questions about the spec
None.

## Rules that must always hold
1. Each time that I ask for gets exactly one answer, in the order that I gave.
2. A term adds exactly nothing before its delay, however slightly before. A driven term also adds exactly nothing until its input first leaves 0.
3. The contour is never used unless it encloses every singular point that I declared.
4. An answer is trusted only if both methods agree on every part of it within my tolerance, however many cycles came before. If they disagree by more, it's doubtful.
5. If I've declared the singular points, rows and delays truthfully, and my formula keeps its digits, an answer is within its error estimate of the true value, apart from the misses that README.md lists. That holds with a drive or without, before a row's first echo and however long after it, and where a row keeps setting off a ringing or another row. Each periodic part is a row of its own, with its own gap.
6. While a row lasts, nothing in its term has died away, and the answer is doubtful if the limit on evaluations is too low for any of that term's gaps or points.
7. A time gets the same answer, to the last digit, whichever other times I ask for. If my input doesn't repeat and the time counts as before its end, it also gets the same answer whichever corners I add to that end.
8. A time that's only off a start or a corner by rounding counts as exactly at it.
   - Without a drive, that's a time that's after a delay by no more than 1e-15 times that delay. It's never trusted, unless that copy has no weight.
   - With a drive, a corner's place is its time, plus the delay, plus whole periods, unrounded. A time within 1e-15 times that place, on either side, is at the earliest such corner, unless it's before the delay. At a jump I get the value just after it, which is never trusted. At any other corner I get the value just before it.
9. Every finite value that I get is in the range that I chose. An answer whose value was already in that range, ends included, is exactly as it is with no range.

## Other rules
- A negative time gets an exact zero, since every function starts at time 0 or later.
- An empty list of delays or terms is an empty sum, which is zero. A copy whose weight is 0 is left out.
- The value comes from the method with the smaller error estimate. If the methods differ by more than their estimates, it comes from the series. A sum's method is `mixed` if its parts used different ones.
- If the series can't reach a declared oscillation either, the value is NaN and the error is infinite. The same goes for a start at which the function is unbounded, or is seen to be still changing within about 1e-45 of it, or as near to it as the formula can show before it overflows.
- In a term with no lasting row, the series leaves out an oscillation that has decayed by exp(-100), and counts what's left of it in the error. That takes one of the band's evaluations for each such point, and a pole that's repeated dozens of times can be doubtful for long after. A row whose poles are repeated over about 600 times can stay doubtful for good.
- A row that has died away is NaN and doubtful, however late it is, if its gap is too wide to search within the limit on evaluations. By default that's a gap of about 20,000 times the decay.
- An impulse at a function's start isn't reported. Later times get the rest of the function.
- The value at a start is the limit of s F(s), which takes up to 64 evaluations of its own for each term.
- Sharp edges and many cycles don't make a driven answer doubtful where the response stays modest, within what the limit on evaluations can reach.
- Once a point is too high for a driven copy's oldest part, a stretch of a log, or of less than a cycle, only gets a contour that fits in 1,000 evaluations. So the methods are compared on fewer parts of an answer that couldn't be trusted anyway. A band that has both kinds of answer runs the series for each, and the limit on evaluations is for each run.
- A drive's billion periods are counted to the corner that a time counts as at, so a time within the margin of the last cycle's end still has an answer.
- The start of the first cycle isn't a corner, unless the drive has one at time 0.
- If both a drive's period and one of its corners are at fault, the refusal names the period. Otherwise it names the first such corner.
