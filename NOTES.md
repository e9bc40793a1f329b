# Notes

## Open questions about the spec
None.

## Rules that must always hold
1. Each time that I ask for gets exactly one answer, in the order that I gave.
2. A term adds exactly nothing before its delay, however slightly before. A driven term also adds exactly nothing until its input first leaves 0.
3. The contour is never used unless it encloses every singular point that I declared.
4. An answer is trusted only if both methods agree on every part of it within my tolerance, however many cycles came before. If they disagree by more, it's doubtful.
5. If I've declared the singular points, rows and delays truthfully, and my formula keeps its digits, an answer is within its error estimate of the true value, apart from the misses that README.md lists. That holds with a drive or without, before a row's first echo and however long after it, and where a row keeps setting off a ringing or another row. Each periodic part is a row of its own, with its own gap.
6. While a row lasts, nothing in its term has died away, and the answer is doubtful if the limit on evaluations is too low for any of that term's gaps or points.
7. A time gets the same answer, to the last digit, whichever other times I ask for. If my input doesn't repeat and the time counts as before its end, it also gets the same answer whichever corners I add to that end.
8. A time that's only off a start or a corner by rounding counts as exactly at it.
   - Without a drive, that's a time that's after a delay by no more than 1e-15 times that delay. It's never trusted, unless that copy has no weight.
   - With a drive, a corner's place is its time, plus the delay, plus whole periods, unrounded. A time within 1e-15 times that place, on either side, is at the earliest such corner, unless it's before the delay. At a jump I get the value just after it, which is never trusted. At any other corner I get the value just before it.
9. Every finite value that I get is in the range that I chose. An answer whose value was already in that range, ends included, is exactly as it is with no range.

## Other rules
- A negative time gets an exact zero, since every function starts at time 0 or later.
- An empty list of delays or terms is an empty sum, which is zero. A copy whose weight is 0 is left out.
- The value comes from the method with the smaller error estimate. If the methods differ by more than their estimates, it comes from the series. A sum's method is `mixed` if its parts used different ones.
- In a term with no lasting row, the series leaves out an oscillation that has died away, and counts what's left of it in the error.
- Sharp edges and many cycles don't make a driven answer doubtful where the response stays modest, within what the limit on evaluations can reach.
- Once a point is too high for a driven copy's oldest part, a stretch of a log, or of less than a cycle, only gets a contour that fits in 1,000 evaluations. So the methods are compared on fewer parts of an answer that couldn't be trusted anyway.
- A drive's billion periods are counted to the corner that a time counts as at, so a time within the margin of the last cycle's end still has an answer.
- The start of the first cycle isn't a corner, unless the drive has one at time 0.
- Of several faults, a refusal names a time first, then the options, and then the first term that has one. In a drive, it names the period before any corner, and otherwise the first faulty corner.
