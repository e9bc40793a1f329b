# Notes

## Open questions about the spec
- **Is an answer trusted when the contour was skipped?** The spec trusts only answers on which the methods agree, and calls a result doubtful when they disagree. With one method there is neither, so such an answer gets a third verdict, `unconfirmed`.
- **What is the value exactly at a delay, or at time 0?** Neither method works there. The answer is the value just after the start, found as the limit of s F(s), and it's never trusted.
- **Is a NaN or an infinity a requested time?** It's taken not to be, and the whole call is refused.

## Rules that must always hold
1. Each time that I ask for gets exactly one answer, in the order that I gave.
2. A delayed term adds exactly nothing before its delay.
3. The contour is never used unless it encloses every singular point that I declared.
4. An answer is trusted only if both methods agree on it within my tolerance. If they disagree by more, it's doubtful.
5. If I've declared the singular points and delays truthfully, an answer is within its error estimate of the true value.
6. Sharing evaluations never changes an answer: a time gets the same one whichever other times I ask for.
