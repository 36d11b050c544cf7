# Notes

## Open questions about the spec
- **When are "enough others available"?** Taken to mean that on the day in question, enough
  pollsters have a poll within the window for their shares to reach 100%: three at a limit of 40%.
  With fewer, those that are there count equally, which is as near to the limit as they can get.
- **What is "the same poll"?** Taken to be the same pollster, method, dates, sample and figures.
  Rows that differ only in sample or figures may be a typo or two published versions, so both are
  drawn, they share their interviews, and the command warns about them.
- **What is the gap's uncertainty?** Taken to be the sum of the two parties' 95% margins, since one
  party's error is often the other's in reverse. It errs toward "too close to call".
- **Which polls reuse interviews?** The input doesn't say, so any two from one pollster that were in
  the field on the same days are taken to share those days' interviews.

## Rules that must always hold
1. Every dot shows a figure just as it was published, and every published figure has its dot.
2. Entering the same poll twice changes nothing.
3. No pollster gets more than the set share of the weight when enough others are available.
4. A leader is named only when its gap to every other party exceeds that gap's uncertainty.
5. An interview that several rolling polls reuse counts no more than once.
6. The line doesn't move just because a pollster with a habitual lean starts or stops publishing.
7. No label covers another.
