# Notes

## Rules that always hold
A retry counts as a child in all of these.

1. Events come out in time order.
2. A child never comes before its parent, and its wait is within its delay's bounds.
3. No spontaneous event falls where its rate is zero.
4. Reading in several windows gives exactly the same events as reading once.
5. Feedback that would grow forever is refused, including retries that might never get through.
6. The traffic is what I described: on average, a window has as many spontaneous events as the package said to expect, and each event has as many children as I asked for, however deep in a burst it is. Sources are independent of each other.
7. A failed attempt with retries left is retried exactly once, within that delay's bounds, unless time ends first. No other attempt is retried. Under a policy that keeps trying, every failed attempt has retries left.
8. Nothing fails where its chance is 0, everything fails where it's 1, and a failed attempt never sets off a success-only trigger.
9. Adding a policy whose chance is always 0 changes no event for a seed, whatever other policies there are, apart from the index by which a retry names its policy. A chance is always 0 if it has no pieces, or every height that they name is 0.
10. A model and a seed give the same run from one version of this package to the next.
11. A tool, a web page, a library for other languages or a package that imports this one can be shipped, whichever parts of it they use, and whether its kinds are Texts, variants or Ints. Such a package is ready when it's added.

## Other rules
These are the ones that neither SPEC.md nor README.md gives.

**Pieces and times**
- A piece lasts at least 1us, or 2us if it slopes. A rate is from 0 to 1e100 per second, so that its sums can't overflow.
- Where two pieces meet, the later one gives the rate. Before time zero, every rate is zero.
- Time ends at the longest Duration, about 36,000 years. An event that's due then or later never comes, and a list of pieces that reaches it is refused.
- An arrival's time is rounded down to the microsecond, and an exponential delay to the nearest one. An arrival in the first microsecond of a slope up from zero is moved to the second, since the rate is zero at that instant, and the expected numbers allow for that.
- A window that's empty or reversed expects no events. A quiet window's expected number is accurate, however busy the pieces outside it are.

**Runs**
- The events of a batch share one time, though each starts its own burst.
- A child may come where the rate is zero. One parent's children in the same microsecond come in the order of their triggers, and then its retry.
- For a given seed, adding triggers, policies, or sources at the end of the list leaves the times of the other sources' events as they were. Starting a run takes as many numbers from the caller's generator with policies as without, so later runs from it keep those times too.
- Marking a trigger success-only changes no event for a given seed if its parent never fails.

**Refusals**
- Feedback is refused if making every strength larger by one part in a billion would let it break even, so that strengths such as 0.7, 0.2 and 0.1 count as 1. That margin widens for a kind with over a million triggers in one loop, to cover rounding. A loop whose mean burst is too large for a float may be refused too.
- A runaway loop is refused even if no source feeds it. The refusal names one whole group of kinds that all lead to each other, in the order that the triggers first name them.
- A client might never get through if there's any time from which its last delay only ever leads to a chance of exactly 1. Its policy is refused even if no source or earlier delay would bring an attempt to that time.
