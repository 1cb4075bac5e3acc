# Notes

## Open questions
- **Is it acceptable that a package two steps away can still be NOT READY?** Say that package A has a generic function that makes a chance, a model or a run from inside a closure, and that package B imports A and never calls that function. A is ready, but adding B reports unproved guards in this package, since Stet doesn't try this package's claims on code that's only reached in that way. A's author can write a loop in place of the closure. This package could only prevent it by no longer proving any guard from a claim, which would turn many of its proved guards into calls of `panic`.

## Rules that always hold
1. Events come out in time order.
2. A child never comes before its parent, and its wait is within its delay's bounds.
3. No spontaneous event falls where its rate is zero.
4. Reading in several windows gives exactly the same events as reading once.
5. Feedback that would grow forever is refused.
6. The traffic is what I described: on average, a window has as many spontaneous events as the package said to expect, and each event has as many children as I asked for, however deep in a burst it is. Sources are independent of each other.
7. A failed attempt with retries left is retried exactly once, within that delay's bounds, unless time ends first. No other attempt is retried. Under a policy that keeps trying, every failed attempt has retries left.
8. Nothing fails where its chance is 0, everything fails where it's 1, and a failed attempt never sets off a success-only trigger.
9. Adding a policy whose chance is always 0 changes no event for a seed, whatever other policies there are, apart from the index by which a retry names its policy.
10. A model with no such policy gives the same events for a seed as it always has.
11. A tool, a web page, a library for other languages or a package that imports this one can be shipped, whichever parts of it they use, and whether its kinds are Texts, variants or Ints. Such a package is ready when it's added.

A retry is a child, and rules 1 to 5 hold with retry policies too, including those that keep trying.

## Other rules
- Where two pieces meet, the later one gives the rate. Before time zero, every rate is zero.
- An arrival's time is rounded down to the microsecond, and an exponential delay to the nearest one. An arrival in the first microsecond of a slope up from zero is moved to the second, since the rate is zero at that instant, and the expected numbers allow for that.
- A piece lasts at least 1us, or 2us if it slopes. A rate is from 0 to 1e100 per second, so that its sums can't overflow.
- Time ends at the longest Duration, about 36,000 years. An event that's due then or later never comes, and a list of pieces that reaches it is refused.
- A window that's empty or reversed expects no events. Reading up to a time that has already been passed gives none.
- A quiet window's expected number is accurate, however busy the pieces outside it are.
- The events of a batch share one time. Each is spontaneous, and starts its own burst.
- A rate, a chance or a batch costs its size once, however many sources or policies are given it. A policy's list of delays is its own.
- A constant can't hold a rate, a chance or a weighted batch, so an importer makes those in a function. A constant can hold a list of pieces, a delay or any other batch.
- A child may come where the rate is zero, and in the same microsecond as its parent.
- Within one microsecond, spontaneous events come first, in the order of their sources, and then children, in the order of their parents. One parent's children come in the order of their triggers, and then its retry.
- Adding triggers, or sources at the end of the list, leaves the times of the other sources' events as they were for a given seed.
- Starting a run takes as many numbers from the caller's generator with policies as without, so later runs from it keep their spontaneous times too.
- A chance is always 0 if it has no pieces, or every height that they name is 0. Adding a policy with any other chance may change which events of other kinds fail.
- Marking a trigger success-only changes no event for a given seed if its parent never fails.
- Two triggers between the same kinds add up.
- Feedback is refused if making every strength larger by one part in a billion would let it break even, so that strengths such as 0.7, 0.2 and 0.1 count as 1. That margin widens for a kind with over a million triggers in one loop, to cover rounding. A loop whose mean burst is too large for a float may be refused too.
- If a loop holds a group of kinds that each provoke one or more events of that group, counting their retries, refusing it takes time and memory roughly in proportion to its triggers. The refusal still names the whole loop.
- A runaway loop is refused even if no source feeds it. The refusal names one group of kinds that all lead to each other, in the order that the triggers first name them.
- A policy that keeps trying uses its last delay again for each further failure, and draws a new wait each time. It's refused if it has no delays.
- In a loop, an outage is judged as if it never ended. So such a policy's triggers count at their strength times 1 / (1 - p), where p is its greatest height. If p is 1, a loop through any of them is refused. Success-only triggers count at their plain strength.
- Such a policy is also refused if it might never get through, which is when there's a time from which its last delay only ever leads to a chance of exactly 1. That's so if the chance stays at 1 forever, if the last delay is always 0s and the chance is ever 1, or if the last delay is exact and keeps in step with an outage that repeats. It's refused even if no source or earlier delay would bring an attempt to that time.
