# Reviews

## 2027-01-07, at c4fcf1e
One small bug was found, and none in the spec's own rules.

### Bug: a policy whose chance is always 0 changes other kinds' events
```stet
sources: List<Source<Text>> = [
  Source { kind: "request", rate: Rate.constant(10.0) },
  Source { kind: "query", rate: Rate.constant(10.0) },
]
flaky = Policy<Text> { kind: "request", chance: Chance.constant(0.5), delays: [Delay.exactly(1s)] }
healthy = Policy<Text> { kind: "query", chance: Chance.constant(0.0) }
```
- **Input.** Read `Model(sources, [], [flaky])` and `Model(sources, [], [flaky, healthy])` until 10s, each from `random.new(7)`.
- **Right answer.** The same events from both. NOTES.md says, "A policy whose chance is always 0 changes no event for a given seed".
- **What it did.** The first gave 246 events, with 69 failures and 43 retries. The second gave 250, with 71 and 47. Event 3, a request at 71.639ms, succeeds in the first and fails in the second. The runs differed for every seed from 1 to 100. Either run is fair traffic, but a recorded one is no longer repeated.

### Gaps for the owner to decide
- **One mistaken strength in a large loop takes minutes to refuse.** Each of 10,000 pages leads to the next and to two at random, at 0.2 each, and the last also provokes itself. At 0.9 on the first page, that's accepted at once. At 1.0 or 1.001 on the last, the refusal takes 2 minutes and 1.5 GB. It needn't be very near breaking even to use the memory: a ring of 20,000 at 0.5, with one page that provokes 1.02 of itself, took 20 s and 6 GB. README.md warns of this cost.
- **A little jitter lifts `:endless_retries`, though the traffic goes on rising.** Take 1 request a second, a chance of 1 for 10s of each minute, and a policy that keeps trying. `Delay.exactly(1m)` is refused. `Delay.between(1m, 1m + 1ms)` is accepted, and gave 20,000 events in the first hour, 400,000 in the 12th and 817,000 in the 24th. It would level off in the end, but README.md advises jitter without saying how much.
- **A client that doesn't wait is accepted at any chance short of 1.** `Chance.constant(0.999999999999)` with a last delay of 0s is accepted, though each request then expects 1e12 attempts in one microsecond, and `until` would have to hold them all.
- **A table of expected numbers takes quadratic time.** `expected_spontaneous(0s, 1m, kind: …)` for each of 100,000 Text kinds took 45 s. `rate.expected(0s, t)` for each second of a day of 86,400 pieces took 21 s. README.md only promises that long lists aren't read through for each event.

### What else was tried, and was right
All of it was run from programs that import the package.
- 42,000 loops of 1 to 200 kinds, built to grow by a known factor from 0.3 to 3, including 0.999999997 and 1. They had strengths as large as 1e100, shuffled triggers, success-only triggers, and policies with and without the mark.
- The count in each microsecond of 300 random rates with very short pieces, against the expected numbers, and that those add up over windows.
- 300,000 random models of extreme values, such as -0.0, 5e-324, 1e100, pieces of 2us and of 10,000 years, and the largest batch. None panicked, in 58 million events.
- The traffic in the ticket's case 1, eleven exact delays against a repeating outage, slopes that touch 1, and windows that reach both ends of time.
- Releasing an importer whose kinds are Texts, tuples and variants that hold values. A chain of a million kinds, and a run of 100,000 Text kinds that all keep trying.
