# Reviews

## 2027-01-07, at c4fcf1e
One small bug was found, and none in the spec's own rules.

### Bug: a policy whose chance is always 0 changes other kinds' events
```stet
sources: List<Source<Text>> = [
  Source { kind: "request", rate: Rate.constant(10.0) },
  Source { kind: "query", rate: Rate.constant(10.0) },
]
flaky = Policy<Text> { kind: "request", chance: Chance.constant(0.5), delays: [Delay.exactly(1s)] }
healthy = Policy<Text> { kind: "query", chance: Chance.constant(0.0) }
```
- **Input.** Read `Model(sources, [], [flaky])` and `Model(sources, [], [flaky, healthy])` until 10s, each from `random.new(7)`.
- **Right answer.** The same events from both. NOTES.md says, "A policy whose chance is always 0 changes no event for a given seed".
- **What it did.** The first gave 246 events, with 69 failures and 43 retries. The second gave 250, with 71 and 47. Event 3, a request at 71.639ms, succeeds in the first and fails in the second. The runs differed for every seed from 1 to 100. Either run is fair traffic, but a recorded one is no longer repeated.

### Gaps for the owner to decide
- **One mistaken strength in a large loop takes minutes to refuse.** Each of 10,000 pages leads to the next and to two at random, at 0.2 each, and the last also provokes itself. At 0.9 on the first page, that's accepted at once. At 1.0 or 1.001 on the last, the refusal takes 2 minutes and 1.5 GB. It needn't be very near breaking even to use the memory: a ring of 20,000 at 0.5, with one page that provokes 1.02 of itself, took 20 s and 6 GB. README.md warns of this cost.
- **A little jitter lifts `:endless_retries`, though the traffic goes on rising.** Take 1 request a second, a chance of 1 for 10s of each minute, and a policy that keeps trying. `Delay.exactly(1m)` is refused. `Delay.between(1m, 1m + 1ms)` is accepted, and gave 20,000 events in the first hour, 400,000 in the 12th and 817,000 in the 24th. It would level off in the end, but README.md advises jitter without saying how much.
- **A client that doesn't wait is accepted at any chance short of 1.** `Chance.constant(0.999999999999)` with a last delay of 0s is accepted, though each request then expects 1e12 attempts in one microsecond, and `until` would have to hold them all.
- **A table of expected numbers takes quadratic time.** `expected_spontaneous(0s, 1m, kind: …)` for each of 100,000 Text kinds took 45 s. `rate.expected(0s, t)` for each second of a day of 86,400 pieces took 21 s. README.md only promises that long lists aren't read through for each event.

### What else was tried, and was right
All of it was run from programs that import the package.
- 42,000 loops of 1 to 200 kinds, built to grow by a known factor from 0.3 to 3, including 0.999999997 and 1. They had strengths as large as 1e100, shuffled triggers, success-only triggers, and policies with and without the mark.
- The count in each microsecond of 300 random rates with very short pieces, against the expected numbers, and that those add up over windows.
- 300,000 random models of extreme values, such as -0.0, 5e-324, 1e100, pieces of 2us and of 10,000 years, and the largest batch. None panicked, in 58 million events.
- The traffic in the ticket's case 1, eleven exact delays against a repeating outage, slopes that touch 1, and windows that reach both ends of time.
- Releasing an importer whose kinds are Texts, tuples and variants that hold values. A chain of a million kinds, and a run of 100,000 Text kinds that all keep trying.

## 2027-01-07, a second review, at e08bb94
One bug was found, in releasing an importer. No wrong event or number was found. The code hasn't changed since the review above, so its bug and gaps still stand.

### Bug: a web page or a library that imports the package can't be released with Text or variant kinds
```stet
import load/arrivals { Model, Rate, Source }
import random

fn count(seed: Int) -> Int {
  rate = Rate.constant(10.0) catch _ { return -1 }
  model = Model<Text>([Source { kind: "request", rate }]) catch _ { return -1 }
  var rng = random.new(seed)
  var events = model.events(edit rng)
  events.until(10s).size
}

view Page() { <p>{count(1)}</p> }
```
- **Input.** Run `stet new DIR web`, and add the package as README.md says. Put this in site/src/app.stet, remove the starter's app.tests, and run `stet release`.
- **Right answer.** The page is released. SPEC.md asks for "a package that other programs import", and README.md says, "A kind is a variant of your own, a Text or an Int". The same page is released with `Model<Int>` and `kind: 0`, and so is this `count` in a tool or a server.
- **What it did.** `FAILED: 14 errors. Nothing was built.` All are unproved guards in the package's attempts.stet, source.stet and trigger.stet, from attempts.stet:54:15 on, and each says "Its author needs to fix it". `type Kind = request | query` fails in the same way. `stet check`, `stet build` and `stet prove` all pass, so a user only finds out on shipping.
- **A library has the same errors.** In `stet new DIR package`, keep the starter's `pub module` line, and make `count` an `export fn`, without the view. `stet release --lib` then fails for python, js and rust, as a larger Text model did for c. It passes with Int kinds, or without `pub module`.
- **So does a Stet package built on this one,** with `pub module` and `pub fn count`. Its own release passes, but its users' `stet add` prints those errors and ends with `NOT READY`. A tool that then imports it is still released.

### Gaps for the owner to decide
- **A chance that ramps up to 1 is accepted with a delay that keeps in step, and the traffic goes on rising.** Take 1 request a second, `Chance.repeating([:slope(0.0, 1.0, 1m)])`, and a policy that keeps trying with `Delay.exactly(1m)`. Hours 1, 10, 100 and 1,000 had 14,500, 23,900, 34,500 and 43,000 events. NOTES.md allows it, since the slope ends a microsecond short of 1, but it would take about a century to level off.
- **Sources that are given one Rate each cost its whole size.** 50,000 users who share a daily curve of 1,440 pieces took 5.5 GB to start a run. README.md doesn't mention this cost.
- **A loop that's accepted can be costly too.** Each of 30,000 steps repeats itself at 0.5 and leads to the next at 0.5, and the last leads to the first at 0.1. That took 12 s and 13 GB. A ring of 100,000 strengths of 1, with one of 0.5, took 36 s. README.md warns of large loops.
- **A wrapper for Python can't pass a refusal on as it is.** An `export fn … fails arrivals.Problem` is refused there as `not-exportable`, for a type "that isn't pub, or that's in a private module". It's accepted for js and c.

### What else was tried, and was right
All of it was run from programs that import the package.
- 20,000 random models without the mark, against the package as it was before the ticket (b2a59ac). The refusals, all 14.8 million events and the caller's generator were the same.
- 45 random models that mix slopes, batches, loops, success-only triggers, delays of 0s and both kinds of policy, 20,000 runs each. The counts by microsecond, kind, attempt and outcome matched means that were worked out separately from the written rules, and no impossible event came.
- A JavaScript build against a native one, for 100 seeds of a model that starts 340 years in. Each run had the same number of events, and the same checksum of their times.
- 200 runs of one model in concurrent tasks, against reading each a microsecond at a time, with reversed windows and copies of the run in between.
- 111 million events through 100 outages with clients that keep trying, in no more memory than one outage took. A steady source gave 20 million events a second.
