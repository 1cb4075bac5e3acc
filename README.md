# arrivals
This Stet package makes up traffic for load tests, with rush hours, sudden pileups and outages. You describe how often events arrive and what each one leads to. The package then gives you timestamped events as you ask for them, and each is either spontaneous or linked to the event that caused it.

## A first run
Make a program with `stet new shop tool empty`. In its folder, add this package with `stet add PATH/TO/THIS/FOLDER load/arrivals`. Put this in src/main.stet, and run it with `stet run`.

```stet
import load/arrivals { Batch, Delay, Model, Rate, Source, Trigger }
import random

type Kind = visit | click

fn main() {
  // Rates are in arrivals per second. This one climbs, holds, goes quiet, and starts again.
  rate = Rate.repeating([
    :slope(from: 0.0, to: 50.0, length: 1m),
    :flat(rate: 50.0, length: 1m),
    :flat(rate: 0.0, length: 1m),
  ])

  // Visits come in parties of one to three. One in ten leads to a click, and clicks lead to more.
  model = Model<Kind>([Source { kind: :visit, rate, batch: Batch.between(1, 3) }], [
    Trigger { parent: :visit, child: :click, strength: 0.1, delay: Delay.exactly(2s) },
    Trigger { parent: :click, child: :click, strength: 0.8, delay: Delay.exponential(5s) },
  ])

  Console.print("expecting {model.expected_spontaneous(0s, 3m)} visits")

  // The same seed always gives the same events. Read them a window at a time...
  var rng = random.new(7)
  var events = model.events(edit rng)
  for minute in 1..=3 {
    Console.print("minute {minute}: {events.until(minute * 1m).size} events")
  }

  // ...or one by one.
  while events.next_before(3m + 2s) is some(event) {
    cause = if event.parent() is some(id) { "provoked by {id}" } else { "spontaneous" }
    Console.print("{event.time}: {event.kind} {event.id}, {cause}")
  }
}
```

```text
expecting 9000 visits
minute 1: 3855 events
minute 2: 8429 events
minute 3: 1057 events
180.183255s: click 13341, provoked by 13330
180.901471s: click 13342, provoked by 13288
181.404286s: click 13343, provoked by 13298
181.69098s: visit 13344, spontaneous
181.69098s: visit 13345, spontaneous
181.826541s: click 13346, provoked by 13319
181.942118s: visit 13347, spontaneous
181.969056s: visit 13348, spontaneous
```

No visits come in the third minute, but earlier clicks are still provoking others. For a larger example, `stet run demo/main.stet` in this folder charts a day at a shop, and traces its worst pileup back to one visit.

## Describing traffic
`Model(sources, triggers, policies)` holds the whole description, and the last two lists may be left out. Each event has a kind, which is a variant of your own, a Text or an Int. A time is a Duration since the start of the run, to the microsecond. A call that's given something out of range fails with a `Problem`, which says why.

**A source** brings spontaneous events. It's written `Source { kind, rate, batch }`, and several sources may have the same kind.
- `Rate.constant(per_second)` is a steady rate.
- `Rate.once(pieces)` plays flat and sloping pieces, and then goes silent. `Rate.repeating(pieces)` repeats them forever, and `Rate(opening, cycle)` plays one list and then repeats another.
- A batch says how many events each arrival brings, which is one if you leave it out. It can be `Batch.exactly(n)`, `Batch.between(low, high)` or `Batch.weighted([(1, 9.0), (20, 1.0)])`. A rate counts batches, and not their events.

**A trigger** makes one kind of event provoke another, or more of its own. It's written `Trigger { parent, child, strength, delay }`.
- Each parent has a Poisson number of children, which is `strength` on average. Two triggers between the same kinds add up.
- Each child waits for `Delay.exactly(wait)`, `Delay.between(low, high)` or `Delay.exponential(mean)`.
- Feedback that would grow forever is refused with `:runaway(kinds)`, and so is feedback that just breaks even. So the example would fail with 1.0 in place of 0.8.
- A loop is judged as a whole. A page may provoke 50 fetches, so long as a fetch provokes less than 1/50 of a page.

## Reading a run
`model.events(edit rng)` starts a run. The same model and generator state always give the same run.
- `events.until(end)` returns the unread events that come before `end`, so it gives none for a time that you've already passed.
- `events.next()` returns the next event, or none if there will be no more. `events.next_before(end)` only returns it if it comes before `end`.
- `events.next_time()` says when the next event is due, so that you can sleep until then.
- `for event in take events` works too, though it uses the run up and may never end.

An event has a `time`, a `kind`, and an `id` that counts from 0. `parent()` is the id of the event that caused it, if any. `root` is the id of the spontaneous event that started its burst, and `generation` counts its ancestors. Its `cause` is `:spontaneous(source)`, `:provoked(parent, trigger)` or `:retry(parent, policy)`, where a source, a trigger or a policy is an index in the model's list.

You can also ask what to expect, without a run. `model.expected_spontaneous(from, to)` is the mean number of spontaneous events at or after `from` and before `to`, and adding `kind: …` counts just one kind. `rate.expected(from, to)` is one rate's mean number of arrivals. `rate.at(time)` and `chance.at(time)` give a height.

## Failures and retries
A policy makes one kind of event fail, and retries it as a client would. Every attempt sets off its kind's triggers, so here the queries quadruple while the requests are failing. This program is demo/outage.stet.

```stet
import load/arrivals { Chance, Delay, Model, Policy, Rate, Source, Trigger }
import random

type Kind = request | query

fn main() {
  // Every request fails from 60s until 90s. A client tries three more times, backing off.
  outage = Chance.once([:flat(0.0, 60s), :flat(1.0, 30s)])
  backoff = [1s, 2s, 4s].map(wait => Delay.exactly(wait))

  model = Model<Kind>(
    sources: [Source { kind: :request, rate: Rate.constant(100.0) }],
    triggers: [
      Trigger { parent: :request, child: :query, strength: 2.0, delay: Delay.exactly(5ms) },
    ],
    policies: [Policy { kind: :request, chance: outage, delays: backoff }],
  )

  var rng = random.new(7)
  var events = model.events(edit rng)
  for end in 15..=120 by 15 {
    window = events.until(end * 1s)
    failed = window.count(event => event.failed)
    retries = window.count(event => event.attempt > 1)
    queries = window.count(event => event.kind == :query)
    Console.print("until {end}s: {failed} failed, {retries} retries, {queries} queries")
  }
}
```

```text
until 15s: 0 failed, 0 retries, 2910 queries
until 30s: 0 failed, 0 retries, 3070 queries
until 45s: 0 failed, 0 retries, 2787 queries
until 60s: 0 failed, 0 retries, 2970 queries
until 75s: 4969 failed, 3461 retries, 10113 queries
until 90s: 5923 failed, 4437 retries, 11957 queries
until 105s: 0 failed, 680 retries, 4306 queries
until 120s: 0 failed, 0 retries, 2954 queries
```

- A `Chance` is made in the same four ways as a `Rate`, from heights of 0 to 1. Each attempt fails independently, with the chance at its own time.
- A kind has at most one policy, and never fails without one.
- If attempt k fails and there's a k-th delay, one retry follows after that delay. It's a child of the attempt that failed, with the same kind. An event's `failed` says whether it failed, and its `attempt` is 1 unless it's a retry.
- A trigger that has `on_success_only: true` isn't set off by a failed attempt, as when a visitor only moves on once a page has loaded.
- Policies change neither the times of spontaneous events for a seed, nor their expected number. Adding one may change which events of other kinds fail, unless its chance is always 0.

### Clients that keep trying
Queue consumers and webhook senders don't give up. For those, add `keep_trying: true` to the policy. Its last delay is then used again, with a new wait each time, until an attempt succeeds. In the example, the requests that begin from 60s until 83s are never served, but if they keep trying, they all get through by 94s.

Such a policy is refused with `:no_delay_to_repeat(kind)` if it has no delays. It's refused with `:endless_retries(kind)` if its clients might never get through, which can happen in three ways:
- The chance stays at 1 forever. To be accepted, end the outage, however late.
- The chance is 1 at some time, and the last delay is always 0s. To be accepted, let the client wait.
- The last delay is exact, and can land in a repeating outage every time, as 1m does if the chance is 1 for 10s of each minute. To be accepted, give the delay some jitter, with `Delay.between`.

**Being accepted only means that clients get through in the end.** With very little jitter, the traffic can go on rising for a long time. Take one request a second, and that outage of 10s in each minute. `Delay.between(1m, 90s)` gives about 4,300 events in every hour, but `Delay.between(1m, 1m + 1ms)` gives 21,000 in the first hour and 817,000 in the 24th. A chance that's just short of 1 is accepted too, though it can take a client very many attempts.

### Retries in a loop
Retries that run out are never refused by themselves, but they strengthen a loop of triggers. **A loop is judged as if the worst of its outage never ended.** Say that p is the greatest height that a policy's pieces name, and that it has n delays. Each trigger that its kind sets off then counts at its strength times 1 + p + … + pⁿ. So in the example, a request would have to provoke less than 0.25 requests.

If the policy keeps trying, that factor is 1 / (1 - p). So if its chance ever reaches 1, a loop through those triggers is refused however weak it is. A success-only trigger always counts at its plain strength, and a trigger that's in no loop may have any strength.

## What's proved
These rules are proved for every model and all random numbers, and a retry counts as a child. They limit which events can come, and don't say how many do. The laws about whole runs are in src/proved.stet. They're proved with Int as the kind, but a run is the same code for every type of kind.

**Runs**
- Events come out in time order, and their ids count up from 0. Within one microsecond, spontaneous events come first, by source, and then children, by parent.
- A child's parent is an event that has already come out, at the same time or earlier.
- A provoked child comes within its delay's bounds, so `Delay.exactly(2s)` is exact for every child. It and its parent have the kinds that its trigger names. It has its parent's root and the next generation, and is attempt 1.
- A spontaneous event has its source's kind, is attempt 1, and starts its own burst.
- No spontaneous event falls where the pieces that you gave its source are zero, nor before the start, nor after pieces that don't repeat. This is checked for every arrival, and a run would panic sooner than break it.
- `rate.at` is zero at just those times. A list of pieces is refused just when it breaks the limits in NOTES.md.
- Reading in several windows gives exactly the same events as reading once, and leaves the run in the same state.
- A run never ends while an event that it has scheduled is waiting.

**Failures and retries**
- Only a failed attempt with retries left is retried, and never twice. Its retry comes within that delay's bounds, and names the attempt and its policy. It has the same kind and root, and the next generation and attempt number.
- That retry does come, unless time could end first. An exponential delay can be any length, so there it's only tested that the retry comes.
- A client that keeps trying never runs out of retries. After its listed delays, it uses the last one again.
- Nothing fails without a policy, or where the pieces that you gave its chance are zero. Everything fails in a piece that's 1 throughout. That a slope down from 1 is exactly 1 at its first instant is only tested.
- A failed attempt never sets off a success-only trigger.
- A chance is refused just when a height isn't from 0 to 1, or its pieces break a rate's limits. No Model has two policies for one kind, or one that keeps trying with no delays.
- A policy that keeps trying is refused if it might never get through. Two cases are proved: its chance stays at 1 forever, or its last delay is 0s and some piece is 1 throughout. The others, such as a delay that keeps in step with a repeating outage, are only tested.

**Feedback**

Feedback that would grow forever is refused. `Model(…)` checks your own triggers on every call, and it's proved that the check can't be skipped, and that a Model that passes keeps these rules:
- It has no group of kinds whose strengths say that each provokes one or more events of the group. That rules out a page that provokes 1.5 pages, two triggers of 0.6 that add up, and a ring of strengths of 1.
- The kinds in any loop can be given weights, so that each event outweighs the children that it expects in that loop. That also rules out a loop of unequal strengths, such as 50 and 1/40.
- Rounding can't hide a small strength among many others.

The last step, from such weights to every burst dying out, is a standard theorem. src/weights.stet explains it but doesn't prove it.

With retries, it's proved only that they never make a trigger count for less, and that no piece of the chance is above p. That they make it count for enough, by the factor 1 + p + … + pⁿ or 1 / (1 - p), is only tested.

**Expected numbers**
- `expected_spontaneous` adds up `rate.expected` times the mean batch size, for every source of the kind. Those two numbers are only tested.

**Memory**
- Copying a Rate, a Chance or a Batch allocates nothing. What a whole model or run takes is only tested.

## What's only tested
- A run has as many arrivals, children and failures as you asked for. The tests check its counts, gaps, batch sizes and delays, including their tails, and compare it with a textbook simulation of a Hawkes process.
- `rate.at` has the right height where it isn't zero, and the expected numbers are the area under it.
- Sources are independent of each other and of the children, and adding to a model leaves the times of its earlier sources' events as they were.
- Attempts fail independently, as often as their chance says, and each retry draws its own wait. A failed attempt sets off its other triggers at full strength.
- A seed gives the same run as in earlier versions, and a policy whose chance is always 0 changes no event.
- No pileup is cut short. Whole runs are counted to beyond generation 1,000, and with hundreds of thousands of children waiting.
- Feedback that dies out is accepted, and a refusal names kinds that really do run away. That's compared with an exact answer for three kinds, and tried on each side of breaking even for up to 10,000.
- A policy that keeps trying is accepted if its clients can always get through. That's compared with following a client from every microsecond of small random chances.
- Large models keep to limits on their time and memory.
- A tool, a web page, a library for Python or JavaScript, and a package can each import this one and be shipped. The last three are tried with Text, variant and Int kinds.
- A package that uses only part of this one is ready when it's added. That's tried for each public call by itself, and for no call at all.
- The package's own checks never panic. For example, `Model(…)` would panic if it had grouped the loops wrongly.

## Limits
- A `const` can't hold a Rate, a Chance or a weighted Batch, so make those in a function. It can hold a list of pieces, a Delay or any other Batch.
- A package that's two steps away from this one can be NOT READY when it's added. That happens if package A has a generic function that makes a chance, a model or a run inside a closure, and package B imports A but never calls that function. A is ready, but adding B reports unproved guards in this package. To avoid it, write a loop in A in place of the closure.
- A library for Python can't export a function that fails with `Problem`, so catch that inside the function.
- NOTES.md has the finer rules, such as how times are rounded.

## Costs
On one core, a run makes about 15 million events a second from a steady source, and about a million in a very large pileup. It keeps only the next event of each source, the next child of each parent and trigger, and each retry that's still to come. So its memory doesn't grow with the events that you've read.

Long lists of sources, pieces, batch sizes, triggers or policies are searched, and not read through for each event. An expected number reads only the sources of its kind, and takes about log n steps for a rate of n pieces. A Rate, a Chance or a Batch is stored once, however many sources or policies are given it, but each policy has its own list of delays.

Checking a model is usually quick, and takes about 10 ms for a site of 10,000 pages. If a loop holds a group of kinds that each provoke one or more events of that group, counting their retries, it's refused in time and memory that are in proportion to its triggers. Two things can be slow:
- A loop of n kinds can take n² memory and up to n³ time. That happens if it has very many triggers, if it nearly breaks even, or if a small part of it grows with no such group, as two pages do that provoke 4 and 0.3 of each other. That's 0.3 s for 1,000 kinds, and over a minute and 800 MB for 10,000. For 100,000 it needs more memory than most machines have, though no loop is refused just for its size.
- Each policy that keeps trying may have to read all the pieces of its chance. That happens if the cycle begins with many pieces at 1, or if the last delay is exactly 0s or a large part of the cycle.
