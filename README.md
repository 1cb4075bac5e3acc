# arrivals
Random arrival times for load tests, with rush hours and sudden pileups. You describe a rate over time, optional batch sizes, how strongly each kind of event provokes further ones, and when events fail and are retried. The package yields timestamped events as you ask for them, each spontaneous or linked to its parent. (It's a Hawkes process, over Poisson sources whose rates vary.)

Add it to a Stet program with `stet add PATH/TO/THIS/FOLDER load/arrivals`.

```stet
import load/arrivals { Batch, Delay, Model, Rate, Source, Trigger }
import random

type Kind = request | retry

fn main() {
  // Rates are in arrivals per second. This one climbs, holds, goes quiet, and starts again.
  rate = Rate.repeating([
    :slope(from: 0.0, to: 50.0, length: 1m),
    :flat(rate: 50.0, length: 1m),
    :flat(rate: 0.0, length: 1m),
  ])

  // One request in ten is retried, and retries breed retries. With 1.0 for 0.8, this would fail.
  model = Model<Kind>([Source { kind: :request, rate, batch: Batch.between(1, 3) }], [
    Trigger { parent: :request, child: :retry, strength: 0.1, delay: Delay.exactly(2s) },
    Trigger { parent: :retry, child: :retry, strength: 0.8, delay: Delay.exponential(5s) },
  ])

  Console.print("expecting {model.expected_spontaneous(0s, 3m)} requests")  // 9000

  var rng = random.new(7)
  var events = model.events(edit rng)
  for minute in 1..=3 {
    Console.print("minute {minute}: {events.until(minute * 1m).size} events")
  }

  while events.next_before(3m + 2s) is some(event) {
    cause = if event.parent() is some(id) { "provoked by {id}" } else { "spontaneous" }
    Console.print("{event.time}: {event.kind} {event.id}, {cause}")
  }
}
```

demo/main.stet charts a day at a shop, and traces its worst retry storm back to one visit. Build it with `stet build demo/main.stet -o tmp/demo`, and run `tmp/demo`.

## An outage
A policy makes one kind of event fail, and retries it as a client would. Every attempt sets off its kind's triggers, so here the queries quadruple while the requests are failing. Run it with `stet run demo/outage.stet`.

```stet
import load/arrivals { Chance, Delay, Model, Policy, Rate, Source, Trigger }
import random

type Kind = request | query

fn main() {
  // Every request fails from 60s until 90s. A client tries three more times, backing off.
  outage = Chance.once([:flat(0.0, 60s), :flat(1.0, 30s)])
  backoff = [1s, 2s, 4s].map(wait => Delay.exactly(wait))

  model = Model<Kind>(
    sources: [Source { kind: :request, rate: Rate.constant(100.0) }],
    triggers: [
      Trigger { parent: :request, child: :query, strength: 2.0, delay: Delay.exactly(5ms) },
    ],
    policies: [Policy { kind: :request, chance: outage, delays: backoff }],
  )

  var rng = random.new(7)
  var events = model.events(edit rng)
  for end in 15..=120 by 15 {
    window = events.until(end * 1s)
    failed = window.count(event => event.failed)
    retries = window.count(event => event.attempt > 1)
    queries = window.count(event => event.kind == :query)
    Console.print("until {end}s: {failed} failed, {retries} retries, {queries} queries")
  }
}
```

```text
until 15s: 0 failed, 0 retries, 2910 queries
until 30s: 0 failed, 0 retries, 3070 queries
until 45s: 0 failed, 0 retries, 2787 queries
until 60s: 0 failed, 0 retries, 2970 queries
until 75s: 4969 failed, 3461 retries, 10113 queries
until 90s: 5923 failed, 4437 retries, 11957 queries
until 105s: 0 failed, 680 retries, 4306 queries
until 120s: 0 failed, 0 retries, 2954 queries
```

### Clients that keep trying
Queue consumers and webhook senders don't give up. For those, write `Policy { kind: :request, chance: outage, delays: backoff, keep_trying: true }`. Its delays are used in order, and then the last is used again, with a new wait drawn each time, until an attempt succeeds. Above, the requests level off at 400 a second, and those that begin from 60s until 83s are never served. With the mark they climb to 900 a second, and all get through by 94s.

The mark belongs to one policy, and its retries are like any others. A run keeps one retry for each client that's still trying, and nothing for the attempts that are over.

A marked policy with no delays is refused with `:no_delay_to_repeat(kind)`. One whose clients might never get through is refused with `:endless_retries(kind)`, since their retries would grow forever:

| The chance | The last delay | To be accepted |
|-|-|-|
| Stays at 1 forever, as `Chance.constant(1.0)` does | Any | End the outage, however late: `Chance.once([:flat(1.0, 24h)])` |
| Is 1 at any time | Is always 0s | Let it wait |
| Repeats, such as 1 for 10s of each minute | Is exact, and can land on a chance of 1 every time, as 1m does | Give it jitter, with `Delay.between` |

That check reads the chance's pieces only until it knows that every client gets through. The first few usually show that, but each policy may have to read them all if the cycle begins with many pieces at 1, or if its last delay is exactly 0s or a large part of the cycle.

## Describing traffic
A time is a Duration since the start of the run, to the microsecond. A kind is a variant of your own, a Text or an Int. A call that's given something out of range fails with a `Problem`, which says why.

| Write | For |
|-|-|
| `Rate.constant(per_second)` | A steady rate |
| `Rate.once(pieces)`, `Rate.repeating(pieces)` | Flat and sloping pieces, which are followed by silence, or repeat forever |
| `Rate(opening, cycle)` | Some pieces once, such as a warm-up, and then others forever |
| `Batch.exactly(n)`, `Batch.between(low, high)`, `Batch.weighted([(1, 9.0), (20, 1.0)])` | How many events each arrival brings. Without a batch, it's one. A rate counts batches, and not their events |
| `Source { kind, rate, batch }` | Spontaneous events. Several sources may have the same kind |
| `Delay.exactly(wait)`, `Delay.between(low, high)`, `Delay.exponential(mean)` | How long after its parent each child comes |
| `Trigger { parent, child, strength, delay }` | Each `parent` provokes a Poisson number of `child`, which is `strength` on average |
| `Trigger { …, on_success_only: true }` | A trigger that a failed attempt doesn't set off, as when a visitor moves on only once a page has loaded |
| `Chance.constant(chance)`, `Chance.once(pieces)`, `Chance.repeating(pieces)`, `Chance(opening, cycle)` | A chance of failing over time. Its pieces are a rate's, with heights from 0 to 1, so it's zero after pieces that don't repeat |
| `Policy { kind, chance, delays }` | Each attempt of this kind fails independently, with the chance at its own time. If attempt k fails and there's a k-th delay, one retry follows after that delay. A kind has at most one policy, and never fails without one |
| `Policy { …, keep_trying: true }` | A policy whose last delay is used again for each further failure, until an attempt succeeds |
| `Model(sources, triggers, policies)` | All of it. The last two may be left out. This fails with `:runaway(kinds)` if a loop of triggers would grow forever |

A Rate, a Chance or a Batch is stored once, however many sources, policies, models and runs are given it. Stet doesn't let a `const` hold a value that's shared in that way, so make a Rate, a Chance or a weighted Batch in a function. A `const` can hold a list of pieces, a Delay or any other Batch.

Feedback is judged a whole loop at a time. A page may provoke 50 fetches, so long as a fetch provokes less than 1/50 of a page. Feedback that just breaks even is refused, since the traffic from a steady source would rise without limit.

Retries that run out are never refused by themselves, but they strengthen a loop. If p is the greatest height that a policy's pieces name, however briefly, and it has n delays, each trigger whose parent is that kind counts at its strength times 1 + p + … + pⁿ. A success-only trigger counts at its plain strength. **This judges an outage as if it never ended.** So with the policy above, a request must provoke less than 0.25 requests, though they only fail for 30 seconds.

If a policy keeps trying, that sum has no last term, and comes to 1 / (1 - p). So if its chance ever reaches 1, a loop through its kind's triggers is refused however weak it is, unless those are success-only. Triggers that don't lead back to its kind may have any strength.

## Reading it
| Call | It returns |
|-|-|
| `model.events(edit rng)` | A new run. The same model and generator state give the same run |
| `events.next()` | The next event, or none if there will be no more. A run is an Iterator, so `for event in take events` works too, though it uses the run up and may never end |
| `events.next_before(end)` | The next event, if it comes before `end` |
| `events.until(end)` | A list of the unread events that come before `end` |
| `events.next_time()` | When the next event is due, so that you can sleep until then |
| `model.expected_spontaneous(from, to)` | The mean number of spontaneous events at or after `from` and before `to`. Add `kind: …` for one kind |
| `rate.at(time)`, `rate.expected(from, to)` | One rate's height, and its mean number of arrivals |
| `chance.at(time)` | The chance of failing at that time |

An event has an `id`, which counts from 0, a `time` and a `kind`. Its `cause` is `:spontaneous(source)`, `:provoked(parent, trigger)` or `:retry(parent, policy)`, where `parent` is an id and the others are indexes in the model's lists. `parent()` is that id or none, `root` is the id of the spontaneous event that started its burst, and `generation` counts its ancestors. `failed` says whether it failed, and `attempt` is 1 unless it's a retry. A retry is a child of the attempt that failed, with the same kind and the next attempt number. Policies change neither the times of spontaneous events for a seed, nor their expected number. Adding one whose chance is always 0 changes no event at all, apart from the index in a `:retry` if it's listed earlier.

A run keeps only the next event of each source, the next child of each parent and trigger, and each retry that's still to come, so its memory depends on how many parents still have children to come, and not on how many events have been read. Long lists of sources, pieces, batch sizes, triggers or policies are searched, and not read through for each event. An expected number reads only the sources of its kind, and takes about log n steps for a rate of n pieces, however long its window is. On one core it makes about 15 million events a second from a steady source, and about a million in a very large pileup.

If a loop holds a group of kinds that each provoke one or more events of that group, such as a page that provokes 1.0 of itself, it's refused in time and memory that are in proportion to its triggers. Any other loop of many kinds with a few triggers each is checked a generation at a time. Either takes about 10 ms for a site of 10,000 pages.

**Other large loops can be costly,** whether they're accepted or refused. If n generations don't settle a loop of n kinds, or if it has very many triggers, checking it takes n² memory and up to n³ time. That happens when it nearly breaks even, or when a small part of it grows with no such group, as two pages do that provoke 4 and 0.3 of each other. That's 0.3 s for 1,000 kinds, and over a minute and 1.5 GB for 10,000. For 100,000 it needs more memory than most machines have. No loop is refused just for its number of kinds.

## A limit on packages that build on this one
A package that's two steps away from this one can be NOT READY when it's added. That happens if package A has a generic function that makes a chance, a model or a run inside a closure, and package B imports A but never calls that function. A is ready, but adding B reports unproved guards in this package. To avoid it, write a loop in A in place of the closure.

## What's proved
These rules hold for every model and all random numbers, and a retry counts as a child. They're proved with Int as the kind, and the laws about whole runs are in src/proved.stet. A run works on numbers that stand for your kinds, so it's the same code whatever their type.

They limit which events can come, and don't say how many do. That a run has as many arrivals, children and failures as you asked for is only tested.

**Runs**
- Events come out in time order, and their ids count up from 0. Within one microsecond, spontaneous events come first, by source, and then children, by parent.
- A child's parent is an event that has already come out, at the same time or earlier.
- A provoked child comes within its delay's bounds, so `Delay.exactly(2s)` is exact for every child. It and its parent have the kinds that its trigger names. It has its parent's root and the next generation, and is attempt 1.
- A spontaneous event has its source's kind, is attempt 1, and starts its own burst.
- No spontaneous event falls where the pieces that you gave its source are zero, nor before the start, nor after pieces that don't repeat. This is checked for every arrival, and a run would panic sooner than break it.
- `rate.at` is zero at just those times. A list of pieces is refused just when it breaks the limits in NOTES.md.
- Reading in several windows gives exactly the same events as reading once, and leaves the run in the same state.
- A run never ends while an event that it has scheduled is waiting.

**Failures and retries**
- Only a failed attempt with retries left is retried, and never twice. Its retry comes within that delay's bounds, and names the attempt and its policy. It has the same kind and root, and the next generation and attempt number.
- That retry does come, unless time could end first. An exponential delay can be any length, so there it's only tested that the retry comes.
- A client that keeps trying never runs out of retries. After its listed delays, it uses the last one again.
- Nothing fails without a policy, or where the pieces that you gave its chance are zero. Everything fails in a piece that's 1 throughout. That a slope down from 1 is exactly 1 at its first instant is only tested.
- A failed attempt never sets off a success-only trigger.
- A chance is refused just when a height isn't from 0 to 1, or its pieces break a rate's limits. No Model has two policies for one kind, or one that keeps trying with no delays.
- A policy that keeps trying is refused if it might never get through. Two cases are proved: its chance stays at 1 forever, or its last delay is 0s and some piece is 1 throughout. The others, such as a delay that keeps in step with a repeating outage, are only tested.

**Feedback**

Feedback that would grow forever is refused. `Model(…)` checks your own triggers on every call, and it's proved that the check can't be skipped, and that a Model that passes keeps these rules:
- It has no group of kinds whose strengths say that each provokes one or more events of the group. That rules out a page that provokes 1.5 pages, two triggers of 0.6 that add up, and a ring of strengths of 1.
- The kinds in any loop can be given weights, so that each event outweighs the children that it expects in that loop. That also rules out a loop of unequal strengths, such as 50 and 1/40.
- Rounding can't hide a small strength among many others.

The last step, from such weights to every burst dying out, is a standard theorem. src/weights.stet explains it but doesn't prove it.

With retries, it's proved only that they never make a trigger count for less, and that no piece of the chance is above p. That they make it count for enough, by the factor 1 + p + … + pⁿ or 1 / (1 - p), is only tested.

**Expected numbers**
- `expected_spontaneous` adds up `rate.expected` times the mean batch size, for every source of the kind. Those two numbers are only tested.

**Memory**
- Copying a Rate, a Chance or a Batch allocates nothing. What a whole model or run takes is only tested.

## What's only tested
- The height of `rate.at` where it isn't zero, and that the expected numbers are the area under it.
- The traffic has the right amount and shape: the counts, gaps, batch sizes, broods and delays, including their tails and the edges of what's accepted. It's also compared with a textbook simulation of a Hawkes process.
- Sources are independent of each other and of the children, and adding to a model leaves the times of its earlier sources' events as they were. Which of them fail may change.
- Attempts fail independently, as often as a chance between 0 and 1 says, and a retry's wait is spread as its delay says. A failed attempt sets off its other triggers at full strength, and policies leave the spontaneous times as they were.
- A policy whose chance is always 0 changes no event, and a model without one gives the runs that it always has.
- Each use of a last delay draws its own wait.
- A policy that keeps trying is accepted if its clients can always get through. That's compared with following a client from every microsecond of small random chances.
- No pileup is cut short. Whole runs are counted to beyond generation 1,000, and with hundreds of thousands of children waiting.
- Feedback that dies out is accepted, and a refusal names kinds that really do run away. Both are compared with an exact answer on random models of three kinds. Larger loops, of up to 10,000 kinds, are tried on each side of breaking even, and with a group that sustains itself hidden in them.
- The time and memory of large models, their refusals and their tables of expected numbers.
- A tool, a web page, a library for Python or JavaScript, and a package can each import this one and be shipped. The last three are tried with Text, variant and Int kinds.
- A package that uses only part of this one is ready when it's added. That's tried for each public call by itself, with those three sorts of kind, and for no call at all.
- The package's own checks never panic. For example, `Model(…)` would panic if it had grouped the loops wrongly.
