// Runs large models, checks their totals and says how long each took.
import arrivals { Chance, Delay, Model, Piece, Policy, Rate, Source, Trigger }
import random

// Reads a window an event at a time, and compares its spontaneous events with the expected number.
fn read(name: Str, end: Duration, build: fn() -> Model<Int> fails arrivals.Problem) {
  started = Clock.monotonic()
  model = build()
  built = Clock.monotonic()

  var rng = random.new(1)
  var events = model.events(edit rng), count = 0, spontaneous = 0, now = 0s
  while events.next_before(end) is some(event) {
    if event.time < now { panic("{name}: event {event.id} is out of order") }
    now = event.time
    count += 1
    if event.parent() is none { spontaneous += 1 }
  }

  expected = model.expected_spontaneous(0s, end)
  if not F64(spontaneous).is_near(expected, 5.0 * expected.sqrt()) {
    panic("{name}: {spontaneous} spontaneous events, where {expected} were expected")
  }

  Console.print("{name}: built in {built - started}, {count} events in {Clock.monotonic() - built}")
}

fn steady() -> Model<Int> { Model([Source { kind: 0, rate: Rate.constant(100_000.0) }]) }

fn piece_for_each_second() -> Model<Int> {
  day = List.filled_by(86_400, second => Piece.slope(F64(second % 7), F64(second % 11), 1s))
  Model([Source { kind: 0, rate: Rate.repeating(day) }])
}

fn many_sources() -> Model<Int> {
  Model(List.filled_by(100_000, kind => Source { kind, rate: Rate.constant(1.0) }))
}

fn long_pileups() -> Model<Int> {
  echo = Trigger { parent: 0, child: 0, strength: 0.9, delay: Delay.exponential(10s) }
  Model([Source { kind: 0, rate: Rate.constant(10_000.0) }], [echo])
}

// The kinds share 100,000 requests a second. Each has its own policy, and all go down together.
fn outage(kinds: Int, keep_trying: Bool = false) -> Model<Int> {
  rate = Rate.constant(100_000.0 / F64(kinds))
  chance = Chance.once([:flat(0.0, 2s), :flat(1.0, 10s)])
  delays = [1s, 2s, 4s].map(wait => Delay.between(wait / 2, wait))
  sources = List.filled_by(kinds, kind => Source { kind, rate })
  Model(sources, [], List.filled_by(kinds, kind => Policy { kind, chance, delays, keep_trying }))
}

// Only the last of a million pieces lets a client through, so each makes a million attempts.
fn brief_recovery() -> Model<Int> {
  cycle = List.filled_by(1_000_000, i => Piece.flat(if i < 999_999 { 1.0 } else { 0.0 }, 1s))
  policy = Policy {
    kind: 0,
    chance: Chance.repeating(cycle),
    delays: [Delay.exactly(1s)],
    keep_trying: true,
  }

  Model([Source { kind: 0, rate: Rate.once([:flat(10.0, 1s)]) }], [], [policy])
}

// Each kind provokes the next `reach` kinds, around a ring.
fn ring(kinds: Int, reach: Int) -> Model<Int> {
  triggers = List.filled_by(kinds * reach, i => Trigger {
    parent: i / reach,
    child: (i / reach + 1 + i % reach) % kinds,
    strength: 0.9 / F64(reach),
    delay: Delay.exponential(1s),
  })

  Model([Source { kind: 0, rate: Rate.constant(100.0) }], triggers)
}

// Reads a pileup to its end. A cap on a burst's depth, or on the children that may wait at once,
// would leave some generations smaller than their parents imply.
fn read_whole_pileup(roots: F64, strength: F64, min_depth: Int) {
  source = Source { kind: 0, rate: Rate.once([:flat(roots, 1s)]) }
  echo = Trigger { parent: 0, child: 0, strength, delay: Delay.exponential(1m) }
  var rng = random.new(1), sizes = List<Int>()
  for event in Model([source], [echo]).events(edit rng) {
    sizes.grow_to(event.generation + 2, 0)
    sizes[event.generation] += 1
  }

  depth = sizes.size - 2
  if depth < min_depth { panic("a pileup ended at generation {depth}") }
  for generation in 0..=depth {
    (mean, size) = (strength * F64(sizes[generation]), sizes[generation + 1])

    // The 3 allows for the long tail of a Poisson number whose mean is small.
    if not F64(size).is_near(mean, 5.0 * mean.sqrt() + 3.0) {
      panic("generation {generation} had {size} children, where {mean} were expected")
    }
  }

  Console.print("a whole pileup: {sizes.sum()} events, down to generation {depth}")
}

fn main() {
  read("steady", 100s, () => steady())
  read("86,400 pieces", 240h, () => piece_for_each_second())
  read("100,000 sources", 20s, () => many_sources())
  read("long pileups", 100s, () => long_pileups())
  read("an outage", 20s, () => outage(kinds: 1))
  read("an outage of 100,000 kinds", 20s, () => outage(kinds: 100_000))
  read("clients that keep trying", 20s, () => outage(kinds: 1, keep_trying: true))
  read("100,000 kinds that keep trying", 20s, () => outage(kinds: 100_000, keep_trying: true))
  read("an outage of a million pieces", 1000h, () => brief_recovery())
  read("a ring of 3,000 kinds", 100s, () => ring(3000, reach: 1))
  read("1,000 kinds that all provoke each other", 100s, () => ring(1000, reach: 1000))
  read_whole_pileup(roots: 1_000_000.0, strength: 0.5, min_depth: 15)
  read_whole_pileup(roots: 3000.0, strength: 0.999, min_depth: 1000)
}
