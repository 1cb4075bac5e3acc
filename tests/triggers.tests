import arrivals { Batch, Delay, Model, Problem, Rate, Source, Trigger }

import ./helpers { Kind, has_exponential_tail, is_plausible, run }

fn trigger(parent: Kind, child: Kind, strength: F64, delay: Delay) -> Trigger<Kind> {
  Trigger { parent, child, strength, delay }
}

// About 2,000 visits, all in the first ten seconds.
fn visits() -> Source<Kind> {
  Source { kind: :visit, rate: Rate.once([:flat(200.0, 10s)]) }
}

test "each trigger gives each parent a Poisson number of children" {
  all = run(
    Model(
      [visits()],
      [
        trigger(:visit, :click, 2.0, Delay.exponential(1s)),
        trigger(:visit, :comment, 0.0, Delay.exactly(0s)),
        trigger(:visit, :comment, 0.5, Delay.exactly(1m)),
      ],
    ),
    seed: 1,
  ).list()

  (kind, strength) = each((Kind.click, 2.0), (Kind.comment, 0.5))
  var brood_sizes = Map<Int, Int>()
  for event in all {
    if event.kind == :visit { brood_sizes[event.id] = 0 }
    if event.kind == kind { brood_sizes.increment(event.root) }
  }

  var mean = F64(brood_sizes.size) * (-strength).exp()
  for size in 0..5 {
    expect is_plausible(brood_sizes.count((_, other) => other == size), mean, variance: mean)
    mean *= strength / F64(size + 1)
  }
}

test "each of a kind's many triggers has its own strength and delay" {
  triggers =
    List.filled_by(50, i => trigger(:visit, :click, F64(1 + i % 4) / 10.0, Delay.exactly(i * 1s)))
  all = run(Model([visits()], triggers), seed: 10).list()
  var counts = List.filled(triggers.size, 0)
  for event in all {
    :provoked(parent, index) = event.cause else continue
    expect event.time - all[parent].time == index * 1s
    counts[index] += 1
  }

  for index, count in counts {
    mean = F64(all.size - counts.sum()) * triggers[index].strength
    expect is_plausible(count, mean, variance: mean)
  }
}

test "a large brood has its full size, and its latest children" {
  fan_out = trigger(:visit, :click, 100_000.0, Delay.exponential(1ms))

  // The next visit is due years later.
  var events =
    run(Model([Source { kind: Kind.visit, rate: Rate.constant(1e-8) }], [fan_out]), seed: 11)
  start = events.next()?.time else panic("no events")
  waits = events.until(start + 1s).map(event => event.time - start)
  expect is_plausible(waits.size, 100_000.0, variance: 100_000.0)
  expect has_exponential_tail(waits, 1ms)
}

test "children come after the delays that were asked for" {
  (delay, median) = each((Delay.exponential(1m), 41.589s), (Delay.between(10s, 20s), 15s))
  all = run(Model([visits()], [trigger(:visit, :click, 3.0, delay)]), seed: 2).list()
  waits = all.filter_map(event => event.time - all[try event.parent()].time)
  half = F64(waits.size) / 2.0
  expect is_plausible(waits.count(wait => wait < median), half, variance: half / 2.0)
}

test "every child of a brood comes within its delay's bounds, and both ends are reached" {
  (low, high) = each((0s, 0s), (2s, 2s), (5us, 8us), (1h, 1h + 1us))
  delay = if low == high { Delay.exactly(low) } else { Delay.between(low, high) }
  all = run(Model([visits()], [trigger(:visit, :click, 3.0, delay)]), seed: 8).list()
  waits = all.filter_map(event => event.time - all[try event.parent()].time)
  expect waits.min() == low and waits.max() == high

  choices = (high - low).micros() + 1
  mean = F64(waits.size) / F64(choices)
  for extra in 0..choices {
    expect is_plausible(waits.count(wait => wait == low + extra * 1us), mean, variance: mean)
  }
}

test "an event has as many children deep in a burst as near its start" {
  all = run(Model([visits()], [trigger(:visit, :visit, 0.99, Delay.exactly(1s))]), seed: 9).list()
  var sizes = List.filled(all.size + 1, 0)
  for event in all { sizes[event.generation] += 1 }

  // Each generation is a Poisson number, whose mean is the strength times the one before it.
  for from in 0..200 by 20 {
    mean = 0.99 * F64(sizes[from..from + 20].sum())
    expect mean > 500.0 and is_plausible(sizes[from + 1..from + 21].sum(), mean, variance: mean)
  }
}

// If the children drew the same numbers as the source, the first visit would have a child just when
// it came within the first second.
test "an event's children don't depend on when it arrived" {
  source = Source { kind: Kind.visit, rate: Rate.constant(1.0) }
  model = Model([source], [trigger(:visit, :click, 1.0, Delay.exactly(0s))])
  early_parents = List
    .filled_by(1000, seed => run(model, seed))
    .count(events => (copy events).until(1s).any(event => event.parent() == 0))
  mean = 1000.0 * (1.0 - (-1.0).exp()).powi(2)
  expect is_plausible(early_parents, mean, variance: mean * (1.0 - mean / 1000.0))
}

test "a burst has the size that its strength implies" {
  all = run(Model([visits()], [trigger(:visit, :visit, 0.75, Delay.exponential(1s))]), seed: 3)
    .list()

  // For a strength s, a burst's size has mean 1 / (1 - s) and variance s / (1 - s)^3.
  bursts = F64(all.count(event => event.parent() is none))
  expect is_plausible(all.size, 4.0 * bursts, variance: 48.0 * bursts)
  expect all.any(event => event.generation >= 10)
}

test "a huge brood is made a child at a time" {
  var events = run(Model([visits()], [trigger(:visit, :click, 1e300, Delay.exactly(0s))]), seed: 4)
  expect events.next()?.kind == :visit
  for _ in 0..1000 { expect events.next()?.parent() == 0 }
}

test "in one microsecond, a batch comes first, and then children in their parents' order" {
  source = Source { ..visits(), batch: Batch.exactly(3) }
  var events = run(Model([source], [trigger(:visit, :click, 9.0, Delay.exactly(0s))]), seed: 5)
  time = events.next_time() else panic("no events")
  parents = events.until(time + 1us).map(event => event.parent() else -1)
  expect parents.is_sorted() and parents[2..4] == [-1, 0] and parents.last() == 2
}

test "a child that's due after the end of time never comes" {
  delay = Delay.exactly(Duration.from_seconds(Int.max_value()))
  all = run(Model([visits()], [trigger(:visit, :click, 1.0, delay)]), seed: 6).list()
  expect all.size > 0 and all.all(event => event.kind == :visit)
}

test "triggers and later sources leave a source's arrivals as they were" {
  busy = Model([visits(), visits()], [trigger(:visit, :visit, 0.5, Delay.exactly(1s))])
  expect run(busy, seed: 7).filter(event => event.cause == :spontaneous(0)).map(event => event.time)
    == run(Model([visits()]), seed: 7).map(event => event.time)
}

test "feedback that would grow forever is refused, and its kinds are named" {
  delay = Delay.exactly(1s)
  triggers = [
    trigger(:visit, :click, 3.0, delay),
    trigger(:click, :comment, 0.5, delay),
    trigger(:comment, :click, 2.0, delay),
  ]
  expect Model([visits()], triggers) fails :runaway(["click", "comment"])
  expect Model([], triggers) fails :runaway(_)
  expect "{Problem.runaway(["click", "comment"])}"
    == "the feedback through click, comment would grow forever"
}

test "a strength that's out of range is refused" {
  bad = trigger(:visit, :click, each(-0.1, F64.nan(), F64.infinity()), Delay.exactly(1s))
  expect Model([visits()], [bad]) fails :bad_strength(_)
}

test "a kind can be a Text" {
  model = Model<Text>(
    [],
    [Trigger { parent: "ping", child: "pong", strength: 1.0, delay: Delay.exactly(1s) }],
  )
  expect model.expected_spontaneous(0s, 1h, kind: "ping") == 0.0
}

// The huge brood is due after the others have all come.
test "a trigger keeps its strength and its delay after a huge one" {
  huge = trigger(:visit, :click, each(50.0, 1e17, F64.max_value()), Delay.exactly(1h))
  small = trigger(:visit, :comment, 0.5, Delay.between(0s, 1s))
  var events = run(Model([visits()], [huge, huge, small]), seed: 13)
  all = events.until(1m)
  waits = all.filter_map(event => event.time - all[try event.parent()].time)
  mean = 0.5 * F64(all.size - waits.size)
  expect is_plausible(waits.size, mean, variance: mean)
  expect is_plausible(waits.count(wait => wait < 500ms), mean / 2.0, variance: mean / 2.0)
}
