import arrivals { Batch, Model, Rate, Source }
import random

import ./helpers { Kind, has_exponential_tail, is_plausible, run }

fn visits(rate: Rate) -> Model<Kind> { Model([Source { kind: Kind.visit, rate }]) }

fn two_sources() -> Model<Kind> {
  Model([
    Source { kind: Kind.visit, rate: Rate.constant(20.0) },
    Source { kind: Kind.click, rate: Rate.repeating([:flat(0.0, 1s), :flat(10.0, 1s)]) },
  ])
}

test "each second has about as many events as expected" {
  model = visits(Rate(opening: [:slope(0.0, 3000.0, 3s)], cycle: [
    :slope(4000.0, 500.0, 2s),
    :flat(0.0, 1s),
    :flat(1000.0, 1.5s),
    :slope(900.0, 0.0, 2s),
  ]))

  var events = run(model, seed: 1)
  for second in 0..20 {
    mean = model.expected_spontaneous(second * 1s, (second + 1) * 1s)
    expect is_plausible(events.until((second + 1) * 1s).size, mean, variance: mean)
  }
}

test "the counts in separate windows have a Poisson distribution" {
  var events = run(visits(Rate.constant(2.0)), seed: 2)
  counts = List.filled_by(10_000, i => events.until((i + 1) * 1s).size)
  var mean = 10_000.0 * (-2.0).exp()
  for count in 0..8 {
    expect is_plausible(counts.count(other => other == count), mean, variance: mean)
    mean *= 2.0 / F64(count + 1)
  }
}

test "long quiet gaps are as common as they should be" {
  times = run(visits(Rate.once([:flat(1.0, 30h)])), seed: 12).map(event => event.time)
  expect is_plausible(times.size, 108_000.0, variance: 108_000.0)
  expect has_exponential_tail(List.filled_by(times.size - 1, i => times[i + 1] - times[i]), 1s)
}

test "a rate of many events in each microsecond loses none" {
  var events = run(visits(Rate.repeating([:slope(0.0, 4e9, 2us), :flat(0.0, 1us)])), seed: 3)
  window = events.until(9us)
  expect is_plausible(window.size, 12_000.0, variance: 12_000.0)
  expect window.all(event => event.time % 3us == 1us)
}

test "sources are merged in time order, and each event names its own" {
  var events = run(two_sources(), seed: 4)
  window = events.until(100s)
  expect window.map(event => event.time).is_sorted()
  expect window.all(event => event.cause == :spontaneous(if event.kind == :visit { 0 } else { 1 }))
  expect is_plausible(window.count(event => event.kind == :click), 500.0, variance: 500.0)
}

test "the expected number is for one kind or for all" {
  model = two_sources()
  expect model.expected_spontaneous(0s, 10s) == 250.0
  expect model.expected_spontaneous(0s, 10s, kind: :click) == 50.0
  expect model.expected_spontaneous(0s, 10s, kind: :comment) == 0.0
}

test "the expected number for a kind counts every source of that kind" {
  model = Model([
    Source { kind: Kind.click, rate: Rate.constant(1.0) },
    Source { kind: Kind.visit, rate: Rate.constant(10.0) },
    Source { kind: Kind.click, rate: Rate.constant(50.0), batch: Batch.exactly(2) },
    Source { kind: Kind.click, rate: Rate.once([:flat(0.0, 1s), :flat(1000.0, 1s)]) },
  ])

  expect model.expected_spontaneous(1s, 3s, kind: :click) == 2.0 + 200.0 + 1000.0
  expect model.expected_spontaneous(1s, 3s, kind: :visit) == 20.0
  expect model.expected_spontaneous(1s, 3s) == 1222.0
}

// The difference of two independent Poisson counts of mean 2 has a square whose mean is 4 and whose
// variance is 36. In lockstep, it would be 0.
test "sources with the same rate are independent" {
  source = Source { kind: Kind.visit, rate: Rate.constant(2.0) }
  var events = run(Model(List.filled(4, source)), seed: 10)
  windows = List.filled_by(1000, i => events.until((i + 1) * 1s))
  for a in 0..4 {
    for b in 0..a {
      squares = windows.sum(window => {
        count_a = window.count(event => event.cause == :spontaneous(a))
        (count_a - window.count(event => event.cause == :spontaneous(b))).pow(2)
      })

      expect is_plausible(squares, 4000.0, variance: 36_000.0)
    }
  }
}

test "no two of many sources share their random numbers" {
  source = Source { kind: Kind.visit, rate: Rate.once([:flat(1e-6, 1000h)]) }
  model = Model(List.filled(300, source))

  // Nor do two runs, though their seeds are close.
  times = [0, 1, 2].flat_map(seed => run(model, seed).map(event => event.time))
  expect is_plausible(times.size, 3240.0, variance: 3240.0)
  expect Set.of(times).size == times.size
}

test "in one microsecond, sources come in the order of their list" {
  source = Source { kind: Kind.visit, rate: Rate.constant(3e7), batch: Batch.between(1, 2) }
  var events = run(Model(List.filled(3, source)), seed: 11)
  for end in 1..=10 {
    var causes = events.until(end * 1us).map(event => event.cause)
    causes.dedup()
    expect causes == [:spontaneous(0), :spontaneous(1), :spontaneous(2)]
  }
}

test "a window leaves an event that falls on its end for the next one" {
  var events = run(two_sources(), seed: 5)
  first = events.next_time() else panic("no events")
  expect events.until(first).is_empty() and events.next_before(first) is none
  expect events.until(first + 1us).map(event => (event.id, event.time)) == [(0, first)]
  expect events.until(0s).is_empty()
}

test "a run ends when its rates do" {
  var events = run(visits(Rate.once([:flat(50.0, 1s)])), seed: 6)
  all = (copy events).list()
  expect all.size > 0 and events.until(1s) == all
  expect events.next_time() is none and events.next() is none
  expect run(Model<Kind>([]), seed: 6).count() == 0
}

test "a run repeats for the same seed, and differs for another" {
  times = [7, 7, 8].map(seed => run(two_sources(), seed).get(100)?.time)
  expect times[0] == times[1] and times[0] != times[2]
}

test "two runs from one generator differ" {
  var rng = random.new(9)
  first = two_sources().events(edit rng)
  second = two_sources().events(edit rng)
  expect first.next_time() != second.next_time()
}
