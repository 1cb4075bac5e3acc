// However long a list in a model is, neither an event nor an expected number may have to read all
// of it. Code that did would use up a test's steps here.
import arrivals { Batch, Chance, Delay, Event, Model, Piece, Policy, Rate, Source, Trigger }
import random

import ./helpers { is_plausible, run }
import ./service { Call, backoff, calls_on_success, requests }

const entries = 250_000

type Part = sources | pieces | batch_sizes | triggers

// In its first `entries` seconds, this model uses each entry of one of its lists as many times as
// the entry's weight, on average. The entries in the second half make events that can be told
// apart.
fn model_with(part: Part, weights: [F64]) -> Model<Int> {
  steady = Source { kind: 0, rate: Rate.constant(weights.sum() / F64(entries)) }
  match part {
    :sources => Model(List.filled_by(entries, i => Source {
      kind: half_of(i),
      rate: Rate.constant(weights[i] / F64(entries)),
    }))
    :pieces => {
      rate = Rate.once(weights.map(weight => Piece.flat(weight, 1s)))
      Model([Source { kind: 0, rate }])
    }
    :batch_sizes => {
      batch = Batch.weighted(List.filled_by(entries, i => (half_of(i), weights[i])))
      Model([Source { ..steady, batch }])
    }
    :triggers => Model(
      [Source { kind: 0, rate: Rate.constant(1.0) }],
      List.filled_by(entries, i => Trigger {
        parent: 0,
        child: half_of(i),
        strength: weights[i] / F64(entries),
        delay: Delay.exactly(0s),
      }),
    )
  }
}

fn half_of(entry: Int) -> Int {
  if entry < entries / 2 { 1 } else { 2 }
}

// Which half of the list each use was from.
fn halves_used(part: Part, events: [Event<Int>]) -> List<Int> {
  match part {
    :sources | :triggers => events.map(event => event.kind)
    :pieces => events.map(event => half_of(event.time.seconds()))
    :batch_sizes => events.chunks_by(event => event.time).map(batch => batch.size)
  }
}

test "a model with one very long list gives the right traffic, in good time" {
  part = each(Part.all)
  var rng = random.new(1)
  weights = List.filled_by(entries, i => F64(rng.below(3) * half_of(i)) * rng.float())
  var events = model_with(part, weights).events(edit rng)
  halves = halves_used(part, events.until(entries * 1s))
  for half in 1..=2 {
    mean = weights[(half - 1) * entries / 2..half * entries / 2].sum()

    // The number of children also varies with the number of their parents.
    expect is_plausible(halves.count(other => other == half), mean, variance: 1.5 * mean)
  }
}

test "each of many kinds expects what its own sources bring, in good time" {
  var rng = random.new(1), per_second = List.filled(entries, 0)
  sources = List.filled_by(entries, _ => {
    (kind, height, size) = (rng.below(entries), rng.below(10), rng.between(1, 3))
    per_second[kind] += height * size
    Source { kind, rate: Rate.constant(F64(height)), batch: Batch.exactly(size) }
  })

  model = Model(sources)
  for kind, count in per_second {
    expect model.expected_spontaneous(1s, 3s, kind) == F64(2 * count)
  }

  expect model.expected_spontaneous(1s, 3s) == F64(2 * per_second.sum())
}

// The same pieces are the opening and the cycle. A few are so busy that they'd round away the rest,
// and a window that misses those has to be exact.
test "any window of many pieces expects the area under it, in good time" {
  var rng = random.new(1)
  busy = Set.of(rng.sample(List.filled_by(entries, i => i), each(0, 3)))
  heights = List.filled_by(entries, i => if busy.has(i) { 0 } else { 2 * rng.below(10) })
  pieces = List.filled_by(entries, i => {
    Piece.flat(if busy.has(i) { 1e100 } else { F64(heights[i]) }, 1s)
  })

  // Before each half second of three laps: the quiet arrivals, and the busy half seconds.
  var totals: List<(Int, Int)> = [(0, 0)]
  for half in 0..6 * entries {
    (i, (quiet, loud)) = (half / 2 % entries, totals[half])
    totals.push((quiet + heights[i] / 2, loud + if busy.has(i) { 1 } else { 0 }))
  }

  rate = Rate(opening: pieces, cycle: pieces)
  for _ in 0..entries {
    from = rng.below(totals.size)
    to = min(from + rng.below(if rng.chance(0.2) { 20 } else { totals.size }), totals.size - 1)
    (quiet, loud) = (totals[to].0 - totals[from].0, totals[to].1 - totals[from].1)
    expect rate.expected(from * 500ms, to * 500ms)
      .is_near(F64(quiet) + F64(loud) * 0.5e100, F64(loud) * 1e88)
  }
}

test "a batch drawn from 300,000 recorded sizes doesn't slow a run to a crawl" {
  recorded = Batch.weighted(List.filled_by(300_000, i => (1 + i % 3, 1.0)))
  source = Source { kind: 0, rate: Rate.constant(0.01), batch: recorded }
  var events = run(Model([source]), seed: 4)
  expect is_plausible(events.until(5000h).size, 360_000.0, variance: 840_000.0)
}

test "a page that provokes one of 100,000 items doesn't slow a run to a crawl" {
  triggers = List.filled_by(100_000, i => Trigger {
    parent: 0,
    child: i + 1,
    strength: 0.000_01,
    delay: Delay.exactly(0s),
  })

  var events = run(Model([Source { kind: 0, rate: Rate.constant(1000.0) }], triggers), seed: 12)
  expect is_plausible(events.until(100s).size, 200_000.0, variance: 500_000.0)
}

test "a failure doesn't read through 100,000 triggers that need a success" {
  triggers = List.filled(100_000, calls_on_success(:request, :query, 1.0))
  policy = Policy { kind: Call.request, chance: Chance.constant(1.0) }
  model = Model([requests(1000.0, 100s)], triggers, [policy])
  expect is_plausible(run(model, seed: 8).count(), 100_000.0, variance: 100_000.0)
}

test "all of a long list of delays is used, in good time" {
  policy = Policy {
    ..backoff(Chance.constant(1.0)),
    delays: List.filled(100_000, Delay.exactly(0s)),
  }

  var events = run(Model([requests(1.0, 1m)], [], [policy]), seed: 12)
  time = events.next_time() else panic("no events")
  expect events.until(time + 1us).map(event => event.attempt) == List.filled_by(100_001, i => i + 1)
}
