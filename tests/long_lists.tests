// However long a list in a model is, neither an event nor an expected number may have to read all
// of it. Code that did would use up a test's steps here.
import arrivals { Batch, Delay, Event, Model, Piece, Rate, Source, Trigger }
import random

import ./helpers { is_plausible }

const entries = 250_000

type Part = sources | pieces | batch_sizes | triggers

// In its first `entries` seconds, this model uses each entry of one of its lists as many times as
// the entry's weight, on average. The entries in the second half make events that can be told
// apart.
fn model_with(part: Part, weights: [F64]) -> Model<Int> {
  steady = Source { kind: 0, rate: Rate.constant(weights.sum() / F64(entries)) }
  match part {
    :sources => Model(List.filled_by(entries, i => Source {
      kind: half_of(i),
      rate: Rate.constant(weights[i] / F64(entries)),
    }))
    :pieces => {
      rate = Rate.once(weights.map(weight => Piece.flat(weight, 1s)))
      Model([Source { kind: 0, rate }])
    }
    :batch_sizes => {
      batch = Batch.weighted(List.filled_by(entries, i => (half_of(i), weights[i])))
      Model([Source { ..steady, batch }])
    }
    :triggers => Model(
      [Source { kind: 0, rate: Rate.constant(1.0) }],
      List.filled_by(entries, i => Trigger {
        parent: 0,
        child: half_of(i),
        strength: weights[i] / F64(entries),
        delay: Delay.exactly(0s),
      }),
    )
  }
}

fn half_of(entry: Int) -> Int {
  if entry < entries / 2 { 1 } else { 2 }
}

// Which half of the list each use was from.
fn halves_used(part: Part, events: [Event<Int>]) -> List<Int> {
  match part {
    :sources | :triggers => events.map(event => event.kind)
    :pieces => events.map(event => half_of(event.time.seconds()))
    :batch_sizes => events.chunks_by(event => event.time).map(batch => batch.size)
  }
}

test "a model with one very long list gives the right traffic, in good time" {
  part = each(Part.all)
  var rng = random.new(1)
  weights = List.filled_by(entries, i => F64(rng.below(3) * half_of(i)) * rng.float())
  var events = model_with(part, weights).events(edit rng)
  halves = halves_used(part, events.until(entries * 1s))
  for half in 1..=2 {
    mean = weights[(half - 1) * entries / 2..half * entries / 2].sum()

    // The number of children also varies with the number of their parents.
    expect is_plausible(halves.count(other => other == half), mean, variance: 1.5 * mean)
  }
}

test "each of many kinds expects what its own sources bring, in good time" {
  var rng = random.new(1), per_second = List.filled(entries, 0)
  sources = List.filled_by(entries, _ => {
    (kind, height, size) = (rng.below(entries), rng.below(10), rng.between(1, 3))
    per_second[kind] += height * size
    Source { kind, rate: Rate.constant(F64(height)), batch: Batch.exactly(size) }
  })

  model = Model(sources)
  for kind, count in per_second {
    expect model.expected_spontaneous(1s, 3s, kind) == F64(2 * count)
  }

  expect model.expected_spontaneous(1s, 3s) == F64(2 * per_second.sum())
}

// The same pieces are the opening and the cycle. A few are so busy that they'd round away the rest,
// and a window that misses those has to be exact.
test "any window of many pieces expects the area under it, in good time" {
  var rng = random.new(1)
  busy = Set.of(rng.sample(List.filled_by(entries, i => i), each(0, 3)))
  heights = List.filled_by(entries, i => if busy.has(i) { 0 } else { 2 * rng.below(10) })
  pieces = List.filled_by(entries, i => {
    Piece.flat(if busy.has(i) { 1e100 } else { F64(heights[i]) }, 1s)
  })

  // Before each half second of three laps: the quiet arrivals, and the busy half seconds.
  var totals: List<(Int, Int)> = [(0, 0)]
  for half in 0..6 * entries {
    (i, (quiet, loud)) = (half / 2 % entries, totals[half])
    totals.push((quiet + heights[i] / 2, loud + if busy.has(i) { 1 } else { 0 }))
  }

  rate = Rate(opening: pieces, cycle: pieces)
  for _ in 0..entries {
    from = rng.below(totals.size)
    to = min(from + rng.below(if rng.chance(0.2) { 20 } else { totals.size }), totals.size - 1)
    (quiet, loud) = (totals[to].0 - totals[from].0, totals[to].1 - totals[from].1)
    expect rate.expected(from * 500ms, to * 500ms)
      .is_near(F64(quiet) + F64(loud) * 0.5e100, F64(loud) * 1e88)
  }
}
