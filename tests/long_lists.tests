// However long a list in a model is, an event mustn't have to read all of it. A run that did would
// use up a test's steps here.
import arrivals { Batch, Delay, Event, Model, Piece, Rate, Source, Trigger }
import random

import ./helpers { is_plausible }

const entries = 250_000

type Part = sources | pieces | batch_sizes | triggers

// In its first `entries` seconds, this model uses each entry of one of its lists as many times as
// the entry's weight, on average. The entries in the second half make events that can be told
// apart.
fn model_with(part: Part, weights: [F64]) -> Model<Int> {
  steady = Source { kind: 0, rate: Rate.constant(weights.sum() / F64(entries)) }
  match part {
    :sources => Model(List.filled_by(entries, i => Source {
      kind: half_of(i),
      rate: Rate.constant(weights[i] / F64(entries)),
    }))
    :pieces => {
      rate = Rate.once(weights.map(weight => Piece.flat(weight, 1s)))
      Model([Source { kind: 0, rate }])
    }
    :batch_sizes => {
      batch = Batch.weighted(List.filled_by(entries, i => (half_of(i), weights[i])))
      Model([Source { ..steady, batch }])
    }
    :triggers => Model(
      [Source { kind: 0, rate: Rate.constant(1.0) }],
      List.filled_by(entries, i => Trigger {
        parent: 0,
        child: half_of(i),
        strength: weights[i] / F64(entries),
        delay: Delay.exactly(0s),
      }),
    )
  }
}

fn half_of(entry: Int) -> Int {
  if entry < entries / 2 { 1 } else { 2 }
}

// Which half of the list each use was from.
fn halves_used(part: Part, events: [Event<Int>]) -> List<Int> {
  match part {
    :sources | :triggers => events.map(event => event.kind)
    :pieces => events.map(event => half_of(event.time.seconds()))
    :batch_sizes => events.chunks_by(event => event.time).map(batch => batch.size)
  }
}

test "a model with one very long list gives the right traffic, in good time" {
  part = each(Part.all)
  var rng = random.new(1)
  weights = List.filled_by(entries, i => F64(rng.below(3) * half_of(i)) * rng.float())
  var events = model_with(part, weights).events(edit rng)
  halves = halves_used(part, events.until(entries * 1s))
  for half in 1..=2 {
    mean = weights[(half - 1) * entries / 2..half * entries / 2].sum()

    // The number of children also varies with the number of their parents.
    expect is_plausible(halves.count(other => other == half), mean, variance: 1.5 * mean)
  }
}
