// A checked description of traffic.

import random

import ./events { Events }
import ./source { Source }

pub type Model<Kind: Owned + Copy + Key> { pub readonly sources: List<Source<Kind>> }

pub fn Model.new(take sources: List<Source<Kind>>) -> Model<Kind> { Model { sources } }

// Starts a run at time zero. It takes a few numbers from `rng` now, and those and the model decide
// all of its events.
pub fn Model.events(self, edit rng: random.Rng) -> Events<Kind> { Events.new(@sources, edit rng) }

// The expected number of spontaneous events at or after `from` and before `to`, either of one kind
// or of all.
pub fn Model.expected_spontaneous(self, from: Duration, to: Duration, kind: Kind? = none) -> F64 {
  var sum = 0.0
  for source in @sources {
    if kind is none or kind == source.kind {
      sum += source.rate.expected(from, to) * source.batch.mean
    }
  }

  sum
}
