// A checked description of traffic.

import random

import ./events { Events }
import ./feedback { Link, find_runaway }
import ./problem { Problem }
import ./source { Source }
import ./trigger { Trigger }

pub type Model<Kind: Owned + Copy + Key> {
  pub readonly sources: List<Source<Kind>>,
  pub readonly triggers: List<Trigger<Kind>>,
}

// Refuses feedback that would grow forever, which includes feedback that just breaks even.
pub fn Model.new<Kind: Owned + Copy + Key + Shown>(
  take sources: List<Source<Kind>>,
  take triggers: List<Trigger<Kind>> = [],
) -> Model<Kind> fails Problem {
  claim if succeeds {
    identical(result.sources, old sources) and identical(result.triggers, old triggers)
  }

  var numbers = Map<Kind, Size>(), links = List<Link>()
  for trigger in triggers {
    strength = trigger.strength
    if not (strength.is_finite() and strength >= 0.0) { fail :bad_strength(strength) }
    parent = copy numbers.get_or_insert(trigger.parent, numbers.size)
    child = copy numbers.get_or_insert(trigger.child, numbers.size)
    links.push(Link { parent, child, strength })
  }

  if find_runaway(links) is some(group) {
    kinds = numbers.keys()
    fail :runaway(
      group.map(number => "{kinds.get(number) else panic("a loop has an unknown kind")}")
    )
  }

  Model { sources, triggers }
}

// Starts a run at time zero. It takes a few numbers from `rng` now, and those and the model decide
// all of its events.
pub fn Model.events(self, edit rng: random.Rng) -> Events<Kind> {
  Events.new(@sources, @triggers, edit rng)
}

// The expected number of spontaneous events at or after `from` and before `to`, either of one kind
// or of all.
pub fn Model.expected_spontaneous(self, from: Duration, to: Duration, kind: Kind? = none) -> F64 {
  var sum = 0.0
  for source in @sources {
    if kind is none or kind == source.kind {
      sum += source.rate.expected(from, to) * source.batch.mean
    }
  }

  sum
}
