// A checked description of traffic.

import random

import ./endless_retries { retries_can_be_endless }
import ./events { Events }
import ./feedback { find_runaway }
import ./policy { Policies, Policy, policy_index }
import ./problem { Problem }
import ./source { Source }
import ./trigger { Trigger }
import ./weights { dies_out }

pub type Model<Kind: Owned + Copy + Key> {
  pub readonly sources: List<Source<Kind>>,
  pub readonly triggers: List<Trigger<Kind>>,
  pub readonly policies: List<Policy<Kind>>,
  sources_by_kind: Map<Kind, List<Source<Kind>>>,
}
  claim every kind: Kind {
    identical(@sources_by_kind.get(kind) else [], @sources.filter(source => source.kind == kind))
  }
  claim every trigger in @triggers { trigger.strength.is_finite() and trigger.strength >= 0.0 }
  claim every index, policy in @policies { policy_index(policy.kind, @policies) == index }
  claim every policy in @policies {
    if policy.keep_trying {
      policy.delays.last() is some(last) and not retries_can_be_endless(policy.chance, last)
    }
  }
  claim dies_out(@triggers, @policies)

// Refuses feedback that would grow forever, which includes feedback that just breaks even, as
// retries do if they never get through. In a loop of triggers, a policy is judged as if its chance
// stayed at its greatest height.
pub fn Model.new<Kind: Owned + Copy + Key + Shown>(
  take sources: List<Source<Kind>>,
  take triggers: List<Trigger<Kind>> = [],
  take policies: List<Policy<Kind>> = [],
) -> Model<Kind> fails Problem {
  claim if succeeds {
    identical(result.sources, old sources)
      and identical(result.triggers, old triggers)
      and identical(result.policies, old policies)
  }

  for trigger in triggers {
    strength = trigger.strength
    if not (strength.is_finite() and strength >= 0.0) { fail :bad_strength(strength) }
  }

  by_kind = Policies(policies)
  for index, policy in policies {
    if by_kind.find(policy.kind) != index { fail :duplicate_policy("{policy.kind}") }
    if policy.keep_trying {
      last = policy.delays.last() else fail :no_delay_to_repeat("{policy.kind}")
      if retries_can_be_endless(policy.chance, last) { fail :endless_retries("{policy.kind}") }
    }
  }

  if find_runaway(triggers, by_kind) is some(kinds) { fail :runaway(kinds.map(kind => "{kind}")) }
  sources_by_kind = sources.group_by(source => source.kind)
  Model { sources, triggers, policies, sources_by_kind }
}

// Starts a run at time zero. It takes a few numbers from `rng` now, and those and the model decide
// all of its events.
pub fn Model.events(self, edit rng: random.Rng) -> Events<Kind> {
  Events.new(@sources, @triggers, @policies, edit rng)
}

// The expected number of spontaneous events at or after `from` and before `to`, either of one kind
// or of all.
pub fn Model.expected_spontaneous(self, from: Duration, to: Duration, kind: Kind? = none) -> F64 {
  // Every source of the kind counts, and so does every member of its batches.
  spec counted =
    @sources.filter(source => if kind is some(wanted) { source.kind == wanted } else { true })

  claim identical(result, counted.sum(source => source.rate.expected(from, to) * source.batch.mean))

  sources = if kind is some(wanted) {
    @sources_by_kind.get(wanted) else return 0.0
  } else {
    @sources
  }

  sources.sum(source => source.rate.expected(from, to) * source.batch.mean)
}
