// When the events of a kind fail, and how they're retried.

import ./chance { Chance }
import ./delay { Delay }
import ./trigger { Trigger }

// Each event of this kind fails with the chance at its own time. If attempt k fails and there's a
// k-th delay, one retry follows after that delay.
pub data Policy<Kind: Owned> {
  kind: Kind,
  chance: Chance,
  delays: List<Delay> = [],
  keep_trying: Bool = false,  // If so, the last delay is used again until an attempt succeeds.
}

internal fn Policy.with_kind<Kind: Owned, Other: Owned>(self, take kind: Other) -> Policy<Other> {
  Policy { kind, chance: @chance, delays: @delays, keep_trying: @keep_trying }
}

// The delay that follows this attempt's failure, or none if the client gives up.
internal fn Policy.delay_after(self, attempt: Int) -> Delay? {
  require attempt >= 1

  if @keep_trying and attempt > @delays.size { @delays.last() } else { @delays.get(attempt - 1) }
}

internal type MeanAttempts = F64 where it >= 1.0

// How many attempts an event makes on average if the chance stays at its peak, p. With n delays,
// that's 1 + p + … + pⁿ. If it keeps trying the sum has no last term, and is infinite if p is 1.
// It's never none, but the prover can't tell that of a logarithm.
internal fn Policy.worst_attempts(self) -> MeanAttempts? {
  claim if result is some(mean) { mean.is_finite() != (@keep_trying and @chance.peak == 1.0) }

  (peak, retries) = (@chance.peak, F64(@delays.size))
  if @keep_trying { return MeanAttempts.of(1.0 / (1.0 - peak)) }
  if peak == 1.0 or @delays.is_empty() { return MeanAttempts.of(1.0 + retries) }

  // Adding up the terms would lose a little to rounding with each, and this form doesn't.
  sum = 1.0 - peak * (retries * peak.ln()).expm1() / (1.0 - peak)
  if sum.is_finite() { MeanAttempts.of(sum) } else { none }
}

// A model's policies, which can be looked up by kind.
internal type Policies<Kind: Owned + Copy + Key> {
  internal readonly all: List<Policy<Kind>>,
  indexes: Map<Kind, Size>,
}
  claim every kind: Kind { @indexes.get(kind) == policy_index(kind, @all) }

internal fn Policies.new(take all: List<Policy<Kind>>) -> Policies<Kind> {
  claim identical(result.all, old all)

  var indexes = Map<Kind, Size>()
  for index, policy in all {
    if not indexes.has(policy.kind) { indexes[policy.kind] = index }
  }

  Policies { all, indexes }
}

// The index of the first policy for this kind.
internal fn Policies.find(self, kind: Kind) -> Size? {
  claim result == policy_index(kind, @all)

  @indexes.get(kind)
}

// What a trigger counts for in a loop: the most children that it gives an event and all its
// retries, on average. At most one of those attempts succeeds.
internal fn Policies.strength_of(self, trigger: Trigger<Kind>) -> F64 {
  claim identical(result, counted_strength(trigger, @all))

  // A strength of 0 stays 0, even if the attempts are infinite.
  if trigger.on_success_only or trigger.strength == 0.0 { return trigger.strength }
  policy = @find(trigger.parent) else return trigger.strength
  attempts = @all[policy].worst_attempts() else panic("a policy's mean attempts are out of range")
  trigger.strength * attempts
}

// The same for the claims, from the user's own list.
internal spec fn counted_strength<Kind: Owned + Key>(
  trigger: Trigger<Kind>,
  policies: [Policy<Kind>],
) -> F64 {
  if policy_index(trigger.parent, policies) is some(index)
      and not trigger.on_success_only
      and trigger.strength != 0.0 {
    trigger.strength * (policies[index].worst_attempts() else F64.max_value())
  } else {
    trigger.strength
  }
}

internal spec fn policy_index<Kind: Owned + Key>(kind: Kind, policies: [Policy<Kind>]) -> Int? {
  policies.find_where(policy => policy.kind == kind)
}
