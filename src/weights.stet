// The check that decides whether feedback may be accepted. It reads the user's own triggers, so it
// needn't trust the code that proposed the weights.
//
// Each kind is given a level and a weight. If no trigger leads up a level, then every loop stays
// within one. If an event also outweighs the children that it expects on its own level, then each
// generation there weighs less than the last. So each level's bursts die out, from the top down.
// An event's children include those of its retries.

import ./margin { max_load }
import ./policy { Policies, Policy, counted_strength }
import ./trigger { Trigger }

internal type Weight = F64 where it.is_finite() and it >= 1.0
internal data Rating { level: Size, weight: Weight }

// Returns a kind that doesn't outweigh its children, if there is one.
internal fn find_overloaded<Kind: Owned + Copy + Key>(
  triggers: [Trigger<Kind>],
  policies: Policies<Kind>,
  ratings: Map<Kind, Rating>,
) -> Kind? {
  claim if result is none { shrinks_under(triggers, policies.all, ratings) }

  var loads = Map<Kind, F64>()
  for index, trigger in triggers {
    invariant every done in triggers[..index] { never_climbs(done, ratings) }
    invariant every kind: Kind {
      identical(loads.get(kind) else 0.0, load_on(kind, triggers[..index], policies.all, ratings))
    }

    invariant every _, load in loads { load < max_load }

    if trigger.strength == 0.0 { continue }
    parent = ratings.get(trigger.parent) else panic("a parent kind has no rating")
    child = ratings.get(trigger.child) else panic("a child kind has no rating")
    if child.level > parent.level { panic("a trigger leads up a level") }
    if child.level < parent.level { continue }

    edit load = loads.get_or_insert(trigger.parent, 0.0)
    load = add_to_load(load, policies.strength_of(trigger) * (child.weight / parent.weight))
    if not load < max_load { return trigger.parent }
  }

  none
}

// Adds a little extra, which is more than rounding can take from a sum that's below 1.
internal fn add_to_load(load: F64, share: F64) -> F64 {
  // No part of a share is rounded away, so no number of small ones can go unnoticed.
  claim if 0.0 <= load <= 1.0 and 0.0 <= share <= 1.0 and result < 1.0 { result - load >= share }

  load + (share + 2.0 * F64.epsilon())
}

// Whether there are levels and weights that show that these triggers' feedback dies out.
internal spec fn dies_out<Kind: Owned + Copy + Key>(
  triggers: [Trigger<Kind>],
  policies: [Policy<Kind>],
) -> Bool {
  any ratings: Map<Kind, Rating> { shrinks_under(triggers, policies, ratings) }
}

// This writes its limit out, so that a slip in max_load can't change the claims too.
internal spec fn shrinks_under<Kind: Owned + Copy + Key>(
  triggers: [Trigger<Kind>],
  policies: [Policy<Kind>],
  ratings: Map<Kind, Rating>,
) -> Bool {
  (every trigger in triggers { never_climbs(trigger, ratings) })
    and every kind: Kind { load_on(kind, triggers, policies, ratings) < 0.999_999_999_5 }
}

internal spec fn never_climbs<Kind: Owned + Copy + Key>(
  trigger: Trigger<Kind>,
  ratings: Map<Kind, Rating>,
) -> Bool {
  trigger.strength == 0.0
    or (ratings.get(trigger.parent) is some(parent)
      and ratings.get(trigger.child) is some(child)
      and child.level <= parent.level)
}

// The weight of the children that an event of this kind expects on its own level, as a share of its
// own weight.
internal spec fn load_on<Kind: Owned + Copy + Key>(
  kind: Kind,
  triggers: [Trigger<Kind>],
  policies: [Policy<Kind>],
  ratings: Map<Kind, Rating>,
) -> F64 {
  last = triggers.last() else return 0.0
  earlier = load_on(kind, triggers[..triggers.size - 1], policies, ratings)
  if last.parent == kind
      and last.strength != 0.0
      and ratings.get(kind) is some(parent)
      and ratings.get(last.child) is some(child)
      and child.level == parent.level {
    add_to_load(earlier, counted_strength(last, policies) * (child.weight / parent.weight))
  } else {
    earlier
  }
}
