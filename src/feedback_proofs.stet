// The harm that refusing feedback must prevent, in words that don't mention weights: a group of
// kinds that keeps itself going. This file is only here for its proofs.

import ./policy { Policy, counted_strength }
import ./trigger { Trigger }
import ./weights { Rating, Weight, add_to_load, dies_out, load_on, never_climbs, shrinks_under }

// Whether an event of any kind in this group provokes, on average, at least one more in the group.
internal spec fn sustains_itself(
  group: [Int],
  triggers: [Trigger<Int>],
  policies: [Policy<Int>],
) -> Bool {
  group.size > 0 and every kind in group { children_within(group, kind, triggers, policies) >= 1.0 }
}

// How many events in the group one of this kind provokes on average, with its retries at their
// worst.
spec fn children_within(
  group: [Int],
  kind: Int,
  triggers: [Trigger<Int>],
  policies: [Policy<Int>],
) -> F64 {
  last = triggers.last() else return 0.0
  earlier = children_within(group, kind, triggers[..triggers.size - 1], policies)
  if last.parent == kind and group.has(last.child) {
    earlier + counted_strength(last, policies)
  } else {
    earlier
  }
}

// Take the lightest kind on the group's lowest level. Its children in the group are on that level
// too, and no lighter, so it could only outweigh them by provoking less than one.
internal proof fn no_group_survives(
  group: [Int],
  triggers: [Trigger<Int>],
  policies: [Policy<Int>],
) {
  require have_valid_strengths(triggers), dies_out(triggers, policies)

  claim not sustains_itself(group, triggers, policies)

  if group.size == 0 { return }
  prove every ratings: Map<Int, Rating> {
    if shrinks_under(triggers, policies, ratings) { not sustains_itself(group, triggers, policies) }
  } by {
    load_covers_children(group, lowest(group, ratings), triggers, policies, ratings)
  }
}

spec fn have_valid_strengths(triggers: [Trigger<Int>]) -> Bool {
  every trigger in triggers { trigger.strength.is_finite() and trigger.strength >= 0.0 }
}

// The kind in a group that has the lowest level, and then the lowest weight.
spec fn lowest(group: [Int], ratings: Map<Int, Rating>) -> Int {
  require group.size > 0

  claim group.has(result) and every kind in group { is_no_higher(result, kind, ratings) }

  last = group[group.size - 1]
  if group.size == 1 { return last }
  best = lowest(group[..group.size - 1], ratings)
  if is_no_higher(best, last, ratings) { best } else { last }
}

// A kind that has no rating counts as the lowest of all.
spec fn is_no_higher(kind: Int, other: Int, ratings: Map<Int, Rating>) -> Bool {
  a = ratings.get(kind) else return true
  b = ratings.get(other) else return false
  a.level < b.level or (a.level == b.level and a.weight <= b.weight)
}

proof fn load_covers_children(
  group: [Int],
  kind: Int,
  triggers: [Trigger<Int>],
  policies: [Policy<Int>],
  ratings: Map<Int, Rating>,
) {
  require have_valid_strengths(triggers)
  require every trigger in triggers { never_climbs(trigger, ratings) }
  require every other in group { is_no_higher(kind, other, ratings) }
  require not load_on(kind, triggers, policies, ratings).is_nan()

  claim 0.0
    <= children_within(group, kind, triggers, policies)
    <= load_on(kind, triggers, policies, ratings)

  last = triggers.last() else return
  earlier = triggers[..triggers.size - 1]
  load_covers_children(group, kind, earlier, policies, ratings)
  if last.parent == kind
      and last.strength != 0.0
      and ratings.get(kind) is some(parent)
      and ratings.get(last.child) is some(child)
      and child.level == parent.level {
    add_heavier_children(
      children_within(group, kind, earlier, policies),
      load_on(kind, earlier, policies, ratings),
      counted_strength(last, policies),
      child.weight,
      parent.weight,
    )
  }
}

// Rounding never reverses an order, so this holds of floats as it does of exact numbers.
proof fn add_heavier_children(count: F64, load: F64, strength: F64, child: Weight, parent: Weight) {
  require 0.0 <= count <= load, strength >= 0.0
  require not (strength * (child / parent)).is_nan()  // Retries can make a strength infinite.

  claim count <= add_to_load(load, strength * (child / parent))
  claim if child >= parent {
    0.0 <= count + strength <= add_to_load(load, strength * (child / parent))
  }

  prove child / parent >= 0.0 and (child / parent).is_finite()
  prove strength * (child / parent) >= 0.0
  prove strength * (child / parent) + 2.0 * F64.epsilon() >= strength * (child / parent)
  prove add_to_load(load, strength * (child / parent)) >= load + strength * (child / parent)

  if child >= parent {
    prove child / parent >= 1.0
    prove strength * (child / parent) >= strength
    prove count + strength <= load + strength
    prove load + strength <= load + strength * (child / parent)
  }
}

// A group that sustains itself without retries still does with them.
internal proof fn retries_only_add(
  group: [Int],
  triggers: [Trigger<Int>],
  policies: [Policy<Int>],
) {
  require have_valid_strengths(triggers)

  claim if sustains_itself(group, triggers, []) { sustains_itself(group, triggers, policies) }

  prove every kind in group {
    children_within(group, kind, triggers, []) <= children_within(group, kind, triggers, policies)
  } by {
    retries_add_children(group, kind, triggers, policies)
  }
}

proof fn retries_add_children(
  group: [Int],
  kind: Int,
  triggers: [Trigger<Int>],
  policies: [Policy<Int>],
) {
  require have_valid_strengths(triggers)

  claim 0.0
    <= children_within(group, kind, triggers, [])
    <= children_within(group, kind, triggers, policies)

  last = triggers.last() else return
  earlier = triggers[..triggers.size - 1]
  retries_add_children(group, kind, earlier, policies)
  prove counted_strength(last, policies) >= last.strength
  add_larger(
    children_within(group, kind, earlier, []),
    children_within(group, kind, earlier, policies),
    last.strength,
    counted_strength(last, policies),
  )
}

proof fn add_larger(a: F64, larger_a: F64, b: F64, larger_b: F64) {
  require 0.0 <= a <= larger_a, 0.0 <= b <= larger_b

  claim 0.0 <= a + b <= larger_a + larger_b

  prove a + b <= larger_a + b
}
