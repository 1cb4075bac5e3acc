// Decides whether events that provoke each other die out.
//
// Take the matrix whose entry (a, b) is how many events of kind b one of kind a provokes on
// average. Traffic stays bounded exactly when its spectral radius is below 1. That's so exactly
// when each kind can be given a positive weight such that any event outweighs its expected
// children, since each generation then weighs less than the last. This module looks for such
// weights, and weights.stet checks them. margin.stet says how close to breaking even a loop may be.
//
// An event and its retries count as one, with all of their children.

import graph

import ./generations { count_generations }
import ./kinds { Numbering }
import ./loops { Link, Loop }
import ./matrix { solve_burst_sizes }
import ./policy { Policies }
import ./sustaining { has_sustaining_group }
import ./trigger { Trigger }
import ./weights { Rating, Weight, dies_out, find_overloaded }

// Returns a group of kinds whose feedback would grow forever, if there is one, in the order that
// the triggers first name them. Only a loop can grow, so each group of kinds that all lead to each
// other is judged by itself.
internal fn find_runaway<Kind: Owned + Copy + Key>(
  triggers: [Trigger<Kind>],
  policies: Policies<Kind>,
) -> List<Kind>? {
  claim if result is none { dies_out(triggers, policies.all) }

  // A closure that called strength_of would make some importers NOT READY, as AGENTS.md explains.
  var numbering = Numbering<Kind>.new(), links = List<Link>()
  for trigger in triggers {
    (parent, child) = (numbering.number(trigger.parent), numbering.number(trigger.child))
    links.push(Link { parent, child, strength: policies.strength_of(trigger) })
  }

  kinds = numbering.kinds()
  edges =
    links.filter_map(link => if link.strength > 0.0 { (link.parent, link.child) } else { none })
  links_by_parent = links.group_by(link => link.parent)

  // Each group comes after those that it leads to, so its position is its level.
  groups = graph.strongly_connected_components(links_by_parent.keys(), edges)
  var ratings = Map<Kind, Rating>()
  for level, group in groups {
    sizes = find_weights(Loop.within(group, links_by_parent)) else return kinds_in(group, kinds)
    for index, number in group {
      weight = Weight.of(sizes[index]) else return kinds_in(group, kinds)
      ratings[kind_at(number, kinds)] = Rating { level, weight }
    }
  }

  // Solving can go wrong by underflow, so its answer is only trusted once it has been checked.
  overloaded = try find_overloaded(triggers, policies, ratings)
  group = groups.first_where(group => kinds_in(group, kinds).has(overloaded))
  kinds_in(group else panic("a kind is in no group"), kinds)
}

// Returns a weight for each kind, or none if the loop runs away. It tries the cheapest way first.
fn find_weights(feedback: Loop) -> List<F64>? {
  claim if result is some(found) { found.size == feedback.size }

  // Counting may never settle such a loop, since kinds far from the group dwindle for a long time.
  if has_sustaining_group(feedback) { return none }

  // With this many links, counting could take longer than solving.
  if F64(feedback.links.size) >= F64(feedback.size).powi(2) / 32.0 {
    return solve_burst_sizes(feedback)
  }

  match count_generations(feedback) {
    :dies_out(weights) => weights
    :runs_away => none
    :undecided => solve_burst_sizes(feedback)
  }
}

fn kind_at<Kind: Owned + Copy>(number: Size, kinds: [Kind]) -> Kind {
  kinds.get(number) else panic("a loop has an unknown kind")
}

fn kinds_in<Kind: Owned + Copy>(group: [Size], kinds: [Kind]) -> List<Kind> {
  group.sorted().map(number => kind_at(number, kinds))
}
