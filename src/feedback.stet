// Decides whether events that provoke each other die out.
//
// Take the matrix whose entry (a, b) is how many events of kind b one of kind a provokes on
// average. Traffic stays bounded exactly when its spectral radius is below 1. That's so exactly
// when each kind can be given a positive weight such that any event outweighs its expected
// children, since each generation then weighs less than the last. This module looks for such
// weights, and weights.stet checks them.
//
// An event and its retries count as one, with all of their children.

import graph

import ./kinds { Numbering }
import ./margin { link_factor, sustaining_units, units_per_event }
import ./policy { Policies }
import ./trigger { Trigger }
import ./weights { Rating, Weight, dies_out, find_overloaded }

// Kinds are numbered from 0, and a strength isn't negative. Retries can make it infinite.
type Link { parent: Size, child: Size, strength: F64 }

// Kinds that all lead to each other, numbered afresh, and the links between them.
type Loop { size: Size, links: List<Link> }
  claim every link in @links { link.parent < @size and link.child < @size }

type Matrix { size: Size, rows: List<List<F64>> }
  claim @rows.size == @size and every row in @rows { row.size == @size }

// Returns a group of kinds whose feedback would grow forever, if there is one, in the order that
// the triggers first name them. Only a loop can grow, so each group of kinds that all lead to each
// other is judged by itself.
internal fn find_runaway<Kind: Owned + Copy + Key>(
  triggers: [Trigger<Kind>],
  policies: Policies<Kind>,
) -> List<Kind>? {
  claim if result is none { dies_out(triggers, policies.all) }

  var numbering = Numbering<Kind>.new()
  links = triggers.map(trigger => Link {
    parent: numbering.number(trigger.parent),
    child: numbering.number(trigger.child),
    strength: policies.strength_of(trigger),
  })

  kinds = numbering.kinds()
  edges = links.filter(link => link.strength > 0.0).map(link => (link.parent, link.child))
  links_by_parent = links.group_by(link => link.parent)

  // Each group comes after those that it leads to, so its position is its level.
  groups = graph.strongly_connected_components(links_by_parent.keys(), edges)
  var ratings = Map<Kind, Rating>()
  for level, group in groups {
    sizes = find_weights(Loop.within(group, links_by_parent)) else return kinds_in(group, kinds)
    for index, number in group {
      weight = Weight.of(sizes[index]) else return kinds_in(group, kinds)
      ratings[kind_at(number, kinds)] = Rating { level, weight }
    }
  }

  // Solving can go wrong by underflow, so its answer is only trusted once it has been checked.
  overloaded = try find_overloaded(triggers, policies, ratings)
  group = groups.first_where(group => kinds_in(group, kinds).has(overloaded))
  kinds_in(group else panic("a kind is in no group"), kinds)
}

fn kind_at<Kind: Owned + Copy>(number: Size, kinds: [Kind]) -> Kind {
  kinds.get(number) else panic("a loop has an unknown kind")
}

fn kinds_in<Kind: Owned + Copy>(group: [Size], kinds: [Kind]) -> List<Kind> {
  group.sorted().map(number => kind_at(number, kinds))
}

// The links that have any strength within one group, each made stronger by the margin.
fn Loop.within(group: [Size], links_by_parent: Map<Size, List<Link>>) -> Loop {
  claim result.size == group.size

  var numbers = Map<Size, Size>()
  for number, kind in group {
    invariant numbers.all((_, it) => it < group.size)

    numbers[kind] = number
  }

  var links = List<Link>()
  for parent, kind in group {
    for link in links_by_parent.get(kind) else continue {
      if link.strength > 0.0 and numbers.get(link.child) is some(child) {
        links.push(Link { parent, child, strength: link.strength * link_factor })
      }
    }
  }

  Loop { size: group.size, links }
}

// Returns a weight for each kind, or none if the loop runs away.
//
// It counts the descendants that an event of each kind expects, a generation at a time. Once every
// kind expects less than one, each outweighs its children if its weight is its burst so far. Once
// every kind expects one or more, they never dwindle. A generation takes one pass over the links,
// where solving takes up to the cube of the kinds, however few the links are.
fn find_weights(feedback: Loop) -> List<F64>? {
  claim if result is some(found) { found.size == feedback.size }

  // Counting may never settle such a loop, since kinds far from the group dwindle for a long time.
  if feedback.has_sustaining_group() { return none }

  // With this many links, counting could take longer than solving.
  if F64(feedback.links.size) >= F64(feedback.size).powi(2) / 32.0 {
    return burst_sizes(Matrix.of(feedback))
  }

  // This many generations go once around a ring. If they don't decide, the loop has to be solved.
  var sizes = List.filled(feedback.size, 0.0), generation = List.filled(feedback.size, 1.0)
  for _ in 0..feedback.size {
    var next = List.filled(feedback.size, 0.0)
    for link in feedback.links { next[link.parent] += link.strength * generation[link.child] }
    for kind, count in generation { sizes[kind] += count }

    if next.all(count => count < 1.0) { return sizes }
    if next.all(count => count >= 1.0) { return none }
    if next.any(count => not count.is_finite()) { return none }
    generation = next
  }

  burst_sizes(Matrix.of(feedback))
}

// Whether some of its kinds each provoke one or more events among themselves. It drops each kind
// that provokes too few of those that are left, so it handles a link at most twice.
fn Loop.has_sustaining_group(self) -> Bool {
  var totals = List.filled(@size, i128(0))
  for link in @links { totals[link.parent] += link.units() }

  var dropped = List<Size>()
  for kind, total in totals {
    if total < sustaining_units { dropped.push(kind) }
  }

  // Dropping a kind only matters to other kinds that are still there.
  links_by_child = @links
    .filter(link => link.parent != link.child and totals[link.parent] >= sustaining_units)
    .group_by(link => link.child)

  for turn in 0..@size {
    kind = dropped.get(turn) else return true
    for link in links_by_child.get(kind) else continue {
      if totals[link.parent] < sustaining_units { continue }
      totals[link.parent] -= link.units()
      if totals[link.parent] < sustaining_units { dropped.push(link.parent) }
    }
  }

  false
}

// Its strength, rounded down to whole units, so that taking it from a total again is exact. It's
// capped at 2, which is more than a kind needs to stay in a group.
fn Link.units(self) -> Int {
  claim 0 <= result <= 2 * units_per_event

  (@strength * F64(units_per_event)).to_int_clamped(0, 2 * units_per_event)
}

fn Matrix.of(feedback: Loop) -> Matrix {
  claim result.size == feedback.size

  var rows = List.filled(feedback.size, List.filled(feedback.size, 0.0))
  for link in feedback.links { rows[link.parent][link.child] += link.strength }
  Matrix { size: feedback.size, rows }
}

// The expected size of the burst that one event of each kind starts, counting itself. It solves
// sizes = 1 + strengths * sizes, by Gaussian elimination, and returns none if they're infinite.
fn burst_sizes(strengths: Matrix) -> List<F64>? {
  claim if result is some(found) { found.size == strengths.size }

  count = strengths.size
  var rows = copy strengths.rows
  var sizes = List.filled(count, 1.0)

  // Rewrites each kind's equation in terms of the later kinds alone.
  for kind in 0..count {
    slack = 1.0 - rows[kind][kind]
    if not slack > 0.0 { return none }
    sizes[kind] /= slack
    for column in kind + 1..count { rows[kind][column] /= slack }

    for later in kind + 1..count {
      factor = rows[later][kind]
      if factor == 0.0 { continue }
      sizes[later] += factor * sizes[kind]
      for column in kind + 1..count { rows[later][column] += factor * rows[kind][column] }
    }
  }

  for kind in reverse 0..count {
    for later in kind + 1..count { sizes[kind] += rows[kind][later] * sizes[later] }
  }

  sizes
}
