// Decides whether events that provoke each other die out.
//
// Take the matrix whose entry (a, b) is how many events of kind b one of kind a provokes on
// average. Traffic stays bounded exactly when its spectral radius is below 1. That's so exactly
// when each kind can be given a positive weight such that any event outweighs its expected
// children, since each generation then weighs less than the last. This module looks for such
// weights, and weights.stet checks them.

import graph

import ./trigger { Trigger }
import ./weights { Rating, Weight, dies_out, find_overloaded }

// Feedback this close to breaking even counts as breaking even. Strengths such as 0.1, 0.2 and 0.7
// are meant to add up to 1, but as floats they fall just short.
const margin = 1e-9

// Kinds are numbered from 0, and a strength is finite and not negative.
type Link { parent: Size, child: Size, strength: F64 }

type Matrix { size: Size, rows: List<List<F64>> }
  where rows.size == size and every row in rows { row.size == size }

// Returns a group of kinds whose feedback would grow forever, if there is one, in the order that
// the triggers first name them. Only a loop can grow, so each group of kinds that all lead to each
// other is judged by itself.
internal fn find_runaway<Kind: Owned + Copy + Key>(triggers: [Trigger<Kind>]) -> List<Kind>? {
  claim if result is none { dies_out(triggers) }

  (kinds, links) = number_kinds(triggers)
  edges = links.filter(link => link.strength > 0.0).map(link => (link.parent, link.child))
  links_by_parent = links.group_by(link => link.parent)

  // Each group comes after those that it leads to, so its position is its level.
  groups = graph.strongly_connected_components(links_by_parent.keys(), edges)
  var ratings = Map<Kind, Rating>()
  for level, group in groups {
    sizes = burst_sizes(Matrix.within(group, links_by_parent)) else return kinds_in(group, kinds)
    for index, number in group {
      weight = Weight.of(sizes[index]) else return kinds_in(group, kinds)
      ratings[kind_at(number, kinds)] = Rating { level, weight }
    }
  }

  // Solving can go wrong by underflow, so its answer is only trusted once it has been checked.
  overloaded = try find_overloaded(triggers, ratings)
  group = groups.first_where(group => kinds_in(group, kinds).has(overloaded))
  kinds_in(group else panic("a kind is in no group"), kinds)
}

// Lists the kinds in the order that they're first named, and links them by their positions.
fn number_kinds<Kind: Owned + Copy + Key>(triggers: [Trigger<Kind>]) -> (List<Kind>, List<Link>) {
  var numbers = Map<Kind, Size>(), links = List<Link>()
  for trigger in triggers {
    parent = copy numbers.get_or_insert(trigger.parent, numbers.size)
    child = copy numbers.get_or_insert(trigger.child, numbers.size)
    links.push(Link { parent, child, strength: trigger.strength })
  }

  (numbers.keys(), links)
}

fn kind_at<Kind: Owned + Copy>(number: Size, kinds: [Kind]) -> Kind {
  kinds.get(number) else panic("a loop has an unknown kind")
}

fn kinds_in<Kind: Owned + Copy>(group: [Size], kinds: [Kind]) -> List<Kind> {
  group.sorted().map(number => kind_at(number, kinds))
}

// The strengths between the kinds of one group.
fn Matrix.within(group: [Size], links_by_parent: Map<Size, List<Link>>) -> Matrix {
  var columns = Map<Size, Size>()
  for column, kind in group {
    invariant columns.all((_, it) => it < group.size)

    columns[kind] = column
  }

  var rows = List<List<F64>>()
  for kind in group {
    var row = List.filled(group.size, 0.0)
    if links_by_parent.get(kind) is some(links) {
      for link in links {
        if columns.get(link.child) is some(column) { row[column] += link.strength }
      }
    }

    rows.push(row)
  }

  Matrix { size: group.size, rows }
}

// The expected size of the burst that one event of each kind starts, counting itself, if every
// strength were larger by the margin. It solves sizes = 1 + strengths * sizes, by Gaussian
// elimination, and returns none if they're infinite.
fn burst_sizes(strengths: Matrix) -> List<F64>? {
  claim if result is some(found) { found.size == strengths.size }

  count = strengths.size
  var rows = strengths.rows.map(row => row.map(strength => strength * (1.0 + margin)))
  var sizes = List.filled(count, 1.0)

  // Rewrites each kind's equation in terms of the later kinds alone.
  for kind in 0..count {
    slack = 1.0 - rows[kind][kind]
    if not slack > 0.0 { return none }
    sizes[kind] /= slack
    for column in kind + 1..count { rows[kind][column] /= slack }

    for later in kind + 1..count {
      factor = rows[later][kind]
      if factor == 0.0 { continue }
      sizes[later] += factor * sizes[kind]
      for column in kind + 1..count { rows[later][column] += factor * rows[kind][column] }
    }
  }

  for kind in reverse 0..count {
    for later in kind + 1..count { sizes[kind] += rows[kind][later] * sizes[later] }
  }

  sizes
}
