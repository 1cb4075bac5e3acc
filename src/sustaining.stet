// The quick way to refuse a loop: it holds a group of kinds that keeps itself going.

import ./loops { Link, Loop }
import ./margin { sustaining_units, units_per_event }

// Whether some of a loop's kinds each provoke one or more events among themselves. It drops each
// kind that provokes too few of those that are left, so it handles a link at most twice.
internal fn has_sustaining_group(feedback: Loop) -> Bool {
  var totals = List.filled(feedback.size, i128(0))
  for link in feedback.links { totals[link.parent] += units_of(link) }

  var dropped = List<Size>()
  for kind, total in totals {
    if total < sustaining_units { dropped.push(kind) }
  }

  // Dropping a kind only matters to other kinds that are still there.
  links_by_child = feedback.links
    .filter(link => link.parent != link.child and totals[link.parent] >= sustaining_units)
    .group_by(link => link.child)

  for turn in 0..feedback.size {
    kind = dropped.get(turn) else return true
    for link in links_by_child.get(kind) else continue {
      if totals[link.parent] < sustaining_units { continue }
      totals[link.parent] -= units_of(link)
      if totals[link.parent] < sustaining_units { dropped.push(link.parent) }
    }
  }

  false
}

// A link's strength, rounded down to whole units, so that taking it from a total again is exact.
// It's capped at 2, which is more than a kind needs to stay in a group.
fn units_of(link: Link) -> Int {
  claim 0 <= result <= 2 * units_per_event

  (link.strength * F64(units_per_event)).to_int_clamped(0, 2 * units_per_event)
}
