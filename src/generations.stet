// Judges a loop by counting its generations. Each takes one pass over the links, but they don't
// always decide.

import ./loops { Loop }

internal type Verdict = dies_out(weights: List<F64>) | runs_away | undecided

// Counts the descendants that an event of each kind expects, a generation at a time. Once every
// kind expects less than one, each outweighs its children if its weight is its burst so far. Once
// every kind expects one or more, they never dwindle.
internal fn count_generations(feedback: Loop) -> Verdict {
  claim if result is :dies_out(weights) { weights.size == feedback.size }

  // This many generations go once around a ring.
  var sizes = List.filled(feedback.size, 0.0), generation = List.filled(feedback.size, 1.0)
  for _ in 0..feedback.size {
    var next = List.filled(feedback.size, 0.0)
    for link in feedback.links { next[link.parent] += link.strength * generation[link.child] }
    for kind, count in generation { sizes[kind] += count }

    if next.all(count => count < 1.0) { return :dies_out(sizes) }
    if next.all(count => count >= 1.0) { return :runs_away }
    if next.any(count => not count.is_finite()) { return :runs_away }
    generation = next
  }

  :undecided
}
