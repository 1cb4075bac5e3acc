// Judges a loop by solving its matrix. That always decides, but for n kinds it takes n² memory and
// up to n³ time.

import ./loops { Loop }

// Row a, column b is how many events of kind b one of kind a provokes on average.
type Matrix { size: Size, rows: List<List<F64>> }
  claim @rows.size == @size and every row in @rows { row.size == @size }

fn Matrix.of(feedback: Loop) -> Matrix {
  claim result.size == feedback.size

  var rows = List.filled(feedback.size, List.filled(feedback.size, 0.0))
  for link in feedback.links { rows[link.parent][link.child] += link.strength }
  Matrix { size: feedback.size, rows }
}

// The expected size of the burst that one event of each kind starts, counting itself. It solves
// sizes = 1 + strengths * sizes, by Gaussian elimination, and returns none if they're infinite.
internal fn solve_burst_sizes(feedback: Loop) -> List<F64>? {
  claim if result is some(found) { found.size == feedback.size }

  count = feedback.size
  var rows = Matrix.of(feedback).rows
  var sizes = List.filled(count, 1.0)

  // Rewrites each kind's equation in terms of the later kinds alone.
  for kind in 0..count {
    slack = 1.0 - rows[kind][kind]
    if not slack > 0.0 { return none }
    sizes[kind] /= slack
    for column in kind + 1..count { rows[kind][column] /= slack }

    for later in kind + 1..count {
      factor = rows[later][kind]
      if factor == 0.0 { continue }
      sizes[later] += factor * sizes[kind]
      for column in kind + 1..count { rows[later][column] += factor * rows[kind][column] }
    }
  }

  for kind in reverse 0..count {
    for later in kind + 1..count { sizes[kind] += rows[kind][later] * sizes[later] }
  }

  sizes
}
