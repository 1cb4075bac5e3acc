// Adds up any stretch of a list of numbers, without reading each of them.
//
// A difference of running totals would do that too, but would round away small numbers that follow
// a large one. This only ever adds numbers that are in the stretch.

// A binary tree. The numbers are the second half of the nodes, and each earlier node i is the sum
// of nodes 2i and 2i + 1. Node 0 isn't used.
internal type Sums { nodes: List<F64>, internal readonly size: Size } where nodes.size == 2 * size

internal fn Sums.new(numbers: [F64]) -> Sums {
  claim result.size == numbers.size

  var nodes = List.filled(numbers.size, 0.0)
  nodes.extend(numbers)
  for i in reverse 1..numbers.size { nodes[i] = nodes[2 * i] + nodes[2 * i + 1] }
  Sums { nodes, size: numbers.size }
}

// The sum of the numbers at or after `from` and before `to`.
internal fn Sums.between(self, from: Size, to: Size) -> F64 {
  require from <= to <= @size

  // Each pass takes a node at either end that has no sibling in the stretch, and moves up a level.
  var sum = 0.0, low = @size + from, high = @size + to
  while low < high {
    decreases high

    if low % 2 == 1 { sum += @nodes[low] }
    if high % 2 == 1 { sum += @nodes[high - 1] }
    (low, high) = ((low + 1) / 2, high / 2)
  }

  sum
}
