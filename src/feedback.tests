import random

import ./delay { Delay }

// A parent, a child and a strength.
type Triple = (Size, Size, F64)

fn runaway(triples: [Triple]) -> List<Size>? {
  delay = Delay.exactly(1s)
  triggers = triples.map(((parent, child, strength)) => Trigger { parent, child, strength, delay })
  find_runaway(triggers, Policies<Size>.new([])).map(kinds => kinds.sorted())
}

test "a kind that provokes itself must provoke less than one" {
  expect runaway([(0, 0, each(0.0, 0.5, 0.999_999_99))]) is none
  expect runaway([(0, 0, each(0.999_999_999_9, 1.0, 1.5, F64.max_value()))]) == [0]
}

test "strengths that are meant to add up to 1 are refused, however they round" {
  expect runaway([(0, 0, 0.7), (0, 0, 0.2), (0, 0, 0.1)]) == [0]
  expect runaway([(0, 1, 49.0), (1, 0, 1.0 / 49.0)]) == [0, 1]
}

test "a loop is judged as a whole" {
  expect runaway([(0, 1, 50.0), (1, 0, 0.01)]) is none

  // Each of these three loops would die out by itself.
  expect runaway([(0, 0, 0.6), (1, 1, 0.6), (0, 1, 0.5), (1, 0, 0.5)]) == [0, 1]
}

test "a chain dies out, however strong it is" {
  expect runaway([(0, 1, 1e300), (1, 2, 1e300), (2, 3, 1e300), (3, 0, 0.0)]) is none
}

test "only the kinds in the loop are named" {
  expect runaway([(0, 3, 9.0), (3, 1, 2.0), (1, 3, 0.5), (1, 2, 9.0), (2, 2, 0.5)]) == [1, 3]
}

test "a loop whose product underflows along the way is still refused" {
  strengths = [1e-200, 1e-200, 1e200, 1e200, 10.0]
  shift = each(0..5)
  expect runaway(List.filled_by(5, i => (i, (i + 1) % 5, strengths[(i + shift) % 5]))) is not none
}

// The plain version: whether an event of any kind expects almost no descendants after 2^30
// generations. It's exact for a few kinds whose strengths are in tenths.
fn fades_away(triples: [Triple]) -> Bool {
  var descendants = [[0.0; 4]; 4]
  for (parent, child, strength) in triples { descendants[parent][child] += strength }
  for _ in 0..30 {
    var squared = [[0.0; 4]; 4]
    for a in 0..4 {
      for b in 0..4 {
        for c in 0..4 { squared[a][c] += descendants[a][b] * descendants[b][c] }
      }
    }

    descendants = squared
  }

  descendants.all(row => row.all(count => count < 0.01))
}

test "it refuses just the feedback that never fades away" (seed: Int) {
  var rng = random.new(seed)
  for _ in 0..20 {
    most_tenths = rng.between(3, 30)
    triples: List<Triple> = List.filled_by(rng.below(12), _ => {
      (rng.below(4), rng.below(4), F64(rng.between(0, most_tenths)) / 10.0)
    })

    expect (runaway(triples) is none) == fades_away(triples)
  }
}

// If each kind provokes `gain` events in all, that's the spectral radius. Counting each kind in a
// unit of its own hides that without changing it.
test "it finds the tipping point among many kinds" (seed: Int) {
  var rng = random.new(seed)
  gain = each(0.999_999_99, 1.0)
  count = rng.between(1, 30)
  units = List.filled_by(count, _ => (10.0).powi(rng.between(-20, 20)))
  var triples = List<Triple>()
  for parent in 0..count {
    for _ in 0..3 {
      child = rng.below(count)
      triples.push((parent, child, gain / 3.0 * units[parent] / units[child]))
    }
  }

  expect (runaway(triples) is none) == (gain < 1.0)
}

// The same for a loop that's sparse enough to be counted by generations. Counting decides the outer
// gains if the units are alike, and leaves the others to be solved.
test "it finds the tipping point of a sparse loop" (seed: Int) {
  var rng = random.new(seed)
  gain = each(0.95, 0.999_999_99, 1.0, 1.05)
  (count, spread) = (70, each(0, 1, 100))
  units = List.filled_by(count, _ => (10.0).powi(rng.between(-spread, spread)))
  var triples = List<Triple>()
  for parent in 0..count {
    for child in [(parent + 1) % count, rng.below(count)] {
      triples.push((parent, child, gain / 2.0 * units[parent] / units[child]))
    }
  }

  expect (runaway(triples) is none) == (gain < 1.0)
}

test "a long ring whose product is out of a float's range along the way is still refused" {
  shift = each(0..5)
  strengths = [1e-200, 1e-200, 1e200, 1e200, 10.0] + List.filled(95, 1.0)
  expect runaway(List.filled_by(100, i => (i, (i + 1) % 100, strengths[(i + shift) % 100])))
    is not none
}
