// How many events one arrival brings.

import random

import ./problem { Problem }

type Count = Int where it >= 1

// Weighted sizes divide the range from 0 to 1 between them, and `ends` says where each share ends.
// A batch's copies share those lists.
type Sizes =
  | between(low: Count, high: Count)
  | weighted(sizes: Frozen<List<Count>>, ends: Frozen<List<F64>>)

pub type Batch { sizes: Sizes, pub readonly mean: F64 }
  claim match @sizes {
    :between(low, high) => low <= high
    :weighted(sizes, ends) => sizes.size == ends.size
  }

// One event for each arrival.
pub fn Batch.single() -> Batch { Batch { sizes: :between(1, 1), mean: 1.0 } }

pub fn Batch.exactly(size: Int) -> Batch fails Problem { Batch.between(size, size) }

// Each size from `low` to `high`, including both, is equally likely.
pub fn Batch.between(low: Int, high: Int) -> Batch fails Problem {
  if low < 1 { fail :bad_batch_size(low) }
  if high < low { fail :reversed_range }
  Batch { sizes: :between(low, high), mean: (F64(low) + F64(high)) / 2.0 }
}

// Takes pairs of a size and its weight. Each size is as likely as its share of the total weight.
pub fn Batch.weighted(choices: [(Int, F64)]) -> Batch fails Problem {
  var sizes = List<Count>(), totals = List<F64>(), total = 0.0
  for (size, weight) in choices {
    if size < 1 { fail :bad_batch_size(size) }
    if weight < 0.0 { fail :bad_batch_weights }
    sizes.push(size)
    total += weight
    totals.push(total)
  }

  if not (total > 0.0 and total.is_finite()) { fail :bad_batch_weights }

  var mean = 0.0
  for (size, weight) in choices { mean += F64(size) * (weight / total) }

  // The totals are scaled to end at 1, since a draw among tiny ones would be badly rounded.
  ends = totals.map(so_far => so_far / total)
  Batch { sizes: :weighted(Frozen.of(sizes), Frozen.of(ends)), mean }
}

internal fn Batch.draw(self, edit rng: random.Rng) -> Count {
  match @sizes {
    :between(low, high) => if low == high { low } else { rng.between(low, high) }
    :weighted(sizes, ends) => {
      point = rng.float()
      index = ends.partition_point(end => end <= point)
      sizes.get(index) else panic("a batch's shares don't reach 1")
    }
  }
}
