// What the tests share.

import arrivals { Events, Model }
import random

pub type Kind = visit | click | comment

// The longest Duration. It's written out again here, so that the tests don't trust the package's.
pub const end_of_time = (1 << 60) * 1us

pub fn run<K: Owned + Copy + Key>(model: Model<K>, seed: Int) -> Events<K> {
  var rng = random.new(seed)
  model.events(edit rng)
}

// Whether a count is within five standard deviations of its mean. The tests that use this have
// fixed seeds, so they can't fail by chance from one run to the next.
pub fn is_plausible(count: Int, mean: F64, variance: F64) -> Bool {
  (F64(count) - mean).abs() <= 5.0 * variance.sqrt()
}

// Whether these waits thin out as exponential ones do, as far as eight times their mean.
pub fn has_exponential_tail(waits: [Duration], mean: Duration) -> Bool {
  for times in 1..=8 {
    expected = F64(waits.size) * F64(-times).exp()
    count = waits.count(wait => wait >= mean * times)
    if not is_plausible(count, expected, variance: expected) { return false }
  }

  true
}
