// What the tests share.

import arrivals { Events, Model }
import random

pub type Kind = visit | click | retry

pub fn run(model: Model<Kind>, seed: Int) -> Events<Kind> {
  var rng = random.new(seed)
  model.events(edit rng)
}

// Whether a count is within five standard deviations of its mean. The tests that use this have
// fixed seeds, so they can't fail by chance from one run to the next.
pub fn is_plausible(count: Int, mean: F64, variance: F64) -> Bool {
  (F64(count) - mean).abs() <= 5.0 * variance.sqrt()
}
