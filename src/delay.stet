// How long after its parent a child comes.

import ./problem { Problem }
import ./time { end_of_time }

internal type Wait = Duration where it >= 0s
type Shape = between(low: Wait, high: Wait) | exponential(mean: Wait)

pub type Delay { shape: Shape }
  claim if @shape is :between(low, high) { low <= high }

pub fn Delay.exactly(wait: Duration) -> Delay fails Problem {
  claim succeeds == (wait >= 0s)
  claim if succeeds {
    every other: Duration { result.allows(other) == (other == wait) }
  }

  Delay.between(wait, wait)
}

// Each microsecond from `low` to `high`, including both, is equally likely.
pub fn Delay.between(low: Duration, high: Duration) -> Delay fails Problem {
  claim succeeds == (0s <= low <= high)
  claim if succeeds {
    every wait: Duration { result.allows(wait) == (low <= wait <= high) }
  }

  if low < 0s { fail :negative_delay(low) }
  if high < low { fail :reversed_range }
  Delay { shape: :between(low, high) }
}

// The rate of children jumps at the parent's time and then fades, as in a classic Hawkes process.
pub fn Delay.exponential(mean: Duration) -> Delay fails Problem {
  claim succeeds == (mean >= 0s)
  claim if succeeds {
    every wait: Duration { result.allows(wait) == (wait >= 0s) }
  }

  if mean < 0s { fail :negative_delay(mean) }
  Delay { shape: :exponential(mean) }
}

// The delay within which this share of children come, or none if a Duration can't hold it.
internal fn Delay.quantile(self, share: F64) -> Wait? {
  claim if result is some(wait) { @allows(wait) }

  match @shape {
    :between(low, high) => {
      // Rounding can carry a share that's just short of 1 past the last microsecond.
      width = (high - low).micros()
      low + (share * F64(width + 1)).to_int_clamped(0, width) * 1us
    }
    :exponential(mean) => {
      wait = try Duration.from_float_seconds(-(-share).log1p() * mean.float_seconds())
      Wait.of(wait) else panic("a share of children is negative")
    }
  }
}

// The greatest common divisor of all the waits that this delay can give. It's 0s if they all are.
internal fn Delay.step(self) -> Wait {
  match @shape {
    :between(low, high) => if low == high { low } else { 1us }
    :exponential(mean) => min(mean, 1us)
  }
}

// Whether a child may come this long after its parent.
internal spec fn Delay.allows(self, wait: Duration) -> Bool {
  match @shape {
    :between(low, high) => low <= wait <= high
    :exponential(_) => wait >= 0s
  }
}

// Whether every wait is 0s.
internal spec fn Delay.is_instant(self) -> Bool {
  match @shape {
    :between(_, high) => high == 0s
    :exponential(mean) => mean == 0s
  }
}

// Whether a wait that starts at this time may reach the end of time.
internal spec fn Delay.can_outlast_time(self, start: Duration) -> Bool {
  match @shape {
    :between(_, high) => start + high >= end_of_time
    :exponential(_) => true
  }
}
