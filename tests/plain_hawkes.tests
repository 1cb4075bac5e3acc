// Compares the package with the textbook way to simulate a Hawkes process, Ogata's thinning. That
// knows nothing of parents: it adds up a rate from all the earlier events.
import arrivals { Delay, Model, Rate, Source, Trigger }
import random

import ./helpers { Kind, run }

const seconds = 6
const runs = 400

// Each has a parent, a child, a strength and a mean delay in seconds.
const links: List<(Kind, Kind, F64, F64)> = [
  (:visit, :click, 1.5, 0.5),
  (:click, :click, 0.3, 0.2),
  (:click, :visit, 0.2, 1.0),
]

// A run's events, each with its time in seconds.
type History = List<(Kind, F64)>

fn package_history(seed: Int) -> History {
  rate = Rate.repeating([:slope(0.0, 4.0, 2s), :flat(0.0, 1s)])
  triggers = links.map(((parent, child, strength, mean)) => Trigger {
    parent,
    child,
    strength,
    delay: Delay.exponential(Duration.from_float_seconds(mean) else never),
  })

  var events = run(Model([Source { kind: Kind.visit, rate }], triggers), seed)
  events.until(seconds * 1s).map(event => (event.kind, event.time.float_seconds()))
}

fn provoked_rate(history: History, kind: Kind, now: F64) -> F64 {
  var rate = 0.0
  for (parent, child, strength, mean) in links {
    for (earlier, time) in history {
      if earlier == parent and child == kind {
        rate += strength / mean * ((time - now) / mean).exp()
      }
    }
  }

  rate
}

fn plain_history(seed: Int) -> History {
  var rng = random.new(seed), history = History(), now = 0.0
  loop {
    ceiling = 4.0 + provoked_rate(history, :visit, now) + provoked_rate(history, :click, now)
    now -= (1.0 - rng.float()).ln() / ceiling
    if now >= F64(seconds) { return history }

    phase = now.floor_mod(3.0)
    visits = provoked_rate(history, :visit, now) + if phase < 2.0 { 2.0 * phase } else { 0.0 }
    height = rng.float() * ceiling
    if height < visits {
      history.push((:visit, now))
    } else if height < visits + provoked_rate(history, :click, now) {
      history.push((:click, now))
    }
  }
}

// The mean of a statistic over the runs, and the variance of that mean.
fn estimate(histories: [History], statistic: fn(History) -> Int) -> (F64, F64) {
  values = histories.map(history => statistic(history))
  mean = F64(values.sum()) / F64(runs)
  (mean, (F64(values.sum(value => value * value)) / F64(runs) - mean * mean) / F64(runs))
}

fn count_in(history: History, kind: Kind, second: Int) -> Int {
  history.count(((other, time)) => other == kind and time.floor() == F64(second))
}

test "each second has the same mean and spread as in a plain Hawkes process" {
  ours = List.filled_by(runs, seed => package_history(seed))
  plain = List.filled_by(runs, seed => plain_history(runs + seed))
  for kind in [Kind.visit, :click] {
    for second in 0..seconds {
      for power in 1..=2 {
        a = estimate(ours, history => count_in(history, kind, second).pow(power))
        b = estimate(plain, history => count_in(history, kind, second).pow(power))
        expect a.0.is_near(b.0, 4.0 * (a.1 + b.1).sqrt())
      }
    }
  }
}
