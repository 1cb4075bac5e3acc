// Checks the time and memory that some large models take, as well as their answers.
import arrivals { Batch, Chance, Delay, Model, Piece, Policy, Rate, Source }
import random
import unix { Process }

const max_bytes = 200_000_000

// This counts the processor's time, since other scripts run alongside. The memory is the most that
// the whole script has used so far.
fn check(name: Str, limit: Duration, is_right: fn() -> Bool fails arrivals.Problem) {
  (before, _) = usage()
  was_right = is_right()
  (after, bytes) = usage()

  Console.print("{name}: {after - before}, within {bytes / 1_000_000} MB")
  if not was_right { panic("its answer was wrong") }
  if after - before >= limit { panic("that took too long") }
  if bytes >= max_bytes { panic("that took too much memory") }
}

fn usage() -> (Duration, Int) {
  :ok(user, kernel, bytes) = Process.resource_usage() else panic("can't read the usage")
  ((user + kernel) * 1us, bytes)
}

fn users_share_a_daily_curve() -> Bool {
  rate = Rate.repeating(List.filled_by(1440, i => Piece.flat(0.001 * F64(1 + i % 10), 1m)))
  model = Model(List.filled_by(50_000, kind => Source { kind, rate }))
  var rng = random.new(7)
  var events = model.events(edit rng)
  model.expected_spontaneous(0s, 10m).is_near(165_000.0, 1e-6) and events.until(10m).size == 165_492
}

// The sources share a long batch too, and their policies share a chance with 720 outages a day.
// Each client keeps trying, so its last delay has to be compared with those.
fn users_share_everything(last: Delay) -> Bool {
  day = List.filled_by(1440, i => Piece.flat(F64(i % 2), 1m))
  (rate, chance) = (Rate(day, day), Chance(day, day))
  batch = Batch.weighted(List.filled(1440, (2, 1.0)))
  model = Model(
    List.filled_by(50_000, kind => Source { kind, rate, batch }),
    [],
    List.filled_by(50_000, kind => Policy { kind, chance, delays: [last], keep_trying: true }),
  )

  var rng = random.new(7)
  var events = model.events(edit rng)
  events.next() is some(event) and event.failed
}

fn main() {
  check("50,000 sources that share a rate", 2s, () => users_share_a_daily_curve())
  for last in [Delay.between(1s, 2s), Delay.exactly(1s), Delay.exactly(3m)] {
    check("50,000 that share a batch and a chance too", 2s, () => users_share_everything(last))
  }
}
