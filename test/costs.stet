// Checks the time and memory that some large models take, as well as their answers.
import arrivals { Model, Piece, Rate, Source }
import random
import unix { Process }

const max_bytes = 200_000_000

// This counts the processor's time, since other scripts run alongside. The memory is the most that
// the whole script has used so far.
fn check(name: Str, limit: Duration, is_right: fn() -> Bool fails arrivals.Problem) {
  (before, _) = usage()
  was_right = is_right()
  (after, bytes) = usage()

  Console.print("{name}: {after - before}, within {bytes / 1_000_000} MB")
  if not was_right { panic("its answer was wrong") }
  if after - before >= limit { panic("that took too long") }
  if bytes >= max_bytes { panic("that took too much memory") }
}

fn usage() -> (Duration, Int) {
  :ok(user, kernel, bytes) = Process.resource_usage() else panic("can't read the usage")
  ((user + kernel) * 1us, bytes)
}

fn users_share_a_daily_curve() -> Bool {
  rate = Rate.repeating(List.filled_by(1440, i => Piece.flat(0.001 * F64(1 + i % 10), 1m)))
  model = Model(List.filled_by(50_000, kind => Source { kind, rate }))
  var rng = random.new(7)
  var events = model.events(edit rng)
  model.expected_spontaneous(0s, 10m).is_near(165_000.0, 1e-6) and events.until(10m).size == 165_492
}

fn main() {
  check("50,000 sources that share a rate", 2s, () => users_share_a_daily_curve())
}
