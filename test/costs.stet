// Checks the time and memory that some large models take, as well as their answers.
import arrivals { Batch, Chance, Delay, Model, Piece, Policy, Rate, Source, Trigger }
import random
import unix { Process }

const max_bytes = 200_000_000

// This counts the processor's time, since other scripts run alongside. The memory is the most that
// the whole script has used so far.
fn check(name: Str, limit: Duration, is_right: fn() -> Bool fails arrivals.Problem) {
  (before, _) = usage()
  was_right = is_right()
  (after, bytes) = usage()

  Console.print("{name}: {after - before}, within {bytes / 1_000_000} MB")
  if not was_right { panic("its answer was wrong") }
  if after - before >= limit { panic("that took too long") }
  if bytes >= max_bytes { panic("that took too much memory") }
}

fn usage() -> (Duration, Int) {
  :ok(user, kernel, bytes) = Process.resource_usage() else panic("can't read the usage")
  ((user + kernel) * 1us, bytes)
}

fn users_share_a_daily_curve() -> Bool {
  rate = Rate.repeating(List.filled_by(1440, i => Piece.flat(0.001 * F64(1 + i % 10), 1m)))
  model = Model(List.filled_by(50_000, kind => Source { kind, rate }))
  var rng = random.new(7)
  var events = model.events(edit rng)
  model.expected_spontaneous(0s, 10m).is_near(165_000.0, 1e-6) and events.until(10m).size == 165_492
}

// The sources share a long batch too, and their policies share a chance with 720 outages a day.
// Each client keeps trying, so its last delay has to be compared with those.
fn users_share_everything(last: Delay) -> Bool {
  day = List.filled_by(1440, i => Piece.flat(F64(i % 2), 1m))
  (rate, chance) = (Rate(day, day), Chance(day, day))
  batch = Batch.weighted(List.filled(1440, (2, 1.0)))
  model = Model(
    List.filled_by(50_000, kind => Source { kind, rate, batch }),
    [],
    List.filled_by(50_000, kind => Policy { kind, chance, delays: [last], keep_trying: true }),
  )

  var rng = random.new(7)
  var events = model.events(edit rng)
  events.next() is some(event) and event.failed
}

fn link(parent: Int, child: Int, strength: F64) -> Trigger<Int> {
  Trigger { parent, child, strength, delay: Delay.exactly(1s) }
}

// The kinds that a refusal names, which are none if the triggers are accepted.
fn runaway(triggers: [Trigger<Int>]) -> List<Text> {
  _ = Model<Int>([], triggers) catch :runaway(kinds) { return kinds }
  []
}

fn runaway_in_site(echo: F64) -> List<Text> {
  pages = List.filled_by(10_000, i => {
    [i + 1, 7 * i + 100, 13 * i + 2000].map(next => link(i, next % 10_000, 0.2))
  })

  runaway(pages.flat_map(links => links) + [link(9999, 9999, echo)])
}

fn runaway_in_ring(more: [Trigger<Int>]) -> List<Text> {
  runaway(List.filled_by(20_000, i => link(i, (i + 1) % 20_000, 0.5)) + more)
}

fn table_of_kinds() -> Bool {
  kinds = List.filled_by(100_000, i => "kind {i}")
  model = Model(kinds.map(kind => Source { kind, rate: Rate.constant(1.0) }))
  kinds.all(kind => model.expected_spontaneous(0s, 1m, kind) == 60.0)
    and model.expected_spontaneous(0s, 1m, kind: "other") == 0.0
}

fn table_of_running_totals() -> Bool {
  var day = List.filled_by(86_400, i => Piece.flat(F64(i % 10), 1s))
  rate = Rate.once(day)
  totals = List.filled_by(86_400, i => rate.expected(0s, (i + 1) * 1s))
  day[0] = :flat(1e100, 1s)
  (totals[9], totals[86_399], totals.sum()) == (45.0, 388_800.0, 16_795_641_600.0)
    and Rate.once(day).expected(1s, 86_400s) == 388_800.0
}

fn main() {
  check("50,000 sources that share a rate", 2s, () => users_share_a_daily_curve())
  for last in [Delay.between(1s, 2s), Delay.exactly(1s), Delay.exactly(3m)] {
    check("50,000 that share a batch and a chance too", 2s, () => users_share_everything(last))
  }

  check("a site with a page at 0.9", 1s, () => runaway_in_site(0.9).is_empty())
  check("a site with a page at 1.0", 1s, () => {
    kinds = runaway_in_site(1.0)
    kinds.size == 10_000 and kinds[..5] == ["0", "1", "100", "2000", "2"]
  })

  check(
    "a ring with a page at 0.9",
    1s,
    () => runaway_in_ring([link(19_999, 19_999, 0.9)]).is_empty(),
  )
  check(
    "a ring with a page at 1.02",
    1s,
    () => runaway_in_ring([link(19_999, 19_999, 1.02)]).size == 20_000,
  )
  check("a ring with a pair at 1.0", 1s, () => {
    runaway_in_ring([link(0, 10_000, 1.0), link(10_000, 0, 1.0)]).size == 20_000
  })

  check("a table of 100,000 kinds", 2s, () => table_of_kinds())
  check("a table of 86,400 running totals", 2s, () => table_of_running_totals())
}
