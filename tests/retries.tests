// How failed attempts are retried.
import arrivals { Batch, Chance, Delay, Model, Policy, Rate, Source, Trigger }

import ./helpers { end_of_time, has_exponential_tail, is_plausible, run }
import ./service {
  Call, backoff, both_layers_down, calls, calls_on_success, outage, requests, steady,
}

test "if everything fails, each burst is four requests that back off" {
  model = Model([requests(100.0, 10s)], [], [backoff(Chance.constant(1.0))])
  expect model.expected_spontaneous(0s, 1h) == 1000.0

  all = run(model, seed: 1).list()
  expect all.size > 3000
  expect all.all(event => event.kind == :request and event.failed and event.time < 17s)
  for _, burst in all.group_by(event => event.root) {
    expect burst.map(event => (event.time - burst[0].time, event.attempt, event.generation))
      == [(0s, 1, 0), (1s, 2, 1), (3s, 3, 2), (7s, 4, 3)]
    for i in 1..4 {
      expect burst[i].cause == :retry(parent: burst[i - 1].id, policy: 0)
    }
  }
}

test "retries that don't wait follow their batch, in their parents' order" {
  source = Source { ..requests(1.0, 1m), batch: Batch.exactly(2) }
  policy = Policy { ..backoff(Chance.constant(1.0)), delays: List.filled(2, Delay.exactly(0s)) }
  var events = run(Model([source], [], [policy]), seed: 2)
  time = events.next_time() else panic("no events")
  first = events.until(time + 1us)
  expect first.map(event => event.attempt) == [1, 1, 2, 2, 3, 3]
  expect first.map(event => event.parent()) == [none, none, some(0), some(1), some(2), some(3)]
}

test "a retry that ties with other children goes by its parent, and follows that parent's others" {
  source = Source { ..requests(1.0, 1m), batch: Batch.exactly(2) }
  all = run(
    Model([source], [calls(:request, :query, 20.0)], [backoff(Chance.constant(1.0))]),
    seed: 3,
  ).list()
  var causes = all.filter(event => event.time == all[0].time + 1s).map(event => event.cause)
  causes.dedup()
  expect causes == [:provoked(0, 0), :retry(0, 0), :provoked(1, 0), :retry(1, 0)]
}

table mean_in_second(second: Int) -> F64 {
  61..=62 => 2000.0
  63..=66 => 3000.0
  67..=90 => 4000.0
  91      => 3000.0
  92..=93 => 2000.0
  else    => 1000.0
}

test "an outage piles up retries, which drain once it ends" {
  var events = run(steady(1000.0, backoff(outage())), seed: 4)
  all = events.until(100s)
  expect all.all(event => event.failed == (60s <= event.time < 90s))
  expect all.all(event => event.attempt == 1 or 61s <= event.time < 94s)
  service.expect_counts_by_second(all, mean_in_second)

  gave_up = all.filter(event => event.attempt == 4 and event.failed)
  doomed = all.filter(event => event.attempt == 1 and 60s <= event.time < 83s)
  expect gave_up.map(event => event.root) == doomed.map(event => event.id)
}

test "an outage leaves the spontaneous events' times, and their expected number, as they were" {
  model = steady(1000.0, backoff(outage()))
  plain = Model(model.sources)
  expect model.expected_spontaneous(0s, 100s) == plain.expected_spontaneous(0s, 100s)

  var plain_events = run(plain, seed: 5)
  expect service.spontaneous_times(model, seed: 5)
    == plain_events.until(100s).map(event => event.time)
}

test "an outage is the same if it's read in several windows" {
  model = steady(1000.0, backoff(outage()))
  service.expect_same_in_windows(model, seed: 6, ends: [60s, 61s, 90s, 100s])
}

test "each attempt fails independently of the one before" {
  all = run(Model([requests(4000.0, 10s)], [], [backoff(Chance.constant(0.5))]), seed: 7).list()
  bursts = F64(all.count(event => event.parent() is none))
  expect is_plausible(all.size, 1.875 * bursts, variance: 1.11 * bursts)

  gave_up = all.count(event => event.attempt == 4 and event.failed)
  expect is_plausible(gave_up, bursts / 16.0, variance: bursts / 16.0)
}

test "every attempt sets off a trigger, unless that needs a success" {
  (trigger, mean, variance) = each(
    (calls(:request, :query, 2.0), 3.75, 8.19),
    (calls_on_success(:request, :query, 2.0), 1.875, 2.11),
  )

  model = Model([requests(2000.0, 10s)], [trigger], [backoff(Chance.constant(0.5))])
  all = run(model, seed: 8).list()
  bursts = F64(all.count(event => event.parent() is none))
  queries = all.filter(event => event.kind == :query)
  expect is_plausible(queries.size, mean * bursts, variance * bursts)
  expect queries.all(query => query.attempt == 1 and not query.failed)

  follows_failure = queries.any(query => query.parent() is some(id) and all[id].failed)
  expect follows_failure != trigger.on_success_only
}

test "retries multiply through the layers of a service" {
  model = Model([requests(200.0, 10s)], [calls(:request, :query, 1.0)], both_layers_down())
  all = run(model, seed: 9).list()
  bursts = all.group_by(event => event.root).values()
  expect bursts.all(burst => burst.count(event => event.kind == :request) == 4)

  queries = all.filter(event => event.kind == :query)
  expect is_plausible(queries.size, 12.0 * F64(bursts.size), variance: 36.0 * F64(bursts.size))

  // A query starts again from attempt 1, even if its request is on its last.
  late = queries.filter(query => query.parent() is some(id) and all[id].attempt == 4)
  expect late.size > 0
  service.expect_two_retries_each(late, among: queries)
}

// How long each retry waited, among about 20,000 requests of which half fail.
fn waits_after(delay: Delay) -> List<Duration> {
  policy = Policy { kind: Call.request, chance: Chance.constant(0.5), delays: [delay] }
  all = run(Model([requests(2000.0, 10s)], [], [policy]), seed: 10).list()
  all.filter_map(event => event.time - all[try event.parent()].time)
}

test "each retry draws its own wait, from all of its delay's range" {
  expect has_exponential_tail(waits_after(Delay.exponential(1s)), 1s)

  waits = waits_after(Delay.between(5us, 8us))
  expect waits.min() == 5us and waits.max() == 8us
  for micros in 5..=8 {
    expect is_plausible(waits.count(wait => wait == micros * 1us), 2500.0, variance: 2500.0)
  }
}

test "a retry comes just if it's due before the end of time" {
  source = Source { kind: Call.request, rate: Rate.once([:flat(1e7, 10us)]) }
  policy = Policy { ..backoff(Chance.constant(1.0)), delays: [Delay.exactly(end_of_time - 5us)] }
  all = run(Model([source], [], [policy]), seed: 11).list()
  expect all.last()?.time == end_of_time - 1us
  expect all.filter_map(event => event.parent())
    == all.filter(event => event.time < 5us).map(event => event.id)
}
