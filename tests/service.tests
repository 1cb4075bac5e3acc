// What the tests of policies share: a service whose requests make queries.

import arrivals { Chance, Delay, Event, Model, Policy, Rate, Source, Trigger }

import ./helpers { is_plausible, run }

pub type Call = request | query

pub fn requests(per_second: F64, length: Duration) -> Source<Call> {
  Source { kind: :request, rate: Rate.once([:flat(per_second, length)]) }
}

// Requests come at this rate forever, and provoke nothing.
pub fn steady(per_second: F64, policy: Policy<Call>) -> Model<Call> {
  Model([Source { kind: Call.request, rate: Rate.constant(per_second) }], [], [policy])
}

pub fn calls(parent: Call, child: Call, strength: F64) -> Trigger<Call> {
  Trigger { parent, child, strength, delay: Delay.exactly(1s) }
}

pub fn calls_on_success(parent: Call, child: Call, strength: F64) -> Trigger<Call> {
  Trigger { ..calls(parent, child, strength), on_success_only: true }
}

pub fn outage() -> Chance { Chance.once([:flat(0.0, 60s), :flat(1.0, 30s)]) }

// Requests are retried after 1s, 2s and 4s.
pub fn backoff(chance: Chance) -> Policy<Call> {
  Policy { kind: :request, chance, delays: [1s, 2s, 4s].map(wait => Delay.exactly(wait)) }
}

// The same, and then every 4s until they get through.
pub fn persistent(chance: Chance) -> Policy<Call> {
  Policy { ..backoff(chance), keep_trying: true }
}

// Everything fails. A request is retried three times, and a query twice.
pub fn both_layers_down() -> List<Policy<Call>> {
  down = Chance.constant(1.0)
  [backoff(down), Policy { kind: :query, chance: down, delays: List.filled(2, Delay.exactly(1s)) }]
}

// Each of the first 100 seconds has about as many of these events as `mean` says.
pub fn expect_counts_by_second(all: [Event<Call>], mean: fn(Int) -> F64) {
  var counts = List.filled(100, 0)
  for event in all { counts[event.time.seconds()] += 1 }
  for second, count in counts {
    expect is_plausible(count, mean(second), variance: mean(second))
  }
}

// Reading windows with these ends gives the same events as reading the first 100 seconds at once.
pub fn expect_same_in_windows(model: Model<Call>, seed: Int, ends: [Duration]) {
  var in_parts = run(model, seed), at_once = run(model, seed)
  expect ends.flat_map(end => in_parts.until(end)) == at_once.until(100s)
}

// The times of the spontaneous events in the first 100 seconds.
pub fn spontaneous_times(model: Model<Call>, seed: Int) -> List<Duration> {
  var events = run(model, seed)
  events.until(100s).filter(event => event.parent() is none).map(event => event.time)
}

// Each of these queries is a first attempt, which the model's second policy retries just twice.
pub fn expect_two_retries_each(queries: [Event<Call>], among: [Event<Call>]) {
  children = among.group_by(query => query.parent() else never)
  for query in queries {
    [second] = children[query.id] else panic("a query wasn't retried once")
    [third] = children[second.id] else panic("a query's retry wasn't retried once")
    expect [query.attempt, second.attempt, third.attempt] == [1, 2, 3]
      and not children.has(third.id)
    expect third.cause == :retry(parent: second.id, policy: 1)
  }
}
