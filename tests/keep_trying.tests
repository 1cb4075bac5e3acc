// Clients that keep trying until they get through.
import arrivals { Chance, Delay, Event, Model, Policy, Problem }

import ./helpers { end_of_time, has_exponential_tail, is_plausible, run }
import ./service { Call, backoff, calls, calls_on_success, outage, persistent, requests, steady }

fn bursts_in(all: [Event<Call>]) -> List<List<Event<Call>>> {
  all.group_by(event => event.root).values()
}

fn ends_in_its_one_success(burst: [Event<Call>]) -> Bool {
  burst.find_where(event => not event.failed) == burst.size - 1
}

table mean_in_second(second: Int) -> F64 {
  61..=62 => 2000.0
  63..=66 => 3000.0
  67..=70 => 4000.0
  71..=74 => 5000.0
  75..=78 => 6000.0
  79..=82 => 7000.0
  83..=86 => 8000.0
  87..=91 => 9000.0
  92..=93 => 8000.0
  else    => 1000.0
}

test "the backlog climbs all through an outage, and every request is served after it" {
  var events = run(steady(1000.0, persistent(outage())), seed: 1)
  all = events.until(100s)
  expect all.all(event => event.attempt == 1 or 61s <= event.time < 94s)
  service.expect_counts_by_second(all, mean_in_second)

  bursts = bursts_in(all)
  expect bursts.all(burst => ends_in_its_one_success(burst))

  earliest = bursts.filter(burst => 60s <= burst[0].time < 63s)
  expect earliest.size > 2000
  for burst in earliest {
    expect burst.map(event => event.time - burst[0].time)
      == [0s, 1s, 3s, 7s, 11s, 15s, 19s, 23s, 27s, 31s]
    for i, event in burst {
      expect (event.attempt, event.generation) == (i + 1, i)
      if i > 0 {
        expect event.cause == :retry(parent: burst[i - 1].id, policy: 0)
      }
    }
  }
}

test "the mark leaves the spontaneous events' times, and their expected number, as they were" {
  (marked, plain) = (steady(1000.0, persistent(outage())), steady(1000.0, backoff(outage())))
  expect marked.expected_spontaneous(0s, 100s) == plain.expected_spontaneous(0s, 100s)
  expect service.spontaneous_times(marked, seed: 2) == service.spontaneous_times(plain, seed: 2)
}

test "a backlog is the same if it's read in several windows" {
  model = steady(1000.0, persistent(outage()))
  service.expect_same_in_windows(model, seed: 3, ends: [60s, 71s, 90s, 100s])
}

test "if half of all attempts fail, a request makes two on average" {
  model = Model([requests(4000.0, 10s)], [], [persistent(Chance.constant(0.5))])
  all = run(model, seed: 4).list()
  bursts = F64(all.count(event => event.parent() is none))
  expect is_plausible(all.size, 2.0 * bursts, variance: 2.0 * bursts)

  // One in 16 makes a fifth attempt, and so on.
  for attempt in 2..=10 {
    mean = bursts * (0.5).powi(attempt - 1)
    expect is_plausible(all.count(event => event.attempt == attempt), mean, variance: mean)
  }
}

test "each of those attempts sets off a trigger, unless that needs a success" {
  (trigger, mean, variance) = each(
    (calls(:request, :query, 2.0), 4.0, 12.0),
    (calls_on_success(:request, :query, 2.0), 2.0, 2.0),
  )

  model = Model([requests(2000.0, 10s)], [trigger], [persistent(Chance.constant(0.5))])
  all = run(model, seed: 5).list()
  bursts = F64(all.count(event => event.parent() is none))
  expect is_plausible(all.count(event => event.kind == :query), mean * bursts, variance * bursts)
}

test "each use of the last delay draws its own wait" {
  policy = Policy { ..persistent(outage()), delays: [Delay.exactly(1s), Delay.between(2s, 6s)] }
  var events = run(steady(100.0, policy), seed: 6)
  all = events.until(120s)
  expect all.all(event => event.attempt == 1 or event.time < 96s)

  var later = List<Duration>(), pairs = List<(Bool, Bool)>()
  for burst in bursts_in(all).filter(burst => burst.size > 1) {
    waits = List.filled_by(burst.size - 1, i => burst[i + 1].time - burst[i].time)
    expect waits[0] == 1s
    later.extend(waits[1..])

    // A burst that begins this early has at least four later waits, however long they are.
    if burst[0].time < 70s {
      pairs.extend([1, 3].map(i => (waits[i] < 4s, waits[i + 1] < 4s)))
    }
  }

  expect later.size > 10_000 and later.all(wait => 2s <= wait <= 6s)
  count = F64(later.size)
  expect is_plausible(later.sum(wait => wait.ms()), 4000.0 * count, variance: 1.34e6 * count)

  // Whether one wait is short says nothing of the next.
  (outcomes, mean) = (pairs.group_by(it => it), F64(pairs.size) / 4.0)
  expect outcomes.size == 4 and outcomes.all((_, alike) => is_plausible(alike.size, mean, mean))
}

test "an exponential last delay is used again too" {
  policy = Policy { ..persistent(Chance.constant(0.8)), delays: [Delay.exponential(1s)] }
  all = run(Model([requests(500.0, 10s)], [], [policy]), seed: 11).list()
  expect bursts_in(all).all(burst => ends_in_its_one_success(burst))
  expect has_exponential_tail(
    all.filter_map(event => event.time - all[try event.parent()].time),
    1s,
  )
}

test "a client tries each second through an outage of a whole day" {
  policy = Policy { ..persistent(Chance.once([:flat(1.0, 24h)])), delays: [Delay.exactly(1s)] }
  var attempts = Map<Int, Int>(), served = List<Int>()
  for event in run(Model([requests(10.0, 1s)], [], [policy]), seed: 7) {
    attempts.increment(event.root)
    expect event.attempt == attempts[event.root] and event.time < 86_401s
    if not event.failed { served.push(event.attempt) }
  }

  expect attempts.size > 0 and attempts.all((_, count) => count == 86_401)
  expect served == List.filled(attempts.size, 86_401)
}

test "the mark belongs to one policy" {
  delays = List.filled(2, Delay.exactly(1s))
  gives_up = Policy { kind: Call.query, chance: Chance.constant(1.0), delays }
  policies = [persistent(outage()), gives_up]
  all = run(Model([requests(20.0, 100s)], [calls(:request, :query, 1.0)], policies), seed: 8).list()
  expect all.any(event => event.attempt == 10)
  for burst in bursts_in(all) {
    expect ends_in_its_one_success(burst.filter(event => event.kind == :request))
  }

  queries = all.filter(event => event.kind == :query)
  expect queries.size > 0 and queries.all(query => query.failed)

  first_attempts = queries.filter(query => query.cause is :provoked(_, _))
  service.expect_two_retries_each(first_attempts, among: queries)
}

test "a client stops trying when time ends" {
  chance = Chance.once([:flat(1.0, end_of_time - 1us)])
  policy = Policy { ..persistent(chance), delays: [Delay.exactly(end_of_time / 8)] }
  bursts = bursts_in(run(Model([requests(10.0, 1s)], [], [policy]), seed: 9).list())
  expect bursts.size > 0
  expect bursts.all(burst => burst.size == 8 and burst.all(event => event.failed))
}

test "a policy can't keep trying without a delay" {
  marked = Policy { kind: Call.request, chance: Chance.constant(0.5), keep_trying: true }
  expect Model([], [], [marked]) fails :no_delay_to_repeat("request")
  expect "{Problem.no_delay_to_repeat("request")}"
    == "request can't keep trying, since its policy has no delays"

  plain = Model([requests(100.0, 1s)], [], [Policy { ..marked, keep_trying: false }])
  all = run(plain, seed: 10).list()
  expect all.any(event => event.failed) and all.all(event => event.attempt == 1)
}
