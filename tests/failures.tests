// Which events fail.
import arrivals { Batch, Chance, Delay, Event, Model, Policy, Problem, Rate, Source, Trigger }
import random

import ./helpers { is_plausible, run }
import ./service { Call, calls, calls_on_success, outage, requests }

fn failing(kind: Call, chance: Chance) -> Policy<Call> { Policy { kind, chance } }

test "events fail as often as a sloping, repeating chance says" {
  chance = Chance.repeating([:slope(0.0, 1.0, 10s), :flat(0.0, 10s)])
  all = run(Model([requests(1000.0, 60s)], [], [failing(:request, chance)]), seed: 1).list()
  expect all.all(event => event.parent() is none)

  windows = all.chunks_by(event => event.time / 5s).list()
  expect windows.size == 12
  for index, window in windows {
    share = [0.25, 0.75, 0.0, 0.0][index % 4]
    mean = share * F64(window.size)
    expect is_plausible(window.count(event => event.failed), mean, variance: mean * (1.0 - share))
  }
}

test "a child fails by its own kind's chance, at its own time" {
  model = Model([requests(50.0, 100s)], [calls(:request, :query, 1.0)], [failing(:query, outage())])
  all = run(model, seed: 2).list()
  expect all.any(event => event.failed)
  expect all.all(event => event.failed == (event.kind == :query and 60s <= event.time < 90s))
}

test "the events of a batch fail independently" {
  source = Source { ..requests(1000.0, 8s), batch: Batch.exactly(3) }
  all = run(Model([source], [], [failing(:request, Chance.constant(0.5))]), seed: 3).list()
  outcomes = all.chunks(3).map(batch => batch.map(event => event.failed)).group_by(it => it)
  mean = F64(all.size / 3) / 8.0
  expect outcomes.size == 8 and outcomes.all((_, alike) => is_plausible(alike.size, mean, mean))
}

// If failures drew the same numbers as the source or the children, some of these would never
// happen.
test "whether an event fails doesn't depend on when it came, or on its children" {
  policy = failing(:request, Chance.constant(0.5))
  model = Model([requests(1.0, 1m)], [calls(:request, :query, (2.0).ln())], [policy])
  outcomes = List
    .filled_by(1000, seed => {
      all = run(model, seed).list()
      (all[0].failed, all[0].time < 693ms, all.any(event => event.parent() == 0))
    })
    .group_by(it => it)

  expect outcomes.size == 8 and outcomes.all((_, alike) => is_plausible(alike.size, 125.0, 125.0))
}

test "a policy that never fails changes nothing, even in later runs from one generator" {
  echo = Trigger { ..calls(:request, :request, 0.8), delay: Delay.exponential(1s) }
  plain = Model([requests(10.0, 10s)], [echo])
  with_policy = Model(plain.sources, plain.triggers, [failing(:request, Chance.constant(0.0))])
  var rng = random.new(4), other_rng = random.new(4)
  for _ in 0..3 {
    expect with_policy.events(edit rng).list() == plain.events(edit other_rng).list()
  }
}

test "a failure sets off its triggers at full strength, but none that needs a success" {
  triggers = [
    calls_on_success(:request, :query, 2.0),
    calls(:request, :query, 0.5),
    calls_on_success(:request, :query, 0.3),
    calls(:request, :query, 1.5),
  ]

  model = Model([requests(400.0, 10s)], triggers, [failing(:request, Chance.constant(0.5))])
  all = run(model, seed: 6).list()
  for failed in [false, true] {
    parents = all.count(event => event.kind == :request and event.failed == failed)
    for index, trigger in triggers {
      mean = if failed and trigger.on_success_only { 0.0 } else { trigger.strength * F64(parents) }
      children = all.count(event => {
        event.cause is :provoked(parent, by) and by == index and all[parent].failed == failed
      })

      expect is_plausible(children, mean, variance: mean)
    }
  }
}

test "marking a trigger changes nothing if its parent never fails" {
  echo = calls(:request, :request, 0.5)
  marked = Model([requests(10.0, 10s)], [calls_on_success(:request, :query, 2.0), echo])
  plain = Model(marked.sources, [calls(:request, :query, 2.0), echo])
  expect run(marked, seed: 7).list() == run(plain, seed: 7).list()
}

test "two policies for one kind are refused" {
  policies = [failing(:request, outage()), failing(:query, outage()), failing(:request, outage())]
  expect Model([], [], policies[..2]) succeeds
  expect Model([], [], policies) fails :duplicate_policy("request")
  expect "{Problem.duplicate_policy("request")}" == "request has more than one retry policy"
}

test "a policy for a kind that nothing produces is accepted" {
  model = Model([requests(10.0, 10s)], policies: [failing(:query, Chance.constant(1.0))])
  expect run(model, seed: 5).list() == run(Model(model.sources), seed: 5).list()
}

fn first_seconds(model: Model<Call>) -> List<Event<Call>> {
  var events = run(model, seed: 7)
  events.until(10s)
}

test "a policy that never fails leaves another kind's failures as they were" {
  rate = Rate.constant(10.0)
  sources = [Source { kind: Call.request, rate }, Source { kind: Call.query, rate }]
  delays: List<Delay> = [Delay.exactly(1s)]
  flaky = Policy { ..failing(:request, Chance.constant(0.5)), delays }
  healthy = each(
    failing(:query, Chance.constant(0.0)),
    failing(:query, Chance.once([])),
    failing(:query, Chance.repeating([:slope(0.0, 0.0, 1s)])),
    Policy { ..failing(:query, Chance.constant(0.0)), delays, keep_trying: true },
  )

  alone = first_seconds(Model(sources, [], [flaky]))
  expect alone.size == 246 and alone.count(event => event.failed) == 69
  expect alone.count(event => event.attempt > 1) == 43
  expect first_seconds(Model(sources, [], [flaky, healthy])) == alone
  expect first_seconds(Model(sources, [], [healthy, flaky])) == alone.map(event => {
    if event.cause is :retry(parent, 0) {
      Event { ..event, cause: :retry(parent, 1) }
    } else {
      event
    }
  })
}
