// Which feedback is refused once retries multiply it.
import arrivals { Chance, Delay, Model, Policy, Trigger }

import ./service { Call, backoff, both_layers_down, calls, calls_on_success, outage, persistent }

test "retries that run out are never refused by themselves" {
  delays = List.filled(each(0, 3, 100_000), Delay.exactly(0s))
  expect Model(
    [],
    [],
    [Policy { kind: Call.request, chance: Chance.constant(1.0), delays }],
  ) succeeds
}

test "a trigger counts once for each attempt that's expected" {
  policies = [backoff(Chance.constant(0.5))]
  expect Model([], [calls(:request, :request, 0.53)], policies) succeeds
  expect Model([], [calls(:request, :request, 0.54)], policies) fails :runaway(["request"])
}

test "an outage is judged as if it never ended, however brief it is, with the usual margin" {
  blip = Chance([:flat(0.1, 1h)], [:flat(0.0, 1h), :slope(0.0, 1.0, 2us)])
  policies = [backoff(each(outage(), blip))]
  (weak, strong) = each((0.24, 0.25), (0.999_999_99 / 4.0, 0.999_999_999_1 / 4.0))
  expect Model([], [calls(:request, :request, weak)], policies) succeeds
  expect Model([], [calls(:request, :request, strong)], policies) fails :runaway(["request"])
}

test "a success-only trigger counts at its plain strength" {
  policies = [backoff(each(outage(), Chance.constant(1.0)))]
  expect Model([], [calls_on_success(:request, :request, 0.9)], policies) succeeds
  expect Model([], [calls_on_success(:request, :request, 1.0)], policies) fails :runaway(_)
}

test "retries multiply through each layer of a loop" {
  (down, policies) = (calls(:request, :query, 1.0), both_layers_down())
  expect Model([], [down, calls(:query, :request, 0.08)], policies) succeeds
  too_strong = [down, calls(:query, :request, 0.09)]
  expect Model([], too_strong, policies) fails :runaway(["request", "query"])
}

test "a trigger is multiplied by its parent's retries, and not its child's" {
  triggers = [calls_on_success(:request, :query, 1.0), calls(:query, :request, 0.9)]
  expect Model([], triggers, [backoff(outage())]) succeeds
}

test "a chain is accepted, even if retries take its strength beyond a float's range" {
  triggers = [calls(:request, :query, F64.max_value()), calls(:query, :request, 0.0)]
  expect Model([], triggers, both_layers_down()) succeeds
}

test "a client that keeps trying counts for all the attempts that it expects, with the usual margin" {
  (chance, limit) = each((0.0, 1.0), (0.5, 0.5), (0.9, 0.1), (0.999, 0.001))
  policies = [persistent(Chance.once([:flat(0.0, 1h), :flat(chance, 1us)]))]
  expect Model([], [calls(:request, :request, limit * 0.999_999_99)], policies) succeeds

  too_strong = calls(:request, :request, limit * each(0.999_999_999_1, 1.0, 1.06))
  expect Model([], [too_strong], policies) fails :runaway(["request"])
}

test "no loop is weak enough for a client that keeps trying through an outage" {
  (strength, policies) = (each(0.24, 1e-200, 5e-324), [persistent(outage())])
  expect Model([], [calls(:request, :request, strength)], policies) fails :runaway(["request"])

  (down, up) = (calls(:request, :query, strength), calls(:query, :request, strength))
  expect Model([], [down, up], policies) fails :runaway(["request", "query"])
  expect Model([], [up, down], policies) fails :runaway(["query", "request"])
}

test "nor is a long ring that has one such client" {
  ring = List.filled_by(100, i => Trigger {
    parent: i,
    child: (i + 1) % 100,
    strength: 1e-10,
    delay: Delay.exactly(1s),
  })

  policy = Policy { kind: each(0, 50, 99), chance: outage(), delays: [Delay.exactly(1s)] }
  expect Model([], ring, [policy]) succeeds
  expect Model([], ring, [Policy { ..policy, keep_trying: true }]) fails :runaway(_)
}

test "such a client may lead into a loop, or be in one that needs its success" {
  (echo, policies) = (calls(:query, :query, 0.9), [persistent(outage())])
  expect Model([], [calls(:request, :query, 50.0), echo], policies) succeeds

  up = calls(:query, :request, 1.0)
  expect Model([], [calls_on_success(:request, :query, 0.9), up], policies) succeeds
  expect Model([], [calls_on_success(:request, :query, 1.0), up], policies) fails :runaway(_)
}

test "a trigger with no strength makes no loop, however many attempts set it off" {
  (silent, policies) = (calls(:request, :request, each(0.0, -0.0)), [persistent(outage())])
  expect Model([], [silent], policies) succeeds
  expect Model([], [silent, calls_on_success(:request, :request, 0.9)], policies) succeeds
}
