// Which feedback is refused once retries multiply it.
import arrivals { Chance, Delay, Model, Policy }

import ./service { Call, backoff, both_layers_down, calls, calls_on_success, outage }

test "retries alone are never refused" {
  delays = List.filled(each(0, 3, 100_000), Delay.exactly(0s))
  expect Model(
    [],
    [],
    [Policy { kind: Call.request, chance: Chance.constant(1.0), delays }],
  ) succeeds
}

test "a trigger counts once for each attempt that's expected" {
  policies = [backoff(Chance.constant(0.5))]
  expect Model([], [calls(:request, :request, 0.53)], policies) succeeds
  expect Model([], [calls(:request, :request, 0.54)], policies) fails :runaway(["request"])
}

test "an outage is judged as if it never ended, however brief it is, with the usual margin" {
  blip = Chance([:flat(0.1, 1h)], [:flat(0.0, 1h), :slope(0.0, 1.0, 2us)])
  policies = [backoff(each(outage(), blip))]
  (weak, strong) = each((0.24, 0.25), (0.999_999_99 / 4.0, 0.999_999_999_1 / 4.0))
  expect Model([], [calls(:request, :request, weak)], policies) succeeds
  expect Model([], [calls(:request, :request, strong)], policies) fails :runaway(["request"])
}

test "a success-only trigger counts at its plain strength" {
  policies = [backoff(each(outage(), Chance.constant(1.0)))]
  expect Model([], [calls_on_success(:request, :request, 0.9)], policies) succeeds
  expect Model([], [calls_on_success(:request, :request, 1.0)], policies) fails :runaway(_)
}

test "retries multiply through each layer of a loop" {
  (down, policies) = (calls(:request, :query, 1.0), both_layers_down())
  expect Model([], [down, calls(:query, :request, 0.08)], policies) succeeds
  too_strong = [down, calls(:query, :request, 0.09)]
  expect Model([], too_strong, policies) fails :runaway(["request", "query"])
}

test "a trigger is multiplied by its parent's retries, and not its child's" {
  triggers = [calls_on_success(:request, :query, 1.0), calls(:query, :request, 0.9)]
  expect Model([], triggers, [backoff(outage())]) succeeds
}

test "a chain is accepted, even if retries take its strength beyond a float's range" {
  triggers = [calls(:request, :query, F64.max_value()), calls(:query, :request, 0.0)]
  expect Model([], triggers, both_layers_down()) succeeds
}
