// What the tests of policies share: a service whose requests make queries.

import arrivals { Chance, Delay, Events, Model, Policy, Rate, Source, Trigger }
import random

pub type Call = request | query

pub fn run(model: Model<Call>, seed: Int) -> Events<Call> {
  var rng = random.new(seed)
  model.events(edit rng)
}

pub fn requests(per_second: F64, length: Duration) -> Source<Call> {
  Source { kind: :request, rate: Rate.once([:flat(per_second, length)]) }
}

pub fn calls(parent: Call, child: Call, strength: F64) -> Trigger<Call> {
  Trigger { parent, child, strength, delay: Delay.exactly(1s) }
}

pub fn calls_on_success(parent: Call, child: Call, strength: F64) -> Trigger<Call> {
  Trigger { ..calls(parent, child, strength), on_success_only: true }
}

pub fn outage() -> Chance { Chance.once([:flat(0.0, 60s), :flat(1.0, 30s)]) }

// Requests are retried after 1s, 2s and 4s.
pub fn backoff(chance: Chance) -> Policy<Call> {
  Policy { kind: :request, chance, delays: [1s, 2s, 4s].map(wait => Delay.exactly(wait)) }
}

// The same, and then every 4s until they get through.
pub fn persistent(chance: Chance) -> Policy<Call> {
  Policy { ..backoff(chance), keep_trying: true }
}

// Everything fails. A request is retried three times, and a query twice.
pub fn both_layers_down() -> List<Policy<Call>> {
  down = Chance.constant(1.0)
  [backoff(down), Policy { kind: :query, chance: down, delays: List.filled(2, Delay.exactly(1s)) }]
}
