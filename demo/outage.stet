// The outage that README.md shows.
import arrivals { Chance, Delay, Model, Policy, Rate, Source, Trigger }
import random

type Kind = request | query

fn main() {
  // Every request fails from 60s until 90s. A client tries three more times, backing off.
  outage = Chance.once([:flat(0.0, 60s), :flat(1.0, 30s)])
  backoff = [1s, 2s, 4s].map(wait => Delay.exactly(wait))

  model = Model<Kind>(
    sources: [Source { kind: :request, rate: Rate.constant(100.0) }],
    triggers: [
      Trigger { parent: :request, child: :query, strength: 2.0, delay: Delay.exactly(5ms) },
    ],
    policies: [Policy { kind: :request, chance: outage, delays: backoff }],
  )

  var rng = random.new(7)
  var events = model.events(edit rng)
  for end in 15..=120 by 15 {
    window = events.until(end * 1s)
    failed = window.count(event => event.failed)
    retries = window.count(event => event.attempt > 1)
    queries = window.count(event => event.kind == :query)
    Console.print("until {end}s: {failed} failed, {retries} retries, {queries} queries")
  }
}
