// Users keep a seed to repeat a load test, so a change to the package mustn't change its run.
import arrivals { Batch, Delay, Model, Rate, Source, Trigger }
import random

import ./helpers { Kind }

test "a model without policies gives the runs that it always has" {
  sources = [
    Source { kind: Kind.visit, rate: Rate.constant(5.0), batch: Batch.between(1, 3) },
    Source { kind: Kind.click, rate: Rate.repeating([:slope(0.0, 9.0, 7s)]) },
  ]

  triggers: List<Trigger<Kind>> = [
    Trigger { parent: :visit, child: :click, strength: 1.5, delay: Delay.between(1s, 5s) },
    Trigger { parent: :visit, child: :retry, strength: 0.2, delay: Delay.exactly(0s) },
    Trigger { parent: :click, child: :visit, strength: 0.4, delay: Delay.exponential(2s) },
  ]

  // The later runs also depend on how many numbers the earlier ones took from the generator.
  var rng = random.new(7)
  last_events = List.filled_by(3, _ => {
    event = Model(sources, triggers).events(edit rng).get(5000) else panic("the run ended")
    "{event.time.micros()} {event.kind} {event.cause} {event.root} {event.generation}"
  })

  expect last_events == [
    "71928812 visit provoked(4560, 2) 3297 8",
    "68238598 visit spontaneous(0) 5000 0",
    "67741348 click provoked(4825, 0) 2514 15",
  ]
}
