// Users keep a seed to repeat a load test, so a change to the package mustn't change its run.
import arrivals { Batch, Chance, Delay, Events, Model, Policy, Rate, Source, Trigger }
import random

import ./helpers { Kind, run }

test "a model without policies gives the runs that it always has" {
  sources = [
    Source { kind: Kind.visit, rate: Rate.constant(5.0), batch: Batch.between(1, 3) },
    Source { kind: Kind.click, rate: Rate.repeating([:slope(0.0, 9.0, 7s)]) },
  ]

  triggers: List<Trigger<Kind>> = [
    Trigger { parent: :visit, child: :click, strength: 1.5, delay: Delay.between(1s, 5s) },
    Trigger { parent: :visit, child: :comment, strength: 0.2, delay: Delay.exactly(0s) },
    Trigger { parent: :click, child: :visit, strength: 0.4, delay: Delay.exponential(2s) },
  ]

  // The later runs also depend on how many numbers the earlier ones took from the generator.
  var rng = random.new(7)
  last_events = List.filled_by(3, _ => {
    event = Model(sources, triggers).events(edit rng).get(5000) else panic("the run ended")
    "{event.time.micros()} {event.kind} {event.cause} {event.root} {event.generation}"
  })

  expect last_events == [
    "71928812 visit provoked(4560, 2) 3297 8",
    "68238598 visit spontaneous(0) 5000 0",
    "67741348 click provoked(4825, 0) 2514 15",
  ]
}

test "a model whose policies give up gives the runs that it always has" {
  sources = [Source { kind: Kind.visit, rate: Rate.constant(5.0), batch: Batch.between(1, 3) }]
  echo = Trigger<Kind> { parent: :click, child: :visit, strength: 0.1, delay: Delay.exactly(0s) }
  triggers = [
    Trigger { parent: Kind.visit, child: :click, strength: 0.5, delay: Delay.between(1s, 5s) },
    Trigger { ..echo, on_success_only: true },
  ]

  policies: List<Policy<Kind>> = [
    Policy {
      kind: :visit,
      chance: Chance.repeating([:slope(0.0, 1.0, 7s), :flat(1.0, 9s)]),
      delays: [Delay.exactly(1s), Delay.between(1s, 3s), Delay.exponential(2s)],
    },
    Policy { kind: :click, chance: Chance.constant(0.5), delays: [Delay.between(0s, 1s)] },
  ]

  var rng = random.new(7)
  last_events = List.filled_by(3, _ => {
    event =
      Model(sources, triggers, policies).events(edit rng).get(5000) else panic("the run ended")
    "{event.time.micros()} {event.kind} {event.cause} {event.root} {event.attempt} {event.failed}"
  })

  expect last_events == [
    "93321838 click retry(4929, 1) 4708 2 true",
    "97114171 visit spontaneous(0) 5000 1 true",
    "87803057 visit spontaneous(0) 5000 1 true",
  ]
}

test "a model whose chances are 0 for only part of the time gives the runs that it always has" {
  rate = Rate.constant(5.0)
  sources = Kind.all.map(kind => Source { kind, rate })
  delays: List<Delay> = [Delay.between(1s, 3s)]
  policies: List<Policy<Kind>> = [
    Policy { kind: :visit, chance: Chance.constant(0.5), delays, keep_trying: true },
    Policy { kind: :click, chance: Chance.once([:flat(0.0, 60s), :flat(1.0, 30s)]), delays },
    Policy { kind: :comment, chance: Chance([:flat(0.0, 1h)], [:slope(0.0, 5e-324, 1s)]) },
  ]

  var rng = random.new(7)
  event = Model(sources, [], policies).events(edit rng).get(5000) else panic("the run ended")
  expect "{event.time.micros()} {event.kind} {event.cause} {event.root} {event.failed}"
    == "247448645 comment spontaneous(2) 5000 false"
}

type Page = home | item(Int)

test "kinds that differ only in the value that they hold are kept apart" {
  model = Model<Page>(
    [
      Source { kind: :item(1), rate: Rate.constant(2.0) },
      Source { kind: :item(2), rate: Rate.constant(3.0), batch: Batch.exactly(2) },
    ],
    [Trigger { parent: :item(1), child: :item(2), strength: 5.0, delay: Delay.exactly(1s) }],
  )

  expect [1, 2, 3].map(n => model.expected_spontaneous(0s, 10s, kind: :item(n)))
    == [20.0, 60.0, 0.0]
  expect model.expected_spontaneous(0s, 10s) == 80.0

  var events = run(model, seed: 7)
  all = events.until(10s)
  families = all.filter_map(event => (all[try event.parent()].kind, event.kind))
  expect all.size == 145 and families == List.filled(71, (Page.item(1), Page.item(2)))
}

// It has batches, a success-only trigger and clients that keep trying.
fn run_of_everything() -> Events<Text> {
  source = Source<Text> { kind: "request", rate: Rate.constant(10.0), batch: Batch.exactly(3) }
  trigger = Trigger<Text> {
    parent: "request",
    child: "query",
    strength: 2.0,
    delay: Delay.exponential(1s),
    on_success_only: true,
  }

  policy = Policy<Text> {
    kind: "request",
    chance: Chance.once([:flat(0.5, 5s), :flat(1.0, 5s)]),
    delays: [Delay.exactly(1s), Delay.between(1s, 3s)],
    keep_trying: true,
  }

  run(Model([source], [trigger], [policy]), seed: 7)
}

test "a model whose clients keep trying gives the run that it always has" {
  var events = run_of_everything()
  all = events.until(20s)
  expect all.size == 2290 and all.last()?.time == 19_994_429us
  expect all.count(event => event.parent() is none) == 603
  expect all.count(event => event.cause is :retry(_, _)) == 535
  expect all.count(event => event.kind == "query") == 1152
  expect all.count(event => event.failed) == 535
  expect all.map(event => event.attempt).max() == 8
}

test "a copy that's made inside a batch, with retries waiting, goes on as the original does" {
  var whole = run_of_everything(), original = run_of_everything()
  all = whole.until(20s)
  for id in 0..591 { expect original.next() == all[id] }

  var copied = copy original
  rest = copied.until(20s)
  expect rest.size == 1699 and rest == all[591..] and original.until(20s) == rest

  expect all[590..593].all(event => event.cause == :spontaneous(0) and event.time == all[590].time)
  expect rest.any(event => event.cause is :retry(parent, _) and parent < 591)
}
