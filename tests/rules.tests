// The rules that every run must keep, tried on random models.
import arrivals { Batch, Chance, Delay, Event, Model, Piece, Policy, Rate, Source, Trigger }
import parallel
import random

import ./helpers { Kind, run }

fn random_kind(edit rng: random.Rng) -> Kind { Kind.all[rng.below(Kind.all.size)] }

fn random_pieces(edit rng: random.Rng, unit: Duration) -> List<Piece> {
  per_unit = 1.0 / unit.float_seconds()
  List.filled_by(
    rng.below(4),
    _ => Piece.slope(
      from: F64(rng.below(2)) * per_unit,
      to: F64(rng.below(3)) * per_unit,
      length: unit * rng.between(2, 5),
    ),
  )
}

fn random_chances(edit rng: random.Rng, unit: Duration) -> List<Piece> {
  List.filled_by(rng.below(4), _ => {
    Piece.slope(F64(rng.below(3)) / 2.0, F64(rng.below(3)) / 2.0, unit * rng.between(2, 5))
  })
}

// The k-th delay is from k - 1 to k units.
fn random_policy(edit rng: random.Rng, kind: Kind, unit: Duration) -> Policy<Kind> {
  Policy {
    kind,
    chance: Chance(random_chances(edit rng, unit), random_chances(edit rng, unit)),
    delays: List.filled_by(rng.below(4), i => Delay.between(unit * i, unit * (i + 1))),
  }
}

// With a unit of 1us, ties and the edges of pieces come up all the time.
fn random_model(edit rng: random.Rng, unit: Duration) -> Model<Kind> {
  sources = List.filled_by(rng.between(1, 3), _ => Source {
    kind: random_kind(edit rng),
    rate: Rate(random_pieces(edit rng, unit), random_pieces(edit rng, unit)),
    batch: Batch.between(1, rng.between(1, 3)),
  })

  policies = rng.sample(Kind.all, rng.below(4)).map(kind => random_policy(edit rng, kind, unit))
  most_attempts = 1 + (policies.map(policy => policy.delays.size).max() else 0)

  // The strengths add up to less than 1, even with retries, so the model is never refused
  // unless a policy keeps trying.
  count = rng.below(5)
  triggers = List.filled_by(count, _ => Trigger {
    parent: random_kind(edit rng),
    child: random_kind(edit rng),
    strength: 0.9 / F64(count * most_attempts),
    on_success_only: rng.chance(0.3),
    delay: if rng.chance(0.5) {
      Delay.exponential(unit)
    } else {
      Delay.between(0s, unit * rng.below(3))
    },
  })

  var model = Model(sources, triggers, policies)
  for index in 0..policies.size {
    var marked = copy model.policies
    marked[index].keep_trying = rng.chance(0.5)
    model = Model(sources, triggers, marked) catch e {
      expect marked[index].keep_trying
      expect e is :no_delay_to_repeat(_) | :endless_retries(_) | :runaway(_)
      continue
    }
  }

  model
}

fn expect_true_story(model: Model<Kind>, all: [Event<Kind>], event: Event<Kind>) {
  match event.cause {
    :spontaneous(index) => {
      source = model.sources[index]
      expect source.rate.at(event.time) > 0.0
      expect source.rate.expected(event.time, event.time + 1us) > 0.0
      expect (event.kind, event.root, event.generation) == (source.kind, event.id, 0)
      expect event.attempt == 1
    }
    :provoked(id, index) => {
      (parent, trigger) = (all[id], model.triggers[index])
      expect parent.id < event.id and parent.time <= event.time
      expect (parent.kind, event.kind) == (trigger.parent, trigger.child)
      expect (event.root, event.generation) == (parent.root, parent.generation + 1)
      expect event.attempt == 1 and not (parent.failed and trigger.on_success_only)
    }
    :retry(id, index) => {
      parent = all[id]
      expect parent.id < event.id and parent.time <= event.time
      expect parent.kind == event.kind and model.policies[index].kind == event.kind
      expect (event.root, event.generation) == (parent.root, parent.generation + 1)
      expect event.attempt == parent.attempt + 1
    }
  }
}

// Within one microsecond, spontaneous events come first, by source, and then children, by parent.
fn place_in_order(event: Event<Kind>) -> (Duration, Int, Int) {
  match event.cause {
    :spontaneous(source) => (event.time, 0, source)
    :provoked(parent, _) | :retry(parent, _) => (event.time, 1, parent)
  }
}

test "events are in order, and each has a possible cause" (seed: Int) {
  var rng = random.new(seed)
  unit = each(1us, 1s, 1_000_000h)
  model = random_model(edit rng, unit)
  var events = run(model, seed)
  all = events.until(unit * 40)
  expect all.map(event => event.time).is_sorted()
  expect all.map(event => place_in_order(event)).is_sorted()
  for index, event in all {
    expect event.id == index
    expect_true_story(model, all, event)
  }
}

test "just the failures that have retries left are retried, once, and in time" (seed: Int) {
  var rng = random.new(seed)
  unit = each(1us, 1s, 1_000_000h)
  model = random_model(edit rng, unit)
  var events = run(model, seed)
  all = events.until(unit * 40)
  retries = all.filter(event => event.cause is :retry(_, _)).group_by(event => event.parent())
  for event in all {
    policy = model.policies.first_where(policy => policy.kind == event.kind)
    chance = policy?.chance.at(event.time) else 0.0
    expect if event.failed { chance > 0.0 } else { chance < 1.0 }

    waits = (retries.get(some(event.id)) else []).map(retry => retry.time - event.time)
    listed = policy?.delays.size else 0
    longest = unit * min(event.attempt, listed)
    if not event.failed or (event.attempt > listed and policy?.keep_trying != true) {
      expect waits.is_empty()
    } else if event.time + longest < unit * 40 {
      expect waits is [wait] and longest - unit <= wait <= longest
    }
  }
}

// Each event, with the kind of a retry's policy in place of its index.
fn story(model: Model<Kind>, seed: Int, end: Duration) -> List<(Event<Kind>, Kind?)> {
  var events = run(model, seed)
  events.until(end).map(event => match event.cause {
    :retry(parent, index) =>
      (Event { ..event, cause: :retry(parent, 0) }, some(model.policies[index].kind))
    else => (event, none)
  })
}

fn zero_pieces(edit rng: random.Rng, unit: Duration) -> List<Piece> {
  List.filled_by(rng.below(3), _ => {
    (zero, length) = ([0.0, -0.0][rng.below(2)], unit * rng.between(1, 5))
    if rng.chance(0.5) { Piece.flat(zero, length) } else { Piece.slope(zero, 0.0, length) }
  })
}

test "policies whose chance is always 0 change no event, wherever they're listed" (seed: Int) {
  var rng = random.new(seed)
  unit = each(1us, 1s)
  for _ in 0..10 {
    model = random_model(edit rng, unit)
    var policies = copy model.policies
    for kind in Kind.all {
      if policies.any(policy => policy.kind == kind) { continue }
      chance = Chance(zero_pieces(edit rng, unit), zero_pieces(edit rng, unit))
      delays = random_policy(edit rng, kind, unit).delays
      keep_trying = not delays.is_empty() and rng.chance(0.5)
      policies.insert(rng.below(policies.size + 1), Policy { kind, chance, delays, keep_trying })

      more = Model(model.sources, model.triggers, policies)
      expect story(more, seed, unit * 40) == story(model, seed, unit * 40)
    }
  }
}

type End = Int where -2 <= it <= 40
type Read = one | one_before(End) | window(End)

test "any way of reading gives the same events as reading once" (seed: Int, reads: List<Read>) {
  var rng = random.new(seed)
  unit = each(1us, 1s)
  model = random_model(edit rng, unit)
  var in_parts = run(model, seed), at_once = run(model, seed), seen = List<Event<Kind>>()
  for read in reads {
    match read {
      :one => if in_parts.next() is some(event) { seen.push(event) }
      :one_before(end) => if in_parts.next_before(unit * end) is some(event) { seen.push(event) }
      :window(end) => seen.append(in_parts.until(unit * end))
    }
  }

  end = max(unit * 40, (seen.last()?.time else 0s) + 1us)
  expect seen + in_parts.until(end) == at_once.until(end)
}

test "runs that share a model's rates and chances can be read at the same time" (seed: Int) {
  var rng = random.new(seed)
  model = random_model(edit rng, 1s)
  seeds = List.filled_by(8, i => i)
  expect parallel.map(seeds, it => story(model, it, 40s)) == seeds.map(it => story(model, it, 40s))
}
