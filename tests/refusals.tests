// Which feedback is refused, tried on the Model that a user builds.
import arrivals { Chance, Delay, Model, Policy, Rate, Source, Trigger }
import random

import ./helpers { Kind }

fn model_of(links: [(Kind, Kind, F64)]) -> Model<Kind> {
  triggers = links.map(((parent, child, strength)) => Trigger {
    parent,
    child,
    strength,
    delay: Delay.exactly(1s),
  })

  Model([Source { kind: Kind.visit, rate: Rate.constant(1.0) }], triggers)
}

test "a comment must provoke less than one comment" {
  expect model_of([(:comment, :comment, each(0.0, 0.5, 0.999_999_99))]) succeeds
  too_strong = each(0.999_999_999_1, 1.0, 1.5, F64.max_value())
  expect model_of([(:comment, :comment, too_strong)]) fails :runaway(["comment"])
}

test "triggers between the same kinds add up" {
  expect model_of([(:comment, :comment, 0.6), (:comment, :comment, 0.3)]) succeeds
  expect model_of([(:comment, :comment, 0.6), (:comment, :comment, 0.6)]) fails :runaway([
    "comment",
  ])
  expect model_of([
    (:comment, :comment, 0.7),
    (:comment, :comment, 0.2),
    (:comment, :comment, 0.1),
  ]) fails :runaway(["comment"])
  expect model_of([
    (:visit, :click, 1.0),
    (:click, :visit, 0.6),
    (:visit, :click, 1.0),
  ]) fails :runaway(["visit", "click"])
}

test "every strength counts in full, however large or small it is" {
  there = each(1e-300, 1e-12, 0.02, 3.0, 50.0, 1e12, 1e290)
  expect model_of([(:visit, :click, there), (:click, :visit, 0.99 / there)]) succeeds
  expect model_of([(:visit, :click, there), (:click, :visit, 1.01 / there)]) fails :runaway([
    "visit", "click",
  ])
}

test "a long loop is judged by all of its triggers" {
  weak = each(0, 150, 299)
  strength = each(0.99, 1.0)
  ring = List.filled_by(300, kind => Trigger {
    parent: kind,
    child: (kind + 1) % 300,
    strength: if kind == weak { strength } else { 1.0 },
    delay: Delay.exactly(0s),
  })

  if strength < 1.0 {
    expect Model<Int>([], ring) succeeds
  } else {
    expect Model<Int>([], ring) fails :runaway(kinds) and kinds.size == 300
  }
}

// An exact answer for three kinds whose strengths are in tenths, by the Hawkins-Simon condition:
// feedback dies out just when each leading minor of the identity minus the strengths is positive.
fn dies_out(links: [(Kind, Kind, Int)]) -> Bool {
  var m = [[10, 0, 0], [0, 10, 0], [0, 0, 10]]
  for (parent, child, tenths) in links { m[Int(parent)][Int(child)] -= tenths }
  determinant = m[0][0] * (m[1][1] * m[2][2] - m[1][2] * m[2][1])
    - m[0][1] * (m[1][0] * m[2][2] - m[1][2] * m[2][0])
    + m[0][2] * (m[1][0] * m[2][1] - m[1][1] * m[2][0])
  m[0][0] > 0 and m[0][0] * m[1][1] - m[0][1] * m[1][0] > 0 and determinant > 0
}

test "a model is refused just when it would grow, and the kinds that it names would" (seed: Int) {
  var rng = random.new(seed)
  for _ in 0..20 {
    links = List.filled_by(rng.below(9), _ => {
      most_tenths = if rng.chance(0.2) { 60 } else { 6 }
      (Kind.all[rng.below(3)], Kind.all[rng.below(3)], rng.between(0, most_tenths))
    })

    strengths = links.map(((parent, child, tenths)) => (parent, child, F64(tenths) / 10.0))
    if dies_out(links) {
      expect model_of(strengths).triggers.map(it => (it.parent, it.child, it.strength)) == strengths
    } else {
      expect model_of(strengths) fails :runaway(kinds)
        and not dies_out(links.filter(link => kinds.has(link.0.name) and kinds.has(link.1.name)))
    }
  }
}

// With a chance of 1, each attempt is made, so the counted strengths are still in tenths.
test "a model with policies is refused just when it would grow in an endless outage" (seed: Int) {
  var rng = random.new(seed)
  (chance, delay) = (Chance.constant(1.0), Delay.exactly(1s))
  policies = rng.sample(Kind.all, rng.below(4))
    .map(kind => Policy { kind, chance, delays: List.filled(rng.below(4), delay) })

  var triggers = List<Trigger<Kind>>(), links = List<(Kind, Kind, Int)>()
  for _ in 0..rng.below(9) {
    (parent, child, tenths) = (Kind.all[rng.below(3)], Kind.all[rng.below(3)], rng.below(6))
    on_success_only = rng.chance(0.3)
    triggers.push(Trigger { parent, child, strength: F64(tenths) / 10.0, delay, on_success_only })
    retries = policies.first_where(policy => policy.kind == parent)?.delays.size else 0
    links.push((parent, child, if on_success_only { tenths } else { tenths * (1 + retries) }))
  }

  if dies_out(links) {
    expect Model([], triggers, policies) succeeds
  } else {
    expect Model([], triggers, policies) fails :runaway(kinds)
      and not dies_out(links.filter(link => kinds.has(link.0.name) and kinds.has(link.1.name)))
  }
}

test "a home page that leads to 10,000 items, which each lead back to it, is judged in good time" {
  var triggers = List<Trigger<Int>>()
  for item in 1..=10_000 {
    triggers.push(Trigger { parent: 0, child: item, strength: 0.000_3, delay: Delay.exactly(1s) })
    triggers.push(Trigger { parent: item, child: 0, strength: 0.2, delay: Delay.exactly(1s) })
  }

  expect Model<Int>([], triggers) succeeds
}

type Layout = ring | hub | tree | grid | web

// The kinds that this one provokes. In each layout, all the kinds lead to each other.
fn neighbors(layout: Layout, kind: Int, count: Int, edit rng: random.Rng) -> List<Int> {
  match layout {
    :ring => [(kind + 1) % count]
    :hub => if kind == 0 { List.filled_by(count, other => other) } else { [0] }
    :tree => [kind / 2, 2 * kind, 2 * kind + 1].filter(other => other < count)
    :grid => [1, 100, count - 100, count - 1].map(step => (kind + step) % count)
    :web => [(kind + 1) % count, rng.below(count), rng.below(count)]
  }
}

// If each kind provokes `gain` events in all, each generation is that many times the last. Counting
// each kind in a unit of its own hides that without changing it. A judgment whose time grows with
// the cube of the kinds runs out of steps here.
test "a large loop with few triggers for each kind is judged rightly, in good time" (seed: Int) {
  var rng = random.new(seed), triggers = List<Trigger<Int>>()
  (layout, gain) = (each(Layout.all), each(0.9, 1.1))
  count = 10_000
  units = List.filled_by(count, _ => 1.0 + 9.0 * rng.float())
  for parent in 0..count {
    children = neighbors(layout, parent, count, edit rng)
    for child in children {
      strength = gain / F64(children.size) * units[parent] / units[child]
      triggers.push(Trigger { parent, child, strength, delay: Delay.exactly(1s) })
    }
  }

  if gain < 1.0 {
    expect Model<Int>([], triggers) succeeds
  } else {
    expect Model<Int>([], triggers) fails :runaway(kinds) and kinds.size == count
  }
}

// The loop would die out, but for a group whose kinds each provoke one or more events of the group.
// They may do that by several triggers, or only with their retries.
test "a large loop that holds a group which sustains itself is refused in good time" (seed: Int) {
  var rng = random.new(seed), triggers = List<Trigger<Int>>(), policies = List<Policy<Int>>()
  (layout, group_size) = (each(Layout.all), each(1, 2, 500))
  (count, delay) = (10_000, Delay.exactly(1s))
  for parent in 0..count {
    children = neighbors(layout, parent, count, edit rng)
    for child in children {
      triggers.push(Trigger { parent, child, strength: 0.5 / F64(children.size), delay })
    }
  }

  ways: List<List<F64>> = [[1.0], [0.7, 0.2, 0.1], [1.0 / 3.0; 3], [1.02], [0.5]]
  group = rng.sample(List.filled_by(count, kind => kind), group_size)
  for parent in group {
    strengths = ways[rng.below(ways.size)]
    for strength in strengths {
      triggers.push(Trigger { parent, child: group[rng.below(group_size)], strength, delay })
    }

    if strengths == [0.5] {
      policies.push(Policy { kind: parent, chance: Chance.constant(1.0), delays: [delay] })
    }
  }

  rng.shuffle(edit triggers)
  first_named = Set.of(triggers.flat_map(it => [it.parent, it.child])).map(kind => "{kind}")
  expect Model([], triggers, policies) fails :runaway(kinds) and kinds == first_named
}
