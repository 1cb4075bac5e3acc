// What a user is told when their description of traffic has a mistake, or several.
import arrivals { Batch, Chance, Delay, Model, Piece, Policy, Problem, Rate, Source, Trigger }

fn refusal<T: Owned>(describe: fn() -> T fails Problem) -> Text {
  _ = describe() catch problem { return "{problem}" }
  panic("it was accepted")
}

fn provokes(parent: Text, child: Text, strength: F64) -> Trigger<Text> {
  Trigger { parent, child, strength, delay: Delay.exactly(1s) }
}

test "a refusal says what's wrong" {
  expect refusal(() => Rate.constant(-1.0))
    == "a rate must be from 0 to 1e100 per second, and not -1"
  expect refusal(() => Rate.once([:flat(1.0, 0s)]))
    == "a piece must last at least 1us, or 2us if it slopes, and not 0s"
  expect refusal(() => Rate.once([:flat(1.0, 350_400_000 * 1h)]))
    == "the pieces last longer than a Duration can hold, which is about 36,000 years"
  expect refusal(() => Batch.exactly(0)) == "a batch must have at least 1 event, and not 0"
  expect refusal(() => Batch.weighted([]))
    == "a batch's weights can't be negative, and their total must be finite and above 0"
  expect refusal(() => Delay.exactly(-1s)) == "a delay can't be negative, as -1s is"
  expect refusal(() => Model([], [provokes("a", "b", -0.5)]))
    == "a trigger's strength must be finite and at least 0, and not -0.5"
}

test "a range that's reversed and out of bounds is refused for its low end" {
  expect Batch.between(0, -1) fails :bad_batch_size(0)
  expect Delay.between(-1s, -2s) fails :negative_delay(named) and named == -1s
}

test "a rate is refused for its first bad piece, and a chance for a bad height before all else" {
  opening: List<Piece> = [:flat(0.5, 0s)]
  expect Rate(opening, [:flat(-2.0, 1s)]) fails :piece_too_short(named) and named == 0s
  expect Chance(opening, [:flat(2.0, 1s)]) fails :bad_chance(named) and named == 2.0
}

test "a model is refused for a bad strength, then for its first bad policy, and then for a loop" {
  echo = provokes("c", "c", 2.0)
  (chance, delay) = (Chance.constant(1.0), Delay.exactly(1s))
  a = Policy<Text> { kind: "a", chance, delays: [delay], keep_trying: true }
  b = Policy<Text> { kind: "b", chance, keep_trying: true }

  expect Model([], [echo], [a, b]) fails :endless_retries("a")
  expect Model([], [echo], [b, a]) fails :no_delay_to_repeat("b")
  expect Model([], [echo]) fails :runaway(["c"])

  triggers = [echo, provokes("c", "d", -1.0)]
  expect Model([], triggers, [a, b]) fails :bad_strength(named) and named == -1.0
}

test "a loop is named in the order of the triggers, even one with no strength, and not the sources" {
  kinds: List<Text> = ["a", "b", "c"]
  sources = kinds.map(kind => Source { kind, rate: Rate.constant(1.0) })
  ring: List<Trigger<Text>> = [
    provokes("a", "b", 1.0),
    provokes("b", "c", 1.0),
    provokes("c", "a", 1.0),
  ]

  expect Model(sources, [provokes("c", "b", 0.0)] + ring) fails :runaway(["c", "b", "a"])
  expect Model(sources, ring) fails :runaway(["a", "b", "c"])
}
