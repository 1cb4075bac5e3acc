import random

import ./time { end_of_time }

const outage: List<Piece> = [:flat(0.0, 60s), :flat(1.0, 30s)]

test "a chance follows its pieces, and is zero after those that don't repeat" {
  times = [60s - 1us, 60s, 90s - 1us, 90s, 150s]
  expect times.map(time => Chance.once(outage).at(time)) == [0.0, 1.0, 1.0, 0.0, 0.0]
  expect times.map(time => Chance.repeating(outage).at(time)) == [0.0, 1.0, 1.0, 0.0, 1.0]
  expect Chance(opening: outage, cycle: [:slope(0.0, 1.0, 4s)]).at(95s) == 0.25
  expect Chance.constant(0.3).at(each(0s, 1h, end_of_time - 1us)) == 0.3
}

test "a slope down from 1 starts at exactly 1, however it rounds" (seed: Int) {
  var rng = random.new(seed)
  to = rng.float().powi(rng.between(1, 60))
  expect Chance.once([:slope(1.0, to, each(3us, 7s, end_of_time - 1us))]).at(0s) == 1.0
}

test "the peak is the greatest height that's named, even if it's never reached" {
  pieces: List<Piece> = [:flat(0.2, 1h), :slope(0.0, 0.7, 2us), :flat(0.1, 1h)]
  expect Chance(pieces, [:flat(0.3, 1s)]).peak == 0.7
  expect Chance([:flat(0.3, 1s)], pieces).peak == 0.7
  expect Chance.once([:slope(0.6, 0.0, 1s)]).peak == 0.6
  expect Chance.once([]).peak == 0.0
}

test "a height that isn't from 0 to 1 is refused" {
  bad = each(1.01, -0.1, F64.nan(), F64.infinity(), 1.0 + F64.epsilon())
  expect Chance.constant(bad) fails :bad_chance(named) and named.bits() == bad.bits()
  expect Chance.once(outage + [:slope(bad, 1.0, 1s)]) fails :bad_chance(_)
  expect Chance(outage, [:slope(1.0, bad, 1s)]) fails :bad_chance(_)
}

expect Chance.once([:slope(0.0, 2.0, 1s)]) fails :bad_chance(named) and named == 2.0
expect Chance.once([:flat(0.5, 0s)]) fails :piece_too_short(_)
expect Chance.once([:slope(0.0, 1.0, 1us)]) fails :piece_too_short(_)
expect Chance.repeating([:flat(0.5, end_of_time)]) fails :pieces_too_long
expect "{Problem.bad_chance(1.01)}" == "a chance of failing must be from 0 to 1, and not 1.01"
