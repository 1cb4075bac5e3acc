import ./span { end_of_time }

const hill: List<Piece> = [
  :flat(0.0, 10s),
  :slope(0.0, 8.0, 4s),
  :flat(20.0, 1s),
  :slope(8.0, 0.0, 5s),
]

test "a rate follows its pieces, and is zero before and after them" {
  rate = Rate.once(hill)
  expect [-1us, 0s, 10s, 20s, 31s].all(time => rate.at(time) == 0.0)
  expect rate.at(11s) == 2.0 and rate.at(17.5s) == 4.0

  // Where two pieces meet, the later one applies.
  expect rate.at(14s) == 20.0 and rate.at(15s) == 8.0
}

test "a slope is above zero everywhere but at its foot, however slight or long it is" {
  height = each(8.0, 5e-324)
  length = each(2us, 1h, end_of_time - 1us)
  rise = Rate.once([:slope(0.0, height, length)])
  expect rise.at(0s) == 0.0 and rise.at(1us) > 0.0
  fall = Rate.once([:slope(height, 0.0, length)])
  expect fall.at(length - 1us) > 0.0 and fall.at(length) == 0.0
}

test "a cycle repeats from the end of the opening" {
  rate = Rate(opening: [:flat(3.0, 7s)], cycle: hill)
  expect rate.at(7s - 1us) == 3.0 and rate.at(7s) == 0.0
  expect rate.at(7s + each(0, 1, 1_000_000_000) * 20s + 11s) == 2.0
}

expect Rate.constant(2.5).at(1000h) == 2.5
expect Rate.constant(2.5).at(-1s) == 0.0
expect Rate.repeating([]).at(1s) == 0.0

test "a rate that's out of range is refused" {
  bad = each(-1.0, F64.nan(), F64.infinity(), 1.1e100)
  expect Rate.constant(bad) fails :bad_rate(_)
  expect Rate.once([:slope(1.0, bad, 1s)]) fails :bad_rate(_)
  expect Rate.once([:slope(bad, 1.0, 1s)]) fails :bad_rate(_)
}

expect Rate.once([:flat(1.0, 0s)]) fails :piece_too_short(_)
expect Rate.once([:flat(1.0, -1s)]) fails :piece_too_short(_)
expect Rate.once([:slope(0.0, 1.0, 1us)]) fails :piece_too_short(_)
expect Rate.once([:flat(1.0, 1us)]) succeeds
expect Rate.once([:flat(1.0, end_of_time - 1s), :flat(1.0, 1s)]) fails :pieces_too_long
