import ./time { end_of_time }

const hill: List<Piece> = [
  :flat(0.0, 10s),
  :slope(0.0, 8.0, 4s),
  :flat(20.0, 1s),
  :slope(8.0, 0.0, 5s),
]

test "a rate follows its pieces, and is zero before and after them" {
  rate = Rate.once(hill)
  expect [-1us, 0s, 10s, 20s, 31s].all(time => rate.at(time) == 0.0)
  expect rate.at(11s) == 2.0 and rate.at(17.5s) == 4.0

  // Where two pieces meet, the later one applies.
  expect rate.at(14s) == 20.0 and rate.at(15s) == 8.0
}

test "a slope is above zero everywhere but at its foot, however slight or long it is" {
  height = each(8.0, 5e-324)
  length = each(2us, 1h, end_of_time - 1us)
  rise = Rate.once([:slope(0.0, height, length)])
  expect rise.at(0s) == 0.0 and rise.at(1us) > 0.0
  fall = Rate.once([:slope(height, 0.0, length)])
  expect fall.at(length - 1us) > 0.0 and fall.at(length) == 0.0
}

test "a cycle repeats from the end of the opening" {
  rate = Rate(opening: [:flat(3.0, 7s)], cycle: hill)
  expect rate.at(7s - 1us) == 3.0 and rate.at(7s) == 0.0
  expect rate.at(7s + each(0, 1, 1_000_000_000) * 20s + 11s) == 2.0
}

expect Rate.constant(2.5).at(1000h) == 2.5
expect Rate.constant(2.5).at(-1s) == 0.0
expect Rate.repeating([]).at(1s) == 0.0

test "a rate that's out of range is refused" {
  bad = each(-1.0, F64.nan(), F64.infinity(), 1.1e100)
  expect Rate.constant(bad) fails :bad_rate(_)
  expect Rate.once([:slope(1.0, bad, 1s)]) fails :bad_rate(_)
  expect Rate.once([:slope(bad, 1.0, 1s)]) fails :bad_rate(_)
}

expect Rate.once([:flat(1.0, 0s)]) fails :piece_too_short(_)
expect Rate.once([:flat(1.0, -1s)]) fails :piece_too_short(_)
expect Rate.once([:slope(0.0, 1.0, 1us)]) fails :piece_too_short(_)
expect Rate.once([:flat(1.0, 1us)]) succeeds
expect Rate.once([:flat(1.0, end_of_time - 1s), :flat(1.0, 1s)]) fails :pieces_too_long

test "the expected number is the area under the rate" {
  rate = Rate.once(hill)
  expect rate.expected(10s, 14s) == 16.0 and rate.expected(11s, 12s) == 3.0
  expect rate.expected(13s, 17.5s) == 7.0 + 20.0 + 15.0
  expect rate.expected(-end_of_time, end_of_time) == 56.0
  expect rate.expected(-5s, 10s) == 0.0 and rate.expected(20s, 1h) == 0.0
}

test "an empty or reversed window expects nothing" {
  rate = Rate(opening: hill, cycle: hill)
  from = each(12s, 32s, 92s)
  expect rate.expected(from, from - each(0s, 1s, 30s)) == 0.0
}

test "nothing is expected at the foot of a slope, and its total is still whole" {
  rate = Rate.once([:slope(0.0, 4e6, 2us)])
  expect rate.expected(0s, 1us) == 0.0 and rate.expected(1us, 2us).is_near(4.0, 1e-12)
}

test "a quiet window is accurate after a busy one, and far in the future" {
  rate = Rate.repeating([:flat(1e100, 1s), :flat(0.25, 1s)])
  start = each(0, 500_000_000_000) * 2s
  expect rate.expected(start + 1s, start + 2s) == 0.25
  expect rate.expected(0s, end_of_time).is_finite()
}

type Level = Int where 0 <= it <= 3
type Seconds = Int where 1 <= it <= 4
type Sketch = List<(Level, Level, Seconds)> where it.size <= 4
type Second = Int where -3 <= it <= 60

// The mean rate in each second of a sketch.
fn each_second(sketch: Sketch) -> List<F64> {
  sketch.flat_map(((from, to, seconds)) => {
    List.filled_by(seconds, i => F64(from) + F64(to - from) * (F64(i) + 0.5) / F64(seconds))
  })
}

fn pieces_of(sketch: Sketch) -> List<Piece> {
  sketch.map(((from, to, seconds)) => Piece.slope(F64(from), F64(to), seconds * 1s))
}

test "a rate agrees with a list of its seconds" (
  opening: Sketch,
  cycle: Sketch,
  from: Second,
  to: Second,
) {
  var seconds = each_second(opening)
  for _ in 0..60 {
    seconds.append(if cycle.is_empty() { [0.0] } else { each_second(cycle) })
  }

  rate = Rate(pieces_of(opening), pieces_of(cycle))
  var sum = 0.0
  for second in max(from, 0)..to {
    expect rate.at(second * 1s + 500ms).is_near(seconds[second], 1e-12)
    sum += seconds[second]
  }

  expect rate.expected(from * 1s, to * 1s).is_near(sum, 1e-9)
}

fn times_after(rate: Rate, areas: [F64]) -> List<Duration?> {
  var position = Position.start()
  areas.map(area => rate.advance(edit position, area))
}

test "a step of no area never lands where the rate is zero" {
  expect times_after(Rate.repeating(hill), [0.0, 56.0]) == [10s + 1us, 30s + 1us]
}

test "a step that ends just short of a span's end stays inside it" {
  rate = Rate.once([:slope(each(0.0, 3.0), each(0.0, 3.0), end_of_time - 1us)])
  total = rate.expected(0s, end_of_time)
  if total > 0.0 {
    expect times_after(rate, [total.nextafter(0.0)]) is [some(time)] and rate.at(time) > 0.0
  }
}

test "a step skips any number of laps at once" {
  rate = Rate.repeating([:flat(0.0, 1s), :flat(0.5.powi(30), 1s)])
  expect times_after(rate, [64.0]) == [(1 << 36) * 2s + 1s]
}

test "there's no time for an area that never comes" {
  expect times_after(Rate.once(hill), [56.0]) == [none]
  expect times_after(Rate.constant(each(0.0, 5e-324, 1e-30, 1e-13)), [1.0]) == [none]
}

test "slopes of any height have the same shape" {
  height = each(1e-300, 1.0, 1e100)
  rate = Rate.once([:slope(0.0, height, 2s)])
  expect times_after(rate, [height / 4.0]) is [some(time)] and (time - 1s).abs() <= 1us
}

test "advancing undoes `expected`" (opening: Sketch, cycle: Sketch, steps: List<u8>) {
  rate = Rate(pieces_of(opening), pieces_of(cycle))
  var position = Position.start(), area = 0.0
  for step in steps {
    area += F64(step) / 8.0
    time = rate.advance(edit position, F64(step) / 8.0) else {
      expect rate.expected(0s, end_of_time) <= area + 1e-9
      return
    }

    expect rate.at(time) > 0.0
    expect rate.expected(0s, time) - 1e-9 <= area <= rate.expected(0s, time + 1us) + 1e-9
  }
}
