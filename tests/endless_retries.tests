// A client that keeps trying and never gets through is feedback that would grow forever.
import arrivals { Chance, Delay, Model, Piece, Policy, Problem }
import random

import ./helpers { run }
import ./service { Call, outage, requests }

// Whether a client is refused if it keeps trying with this as its last delay.
fn is_refused(chance: Chance, last: Delay) -> Bool {
  policy = Policy { kind: Call.request, chance, delays: [Delay.exactly(1s), last] }
  expect Model([], [], [policy]) succeeds

  _ = Model([], [], [Policy { ..policy, keep_trying: true }]) catch :endless_retries(kind) {
    expect kind == "request"
    return true
  }

  false
}

expect "{Problem.endless_retries("request")}"
  == "the retries of request would grow forever, since its last delay can keep them where every attempt fails"

test "an outage that never ends is refused, whatever the delay" {
  delay = each(Delay.exactly(4s), Delay.between(2s, 6s), Delay.exponential(1s), Delay.exactly(0s))
  expect is_refused(Chance.constant(1.0), delay)
  expect is_refused(Chance([:flat(0.0, 60s)], [:flat(1.0, 1s), :slope(1.0, 1.0, 2s)]), delay)
  expect not is_refused(Chance.constant(each(0.0, 0.5, 1.0 - F64.epsilon() / 2.0)), delay)
}

test "an outage that ends is accepted, however long it is, and however brief the recovery" {
  delay = each(Delay.exactly(1us), Delay.between(0s, 1us), Delay.exponential(1us))
  expect not is_refused(Chance.once([:flat(1.0, 1_000_000h)]), delay)
  expect not is_refused(Chance([:flat(1.0, 1h)], [:flat(0.5, 1h)]), delay)
  expect not is_refused(Chance.repeating([:flat(1.0, 1_000_000h), :flat(0.5, 1us)]), delay)
}

test "a client that doesn't wait is refused if it could ever be sure to fail" {
  no_wait = each(Delay.exactly(0s), Delay.between(0s, 0s), Delay.exponential(0s))
  expect is_refused(outage(), no_wait)
  expect is_refused(Chance.once([:slope(1.0, 0.0, 10s)]), no_wait)
  expect is_refused(Chance.repeating([:flat(0.0, 1h), :flat(1.0, 1us)]), no_wait)

  // A slope up to 1 ends before it gets there, unless it's rounded up.
  expect not is_refused(Chance.once([:slope(0.0, 1.0, 10s)]), no_wait)
  expect is_refused(Chance.once([:slope(1.0 - F64.epsilon(), 1.0, 10s)]), no_wait)
}

test "only the last delay has to wait" {
  delays = [Delay.exactly(0s), Delay.exactly(1s)]
  policy = Policy { kind: Call.request, chance: outage(), delays, keep_trying: true }
  all = run(Model([requests(10.0, 100s)], [], [policy]), seed: 1).list()
  expect all.any(event => event.attempt > 30)
  expect all.count(event => not event.failed) == all.count(event => event.parent() is none)
}

test "an exact delay is refused if it keeps in step with an outage that repeats" {
  each_minute = Chance.repeating([:flat(0.0, 50s), :flat(1.0, 10s)])
  expect is_refused(each_minute, Delay.exactly(each(1m, 2m, 1h)))
  expect not is_refused(each_minute, Delay.exactly(each(4s, 30s, 59s, 90s, 1m + 1us)))
  expect not is_refused(each_minute, Delay.between(1m, 1m + 1us))

  // Every other attempt misses one outage, and meets the other.
  twice = Chance.repeating([:flat(0.0, 20s), :flat(1.0, 10s), :flat(0.0, 29s), :flat(1.0, 1s)])
  expect is_refused(twice, Delay.exactly(30s))
}

// The plain version, which follows a client from each microsecond through every wait that it could
// draw. It's for an opening and a cycle that are this many microseconds long.
fn can_be_trapped(chance: Chance, opening: Int, cycle: Int, low: Int, high: Int) -> Bool {
  end = opening + cycle
  var can_succeed = List.filled_by(end, time => chance.at(time * 1us) < 1.0)
  for _ in 0..end {
    for time in 0..end {
      for next in time + low..=time + high {
        if can_succeed[if next < end { next } else { opening + (next - opening) % cycle }] {
          can_succeed[time] = true
        }
      }
    }
  }

  can_succeed.has(false)
}

// Some pieces that are mostly 1, and how many microseconds they last.
fn random_outages(edit rng: random.Rng) -> (List<Piece>, Int) {
  heights = [0.0, 0.5, 1.0 - F64.epsilon() / 2.0, 1.0, 1.0, 1.0]
  lengths = List.filled_by(rng.below(5), _ => rng.between(1, 6))
  pieces = lengths.map(length => {
    from = heights[rng.below(heights.size)]
    to = if length > 1 and rng.chance(0.4) { heights[rng.below(heights.size)] } else { from }
    Piece.slope(from, to, length * 1us)
  })

  (pieces, lengths.sum())
}

test "it refuses just the clients that could be trapped" (seed: Int) {
  var rng = random.new(seed)
  ((opening, opening_length), (cycle, cycle_length)) =
    (random_outages(edit rng), random_outages(edit rng))
  chance = Chance(opening, cycle)

  // With no cycle, the chance is as if a microsecond of 0 repeated.
  period = max(cycle_length, 1)
  for low in 0..=period + 1 {
    high = low + if rng.chance(0.2) { rng.between(1, 2) } else { 0 }
    expect is_refused(chance, Delay.between(low * 1us, high * 1us))
      == can_be_trapped(chance, opening_length, period, low, high)
  }
}
