// A rate over all of time: an opening that's played once, and then a cycle that repeats.

import ./problem { Problem }
import ./span { Piece }
import ./track { Track }

pub type Rate { opening: Track, cycle: Track }

// Plays the opening pieces once, and then repeats the cycle forever. Either list may be empty. With
// no cycle, the rate is zero after the opening.
pub fn Rate.new(opening: [Piece], cycle: [Piece]) -> Rate fails Problem {
  Rate { opening: Track(opening), cycle: Track(cycle) }
}

// The same number of arrivals per second, forever.
pub fn Rate.constant(per_second: F64) -> Rate fails Problem {
  Rate.repeating([:flat(per_second, 1h)])
}

// Plays the pieces once, and is zero afterward.
pub fn Rate.once(pieces: [Piece]) -> Rate fails Problem { Rate(opening: pieces, cycle: []) }

// Repeats the pieces forever.
pub fn Rate.repeating(pieces: [Piece]) -> Rate fails Problem { Rate(opening: [], cycle: pieces) }

// The arrivals per second at this time. Where two pieces meet, the later one applies. Before the
// start, the rate is zero.
pub fn Rate.at(self, time: Duration) -> F64 {
  if time < @opening.length { return @opening.rate_at(time) }
  if @cycle.length == 0s { return 0.0 }
  @cycle.rate_at((time - @opening.length) % @cycle.length)
}

// The expected number of arrivals at or after `from` and before `to`. It's zero unless `from` is
// before `to`.
pub fn Rate.expected(self, from: Duration, to: Duration) -> F64 {
  @opening.expected(from, to)
    + expected_in_laps(@cycle, max(from - @opening.length, 0s), to - @opening.length)
}

// The expected number of arrivals in a window, if the cycle repeats from time zero.
fn expected_in_laps(cycle: Track, from: Duration, to: Duration) -> F64 {
  length = cycle.length
  if length == 0s or to <= from { return 0.0 }

  restarts = to / length - from / length
  if restarts == 0 { return cycle.expected(from % length, to % length) }
  cycle.expected(from % length, length)
    + F64(restarts - 1) * cycle.total
    + cycle.expected(0s, to % length)
}
