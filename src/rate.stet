// A rate over all of time: an opening that's played once, and then a cycle that repeats.

import ./pieces { are_valid, is_busy, is_certain }
import ./problem { Problem }
import ./span { Piece }
import ./time { end_of_time }
import ./track { Track, one_where_pieces_are, zero_where_pieces_are }

// Its copies share its tracks, so it can be given to any number of sources.
pub type Rate { internal readonly opening: Frozen<Track>, internal readonly cycle: Frozen<Track> }

// Plays the opening pieces once, and then repeats the cycle forever. Either list may be empty. With
// no cycle, the rate is zero after the opening.
pub fn Rate.new(opening: [Piece], cycle: [Piece]) -> Rate fails Problem {
  claim succeeds == (are_valid(opening) and are_valid(cycle))
  claim if succeeds { result.follows(opening, cycle) }
  claim if succeeds { result.keeps_certainty(opening, cycle) }
  claim if succeeds { result.is_made_of(opening, cycle) }

  rate = Rate { opening: Frozen.of(Track(opening)), cycle: Frozen.of(Track(cycle)) }
  prove every time: Duration {
    (rate.at(time) > 0.0) == is_busy(opening, cycle, time.micros())
  } by {
    // A time is either in the opening, or some way into a lap of the cycle.
    zero_where_pieces_are(rate.opening, opening, time)

    // A cycle that has no length has no laps.
    if rate.cycle.length > 0s {
      zero_where_pieces_are(rate.cycle, cycle, (time - rate.opening.length) % rate.cycle.length)
    }
  }

  prove every time: Duration {
    if is_certain(opening, cycle, time.micros()) { rate.at(time) == 1.0 }
  } by {
    // The same two cases show where it's exactly 1.
    one_where_pieces_are(rate.opening, opening, opening.size, time)
    if rate.cycle.length > 0s {
      one_where_pieces_are(
        rate.cycle,
        cycle,
        cycle.size,
        (time - rate.opening.length) % rate.cycle.length,
      )
    }
  }

  rate
}

// The same number of arrivals per second, forever.
pub fn Rate.constant(per_second: F64) -> Rate fails Problem {
  claim succeeds == (0.0 <= per_second <= 1e100)
  claim if succeeds {
    every time: Duration { (result.at(time) > 0.0) == (time >= 0s and per_second > 0.0) }
  }

  Rate.repeating([:flat(per_second, 1h)])
}

// Plays the pieces once, and is zero afterward.
pub fn Rate.once(pieces: [Piece]) -> Rate fails Problem {
  claim succeeds == are_valid(pieces)
  claim if succeeds { result.follows(pieces, []) }

  Rate(opening: pieces, cycle: [])
}

// Repeats the pieces forever.
pub fn Rate.repeating(pieces: [Piece]) -> Rate fails Problem {
  claim succeeds == are_valid(pieces)
  claim if succeeds { result.follows([], pieces) }

  Rate(opening: [], cycle: pieces)
}

// The arrivals per second at this time. Where two pieces meet, the later one applies. Before the
// start, the rate is zero.
pub fn Rate.at(self, time: Duration) -> F64 {
  if time < @opening.length { return @opening.rate_at(time) }
  if @cycle.length == 0s { return 0.0 }
  @cycle.rate_at((time - @opening.length) % @cycle.length)
}

// The expected number of arrivals at or after `from` and before `to`. It's zero unless `from` is
// before `to`.
pub fn Rate.expected(self, from: Duration, to: Duration) -> F64 {
  @opening.expected(from, to)
    + expected_in_laps(@cycle, max(from - @opening.length, 0s), to - @opening.length)
}

// The expected number of arrivals in a window, if the cycle repeats from time zero.
fn expected_in_laps(cycle: Track, from: Duration, to: Duration) -> F64 {
  length = cycle.length
  if length == 0s or to <= from { return 0.0 }

  restarts = to / length - from / length
  if restarts == 0 { return cycle.expected(from % length, to % length) }
  cycle.expected(from % length, length)
    + F64(restarts - 1) * cycle.total()
    + cycle.expected(0s, to % length)
}

// A lap lasts at least a microsecond, so time ends before these run out.
type Lap = Int where 0 <= it <= 1 << 60

// How far a rate has been read. The area starts again in each lap, so it stays precise in a long
// run.
internal type Position {
  lap: Lap? = none,  // It's none during the opening.
  area: F64 = 0.0,   // The area under the rate since the lap or the opening began.
}

internal fn Position.start() -> Position { Position {} }

// Moves on until `area` more lies under the rate, and returns the time there, or none if that much
// never comes. Steps of exponentially distributed area give the arrivals of a Poisson process, with
// one random number each, however long the quiet between them.
internal fn Rate.advance(self, edit position: Position, area: F64) -> Duration? {
  claim if result is some(time) { 0s <= time < end_of_time and @at(time) > 0.0 }

  var ahead = position.area + area
  if position.lap is none {
    if ahead < @opening.total() {
      position.area = ahead
      return @opening.time_at(ahead)
    }

    ahead -= @opening.total()
  }

  (skipped, rest) = try split_into_laps(ahead, @cycle.total())
  lap = try Lap.of((position.lap else 0) + skipped)
  position = Position { lap, area: rest }
  time = @opening.length + @cycle.length * lap + @cycle.time_at(rest)
  if time < end_of_time { time } else { none }
}

// Splits an area into whole laps and what's left. It's none if there isn't time for that many.
fn split_into_laps(area: F64, area_per_lap: F64) -> (Lap, F64)? {
  if area < area_per_lap { return (0, area) }
  if area_per_lap == 0.0 { return none }
  rest = area.floor_mod(area_per_lap)
  laps = try ((area - rest) / area_per_lap).round().to_int()
  (try Lap.of(laps), rest)
}

// Whether this rate is above zero just where these pieces are.
internal spec fn Rate.follows(self, opening: [Piece], cycle: [Piece]) -> Bool {
  every time: Duration { (@at(time) > 0.0) == is_busy(opening, cycle, time.micros()) }
}

// Whether this rate is exactly 1, with no rounding, throughout each of these pieces that is.
internal spec fn Rate.keeps_certainty(self, opening: [Piece], cycle: [Piece]) -> Bool {
  every time: Duration {
    if is_certain(opening, cycle, time.micros()) { @at(time) == 1.0 }
  }
}

// Whether its tracks have a span for each of these pieces, and no other.
internal spec fn Rate.is_made_of(self, opening: [Piece], cycle: [Piece]) -> Bool {
  @opening.follows(opening) and @cycle.follows(cycle)
}
