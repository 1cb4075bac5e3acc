// What a user's own pieces mean. The claims about a Rate are written in these terms, so nothing
// here may call the code that it judges. Times are in microseconds.

import ./span { Piece }

// Whether the rate is above zero at this time, if the opening is played once and the cycle then
// repeats.
internal spec fn is_busy(opening: [Piece], cycle: [Piece], time: Int) -> Bool {
  since_opening = time - total_length(opening)
  if since_opening < 0 { return is_busy_once(opening, time) }
  total_length(cycle) > 0 and is_busy_once(cycle, since_opening % total_length(cycle))
}

// The same, for pieces that are laid end to end from time zero.
internal spec fn is_busy_once(pieces: [Piece], time: Int) -> Bool {
  claim if stay_under(pieces, 0.0) { not result }

  last = pieces.last() else return false
  earlier = pieces[..pieces.size - 1]
  offset = time - total_length(earlier)
  if offset < 0 { is_busy_once(earlier, time) } else { is_busy_in(last, offset) }
}

// A piece includes its start, and not its end. So a slope down to zero is above zero throughout.
internal spec fn is_busy_in(piece: Piece, offset: Int) -> Bool {
  0 <= offset < length_of(piece) and match piece {
    :flat(rate, _) => rate > 0.0
    :slope(from, to, _) => from > 0.0 or (to > 0.0 and offset > 0)
  }
}

// Whether this time is in a piece that's 1 from end to end, so that a chance is a certainty.
internal spec fn is_certain(opening: [Piece], cycle: [Piece], time: Int) -> Bool {
  since_opening = time - total_length(opening)
  if since_opening < 0 { return is_certain_once(opening, time) }
  total_length(cycle) > 0 and is_certain_once(cycle, since_opening % total_length(cycle))
}

internal spec fn is_certain_once(pieces: [Piece], time: Int) -> Bool {
  last = pieces.last() else return false
  earlier = pieces[..pieces.size - 1]
  offset = time - total_length(earlier)
  if offset < 0 { return is_certain_once(earlier, time) }
  offset < length_of(last) and stays_within(last, 1.0, 1.0)
}

// The plain cases of endless retries, which endless_retries.stet is proved to find. A client could
// never get past a piece that's 1 from end to end, because the cycle has no other, or because it
// doesn't wait between attempts.
internal spec fn retries_are_plainly_endless(
  opening: [Piece],
  cycle: [Piece],
  waits: Bool,
) -> Bool {
  if waits {
    cycle.size > 0 and every piece in cycle { stays_within(piece, 1.0, 1.0) }
  } else {
    (any piece in opening { stays_within(piece, 1.0, 1.0) })
      or any piece in cycle { stays_within(piece, 1.0, 1.0) }
  }
}

internal spec fn stays_within(piece: Piece, low: F64, high: F64) -> Bool {
  match piece {
    :flat(height, _) => low <= height <= high
    :slope(from, to, _) => low <= from <= high and low <= to <= high
  }
}

// Whether every height that these pieces name is from 0 to `high`.
internal spec fn stay_under(pieces: [Piece], high: F64) -> Bool {
  every piece in pieces { stays_within(piece, 0.0, high) }
}

// Whether these pieces keep to the limits in NOTES.md.
internal spec fn are_valid(pieces: [Piece]) -> Bool {
  (every piece in pieces { is_valid(piece) }) and total_length(pieces) < 1 << 60
}

internal spec fn is_valid(piece: Piece) -> Bool {
  match piece {
    :flat(rate, length) => 0.0 <= rate <= 1e100 and length >= 1us
    :slope(from, to, length) => 0.0 <= from <= 1e100
      and 0.0 <= to <= 1e100
      and length >= if from == to { 1us } else { 2us }
  }
}

internal spec fn total_length(pieces: [Piece]) -> Int { pieces.sum(piece => length_of(piece)) }

internal spec fn length_of(piece: Piece) -> Int {
  match piece {
    :flat(_, length) | :slope(_, _, length) => length.micros()
  }
}
