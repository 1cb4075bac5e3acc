// A chance of failing over all of time. It's a rate whose heights are from 0 to 1.

import ./pieces { are_valid, stay_under }
import ./problem { Problem }
import ./rate { Rate }
import ./span { Piece }

internal type Probability = F64 where 0.0 <= it <= 1.0

pub type Chance {
  internal readonly heights: Rate,
  internal readonly peak: Probability,  // The greatest height that its pieces name.
}
  claim every time: Duration {
    if @peak == 0.0 { not @heights.at(time) > 0.0 }
  }

// Plays the opening pieces once, and then repeats the cycle forever. Either list may be empty. With
// no cycle, the chance is zero after the opening.
pub fn Chance.new(opening: [Piece], cycle: [Piece]) -> Chance fails Problem {
  claim succeeds == (are_chances(opening) and are_chances(cycle))
  claim if succeeds { result.follows(opening, cycle) }

  // The heights are checked first, so that a bad one isn't reported as a bad rate.
  peak = max(peak_of(opening), peak_of(cycle))
  Chance { heights: Rate(opening, cycle), peak }
}

// The same chance, forever.
pub fn Chance.constant(chance: F64) -> Chance fails Problem {
  claim succeeds == (0.0 <= chance <= 1.0)
  claim if succeeds { result.follows([], [:flat(chance, 1h)]) }

  Chance.repeating([:flat(chance, 1h)])
}

// Plays the pieces once, and is zero afterward.
pub fn Chance.once(pieces: [Piece]) -> Chance fails Problem {
  claim succeeds == are_chances(pieces)
  claim if succeeds { result.follows(pieces, []) }

  Chance(opening: pieces, cycle: [])
}

// Repeats the pieces forever.
pub fn Chance.repeating(pieces: [Piece]) -> Chance fails Problem {
  claim succeeds == are_chances(pieces)
  claim if succeeds { result.follows([], pieces) }

  Chance(opening: [], cycle: pieces)
}

// The chance at this time. Where two pieces meet, the later one applies.
pub fn Chance.at(self, time: Duration) -> F64 { @heights.at(time) }

// The greatest height that these pieces name. It fails if any isn't from 0 to 1.
fn peak_of(pieces: [Piece]) -> Probability fails Problem {
  claim succeeds == stay_under(pieces, 1.0)
  claim if succeeds { stay_under(pieces, result) }

  var peak: Probability = 0.0
  for piece in pieces {
    (from, to) = match piece {
      :flat(height, _) => (height, height)
      :slope(from, to, _) => (from, to)
    }

    if not 0.0 <= from <= 1.0 { fail :bad_chance(from) }
    if not 0.0 <= to <= 1.0 { fail :bad_chance(to) }
    peak = max(peak, max(from, to))
  }

  peak
}

spec fn are_chances(pieces: [Piece]) -> Bool { are_valid(pieces) and stay_under(pieces, 1.0) }

// Whether this chance is 0 and 1 where these pieces are, and none of them is above its peak.
spec fn Chance.follows(self, opening: [Piece], cycle: [Piece]) -> Bool {
  @heights.follows(opening, cycle)
    and @heights.keeps_certainty(opening, cycle)
    and @heights.is_made_of(opening, cycle)
    and stay_under(opening, @peak)
    and stay_under(cycle, @peak)
}
