// A chance of failing over all of time. It's a rate whose heights are from 0 to 1.

import ./problem { Problem }
import ./rate { Rate }
import ./span { Piece }

internal type Probability = F64 where 0.0 <= it <= 1.0

pub type Chance {
  heights: Rate,
  internal readonly peak: Probability,  // The greatest height that its pieces name.
}

// Plays the opening pieces once, and then repeats the cycle forever. Either list may be empty. With
// no cycle, the chance is zero after the opening.
pub fn Chance.new(opening: [Piece], cycle: [Piece]) -> Chance fails Problem {
  // The heights are checked first, so that a bad one isn't reported as a bad rate.
  peak = max(peak_of(opening), peak_of(cycle))
  Chance { heights: Rate(opening, cycle), peak }
}

// The same chance, forever.
pub fn Chance.constant(chance: F64) -> Chance fails Problem {
  Chance.repeating([:flat(chance, 1h)])
}

// Plays the pieces once, and is zero afterward.
pub fn Chance.once(pieces: [Piece]) -> Chance fails Problem { Chance(opening: pieces, cycle: []) }

// Repeats the pieces forever.
pub fn Chance.repeating(pieces: [Piece]) -> Chance fails Problem {
  Chance(opening: [], cycle: pieces)
}

// The chance at this time. Where two pieces meet, the later one applies.
pub fn Chance.at(self, time: Duration) -> F64 { @heights.at(time) }

// The greatest height that these pieces name. It fails if any isn't from 0 to 1.
fn peak_of(pieces: [Piece]) -> Probability fails Problem {
  var peak: Probability = 0.0
  for piece in pieces {
    (from, to) = match piece {
      :flat(height, _) => (height, height)
      :slope(from, to, _) => (from, to)
    }

    if not 0.0 <= from <= 1.0 { fail :bad_chance(from) }
    if not 0.0 <= to <= 1.0 { fail :bad_chance(to) }
    peak = max(peak, max(from, to))
  }

  peak
}
