// Decides whether a client that keeps trying might never get through. Its retries would then be
// endless, so Model.new refuses its policy with :endless_retries. No run uses this code.

import ./chance { Chance }
import ./delay { Delay, Wait }
import ./pieces { retries_are_plainly_endless }
import ./span { Piece, Span }
import ./track { Track }

// Whether there's a time from which every attempt would fail, if this delay were used forever.
internal fn retries_can_be_endless(chance: Chance, last: Delay) -> Bool {
  claim every opening: [Piece], cycle: [Piece] {
    if chance.heights.is_made_of(opening, cycle)
        and retries_are_plainly_endless(opening, cycle, waits: not last.is_instant()) {
      result
    }
  }

  // Any step but 0s leaves the opening in the end.
  step = last.step()
  can_be_endless_on(chance.heights.cycle, step)
    or (step == 0s and can_be_endless_on(chance.heights.opening, step))
}

// The same for attempts that are this far apart, on a track that repeats.
//
// In the end they land on every time that's a multiple of `period` from the first. So each part
// where an attempt can succeed is wrapped around one period, and retries are endless from any point
// that those parts miss.
fn can_be_endless_on(track: Track, step: Wait) -> Bool {
  claim if track.spans.size > 0 and every span in track.spans { always_fails(span) } { result }
  claim if step == 0s and any span in track.spans { always_fails(span) } { result }

  if track.length == 0s { return false }

  period = track.length.micros().gcd(step.micros())
  prove if step == 0s { period == track.length.micros() }

  // The first few spans usually cover the period, so policies that share a track needn't each read
  // all of it.
  var count = 1
  while count < track.spans.size {
    decreases track.spans.size - count

    if not can_be_endless_despite(track, count, period) { return false }
    count *= 2
  }

  can_be_endless_despite(track, track.spans.size, period)
}

// The same, if attempts could only succeed in the track's first few spans.
fn can_be_endless_despite(track: Track, count: Size, period: Int) -> Bool {
  require count <= track.spans.size, period > 0

  claim if every span in track.spans { always_fails(span) } { result }
  claim if period == track.length.micros() and any span in track.spans { always_fails(span) } {
    result
  }

  parts = track.spans[..count].map(span => {
    (from, to) = part_that_can_succeed(span)
    start = from.micros() % period
    (start, start + (to - from).micros())
  })

  prove if period == track.length.micros() {
    every span in track.spans {
      if always_fails(span) { is_missed(span.start.micros(), parts, period) }
    }
  }

  misses_any_point(parts, period)
}

// The start and the end of the part where the chance is below 1, which may be empty. It's searched
// for, since a slope can round to 1 for longer than an instant.
fn part_that_can_succeed(span: Span) -> (Duration, Duration) {
  claim span.start <= result.0 <= result.1 <= span.end
  claim if always_fails(span) { result.0 == result.1 }

  (start, end) = (span.start, span.end)
  if span.from == span.to {
    return (start, if span.from < 1.0 { end } else { start })
  }

  rises = span.from <= span.to
  length = (end - start).micros()
  turn = start + length.partition_point(i => (span.rate_at(start + i * 1us) < 1.0) == rises) * 1us
  if rises { (start, turn) } else { (turn, end) }
}

// Whether these parts leave any of a period uncovered. Each starts within it, and what runs past
// its end covers its beginning.
fn misses_any_point(parts: [(Int, Int)], period: Int) -> Bool {
  require period > 0, every part in parts { part.1 >= 0 }

  claim every point: Int {
    if is_missed(point, parts, period) { result }
  }

  var covered = 0
  for (_, end) in parts { covered = max(covered, end - period) }

  for (start, end) in parts.sorted() {
    invariant every point: Int {
      if is_missed(point, parts, period) { covered <= point }
    }

    if start > covered { return true }
    covered = max(covered, end)
  }

  covered < period
}

// The claims are written in these terms.

spec fn always_fails(span: Span) -> Bool { span.from == 1.0 and span.to == 1.0 }

spec fn is_missed(point: Int, parts: [(Int, Int)], period: Int) -> Bool {
  0 <= point < period
    and every part in parts { not part.0 <= point < part.1 and part.1 <= point + period }
}
