// Pieces laid end to end, once.

import ./problem { Problem }
import ./span { Piece, Span }

// Its times count from its own start. Its rate is zero outside its spans.
internal type Track {
  spans: List<Span>,
  internal readonly length: Duration,
  internal readonly total: F64,  // The expected number of arrivals in the whole track.
} where length >= 0s

internal fn Track.new(pieces: [Piece]) -> Track fails Problem {
  var spans = List<Span>(), length = 0s, total = 0.0
  for piece in pieces {
    span = Span(piece, start: length)
    length = span.end
    total += span.expected(span.start, span.end)
    spans.push(span)
  }

  Track { spans, length, total }
}

internal fn Track.rate_at(self, time: Duration) -> F64 {
  span = @spans.get(@count_ended_by(time)) else return 0.0
  if span.start <= time < span.end { span.rate_at(time) } else { 0.0 }
}

// This adds up the window's own spans. A difference of running totals would be quicker, but would
// round away a quiet window that follows a busy one.
internal fn Track.expected(self, from: Duration, to: Duration) -> F64 {
  var sum = 0.0
  for span in @spans[@count_ended_by(from)..] {
    if span.start >= to { break }
    sum += span.expected(from, to)
  }

  sum
}

fn Track.count_ended_by(self, time: Duration) -> Int {
  @spans.partition_point(span => span.end <= time)
}
