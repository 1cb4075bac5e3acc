// Pieces laid end to end, once.

import ./problem { Problem }
import ./span { Piece, Span }

// Its times count from its own start. Its rate is zero outside its spans.
internal type Track { spans: List<Span>, internal readonly length: Duration } where length >= 0s

internal fn Track.new(pieces: [Piece]) -> Track fails Problem {
  var spans = List<Span>(), length = 0s
  for piece in pieces {
    span = Span(piece, start: length)
    length = span.end
    spans.push(span)
  }

  Track { spans, length }
}

internal fn Track.rate_at(self, time: Duration) -> F64 {
  span = @spans.get(@count_ended_by(time)) else return 0.0
  if span.start <= time < span.end { span.rate_at(time) } else { 0.0 }
}

fn Track.count_ended_by(self, time: Duration) -> Int {
  @spans.partition_point(span => span.end <= time)
}
