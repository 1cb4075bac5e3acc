// Pieces laid end to end, once.

import ./pieces { are_valid, is_busy_in, is_busy_once, is_certain_once, is_valid, total_length }
import ./problem { Problem }
import ./span { Piece, Span }
import ./sums { Sums }

// Its times count from its own start. Its rate is zero outside its spans.
internal type Track {
  internal readonly spans: List<Span>,
  totals: List<F64>,  // The expected number of arrivals before each span, and then in all.
  areas: Sums,        // The expected number in each span.
  internal readonly length: Duration,
} where length >= 0s and totals.size == spans.size + 1 and areas.size == spans.size
  claim every span in @spans { span.end <= @length }
  claim every i in 0..@spans.size {
    every j in 0..i { @spans[j].end <= @spans[i].start }
  }

internal fn Track.new(pieces: [Piece]) -> Track fails Problem {
  claim succeeds == are_valid(pieces)
  claim if succeeds { result.follows(pieces) }

  var spans = List<Span>(), length = 0s
  var totals: List<F64> = [0.0]
  for index, piece in pieces {
    // Each piece so far has a span, and the next one starts where they end.
    invariant length.micros() == total_length(pieces[..index]) and spans.size == index

    span = Span(piece, start: length)
    length = span.end
    totals.push(totals[spans.size] + span.expected(span.start, span.end))
    spans.push(span)
  }

  areas = Sums(spans.map(span => span.expected(span.start, span.end)))
  Track { spans, totals, areas, length }
}

// The expected number of arrivals in the whole track.
internal fn Track.total(self) -> F64 { @totals[@spans.size] }

internal fn Track.rate_at(self, time: Duration) -> F64 {
  span = @spans.get(@count_ended_by(time)) else return 0.0
  if span.start <= time < span.end { span.rate_at(time) } else { 0.0 }
}

// This doesn't use `totals`, which would round away a quiet window that follows a busy one.
internal fn Track.expected(self, from: Duration, to: Duration) -> F64 {
  // Only the first and the last of a window's spans can be cut by it.
  first = @count_ended_by(from)
  last = @spans.partition_point(span => span.start < to) - 1
  if last < first { return 0.0 }

  head = @spans[first].expected(from, to)
  if last == first { return head }
  head + @areas.between(first + 1, last) + @spans[last].expected(from, to)
}

// The microsecond in which the area under the rate passes `area`, which must be under the total.
internal fn Track.time_at(self, area: F64) -> Duration {
  claim 0s <= result < @length and @rate_at(result) > 0.0

  next = @totals.partition_point(total => total <= area)
  if not 0 < next < @totals.size { panic("an arrival was placed outside its track") }
  (before, after) = (@totals[next - 1], @totals[next])
  @spans[next - 1].time_at((area - before) / (after - before))
}

fn Track.count_ended_by(self, time: Duration) -> Size {
  @spans.partition_point(span => span.end <= time)
}

// Whether this track is as long as the pieces, and has a span for each.
internal spec fn Track.follows(self, pieces: [Piece]) -> Bool {
  @length.micros() == total_length(pieces)
    and @spans.size == pieces.size
    and are_laid_out(@spans, pieces)
}

// Whether these are the spans of the first few pieces, each starting where the earlier pieces end.
spec fn are_laid_out(spans: [Span], pieces: [Piece]) -> Bool {
  spans.size <= pieces.size and every i, span in spans {
    span.start.micros() == total_length(pieces[..i]) and span.follows(pieces[i])
  }
}

// A track that follows its pieces is zero just where they are.
internal proof fn zero_where_pieces_are(track: Track, pieces: [Piece], time: Duration) {
  require track.follows(pieces)

  claim (track.rate_at(time) > 0.0) == is_busy_once(pieces, time.micros())

  zero_where_first_pieces_are(track, pieces, pieces.size, time)
}

// The same for the first few pieces, by induction.
proof fn zero_where_first_pieces_are(track: Track, pieces: [Piece], count: Int, time: Duration) {
  require track.follows(pieces), 0 <= count <= pieces.size

  claim is_busy_once(pieces[..count], time.micros())
    == (time.micros() < total_length(pieces[..count]) and track.rate_at(time) > 0.0)

  if count > 0 { zero_where_first_pieces_are(track, pieces, count - 1, time) }
}

// A track is exactly 1 wherever its first few pieces are certain, by induction.
internal proof fn one_where_pieces_are(track: Track, pieces: [Piece], count: Int, time: Duration) {
  require track.follows(pieces), 0 <= count <= pieces.size

  claim if is_certain_once(pieces[..count], time.micros()) { track.rate_at(time) == 1.0 }

  if count > 0 { one_where_pieces_are(track, pieces, count - 1, time) }
}
