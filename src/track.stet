// Pieces laid end to end, once.

import ./delay { Wait }
import ./pieces { are_valid, is_busy_in, is_busy_once, is_certain_once, is_valid, total_length }
import ./problem { Problem }
import ./span { Piece, Span, end_of_time }
import ./sums { Sums }

// Its times count from its own start. Its rate is zero outside its spans.
internal type Track {
  spans: List<Span>,
  totals: List<F64>,  // The expected number of arrivals before each span, and then in all.
  areas: Sums,        // The expected number in each span.
  internal readonly length: Duration,
} where length >= 0s and totals.size == spans.size + 1 and areas.size == spans.size
  claim every span in @spans { span.end <= @length }
  claim every i in 0..@spans.size {
    every j in 0..i { @spans[j].end <= @spans[i].start }
  }

internal fn Track.new(pieces: [Piece]) -> Track fails Problem {
  claim succeeds == are_valid(pieces)
  claim if succeeds { result.follows(pieces) }

  var spans = List<Span>(), length = 0s
  var totals: List<F64> = [0.0]
  for index, piece in pieces {
    // Each piece so far has a span, and the next one starts where they end.
    invariant length.micros() == total_length(pieces[..index]) and spans.size == index

    span = Span(piece, start: length)
    length = span.end
    totals.push(totals[spans.size] + span.expected(span.start, span.end))
    spans.push(span)
  }

  areas = Sums(spans.map(span => span.expected(span.start, span.end)))
  Track { spans, totals, areas, length }
}

// The expected number of arrivals in the whole track.
internal fn Track.total(self) -> F64 { @totals[@spans.size] }

internal fn Track.rate_at(self, time: Duration) -> F64 {
  span = @spans.get(@count_ended_by(time)) else return 0.0
  if span.start <= time < span.end { span.rate_at(time) } else { 0.0 }
}

// This doesn't use `totals`, which would round away a quiet window that follows a busy one.
internal fn Track.expected(self, from: Duration, to: Duration) -> F64 {
  // Only the first and the last of a window's spans can be cut by it.
  first = @count_ended_by(from)
  last = @spans.partition_point(span => span.start < to) - 1
  if last < first { return 0.0 }

  head = @spans[first].expected(from, to)
  if last == first { return head }
  head + @areas.between(first + 1, last) + @spans[last].expected(from, to)
}

// The microsecond in which the area under the rate passes `area`, which must be under the total.
internal fn Track.time_at(self, area: F64) -> Duration {
  claim 0s <= result < @length and @rate_at(result) > 0.0

  next = @totals.partition_point(total => total <= area)
  if not 0 < next < @totals.size { panic("an arrival was placed outside its track") }
  (before, after) = (@totals[next - 1], @totals[next])
  @spans[next - 1].time_at((area - before) / (after - before))
}

// Whether steps of this length, from some time, would never land below 1 if the track repeated.
//
// In the end they land on every time that's a multiple of `period` from the first. So each part
// that's below 1 is wrapped around one period, and any gap between those parts is such a time.
internal fn Track.can_stay_at_one(self, step: Wait) -> Bool {
  claim if @is_plain_trap(step) { result }

  if @length == 0s { return false }

  period = @length.micros().gcd(step.micros())
  prove if step == 0s { period == @length.micros() }

  // The first few spans usually close every gap, so policies that share a track needn't each read
  // all of it.
  var count = 1
  while count < @spans.size {
    decreases @spans.size - count

    if not @leaves_gap(count, period) { return false }
    count *= 2
  }

  @leaves_gap(@spans.size, period)
}

// Whether the parts of the first few spans that are below 1 leave any of a period uncovered.
fn Track.leaves_gap(self, count: Size, period: Int) -> Bool {
  require count <= @spans.size, period > 0

  claim if every span in @spans { span.is_certain() } { result }
  claim if period == @length.micros() and any span in @spans { span.is_certain() } { result }

  parts = @spans[..count].map(span => {
    (from, to) = span.part_below_one()
    start = from.micros() % period
    (start, start + (to - from).micros())
  })

  prove if period == @length.micros() {
    every span in @spans {
      if span.is_certain() { is_gap(span.start.micros(), parts, period) }
    }
  }

  has_gap(parts, period)
}

// Whether these parts leave any of a period uncovered. Each starts within it, and what runs past
// its end covers its beginning.
fn has_gap(parts: [(Int, Int)], period: Int) -> Bool {
  require period > 0, every part in parts { part.1 >= 0 }

  claim every point: Int {
    if is_gap(point, parts, period) { result }
  }

  var covered = 0
  for (_, end) in parts { covered = max(covered, end - period) }

  for (start, end) in parts.sorted() {
    invariant every point: Int {
      if is_gap(point, parts, period) { covered <= point }
    }

    if start > covered { return true }
    covered = max(covered, end)
  }

  covered < period
}

fn Track.count_ended_by(self, time: Duration) -> Size {
  @spans.partition_point(span => span.end <= time)
}

// Whether this track is as long as the pieces, and has a span for each.
internal spec fn Track.follows(self, pieces: [Piece]) -> Bool {
  @length.micros() == total_length(pieces)
    and @spans.size == pieces.size
    and are_laid_out(@spans, pieces)
}

spec fn is_gap(point: Int, parts: [(Int, Int)], period: Int) -> Bool {
  0 <= point < period
    and every part in parts { not part.0 <= point < part.1 and part.1 <= point + period }
}

// Whether it's 1 throughout, or it's 1 anywhere and the steps go nowhere.
internal spec fn Track.is_plain_trap(self, step: Duration) -> Bool {
  (any span in @spans { span.is_certain() })
    and (step == 0s or every span in @spans { span.is_certain() })
}

// Whether these are the spans of the first few pieces, each starting where the earlier pieces end.
spec fn are_laid_out(spans: [Span], pieces: [Piece]) -> Bool {
  spans.size <= pieces.size and every i, span in spans {
    span.start.micros() == total_length(pieces[..i]) and span.follows(pieces[i])
  }
}

// A track that follows its pieces is zero just where they are.
internal proof fn zero_where_pieces_are(track: Track, pieces: [Piece], time: Duration) {
  require track.follows(pieces)

  claim (track.rate_at(time) > 0.0) == is_busy_once(pieces, time.micros())

  zero_where_first_pieces_are(track, pieces, pieces.size, time)
}

// The same for the first few pieces, by induction.
proof fn zero_where_first_pieces_are(track: Track, pieces: [Piece], count: Int, time: Duration) {
  require track.follows(pieces), 0 <= count <= pieces.size

  claim is_busy_once(pieces[..count], time.micros())
    == (time.micros() < total_length(pieces[..count]) and track.rate_at(time) > 0.0)

  if count > 0 { zero_where_first_pieces_are(track, pieces, count - 1, time) }
}

// A track is exactly 1 wherever its first few pieces are certain, by induction.
internal proof fn one_where_pieces_are(track: Track, pieces: [Piece], count: Int, time: Duration) {
  require track.follows(pieces), 0 <= count <= pieces.size

  claim if is_certain_once(pieces[..count], time.micros()) { track.rate_at(time) == 1.0 }

  if count > 0 { one_where_pieces_are(track, pieces, count - 1, time) }
}
