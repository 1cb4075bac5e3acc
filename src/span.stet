// One straight stretch of a rate.

import ./pieces { is_busy_in, is_valid, length_of }
import ./problem { Problem }
import ./time { end_of_time }

// This leaves room to add up a rate over all of time without overflowing a float.
const max_rate = 1e100

const smallest_positive = F64.from_bits(1)

// Rates are in arrivals per second. A slope goes in a straight line from one rate to the other.
// In a Chance, the same numbers are chances of failing.
pub type Piece = flat(rate: F64, length: Duration) | slope(from: F64, to: F64, length: Duration)

// A piece that has been checked and placed in time. It includes its start, and not its end.
internal type Span {
  internal readonly start: Duration,
  internal readonly end: Duration,
  internal readonly from: F64,
  internal readonly to: F64,
} where 0s <= start < end < end_of_time
  claim @from == @to or @end - @start >= 2us

internal fn Span.new(piece: Piece, start: Duration) -> Span fails Problem {
  require start >= 0s

  claim succeeds == (is_valid(piece) and start.micros() + length_of(piece) < 1 << 60)
  claim if succeeds { result.start == start and result.follows(piece) }

  (from, to, length) = match piece {
    :flat(rate, length) => (rate, rate, length)
    :slope(from, to, length) => (from, to, length)
  }

  if not 0.0 <= from <= max_rate { fail :bad_rate(from) }
  if not 0.0 <= to <= max_rate { fail :bad_rate(to) }

  // A slope up from zero can have no arrival at its first instant, so it needs a second one.
  shortest = if from == to { 1us } else { 2us }
  if length < shortest { fail :piece_too_short(length) }
  if length >= end_of_time - start { fail :pieces_too_long }
  Span { start, end: start + length, from, to }
}

// The first instant at which the rate is above zero, if any. It stays so until the span ends.
fn Span.first_busy_time(self) -> Duration? {
  if @from > 0.0 { @start } else if @to > 0.0 { @start + 1us } else { none }
}

internal fn Span.rate_at(self, time: Duration) -> F64 {
  require @start <= time < @end

  // It's zero just where both ends are, and at the foot of a slope up from zero.
  claim (result > 0.0) == (@from > 0.0 or (@to > 0.0 and time > @start))
  claim if @from == 1.0 and @to == 1.0 { result == 1.0 }

  if @first_busy_time() is not some(first) or time < first { return 0.0 }

  // A rate that's too small for a float mustn't be reported as zero.
  rate = @height_at(time)
  if rate > 0.0 { rate } else { smallest_positive }
}

// The expected number of arrivals in the part of a window that this span covers.
internal fn Span.expected(self, from: Duration, to: Duration) -> F64 {
  first = @first_busy_time() else return 0.0
  high = min(to, @end)
  if high <= max(from, first) { return 0.0 }

  // What a slope up from zero owes for its first microsecond arrives in its second.
  low = if from <= first { @start } else { from }
  (@height_at(low) + @height_at(high)) / 2.0 * (high - low).float_seconds()
}

// The microsecond in which this share of the span's arrivals is expected to have come.
internal fn Span.time_at(self, share: F64) -> Duration {
  claim @start <= result < @end and @rate_at(result) > 0.0

  first = @first_busy_time() else panic("an arrival was placed in a span with no arrivals")
  length = (@end - @start).micros()

  // Rounding can carry a share that's just short of 1 to the end, which is in the next span.
  offset = (@fraction_at(share) * F64(length)).to_int_clamped(0, length - 1)
  max(@start + offset * 1us, first)
}

// The fraction of the span's length that has this share of its area. On a slope that's the root of
// a quadratic, in the form that subtracts nothing. The rates are scaled so that their squares can't
// both underflow.
fn Span.fraction_at(self, share: F64) -> F64 {
  if @from == @to or share == 0.0 { return share }
  peak = max(@from, @to)
  (from, to) = (@from / peak, @to / peak)
  share * (from + to) / (from + (from * from * (1.0 - share) + to * to * share).sqrt())
}

// The height of the span's line. It's measured from the lower end, so that it stays accurate as it
// nears zero.
fn Span.height_at(self, time: Duration) -> F64 {
  length = F64((@end - @start).micros())
  if @from <= @to {
    @from + (@to - @from) * (F64((time - @start).micros()) / length)
  } else {
    @to + (@from - @to) * (F64((@end - time).micros()) / length)
  }
}

// Whether this span is as long as the piece, and has the same rates at its ends.
internal spec fn Span.follows(self, piece: Piece) -> Bool {
  @end.micros() - @start.micros() == length_of(piece) and match piece {
    :flat(rate, _) => @from == rate and @to == rate
    :slope(from, to, _) => @from == from and @to == to
  }
}
