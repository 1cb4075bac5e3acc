import arrivals { Batch, Cause, Model, Rate, Source }

import ./helpers { Kind, is_plausible, run }

// Arrivals are so far apart that two are unlikely to share a microsecond.
fn batches_of(batch: Batch) -> Model<Kind> {
  Model([Source { kind: Kind.visit, rate: Rate.constant(0.01), batch }])
}

// The sizes of about 3,600 batches.
fn sizes_of(batch: Batch) -> List<Int> {
  var events = run(batches_of(batch), seed: 1), sizes = Map<Duration, Int>()
  for event in events.until(100h) { sizes.increment(event.time) }
  sizes.values()
}

fn has_about(sizes: [Int], size: Int, mean: F64) -> Bool {
  is_plausible(sizes.count(other => other == size), mean, variance: mean)
}

test "a batch of a fixed size comes all at once" {
  sizes = sizes_of(Batch.exactly(3))
  expect sizes.all(size => size == 3) and has_about(sizes, 3, 3600.0)
}

test "each size in a range is equally likely" {
  sizes = sizes_of(Batch.between(2, 4))
  expect sizes.all(size => 2 <= size <= 4) and [2, 3, 4].all(size => has_about(sizes, size, 1200.0))
}

test "each size is as likely as its weight" {
  sizes = sizes_of(Batch.weighted([(1, 9.0), (5, 0.0), (10, 1.0)]))
  expect sizes.all(size => size is 1 | 10)
  expect has_about(sizes, 1, 3240.0) and has_about(sizes, 10, 360.0)
}

test "weights may be as small or as large as a float" {
  weight = each(5e-324, F64.max_value() / 2.0)
  sizes = sizes_of(Batch.weighted([(1, 0.0), (2, weight), (3, weight), (4, 0.0)]))
  expect sizes.all(size => size is 2 | 3) and has_about(sizes, 2, 1800.0)
}

test "the expected number counts every member of a batch" {
  expect batches_of(Batch.between(2, 5)).expected_spontaneous(0s, 1000s).is_near(35.0, 1e-9)
  weighted = Batch.weighted([(1, 9.0), (11, 1.0)])
  expect batches_of(weighted).expected_spontaneous(0s, 1000s).is_near(20.0, 1e-9)
}

test "each source has its own batch size, however large" {
  sizes = [2, 100_000, 1]
  rate = Rate.constant(1e-6)
  sources = sizes.map(size => Source { kind: Kind.visit, rate, batch: Batch.exactly(size) })
  var events = run(Model(sources), seed: 3), batches = Map<(Cause, Duration), Int>()
  for event in events.until(1000h) { batches.increment((event.cause, event.time)) }
  for source, size in sizes {
    found = batches.filter((key, _) => key.0 == :spontaneous(source)).values()
    expect not found.is_empty() and found.all(other => other == size)
  }
}

test "a huge batch is made an event at a time" {
  var events = run(batches_of(Batch.between(1, Int.max_value())), seed: 2)
  time = events.next_time()
  for _ in 0..1000 { expect events.next()?.time == time }
}

expect Batch.exactly(0) fails :bad_batch_size(0)
expect Batch.between(3, 2) fails :reversed_range
expect Batch.weighted([(1, 1.0), (-2, 1.0)]) fails :bad_batch_size(-2)
expect Batch.weighted([]) fails :bad_batch_weights
expect Batch.weighted([(1, 0.0)]) fails :bad_batch_weights
expect Batch.weighted([(1, 1e308), (2, 1e308)]) fails :bad_batch_weights

test "one bad weight is refused" {
  expect Batch.weighted([
    (1, 5.0),
    (2, each(-1.0, F64.nan(), F64.infinity())),
  ]) fails :bad_batch_weights
}
