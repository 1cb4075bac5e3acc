// The traffic at the edges of what's accepted.
import arrivals { Batch, Delay, Model, Piece, Rate, Source, Trigger }
import random

import ./helpers { Kind, end_of_time, is_plausible, run }

const heights: List<F64> = [0.0, -0.0, 5e-324, 1e-300, 1e-18, 1e-9, 1e-3, 1.0, 1e9, 1e100]
const lengths: List<Duration> = [2us, 3us, 1ms, 1s, 1h, (1 << 53) * 1us, end_of_time / 4]

fn extreme_pieces(edit rng: random.Rng) -> List<Piece> {
  List.filled_by(
    rng.below(4),
    _ => Piece.slope(
      from: heights[rng.below(heights.size)],
      to: heights[rng.below(heights.size)],
      length: lengths[rng.below(lengths.size)],
    ),
  )
}

// The bounds are wide enough that no seed should fail by chance.
test "a run keeps pace with the expected number, however extreme its pieces are" (seed: Int) {
  var rng = random.new(seed)
  rate = Rate(extreme_pieces(edit rng), extreme_pieces(edit rng))
  var events = run(Model([Source { kind: Kind.visit, rate }]), seed), count = 0
  while count < 400 and events.next() is not none { count += 1 }

  // The microsecond in which it stopped may have been read in part.
  stop = events.next_time() else end_of_time
  (least, most) = (rate.expected(0s, stop), rate.expected(0s, stop + 1us))
  expect least - 7.0 * least.sqrt() <= F64(count) <= most + 7.0 * most.sqrt() + 10.0
}

// Whether each quarter of the range from 0 to `limit` has its share of these numbers.
fn are_spread_evenly(numbers: [Int], limit: Int) -> Bool {
  mean = F64(numbers.size) / 4.0
  mean > 100.0 and [0, 1, 2, 3].all(quarter => {
    is_plausible(numbers.count(number => number / (limit / 4) == quarter), mean, variance: mean)
  })
}

test "a delay is spread over all of its range, however wide that is" {
  limit = each(24h, end_of_time - 1s)
  source = Source { kind: Kind.visit, rate: Rate.once([:flat(1000.0, 1s)]) }
  delay = Delay.between(0s, limit)
  all = run(
    Model<Kind>([source], [Trigger { parent: :visit, child: :click, strength: 2.0, delay }]),
    seed: 1,
  ).list()
  waits = all.filter_map(event => (event.time - all[try event.parent()].time).micros())
  expect are_spread_evenly(waits, limit.micros())
}

test "a batch's size is spread over all of its choices, however large they are" {
  batch = each(Batch.between(1, 4000), Batch.weighted(List.filled_by(4000, i => (i + 1, 1.0))))
  source = Source { kind: Kind.visit, rate: Rate.once([:flat(0.01, 15h)]), batch }
  var sizes = Map<Duration, Int>()
  for event in run(Model([source]), seed: 2) { sizes.increment(event.time) }
  expect are_spread_evenly(sizes.values().map(size => size - 1), 4000)
}

test "thousands of seeds give thousands of different runs" {
  model = Model([Source { kind: Kind.visit, rate: Rate.constant(1e-9) }])
  starts = List.filled_by(10_000, seed => run(model, seed).next_time())
  expect Set.of(starts).size == starts.size
}
