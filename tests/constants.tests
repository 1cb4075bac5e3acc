// What an importer may keep in a constant. Stet allows no shared value there.

import arrivals { Batch, Delay, Model, Piece, Rate, Source, Trigger }

import ./helpers { run }

const pieces: List<Piece> = [:flat(10.0, 1s)]
const batch = Batch.between(1, 3)
const other_batches = [Batch.single(), Batch.exactly(4)]
const delay = Delay.exactly(1s)

test "a constant can hold a list of pieces, a delay, or a batch that isn't weighted" {
  expect Rate.once(pieces).expected(0s, 1s) == 10.0
  expect batch.mean == 2.0
  expect other_batches.map(it => it.mean) == [1.0, 4.0]

  model = Model<Int>(
    [Source { kind: 0, rate: Rate.once(pieces), batch }],
    [Trigger { parent: 0, child: 1, strength: 2.0, delay }],
  )

  var events = run(model, seed: 7)
  seen = events.until(1h)
  expect seen.any(event => event.kind == 1)
  expect seen.all(event => event.time == seen[event.root].time + event.generation * 1s)
}
