// How failed attempts are retried.
import arrivals { Batch, Chance, Delay, Model, Policy, Source }

import ./service { backoff, requests, run }

test "if everything fails, each burst is four requests that back off" {
  model = Model([requests(100.0, 10s)], [], [backoff(Chance.constant(1.0))])
  expect model.expected_spontaneous(0s, 1h) == 1000.0

  all = run(model, seed: 1).list()
  expect all.size > 3000
  expect all.all(event => event.kind == :request and event.failed and event.time < 17s)
  for _, burst in all.group_by(event => event.root) {
    expect burst.map(event => (event.time - burst[0].time, event.attempt, event.generation))
      == [(0s, 1, 0), (1s, 2, 1), (3s, 3, 2), (7s, 4, 3)]
    for i in 1..4 {
      expect burst[i].cause == :retry(parent: burst[i - 1].id, policy: 0)
    }
  }
}

test "retries that don't wait follow their batch, in their parents' order" {
  source = Source { ..requests(1.0, 1m), batch: Batch.exactly(2) }
  policy = Policy { ..backoff(Chance.constant(1.0)), delays: List.filled(2, Delay.exactly(0s)) }
  var events = run(Model([source], [], [policy]), seed: 2)
  time = events.next_time() else panic("no events")
  first = events.until(time + 1us)
  expect first.map(event => event.attempt) == [1, 1, 2, 2, 3, 3]
  expect first.map(event => event.parent()) == [none, none, some(0), some(1), some(2), some(3)]
}
