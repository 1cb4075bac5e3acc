// Which events of a run fail, and the retries that are still to come, in time order.

import random

import ./event { Event }
import ./policy { Policies, Policy }
import ./span { end_of_time }

// A retry that's due. Its parent is the attempt that failed.
type Retry { time: Duration, parent: Int, policy: Size, root: Int, generation: Int, attempt: Int }

internal type Attempts<Kind: Owned + Copy + Key> {
  internal readonly policies: Policies<Kind>,
  rng: random.Rng,
  queue: Heap<Retry>,
}

internal fn Attempts.new(
  take policies: List<Policy<Kind>>,
  take rng: random.Rng,
) -> Attempts<Kind> {
  Attempts { policies: Policies(policies), rng, queue: Heap() }
}

// The time of the next retry, or the end of time if there's none to come.
internal fn Attempts.next_time(self) -> Duration { @queue.peek()?.time else end_of_time }

// The next retry's place in the run's order.
internal fn Attempts.next_place(self) -> (Duration, Int, Int) {
  (@next_time(), 1, @queue.peek()?.parent else 0)
}

// Decides whether an event fails, and if so, schedules any retry that it has left.
internal fn Attempts.decide(edit self, edit event: Event<Kind>) {
  index = @policies.find(event.kind) else return
  policy = @policies.all[index]
  event.failed = @rng.chance(policy.chance.at(event.time))
  if not event.failed { return }

  delay = policy.delays.get(event.attempt - 1) else return
  time = event.time + (delay.quantile(@rng.float()) else return)
  if time >= end_of_time { return }

  retry = Retry {
    time,
    parent: event.id,
    policy: index,
    root: event.root,
    generation: event.generation + 1,
    attempt: event.attempt + 1,
  }

  @queue.push(retry, is_earlier)
}

// Uses up the next retry, and returns it with this id.
internal fn Attempts.pop(edit self, id: Int) -> Event<Kind> {
  require @next_time() < end_of_time

  Retry { time, parent, policy, root, generation, attempt } = @queue.pop(is_earlier) else never
  kind = @policies.all[policy].kind
  Event { id, time, kind, cause: :retry(parent, policy), root, generation, attempt }
}

fn is_earlier(a: Retry, b: Retry) -> Bool { (a.time, a.parent) < (b.time, b.parent) }

internal spec fn Attempts.is_empty(self) -> Bool { @queue.items().is_empty() }
