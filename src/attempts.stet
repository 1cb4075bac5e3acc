// The part of a run that decides which events fail, and gives their retries in time order.

import random

import ./delay { Delay }
import ./event { Event, History }
import ./place { Place }
import ./policy { Policies, Policy, policy_index }
import ./time { end_of_time }

// A retry that's due. Its parent is the attempt that failed, and `generation` is that parent's.
type Retry { time: Duration, parent: Int, policy: Size, root: Int, generation: Int, attempt: Int }
  where 0 <= generation <= parent and attempt >= 2

internal type Attempts {
  internal readonly policies: Policies<Int>,
  rng: random.Rng,
  queue: Heap<Retry>,
}
  claim is_heap(@queue.items(), is_earlier)
  claim every retry in @queue.items() {
    retry.policy < @policies.all.size and retry.time < end_of_time
  }

internal fn Attempts.new(take policies: List<Policy<Int>>, take rng: random.Rng) -> Attempts {
  claim identical(result.policies.all, old policies) and result.is_empty()

  Attempts { policies: Policies(policies), rng, queue: Heap() }
}

// The time of the next retry, or the end of time if there's none to come.
internal fn Attempts.next_time(self) -> Duration { @queue.peek()?.time else end_of_time }

// The next retry's place in the run's order.
internal fn Attempts.next_place(self) -> Place {
  Place { time: @next_time(), is_child: true, origin: @queue.peek()?.parent else 0 }
}

// Decides whether an event fails.
internal fn Attempts.draw_failure(edit self, event: Event<Int>) -> Bool {
  claim has_possible_outcome(Event { ..event, failed: result }, @policies.all)
  claim identical(@policies, old @policies) and identical(@queue, old @queue)

  policy = @policies.find(event.kind) else return false
  chance = @policies.all[policy].chance

  // All policies draw from one generator, so one that never fails mustn't take the others' numbers.
  // One that's only 0 for now still does, since the runs that users have recorded depend on it.
  if chance.peak == 0.0 { return false }
  @rng.chance(chance.at(event.time))
}

// Schedules an event's retry, if it failed and has any left.
internal fn Attempts.schedule_retry(edit self, event: Event<Int>, history: History) {
  proved require event.id == history.size and @parents_precede(event.id)
  proved require 0 <= event.generation <= event.id and event.attempt >= 1

  claim @next_time() >= min((old self).next_time(), event.time)
  claim @next_place() >= (old self).next_place() or @next_place() >= event.first_place_for_child()
  claim identical(@policies, old @policies) and @parents_precede(event.id + 1)
  claim if (old self).comes_from(history) { @comes_from(history + [event]) }

  // This event gets the retry that it's owed, and no other gains or loses one.
  claim is_owed(@waiting_for(event.id), event, @policies.all)
  claim every other: Int {
    other == event.id or @waiting_for(other) == (old self).waiting_for(other)
  }

  if not event.failed { return }

  policy = @policies.find(event.kind) else return
  delay = @policies.all[policy].delay_after(event.attempt) else return
  time = event.time + (delay.quantile(@rng.float()) else return)
  if time >= end_of_time { return }

  retry = Retry {
    time,
    parent: event.id,
    policy,
    root: event.root,
    generation: event.generation,
    attempt: event.attempt.checked_add(1) else panic("a run has more events than an Int can count"),
  }

  @queue.push(retry, is_earlier)
}

// Uses up the next retry, and returns it with this id.
internal fn Attempts.pop(edit self, id: Int, history: History) -> Event<Int> {
  require @next_time() < end_of_time
  proved require @parents_precede(id)

  claim result.id == id and result.time == (old self).next_time()
  claim result.cause is :retry(parent, _) and 0 <= parent < id
  claim 0 <= result.generation <= id and result.attempt >= 2
  claim @next_time() >= result.time
  claim result.place() == (old self).next_place() and @next_place() >= result.place()
  claim identical(@policies, old @policies) and @parents_precede(id)
  claim if (old self).comes_from(history) {
    @comes_from(history) and any parent in history { is_retry_of(result, parent, @policies.all) }
  }

  claim every parent: Int {
    (old self).waiting_for(parent)
      == @waiting_for(parent) + if result.retries(parent) { 1 } else { 0 }
  }

  Retry { time, parent, policy, root, generation, attempt } = @queue.pop(is_earlier) else never
  kind = @policies.all[policy].kind
  Event { id, time, kind, cause: :retry(parent, policy), root, generation: generation + 1, attempt }
}

fn is_earlier(a: Retry, b: Retry) -> Bool { (a.time, a.parent) < (b.time, b.parent) }

internal spec fn Attempts.is_empty(self) -> Bool { @queue.items().is_empty() }

// Whether every retry that's to come has a parent whose id is below this one.
internal spec fn Attempts.parents_precede(self, id: Int) -> Bool {
  every retry in @queue.items() { retry.parent < id }
}

// Whether every retry that's to come belongs to one of these events.
internal spec fn Attempts.comes_from(self, history: [Event<Int>]) -> Bool {
  every retry in @queue.items() {
    history.get(retry.parent) is some(parent) and retry.belongs_to(parent, @policies.all)
  }
}

// Only an event whose chance is above 0 fails, and none whose chance is 1 succeeds.
internal spec fn has_possible_outcome(event: Event<Int>, policies: [Policy<Int>]) -> Bool {
  index = policy_index(event.kind, policies) else return not event.failed
  chance = policies[index].chance.at(event.time)
  if event.failed { chance > 0.0 } else { chance != 1.0 }
}

// How many retries of this event are still to come.
internal spec fn Attempts.waiting_for(self, id: Int) -> Int {
  @queue.items().count(retry => retry.parent == id)
}

// Whether an event should have this many retries. That's one for a failure that has any left,
// though it may be none if its delay can reach the end of time.
internal spec fn is_owed(retries: Int, event: Event<Int>, policies: [Policy<Int>]) -> Bool {
  delay = retry_delay(event, policies) else return retries == 0
  retries == 1 or (retries == 0 and delay.can_outlast_time(event.time))
}

// Whether this event's delay allows a retry at or after the run's next time.
internal spec fn is_still_due(
  event: Event<Int>,
  policies: [Policy<Int>],
  next_time: Duration?,
) -> Bool {
  next_time is some(next)
    and retry_delay(event, policies) is some(delay)
    and any due: Duration { due >= next and delay.allows(due - event.time) }
}

// Whether this event could have this retry.
spec fn Retry.belongs_to(self, event: Event<Int>, policies: [Policy<Int>]) -> Bool {
  (@parent, @root) == (event.id, event.root)
    and @generation == event.generation
    and @attempt == event.attempt + 1
    and policy_index(event.kind, policies) == @policy
    and retry_delay(event, policies) is some(delay)
    and delay.allows(@time - event.time)
}

// The delay before this event's retry, or none if it didn't fail or has no retries left.
internal spec fn retry_delay(event: Event<Int>, policies: [Policy<Int>]) -> Delay? {
  if not event.failed { return none }
  policy = policies[try policy_index(event.kind, policies)]
  if policy.delays.get(event.attempt - 1) is some(listed) { return listed }
  if policy.keep_trying { policy.delays.last() } else { none }
}

// Whether a retry names this parent and its kind's policy, continues its burst as its next attempt,
// and comes within the bounds of the delay that it was owed.
internal spec fn is_retry_of(
  retry: Event<Int>,
  parent: Event<Int>,
  policies: [Policy<Int>],
) -> Bool {
  retry.cause is :retry(id, index)
    and id == parent.id
    and policy_index(parent.kind, policies) == index
    and retry.kind == parent.kind
    and retry.root == parent.root
    and retry.generation == parent.generation + 1
    and retry.attempt == parent.attempt + 1
    and retry_delay(parent, policies) is some(delay)
    and delay.allows(retry.time - parent.time)
}
