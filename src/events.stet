// One run of a model, as its user reads it. The run itself only knows each kind by a number.
//
// An importer's release proves the guards in generic code again, for its own kind. In a page or a
// library, it won't use claims for those that a trait's generic `next` can reach. So `next` leaves
// all of its work to a Run, which isn't generic.

import random

import ./attempts { is_owed, is_still_due, retry_delay }
import ./event { Event }
import ./kinds { Numbering }
import ./policy { Policy, policy_index }
import ./run { Run, waiting_retry_is_due }
import ./source { Source }
import ./trigger { Trigger }

// A copy goes on to give the same events as the original.
pub type Events<Kind: Owned + Copy + Key> { run: Run, kinds: List<Kind> }
  where run.kind_count == kinds.size

internal fn Events.new(
  sources: [Source<Kind>],
  triggers: [Trigger<Kind>],
  policies: [Policy<Kind>],
  edit rng: random.Rng,
) -> Events<Kind> {
  claim result.has_read(sources, triggers, policies, [])

  var numbering = Numbering<Kind>.new()
  var run_sources = List<Source<Int>>()
  for index, it in sources {
    invariant stand_for_sources(run_sources, sources[..index], numbering.kinds())

    run_sources.push(it.with_kind(numbering.number(it.kind)))
  }

  var run_triggers = List<Trigger<Int>>()
  for index, it in triggers {
    invariant stand_for_sources(run_sources, sources, numbering.kinds())
    invariant stand_for_triggers(run_triggers, triggers[..index], numbering.kinds())

    (parent, child) = (numbering.number(it.parent), numbering.number(it.child))
    run_triggers.push(it.with_kinds(parent, child))
  }

  var run_policies = List<Policy<Int>>()
  for index, it in policies {
    invariant stand_for_sources(run_sources, sources, numbering.kinds())
    invariant stand_for_triggers(run_triggers, triggers, numbering.kinds())
    invariant stand_for_policies(run_policies, policies[..index], numbering.kinds())

    run_policies.push(it.with_kind(numbering.number(it.kind)))
  }

  kinds = numbering.kinds()
  run = Run(run_sources, run_triggers, run_policies, kinds.size, edit rng)
  Events { run, kinds }
}

// The time of the next event, or none if there will be no more.
pub fn Events.next_time(self) -> Duration? {
  // A run never ends while an arrival, a child or a retry is waiting.
  claim (result is none) == @run.is_empty()

  @run.next_time()
}

pub Events<Kind: Owned + Copy + Key> is Iterator {
  // Returns the next event, or none if there will be no more.
  fn next(edit self) -> Event<Kind>? {
    claim result?.time == (old self).next_time()

    event = try @run.next()
    event.with_kind(@kinds[event.kind])
  }
}

// Returns the next event if it comes before `end`. Otherwise it's left for a later call.
pub fn Events.next_before(edit self, end: Duration) -> Event<Kind>? {
  claim (result is none) == (old self).has_none_before(end)
  claim if result is some(event) {
    identical((old self).step(), some((event, self)))
  } else {
    identical(self, old self)
  }

  if @next_time() is some(time) and time < end { @next() } else { none }
}

// Returns all the unread events that come before `end`.
pub fn Events.until(edit self, end: Duration) -> List<Event<Kind>> {
  // It gives just what that many calls of `next` would, and stops at the first event that's too
  // late.
  claim (old self).leads_to(result, self)
  claim (every event in result { event.time < end }) and @has_none_before(end)

  var window = List<Event<Kind>>()
  while @next_before(end) is some(event) { window.push(event) }

  window
}

// The claims are written in these terms.

// Whether this is a run of these lists, that has given these events, and has nothing
// left that's earlier than any of them.
internal spec fn Events.has_read(
  self,
  sources: [Source<Kind>],
  triggers: [Trigger<Kind>],
  policies: [Policy<Kind>],
  seen: [Event<Kind>],
) -> Bool {
  @is_run_of(sources, triggers, policies)
    and @run.is_on_course()
    and @run.history.size == seen.size
    and (every i, it in @run.history {
      @kinds.get(it.kind) is some(kind) and identical(it.with_kind(kind), seen[i])
    })
    and every id: Int {
      @run.history.count(it => it.retries(id)) == seen.count(it => it.retries(id))
    }
}

// Whether the run's lists are these, but for the numbers that stand for their kinds.
spec fn Events.is_run_of(
  self,
  sources: [Source<Kind>],
  triggers: [Trigger<Kind>],
  policies: [Policy<Kind>],
) -> Bool {
  stand_for_sources(@run.sources(), sources, @kinds)
    and stand_for_triggers(@run.triggers(), triggers, @kinds)
    and stand_for_policies(@run.policies(), policies, @kinds)
    and every number, kind in @kinds {
      policy_index(number, @run.policies()) == policy_index(kind, policies)
    }
}

spec fn stand_for_sources<Kind: Owned + Copy + Key>(
  numbered: [Source<Int>],
  sources: [Source<Kind>],
  kinds: [Kind],
) -> Bool {
  numbered.size == sources.size and every i, it in numbered {
    kinds.get(it.kind) is some(kind) and identical(it.with_kind(kind), sources[i])
  }
}

spec fn stand_for_triggers<Kind: Owned + Copy + Key>(
  numbered: [Trigger<Int>],
  triggers: [Trigger<Kind>],
  kinds: [Kind],
) -> Bool {
  numbered.size == triggers.size and every i, it in numbered {
    kinds.get(it.parent) is some(parent)
      and kinds.get(it.child) is some(child)
      and identical(it.with_kinds(parent, child), triggers[i])
  }
}

spec fn stand_for_policies<Kind: Owned + Copy + Key>(
  numbered: [Policy<Int>],
  policies: [Policy<Kind>],
  kinds: [Kind],
) -> Bool {
  numbered.size == policies.size and every i, it in numbered {
    kinds.get(it.kind) is some(kind) and identical(it.with_kind(kind), policies[i])
  }
}

internal spec fn Events.has_none_before(self, end: Duration) -> Bool {
  if @next_time() is some(time) { time >= end } else { true }
}

// One call of `next`, on a copy, since a claim can't edit anything.
internal fn Events.step(self) -> (Event<Kind>, Events<Kind>)? {
  var rest = copy self
  event = try rest.next()
  (event, rest)
}

// The run after this many calls of `next`, or none if it ends before then.
internal spec fn Events.after(self, count: Int) -> Events<Kind>? {
  if count <= 0 { self } else { (try (try @after(count - 1)).step()).1 }
}

// What `next` returns after this many other calls.
internal spec fn Events.nth(self, index: Int) -> Event<Kind>? { (try (try @after(index)).step()).0 }

// Whether calls of `next` give these events, and leave `rest`.
internal spec fn Events.leads_to(self, seen: [Event<Kind>], rest: Events<Kind>) -> Bool {
  identical(@after(seen.size), some(rest))
    and every i, event in seen { identical(@nth(i), some(event)) }
}

// An event has had the retry that it's owed, or there's still time for it. Numbering its kind
// doesn't change what that is.
internal proof fn retry_is_not_lost(
  events: Events<Int>,
  sources: [Source<Int>],
  triggers: [Trigger<Int>],
  policies: [Policy<Int>],
  seen: [Event<Int>],
  id: Int,
) {
  require events.has_read(sources, triggers, policies, seen), 0 <= id < seen.size

  claim is_owed(seen.count(other => other.retries(id)), seen[id], policies)
    or is_still_due(seen[id], policies, events.next_time())

  run = events.run
  waiting_retry_is_due(run, id)
  prove retry_delay(run.history[id], run.policies()) == retry_delay(seen[id], policies)
}
