// One run of a model, which makes each event when it's asked for.

import random

import ./attempts { Attempts, has_possible_outcome, is_owed, is_retry_of }
import ./event { Event }
import ./policy { Policy }
import ./source { Arrivals, Source, can_arrive }
import ./span { end_of_time }
import ./trigger { Children, Trigger, is_child_of }

// A copy goes on to give the same events as the original.
pub type Events<Kind: Owned + Copy + Key> {
  arrivals: Arrivals<Kind>,
  children: Children<Kind>,
  attempts: Attempts<Kind>,
  next_id: Int,
}
  claim @next_id >= 0 and @children.parents_precede(@next_id)
  claim @attempts.history.size == @next_id and identical(@attempts.history, @children.history)

internal fn Events.new(
  take sources: List<Source<Kind>>,
  take triggers: List<Trigger<Kind>>,
  take policies: List<Policy<Kind>>,
  edit rng: random.Rng,
) -> Events<Kind> {
  claim result.has_read(old sources, old triggers, old policies, [])

  // The children's seed is taken first, so that it doesn't depend on the number of sources.
  // Attempts use another stream of it, since taking one more number would change every later seed.
  seed = rng.next()
  children = Children.new(triggers, random.new(seed))
  attempts = Attempts.new(policies, random.stream(seed, 1))
  Events { arrivals: Arrivals.new(sources, edit rng), children, attempts, next_id: 0 }
}

// The time of the next event, or none if there will be no more.
pub fn Events.next_time(self) -> Duration? {
  // A run never ends while an arrival, a child or a retry is waiting.
  claim (result is none) == (@arrivals.is_empty() and @children.is_empty() and @attempts.is_empty())

  time = min(@arrivals.next_time(), min(@children.next_time(), @attempts.next_time()))
  if time < end_of_time { time } else { none }
}

pub Events<Kind: Owned + Copy + Key> is Iterator {
  // Returns the next event, or none if there will be no more.
  fn next(edit self) -> Event<Kind>? {
    claim result?.time == (old self).next_time()
    claim identical(@arrivals.sources, old @arrivals.sources)
    claim identical(@children.triggers, old @children.triggers)
    claim identical(@attempts.policies, old @attempts.policies)
    claim if result is some(event) {
      event.id == old @next_id
        and @next_id == event.id + 1
        and @has_none_before(event.time)
        and has_possible_cause(@arrivals.sources, event)
    } else {
      identical(self, old self)
    }

    // Each event follows from the model and the earlier events, and then gets to provoke others.
    claim if result is some(event) {
      has_true_story(
        @arrivals.sources,
        @children.triggers,
        @attempts.policies.all,
        old @children.history,
        event,
      ) and identical(@children.history, old @children.history + [event])
    }

    claim if result is some(event) { has_possible_outcome(event, @attempts.policies.all) }

    // A retry that's waiting is never lost or repeated, and the new event gets the one it's owed.
    claim if (old self).keeps_retries() { @keeps_retries() }

    // Each event is the first in order of all that were waiting, and puts nothing ahead of itself.
    claim if result is some(event) {
      (event.place() == (old @arrivals).next_place()
          or event.place() == (old @children).next_place()
          or event.place() == (old @attempts).next_place())
        and @has_none_ahead_of(event)
    }

    time = try @next_time()
    var event = if @arrivals.next_time() == time {
      @arrivals.pop(@next_id)
    } else if @children.next_place() <= @attempts.next_place() {
      @children.pop(@next_id)
    } else {
      @attempts.pop(@next_id)
    }

    @next_id += 1
    event.failed = @attempts.draw_failure(event)
    @attempts.schedule_retry(event)
    @children.provoke(event)
    event
  }
}

// Returns the next event if it comes before `end`. Otherwise it's left for a later call.
pub fn Events.next_before(edit self, end: Duration) -> Event<Kind>? {
  claim (result is none) == (old self).has_none_before(end)
  claim if result is some(event) {
    identical((old self).step(), some((event, self)))
  } else {
    identical(self, old self)
  }

  if @next_time() is some(time) and time < end { @next() } else { none }
}

// Returns all the unread events that come before `end`.
pub fn Events.until(edit self, end: Duration) -> List<Event<Kind>> {
  // It gives just what that many calls of `next` would, and stops at the first event that's too
  // late.
  claim (old self).leads_to(result, self)
  claim (every event in result { event.time < end }) and @has_none_before(end)

  var window = List<Event<Kind>>()
  while @next_before(end) is some(event) { window.push(event) }

  window
}

// The claims are written in these terms.

// Whether this is a run of these lists, that has given these events, and has nothing
// left that's earlier than any of them.
internal spec fn Events.has_read(
  self,
  sources: [Source<Kind>],
  triggers: [Trigger<Kind>],
  policies: [Policy<Kind>],
  seen: [Event<Kind>],
) -> Bool {
  identical(@arrivals.sources, sources)
    and identical(@children.triggers, triggers)
    and identical(@attempts.policies.all, policies)
    and identical(@children.history, seen)
    and @next_id == seen.size
    and @keeps_retries()
    and every event in seen { @has_none_before(event.time) and @has_none_ahead_of(event) }
}

// Whether each event so far has the retry that it's owed, which has either come or is waiting.
internal spec fn Events.keeps_retries(self) -> Bool {
  seen = @attempts.history
  every id, event in seen {
    is_owed(
      seen.count(other => other.retries(id)) + @attempts.waiting_for(id),
      event,
      @attempts.policies.all,
    ) and if event.cause is :retry(parent, _) { parent < id }
  }
}

internal spec fn Events.has_none_before(self, end: Duration) -> Bool {
  if @next_time() is some(time) { time >= end } else { true }
}

internal spec fn Events.has_none_ahead_of(self, event: Event<Kind>) -> Bool {
  event.place() <= @arrivals.next_place()
    and event.place() <= @children.next_place()
    and event.place() <= @attempts.next_place()
}

// A spontaneous event's source has a rate above zero at its time, and a child's parent has a lower
// id than its own.
internal spec fn has_possible_cause<Kind: Owned>(
  sources: [Source<Kind>],
  event: Event<Kind>,
) -> Bool {
  match event.cause {
    :spontaneous(source) => can_arrive(sources, source, event.time)
    :provoked(parent, _) | :retry(parent, _) => 0 <= parent < event.id
  }
}

// A spontaneous event has its source's kind and starts a burst, and any other is the child of an
// earlier one.
internal spec fn has_true_story<Kind: Owned + Key>(
  sources: [Source<Kind>],
  triggers: [Trigger<Kind>],
  policies: [Policy<Kind>],
  earlier: [Event<Kind>],
  event: Event<Kind>,
) -> Bool {
  match event.cause {
    :spontaneous(source) => source < sources.size
      and event.kind == sources[source].kind
      and event.root == event.id
      and event.generation == 0
      and event.attempt == 1
    :provoked(_, _) => any parent in earlier { is_child_of(event, parent, triggers) }
    :retry(_, _) => any parent in earlier { is_retry_of(event, parent, policies) }
  }
}

// One call of `next`, on a copy, since a claim can't edit anything.
internal fn Events.step(self) -> (Event<Kind>, Events<Kind>)? {
  var rest = copy self
  event = try rest.next()
  (event, rest)
}

// The run after this many calls of `next`, or none if it ends before then.
internal spec fn Events.after(self, count: Int) -> Events<Kind>? {
  if count <= 0 { self } else { (try (try @after(count - 1)).step()).1 }
}

// What `next` returns after this many other calls.
internal spec fn Events.nth(self, index: Int) -> Event<Kind>? { (try (try @after(index)).step()).0 }

// Whether calls of `next` give these events, and leave `rest`.
internal spec fn Events.leads_to(self, seen: [Event<Kind>], rest: Events<Kind>) -> Bool {
  identical(@after(seen.size), some(rest))
    and every i, event in seen { identical(@nth(i), some(event)) }
}
