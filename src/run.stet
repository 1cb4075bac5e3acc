// One run of a model whose kinds have been numbered. It makes each event when it's asked for.
//
// It merges three parts, each of which keeps a queue of what it has to come. Arrivals gives the
// spontaneous events, Children the provoked ones, and Attempts the retries.

import random

import ./arrivals { Arrivals, can_arrive }
import ./attempts { Attempts, has_possible_outcome, is_owed, is_retry_of, is_still_due }
import ./children { Children, is_child_of }
import ./event { Event, History }
import ./policy { Policy }
import ./source { Source }
import ./time { end_of_time }
import ./trigger { Trigger }

internal type Run {
  arrivals: Arrivals,
  children: Children,
  attempts: Attempts,
  next_id: Int,
  internal readonly kind_count: Size,
  internal readonly history: History = proof_only([]),
}
  claim are_numbered(@arrivals.sources, @children.triggers, @attempts.policies.all, @kind_count)
  claim @history.size == @next_id
  claim @children.comes_from(@history) and @attempts.comes_from(@history)

internal fn Run.new(
  take sources: List<Source<Int>>,
  take triggers: List<Trigger<Int>>,
  take policies: List<Policy<Int>>,
  kind_count: Size,
  edit rng: random.Rng,
) -> Run {
  proved require are_numbered(sources, triggers, policies, kind_count)

  claim result.kind_count == kind_count and result.history.size == 0 and result.is_on_course()
  claim identical(result.sources(), old sources)
  claim identical(result.triggers(), old triggers)
  claim identical(result.policies(), old policies)

  // The children's seed is taken first, so that it doesn't depend on the number of sources.
  // Attempts use another stream of it, since taking one more number would change every later seed.
  seed = rng.next()
  children = Children.new(triggers, random.new(seed))
  attempts = Attempts.new(policies, random.stream(seed, 1))
  Run { arrivals: Arrivals.new(sources, edit rng), children, attempts, next_id: 0, kind_count }
}

// The time of the next event, or none if there will be no more.
internal fn Run.next_time(self) -> Duration? {
  time = min(@arrivals.next_time(), min(@children.next_time(), @attempts.next_time()))
  if time < end_of_time { time } else { none }
}

// Returns the next event, or none if there will be no more.
internal fn Run.next(edit self) -> Event<Int>? {
  claim if result is some(event) { 0 <= event.kind < @kind_count }
  claim result?.time == (old self).next_time()
  claim identical(@arrivals.sources, old @arrivals.sources)
  claim identical(@children.triggers, old @children.triggers)
  claim identical(@attempts.policies, old @attempts.policies)
  claim if result is some(event) {
    event.id == old @next_id
      and @next_id == event.id + 1
      and @has_none_before(event.time)
      and has_possible_cause(@arrivals.sources, event)
  } else {
    identical(self, old self)
  }

  // Each event follows from the model and the earlier events, and then gets to provoke others.
  claim if result is some(event) {
    has_true_story(
      @arrivals.sources,
      @children.triggers,
      @attempts.policies.all,
      old @history,
      event,
    ) and identical(@history, old @history + [event])
  }

  claim if result is some(event) { has_possible_outcome(event, @attempts.policies.all) }

  // A retry that's waiting is never lost or repeated, and the new event gets the one it's owed.
  claim if (old self).keeps_retries() { @keeps_retries() }

  // Each event is the first in order of all that were waiting, and puts nothing ahead of itself.
  claim if result is some(event) {
    (event.place() == (old @arrivals).next_place()
        or event.place() == (old @children).next_place()
        or event.place() == (old @attempts).next_place())
      and @has_none_ahead_of(event)
  }

  time = try @next_time()
  var event = if @arrivals.next_time() == time {
    @arrivals.pop(@next_id)
  } else if @children.next_place() <= @attempts.next_place() {
    @children.pop(@next_id, @history)
  } else {
    @attempts.pop(@next_id, @history)
  }

  @next_id += 1
  event.failed = @attempts.draw_failure(event)
  @attempts.schedule_retry(event, @history)
  @children.provoke(event, @history)
  @history = proof_only(@history + [event])

  // This test lets a caller look the kind up with no guard of its own.
  if 0 <= event.kind < @kind_count { event } else { never }
}

// The claims are written in these terms.

internal spec fn Run.sources(self) -> [Source<Int>] { @arrivals.sources }
internal spec fn Run.triggers(self) -> [Trigger<Int>] { @children.triggers }
internal spec fn Run.policies(self) -> [Policy<Int>] { @attempts.policies.all }

internal spec fn Run.is_empty(self) -> Bool {
  @arrivals.is_empty() and @children.is_empty() and @attempts.is_empty()
}

// Whether every kind that an event could have is a number below `count`.
spec fn are_numbered(
  sources: [Source<Int>],
  triggers: [Trigger<Int>],
  policies: [Policy<Int>],
  count: Int,
) -> Bool {
  (every source in sources { 0 <= source.kind < count })
    and (every trigger in triggers { 0 <= trigger.child < count })
    and every policy in policies { 0 <= policy.kind < count }
}

// Whether it has lost no retry, and has nothing left that's earlier than an event that it has
// given.
internal spec fn Run.is_on_course(self) -> Bool {
  @keeps_retries()
    and every event in @history { @has_none_before(event.time) and @has_none_ahead_of(event) }
}

// Whether each event so far has the retry that it's owed, which has either come or is waiting.
internal spec fn Run.keeps_retries(self) -> Bool {
  every id, event in @history {
    is_owed(
      @history.count(other => other.retries(id)) + @attempts.waiting_for(id),
      event,
      @attempts.policies.all,
    ) and if event.cause is :retry(parent, _) { parent < id }
  }
}

internal spec fn Run.has_none_before(self, end: Duration) -> Bool {
  if @next_time() is some(time) { time >= end } else { true }
}

internal spec fn Run.has_none_ahead_of(self, event: Event<Int>) -> Bool {
  event.place() <= @arrivals.next_place()
    and event.place() <= @children.next_place()
    and event.place() <= @attempts.next_place()
}

// A spontaneous event's source has a rate above zero at its time, and a child's parent has a lower
// id than its own.
internal spec fn has_possible_cause(sources: [Source<Int>], event: Event<Int>) -> Bool {
  match event.cause {
    :spontaneous(source) => can_arrive(sources, source, event.time)
    :provoked(parent, _) | :retry(parent, _) => 0 <= parent < event.id
  }
}

// A spontaneous event has its source's kind and starts a burst, and any other is the child of an
// earlier one.
internal spec fn has_true_story(
  sources: [Source<Int>],
  triggers: [Trigger<Int>],
  policies: [Policy<Int>],
  earlier: [Event<Int>],
  event: Event<Int>,
) -> Bool {
  match event.cause {
    :spontaneous(source) => source < sources.size
      and event.kind == sources[source].kind
      and event.root == event.id
      and event.generation == 0
      and event.attempt == 1
    :provoked(_, _) => any parent in earlier { is_child_of(event, parent, triggers) }
    :retry(_, _) => any parent in earlier { is_retry_of(event, parent, policies) }
  }
}

// An event has had the retry that it's owed, or that's waiting and there's still time for it.
internal proof fn waiting_retry_is_due(run: Run, id: Int) {
  require run.is_on_course(), 0 <= id < run.history.size

  claim is_owed(run.history.count(other => other.retries(id)), run.history[id], run.policies())
    or is_still_due(run.history[id], run.policies(), run.next_time())
}
