// Laws about whole runs. This file is only here for its proofs, and users can't import it.
import random

import ./attempts { has_possible_outcome, is_owed, is_retry_of, is_still_due, retry_delay }
import ./chance { Chance }
import ./children { is_child_of }
import ./delay { Delay }
import ./event { Cause, Event }
import ./events { Events, retry_is_not_lost }
import ./feedback_proofs { no_group_survives, retries_only_add, sustains_itself }
import ./model { Model }
import ./pieces { is_busy, is_certain, retries_are_plainly_endless }
import ./rate { Rate }
import ./source { Source }
import ./span { Piece }

// Reads any number of events from a new run of any model.
pub fn first_events(model: Model<Int>, edit rng: random.Rng, count: Size) -> List<Event<Int>> {
  // Events come out in time order, and their ids are their positions.
  claim every i in 0..result.size {
    every j in 0..i { result[j].time <= result[i].time }
  }

  claim every i, event in result { event.id == i }

  // Those that tie are in order too: spontaneous ones by their sources, and then children by their
  // parents.
  claim every i in 0..result.size {
    every j in 0..i {
      if result[j].time == result[i].time { may_precede_in_tie(result[j].cause, result[i].cause) }
    }
  }

  // A child never comes before its parent.
  claim every i, event in result {
    if event.parent() is some(parent) { 0 <= parent < i and result[parent].time <= event.time }
  }

  // Each child comes within its delay's bounds, and has the right kind, root, generation and
  // attempt. A retry follows a failure that has retries left, and a success-only trigger never
  // follows a failure.
  claim every event in result {
    if event.parent() is some(parent) {
      0 <= parent < result.size
        and (is_child_of(event, result[parent], model.triggers)
          or is_retry_of(event, result[parent], model.policies))
    }
  }

  // A spontaneous event has its source's kind, and starts its own burst.
  claim every event in result {
    if event.cause is :spontaneous(source) {
      source < model.sources.size
        and event.kind == model.sources[source].kind
        and event.root == event.id
        and event.generation == 0
        and event.attempt == 1
    }
  }

  // No spontaneous event falls where its source's rate is zero.
  claim every event in result {
    if event.cause is :spontaneous(source) {
      source < model.sources.size and model.sources[source].rate.at(event.time) > 0.0
    }
  }

  // Nothing fails without a policy, or where its chance is 0, and everything fails where it's 1.
  claim every event in result { has_possible_outcome(event, model.policies) }

  var events = model.events(edit rng), seen = List<Event<Int>>()
  for _ in 0..count {
    invariant events.has_read(model.sources, model.triggers, model.policies, seen)

    seen.push(events.next() else break)
  }

  seen
}

// This doesn't use Place, so that a slip in how places are compared can't change the law too.
spec fn may_precede_in_tie(first: Cause, second: Cause) -> Bool {
  match first {
    :spontaneous(source) => if second is :spontaneous(other) { source <= other } else { true }
    :provoked(parent, _) | :retry(parent, _) =>
      second is :provoked(other, _) | :retry(other, _) and parent <= other
  }
}

// Reads any number of events, and returns them with the time of the next, if there is one.
pub fn retries_in_first_events(
  model: Model<Int>,
  edit rng: random.Rng,
  count: Size,
) -> (List<Event<Int>>, Duration?) {
  spec seen = result.0

  // No attempt is ever retried twice.
  claim every id in 0..seen.size { seen.count(other => other.retries(id)) <= 1 }

  // Once the run has ended, or passed all that its delay allows, a failed attempt with retries left
  // has been retried exactly once, unless time could end first. No other attempt is retried.
  claim every id, event in seen {
    is_owed(seen.count(other => other.retries(id)), event, model.policies)
      or (result.1 is some(next)
        and retry_delay(event, model.policies) is some(delay)
        and any due: Duration { due >= next and delay.allows(due - event.time) })
  }

  // An attempt that succeeds is never retried, and a client that keeps trying never gives up. Each
  // of its failures is retried, unless there's still time for that, or time could end first.
  claim every id, event in seen { event.failed or seen.count(other => other.retries(id)) == 0 }
  claim every id, event in seen {
    every policy in model.policies {
      if policy.keep_trying and policy.kind == event.kind and event.failed {
        delay = policy.delays.get(event.attempt - 1) else policy.delays[policy.delays.size - 1]
        seen.count(other => other.retries(id)) == 1
          or delay.can_outlast_time(event.time)
          or (result.1 is some(next)
            and any due: Duration { due >= next and delay.allows(due - event.time) })
      }
    }
  }

  var events = model.events(edit rng), so_far = List<Event<Int>>()
  for _ in 0..count {
    invariant events.has_read(model.sources, model.triggers, model.policies, so_far)

    so_far.push(events.next() else break)
  }

  prove every id, event in so_far {
    is_owed(so_far.count(other => other.retries(id)), event, model.policies)
      or is_still_due(event, model.policies, events.next_time())
  } by {
    retry_is_not_lost(events, model.sources, model.triggers, model.policies, so_far, id)
  }

  (so_far, events.next_time())
}

// No spontaneous event falls where the user's own pieces are zero. This gives any one source of any
// model a rate made from these pieces, and reads a run of that.
pub fn first_events_from_pieces(
  model: Model<Int>,
  source: Size,
  opening: [Piece],
  cycle: [Piece],
  edit rng: random.Rng,
  count: Size,
) -> List<Event<Int>> {
  require source < model.sources.size

  claim if succeeds {
    every event in result {
      if event.cause == :spontaneous(source) { is_busy(opening, cycle, event.time.micros()) }
    }
  }

  var sources = copy model.sources
  sources[source].rate = Rate(opening, cycle)
  first_events(Model(sources, model.triggers, model.policies), edit rng, count)
}

// Nothing fails where the user's own pieces are 0, and everything fails in a piece that's 1. This
// gives any one policy of any model a chance made from these pieces, and reads a run of that.
pub fn first_failures_from_pieces(
  model: Model<Int>,
  policy: Size,
  opening: [Piece],
  cycle: [Piece],
  edit rng: random.Rng,
  count: Size,
) -> List<Event<Int>> {
  require policy < model.policies.size

  claim if succeeds {
    every event in result {
      if event.kind == model.policies[policy].kind {
        time = event.time.micros()
        if event.failed {
          is_busy(opening, cycle, time)
        } else {
          not is_certain(opening, cycle, time)
        }
      }
    }
  }

  var policies = copy model.policies
  policies[policy].chance = Chance(opening, cycle)
  first_events(Model(model.sources, model.triggers, policies), edit rng, count)
}

// No client keeps trying into an outage that never ends, or into any outage without waiting. This
// gives any one policy of any model the mark, a chance made from these pieces, and a last delay.
pub fn keep_trying_from_pieces(
  model: Model<Int>,
  policy: Size,
  opening: [Piece],
  cycle: [Piece],
  last: Delay,
) -> Model<Int> {
  require policy < model.policies.size

  claim if retries_are_plainly_endless(opening, cycle, waits: not last.is_instant()) { fails }

  var policies = copy model.policies
  policies[policy].keep_trying = true
  policies[policy].chance = Chance(opening, cycle)
  policies[policy].delays.push(last)
  Model(model.sources, model.triggers, policies)
}

// No model has a group of kinds that keeps itself going, such as pages that each provoke a page.
// That's so whether its policies are at their worst, or nothing fails.
pub proof fn no_model_sustains_itself(model: Model<Int>, group: [Int]) {
  claim not sustains_itself(group, model.triggers, model.policies)
  claim not sustains_itself(group, model.triggers, [])

  no_group_survives(group, model.triggers, model.policies)
  retries_only_add(group, model.triggers, model.policies)
}

// However many sources or policies are given one rate, batch or chance, it's only stored once.
pub fn copies(source: Source<Int>, chance: Chance) -> (Source<Int>, Chance) {
  claim never allocates

  (copy source, copy chance)
}

// Reading several windows, of which none ends later than the last, gives exactly the same events as
// reading once. It also leaves the run in the same state, so all that follows is the same too.
pub fn windows_match_one_read(
  start: Events<Int>,
  ends: [Duration],
  last_end: Duration,
) -> ProofOnly<Bool> {
  require every end in ends { end <= last_end }

  claim result

  var in_parts = copy start, seen = List<Event<Int>>()
  for end in ends {
    // The windows so far are what `next` alone would have given, and haven't passed the last end.
    invariant start.leads_to(seen, in_parts) and every event in seen { event.time < last_end }

    read_on(start, edit seen, edit in_parts, end)
  }

  read_on(start, edit seen, edit in_parts, last_end)

  var at_once = copy start
  whole = at_once.until(last_end)
  proof stops_no_sooner(start, seen, in_parts, whole, at_once, last_end)
  proof stops_no_sooner(start, whole, at_once, seen, in_parts, last_end)
  proof_only(identical(seen, whole) and identical(in_parts, at_once))
}

// Reads one more window, and adds it to what has been seen.
fn read_on(
  start: Events<Int>,
  edit seen: List<Event<Int>>,
  edit events: Events<Int>,
  end: Duration,
) {
  proved require start.leads_to(seen, events)

  claim start.leads_to(seen, events) and events.has_none_before(end)
  claim every event in seen { event.time < end or (old seen).has(event) }

  window = events.until(end)

  // What follows a read depends only on the state that it left.
  prove every count in 0..=window.size {
    identical(start.after(seen.size + count), (old events).after(count))
  }

  seen.append(window)
}

// A read that has reached `end` has as many events as any read that hasn't passed it.
proof fn stops_no_sooner(
  start: Events<Int>,
  seen: [Event<Int>],
  rest: Events<Int>,
  other: [Event<Int>],
  other_rest: Events<Int>,
  end: Duration,
) {
  require start.leads_to(seen, rest), rest.has_none_before(end)
  require start.leads_to(other, other_rest), every event in other { event.time < end }

  claim seen.size >= other.size
}
