// The part of a run that gives provoked events: the children that are still to come, in time order.
//
// The children that one trigger gives one parent are a brood. They're the points of a Poisson
// process of rate 1 between 0 and the trigger's strength, each turned into a delay. That makes them
// in time order, so only a brood's next child has to be kept, however large it is.

import random

import ./draws { draw_exponential }
import ./event { Event, History }
import ./place { Place }
import ./time { end_of_time }
import ./trigger { Trigger }

// What a child inherits.
type Parent { id: Int, time: Duration, root: Int, generation: Int } where 0 <= generation <= id

// A brood's next child, which is at `point` on the way from 0 to the trigger's strength.
type Brood { time: Duration, parent: Parent, trigger: Size, point: F64 }

// The triggers of one kind are laid end to end, each as long as its strength, so that an event can
// search for those that give it a child. This is where one of them lies.
type Stretch { trigger: Size, start: F64, end: F64 }

// No exponential draw is this long, so the rest of a stretch would never hold a first child. It's
// left out, or a huge strength would round away those that follow it.
const longest_stretch = 64.0

internal type Children {
  internal readonly triggers: List<Trigger<Int>>,
  triggers_by_parent: Map<Int, List<Stretch>>,

  // The same without those that need a success, if there are any, so a failure needn't skip them.
  triggers_by_failed_parent: Map<Int, List<Stretch>>?,
  rng: random.Rng,
  queue: Heap<Brood>,
}
  claim lists_triggers(@triggers_by_parent, @triggers, failed: false)
  claim lists_triggers(@triggers_by_failed_parent else @triggers_by_parent, @triggers, failed: true)
  claim is_heap(@queue.items(), is_earlier)
  claim every brood in @queue.items() {
    brood.trigger < @triggers.size and brood.time < end_of_time
  }

internal fn Children.new(take triggers: List<Trigger<Int>>, take rng: random.Rng) -> Children {
  claim identical(result.triggers, old triggers) and result.is_empty()

  triggers_by_parent = lay_out(triggers, failed: false)
  triggers_by_failed_parent = if triggers.any(trigger => trigger.on_success_only) {
    some(lay_out(triggers, failed: true))
  } else {
    none
  }

  Children { triggers, triggers_by_parent, triggers_by_failed_parent, rng, queue: Heap() }
}

// The stretches of the triggers that each kind sets off when it fails, or when it doesn't.
fn lay_out(triggers: [Trigger<Int>], failed: Bool) -> Map<Int, List<Stretch>> {
  claim lists_triggers(result, triggers, failed)

  var triggers_by_parent = Map<Int, List<Stretch>>()
  for index, trigger in triggers {
    if failed and trigger.on_success_only { continue }
    edit stretches = triggers_by_parent.get_or_insert(trigger.parent, [])
    start = stretches.last()?.end else 0.0
    end = start + min(trigger.strength, longest_stretch)
    stretches.push(Stretch { trigger: index, start, end })
  }

  triggers_by_parent
}

// The time of the next child, or the end of time if there's none to come.
internal fn Children.next_time(self) -> Duration { @queue.peek()?.time else end_of_time }

// The next child's place in the run's order.
internal fn Children.next_place(self) -> Place {
  Place { time: @next_time(), is_child: true, origin: @queue.peek()?.parent.id else 0 }
}

// Schedules the first child of each of an event's broods.
internal fn Children.provoke(edit self, event: Event<Int>, history: History) {
  proved require event.id == history.size and @parents_precede(event.id)
  proved require 0 <= event.generation <= event.id

  claim @next_time() >= min((old self).next_time(), event.time)
  claim @next_place() >= (old self).next_place() or @next_place() >= event.first_place_for_child()
  claim identical(@triggers, old @triggers) and @parents_precede(event.id + 1)
  claim if (old self).comes_from(history) { @comes_from(history + [event]) }

  by_parent = if event.failed and @triggers_by_failed_parent is some(fewer) {
    fewer
  } else {
    @triggers_by_parent
  }

  stretches = by_parent.get(event.kind) else return
  parent = Parent { id: event.id, time: event.time, root: event.root, generation: event.generation }

  // An exponential gap has no memory, so what overshoots one stretch is a fair draw for the next.
  var next = 0, passed = 0.0
  loop {
    // These are written out to shorten the proof, which each importer's release repeats.
    invariant @next_place() >= (old self).next_place()
      or @next_place() >= event.first_place_for_child()
    invariant if (old self).comes_from(history) { @comes_from(history + [event]) }
    decreases stretches.size - next

    reached = passed + draw_exponential(edit @rng)
    next += stretches[next..].partition_point(stretch => stretch.end <= reached)
    Stretch { trigger, start, end } = stretches.get(next) else break
    point = reached - start
    if child_time(@triggers[trigger], parent.time, point) is some(time) {
      @queue.push(Brood { time, parent, trigger, point }, is_earlier)
    }

    passed = end
    next += 1
  }
}

// Uses up the next child, and returns it with this id.
internal fn Children.pop(edit self, id: Int, history: History) -> Event<Int> {
  require @next_time() < end_of_time
  proved require @parents_precede(id)

  claim result.id == id and result.time == (old self).next_time()
  claim result.cause is :provoked(parent, _) and 0 <= parent < id
  claim 0 <= result.generation <= id
  claim @next_time() >= result.time
  claim result.place() == (old self).next_place() and @next_place() >= result.place()
  claim identical(@triggers, old @triggers) and @parents_precede(id)
  claim if (old self).comes_from(history) {
    @comes_from(history) and any parent in history { is_child_of(result, parent, @triggers) }
  }

  brood = copy (@queue.peek() else never)
  parent = brood.parent
  trigger = @triggers[brood.trigger]
  point = brood.point + draw_exponential(edit @rng)
  if point < trigger.strength and child_time(trigger, parent.time, point) is some(time) {
    // Rounding can put two children that are very close in the wrong order.
    @queue.replace_first(Brood { ..brood, time: max(time, brood.time), point }, is_earlier)
  } else {
    @queue.pop(is_earlier)
  }

  Event {
    id,
    time: brood.time,
    kind: trigger.child,
    cause: :provoked(parent.id, brood.trigger),
    root: parent.root,
    generation: parent.generation + 1,
  }
}

// The time of the child at this point of a brood, or none if time ends first.
fn child_time(trigger: Trigger<Int>, parent_time: Duration, point: F64) -> Duration? {
  time = parent_time + (try trigger.delay.quantile(point / trigger.strength))
  if time < end_of_time { time } else { none }
}

fn is_earlier(a: Brood, b: Brood) -> Bool {
  (a.time, a.parent.id, a.trigger) < (b.time, b.parent.id, b.trigger)
}

internal spec fn Children.is_empty(self) -> Bool { @queue.items().is_empty() }

// Whether every child that's to come has a parent whose id is below this one.
internal spec fn Children.parents_precede(self, id: Int) -> Bool {
  every brood in @queue.items() { brood.parent.id < id }
}

// Whether every child that's to come belongs to one of these events.
internal spec fn Children.comes_from(self, history: [Event<Int>]) -> Bool {
  every brood in @queue.items() {
    history.get(brood.parent.id) is some(parent) and brood.belongs_to(parent, @triggers)
  }
}

// Whether each kind has just the triggers that it sets off, so that `provoke` misses none.
spec fn lists_triggers(
  triggers_by_parent: Map<Int, List<Stretch>>,
  triggers: [Trigger<Int>],
  failed: Bool,
) -> Bool {
  (every kind, stretches in triggers_by_parent {
    every stretch in stretches {
      stretch.trigger < triggers.size and triggers[stretch.trigger].is_set_off_by(kind, failed)
    }
  })
    and every index, trigger in triggers {
      if trigger.is_set_off_by(trigger.parent, failed) {
        triggers_by_parent.get(trigger.parent) is some(stretches)
          and stretches.any(stretch => stretch.trigger == index)
      }
    }
}

// Whether this event could have this brood.
spec fn Brood.belongs_to(self, event: Event<Int>, triggers: [Trigger<Int>]) -> Bool {
  (@parent.id, @parent.time, @parent.root, @parent.generation)
      == (event.id, event.time, event.root, event.generation)
    and @trigger < triggers.size
    and triggers[@trigger].is_set_off_by(event.kind, event.failed)
    and triggers[@trigger].delay.allows(@time - event.time)
}

// Whether a child names this parent and continues its burst, and its trigger joins their kinds and
// allows the time between them.
internal spec fn is_child_of(
  child: Event<Int>,
  parent: Event<Int>,
  triggers: [Trigger<Int>],
) -> Bool {
  child.cause is :provoked(id, index)
    and id == parent.id
    and child.root == parent.root
    and child.generation == parent.generation + 1
    and child.attempt == 1
    and index < triggers.size
    and triggers[index].is_set_off_by(parent.kind, parent.failed)
    and triggers[index].child == child.kind
    and triggers[index].delay.allows(child.time - parent.time)
}
