import random

import ./delay { Delay }

// The times of the children that one event provokes, from fixed random numbers.
fn child_times(id: Int, root: Int, generation: Int) -> List<Duration> {
  triggers = [Trigger { parent: 0, child: 1, strength: 9.0, delay: Delay.exponential(1s) }]
  var children = Children.new(triggers, random.new(1)), times = List<Duration>()
  parent = Event { id, time: 1s, kind: 0, cause: :provoked(0, 0), root, generation }

  // Only the parent's own entry in the history matters, so it stands for every other event too.
  children.provoke(parent, proof_only(List.filled(id, parent)))
  while children.next_time() < end_of_time {
    next_id = id + 1 + times.size
    child = children.pop(next_id, proof_only(List.filled(next_id, parent)))
    expect (child.parent(), child.root, child.generation) == (some(id), root, generation + 1)
    times.push(child.time)
  }

  times
}

test "an event has the same children, however deep in a burst or late in a run it is" {
  first = child_times(id: 1, root: 0, generation: 1)
  generation = each(2, 30, 1000, 1 << 32, 1 << 62)
  root = each(0, 1 << 40)
  expect first.size > 1 and child_times(id: root + generation, root, generation) == first
}
