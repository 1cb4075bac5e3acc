// Laws about whole runs. This file is only here for its proofs, and users can't import it.
import random

import ./event { Event }
import ./model { Model }

// Reads any number of events from a new run of any model.
pub fn first_events(model: Model<Int>, edit rng: random.Rng, count: Size) -> List<Event<Int>> {
  // Events come out in time order, and their ids are their positions.
  claim every i in 0..result.size {
    every j in 0..i { result[j].time <= result[i].time }
  }

  claim every i, event in result { event.id == i }

  // A child never comes before its parent.
  claim every i, event in result {
    if event.parent() is some(parent) { 0 <= parent < i and result[parent].time <= event.time }
  }

  // No spontaneous event falls where its source's rate is zero.
  claim every event in result {
    if event.cause is :spontaneous(source) {
      source < model.sources.size and model.sources[source].rate.at(event.time) > 0.0
    }
  }

  var events = model.events(edit rng), seen = List<Event<Int>>()
  for _ in 0..count {
    invariant events.has_read(model.sources, seen)

    seen.push(events.next() else break)
  }

  seen
}
