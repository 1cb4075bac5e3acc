// One run of a model, which makes each event when it's asked for.

import random

import ./event { Event }
import ./source { Arrivals, Source }
import ./span { end_of_time }
import ./trigger { Children, Trigger }

// A copy goes on to give the same events as the original.
pub type Events<Kind: Owned + Copy + Key> {
  arrivals: Arrivals<Kind>,
  children: Children<Kind>,
  next_id: Int,
}

internal fn Events.new(
  take sources: List<Source<Kind>>,
  take triggers: List<Trigger<Kind>>,
  edit rng: random.Rng,
) -> Events<Kind> {
  // The children's seed is taken first, so that it doesn't depend on the number of sources.
  children = Children.new(triggers, edit rng)
  Events { arrivals: Arrivals.new(sources, edit rng), children, next_id: 0 }
}

// The time of the next event, or none if there will be no more.
pub fn Events.next_time(self) -> Duration? {
  time = min(@arrivals.next_time(), @children.next_time())
  if time < end_of_time { time } else { none }
}

pub Events<Kind: Owned + Copy + Key> is Iterator {
  // Returns the next event, or none if there will be no more.
  fn next(edit self) -> Event<Kind>? {
    time = try @next_time()
    event = if @arrivals.next_time() == time {
      @arrivals.pop(@next_id)
    } else {
      @children.pop(@next_id)
    }

    @next_id += 1
    @children.provoke(event)
    event
  }
}

// Returns the next event if it comes before `end`. Otherwise it's left for a later call.
pub fn Events.next_before(edit self, end: Duration) -> Event<Kind>? {
  if @next_time() is some(time) and time < end { @next() } else { none }
}

// Returns all the unread events that come before `end`.
pub fn Events.until(edit self, end: Duration) -> List<Event<Kind>> {
  var window = List<Event<Kind>>()
  while @next_before(end) is some(event) { window.push(event) }
  window
}
