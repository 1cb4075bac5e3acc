// What a run yields.

import ./place { Place }

// A parent is an event's id. A source, a trigger or a policy is an index in the model's list of
// them.
pub type Cause =
  | spontaneous(source: Size)
  | provoked(parent: Int, trigger: Size)
  | retry(parent: Int, policy: Size)

pub data Event<Kind: Owned> {
  id: Int,         // Events are numbered from 0, in the order that they come out.
  time: Duration,  // The time since the start, to the microsecond.
  kind: Kind,
  cause: Cause,
  root: Int,  // The id of the spontaneous event that started its burst, which may be its own.
  generation: Int,  // How many ancestors it has.
  attempt: Int = 1,  // It's 1, unless it's a retry, which has one more than its parent.
  failed: Bool = false,  // Only a kind that has a policy can fail.
}

// Every event that a run has given so far. Only the proofs keep this, so it costs nothing.
internal type History = ProofOnly<List<Event<Int>>>

// The id of the event that provoked this one or that it retries, or none if it's spontaneous.
pub fn Event.parent(self) -> Int? {
  // The laws about children would say nothing of one for which this was none.
  claim (result is none) == (@cause is :spontaneous(_))

  match @cause {
    :spontaneous(_) => none
    :provoked(parent, _) | :retry(parent, _) => parent
  }
}

internal fn Event.with_kind<Kind: Owned, Other: Owned>(self, take kind: Other) -> Event<Other> {
  Event {
    id: @id,
    time: @time,
    kind,
    cause: @cause,
    root: @root,
    generation: @generation,
    attempt: @attempt,
    failed: @failed,
  }
}

// An event's place in a run's order.
internal spec fn Event.place(self) -> Place {
  match @cause {
    :spontaneous(source) => Place { time: @time, is_child: false, origin: source }
    :provoked(parent, _) | :retry(parent, _) => Place {
      time: @time,
      is_child: true,
      origin: parent,
    }
  }
}

// The place of a child of this event that doesn't wait at all.
internal spec fn Event.first_place_for_child(self) -> Place {
  Place { time: @time, is_child: true, origin: @id }
}

// Whether this is a retry of the event that has this id.
internal spec fn Event.retries(self, id: Int) -> Bool {
  @cause is :retry(parent, _) and parent == id
}
