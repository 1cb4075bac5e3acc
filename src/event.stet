// What a run yields.

// A parent is an event's id. A source or a trigger is an index in the model's list of them.
pub type Cause = spontaneous(source: Size) | provoked(parent: Int, trigger: Size)

pub data Event<Kind: Owned> {
  id: Int,         // Events are numbered from 0, in the order that they come out.
  time: Duration,  // The time since the start, to the microsecond.
  kind: Kind,
  cause: Cause,
  root: Int,        // The id of the spontaneous event that started its burst, which may be its own.
  generation: Int,  // How many ancestors it has.
}

// The id of the event that provoked this one, or none if it's spontaneous.
pub fn Event.parent(self) -> Int? {
  match @cause {
    :spontaneous(_) => none
    :provoked(parent, _) => parent
  }
}
