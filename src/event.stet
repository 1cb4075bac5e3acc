// What a run yields.

// A source is named by its index in the model's list of sources.
pub type Cause = spontaneous(source: Size)

pub data Event<Kind: Owned> {
  id: Int,         // Events are numbered from 0, in the order that they come out.
  time: Duration,  // The time since the start, to the microsecond.
  kind: Kind,
  cause: Cause,
}
