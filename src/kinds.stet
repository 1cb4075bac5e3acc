// Numbers that stand for a user's kinds, in a run and in the check of feedback.
//
// Each of those two jobs has its own Numbering. A run needs every kind that the model names, but a
// runaway loop is named in the order of the triggers alone.

// It counts from 0, in the order that it's first given each kind.
internal type Numbering<Kind: Owned + Copy + Key> { numbers: Map<Kind, Size> }
  claim every number, kind in @numbers.keys() { @numbers.get(kind) == number }

internal fn Numbering.new() -> Numbering<Kind> { Numbering { numbers: Map() } }

// Returns this kind's number, and gives it the next one if it's new. It's inline since a call
// for each end of each trigger makes a large model slower to check.
internal inline fn Numbering.number(edit self, kind: Kind) -> Size {
  claim identical(@kinds().get(result), some(kind))

  // No other kind's number changes.
  claim every number, other in (old self).kinds() { identical(@kinds().get(number), some(other)) }

  @numbers.get_or_insert(kind, @numbers.size)
}

// The kinds so far, each at its own number.
internal fn Numbering.kinds(self) -> List<Kind> { @numbers.keys() }
