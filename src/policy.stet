// When the events of a kind fail.

import ./chance { Chance }

// Each event of this kind fails with the chance at its own time.
pub data Policy<Kind: Owned> { kind: Kind, chance: Chance }

// A model's policies, which can be looked up by kind.
internal type Policies<Kind: Owned + Copy + Key> {
  internal readonly all: List<Policy<Kind>>,
  indexes: Map<Kind, Size>,
}

internal fn Policies.new(take all: List<Policy<Kind>>) -> Policies<Kind> {
  var indexes = Map<Kind, Size>()
  for index, policy in all {
    if not indexes.has(policy.kind) { indexes[policy.kind] = index }
  }

  Policies { all, indexes }
}

// The index of the first policy for this kind.
internal fn Policies.find(self, kind: Kind) -> Size? { @indexes.get(kind) }
