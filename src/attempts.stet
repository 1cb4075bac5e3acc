// Which events of a run fail.

import random

import ./event { Event }
import ./policy { Policies, Policy }

internal type Attempts<Kind: Owned + Copy + Key> {
  internal readonly policies: Policies<Kind>,
  rng: random.Rng,
}

internal fn Attempts.new(
  take policies: List<Policy<Kind>>,
  take rng: random.Rng,
) -> Attempts<Kind> {
  Attempts { policies: Policies(policies), rng }
}

// Decides whether an event fails.
internal fn Attempts.draw_failure(edit self, event: Event<Kind>) -> Bool {
  policy = @policies.find(event.kind) else return false
  @rng.chance(@policies.all[policy].chance.at(event.time))
}
