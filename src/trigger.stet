// How one kind of event provokes another.

import ./delay { Delay }

// Each event of the parent kind provokes a random number of the child kind, which is `strength` on
// average. Each child has its own delay.
pub data Trigger<Kind: Owned> {
  parent: Kind,
  child: Kind,
  strength: F64,
  delay: Delay,
  on_success_only: Bool = false,  // Otherwise a parent that fails sets it off too.
}

internal fn Trigger.with_kinds<Kind: Owned, Other: Owned>(
  self,
  take parent: Other,
  take child: Other,
) -> Trigger<Other> {
  Trigger { parent, child, strength: @strength, delay: @delay, on_success_only: @on_success_only }
}

internal spec fn Trigger.is_set_off_by<Kind: Owned + Key>(self, kind: Kind, failed: Bool) -> Bool {
  @parent == kind and not (failed and @on_success_only)
}
