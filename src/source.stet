// Where spontaneous events come from.

import ./batch { Batch }
import ./rate { Rate }

// Brings events of one kind at random, in batches that arrive at the given rate.
pub data Source<Kind: Owned> { kind: Kind, rate: Rate, batch: Batch = Batch.single() }

internal fn Source.with_kind<Kind: Owned, Other: Owned>(self, take kind: Other) -> Source<Other> {
  Source { kind, rate: @rate, batch: @batch }
}
