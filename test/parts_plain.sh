#!/bin/sh
# Importers that make no model, and so have no kinds.
. test/parts.sh

ready Rate.expected 100 <<'END'
  "{Rate.constant(10.0).expected(0s, 10s)}"
END

ready Rate.at 10 <<'END'
  "{Rate.constant(10.0).at(1s)}"
END

ready Chance.at 0.5 <<'END'
  "{Chance.constant(0.5).at(1s)}"
END

ready Batch.weighted 2 <<'END'
  "{Batch.weighted([(1, 1.0), (3, 1.0)]).mean}"
END

ready Delay.exactly made <<'END'
  _ = Delay.exactly(1s)
  "made"
END
