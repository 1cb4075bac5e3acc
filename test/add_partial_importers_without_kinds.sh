#!/bin/sh
# Adds packages that use only part of this one, and make no model. Each must be ready.
. test/helpers/importers.sh

# Each public call needs an importer that makes as few others as it can, here or with kinds.
for call in $(sed -n 's/^pub fn \([A-Z][A-Za-z]*\.[a-z_]*\).*/\1/p' "$package"/src/*.stet); do
  grep -q -E "^ *(ready|made) $call " "$package"/test/add_partial_importers_*.sh && continue
  echo "No importer tries $call by itself."
  exit 1
done

new_library part

# made NAME ARGUMENTS
made() { printf '  _ = %s(%s)\n  "made"\n' "$1" "$2" | ready "$1" made; }

ready "no call at all" nothing <<'END'
  "nothing"
END

ready "a refusal's text" "the low end of a range can't be above its high end" <<'END'
  "{Problem.reversed_range}"
END

ready Rate.expected 100 <<'END'
  "{Rate.constant(10.0).expected(0s, 10s)}"
END

ready Rate.at 10 <<'END'
  "{Rate.constant(10.0).at(1s)}"
END

ready Chance.at 0.5 <<'END'
  "{Chance.constant(0.5).at(1s)}"
END

ready Batch.weighted 2 <<'END'
  "{Batch.weighted([(1, 1.0), (3, 1.0)]).mean}"
END

made Batch.single ''
made Batch.exactly 2
made Batch.between '1, 3'
made Chance.new '[:flat(1.0, 1s)], [:flat(0.5, 1s)]'
made Chance.constant 0.5
made Chance.once '[:flat(0.5, 1s)]'
made Chance.repeating '[:flat(0.5, 1s)]'
made Delay.exactly 1s
made Delay.between '1s, 2s'
made Delay.exponential 1s
made Rate.new '[:flat(1.0, 1s)], [:flat(10.0, 1s)]'
made Rate.constant 10.0
made Rate.once '[:flat(10.0, 1s)]'
made Rate.repeating '[:flat(10.0, 1s)]'
