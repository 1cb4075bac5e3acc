# Ships each sort of importer. A page or a library asks more of the guards in generic code than a
# tool does, and the package's own proofs don't show whether they'd pass.
#
# The ship_*.sh scripts each give this a type of kind, and two of its values. One importer mustn't
# try several types, since one that also uses Int can hide a fault.
set -eu

package=$PWD
work=$(mktemp -d)
trap 'rm -rf "$work"' EXIT
cd "$work"

# This calls all of the package's generic functions, so add any new one here.
cat > traffic.stet <<END
import load/arrivals { Chance, Delay, Model, Policy, Problem, Rate, Source, Trigger }
import random

type Kind = $1

pub fn count_queries(seed: Int) -> Int { count(seed) catch _ { -1 } }

fn count(seed: Int) -> Int fails Problem {
  delay = Delay.exactly(1s)
  model = Model<Kind>(
    [Source { kind: $2, rate: Rate.constant(10.0) }],
    [Trigger { parent: $2, child: $3, strength: 2.0, delay }],
    [Policy { kind: $2, chance: Chance.constant(0.5), delays: [delay] }],
  )

  if model.expected_spontaneous(0s, 10s, kind: $2) != 100.0 { return -1 }

  var rng = random.new(seed)
  var events = model.events(edit rng)
  var seen = events.until(5s)
  if events.next() is some(event) { seen.push(event) }
  if events.next_time() is some(time) and events.next_before(time + 1us) is some(event) {
    seen.push(event)
  }

  for event in take events {
    if event.time >= 10s { break }
    seen.push(event)
  }

  seen.count(event => event.kind == $3 and event.parent() is not none)
}
END

stet new page web
(cd page && stet add "$package" load/arrivals)
rm page/site/src/app.tests
cat > page/site/src/app.stet <<'END'
import ./traffic

view Page() { <p>{traffic.count_queries(7)}</p> }
END

# This is both a library for other languages, and a package for the tool.
stet new counts package empty
(cd counts && stet add "$package" load/arrivals)
cat > counts/counts.stet <<'END'
pub module

import ./traffic

export fn count_queries(seed: Int) -> Int { traffic.count_queries(seed) }
END

stet new tool tool empty
cat > tool/src/main.stet <<'END'
import load/counts

fn main() { Console.print("{counts.count_queries(7)}") }
END

cp traffic.stet page/site/src
cp traffic.stet counts
(cd page && stet release)
(cd counts && stet release --lib python counts.stet -o ../python)
(cd counts && stet release --lib js counts.stet -o ../js)
(cd tool && stet add ../counts load/counts)
test "$(cd tool && stet run)" = 254
