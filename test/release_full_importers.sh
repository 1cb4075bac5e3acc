#!/bin/sh
# Releases a web page and a library that use all of this package, with each sort of kind. They ask
# more of the guards in generic code than a tool does.
. test/helpers/importers.sh

# This calls all of the package's generic functions, so add any new one here.
traffic_module() {
  cat <<END
import load/arrivals { Chance, Delay, Model, Policy, Problem, Rate, Source, Trigger }
import random

type Kind = $kind

pub fn count_queries(seed: Int) -> Int { count(seed) catch _ { -1 } }

fn count(seed: Int) -> Int fails Problem {
  delay = Delay.exactly(1s)
  model = Model<Kind>(
    [Source { kind: $request, rate: Rate.constant(10.0) }],
    [Trigger { parent: $request, child: $query, strength: 2.0, delay }],
    [Policy { kind: $request, chance: Chance.constant(0.5), delays: [delay] }],
  )

  if model.expected_spontaneous(0s, 10s, kind: $request) != 100.0 { return -1 }

  var rng = random.new(seed)
  var events = model.events(edit rng)
  var seen = events.until(5s)
  if events.next() is some(event) { seen.push(event) }
  if events.next_time() is some(time) and events.next_before(time + 1us) is some(event) {
    seen.push(event)
  }

  for event in take events {
    if event.time >= 10s { break }
    seen.push(event)
  }

  seen.count(event => event.kind == $query and event.parent() is not none)
}
END
}

release_importers() {
  traffic_module > traffic.stet
  new_page
  release_page traffic 'traffic.count_queries(7)'

  new_library counts
  cp traffic.stet counts
  cat > counts/counts.stet <<'END'
pub module

import ./traffic

export fn count_queries(seed: Int) -> Int { traffic.count_queries(seed) }
END

  release_library counts python
  release_library counts js
  add_and_run counts '"{counts.count_queries(7)}"' 254
}

for_each_kind release_importers
