#!/bin/sh
# Releases a web page that imports the package, with a Text as its kind.
set -eu

package=$PWD
work=$(mktemp -d)
trap 'rm -rf "$work"' EXIT

stet new "$work/page" web
cd "$work/page"
stet add "$package" load/arrivals
rm site/src/app.tests
cat > site/src/app.stet <<'END'
import load/arrivals { Model, Rate, Source }
import random

fn count(seed: Int) -> Int {
  rate = Rate.constant(10.0) catch _ { return -1 }
  model = Model<Text>([Source { kind: "request", rate }]) catch _ { return -1 }
  var rng = random.new(seed)
  var events = model.events(edit rng)
  events.until(10s).size
}

view Page() { <p>{count(1)}</p> }
END
stet release
