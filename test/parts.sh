# What the parts_*.sh scripts share. Each tries importers that use only part of this package.
#
# Every importer is tried by itself, since a call that it makes can hide a fault in another.
set -eu

package=$PWD
work=$(mktemp -d)
trap 'rm -rf "$work"' EXIT
cd "$work"

stet new empty_tool tool empty > /dev/null
stet new part package empty > /dev/null
(cd part && stet add "$package" load/arrivals)

# module pub|export < BODY
# Prints a module whose one public function answers with that body.
module() {
  cat <<END
pub module

import load/arrivals { Batch, Chance, Delay, Model, Policy, Problem, Rate, Source, Trigger }
import random

type Kind = ${kind:-Int}

$1 fn answer() -> Text { body() catch _ { "refused" } }

fn body() -> Text fails Problem {
$(cat)
}
END
}

# ready NAME ANSWER < BODY
# A package with that body can be added to a new tool, which then prints the answer. The name is
# the call that it's there for, if any.
ready() {
  echo "$1"
  module pub > part/part.stet
  rm -rf tool
  cp -R empty_tool tool
  printf 'import load/part\n\nfn main() { Console.print(part.answer()) }\n' > tool/src/main.stet
  (cd tool && stet add ../part load/part)
  test "$(cd tool && stet run)" = "$2"
}
