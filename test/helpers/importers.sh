# What the scripts that try importers share. They source it, and it tests nothing by itself.
#
# An importer proves this package's guards again, for its own kinds and calls, and that can fail
# though the package's own proofs pass. Each is tried by itself, since one call or type of kind can
# hide a fault in another.
set -eu

package=$PWD
work=$(mktemp -d)
trap 'rm -rf "$work"' EXIT
cd "$work"

# for_each_kind FUNCTION
# Calls it for each sort of kind, side by side, and each in a folder of its own. $kind is the type,
# and $request and $query are two of its values.
for_each_kind() {
  pids=
  start_with_kind "$1" text Text '"request"' '"query"'
  start_with_kind "$1" variant 'request | query' :request :query
  start_with_kind "$1" int Int 0 1

  status=0
  for pid in $pids; do wait "$pid" || status=1; done
  cat ./*.log
  return $status
}

start_with_kind() {
  mkdir "$2"
  (
    cd "$2"
    kind=$3 request=$4 query=$5
    echo "With $2 kinds:"
    "$1"
  ) > "$2.log" 2>&1 &
  pids="$pids $!"
}

# Each of these makes a project that has added this package. A library is a Stet package too.
new_tool() { stet new tool tool empty; add_arrivals tool; }
new_page() { stet new page web; rm page/site/src/app.tests; add_arrivals page; }
new_library() { stet new "$1" package empty; add_arrivals "$1"; }
add_arrivals() { (cd "$1" && stet add "$package" load/arrivals); }

# release_tool MODULE CALL
# Releases a tool that holds MODULE.stet, and prints what that call returns.
release_tool() {
  cp "$1.stet" tool/src
  printf 'import ./%s\n\nfn main() { Console.print(%s) }\n' "$1" "$2" > tool/src/main.stet
  (cd tool && stet release)
}

# release_page MODULE CALL
# The same for a web page.
release_page() {
  cp "$1.stet" page/site/src
  printf 'import ./%s\n\nview Page() { <p>{%s}</p> }\n' "$1" "$2" > page/site/src/app.stet
  (cd page && stet release)
}

# release_library NAME LANGUAGE
release_library() { (cd "$1" && stet release --lib "$2" "$1.stet" -o "../$2"); }

# add_and_run NAME CALL ANSWER
# That library is ready when a new tool adds it, and the call gives the answer there.
add_and_run() {
  rm -rf user
  stet new user tool empty > /dev/null
  printf 'import load/%s\n\nfn main() { Console.print(%s) }\n' "$1" "$2" > user/src/main.stet
  (cd user && stet add "../$1" "load/$1")
  test "$(cd user && stet run)" = "$3"
}

# partial_module pub|export < BODY
# Prints a module whose one public function answers with that body.
partial_module() {
  cat <<END
pub module

import load/arrivals { Batch, Chance, Delay, Model, Policy, Problem, Rate, Source, Trigger }
import random

type Kind = ${kind:-Int}

$1 fn answer() -> Text { body() catch _ { "refused" } }

fn body() -> Text fails Problem {
$(cat)
}
END
}

# ready NAME ANSWER < BODY
# With that body, the library called part is ready when it's added, and gives the answer. The name
# is the call that it's there for, if any.
ready() {
  echo "$1"
  partial_module pub > part/part.stet
  add_and_run part 'part.answer()' "$2"
}
