#!/bin/sh
# Releases each of README.md's examples as a user would. An importer proves the guards in generic
# code again, and that can fail even though the package's own proofs pass.
set -eu

package=$PWD
work=$(mktemp -d)
trap 'rm -rf "$work"' EXIT

stet new "$work/user" tool empty
cd "$work/user"
stet add "$package" load/arrivals

for example in $(seq "$(grep -c '^```stet$' "$package/README.md")"); do
  awk -v wanted="$example" '
    /^```/ { inside = $0 == "```stet" && ++count == wanted; next }
    inside
  ' "$package/README.md" > src/main.stet
  stet release
done
