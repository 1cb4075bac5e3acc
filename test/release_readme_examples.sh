#!/bin/sh
# Releases each of README.md's examples as a user would.
. test/helpers/importers.sh

new_tool
cd tool

for example in $(seq "$(grep -c '^```stet$' "$package/README.md")"); do
  awk -v wanted="$example" '
    /^```/ { inside = $0 == "```stet" && ++count == wanted; next }
    inside
  ' "$package/README.md" > src/main.stet
  stet release
done
