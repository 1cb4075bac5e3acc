#!/bin/sh
# Releases each of README.md's examples as a user would, and checks that it prints what's shown.
. test/helpers/importers.sh

# block LANGUAGE NUMBER
block() {
  awk -v fence="\`\`\`$1" -v wanted="$2" '
    /^```/ { inside = $0 == fence && ++count == wanted; next }
    inside
  ' "$package/README.md"
}

new_tool
cd tool

for example in $(seq "$(grep -c '^```stet$' "$package/README.md")"); do
  block stet "$example" > src/main.stet
  stet release
  out/main > ../printed
  block text "$example" | diff - ../printed
done
