#!/bin/sh
# Runs README.md's examples, and expects what they show. It runs in an empty folder.
set -eu
project=$(dirname "$0")/..
cp -R "$project/examples" .

sed -n 's/^tmp\/balance //p' "$project/README.md" > commands
[ "$(wc -l < commands)" -eq 2 ]
while read -r arguments; do
  # What an example prints is in the block that follows it.
  awk -v command="tmp/balance $arguments" '
    $0 == command { found = 1 }
    found && /^```/ { fences++; next }
    fences == 2
  ' "$project/README.md" > shown
  "$PROGRAM" $arguments | diff shown -
done < commands
