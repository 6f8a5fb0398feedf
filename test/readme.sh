#!/bin/sh
# Runs each command that README.md shows on the built program, $PROGRAM, and checks what it prints.
set -eu

project=$(cd "$(dirname "$0")/.." && pwd)
mkdir tmp
ln -s "$PROGRAM" tmp/main
ln -s "$project/examples" examples

# An example begins with a prompt, and ends at a blank line.
sed -n '/^    \$ /,/^$/s/^    //p' "$project/README.md" > shown
test -s shown
sed -n 's/^\$ //p' shown | while read -r command; do
  echo "\$ $command"
  sh -c "$command" 2>&1 || true  # One of the keys is meant to be refused.
done | diff shown -
