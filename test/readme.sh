#!/bin/sh
# Runs README.md's examples with the built program, $PROGRAM. Each has to print just what's shown.
set -eu
project="$(dirname "$0")/.."

mkdir out examples
ln -s "$PROGRAM" out/rebalance
cp "$project"/examples/*.csv examples

sed -n '/^```console$/,/^```$/p' "$project/README.md" | grep -v '^```' > shown
grep '^\$ ' shown | while read -r _ command; do
  echo "\$ $command"
  sh -c "$command" 2> log
done > printed
diff shown printed
