#!/bin/sh
# Runs README.md's example as it's shown there, with $PROGRAM in place of what `stet build` writes.
set -eu

top=$(dirname "$0")/..
cp -R "$top/example" example
mkdir tmp
ln -s "$PROGRAM" tmp/main

sed -n '/^    stet build$/,/^$/p' "$top/README.md" | tail -n +2 > commands
sh -e commands > out 2> err || { cat err; exit 1; }
[ ! -s err ] || { echo "the example gives warnings: $(cat err)"; exit 1; }
[ "$(tail -n 1 out)" = 'Recorded 2 notices.' ] || { echo "the example printed: $(cat out)"; exit 1; }
