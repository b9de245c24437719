#!/bin/sh
# Runs the built program, $PROGRAM, in an empty folder.
set -eu

"$PROGRAM" --help | grep -q usage

"$PROGRAM" --seed 18446744073709551615 --grade hard > /dev/null
grep -q '>18446744073709551615<' dumpling-hard-18446744073709551615.svg

# The output folder may be a link, in the current folder, to somewhere else.
mkdir home shelf
ln -s ../shelf home/puzzles
(cd home && "$PROGRAM" --seed 1 --out puzzles > /dev/null)
test -s shelf/dumpling-easy-1.svg
