#!/bin/sh
# Runs the built program, $PROGRAM, in an empty folder.
set -eu

"$PROGRAM" --help | grep -q usage

"$PROGRAM" --seed 18446744073709551615 --grade hard > /dev/null
grep -q '>18446744073709551615<' dumpling-hard-18446744073709551615.svg
