#!/bin/sh
set -eu
# Runs the built program, $PROGRAM, on the example.

example=$(dirname "$0")/../example
"$PROGRAM" "$example/2025.csv" "$example/2026.csv" > changes.csv
diff "$example/changes.csv" changes.csv

# A full disk is reported, with no summary that would pass for success.
if [ -w /dev/full ]; then
  code=0
  "$PROGRAM" "$example/2025.csv" "$example/2026.csv" > /dev/full 2> errors || code=$?
  [ "$code" = 3 ]
  grep -q "the output is incomplete" errors
  [ "$(grep -c matched errors)" = 0 ]
fi

# README.md's example of an outline.
"$PROGRAM" "$example/2025.csv" "$example/2026.csv" --later-outline "$example/2026-outline.csv" > changes.csv
grep -q "^fallen,a7," changes.csv

# README.md's example of --max-drop.
"$PROGRAM" "$example/2025.csv" "$example/2026.csv" --max-drop 1 > changes.csv
grep -qx "fallen,a5,,14.00,12.00,,33.10,," changes.csv
grep -qx "appeared,,b3,13.81,12.09,,,31.90," changes.csv
