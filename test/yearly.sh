#!/bin/sh
set -eu
# Runs the built program, $PROGRAM, on two yearly surveys of 50,000 trees, with the default options.
# Each checksum is of all that the first, untuned version printed.

compare() {
  awk -v degrees="$1" -f "$(dirname "$0")/surveys.awk"
  "$PROGRAM" earlier.csv later.csv > changes.csv 2> summary
  cat summary
  [ "$(cat changes.csv summary | cksum)" = "$2" ]
}

compare 1.3 "1557820067 3265090"
compare -1.75 "3049040604 3265065"  # This is halfway between two of the grid's turns.
compare 2 "2496601885 3265085"      # This is one of them.
