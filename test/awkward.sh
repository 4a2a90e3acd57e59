#!/bin/sh
set -eu
# Runs the built program, $PROGRAM, on five awkward kinds of survey at full size, each way round.

# Takes the forest's width and depth, tests of a tree for being in a.csv and in b.csv, and its height
# in a.csv. One tree in 40 is missing from b.csv, which is turned by 0.2 degrees and shifted. No two
# trees stand within 4 m, so there's only one right answer.
compare() {
  awk -v width="$1" -v depth="$2" '
  function uniform() { state = state * 16807 % 2147483647; return state / 2147483647 }
  function is_clear(x, y,  column, row) {
    for (column = int(x / 4) - 1; column <= int(x / 4) + 1; column++)
      for (row = int(y / 4) - 1; row <= int(y / 4) + 1; row++) if ((column, row) in taken) return 0
    return 1
  }
  BEGIN {
    state = 20270108
    turn = 0.2 * atan2(0, -1) / 180
    print "id,x,y,height" > "a.csv"
    print "id,x,y,height" > "b.csv"
    for (id = 0; id < width * depth / 50; id++) {
      x = width * uniform(); y = depth * uniform(); height = 18 + 32 * uniform()
      if (!is_clear(x, y)) continue
      taken[int(x / 4), int(y / 4)] = 1
      in_a = ('"$3"'); in_b = ('"$4"') && id % 40
      if (in_a && in_b) print id "," id
      if (in_a) printf "%d,%.2f,%.2f,%.2f\n", id, 809000 + x, 9712000 + y, '"$5"' > "a.csv"

      x += uniform() - 0.5; y += uniform() - 0.5
      east = 809003.4 + x * cos(turn) - y * sin(turn); north = 9711997.3 + x * sin(turn) + y * cos(turn)
      if (in_b) printf "%d,%.2f,%.2f,%.2f\n", id, east, north, height + 0.3 > "b.csv"
    }
  }' | sort > expected

  for files in "a.csv b.csv" "b.csv a.csv"; do
    "$PROGRAM" $files > changes.csv
    grep ^matched changes.csv | cut -d, -f2,3 | sort | cmp - expected
  done
}

compare 5100 100 "x < 100 || x > 5000" "x < 100 || x > 5000" height  # two plots
compare 1980 2000 "x < 1000" "x > 980" height                        # a strip
compare 3000 1000 "y > 500 && y < 510" 1 height                      # a transect
compare 1500 500 "height > 47" 1 height                              # the tallest trees
compare 2500 300 1 1 0                                               # no heights
