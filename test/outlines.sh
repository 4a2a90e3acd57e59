#!/bin/sh
set -eu
# Runs the built program, $PROGRAM, on two surveys of 50,000 trees with outlines of 20,000 corners.
# Each run should take well under a second. The time limit leaves room for a slow machine.

awk -v degrees=1.3 -f "$(dirname "$0")/surveys.awk"
"$PROGRAM" earlier.csv later.csv | grep ^matched > pairs

# Puts corners that are given from the forest's center in each survey's own coordinates.
place() {
  awk -v year="$1" 'BEGIN { print "shape,kind,x,y"; turn = 1.3 * atan2(0, -1) / 180 }
    year == "earlier" { printf "%s,%s,%.3f,%.3f\n", $1, $2, 810250 + $3, 9713000 + $4 }
    year == "later" {
      printf "%s,%s,%.3f,%.3f\n", $1, $2,
        810253.4 + $3 * cos(turn) - $4 * sin(turn), 9712997.3 + $3 * sin(turn) + $4 * cos(turn)
    }' > "$1-outline.csv"
}

compare() {
  timeout 10 "$PROGRAM" earlier.csv later.csv \
    --earlier-outline earlier-outline.csv --later-outline later-outline.csv > changes.csv
  grep ^matched changes.csv | cmp - pairs
}

# The earlier survey saw one round plot. The later saw it all, but for 500 round clouds in rows.
awk 'BEGIN {
  step = atan2(0, -1) / 10000
  for (at = 0; at < 20000; at++) print "plot area", 980 * cos(at * step), 980 * sin(at * step)
}' | place earlier
awk 'BEGIN {
  print "all area -1300 -1100\nall area 1300 -1100\nall area 1300 1100\nall area -1300 1100"
  step = atan2(0, -1) / 20
  for (cloud = 0; cloud < 500; cloud++) for (at = 0; at < 40; at++) {
    x = cloud % 25 * 100 - 1200; y = int(cloud / 25) * 100 - 950
    print cloud, "hole", x + 30 * cos(at * step), y + 30 * sin(at * step)
  }
}' | place later
compare

# The shapes aren't quite round, so a tree within 15 cm of a limit could go either way.
awk -F, 'NR > 1 && $1 != "matched" {
  x = $4 - 810250; y = $5 - 9713000
  in_plot = 980 - sqrt(x * x + y * y)
  x = (x + 2050) % 100 - 50; y = (y + 2000) % 100 - 50
  past_cloud = sqrt(x * x + y * y) - 30
  if ($2 != "") past_cloud -= 2; else in_plot -= 2
  room = in_plot < past_cloud ? in_plot : past_cloud
  if ($1 == "outside" ? room > 0.15 : room < -0.15) { print "wrong: " $0; exit 1 }
  count[$1]++
}
END { if (count["fallen"] < 300 || count["appeared"] < 300 || count["outside"] < 300) exit 1 }
' changes.csv

# A slanting comb, whose 5,000 teeth each cross the whole forest, is too narrow to cover any tree.
awk 'function corner(x, y) { print "comb area", 0.8 * x - 0.6 * y, 0.6 * x + 0.8 * y }
BEGIN {
  for (tooth = 0; tooth < 5000; tooth++) {
    x = tooth * 0.7 - 1750
    corner(x, tooth == 0 ? -1710 : -1700); corner(x, 1700)
    corner(x + 0.5, 1700); corner(x + 0.5, tooth == 4999 ? -1710 : -1700)
  }
}' > comb
place earlier < comb
place later < comb
compare
[ "$(grep -c -e ^fallen -e ^appeared changes.csv)" = 0 ]
