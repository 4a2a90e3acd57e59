#!/bin/sh
set -eu
# Runs the built program, $PROGRAM, on about 100,000 trees in UTM coordinates.

# Writes two surveys and the status that each tree should get. The later survey is turned by 2.3
# degrees and shifted, and leaves out the 30 western columns of trees. Some trees well inside it
# fall or appear. No two trees stand within 4 m, so there's only one right answer.
awk 'BEGIN {
  srand(1)
  turn = 2.3 * atan2(0, -1) / 180
  print "id,x,y,height" > "earlier.csv"
  print "id,x,y,height" > "later.csv"
  for (row = 0; row < 317; row++) for (column = 0; column < 317; column++) {
    id = row * 317 + column
    is_inner = row > 3 && row < 313 && column > 33 && column < 313
    status = "matched"
    if (column < 30) status = "outside"
    if (is_inner && id % 50 == 0) status = "fallen"
    if (is_inner && id % 50 == 25) status = "appeared"
    is_earlier = status != "appeared"
    is_later = status == "matched" || status == "appeared"
    printf "%s,%s,%s\n", status, is_earlier ? id : "", is_later ? id : "" > "expected"

    x = 10 * column + 6 * rand(); y = 10 * row + 6 * rand(); height = 20 + 30 * rand()
    if (is_earlier) printf "%d,%.2f,%.2f,%.2f\n", id, 800000 + x, 9700000 + y, height > "earlier.csv"

    x += rand() - 0.5; y += rand() - 0.5
    east = 800021 + x * cos(turn) - y * sin(turn); north = 9699987 + x * sin(turn) + y * cos(turn)
    if (is_later) printf "%d,%.2f,%.2f,%.2f\n", id, east, north, height + rand() > "later.csv"
  }
}'

"$PROGRAM" earlier.csv later.csv > changes.csv
tail -n +2 changes.csv | cut -d, -f1-3 | sort > actual
sort expected | cmp - actual

# The middle row's inner trees fall too, and one that's 15 m shorter is mapped in each one's place.
is_lowered='function is_lowered(id) { return int(id / 317) == 158 && id % 317 > 33 && id % 317 < 313 }'
awk -F, -v OFS=, "$is_lowered"' is_lowered($1) { $4 -= 15 } { print }' later.csv > lowered.csv
"$PROGRAM" earlier.csv lowered.csv --max-drop 5 > changes.csv
tail -n +2 changes.csv | cut -d, -f1-3 | sort > actual
awk -F, "$is_lowered"'
  $1 == "matched" && is_lowered($2) { print "fallen," $2 ","; print "appeared,," $3; next }
  { print }' expected | sort | cmp - actual

# In degrees, every tree is in range of every other, and a search would run for days.
awk -F, 'NR == 1 { print; next } NR <= 20000 { printf "%s,%.8f,%.8f,%s\n", $1, $2 * 9e-6, $3 * 9e-6, $4 }' \
  earlier.csv > degrees.csv
code=0
timeout 60 "$PROGRAM" degrees.csv degrees.csv 2> errors || code=$?
[ "$code" = 2 ]
grep -q "in meters" errors
