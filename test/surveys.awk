# Writes earlier.csv and later.csv: two yearly surveys of 2.5 km by 2 km of forest, in UTM meters.
# The later one is turned by `degrees`, shifted and shuffled. Its tops have wandered about half a
# meter, and 2 trees in 100 have fallen and as many are new.
#
#     awk -v degrees=1.3 -f surveys.awk

# Unlike rand(), this gives the same numbers in every awk.
function uniform(low, high) {
  state = state * 16807 % 2147483647
  return low + (high - low) * state / 2147483647
}

function wander(  first) {
  first = uniform(-0.5, 0.5)
  return first + uniform(-0.5, 0.5)
}

function add_later(x, y, height) {
  x -= 1250; y -= 1000
  rows[count++] = sprintf("%.2f,%.2f,%.2f", 810253.4 + x * cos(turn) - y * sin(turn),
    9712997.3 + x * sin(turn) + y * cos(turn), height)
}

BEGIN {
  state = 20270107
  turn = degrees * atan2(0, -1) / 180
  print "id,x,y,height" > "earlier.csv"
  for (tree = 0; tree < 51000; tree++) {
    x = uniform(0, 2500); y = uniform(0, 2000); height = uniform(18, 60)
    if (tree < 50000) {
      printf "a%d,%.2f,%.2f,%.2f\n", tree, 809000 + x, 9712000 + y, height > "earlier.csv"
    }

    x += wander(); y += wander(); height += uniform(-0.2, 0.8)
    if (tree >= 1000) add_later(x, y, height)
  }

  print "id,x,y,height" > "later.csv"
  while (count > 0) {
    pick = int(uniform(0, count))
    printf "b%d,%s\n", count, rows[pick] > "later.csv"
    rows[pick] = rows[--count]
  }
}
