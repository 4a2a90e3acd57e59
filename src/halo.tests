import random
import sim
import ./forest { any_forest }

test "every place within range of a tree has its bit, in any window" (seed: Int, choice: u8) {
  trees = any_forest(seed, 100).earlier.stand.cells
  range = [0.001, 2.0, 3.7, 12.0, 13.0][choice % 5]
  halo = Halo(trees, range)
  var rng = random.new(seed)
  for tree in trees.points {
    angle = sim.one_of([0.0, 90.0, 180.0, 270.0, 360.0 * rng.float()]).to_radians()
    place = tree + vec2(angle.cos(), angle.sin()).scale(range)
    (column, row) = (rng.below(window_columns), rng.below(window_rows))
    window = halo.window(halo.corner(place - vec2(F64(column), F64(row))))
    expect halo.has(halo.corner(place)) and (window[row] >> column) & 1 == 1
  }
}

test "only the squares that a tree's range touches have their bits" {
  halo = Halo(Cells([vec2(0.0, 0.0), vec2(100.5, 100.5)]), 2.0)
  window = halo.window(halo.corner(vec2(98.1, 98.1)))
  expect window[..6] == [0b01110, 0b11111, 0b11111, 0b11111, 0b01110, 0]
  expect not halo.has(halo.corner(vec2(each(-1e9, 50.0, 1e9), each(-1e9, 100.0, 1e9))))
}
