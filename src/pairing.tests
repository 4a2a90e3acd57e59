import ./fit { scored }
import ./forest { any_forest }
import ./legacy { Pair }

test "trees are paired as the C scorer pairs them" (seed: Int, distance: u8) {
  forest = any_forest(seed, 150)
  surveys = Surveys { ..forest.surveys(), max_distance: [0.5, 2.0, 4.0, 25.0][distance % 4] }
  unmoved = Alignment(0.0, Point.zero())
  var pairing = Pairing(surveys), count = 0, pairs = List<Pair>()
  for slot in 0..surveys.later.size() { count += Int(pairing.add_tree(surveys, unmoved, slot)) }
  pairing.each_pair((earlier, slot) => {
    pairs.push(Pair { earlier: u32(earlier), later: surveys.later.stand.cells.indexes[slot] })
  })

  expect pairs == scored(surveys, unmoved).pairs and count == pairs.size
  expect Pairing.of_all(surveys, unmoved) == pairing
}
