import ./fit { scored }
import ./forest { any_forest, forest_of_size, snapped }
import ./legacy { Pair }

fn expect_scorers_pairs(surveys: Surveys, alignment: Alignment) {
  var pairing = Pairing(surveys), count = 0, pairs = List<Pair>()
  for slot in 0..surveys.later.size() { count += Int(pairing.add_tree(surveys, alignment, slot)) }
  pairing.each_pair((earlier, slot) => {
    pairs.push(Pair { earlier: u32(earlier), later: surveys.later.stand.cells.indexes[slot] })
  })

  expect pairs == scored(surveys, alignment).pairs and count == pairs.size
  expect Pairing.of_all(surveys, alignment) == pairing
}

test "trees are paired as the C scorer pairs them" (seed: Int, distance: u8) {
  forest = any_forest(seed, 150)
  surveys = Surveys { ..forest.surveys(), max_distance: [0.5, 2.0, 4.0, 25.0][distance % 4] }
  expect_scorers_pairs(surveys, Alignment.unmoved())
}

test "the trees of several jobs are paired as the C scorer pairs them, even where they tie" {
  forest = forest_of_size(each(1, 2) * trees_per_job + each(-1, 0, 1))
  expect_scorers_pairs(forest.surveys(), forest.truth)

  (earlier, later) = (snapped(forest.earlier, 4.0), snapped(forest.later, 4.0))
  expect_scorers_pairs(Surveys { earlier, later, max_distance: 12.0 }, Alignment.unmoved())
}
