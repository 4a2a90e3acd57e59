import vectors { vec2 }
import ./fit { scored }
import ./forest { Forest, Plan }

test "the scorer agrees with every settled outcome, for any alignment within the leeway" (
  seed: Int,
  degrees: u16,
) {
  forest = Forest(seed, Plan {})
  surveys = Surveys { ..forest.surveys(), max_distance: [2.0, 0.6, 8.0][degrees % 3] }
  settled = Settled(surveys, forest.truth)
  direction = F64(degrees).to_radians()
  nudge = vec2(direction.cos(), direction.sin()).scale(settled.leeway)
  pairs = scored(surveys, Alignment { ..forest.truth, shift: forest.truth.shift + nudge }).pairs
  partners = Map.of(pairs, pair => (pair.later, pair.earlier))
  expect 2 * settled.outcomes.count(outcome => outcome < alone) > pairs.size
  for slot, tree in forest.later.stand.cells.indexes {
    match settled.outcome(slot) {
      :paired(partner) => expect partners.get(tree) == partner
      :alone => expect not partners.has(tree)
      :open => {}
    }
  }
}
