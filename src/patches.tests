import ./forest { any_forest }

test "each patch has the trees that sorting them all would give it" (seed: Int, choice: u16) {
  survey = any_forest(seed, 200).later
  trees = survey.stand.cells
  anchor = survey.positions.get(choice % 50) else Point.zero()
  order = outward(trees, anchor).map(slot => trees.indexes[slot])
  plain = List
    .filled_by(survey.size(), tree => u32(tree))
    .sorted_by(tree => distance_squared(survey.positions[tree], anchor))
  for size in [16, 32, 64, 128, 256, 512] {
    expect order.first_items(size).sorted() == plain.first_items(size).sorted()
  }
}
