// Which status each tree gets where there are no outlines, and what its row holds.
import server/scenarios
import /src/forest { Forest, Plan, Plot }
import /src/survey { Meters, Survey }
import ./inputs { Inputs, example_2025, small_grid, survey_file }
import ./outcomes { expect_case, expect_each_tree_once, expect_table, plain_totals, printed_rows }

with scenarios

test "every tree is printed once, and changes only inside the shared area" {
  forest = Forest(each(0..5), Plan { later: Plot { west: 60.0, south: 30.0 } })
  rows = printed_rows(Inputs(forest.earlier, forest.later).run(small_grid))
  expect_each_tree_once(rows, forest.earlier, forest.later)
  expect rows.any(row => row.status == "fallen") and rows.any(row => row.status == "appeared")
  for row in rows {
    depth = min(min(row.x - 60.0, 200.0 - row.x), min(row.y - 30.0, 200.0 - row.y))
    if row.status is "fallen" | "appeared" { expect depth > 0.0 }
    if row.status == "outside" { expect depth < 20.0 }
  }
}

// The proofs begin with the surveys as they were read, and say nothing of the summary's words.
test "rows have the heights that the files give their ids, and the summary counts them" {
  forest = Forest(1, Plan { later: Plot { west: 60.0, south: 30.0 } })
  earlier = Map.of(forest.earlier.trees(), tree => (tree.id, Meters(tree.height)))
  later = Map.of(forest.later.trees(), tree => (tree.id, Meters(tree.height)))
  outcome = Inputs(forest.earlier, forest.later).run(small_grid)
  rows = printed_rows(outcome)
  for row in rows {
    (before, after) = (row.earlier_id.map(id => earlier[id]), row.later_id.map(id => later[id]))
    expect row.earlier_height == before and row.later_height == after
    expect row.height_change
      == if (before, after) is (some(a), some(b)) { some(b - a) } else { none }
  }

  expect outcome.stderr.lines().last() == plain_totals(rows)
}

test "an empty survey shares no area with another" {
  (trees, empty) = (copy example_2025, survey_file(Survey.of([])))
  inputs = each(Inputs { earlier: trees, later: empty }, Inputs { earlier: empty, later: trees })
  outcome = inputs.run()
  expect outcome.exit_code == 0
  expect outcome.stderr.ends_with("0 matched, 0 fallen, 0 appeared, 7 outside the shared area.\n")
}

test "a tree that fell 3 m from the edge is outside a shorter reach or a wider margin" {
  (options, status) =
    each(("", "fallen"), ("--reach 15", "outside"), ("--max-distance 4", "outside"))
  inputs = Inputs { ..Inputs.example(), earlier: concat([example_2025, "a8,15,5,30\n"]) }
  outcome = inputs.run(options)
  expect outcome.stdout.lines().has("{status},a8,,15.00,5.00,,30.00,,")
}

test "the default reach is 30 meters" {
  // Each corner of the middle tree's margin is 29.9 or 30.2 m from the trees across from it.
  (away, status) = each((27.8, "fallen"), (28.1, "outside"))
  around = "n,0,{away},30 e,{away},0,35 s,0,-{away},40 w,-{away},0,45"
  outcome = Inputs.of_rows("{around} middle,0,0,30", around).run()
  expect outcome.stdout.lines().last() == "{status},middle,,0.00,0.00,,30.00,,"
}

test "a missing tree is outside if the trees around it are beyond the reach" {
  expect_case("short-reach", "12 matched, 0 fallen, 0 appeared, 1 outside", "--reach 8")
}

test "if the earlier survey is empty, the later trees are printed where they were mapped" {
  outcome = Inputs.of_rows("", "b1,6,4,41.5 b2,30,2,35.3 b3,35,26,47.8").run()
  expect outcome.stderr.contains("0 matched, 0 fallen, 0 appeared, 3 outside")
  expect_table(outcome, [
    "outside,,b1,6.00,4.00,,,41.50,",
    "outside,,b2,30.00,2.00,,,35.30,",
    "outside,,b3,35.00,26.00,,,47.80,",
  ])
}
