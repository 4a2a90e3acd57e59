// Which pairs --max-drop splits, and what becomes of their trees.
import random
import vectors { vec2 }
import server/scenarios
import /src/forest { Forest, Plan, Plot }
import /src/survey { Meters, Survey, Tree }
import ./inputs { Inputs, outline_file, small_grid }
import ./outcomes { expect_each_tree_once, expect_table, plain_totals, printed_pairs, printed_rows }
import ./samples {
  expect_ten_matches_and, square_plot, ten_earlier, ten_later, twelve_earlier, twelve_later,
  twelve_matched, twelve_turned,
}

with scenarios

test "a top that dropped far is a fall with --max-drop, and a match without it" {
  inputs = Inputs.of_rows(twelve_earlier, twelve_turned.replace("33.4", "14.2"))
  whole = inputs.run()
  expect whole.stderr.contains("12 matched, 0 fallen, 0 appeared, 0 outside")
  expect_table(whole, twelve_matched.map(row => row.replace("33.40,0.30", "14.20,-18.90")))

  split = inputs.run("--max-drop 5")
  expect split.stderr.contains("11 matched, 1 fallen, 1 appeared, 0 outside")
  expect_table(
    split,
    twelve_matched[..4] + twelve_matched[5..] + [
      "fallen,a5,,14.00,12.00,,33.10,,",
      "appeared,,b5,14.00,12.00,,,14.20,",
    ],
  )
}

test "a drop of exactly --max-drop stays matched, and so does a larger gain" {
  later = ten_later.replace("33.4", "28.75") + " b11,22,22,25.44 b12,26,13,46.6"
  matches = twelve_matched[..10].map(row => row.replace("33.40,0.30", "28.75,-4.35"))
  inputs = Inputs.of_rows(twelve_earlier, later)
  outcome = inputs.run("--max-drop 4.35")
  expect outcome.stderr.contains("11 matched, 1 fallen, 1 appeared, 0 outside")
  expect_table(
    outcome,
    matches + [
      "matched,a12,b12,26.00,13.00,0.00,34.60,46.60,12.00",
      "fallen,a11,,22.00,22.00,,29.80,,",
      "appeared,,b11,22.00,22.00,,,25.44,",
    ],
  )
}

test "split trees take their places among the other fallen and appeared ones" {
  earlier = """
    a1,4,5,41.2 a2,28,3,35 a3,33,27,47.5 a4,3,31,38.4 a5,14,12,33.1 a6,37,14,29.4 a7,9,21,44.3
    a8,18,36,31.7 a9,15,28,26.3 a10,36,37,27.6 a11,17,4,36.8 a12,22,22,29.8 a13,26,13,34.6
    """
  later = """
    b1,26,13,20.5 b2,22,22,30.1 b3,17,4,37.1 b4,36,37,27.9 b5,27,28,19.4 b6,18,36,32 b7,9,21,44.6
    b8,37,14,29.7 b9,14,12,14.2 b10,3,31,38.7 b11,33,27,47.8 b12,28,3,35.3 b13,4,5,41.5
    """
  inputs = Inputs.of_rows(earlier, later)
  outcome = inputs.run("--max-drop 5")
  expect outcome.stderr.contains("triangles matched 12, and the grid 12")
  expect_table(outcome, [
    "matched,a1,b13,4.00,5.00,0.00,41.20,41.50,0.30",
    "matched,a2,b12,28.00,3.00,0.00,35.00,35.30,0.30",
    "matched,a3,b11,33.00,27.00,0.00,47.50,47.80,0.30",
    "matched,a4,b10,3.00,31.00,0.00,38.40,38.70,0.30",
    "matched,a6,b8,37.00,14.00,0.00,29.40,29.70,0.30",
    "matched,a7,b7,9.00,21.00,0.00,44.30,44.60,0.30",
    "matched,a8,b6,18.00,36.00,0.00,31.70,32.00,0.30",
    "matched,a10,b4,36.00,37.00,0.00,27.60,27.90,0.30",
    "matched,a11,b3,17.00,4.00,0.00,36.80,37.10,0.30",
    "matched,a12,b2,22.00,22.00,0.00,29.80,30.10,0.30",
    "fallen,a5,,14.00,12.00,,33.10,,",
    "fallen,a9,,15.00,28.00,,26.30,,",
    "fallen,a13,,26.00,13.00,,34.60,,",
    "appeared,,b1,26.00,13.00,,,20.50,",
    "appeared,,b5,27.00,28.00,,,19.40,",
    "appeared,,b9,14.00,12.00,,,14.20,",
  ])
}

test "a split tree isn't paired with another that's in range" {
  inputs = Inputs.of_rows(twelve_earlier, twelve_later.replace("30.1", "12.5") + " b13,22,23.8,26")
  outcome = inputs.run("--max-drop 5")
  expect outcome.stderr.contains("11 matched, 1 fallen, 2 appeared, 0 outside")
  expect_ten_matches_and(outcome, """
    {twelve_matched[11]}
    fallen,a11,,22.00,22.00,,29.80,,
    appeared,,b11,22.00,22.00,,,12.50,
    appeared,,b13,22.00,23.80,,,26.00,
    """)
}

// About one tree in `rarity` loses up to 15 m.
fn with_drops(trees: Survey, rarity: Int, edit rng: random.Rng) -> Survey {
  var lowered = trees.trees()
  for edit tree in lowered {
    if rng.below(rarity) == 0 { tree.height -= Meters.units(rng.below(1500)) }
  }

  Survey.of(lowered)
}

test "--max-drop splits exactly the rows that show a larger drop, and leaves the rest" (seed: Int) {
  set_time_limit(120s)
  var rng = random.new(seed)
  plan = Plan { earlier: Plot { width: 120.0 }, later: Plot { west: 20.0, width: 120.0 } }
  forest = Forest(seed, plan)
  later = with_drops(forest.later, 1 + rng.below(8), edit rng)
  whole = Inputs(forest.earlier, later).run(small_grid)
  before = printed_rows(whole)

  // The limit is one row's own drop or gain.
  limit = max((before[rng.below(20)].height_change else panic("matches come first")).abs(), 0.01)
  split = Inputs(forest.earlier, later).run("{small_grid} --max-drop {limit}")
  after = printed_rows(split)
  (old_lines, new_lines) = (whole.stdout.lines(), split.stdout.lines())
  for at, row in before {
    is_split = row.height_change is some(change) and change < -limit
    expect new_lines.has(old_lines[at + 1]) == not is_split
  }

  expect Set.of(printed_pairs(whole)).has_all(Set.of(printed_pairs(split)))
  expect_each_tree_once(printed_rows(split), forest.earlier, later)
  expect split.stderr.lines()[..2] == whole.stderr.lines()[..2]
  expect split.stderr.lines().last() == plain_totals(after)
}

const wide_plot = "plot,area,-5,-5 plot,area,45,-5 plot,area,45,45 plot,area,-5,45"

test "surveys still line up if most of their pairs are split" {
  later = """
    b1,4,5,20.6 b2,28,3,17.5 b3,33,27,47.8 b4,3,31,19.2 b5,14,12,16.5 b6,37,14,14.7 b7,9,21,44.6
    b8,18,36,15.9 b9,36,37,27.9 b10,17,4,18.4 b11,22,22,14.9 b12,26,13,17.3
    """
  var inputs = Inputs.of_rows(twelve_earlier, later)
  inputs.earlier_outline = outline_file(wide_plot)
  inputs.later_outline = outline_file(wide_plot)
  outcome = inputs.run("--max-drop 5")
  expect outcome.stderr.contains("3 matched, 9 fallen, 9 appeared, 0 outside")
  expect_table(outcome, [
    twelve_matched[2],
    twelve_matched[6],
    twelve_matched[8],
    "fallen,a1,,4.00,5.00,,41.20,,",
    "fallen,a2,,28.00,3.00,,35.00,,",
    "fallen,a4,,3.00,31.00,,38.40,,",
    "fallen,a5,,14.00,12.00,,33.10,,",
    "fallen,a6,,37.00,14.00,,29.40,,",
    "fallen,a8,,18.00,36.00,,31.70,,",
    "fallen,a10,,17.00,4.00,,36.80,,",
    "fallen,a11,,22.00,22.00,,29.80,,",
    "fallen,a12,,26.00,13.00,,34.60,,",
    "appeared,,b1,4.00,5.00,,,20.60,",
    "appeared,,b2,28.00,3.00,,,17.50,",
    "appeared,,b4,3.00,31.00,,,19.20,",
    "appeared,,b5,14.00,12.00,,,16.50,",
    "appeared,,b6,37.00,14.00,,,14.70,",
    "appeared,,b8,18.00,36.00,,,15.90,",
    "appeared,,b10,17.00,4.00,,,18.40,",
    "appeared,,b11,22.00,22.00,,,14.90,",
    "appeared,,b12,26.00,13.00,,,17.30,",
  ])
}

test "only the split pair that's inside the shared area is a fall" {
  inputs =
    Inputs.of_rows(twelve_earlier, twelve_turned.replace("41.5", "16.5").replace("33.4", "14.2"))
  outcome = inputs.run("--max-drop 5")
  expect outcome.stderr.contains("10 matched, 1 fallen, 1 appeared, 2 outside")
  expect_table(
    outcome,
    twelve_matched[1..4] + twelve_matched[5..] + [
      "fallen,a5,,14.00,12.00,,33.10,,",
      "appeared,,b5,14.00,12.00,,,14.20,",
      "outside,a1,,4.00,5.00,,41.20,,",
      "outside,,b1,4.00,5.00,,,16.50,",
    ],
  )
}

test "a pair that's split at the plot's edge is outside, unless outlines cover it" {
  (has_outlines, earlier, later) = each((false, "outside", "outside"), (true, "fallen", "appeared"))
  var inputs = Inputs.of_rows(twelve_earlier, twelve_later.replace("41.5", "20.6"))
  if has_outlines {
    inputs.earlier_outline = outline_file(wide_plot)
    inputs.later_outline = outline_file(wide_plot)
  }

  rows: List<Text> = ["{earlier},a1,,4.00,5.00,,41.20,,", "{later},,b1,4.00,5.00,,,20.60,"]
  expect_table(inputs.run("--max-drop 5"), twelve_matched[1..] + rows)
}

test "each tree of a split pair is outside if it stands in a hole or too near one" {
  (a11, b11) = ("a11,,22.00,22.00,,29.80,,", ",b11,22.00,22.00,,,12.50,")
  (west, rows) = each(
    (20, "outside,{a11} outside,{b11}"),
    (23, "appeared,{b11} outside,{a11}"),
    (24, "fallen,{a11} appeared,{b11}"),
  )
  cloud = "cloud,hole,{west},18 cloud,hole,30,22 cloud,hole,{west},26"
  var inputs = Inputs.of_rows("{ten_earlier} a11,22,22,29.8", "{ten_later} b11,22,22,12.5")
  inputs.later_outline = outline_file("{square_plot} {cloud}")
  expect_ten_matches_and(inputs.run("--max-drop 5"), rows)
}

test "if every pair is split, trees still fall and appear only inside the shared area" {
  forest = Forest(each(0..5), Plan { later: Plot { west: 60.0, south: 30.0 } })
  later = Survey.of(forest.later.trees().map(tree => Tree { ..tree, height: 10 }))
  true_places = Map.of(later.trees(), tree => (tree.id, forest.truth.apply(tree.position)))
  outcome = Inputs(forest.earlier, later).run("{small_grid} --max-drop 5")
  expect outcome.exit_code == 0 and printed_pairs(outcome).is_empty()
  rows = printed_rows(outcome)
  expect_each_tree_once(rows, forest.earlier, later)
  for row in rows {
    // A later tree is printed where the fit puts it, which can be just past its own plot's edge.
    at = row.later_id.map(id => true_places[id]) else vec2(row.x, row.y)
    depth = min(min(at.x - 60.0, 200.0 - at.x), min(at.y - 30.0, 200.0 - at.y))
    expect if row.status == "outside" { depth < 20.0 } else { depth > 0.0 }
  }
}

test "--max-drop takes the range of --max-distance, and is named if it's given anything else" {
  for value in ["0.001", "1000000000"] {
    expect Inputs.example().run("--max-drop {value}").exit_code == 0
  }

  for value in ["0", "0.0009", "-5", "1000000001", "NaN", "inf", "5m", ""] {
    outcome = Inputs.example().run("--max-drop {value}")
    expect outcome.exit_code == 2 and outcome.stdout == ""
    expect outcome.stderr.lines()[0].contains("--max-drop")
  }
}

test "--help describes --max-drop" {
  help = Inputs.example().run("--help").stdout
  lines = help.lines().map(line => line.words().list().join(" "))
  expect lines.has("--max-drop N count a top that dropped more than N meters as a fall")
}
