// How outlines decide the shared area, and which of them are refused.
import server/scenarios { CommandResult }
import /src/forest { Forest, Plan, Plot }
import /src/ground { rectangle }
import /src/outline { Shape }
import /src/survey { Survey }
import ./inputs { Inputs, csv_file, example_outline, outline_file, small_grid }
import ./outcomes { crowd_refusal, expect_case, expect_table, printed_pairs, printed_rows, refusal }
import ./samples { expect_ten_matches_and, square_plot, ten_earlier, ten_later, ten_turned }

with scenarios

test "the later outline is turned and shifted with its trees" {
  var inputs = Inputs.of_rows(
    "{ten_earlier} a11,22,22,29.8 a12,48,9,32.5 a13,55,30,39.1 a14,59,18,26.4 a15,66,24,34.9",
    "{ten_turned} b11,487,225,21.5",
  )
  inputs.later_outline =
    outline_file("plot,area,500,200 plot,area,500,260 plot,area,460,260 plot,area,460,200")
  outcome = inputs.run()
  expect outcome.stderr.contains("10 matched, 3 fallen, 1 appeared, 2 outside")
  expect_ten_matches_and(outcome, """
    fallen,a11,,22.00,22.00,,29.80,,
    fallen,a12,,48.00,9.00,,32.50,,
    fallen,a13,,55.00,30.00,,39.10,,
    appeared,,b11,25.00,13.00,,,21.50,
    outside,a14,,59.00,18.00,,26.40,,
    outside,a15,,66.00,24.00,,34.90,,
    """)
}

test "a tree in or near a hole is outside, unless it's matched" {
  var inputs = Inputs.of_rows(
    "{ten_earlier} a11,22,19,29.8 a12,29.99,19,32.5 a13,17,19,39.1 a14,29.5,14.5,26.4 "
      + "a15,23,25,34.9",
    ten_later,
  )
  inputs.later_outline = outline_file("""
    {square_plot}
    cloud,hole,19,16 cloud,hole,28,16 cloud,hole,28,24 cloud,hole,19,24
    haze,hole,6,18 haze,hole,12,18 haze,hole,12,24 haze,hole,6,24
    """)
  outcome = inputs.run()
  expect outcome.stderr.contains("10 matched, 2 fallen, 0 appeared, 3 outside")
  expect_ten_matches_and(outcome, """
    fallen,a13,,17.00,19.00,,39.10,,
    fallen,a14,,29.50,14.50,,26.40,,
    outside,a11,,22.00,19.00,,29.80,,
    outside,a12,,29.99,19.00,,32.50,,
    outside,a15,,23.00,25.00,,34.90,,
    """)
}

test "with both outlines, a tree's own survey has to have seen it, and the reach plays no part" {
  var inputs = Inputs.of_rows(
    "{ten_earlier} a11,22,22,29.8 a12,-4,14,32.5 a13,0,25,39.1 a14,47,32,26.4",
    "{ten_later} b11,25,13,21.5 b12,48,9,22.5 b13,46,25,23.5 b14,55,8,24.5 b15,27,33,20.5",
  )
  inputs.earlier_outline = outline_file("""
    plot,area,0,0 plot,area,60,0 plot,area,60,20 plot,area,40,20 plot,area,40,40 plot,area,0,40
    """)
  inputs.later_outline = outline_file("""
    flight,area,-10,-10 flight,area,52,-10 flight,area,52,50 flight,area,-10,50
    cloud,hole,24,30 cloud,hole,30,30 cloud,hole,30,36 cloud,hole,24,36
    """)
  expect_ten_matches_and(inputs.run("--reach 5"), """
    fallen,a11,,22.00,22.00,,29.80,,
    fallen,a13,,0.00,25.00,,39.10,,
    appeared,,b11,25.00,13.00,,,21.50,
    appeared,,b12,48.00,9.00,,,22.50,
    outside,a12,,-4.00,14.00,,32.50,,
    outside,a14,,47.00,32.00,,26.40,,
    outside,,b13,46.00,25.00,,,23.50,
    outside,,b14,55.00,8.00,,,24.50,
    outside,,b15,27.00,33.00,,,20.50,
    """)
}

test "a tree on the seam of two areas is outside, unless they overlap" {
  var inputs = Inputs.of_rows(
    "{ten_earlier} a11,20.5,20,29.8 a12,26,18,32.5 a13,44.5,21,39.1 a14,50,12,26.4 "
      + "a15,50,37.5,34.9",
    ten_later,
  )
  inputs.later_outline = csv_file(
    "Y,X,note,Kind,Shape",
    """
      40,0,,area,west 40,20,,area,west 0,20,stake,area,middle 0,20,,area,west 0,0,,area,west
      40,0,,area,west 0,46,,area,middle 0,46,again,area,middle 40,46,,area,middle
      40,20,,area,middle 0,36,,area,east 0,60,,area,east 40,60,,area,east 40,36,,area,east
      """,
  )
  expect_ten_matches_and(inputs.run("--max-distance 3"), """
    fallen,a12,,26.00,18.00,,32.50,,
    fallen,a13,,44.50,21.00,,39.10,,
    fallen,a14,,50.00,12.00,,26.40,,
    outside,a11,,20.50,20.00,,29.80,,
    outside,a15,,50.00,37.50,,34.90,,
    """)
}

test "outlines give two transects the shared area that lets them line up" {
  bare = Inputs { ..Inputs.of_case("two-transects"), earlier_outline: none, later_outline: none }
  expect bare.run().stderr.contains("matches too few trees")
  expect_case("two-transects", "12 matched, 1 fallen, 0 appeared, 26 outside")
}

test "an empty survey covers nothing, even with an outline" {
  var inputs = Inputs.of_rows("a1,4,5,41.2 a2,28,3,35 a3,33,27,47.5 a4,3,31,38.4", "")
  inputs.later_outline = outline_file(square_plot)
  expect_table(inputs.run(), [
    "outside,a1,,4.00,5.00,,41.20,,",
    "outside,a2,,28.00,3.00,,35.00,,",
    "outside,a3,,33.00,27.00,,47.50,,",
    "outside,a4,,3.00,31.00,,38.40,,",
  ])

  swapped = Inputs {
    earlier: inputs.later,
    later: inputs.earlier,
    earlier_outline: inputs.later_outline,
  }

  expect swapped.run().stderr
    .ends_with("0 matched, 0 fallen, 0 appeared, 4 outside the shared area.\n")
}

// The forest is 300 m wide. Its later survey has no trees in a rectangle, which is either a hole in
// its outline or a blowdown.
test "outlines tell an unflown strip from a blowdown, and leave the pairs alone" {
  (west, south, east, north, is_unflown) =
    each((140.0, -9.0, 165.0, 309.0, true), (90.0, 90.0, 210.0, 210.0, false))
  plot = Plot { width: 300.0 }
  forest = Forest(1, Plan { earlier: plot, later: plot })
  later = Survey.of(forest.later.trees().filter(tree => {
    at = forest.truth.apply(tree.position)
    not (west < at.x < east and south < at.y < north)
  }))

  var shapes: List<Shape> = [rectangle(:area, 0.0, 0.0, 300.0, 300.0)]
  if is_unflown { shapes.push(rectangle(:hole, west, south, east, north)) }
  corners = shapes.flat_map(shape => shape.corners.map(corner => {
    at = forest.truth.inverse().apply(corner)
    "{shape.kind},{shape.kind},{at.x},{at.y}"
  }))

  inputs = Inputs(forest.earlier, later)
  guessed = inputs.run(small_grid)
  outcome = Inputs { ..inputs, later_outline: outline_file(corners.join(" ")) }.run(small_grid)
  expect printed_pairs(outcome) == printed_pairs(guessed)
  expect outcome.stderr.lines()[..2] == guessed.stderr.lines()[..2]

  gone = printed_rows(outcome).filter(row => {
    row.later_id is none and west < row.x < east and south < row.y < north
  })

  expect gone.size > 50
  expect gone.all(row => row.status == if is_unflown { "outside" } else { "fallen" })
}

test "a bad outline is refused with its file, and its line or shape" {
  (rows, problem) = each(
    (
      "cloud,hole,20,16 cloud,hole,28,16 cloud,hole,20,24 cloud,hole,28,24",
      "shape cloud has edges that cross or touch, which begin at lines 7 and 9",
    ),
    ("cloud,hole,20,16 cloud,hole,28,16", "shape cloud has fewer than three corners"),
    ("plot,hole,1,1", "line 6: shape plot is both an area and a hole"),
    (",hole,1,1", "line 6: the shape's name is blank"),
    ("cloud,fog,1,1", "line 6: the kind has to be area or hole"),
    ("cloud,hole,2e9,1", "line 6: x and y have to be within 1,000,000,000 meters of 0"),
  )
  var inputs = Inputs.of_rows("{ten_earlier} a11,22,22,29.8", ten_later)
  inputs.earlier_outline = outline_file("{square_plot} {rows}")
  expect inputs.run() == refusal("a-outline.csv: {problem}")
}

fn mostly_unseen(name: Str) -> CommandResult {
  problem = "most of its survey's trees stand where it didn't see."
  refusal("{name}: {problem} Is it in that survey's coordinates?")
}

test "an outline in the other survey's coordinates is refused" {
  var inputs = Inputs.of_rows("{ten_earlier} a11,22,22,29.8", ten_turned)
  inputs.later_outline = outline_file(square_plot)
  expect inputs.run() == mostly_unseen("b-outline.csv")
}

test "an outline may leave out half of its trees, and no more" {
  // The fifth tree from the west is at 17, and the hole has the rest.
  west = each(17.0, 16.999)
  var inputs = Inputs.of_rows(ten_earlier, ten_later)
  inputs.earlier_outline =
    outline_file("{square_plot} c,hole,{west},0 c,hole,99,0 c,hole,{west},99")
  outcome = inputs.run()
  if west == 17.0 {
    expect_ten_matches_and(outcome, "")
  } else {
    expect outcome == mostly_unseen("a-outline.csv")
  }
}

test "the surveys are checked first, then each outline in turn, and then the alignment" {
  // Until an outline's file is given, the command is told of one that's missing.
  (no_earlier, no_later) = ("--earlier-outline a-outline.csv", "--later-outline b-outline.csv")
  var inputs = Inputs.of_rows(ten_earlier, "b1,0,0,30 b2,1,0,30")
  expect inputs.run("{no_earlier} {no_later}") == crowd_refusal("b.csv", 2)

  inputs = Inputs.of_rows(ten_earlier, "b1,1,1,30 b2,39,1,30 b3,20,39,30")
  expect inputs.run("{no_earlier} {no_later}") == refusal("a-outline.csv: no such file or folder")

  inputs.earlier_outline = outline_file("plot,area,0,0 plot,area,1,0 plot,area,0,1")
  expect inputs.run(no_later) == mostly_unseen("a-outline.csv")

  inputs.earlier_outline = outline_file(square_plot)
  inputs.later_outline = outline_file("")
  expect inputs.run() == refusal("b-outline.csv: the outline has no area")

  inputs.later_outline = csv_file("shape,x,y", "")
  expect inputs.run()
    == refusal("b-outline.csv: the first line has to name the columns shape, kind, x and y")

  inputs.later_outline = outline_file(square_plot)
  expect inputs.run().exit_code == 1
}

test "a damaged outline is refused by name or used, and never crashes the command" (
  position: u16,
  byte: u8,
) {
  var damaged = copy example_outline
  damaged[Int(position) % damaged.size] = byte
  outcome = Inputs { ..Inputs.example(), later_outline: damaged }.run("--grid-turn 0")
  if outcome.exit_code != 0 {
    expect outcome.exit_code == 2 and outcome.stdout == ""
    expect outcome.stderr.starts_with("sametrees: b-outline.csv: ")
  }
}
