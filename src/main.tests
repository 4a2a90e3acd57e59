// These tests run the real main, with the real C code, on a simulated machine.
import csv
import random
import vectors { vec2 }
import server/scenarios { CommandResult, run_command, start_command, write_file }
import ./forest { Forest, Plan, Plot }
import ./ground { rectangle }
import ./survey { Meters, Tree }

const survey_2025: [u8] = embed "../example/2025.csv"
const survey_2026: [u8] = embed "../example/2026.csv"
const changes: [u8] = embed "../example/changes.csv"

pub fn on_machine(files: [(Str, [u8])], scene: fn()) {
  scenarios.run(main, autostart: false, files: files, scene: scene)
}

fn with_example(scene: fn()) {
  scenarios.run(main, autostart: false, files: [("empty.csv", "id,x,y,height\n")], () => {
    write_file("2025.csv", survey_2025)
    write_file("2026.csv", survey_2026)
    scene()
  })
}

test "the example's trees are matched, fallen, appeared or outside" with scenarios {
  with_example(() => {
    outcome = run_command("2025.csv 2026.csv")
    expect outcome.exit_code == 0 and outcome.stdout.bytes == changes
    expect outcome.stderr.lines() == [
      "Used the triangles' fit: triangles matched 5, and the grid 5.",
      "Turned the later survey 2.777 degrees about (18.00, 13.06), and shifted it by (-4.01, 2.26).",
      "5 matched, 1 fallen, 1 appeared, 1 outside the shared area.",
    ]
  })
}

const small_grid = "--grid-shift 2 --grid-turn 1"

fn compare_trees(earlier: Survey, later: Survey, options: Str = small_grid) -> CommandResult {
  for (name, trees) in [("earlier.csv", earlier.trees()), ("later.csv", later.trees())] {
    lines = trees.map(tree => "{tree.id},{tree.position.x},{tree.position.y},{tree.height}\n")
    write_file(name, "id,x,y,height\n" + lines.join(""))
  }

  run_command("earlier.csv later.csv {options}")
}

data Printed { status: Text, earlier_id: Text?, later_id: Text?, x: F64, y: F64 }

Printed is csv.Csv

fn expect_each_tree_once(rows: [Printed], earlier: Survey, later: Survey) {
  (earlier_ids, later_ids) =
    (earlier.trees().map(tree => tree.id), later.trees().map(tree => tree.id))
  expect rows.filter_map(row => row.earlier_id).sorted() == earlier_ids.sorted()
  expect rows.filter_map(row => row.later_id).sorted() == later_ids.sorted()
}

data Heights {
  status: Text,
  earlier_id: Text?,
  later_id: Text?,
  earlier_height: Meters?,
  later_height: Meters?,
  height_change: Meters?,
}

Heights is csv.Csv

fn plain_totals(rows: [Heights]) -> Text {
  counts = ["matched", "fallen", "appeared", "outside"].map(status => {
    "{rows.count(row => row.status == status)} {status}"
  })

  "{counts.join(", ")} the shared area."
}

fn printed_pairs(outcome: CommandResult) -> List<(Text, Text)> {
  rows = csv.decode<Printed>(outcome.stdout, ',')
  rows.filter_map(row => (try row.earlier_id, try row.later_id))
}

fn refusal(message: Str) -> CommandResult {
  CommandResult { exit_code: 2, stderr: "sametrees: {message}\n" }
}

test "a reader that goes away ends the tool with 141" with scenarios {
  with_example(() => {
    process = start_command("2025.csv 2026.csv")
    process.close_output()
    expect process.wait_for_exit(1m) == 141
  })
}

fn place(tree: Tree) -> Text {
  "{tree.position.x.to_fixed(2)},{tree.position.y.to_fixed(2)}"
}

// The rows of trees that haven't moved, and are listed in the same order in both surveys.
fn unmoved_rows(earlier: [Tree], later: [Tree]) -> List<Text> {
  List.filled_by(earlier.size, at => {
    (a, b) = (earlier[at], later[at])
    "matched,{a.id},{b.id},{place(a)},0.00,{a.height},{b.height},{b.height - a.height}"
  })
}

fn expect_table(outcome: CommandResult, rows: [Text]) {
  expect outcome.exit_code == 0
  expect outcome.stdout.cut('\n').1 == rows.join("\n") + "\n"
}

fn all_in_range(name: Str) -> CommandResult {
  refusal("{name}: most trees have all the others within --max-distance. Are x and y in meters?")
}

// Writes a CSV file from rows that are set apart by spaces.
fn write_rows(name: Str, header: Str, rows: Str) {
  write_file(name, "{header}\n" + rows.words().map(row => "{row}\n").join(""))
}

fn write_surveys(earlier: Str, later: Str) {
  write_rows("a.csv", "id,x,y,height", earlier)
  write_rows("b.csv", "id,x,y,height", later)
}

fn write_outline(name: Str, rows: Str) { write_rows(name, "shape,kind,x,y", rows) }

const ten_earlier = """
  a1,4,5,41.2 a2,28,3,35 a3,33,27,47.5 a4,3,31,38.4 a5,14,12,33.1
  a6,37,14,29.4 a7,9,21,44.3 a8,18,36,31.7 a9,36,37,27.6 a10,17,4,36.8
  """

const ten_later = """
  b1,4,5,41.5 b2,28,3,35.3 b3,33,27,47.8 b4,3,31,38.7 b5,14,12,33.4
  b6,37,14,29.7 b7,9,21,44.6 b8,18,36,32 b9,36,37,27.9 b10,17,4,37.1
  """

const ten_turned = """
  b1,495,204,41.5 b2,497,228,35.3 b3,473,233,47.8 b4,469,203,38.7 b5,488,214,33.4
  b6,486,237,29.7 b7,479,209,44.6 b8,464,218,32 b9,463,236,27.9 b10,496,217,37.1
  """

const ten_matched = """
  matched,a1,b1,4.00,5.00,0.00,41.20,41.50,0.30
  matched,a2,b2,28.00,3.00,0.00,35.00,35.30,0.30
  matched,a3,b3,33.00,27.00,0.00,47.50,47.80,0.30
  matched,a4,b4,3.00,31.00,0.00,38.40,38.70,0.30
  matched,a5,b5,14.00,12.00,0.00,33.10,33.40,0.30
  matched,a6,b6,37.00,14.00,0.00,29.40,29.70,0.30
  matched,a7,b7,9.00,21.00,0.00,44.30,44.60,0.30
  matched,a8,b8,18.00,36.00,0.00,31.70,32.00,0.30
  matched,a9,b9,36.00,37.00,0.00,27.60,27.90,0.30
  matched,a10,b10,17.00,4.00,0.00,36.80,37.10,0.30
  """

const square_plot = "plot,area,0,0 plot,area,40,0 plot,area,40,40 plot,area,0,40"

const with_earlier_outline = "a.csv b.csv --earlier-outline a-outline.csv"
const with_later_outline = "a.csv b.csv --later-outline b-outline.csv"
const with_both_outlines = "{with_earlier_outline} --later-outline b-outline.csv"

fn expect_ten_matches_and(outcome: CommandResult, rows: Str) {
  expect_table(outcome, "{ten_matched} {rows}".words().map(row => copy row))
}

test "the later outline is turned and shifted with its trees" with scenarios {
  with_example(() => {
    write_surveys(
      "{ten_earlier} a11,22,22,29.8 a12,48,9,32.5 a13,55,30,39.1 a14,59,18,26.4 a15,66,24,34.9",
      "{ten_turned} b11,487,225,21.5",
    )
    write_outline(
      "b-outline.csv",
      "plot,area,500,200 plot,area,500,260 plot,area,460,260 plot,area,460,200",
    )
    outcome = run_command(with_later_outline)
    expect outcome.stderr.contains("10 matched, 3 fallen, 1 appeared, 2 outside")
    expect_ten_matches_and(outcome, """
      fallen,a11,,22.00,22.00,,29.80,,
      fallen,a12,,48.00,9.00,,32.50,,
      fallen,a13,,55.00,30.00,,39.10,,
      appeared,,b11,25.00,13.00,,,21.50,
      outside,a14,,59.00,18.00,,26.40,,
      outside,a15,,66.00,24.00,,34.90,,
      """)
  })
}

test "a tree in or near a hole is outside, unless it's matched" with scenarios {
  with_example(() => {
    write_surveys(
      "{ten_earlier} a11,22,19,29.8 a12,29.99,19,32.5 a13,17,19,39.1 a14,29.5,14.5,26.4 "
        + "a15,23,25,34.9",
      ten_later,
    )
    write_outline(
      "b-outline.csv",
      """
        {square_plot}
        cloud,hole,19,16 cloud,hole,28,16 cloud,hole,28,24 cloud,hole,19,24
        haze,hole,6,18 haze,hole,12,18 haze,hole,12,24 haze,hole,6,24
        """,
    )
    outcome = run_command(with_later_outline)
    expect outcome.stderr.contains("10 matched, 2 fallen, 0 appeared, 3 outside")
    expect_ten_matches_and(outcome, """
      fallen,a13,,17.00,19.00,,39.10,,
      fallen,a14,,29.50,14.50,,26.40,,
      outside,a11,,22.00,19.00,,29.80,,
      outside,a12,,29.99,19.00,,32.50,,
      outside,a15,,23.00,25.00,,34.90,,
      """)
  })
}

test "with both outlines, a tree's own survey has to have seen it, and the reach plays no part"
    with scenarios {
  with_example(() => {
    write_surveys(
      "{ten_earlier} a11,22,22,29.8 a12,-4,14,32.5 a13,0,25,39.1 a14,47,32,26.4",
      "{ten_later} b11,25,13,21.5 b12,48,9,22.5 b13,46,25,23.5 b14,55,8,24.5 b15,27,33,20.5",
    )
    write_outline(
      "a-outline.csv",
      """
        plot,area,0,0 plot,area,60,0 plot,area,60,20 plot,area,40,20 plot,area,40,40 plot,area,0,40
        """,
    )
    write_outline(
      "b-outline.csv",
      """
        flight,area,-10,-10 flight,area,52,-10 flight,area,52,50 flight,area,-10,50
        cloud,hole,24,30 cloud,hole,30,30 cloud,hole,30,36 cloud,hole,24,36
        """,
    )
    expect_ten_matches_and(run_command("{with_both_outlines} --reach 5"), """
      fallen,a11,,22.00,22.00,,29.80,,
      fallen,a13,,0.00,25.00,,39.10,,
      appeared,,b11,25.00,13.00,,,21.50,
      appeared,,b12,48.00,9.00,,,22.50,
      outside,a12,,-4.00,14.00,,32.50,,
      outside,a14,,47.00,32.00,,26.40,,
      outside,,b13,46.00,25.00,,,23.50,
      outside,,b14,55.00,8.00,,,24.50,
      outside,,b15,27.00,33.00,,,20.50,
      """)
  })
}

test "a tree on the seam of two areas is outside, unless they overlap" with scenarios {
  with_example(() => {
    write_surveys(
      "{ten_earlier} a11,20.5,20,29.8 a12,26,18,32.5 a13,44.5,21,39.1 a14,50,12,26.4 "
        + "a15,50,37.5,34.9",
      ten_later,
    )
    write_rows(
      "b-outline.csv",
      "Y,X,note,Kind,Shape",
      """
        40,0,,area,west 40,20,,area,west 0,20,stake,area,middle 0,20,,area,west 0,0,,area,west
        40,0,,area,west 0,46,,area,middle 0,46,again,area,middle 40,46,,area,middle
        40,20,,area,middle 0,36,,area,east 0,60,,area,east 40,60,,area,east 40,36,,area,east
        """,
    )
    expect_ten_matches_and(run_command("{with_later_outline} --max-distance 3"), """
      fallen,a12,,26.00,18.00,,32.50,,
      fallen,a13,,44.50,21.00,,39.10,,
      fallen,a14,,50.00,12.00,,26.40,,
      outside,a11,,20.50,20.00,,29.80,,
      outside,a15,,50.00,37.50,,34.90,,
      """)
  })
}

test "outlines give two transects the shared area that lets them line up" with scenarios {
  earlier = """
    a1,3,7,30.1 a2,11,7,25.6 a3,20,4,38 a4,26,3,32.4 a5,32,6,35.9 a6,43,4,25.3 a7,49,6,30.6
    a8,58,4,40.2 a9,63,4,37.4 a10,72,4,27.6 a11,77,4,40.5 a12,83,4,30.8 a13,89,7,42.5
    a14,102,4,28.6 a15,115,4,44.3 a16,124,5,25.4 a17,133,4,43.7 a18,141,3,31.6 a19,152,7,25.1
    a20,165,5,26.3 a21,173,5,34.6 a22,181,4,34.6 a23,194,4,26.1 a24,199,5,41.9 a25,204,7,40.8
    a26,212,6,36.6
    """
  later = """
    b1,102,4,28.9 b2,115,4,44.6 b3,124,5,25.7 b4,133,4,44 b5,141,3,31.9 b6,152,7,25.4
    b7,173,5,34.9 b8,181,4,34.9 b9,194,4,26.4 b10,199,5,42.2 b11,204,7,41.1 b12,212,6,36.9
    b13,217,6,26.2 b14,223,7,44.4 b15,229,3,40.4 b16,238,5,35.5 b17,249,5,40.8 b18,254,7,40.3
    b19,262,5,26 b20,267,4,32.1 b21,278,5,43.7 b22,286,5,43.8 b23,297,3,31.5 b24,305,5,28.8
    b25,310,4,39.7
    """
  [a, b] = [earlier, later].map(
    rows => survey.parse("id,x,y,height\n" + rows.words().list().join("\n")).trees()
  ) else panic("there are two surveys")
  rows = unmoved_rows(a[13..19] + a[20..], b[..12])
    + ["fallen,a20,,165.00,5.00,,26.30,,"]
    + a[..13].map(tree => "outside,{tree.id},,{place(tree)},,{tree.height},,")
    + b[12..].map(tree => "outside,,{tree.id},{place(tree)},,,{tree.height},")
  with_example(() => {
    write_surveys(earlier, later)
    expect run_command("a.csv b.csv").stderr.contains("matches too few trees")

    write_outline(
      "a-outline.csv",
      "transect,area,0,0 transect,area,215,0 transect,area,215,10 transect,area,0,10",
    )
    write_outline(
      "b-outline.csv",
      "transect,area,99,0 transect,area,313,0 transect,area,313,10 transect,area,99,10",
    )
    outcome = run_command(with_both_outlines)
    expect outcome.stderr.contains("12 matched, 1 fallen, 0 appeared, 26 outside")
    expect_table(outcome, rows)
  })
}

test "an empty survey covers nothing, even with an outline" with scenarios {
  with_example(() => {
    write_surveys("a1,4,5,41.2 a2,28,3,35 a3,33,27,47.5 a4,3,31,38.4", "")
    write_outline("b-outline.csv", square_plot)
    expect_table(run_command(with_later_outline), [
      "outside,a1,,4.00,5.00,,41.20,,",
      "outside,a2,,28.00,3.00,,35.00,,",
      "outside,a3,,33.00,27.00,,47.50,,",
      "outside,a4,,3.00,31.00,,38.40,,",
    ])
    expect run_command("b.csv a.csv --earlier-outline b-outline.csv").stderr
      .ends_with("0 matched, 0 fallen, 0 appeared, 4 outside the shared area.\n")
  })
}

test "a bad outline is refused with its file, and its line or shape" with scenarios {
  (rows, problem) = each(
    (
      "cloud,hole,20,16 cloud,hole,28,16 cloud,hole,20,24 cloud,hole,28,24",
      "shape cloud has edges that cross or touch, which begin at lines 7 and 9",
    ),
    ("cloud,hole,20,16 cloud,hole,28,16", "shape cloud has fewer than three corners"),
    ("plot,hole,1,1", "line 6: shape plot is both an area and a hole"),
    (",hole,1,1", "line 6: the shape's name is blank"),
    ("cloud,fog,1,1", "line 6: the kind has to be area or hole"),
    ("cloud,hole,2e9,1", "line 6: x and y have to be within 1,000,000,000 meters of 0"),
  )
  with_example(() => {
    write_surveys("{ten_earlier} a11,22,22,29.8", ten_later)
    write_outline("a-outline.csv", "{square_plot} {rows}")
    expect run_command(with_earlier_outline) == refusal("a-outline.csv: {problem}")
  })
}

fn mostly_unseen(name: Str) -> CommandResult {
  problem = "most of its survey's trees stand where it didn't see."
  refusal("{name}: {problem} Is it in that survey's coordinates?")
}

test "an outline in the other survey's coordinates is refused" with scenarios {
  with_example(() => {
    write_surveys("{ten_earlier} a11,22,22,29.8", ten_turned)
    write_outline("b-outline.csv", square_plot)
    expect run_command(with_later_outline) == mostly_unseen("b-outline.csv")
  })
}

test "an outline may leave out half of its trees, and no more" with scenarios {
  // The fifth tree from the west is at 17, and the hole has the rest.
  west = each(17.0, 16.999)
  with_example(() => {
    write_surveys(ten_earlier, ten_later)
    write_outline("a-outline.csv", "{square_plot} c,hole,{west},0 c,hole,99,0 c,hole,{west},99")
    outcome = run_command(with_earlier_outline)
    if west == 17.0 {
      expect_ten_matches_and(outcome, "")
    } else {
      expect outcome == mostly_unseen("a-outline.csv")
    }
  })
}

test "the surveys are checked first, then each outline in turn, and then the alignment"
    with scenarios {
  with_example(() => {
    write_surveys(ten_earlier, "b1,0,0,30 b2,1,0,30")
    expect run_command(with_both_outlines) == all_in_range("b.csv")

    write_surveys(ten_earlier, "b1,1,1,30 b2,39,1,30 b3,20,39,30")
    expect run_command(with_both_outlines) == refusal("a-outline.csv: no such file or folder")

    write_outline("a-outline.csv", "plot,area,0,0 plot,area,1,0 plot,area,0,1")
    expect run_command(with_both_outlines) == mostly_unseen("a-outline.csv")

    write_outline("a-outline.csv", square_plot)
    write_outline("b-outline.csv", "")
    expect run_command(with_both_outlines) == refusal("b-outline.csv: the outline has no area")

    write_rows("b-outline.csv", "shape,x,y", "")
    expect run_command(with_both_outlines)
      == refusal("b-outline.csv: the first line has to name the columns shape, kind, x and y")

    write_outline("b-outline.csv", square_plot)
    expect run_command(with_both_outlines).exit_code == 1
  })
}

// The forest is 300 m wide. Its later survey has no trees in a rectangle, which is either a hole in
// its outline or a blowdown.
test "outlines tell an unflown strip from a blowdown, and leave the pairs alone" with scenarios {
  (west, south, east, north, is_unflown) =
    each((140.0, -9.0, 165.0, 309.0, true), (90.0, 90.0, 210.0, 210.0, false))
  plot = Plot { width: 300.0 }
  forest = Forest(1, Plan { earlier: plot, later: plot })
  later = Survey.of(forest.later.trees().filter(tree => {
    at = forest.truth.apply(tree.position)
    not (west < at.x < east and south < at.y < north)
  }))

  var shapes: List<outline.Shape> = [rectangle(:area, 0.0, 0.0, 300.0, 300.0)]
  if is_unflown { shapes.push(rectangle(:hole, west, south, east, north)) }
  corners = shapes.flat_map(shape => shape.corners.map(corner => {
    at = forest.truth.inverse().apply(corner)
    "{shape.kind},{shape.kind},{at.x},{at.y}"
  }))

  with_example(() => {
    write_outline("b-outline.csv", corners.join(" "))
    guessed = compare_trees(forest.earlier, later)
    outcome = compare_trees(forest.earlier, later, "{small_grid} --later-outline b-outline.csv")
    expect printed_pairs(outcome) == printed_pairs(guessed)
    expect outcome.stderr.lines()[..2] == guessed.stderr.lines()[..2]

    gone = csv.decode<Printed>(outcome.stdout, ',').filter(row => {
      row.later_id is none and west < row.x < east and south < row.y < north
    })

    expect gone.size > 50
    expect gone.all(row => row.status == if is_unflown { "outside" } else { "fallen" })
  })
}

const outline_2026: [u8] = embed "../example/2026-outline.csv"

test "the example's outline hides one fall under a cloud, and shows another" with scenarios {
  with_example(() => {
    write_file("outline.csv", outline_2026)
    outcome = run_command("2025.csv 2026.csv --later-outline outline.csv")
    expect outcome.stdout.lines()[6..] == [
      "fallen,a7,,-15.00,14.00,,36.60,,",
      "appeared,,b6,8.95,20.95,,,24.30,",
      "outside,a6,,20.00,19.00,,29.80,,",
    ]
  })
}

test "a damaged outline is refused by name or used, and never crashes the command" (
  position: u16,
  byte: u8,
) with scenarios {
  var damaged = copy outline_2026
  damaged[Int(position) % damaged.size] = byte
  with_example(() => {
    write_file("damaged.csv", damaged)
    outcome = run_command("2025.csv 2026.csv --grid-turn 0 --later-outline damaged.csv")
    if outcome.exit_code != 0 {
      expect outcome.exit_code == 2 and outcome.stdout == ""
      expect outcome.stderr.starts_with("sametrees: damaged.csv: ")
    }
  })
}

const twelve_earlier = "{ten_earlier} a11,22,22,29.8 a12,26,13,34.6"
const twelve_later = "{ten_later} b11,22,22,30.1 b12,26,13,34.9"
const twelve_turned = "{ten_turned} b11,478,222,30.1 b12,487,226,34.9"

const twelve_matched: List<Text> = """
  {ten_matched}
  matched,a11,b11,22.00,22.00,0.00,29.80,30.10,0.30
  matched,a12,b12,26.00,13.00,0.00,34.60,34.90,0.30
  """.words()
  .map(row => copy row)

test "a top that dropped far is a fall with --max-drop, and a match without it" with scenarios {
  with_example(() => {
    write_surveys(twelve_earlier, twelve_turned.replace("33.4", "14.2"))
    whole = run_command("a.csv b.csv")
    expect whole.stderr.contains("12 matched, 0 fallen, 0 appeared, 0 outside")
    expect_table(whole, twelve_matched.map(row => row.replace("33.40,0.30", "14.20,-18.90")))

    split = run_command("a.csv b.csv --max-drop 5")
    expect split.stderr.contains("11 matched, 1 fallen, 1 appeared, 0 outside")
    expect_table(
      split,
      twelve_matched[..4] + twelve_matched[5..] + [
        "fallen,a5,,14.00,12.00,,33.10,,",
        "appeared,,b5,14.00,12.00,,,14.20,",
      ],
    )
  })
}

test "a drop of exactly --max-drop stays matched, and so does a larger gain" with scenarios {
  later = ten_later.replace("33.4", "28.75") + " b11,22,22,25.44 b12,26,13,46.6"
  matches = twelve_matched[..10].map(row => row.replace("33.40,0.30", "28.75,-4.35"))
  with_example(() => {
    write_surveys(twelve_earlier, later)
    outcome = run_command("a.csv b.csv --max-drop 4.35")
    expect outcome.stderr.contains("11 matched, 1 fallen, 1 appeared, 0 outside")
    expect_table(
      outcome,
      matches + [
        "matched,a12,b12,26.00,13.00,0.00,34.60,46.60,12.00",
        "fallen,a11,,22.00,22.00,,29.80,,",
        "appeared,,b11,22.00,22.00,,,25.44,",
      ],
    )
  })
}

test "split trees take their places among the other fallen and appeared ones" with scenarios {
  earlier = """
    a1,4,5,41.2 a2,28,3,35 a3,33,27,47.5 a4,3,31,38.4 a5,14,12,33.1 a6,37,14,29.4 a7,9,21,44.3
    a8,18,36,31.7 a9,15,28,26.3 a10,36,37,27.6 a11,17,4,36.8 a12,22,22,29.8 a13,26,13,34.6
    """
  later = """
    b1,26,13,20.5 b2,22,22,30.1 b3,17,4,37.1 b4,36,37,27.9 b5,27,28,19.4 b6,18,36,32 b7,9,21,44.6
    b8,37,14,29.7 b9,14,12,14.2 b10,3,31,38.7 b11,33,27,47.8 b12,28,3,35.3 b13,4,5,41.5
    """
  with_example(() => {
    write_surveys(earlier, later)
    outcome = run_command("a.csv b.csv --max-drop 5")
    expect outcome.stderr.contains("triangles matched 12, and the grid 12")
    expect_table(outcome, [
      "matched,a1,b13,4.00,5.00,0.00,41.20,41.50,0.30",
      "matched,a2,b12,28.00,3.00,0.00,35.00,35.30,0.30",
      "matched,a3,b11,33.00,27.00,0.00,47.50,47.80,0.30",
      "matched,a4,b10,3.00,31.00,0.00,38.40,38.70,0.30",
      "matched,a6,b8,37.00,14.00,0.00,29.40,29.70,0.30",
      "matched,a7,b7,9.00,21.00,0.00,44.30,44.60,0.30",
      "matched,a8,b6,18.00,36.00,0.00,31.70,32.00,0.30",
      "matched,a10,b4,36.00,37.00,0.00,27.60,27.90,0.30",
      "matched,a11,b3,17.00,4.00,0.00,36.80,37.10,0.30",
      "matched,a12,b2,22.00,22.00,0.00,29.80,30.10,0.30",
      "fallen,a5,,14.00,12.00,,33.10,,",
      "fallen,a9,,15.00,28.00,,26.30,,",
      "fallen,a13,,26.00,13.00,,34.60,,",
      "appeared,,b1,26.00,13.00,,,20.50,",
      "appeared,,b5,27.00,28.00,,,19.40,",
      "appeared,,b9,14.00,12.00,,,14.20,",
    ])
  })
}

test "a split tree isn't paired with another that's in range" with scenarios {
  with_example(() => {
    write_surveys(twelve_earlier, twelve_later.replace("30.1", "12.5") + " b13,22,23.8,26")
    outcome = run_command("a.csv b.csv --max-drop 5")
    expect outcome.stderr.contains("11 matched, 1 fallen, 2 appeared, 0 outside")
    expect_ten_matches_and(outcome, """
      {twelve_matched[11]}
      fallen,a11,,22.00,22.00,,29.80,,
      appeared,,b11,22.00,22.00,,,12.50,
      appeared,,b13,22.00,23.80,,,26.00,
      """)
  })
}

const wide_plot = "plot,area,-5,-5 plot,area,45,-5 plot,area,45,45 plot,area,-5,45"

test "surveys still line up if most of their pairs are split" with scenarios {
  later = """
    b1,4,5,20.6 b2,28,3,17.5 b3,33,27,47.8 b4,3,31,19.2 b5,14,12,16.5 b6,37,14,14.7 b7,9,21,44.6
    b8,18,36,15.9 b9,36,37,27.9 b10,17,4,18.4 b11,22,22,14.9 b12,26,13,17.3
    """
  with_example(() => {
    write_surveys(twelve_earlier, later)
    write_outline("a-outline.csv", wide_plot)
    write_outline("b-outline.csv", wide_plot)
    outcome = run_command("{with_both_outlines} --max-drop 5")
    expect outcome.stderr.contains("3 matched, 9 fallen, 9 appeared, 0 outside")
    expect_table(outcome, [
      twelve_matched[2],
      twelve_matched[6],
      twelve_matched[8],
      "fallen,a1,,4.00,5.00,,41.20,,",
      "fallen,a2,,28.00,3.00,,35.00,,",
      "fallen,a4,,3.00,31.00,,38.40,,",
      "fallen,a5,,14.00,12.00,,33.10,,",
      "fallen,a6,,37.00,14.00,,29.40,,",
      "fallen,a8,,18.00,36.00,,31.70,,",
      "fallen,a10,,17.00,4.00,,36.80,,",
      "fallen,a11,,22.00,22.00,,29.80,,",
      "fallen,a12,,26.00,13.00,,34.60,,",
      "appeared,,b1,4.00,5.00,,,20.60,",
      "appeared,,b2,28.00,3.00,,,17.50,",
      "appeared,,b4,3.00,31.00,,,19.20,",
      "appeared,,b5,14.00,12.00,,,16.50,",
      "appeared,,b6,37.00,14.00,,,14.70,",
      "appeared,,b8,18.00,36.00,,,15.90,",
      "appeared,,b10,17.00,4.00,,,18.40,",
      "appeared,,b11,22.00,22.00,,,14.90,",
      "appeared,,b12,26.00,13.00,,,17.30,",
    ])
  })
}

test "--max-drop takes the range of --max-distance, and is named if it's given anything else"
    with scenarios {
  with_example(() => {
    for value in ["0.001", "1000000000"] {
      expect run_command("2025.csv 2026.csv --max-drop {value}").exit_code == 0
    }

    for value in ["0", "0.0009", "-5", "1000000001", "NaN", "inf", "5m", ""] {
      outcome = run_command("2025.csv 2026.csv --max-drop {value}")
      expect outcome.exit_code == 2 and outcome.stdout == ""
      expect outcome.stderr.lines()[0].contains("--max-drop")
    }
  })
}

test "a pair that's split at the plot's edge is outside, unless outlines cover it" with scenarios {
  (command, earlier, later) =
    each(("a.csv b.csv", "outside", "outside"), (with_both_outlines, "fallen", "appeared"))
  with_example(() => {
    write_surveys(twelve_earlier, twelve_later.replace("41.5", "20.6"))
    write_outline("a-outline.csv", wide_plot)
    write_outline("b-outline.csv", wide_plot)
    rows: List<Text> = ["{earlier},a1,,4.00,5.00,,41.20,,", "{later},,b1,4.00,5.00,,,20.60,"]
    expect_table(run_command("{command} --max-drop 5"), twelve_matched[1..] + rows)
  })
}

test "each tree of a split pair is outside if it stands in a hole or too near one" with scenarios {
  (a11, b11) = ("a11,,22.00,22.00,,29.80,,", ",b11,22.00,22.00,,,12.50,")
  (west, rows) = each(
    (20, "outside,{a11} outside,{b11}"),
    (23, "appeared,{b11} outside,{a11}"),
    (24, "fallen,{a11} appeared,{b11}"),
  )
  cloud = "cloud,hole,{west},18 cloud,hole,30,22 cloud,hole,{west},26"
  with_example(() => {
    write_surveys("{ten_earlier} a11,22,22,29.8", "{ten_later} b11,22,22,12.5")
    write_outline("b-outline.csv", "{square_plot} {cloud}")
    expect_ten_matches_and(run_command("{with_later_outline} --max-drop 5"), rows)
  })
}

// About one tree in `rarity` loses up to 15 m.
fn with_drops(trees: Survey, rarity: Int, edit rng: random.Rng) -> Survey {
  var lowered = trees.trees()
  for edit tree in lowered {
    if rng.below(rarity) == 0 { tree.height -= Meters.units(rng.below(1500)) }
  }

  Survey.of(lowered)
}

test "--max-drop splits exactly the rows that show a larger drop, and leaves the rest" (seed: Int)
    with scenarios {
  set_time_limit(120s)
  var rng = random.new(seed)
  plan = Plan { earlier: Plot { width: 120.0 }, later: Plot { west: 20.0, width: 120.0 } }
  forest = Forest(seed, plan)
  later = with_drops(forest.later, 1 + rng.below(8), edit rng)
  with_example(() => {
    whole = compare_trees(forest.earlier, later)
    before = csv.decode<Heights>(whole.stdout, ',')

    // The limit is one row's own drop or gain.
    limit = max((before[rng.below(20)].height_change else panic("matches come first")).abs(), 0.01)
    split = compare_trees(forest.earlier, later, "{small_grid} --max-drop {limit}")
    after = csv.decode<Heights>(split.stdout, ',')
    (old_lines, new_lines) = (whole.stdout.lines(), split.stdout.lines())
    for at, row in before {
      is_split = row.height_change is some(change) and change < -limit
      expect new_lines.has(old_lines[at + 1]) == not is_split
    }

    expect Set.of(printed_pairs(whole)).has_all(Set.of(printed_pairs(split)))
    expect_each_tree_once(csv.decode<Printed>(split.stdout, ','), forest.earlier, later)
    expect split.stderr.lines()[..2] == whole.stderr.lines()[..2]
    expect split.stderr.lines().last() == plain_totals(after)
  })
}

test "if every pair is split, trees still fall and appear only inside the shared area"
    with scenarios {
  forest = Forest(each(0..5), Plan { later: Plot { west: 60.0, south: 30.0 } })
  later = Survey.of(forest.later.trees().map(tree => Tree { ..tree, height: 10 }))
  true_places = Map.of(later.trees(), tree => (tree.id, forest.truth.apply(tree.position)))
  with_example(() => {
    outcome = compare_trees(forest.earlier, later, "{small_grid} --max-drop 5")
    expect outcome.exit_code == 0 and printed_pairs(outcome).is_empty()
    rows = csv.decode<Printed>(outcome.stdout, ',')
    expect_each_tree_once(rows, forest.earlier, later)
    for row in rows {
      // A later tree is printed where the fit puts it, which can be just past its own plot's edge.
      at = row.later_id.map(id => true_places[id]) else vec2(row.x, row.y)
      depth = min(min(at.x - 60.0, 200.0 - at.x), min(at.y - 30.0, 200.0 - at.y))
      expect if row.status == "outside" { depth < 20.0 } else { depth > 0.0 }
    }
  })
}

test "--help describes --max-drop" with scenarios {
  with_example(() => {
    lines = run_command("--help").stdout.lines().map(line => line.words().list().join(" "))
    expect lines.has("--max-drop N count a top that dropped more than N meters as a fall")
  })
}

test "only the split pair that's inside the shared area is a fall" with scenarios {
  with_example(() => {
    write_surveys(twelve_earlier, twelve_turned.replace("41.5", "16.5").replace("33.4", "14.2"))
    outcome = run_command("a.csv b.csv --max-drop 5")
    expect outcome.stderr.contains("10 matched, 1 fallen, 1 appeared, 2 outside")
    expect_table(
      outcome,
      twelve_matched[1..4] + twelve_matched[5..] + [
        "fallen,a5,,14.00,12.00,,33.10,,",
        "appeared,,b5,14.00,12.00,,,14.20,",
        "outside,a1,,4.00,5.00,,41.20,,",
        "outside,,b1,4.00,5.00,,,16.50,",
      ],
    )
  })
}
