// Gives the command its files, for the tests in this folder.
import server/scenarios { CommandResult, run_command }
import /src/main { on_machine }
import /src/survey { Survey }

pub type Contents = List<u8>

// An outline is passed to the command only if there is one.
pub data Inputs {
  earlier: Contents,
  later: Contents,
  earlier_outline: Contents? = none,
  later_outline: Contents? = none,
}

pub fn Inputs.new(earlier: Survey, later: Survey) -> Inputs {
  Inputs { earlier: survey_file(earlier), later: survey_file(later) }
}

// Takes each survey as rows of id, x, y and height, which are set apart by spaces.
pub fn Inputs.of_rows(earlier: Str, later: Str) -> Inputs {
  Inputs { earlier: csv_file(survey_header, earlier), later: csv_file(survey_header, later) }
}

// The surveys of README.md's example.
pub fn Inputs.example() -> Inputs { Inputs { earlier: example_2025, later: example_2026 } }

pub const example_2025: [u8] = embed "../../example/2025.csv"
pub const example_2026: [u8] = embed "../../example/2026.csv"
pub const example_outline: [u8] = embed "../../example/2026-outline.csv"

// Each folder has two surveys, any outlines, and the table that's expected, if there's one.
const cases = embed "../../cases/"

pub fn case_file(name: Str, file: Str) -> Contents? {
  copy (try cases.first_where(((path, _)) => path == "{name}/{file}")).1
}

pub fn Inputs.of_case(name: Str) -> Inputs {
  Inputs {
    earlier: case_file(name, "a.csv") else panic("a case has both surveys"),
    later: case_file(name, "b.csv") else panic("a case has both surveys"),
    earlier_outline: case_file(name, "a-outline.csv"),
    later_outline: case_file(name, "b-outline.csv"),
  }
}

// Each run has a new machine, where the files are a.csv, b.csv, a-outline.csv and b-outline.csv.
pub fn Inputs.run(self, options: Str = "") -> CommandResult {
  var files: List<(Str, [u8])> = [("a.csv", @earlier), ("b.csv", @later)]
  var arguments: Text = "a.csv b.csv"
  if @earlier_outline is some(contents) {
    files.push(("a-outline.csv", contents))
    arguments.add(" --earlier-outline a-outline.csv")
  }

  if @later_outline is some(contents) {
    files.push(("b-outline.csv", contents))
    arguments.add(" --later-outline b-outline.csv")
  }

  var outcome = CommandResult {}
  on_machine(files, () => { outcome = run_command("{arguments} {options}") })
  outcome
}

// These options make the grid search quick, for tests that aren't about it.
pub const small_grid = "--grid-shift 2 --grid-turn 1"

const survey_header = "id,x,y,height"

pub fn survey_file(survey: Survey) -> Contents {
  lines =
    survey.trees().map(tree => "{tree.id},{tree.position.x},{tree.position.y},{tree.height}\n")
  concat([survey_header, "\n", lines.join("")])
}

pub fn outline_file(rows: Str) -> Contents { csv_file("shape,kind,x,y", rows) }

// The rows are set apart by spaces.
pub fn csv_file(header: Str, rows: Str) -> Contents {
  concat([header, "\n", rows.words().map(row => "{row}\n").join("")])
}
