// How surveys and options are read. A bad one is refused, and never crashes the command.
import server/scenarios { run_command }
import /src/main { on_machine }
import ./inputs { Inputs, csv_file, example_2026 }
import ./outcomes { expect_case, refusal }
import ./samples { twelve_earlier, twelve_later }

with scenarios

test "a spreadsheet's byte-order mark, line endings, column order and quoted ids are all read" {
  expect_case("spreadsheet", "shifted it by (-3.25, 2.50)")
}

test "a repeated id or an impossible height is refused with its file and line" {
  expect Inputs.of_rows(twelve_earlier, twelve_later.replace("b5,", "b2,")).run()
    == refusal("b.csv: line 6: another tree has the same id")
  expect Inputs.of_rows(twelve_earlier.replace("47.5", "-9999"), twelve_later).run()
    == refusal("a.csv: line 4: the height has to be from 0 to 1,000,000,000 meters")
}

test "a bad survey is refused with its name" {
  twice = csv_file("id,x,y,height", "a,0,0,30 a,5,5,30")
  expect Inputs { ..Inputs.example(), later: twice }.run()
    == refusal("b.csv: line 3: another tree has the same id")
  on_machine([("b.csv", example_2026)], () => {
    expect run_command("a.csv b.csv") == refusal("a.csv: no such file or folder")
  })
}

test "a damaged survey is refused or compared, and never crashes the command" (
  position: u16,
  byte: u8,
) {
  var damaged = copy example_2026
  damaged[Int(position) % damaged.size] = byte
  outcome = Inputs { ..Inputs.example(), later: damaged }.run("--grid-turn 0")
  expect outcome.exit_code <= 2 and outcome.stdout.is_empty() == (outcome.exit_code != 0)
}

test "an option that's out of range is refused" {
  option = each("--max-distance 0", "--max-distance NaN", "--reach=-1", "--grid-turn 181")
  outcome = Inputs.example().run(option)
  expect outcome.exit_code == 2 and outcome.stdout == ""
}
