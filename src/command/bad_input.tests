// A bad survey or option is refused, and never crashes the command.
import server/scenarios { run_command }
import /src/main { on_machine }
import ./inputs { Inputs, csv_file, example_2026 }
import ./outcomes { refusal }

with scenarios

test "a bad survey is refused with its name" {
  twice = csv_file("id,x,y,height", "a,0,0,30 a,5,5,30")
  expect Inputs { ..Inputs.example(), later: twice }.run()
    == refusal("b.csv: line 3: another tree has the same id")
  on_machine([("b.csv", example_2026)], () => {
    expect run_command("a.csv b.csv") == refusal("a.csv: no such file or folder")
  })
}

test "a damaged survey is refused or compared, and never crashes the command" (
  position: u16,
  byte: u8,
) {
  var damaged = copy example_2026
  damaged[Int(position) % damaged.size] = byte
  outcome = Inputs { ..Inputs.example(), later: damaged }.run("--grid-turn 0")
  expect outcome.exit_code <= 2 and outcome.stdout.is_empty() == (outcome.exit_code != 0)
}

test "an option that's out of range is refused" {
  option = each("--max-distance 0", "--max-distance NaN", "--reach=-1", "--grid-turn 181")
  outcome = Inputs.example().run(option)
  expect outcome.exit_code == 2 and outcome.stdout == ""
}
