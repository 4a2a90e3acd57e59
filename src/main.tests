// These tests run the real main, with the real C code, on a simulated machine.
import server/scenarios { CommandResult, run_command, start_command, write_file }

const survey_2025: [u8] = embed "../example/2025.csv"
const survey_2026: [u8] = embed "../example/2026.csv"
const changes: [u8] = embed "../example/changes.csv"

fn with_example(scene: fn()) {
  scenarios.run(main, autostart: false, files: [("empty.csv", "id,x,y,height\n")], () => {
    write_file("2025.csv", survey_2025)
    write_file("2026.csv", survey_2026)
    scene()
  })
}

test "the example's trees are matched, fallen, appeared or outside" with scenarios {
  with_example(() => {
    outcome = run_command("2025.csv 2026.csv")
    expect outcome.exit_code == 0 and outcome.stdout.bytes == changes
    expect outcome.stderr.ends_with("5 matched, 1 fallen, 1 appeared, 1 outside the shared area.\n")
  })
}

test "an empty survey shares no area with another" with scenarios {
  with_example(() => {
    outcome = run_command(each("2025.csv empty.csv", "empty.csv 2025.csv"))
    expect outcome.exit_code == 0
    expect outcome.stderr.ends_with("0 matched, 0 fallen, 0 appeared, 7 outside the shared area.\n")
  })
}

fn refusal(message: Str) -> CommandResult {
  CommandResult { exit_code: 2, stderr: "sametrees: {message}\n" }
}

test "a bad survey is refused with its name" with scenarios {
  with_example(() => {
    write_file("twice.csv", "id,x,y,height\na,0,0,30\na,5,5,30\n")
    expect run_command("2025.csv twice.csv")
      == refusal("twice.csv: line 3: another tree has the same id")
    expect run_command("lost.csv 2026.csv") == refusal("lost.csv: no such file or folder")
  })
}

test "an option that's out of range is refused" with scenarios {
  with_example(() => {
    option = each("--max-distance 0", "--max-distance NaN", "--reach=-1", "--grid-turn 181")
    outcome = run_command("2025.csv 2026.csv {option}")
    expect outcome.exit_code == 2 and outcome.stdout == ""
  })
}

test "a damaged survey is refused or compared, and never crashes the command" (
  position: u16,
  byte: u8,
) with scenarios {
  var damaged = copy survey_2026
  damaged[Int(position) % damaged.size] = byte
  with_example(() => {
    write_file("damaged.csv", damaged)
    outcome = run_command("2025.csv damaged.csv --grid-turn 0")
    expect outcome.exit_code <= 2 and outcome.stdout.is_empty() == (outcome.exit_code != 0)
  })
}

test "a reader that goes away ends the tool with 141" with scenarios {
  with_example(() => {
    process = start_command("2025.csv 2026.csv")
    process.close_output()
    expect process.wait_for_exit(1m) == 141
  })
}
