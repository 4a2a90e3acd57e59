// These tests run the real main, with the real C code, on a simulated machine. This file has
// README.md's example, and command/ has a file of tests for each of the command's rules. Their
// helpers are in its inputs.tests, outcomes.tests and samples.tests.
import server/scenarios { start_command }
import ./command/inputs { Inputs, example_2025, example_2026, example_outline }

with scenarios

// Plays the scene on a new machine that has these files.
pub fn on_machine(files: [(Str, [u8])], scene: fn()) {
  scenarios.run(main, autostart: false, files: files, scene: scene)
}

const changes: [u8] = embed "../example/changes.csv"

test "the example's trees are matched, fallen, appeared or outside" {
  outcome = Inputs.example().run()
  expect outcome.exit_code == 0 and outcome.stdout.bytes == changes
  expect outcome.stderr.lines() == [
    "Used the triangles' fit: triangles matched 5, and the grid 5.",
    "Turned the later survey 2.777 degrees about (18.00, 13.06), and shifted it by (-4.01, 2.26).",
    "5 matched, 1 fallen, 1 appeared, 1 outside the shared area.",
  ]
}

test "the example's outline hides one fall under a cloud, and shows another" {
  outcome = Inputs { ..Inputs.example(), later_outline: example_outline }.run()
  expect outcome.stdout.lines()[6..] == [
    "fallen,a7,,-15.00,14.00,,36.60,,",
    "appeared,,b6,8.95,20.95,,,24.30,",
    "outside,a6,,20.00,19.00,,29.80,,",
  ]
}

test "a reader that goes away ends the tool with 141" {
  on_machine([("a.csv", example_2025), ("b.csv", example_2026)], () => {
    process = start_command("a.csv b.csv")
    process.close_output()
    expect process.wait_for_exit(1m) == 141
  })
}
