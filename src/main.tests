// These tests run the real main on a simulated machine. This file has the ways to do that, and the
// tests of the command line itself. The rest are by subject, in the files named main_*.tests.
import server/scenarios { CommandResult, read_file, run_command }
import ./layouts { Layout, worn_fleet }

pub fn with_files(files: [(Text, Text)], scene: fn()) {
  scenarios.run(main, autostart: false, files: files.map(x => (x.0, x.1.bytes)), scene)
}

pub fn with_survey(layout: Layout, scene: fn()) { with_files(layout.files(), scene) }

pub fn failure(message: Str) -> CommandResult {
  CommandResult { exit_code: 1, stderr: "wheelrail: {message}\n" }
}

// What `plan` prints, given its rows and the lines on standard error.
pub fn planned(rows: [Str], warnings: [Str] = []) -> CommandResult {
  CommandResult {
    stdout: "rank,job,name,mate,cut_mm,cost,saves,bad_traffic_left\n{as_lines(rows)}",
    stderr: as_lines(warnings),
  }
}

pub fn as_lines(lines: [Str]) -> Text { lines.map(line => "{line}\n").join("") }

test "sample writes a survey, and never over a folder that's there" with scenarios {
  with_files([("mine/wheels.csv", "mine")], () => {
    expect run_command("sample --out demo --wheels 2 --rails 1") == CommandResult {}
    expect read_file("demo/wheels.csv")?.lines().size == 3
    expect read_file("demo/rails/R01.csv")?.starts_with("y_mm,z_mm\n") == true
    expect run_command("sample --out mine")
      == CommandResult { exit_code: 1, stderr: "wheelrail: mine already exists\n" }
    expect read_file("mine/wheels.csv") == "mine"
  })
}

test "options out of range are refused" with scenarios {
  option = each(
    "--shift-step 0",
    "--shift-step 0.25",
    "--shift-step 2",
    "--touch=-1",
    "--jump 0",
    "--jump-clear 0",
    "--jump-clear 1000.001",
  )
  with_files([], () => {
    expect run_command("inspect w.csv r.csv {option}").exit_code == 2
  })
}

test "plan's options take just their ranges" with scenarios {
  with_survey(worn_fleet, () => {
    for option in [
      "--turn-cost 0",
      "--turn-cost 4294967296",
      "--pass-cost 0",
      "--pass-cost 1.5",
      "--pass-depth 0",
      "--pass-depth 1000.001",
      "--budget=-1",
      "--budget 4294967296",
      "--shift-step 2",
    ] {
      expect run_command("plan s {option}").exit_code == 2
    }

    // With no budget, even a job that costs more than the largest one is done.
    dearest = "plan s --turn-cost 4294967295 --pass-cost 4294967295 --pass-depth 0.001"
    expect run_command(dearest).stdout.ends_with("\n5,grind,R3,,1.001,4299262262295,1650,0\n")
    expect run_command("{dearest} --budget 4294967295")
      == planned(["1,turn,W1,W2,1.0,4294967295,400,2920"])
  })
}
