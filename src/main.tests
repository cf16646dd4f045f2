// These tests run the real main on a simulated machine.
import server/scenarios { CommandResult, read_file, run_command }

fn with_files(files: [(Str, Str)], scene: fn()) {
  scenarios.run(main, autostart: false, files: files.map(x => (x.0, x.1.bytes)), scene)
}

test "sample writes a survey, and never over a folder that's there" with scenarios {
  with_files([("mine/wheels.csv", "mine")], () => {
    expect run_command("sample --out demo --wheels 2 --rails 1") == CommandResult {}
    expect read_file("demo/wheels.csv")?.lines().size == 3
    expect read_file("demo/rails/R01.csv")?.starts_with("y_mm,z_mm\n") == true
    expect run_command("sample --out mine")
      == CommandResult { exit_code: 1, stderr: "wheelrail: mine already exists\n" }
    expect read_file("mine/wheels.csv") == "mine"
  })
}
