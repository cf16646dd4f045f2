// These tests run the real main on a simulated machine.
import server/scenarios { CommandResult, read_file, run_command }

fn with_files(files: [(Str, Str)], scene: fn()) {
  scenarios.run(main, autostart: false, files: files.map(x => (x.0, x.1.bytes)), scene)
}

test "sample writes a survey, and never over a folder that's there" with scenarios {
  with_files([("mine/wheels.csv", "mine")], () => {
    expect run_command("sample --out demo --wheels 2 --rails 1") == CommandResult {}
    expect read_file("demo/wheels.csv")?.lines().size == 3
    expect read_file("demo/rails/R01.csv")?.starts_with("y_mm,z_mm\n") == true
    expect run_command("sample --out mine")
      == CommandResult { exit_code: 1, stderr: "wheelrail: mine already exists\n" }
    expect read_file("mine/wheels.csv") == "mine"
  })
}

// An outline with a point at each millimeter out to `reach`, and heights in micrometers.
fn outline_file(reach: Int, height: fn(Int) -> Int?) -> Text {
  var text = "y_mm,z_mm\n"
  for y in -reach..=reach {
    text.add(if height(y) is some(z) { "{y},{z}e-3\n" } else { "{y},\n" })
  }

  text
}

const flat_wheel = outline_file(45, _ => 1000)
const hollow_wheel = outline_file(45, y => if y.abs() < 15 { 2000 } else { 1000 })
const holed_wheel = outline_file(45, y => if 0 < y < 5 { none } else { 1000 })
const round_rail = outline_file(40, y => -y * y)

fn failure(message: Str) -> CommandResult {
  CommandResult { exit_code: 1, stderr: "wheelrail: {message}\n" }
}

test "inspect shows each shift of one pairing" with scenarios {
  with_files([("w.csv", hollow_wheel), ("r.csv", round_rail)], () => {
    expect run_command("inspect w.csv r.csv --max-shift 1").stdout == """
      shift mm  gap um  rail mm  wheel mm  flange side
          -1.0    1194     14.0      15.0  ...................................=O=................
          -0.5    1209     14.5      15.0  ...............==...................O=................
           0.0    1223    -15.0     -15.0  ...............=O...................==................
           0.5    1209    -14.5     -15.0  ...............==O...................=................
           1.0    1194    -14.0     -15.0  ................=O....................................

      Wear band: 5.4 mm on the rail, 3.6 mm on the wheel
      Longest jump: 29.5 mm
      Widest split: 29.8 mm
      Verdict: narrow band, jump, double contact

      """
  })
}

test "inspect refuses an incomplete, damaged or missing file" with scenarios {
  with_files([("w.csv", holed_wheel), ("r.csv", round_rail), ("bad.csv", "y_mm,z_mm\n1,x")], () => {
    expect run_command("inspect w.csv r.csv")
      == failure("w.csv is set aside: not measured from 0.0 to 5.0 mm")
    expect run_command("inspect w.csv r.csv --max-spacing 5").exit_code == 0
    expect run_command("inspect bad.csv r.csv")
      == failure("\"bad.csv\", line 2: \"x\" isn't a length from -1000 to 1000 mm")
    expect run_command("inspect none.csv r.csv") == failure("\"none.csv\": no such file or folder")
  })
}

test "options out of range are refused" with scenarios {
  option = each("--shift-step 0", "--shift-step 0.25", "--shift-step 2", "--touch=-1", "--jump 0")
  with_files([], () => {
    expect run_command("inspect w.csv r.csv {option}").exit_code == 2
  })
}
