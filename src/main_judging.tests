// How `inspect`, `pairs` and `survey` judge the pairings, and the repairs that `survey` ranks.
import server/scenarios { CommandResult, run_command, write_file }
import ./drawings {
  Corner, hollow_tread, hollow_wheel, mirrored, new_side, ridged_rail, round_rail, traced,
  worn_rail,
}
import ./layouts { Layout, Row, small_survey }
import ./lengths { Millimeters }
import ./main { with_files, with_survey }

test "inspect shows each shift of one pairing" with scenarios {
  with_files([("w.csv", hollow_wheel), ("r.csv", round_rail)], () => {
    expect run_command("inspect w.csv r.csv --max-shift 1").stdout == """
      shift mm  gap um  rail mm  wheel mm  flange side
          -1.0    1194     14.0      15.0  ...................................=O=................
          -0.5    1209     14.5      15.0  ...............==...................O=................
           0.0    1223    -15.0     -15.0  ...............=O...................==................
           0.5    1209    -14.5     -15.0  ...............==O...................=................
           1.0    1194    -14.0     -15.0  ................=O....................................

      Wear band: 5.4 mm on the rail, 3.6 mm on the wheel
      Longest jump: 29.5 mm
      Widest split: 29.8 mm
      Verdict: narrow band, jump, double contact

      """
  })
}

test "inspect takes the shifts that it's given" with scenarios {
  with_files([("w.csv", hollow_tread), ("r.csv", worn_rail())], () => {
    expect run_command("inspect w.csv r.csv --max-shift 2.0 --shift-step 1.0") == CommandResult {
      stdout: """
        shift mm  gap um  rail mm  wheel mm  flange side
            -2.0     794     17.9      19.9  ..................................O...........
            -1.0     894     18.9      19.9  ..................................=O..........
             0.0     994    -19.9     -19.9  .........O.........................==.........
             1.0     894    -18.9     -19.9  .........=O...................................
             2.0     794    -17.9     -19.9  ..........O=..................................

        Wear band: 6.2 mm on the rail, 2.2 mm on the wheel
        Longest jump: 38.8 mm
        Widest split: 38.7 mm
        Verdict: narrow band, jump, double contact

        """,
    }
  })
}

test "pairs has every complete wheel on every complete rail, and names the rest" with scenarios {
  with_survey(Layout { ..small_survey, target_rail: "y_mm,z_mm\n" }, () => {
    write_file("s/rails/stray.csv", round_rail)
    expect run_command("pairs s") == CommandResult {
      stdout: """
        wheel,rail,traffic,rail_band_mm,wheel_band_mm,jump_mm,split_mm,faults
        flat,round,50,14.3,24.3,0.0,0.0,
        flat,ridged,20,4.5,14.5,0.0,0.0,narrow band
        hollow,round,15,13.4,4.8,29.5,29.8,narrow band & jump & double contact
        hollow,ridged,6,5.3,14.9,10.1,7.8,narrow band & jump

        """,
      stderr: """
        set aside wheels/holed.csv: not measured from 0.0 to 5.0 mm
        set aside rails/stray.csv: not in the list of traffic
        set aside target-rail.csv: not measured from -40.0 to 40.0 mm

        """,
    }
  })
}

test "survey reports the faults, and ranks repairs to the best measured shapes" with scenarios {
  with_survey(small_survey, () => {
    expect run_command("survey s").stdout == """
      Tried 2 wheels on 2 rails, at 21 shifts each.
      Bad pairings: 3 of 4, with traffic 41 (45.1%).

      Set aside
        wheels/holed.csv  not measured from 0.0 to 5.0 mm

      Narrow wear bands: 3 pairings, with traffic 41 (45.1%).
        wheel   rail    traffic  size
        flat    ridged       20  4.5 mm on the rail
        hollow  round        15  4.8 mm on the wheel
        hollow  ridged        6  5.3 mm on the rail

      Contact jumps: 2 pairings, with traffic 21 (23.1%).
        wheel   rail    traffic  size
        hollow  round        15  29.5 mm
        hollow  ridged        6  10.1 mm

      Double contacts: 1 pairing, with traffic 15 (16.5%).
        wheel   rail   traffic  size
        hollow  round       15  29.8 mm apart

      Repairs, best first
        Wheels would be reshaped to the shape of flat, the best one measured.
        Rails would be ground to the shape of round, the best one measured.
        rank  repair                saves  bad traffic left
           1  grind rail ridged        20                21
           2  reshape wheel hollow     21                 0

      """
  })
}

test "a flange that lands on a ledge beside the rail's head is judged as inspect judges it"
    with scenarios {
  wheel = traced([(-70, -11), (-58, -35), (-46, -11), (-45, 0), (70, 0)])
  half: List<Corner> = [(70, -32), (41, -32), (40, 0)]
  rail = traced(mirrored(half) + half.reversed())
  wheels = [("flat,10", wheel)] + small_survey.wheels[1..]
  with_survey(Layout { wheels, rails: [("round,5", rail)] }, () => {
    closely = run_command("inspect s/wheels/flat.csv s/rails/round.csv").stdout
    expect closely.contains("Wear band: 2.1 mm on the rail, 0.1 mm on the wheel\n")
    expect run_command("pairs s").stdout.contains("flat,round,50,2.1,0.1,0.0,0.0,narrow band\n")
    expect run_command("pairs s --jump-clear 0.1").stdout.contains("flat,round,50,2.1,0.1,0.5,0.0,")
    expect run_command("survey s").stdout.contains("flat   round       50  0.1 mm on the wheel\n")
  })
}

fn beside_new_rail(corners: [Corner]) -> Text { worn_rail(flange_side: corners + new_side) }

test "a rail with a ledge or a check rail is judged like any other" with scenarios {
  layout = Layout {
    wheels: [
      ("short,3", traced([(-62, -20), (-57, -28), (-46, 0), (46, 0)])),
      ("deep,2", traced([(-62, -25), (-57, -35), (-46, 0), (46, 0)])),
      ("hollow,1", hollow_tread),
    ],
    rails: [
      ("plain,7", worn_rail()),
      ("ledge,5", beside_new_rail([(-66, -32), (-37, -32)])),
      ("check,4", beside_new_rail([(-80, 5), (-72, 5), (-72, -45), (-37, -45)])),
    ],
  }

  with_survey(layout, () => {
    expect run_command("pairs s") == CommandResult {
      stdout: """
        wheel,rail,traffic,rail_band_mm,wheel_band_mm,jump_mm,split_mm,faults
        short,plain,21,21.1,31.1,0.0,0.0,
        short,ledge,15,21.1,31.1,0.0,0.0,
        short,check,12,21.1,31.1,0.0,0.0,
        deep,plain,14,21.1,31.1,0.0,0.0,
        deep,ledge,10,2.1,0.1,0.0,0.0,narrow band
        deep,check,8,21.1,31.1,0.0,0.0,
        hollow,plain,7,12.2,2.2,39.3,38.7,narrow band & jump & double contact
        hollow,ledge,5,12.2,2.2,39.3,38.7,narrow band & jump & double contact
        hollow,check,4,12.2,2.2,39.3,38.7,narrow band & jump & double contact

        """,
    }

    expect run_command("survey s") == CommandResult {
      stdout: """
        Tried 3 wheels on 3 rails, at 21 shifts each.
        Bad pairings: 4 of 9, with traffic 26 (27.1%).

        Narrow wear bands: 4 pairings, with traffic 26 (27.1%).
          wheel   rail   traffic  size
          deep    ledge       10  0.1 mm on the wheel
          hollow  plain        7  2.2 mm on the wheel
          hollow  ledge        5  2.2 mm on the wheel
          hollow  check        4  2.2 mm on the wheel

        Contact jumps: 3 pairings, with traffic 16 (16.7%).
          wheel   rail   traffic  size
          hollow  plain        7  39.3 mm
          hollow  ledge        5  39.3 mm
          hollow  check        4  39.3 mm

        Double contacts: 3 pairings, with traffic 16 (16.7%).
          wheel   rail   traffic  size
          hollow  plain        7  38.7 mm apart
          hollow  ledge        5  38.7 mm apart
          hollow  check        4  38.7 mm apart

        Repairs, best first
          Wheels would be reshaped to the shape of short, the best one measured.
          Rails would be ground to the shape of plain, the best one measured.
          rank  repair                saves  bad traffic left
             1  reshape wheel hollow     16                10
             2  reshape wheel deep       10                 0

        """,
    }
  })
}

// A rail whose flat top is 40 mm wide, with a pit between each pair of places.
fn pitted_rail(pits: [(Millimeters, Millimeters)]) -> Text {
  var corners: List<Corner> = [(-36, -16), (-20, 0)]
  for (from, to) in pits {
    corners.extend([(from, 0), (from, -0.5), (to, -0.5), (to, 0)])
  }

  traced(corners + [(20, 0), (36, -16)])
}

// The wheel touches all of each rail's top, and its smallest gap goes from one edge to the other.
fn pitted_survey() -> Layout {
  rails: List<Row> = [
    ("smooth,1", pitted_rail([])),
    ("pit01,2", pitted_rail([(-0.1, 0.1)])),
    ("pit19,3", pitted_rail([(-0.1, 1.9)])),
    ("pit20,4", pitted_rail([(-0.1, 2)])),
    ("twopits,5", pitted_rail([(-5.1, -3.5), (2.9, 4.5)])),
  ]
  wheel = traced([(-50, -0.05), (0, 0), (50, -0.05)])
  Layout { wheels: [("W1,2", wheel)], rails, target_rail: pitted_rail([]) }
}

test "a move is a jump only if it crosses 2 mm of untouched rail in one piece" with scenarios {
  with_survey(pitted_survey(), () => {
    expect run_command("pairs s").stdout == """
      wheel,rail,traffic,rail_band_mm,wheel_band_mm,jump_mm,split_mm,faults
      W1,smooth,2,40.3,50.3,0.0,0.0,
      W1,pit01,4,40.2,50.3,0.0,0.1,
      W1,pit19,6,38.4,50.3,0.0,1.9,
      W1,pit20,8,38.3,50.3,39.1,2.0,jump
      W1,twopits,10,37.3,50.3,0.0,1.5,

      """
    expect run_command("survey s").stdout == """
      Tried 1 wheel on 5 rails, at 21 shifts each.
      Bad pairings: 1 of 5, with traffic 8 (26.7%).

      Narrow wear bands: none

      Contact jumps: 1 pairing, with traffic 8 (26.7%).
        wheel  rail   traffic  size
        W1     pit20        8  39.1 mm

      Double contacts: none

      Repairs, best first
        Wheels would be reshaped to the shape of W1, the best one measured.
        Rails would be ground to target-rail.csv.
        rank  repair            saves  bad traffic left
           1  grind rail pit20      8                 0

      """
    expect run_command("inspect s/wheels/W1.csv s/rails/pit19.csv").stdout.contains("jump: 0.0 mm")
    expect run_command("inspect s/wheels/W1.csv s/rails/pit20.csv").stdout.contains("jump: 39.1 mm")
  })
}

test "--jump-clear says how wide that piece has to be" with scenarios {
  with_survey(pitted_survey(), () => {
    expect run_command("pairs s --jump-clear 0.1").stdout == """
      wheel,rail,traffic,rail_band_mm,wheel_band_mm,jump_mm,split_mm,faults
      W1,smooth,2,40.3,50.3,0.0,0.0,
      W1,pit01,4,40.2,50.3,39.1,0.1,jump
      W1,pit19,6,38.4,50.3,39.1,1.9,jump
      W1,pit20,8,38.3,50.3,39.1,2.0,jump
      W1,twopits,10,37.3,50.3,39.1,1.5,jump

      """
    for (width, bad) in [("0.001", 4), ("1.9", 2), ("1.901", 1), ("2.001", 0), ("1000", 0)] {
      expect run_command("survey s --jump-clear {width}").stdout.contains("pairings: {bad} of 5")
    }

    refused = run_command("survey s --jump-clear 0")
    expect refused.exit_code == 2 and refused.stdout == "" and refused.stderr.contains("jump-clear")
  })
}

test "targets that fit badly lead to no repairs" with scenarios {
  with_survey(
    Layout { ..small_survey, target_wheel: hollow_wheel, target_rail: ridged_rail },
    () => {
      report = run_command("survey s").stdout
      expect report.contains("Bad pairings: 3 of 4,")
      expect report.ends_with("""
        Repairs: none would reduce the bad traffic
          Wheels would be reshaped to target-wheel.csv.
          Rails would be ground to target-rail.csv.

        """)
    },
  )
}

test "a survey with nothing wrong, or with no traffic, needs no repairs" with scenarios {
  with_survey(small_survey, () => {
    write_file("s/rails.csv", "name,traffic\nround,0\nridged,0")
    expect run_command("survey s").stdout.ends_with("Repairs: none needed\n")
    report = run_command("survey s --band 0 --jump 99 --split 99").stdout
    expect report.contains("Bad pairings: 0 of 4, with traffic 0.\n")
    expect report.contains("Double contacts: none\n")
  })
}
