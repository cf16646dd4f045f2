// What the commands make of the files that they read, and the mistakes that stop them.
import server/scenarios { CommandResult, run_command, write_file }
import ./drawings { hollow_tread, level_tread, worn_rail, worn_wheel }
import ./layouts { Layout, small_survey, worn_fleet }
import ./main { failure, with_survey }

// The same points as a spreadsheet might save them: backward, with their columns swapped and a
// note.
fn resaved(file: Str) -> Text {
  var text = "\u{feff}z_mm,note,y_mm\r\n"
  for line in reverse file.lines()[1..] {
    (y, some(z)) = line.cut(',') else panic("a point has two cells")
    text.add("{z},x,{y}\r\n")
  }

  text
}

test "dropouts and other layouts of a file are read, and only a stray .csv file is named"
    with scenarios {
  dropouts = level_tread
    .replace("\n-7420e-3,0e-3\n", "\n-7.42,NaN\n")
    .replace("\n12365e-3,0e-3\n", "\n12.365,\n")
  expect dropouts.contains(",NaN\n") and dropouts.contains(",\n")
  layout = Layout {
    wheels: [("W1,4", dropouts), ("W2,3", hollow_tread)],
    rails: [("R1,5", resaved(worn_rail())), ("R2,2", worn_rail(ridge: 0.4))],
    target_wheel: hollow_tread,
    target_rail: worn_rail(ridge: 0.4),
  }

  with_survey(layout, () => {
    write_file("s/rails/R3.csv", worn_rail())
    write_file("s/rails/notes.txt", "not a profile\n")
    expect run_command("survey s") == CommandResult {
      stdout: """
        Tried 2 wheels on 2 rails, at 21 shifts each.
        Bad pairings: 3 of 4, with traffic 29 (59.2%).

        Set aside
          rails/R3.csv  not in the list of traffic

        Narrow wear bands: 3 pairings, with traffic 29 (59.2%).
          wheel  rail  traffic  size
          W2     R1         15  2.2 mm on the wheel
          W1     R2          8  0.7 mm on the rail
          W2     R2          6  2.2 mm on the wheel

        Contact jumps: 2 pairings, with traffic 21 (42.9%).
          wheel  rail  traffic  size
          W2     R1         15  39.3 mm
          W2     R2          6  39.3 mm

        Double contacts: 2 pairings, with traffic 21 (42.9%).
          wheel  rail  traffic  size
          W2     R1         15  38.7 mm apart
          W2     R2          6  38.7 mm apart

        Repairs: none would reduce the bad traffic
          Wheels would be reshaped to target-wheel.csv.
          Rails would be ground to target-rail.csv.

        """,
    }
  })
}

test "a damaged survey stops the run, in plan just as in pairs" with scenarios {
  (file, text, message) = each(
    ("s/rails.csv", "name,traffic\nround,x", "\"s/rails.csv\", line 2: \"x\" isn't a whole"),
    ("s/rails.csv", "name,traffic\ngone,1", "\"s/rails/gone.csv\": no such file"),
    ("s/rails.csv", "name,traffic\n", "there's no complete rail"),
    ("s/wheels.csv", "name,traffic\nholed,1", "there's no complete wheel"),
    ("s/wheels/flat.csv", "y_mm,z_mm\n1,2,3", "\"s/wheels/flat.csv\", line 2: "),
    ("s/target-wheel.csv", "", "\"s/target-wheel.csv\", line 1: expected the columns"),
  )
  with_survey(small_survey, () => {
    write_file(file, text)
    ran = run_command("pairs s")
    expect ran.exit_code == 1 and ran.stdout == ""
    expect ran.stderr.contains(message)
    expect run_command("plan s") == ran
  })
}

test "a mistake in the wheels is named before one in the rails" with scenarios {
  layout = Layout {
    wheels: [("W1,4", "y_mm,z_mm\n-46,0\n-45,oops\n")],
    rails: [("R1,many", worn_rail())],
  }

  with_survey(layout, () => {
    expect run_command("survey s")
      == failure("\"s/wheels/W1.csv\", line 3: \"oops\" isn't a length from -1000 to 1000 mm")
  })
}

test "a bad spare_mm, due or axle stops plan, even on a set-aside profile, and nothing else"
    with scenarios {
  (file, text, message) = each(
    (
      "s/wheels.csv",
      "name,traffic,spare_mm\nflat,10,\nholed,1000,-1\nhollow,3,5\n",
      "line 3: \"-1\" isn't a length from 0 to 1000 mm",
    ),
    (
      "s/rails.csv",
      "name,spare_mm,traffic\nround,1000,5\nridged,1000.001,2\n",
      "line 3: \"1000.001\" isn't a length from 0 to 1000 mm",
    ),
    (
      "s/wheels.csv",
      "name,traffic,due\nflat,10,yes\nholed,1000,soon\nhollow,3,\n",
      "line 3: due can be yes, no or blank, not \"soon\"",
    ),
    (
      "s/rails.csv",
      "name,traffic,due\nround,5,no\nridged,2,soon\n",
      "line 3: due can be yes, no or blank, not \"soon\"",
    ),
    (
      "s/wheels.csv",
      "name,traffic,axle\nflat,10,A\nholed,1000,A\nhollow,3,A\n",
      "line 4: axle A already has two wheels",
    ),
  )
  is_a_wheel_due = each(false, true)
  with_survey(small_survey, () => {
    (report, pairs) = (run_command("survey s"), run_command("pairs s"))
    if is_a_wheel_due {
      write_file("s/wheels.csv", "name,traffic,due\nflat,10,yes\nholed,1000,\nhollow,3,\n")
    }

    write_file(file, text)
    expect run_command("plan s") == failure("\"{file}\", {message}")
    expect run_command("survey s") == report and run_command("pairs s") == pairs
  })
}

test "a third wheel on an axle stops plan, but not pairs" with scenarios {
  layout = Layout {
    wheel_columns: "name,traffic,axle",
    wheels: List.filled_by(3, i => ("W{i + 1},1,A", worn_wheel())),
    rails: [("R1,1", worn_rail())],
  }

  with_survey(layout, () => {
    expect run_command("plan s")
      == failure("\"s/wheels.csv\", line 4: axle A already has two wheels")
    expect run_command("pairs s") == CommandResult {
      stdout: """
        wheel,rail,traffic,rail_band_mm,wheel_band_mm,jump_mm,split_mm,faults
        W1,R1,1,21.1,31.1,0.0,0.0,
        W2,R1,1,21.1,31.1,0.0,0.0,
        W3,R1,1,21.1,31.1,0.0,0.0,

        """,
    }
  })
}

test "a column's heading in capitals stops plan, and nothing else" with scenarios {
  with_survey(worn_fleet, () => {
    (report, pairs) = (run_command("survey s"), run_command("pairs s"))
    expect report.stdout.contains("Bad pairings: 13 of 15, with traffic 3,320 (83.8%).")
    write_file(
      "s/wheels.csv",
      "name,traffic,axle, Spare_mm \nW1,10,A,0.1\nW2,10,A,\nW3,4,B,\nW4,6,B,\nW5,3,,\n",
    )
    write_file("s/rails.csv", "name,traffic,due\nR1,40,\nR2,30,\nR3,50,yes\n")
    expect run_command("plan s")
      == failure("\"s/wheels.csv\", line 1: the heading Spare_mm has to be in lower case")
    expect run_command("survey s") == report and run_command("pairs s") == pairs

    write_file("s/wheels.csv", "name,traffic\nW1,10\n")
    write_file("s/rails.csv", "name,traffic,DUE\nR1,40,\n")
    expect run_command("plan s")
      == failure("\"s/rails.csv\", line 1: the heading DUE has to be in lower case")
  })
}
