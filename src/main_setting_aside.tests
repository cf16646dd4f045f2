// Which profiles the commands set aside, rule by rule, and that those then change nothing.
import server/scenarios { CommandResult, run_command, write_file }
import ./drawings {
  Corner, holed, holed_wheel, hollow_wheel, level_tread, mirrored, round_rail, traced, worn_rail,
}
import ./layouts { Layout, Row, small_survey }
import ./lengths { Millimeters }
import ./main { as_lines, failure, planned, with_files, with_survey }

const flanged: List<Corner> = [(-68, -20), (-60, -28), (-52, -20), (-47, 0), (60, 0)]

// The report on a survey in which all that isn't set aside fits well.
fn good_report(tried: Str, pairings: Int, set_aside: [Str]) -> Text {
  """
    Tried {tried}, at 21 shifts each.
    Bad pairings: 0 of {pairings}, with traffic 0 (0.0%).

    Set aside
      {set_aside.join("\n  ")}

    Narrow wear bands: none

    Contact jumps: none

    Double contacts: none

    Repairs: none needed

    """
}

test "inspect refuses an incomplete, damaged or missing file" with scenarios {
  with_files([("w.csv", holed_wheel), ("r.csv", round_rail), ("bad.csv", "y_mm,z_mm\n1,x")], () => {
    expect run_command("inspect w.csv r.csv")
      == failure("w.csv is set aside: not measured from 0.0 to 5.0 mm")
    expect run_command("inspect w.csv r.csv --max-spacing 5").exit_code == 0
    expect run_command("inspect bad.csv r.csv")
      == failure("\"bad.csv\", line 2: \"x\" isn't a length from -1000 to 1000 mm")
    expect run_command("inspect none.csv r.csv") == failure("\"none.csv\": no such file or folder")
  })
}

fn with_first_point(point: Str, file: Str) -> Text { file.replace("z_mm\n", "z_mm\n{point}\n") }

test "a stray point beside a rail sets it aside, unless the way there is all 40 mm down"
    with scenarios {
  head: List<Corner> = [(-40, -2.7), (-20, 0), (20, 0), (40, -2.7)]
  rails: List<Row> = [
    ("clean,1", traced(head)),
    ("stray,2", with_first_point("-50,-2.7", traced(head))),
    ("field,3", traced(head) + "60,-170\n"),
    ("low,4", with_first_point("-70,-45", traced([(-41, -40), (-41, -2.7)] + head))),
    ("high,5", with_first_point("-70,-45", traced([(-41, -39.999), (-41, -2.7)] + head))),
  ]
  with_survey(Layout { wheels: [("W1,1", traced(flanged))], rails }, () => {
    expect run_command("survey s").stdout == good_report("1 wheel on 2 rails", 2, [
      "rails/stray.csv  not measured from -50.0 to -40.0 mm",
      "rails/field.csv  not measured from 40.0 to 60.0 mm",
      "rails/high.csv   not measured from -70.0 to -41.0 mm",
    ])
    expect run_command("inspect s/wheels/W1.csv s/rails/stray.csv")
      == failure("s/rails/stray.csv is set aside: not measured from -50.0 to -40.0 mm")

    write_file("s/target-rail.csv", rails[1].1)
    expect run_command("pairs s").stderr
      .ends_with("target-rail.csv: not measured from -50.0 to -40.0 mm\n")
  })
}

// A head with upright sides, traced this far down its flange side and its other side.
fn head_down_to(flange_side: Millimeters, other_side: Millimeters) -> List<Corner> {
  [(-35, -flange_side), (-35, -5), (-20, 0), (20, 0), (35, -5), (35, -other_side)]
}

test "a rail's trace has to go 16 mm down its flange side, and 10 mm down the other"
    with scenarios {
  rails: List<Row> = [
    ("deep,1", traced(head_down_to(16, 10))),
    ("shallow,2", traced(head_down_to(15.999, 20))),
    ("backward,3", traced(head_down_to(12, 20).reversed())),
    ("field,4", traced(head_down_to(20, 9.999))),
    ("wide,5", traced([(-40, -5), (-20, 0), (20, 0), (40, -5)])),
  ]
  with_survey(Layout { wheels: [("W1,1", traced([(-50, 0), (50, 0)]))], rails }, () => {
    expect run_command("survey s").stdout == good_report("1 wheel on 2 rails", 2, [
      "rails/shallow.csv   not measured from -40.0 to -35.0 mm",
      "rails/backward.csv  not measured from -40.0 to -35.0 mm",
      "rails/field.csv     not measured from 35.0 to 40.0 mm",
    ])
    expect run_command("inspect s/wheels/W1.csv s/rails/shallow.csv")
      == failure("s/rails/shallow.csv is set aside: not measured from -40.0 to -35.0 mm")

    write_file("s/target-rail.csv", rails[1].1)
    expect run_command("pairs s").stderr
      .ends_with("target-rail.csv: not measured from -40.0 to -35.0 mm\n")
  })
}

test "a wheel whose flange is on the wrong side is set aside" with scenarios {
  wrong_way = mirrored(flanged)
  beyond_hole = traced([(-0.555, 0), (-60, 0)]).trim_prefix("y_mm,z_mm\n")
  wheels: List<Row> = [
    ("right,1", traced(flanged)),
    ("mirrored,2", traced(wrong_way)),
    ("lip,3", traced([(-50, 0), (50, 0), (55, -10)])),
    ("smalllip,4", traced([(-50, 0), (50, 0), (55, -9.999)])),
    ("both,5", traced(wrong_way[..4] + [(4.399, 0)]) + beyond_hole),
  ]
  rails: List<Row> = [
    ("R1,1", traced(head_down_to(16, 10))),
    ("ridge,2", traced([(-36, -18), (0, 0), (36, -18)])),
  ]
  with_survey(Layout { wheels, rails, target_wheel: traced(wrong_way) }, () => {
    expect run_command("survey s").stdout == """
      Tried 2 wheels on 2 rails, at 21 shifts each.
      Bad pairings: 2 of 4, with traffic 10 (66.7%).

      Set aside
        wheels/mirrored.csv  flange on the wrong side
        wheels/lip.csv       flange on the wrong side
        wheels/both.csv      not measured from -0.555 to 4.399 mm
        target-wheel.csv     flange on the wrong side

      Narrow wear bands: 2 pairings, with traffic 10 (66.7%).
        wheel     rail   traffic  size
        smalllip  ridge        8  0.3 mm on the rail
        right     ridge        2  0.3 mm on the rail

      Contact jumps: none

      Double contacts: none

      Repairs, best first
        Wheels would be reshaped to the shape of right, the best one measured.
        Rails would be ground to the shape of R1, the best one measured.
        rank  repair            saves  bad traffic left
           1  grind rail ridge     10                 0

      """
    expect run_command("inspect s/wheels/mirrored.csv s/rails/R1.csv")
      == failure("s/wheels/mirrored.csv is set aside: flange on the wrong side")

    pairs = run_command("pairs s")
    expect pairs.stderr.starts_with("set aside wheels/mirrored.csv: flange on the wrong side\n")
    write_file("s/wheels.csv", "name,traffic\nright,1\nsmalllip,4\n")
    expect run_command("pairs s").stdout == pairs.stdout

    write_file("s/wheels.csv", "name,traffic\nmirrored,1\n")
    alone = run_command("survey s")
    expect alone.exit_code == 1 and alone.stderr.ends_with("there's no complete wheel\n")
  })
}

test "a wheel is set aside if the rest of it hangs far below what's in its zone" with scenarios {
  back: List<Corner> = [(62, 0), (62, 50), (-68, 50), (-68, -28), (-50, -28), (-50, 0)]
  wheels: List<Row> = [
    ("whole,1", traced([(0, 0)] + back + [(0, 0)])),
    ("notread,2", traced([(46, 0)] + back + [(-46, 0)])),
    ("field10,3", traced([(-60, -28), (-50, 0), (50, 0), (60, -10)])),
    ("field9,4", traced([(-60, -28), (-50, 0), (50, 0), (60, -9.999)])),
    ("flange45,5", traced([(-60, -45), (-50, 0), (50, 0)])),
    ("flange44,6", traced([(-60, -44.999), (-50, 0), (50, 0)])),
    ("mirrored,7", traced([(-50, 0), (50, 0), (60, -28)])),
  ]
  rail = traced([(-36, -20), (-36, 0), (36, 0), (36, -20)])
  with_survey(Layout { wheels, rails: [("R1,1", rail)] }, () => {
    expect run_command("survey s").stdout == good_report("3 wheels on 1 rail", 3, [
      "wheels/notread.csv   running surface not measured",
      "wheels/field10.csv   running surface not measured",
      "wheels/flange45.csv  running surface not measured",
      "wheels/mirrored.csv  flange on the wrong side",
    ])
    expect run_command("inspect s/wheels/notread.csv s/rails/R1.csv")
      == failure("s/wheels/notread.csv is set aside: running surface not measured")

    write_file("s/target-wheel.csv", wheels[1].1)
    for command in ["pairs", "plan"] {
      named = run_command("{command} s").stderr.lines()
      expect named.has("set aside wheels/notread.csv: running surface not measured")
      expect named.has("set aside target-wheel.csv: running surface not measured")
    }
  })
}

// A wheel that's traced all the way around, from the middle of its tread.
fn whole_wheel(flange: Millimeters) -> Text {
  traced([(0, 0), (62, 0), (62, 30), (-60, 30), (-60, -flange), (-50, -flange), (-50, 0), (0, 0)])
}

test "a wheel with a flange 45 mm deep is set aside even as a whole section" with scenarios {
  wheels: List<Row> = [("deep,2", whole_wheel(45)), ("less,3", whole_wheel(44.999))]
  with_survey(Layout { wheels, rails: [("R1,5", worn_rail())] }, () => {
    expect run_command("survey s") == CommandResult {
      stdout: good_report("1 wheel on 1 rail", 1, [
        "wheels/deep.csv  running surface not measured",
      ]),
    }
  })
}

test "a rail is set aside if something is above its top, and nothing is far below it"
    with scenarios {
  foot: List<Corner> = [(75, -150), (75, -160), (-75, -160), (-75, -150)]
  side: List<Corner> = [(-8, -135), (-8, -50), (-36, -40), (-36, 0)]
  head: List<Corner> = [(-36, -45), (-36, 0), (36, 0), (36, -20)]
  rails: List<Row> = [
    ("whole,1", traced(foot + side + mirrored(side).reversed() + [(75, -150)])),
    ("foot,2", traced(foot + [(-66, -148)])),
    ("up5,3", traced([(-45, 0), (60, 0), (60, 5)])),
    ("up4,4", traced([(-45, 0), (60, 0), (60, 4.999)])),
    ("down10,5", traced([(-45, -10), (-45, 0), (60, 0), (60, 5)])),
    ("down9,6", traced([(-45, -9.999), (-45, 0), (60, 0), (60, 5)])),
    ("check,7", traced([(-90, 20), (-80, 20), (-80, -45)] + head)),
  ]
  with_survey(Layout { wheels: [("W1,1", level_tread)], rails }, () => {
    write_file("s/target-rail.csv", rails[1].1)
    expect run_command("survey s").stdout == good_report("1 wheel on 4 rails", 4, [
      "rails/foot.csv   running surface not measured",
      "rails/up5.csv    running surface not measured",
      "rails/down9.csv  running surface not measured",
      "target-rail.csv  running surface not measured",
    ])
    expect run_command("inspect s/wheels/W1.csv s/rails/foot.csv")
      == failure("s/rails/foot.csv is set aside: running surface not measured")

    for command in ["pairs", "plan"] {
      named = run_command("{command} s").stderr.lines()
      expect named.has("set aside rails/foot.csv: running surface not measured")
      expect named.has("set aside target-rail.csv: running surface not measured")
    }
  })
}

test "a wheel that's traced all the way around measures as its tread alone does" with scenarios {
  var whole = copy hollow_wheel
  whole.add("50,1\n50,60\n")
  for y in reverse -50..50 { whole.add("{y},60\n") }
  whole.add("-50,1\n-45,1\n")
  with_survey(small_survey, () => {
    before = run_command("pairs s")
    write_file("s/wheels/hollow.csv", whole)
    expect run_command("pairs s") == before
  })
}

// A list with one more row, which comes after `at` of the others.
fn list_with(rows: [Str], at: Size, name: Str, traffic: u32) -> Text {
  var lines: List<Text> = rows.map(row => "{row}\n")
  lines.insert(at, "{name},{traffic}\n")
  "name,traffic\n{lines.join("")}"
}

test "set-aside profiles change nothing else, whatever their traffic or place" with scenarios {
  (place, traffic) = each((0, u32.max_value()), (1, 0), (2, 7))
  holed_rail = holed(70, 9)
  with_survey(small_survey, () => {
    write_file("s/wheels.csv", "name,traffic\nflat,10\nhollow,3\n")
    (report, pairs) = (run_command("survey s").stdout, run_command("pairs s").stdout)

    write_file("s/wheels.csv", list_with(["flat,10", "hollow,3"], place, "holed", traffic))
    write_file("s/rails.csv", list_with(["round,5", "ridged,2"], 2 - place, "holed", traffic))
    write_file("s/rails/holed.csv", holed_rail)
    write_file("s/target-wheel.csv", holed_wheel)
    write_file("s/target-rail.csv", holed_rail)
    named = ["wheels/holed.csv", "target-wheel.csv", "rails/holed.csv ", "target-rail.csv "].map(
      file => "  {file}  not measured from 0.0 to 5.0 mm\n"
    )
    expect run_command("pairs s").stdout == pairs
    expect report.contains("Bad pairings: 3 of 4,")
    expect run_command("survey s").stdout
      == report.replace("  wheels/holed.csv  not in the list of traffic\n", named.join(""))
  })
}

test "set-aside profiles change nothing in a plan, even as mates with no metal left"
    with scenarios {
  place = each(0, 1, 2)
  with_survey(small_survey, () => {
    write_file("s/wheels.csv", "name,traffic\nflat,10\nhollow,3\n")
    expected = planned(["1,turn,hollow,,0.0,1,15,26", "2,grind,ridged,,5.603,29,26,0"]).stdout
    expect run_command("plan s").stdout == expected

    var wheels: List<Text> = ["flat,10,,", "hollow,3,A,"]
    var rails: List<Text> = ["round,5", "ridged,2"]
    wheels.insert(place, "holed,4294967295,A,0")
    rails.insert(place, "holed,99")
    write_file("s/wheels.csv", "name,traffic,axle,spare_mm\n{wheels.join("\n")}")
    write_file("s/rails.csv", "name,traffic\n{rails.join("\n")}")
    for file in ["rails/holed", "target-wheel", "target-rail"] {
      write_file("s/{file}.csv", holed_wheel)
    }

    ran = run_command("plan s")
    expect ran.stdout == expected
    set_aside = run_command("pairs s").stderr
    expect set_aside.lines().size == 4
    warnings = as_lines([
      "no target for wheels: cuts are to the shape of flat",
      "no target for rails: cuts are to the shape of round",
      "unchecked mate: turning hollow also cuts holed, which is set aside",
    ])
    expect ran.stderr == set_aside + warnings
  })
}

test "plan fails if every rail is set aside" with scenarios {
  layout = Layout {
    wheels: [("W1,4", level_tread)],
    rails: [("R1,5", traced([(-10, 0), (10, 0)]))],
  }

  with_survey(layout, () => {
    expect run_command("plan s") == CommandResult {
      exit_code: 1,
      stderr: as_lines([
        "set aside rails/R1.csv: not measured from -40.0 to -10.0 mm",
        "wheelrail: there's no complete rail",
      ]),
    }
  })
}
