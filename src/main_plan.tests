// The jobs that `plan` ranks, their cuts, and its warnings. main_due.tests has the work that's due.
import server/scenarios { run_command, write_file }
import ./drawings {
  Corner, flat_wheel, holed_wheel, hollow_wheel, mirrored, new_side, traced, worn_rail, worn_wheel,
}
import ./layouts { Layout, small_survey, worn_fleet }
import ./main { planned, with_survey }

test "plan ranks whole jobs by what they save for their cost, within the budget" with scenarios {
  with_survey(worn_fleet, () => {
    expect run_command("plan s") == planned([
      "1,turn,W1,W2,1.0,1,400,2920",
      "2,grind,R2,,0.4,2,780,2140",
      "3,turn,W3,W4,2.0,1,280,1860",
      "4,grind,R3,,1.001,6,1500,360",
      "5,turn,W5,,2.5,1,360,0",
    ])
    expect run_command("plan s --turn-cost 300 --pass-cost 100 --budget 700")
      == planned(["1,grind,R2,,0.4,200,480,2840", "2,turn,W1,W2,1.0,300,700,2140"])
    expect run_command("plan s --budget 0") == planned([])
  })
}

test "an axle isn't turned if its other wheel would lose more than the first gains" with scenarios {
  stepped = traced([(-56, -25), (-51, -25), (-41, 1), (0, 1), (5, 0), (50, 0)])
  half: List<Corner> = new_side + [(-20, 0), (-8, 0), (-7, -0.3)]
  dished = traced(half + mirrored(half).reversed())
  layout = Layout {
    ..worn_fleet,
    wheels: [("W1,10,A", worn_wheel(hollow: 1.5)), ("W2,100,A", stepped), ("W3,1,", worn_wheel())],
    rails: [("R1,5", worn_rail()), ("R2,2", dished)],
  }

  with_survey(layout, () => {
    expect run_command("plan s") == planned(["1,grind,R2,,1.295,7,2,70"])
  })
}

test "the jobs that are too worn come after the ranked ones" with scenarios {
  with_survey(worn_fleet, () => {
    write_file(
      "s/wheels.csv",
      "name,traffic,axle,spare_mm\nW1,10,A,1\nW2,10,A,1.000\nW3,4,B,1.999\nW4,6,B,30\nW5,3,,0\n",
    )
    write_file("s/rails.csv", "name,traffic,spare_mm\nR1,40,0\nR2,30,0.4\nR3,50,1\n")
    expect run_command("plan s --pass-depth 0.15") == planned([
      "1,turn,W1,W2,1.0,1,400,2920",
      "2,grind,R2,,0.4,3,780,2140",
      ",too worn to turn,W3,W4,2.0,,160,",
      ",too worn to turn,W5,,2.5,,120,",
      ",too worn to grind,R3,,1.001,,800,",
    ])
  })
}

test "a cut takes in a wheel's whole zone, even over narrow rails, and 25 mm each way on a rail"
    with scenarios {
  layout = Layout {
    wheels: [("W1,5", worn_wheel(thinner: 3.5, hollow: 1.5)), ("W2,5", worn_wheel())],
    rails: [
      ("R1,7", worn_rail()),
      ("R2,7", worn_rail(0.3, flange_side: [(-29, -20), (-25.1, -1.51)])),
      ("R3,7", worn_rail(0.3, flange_side: [(-34, -18), (-30, -2.5), (-25, -2), (-24, -1.4)])),
    ],
    target_wheel: worn_wheel(),
    target_rail: worn_rail(),
  }

  with_survey(layout, () => {
    expect run_command("plan s --max-shift 3.0") == planned([
      "1,turn,W1,,3.625,1,35,140", "2,grind,R2,,0.3,2,70,70", "3,grind,R3,,0.775,4,70,0",
    ])
  })
}

test "the best measured shapes stand in, and a wheel whose mate is set aside is turned alone"
    with scenarios {
  layout = Layout {
    wheel_columns: "name,traffic,axle,spare_mm",
    wheels: [
      ("W1,9,7,0", holed_wheel),
      ("W2,2,7,5", worn_wheel(thinner: 1, hollow: 1.5)),
      ("W3,2,8,", worn_wheel(hollow: 1.5)),
      ("W4,5,8,", worn_wheel(lift: 3)),
    ],
    rails: [("R1,3", worn_rail(ridge: 0.2)), ("R2,4", worn_rail())],
  }

  with_survey(layout, () => {
    rows = ["1,grind,R1,,0.2,1,15,28", "2,turn,W2,,1.0,1,14,14", "3,turn,W3,W4,0.0,1,14,0"]
    expect run_command("plan s") == planned(rows, [
      "set aside wheels/W1.csv: not measured from 0.0 to 5.0 mm",
      "no target for wheels: cuts are to the shape of W4",
      "no target for rails: cuts are to the shape of R2",
      "unchecked mate: turning W2 also cuts W1, which is set aside",
    ])
  })
}

test "plan says which shape stands in for a target, even if no job is ranked" with scenarios {
  with_survey(Layout { ..worn_fleet, target_rail: none }, () => {
    write_file("s/target_rail.csv", worn_rail())
    write_file("s/rails.csv", "name,traffic,Axle,Notes\nR1,40,x,\nR2,30,x,curve\nR3,50,x,\n")
    expect run_command("plan s") == planned(
      [
        "1,turn,W1,W2,1.0,1,400,2920",
        "2,grind,R2,,0.4,2,780,2140",
        "3,turn,W3,W4,2.0,1,280,1860",
        "4,grind,R3,,1.001,6,1500,360",
        "5,turn,W5,,2.5,1,360,0",
      ],
      ["no target for rails: cuts are to the shape of R1"],
    )

    write_file("s/target-wheel.csv", holed_wheel)
    expect run_command("plan s --budget 0") == planned(
      [],
      [
        "set aside target-wheel.csv: not measured from 0.0 to 5.0 mm",
        "no target for wheels: cuts are to the shape of W2",
        "no target for rails: cuts are to the shape of R1",
      ],
    )
  })
}

test "plan warns of each set-aside mate that a ranked job would cut" with scenarios {
  with_survey(worn_fleet, () => {
    write_file(
      "s/wheels.csv",
      "name,traffic,axle,spare_mm\nW1,10,A,\nW2,10,A,0\nW3,4,B,\nW4,6,B,\nW5,3,,\n",
    )
    write_file("s/wheels/W2.csv", holed_wheel)
    set_aside = "set aside wheels/W2.csv: not measured from 0.0 to 5.0 mm"
    rows = [
      "1,turn,W1,,1.0,1,400,2120",
      "2,grind,R2,,0.4,2,480,1640",
      "3,turn,W3,W4,2.0,1,280,1360",
      "4,turn,W5,,2.5,1,210,1150",
      "5,grind,R3,,1.001,6,1150,0",
    ]
    expect run_command("plan s")
      == planned(rows, [set_aside, "unchecked mate: turning W1 also cuts W2, which is set aside"])
    expect run_command("plan s --budget 0") == planned([], [set_aside])
  })
}

test "plan quotes names as pairs does" with scenarios {
  with_survey(small_survey, () => {
    write_file("s/wheels.csv", "name,traffic,axle\n\"a,\"\"b\",3,A\n=c,10,A\n")
    write_file("s/wheels/a,\"b.csv", hollow_wheel)
    write_file("s/wheels/=c.csv", flat_wheel)
    pairs = run_command("pairs s").stdout
    expect pairs.contains(`"a,""b",round,15,`) and pairs.contains(`"'=c","round","50",`)
    expect run_command("plan s").stdout.lines()[1] == `"1","turn","a,""b","'=c","0.0","1","15","26"`
  })
}
