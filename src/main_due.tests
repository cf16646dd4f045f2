// How `plan` treats the work that's due.
import server/scenarios { run_command, write_file }
import ./drawings { holed_wheel, hollow_tread, level_tread, worn_rail }
import ./layouts { Layout, worn_fleet }
import ./main { planned, with_survey }

test "a due job opens the plan, and is paid for out of the budget" with scenarios {
  with_survey(worn_fleet, () => {
    write_file("s/rails.csv", "name,traffic,due\nR1,40,\nR2,30,\nR3,50,yes\n")
    expect run_command("plan s") == planned([
      "1,grind,R3,,1.001,6,800,2520",
      "2,turn,W1,W2,1.0,1,900,1620",
      "3,grind,R2,,0.4,2,780,840",
      "4,turn,W3,W4,2.0,1,480,360",
      "5,turn,W5,,2.5,1,360,0",
    ])
    expect run_command("plan s --turn-cost 300 --pass-cost 100 --budget 900")
      == planned(["1,grind,R3,,1.001,600,800,2520", "2,turn,W1,W2,1.0,300,900,1620"])
  })
}

test "due wheels come before due rails, and one wheel makes its axle due" with scenarios {
  with_survey(worn_fleet, () => {
    write_file(
      "s/wheels.csv",
      "name,traffic,axle,due\nW1,10,A,\nW2,10,A,\nW3,4,B,no\nW4,6,B,yes\nW5,3,, yes \n",
    )
    write_file("s/rails.csv", "name,traffic,due\nR1,40,no\nR2,30,yes\nR3,50,\n")
    expect run_command("plan s") == planned([
      "1,turn,W3,W4,2.0,1,160,3160",
      "2,turn,W5,,2.5,1,120,3040",
      "3,grind,R2,,0.4,2,690,2350",
      "4,turn,W1,W2,1.0,1,700,1650",
      "5,grind,R3,,1.001,6,1650,0",
    ])
  })
}

test "an axle with both wheels due is turned once, and a too-worn job is last, due or not"
    with scenarios {
  rails = each(
    "name,traffic,spare_mm\nR1,40,\nR2,30,0.4\nR3,50,1\n",
    "name,traffic,spare_mm,due\nR1,40,,\nR2,30,0.4,\nR3,50,1,yes\n",
  )
  warnings: List<Str> = if rails.contains("yes") {
    ["due but not ranked: grind R3: too worn"]
  } else {
    []
  }

  with_survey(worn_fleet, () => {
    write_file(
      "s/wheels.csv",
      "name,traffic,axle,due\nW1,10,A,\nW2,10,A,\nW3,4,B,yes\nW4,6,B,yes\nW5,3,,\n",
    )
    write_file("s/rails.csv", rails)
    rows = [
      "1,turn,W3,W4,2.0,1,160,3160",
      "2,turn,W1,W2,1.0,1,400,2760",
      "3,grind,R2,,0.4,2,900,1860",
      "4,turn,W5,,2.5,1,210,1650",
      ",too worn to grind,R3,,1.001,,800,",
    ]
    expect run_command("plan s") == planned(rows, warnings)
  })
}

test "with nothing marked yes, the plan is as it is without the column" with scenarios {
  with_survey(worn_fleet, () => {
    unmarked = run_command("plan s")
    write_file(
      "s/wheels.csv",
      "name,traffic,axle,due\nW1,10,A,no\nW2,10,A,\nW3,4,B,\nW4,6,B,\nW5,3,,no\n",
    )
    write_file("s/rails.csv", "name,traffic,due\nR1,40,\nR2,30,\nR3,50,no\n")
    expect run_command("plan s") == unmarked
  })
}

test "a wheel that's set aside doesn't make its mate due" with scenarios {
  with_survey(worn_fleet, () => {
    unmarked = run_command("plan s").stdout
    write_file("s/wheels/W6.csv", holed_wheel)
    write_file(
      "s/wheels.csv",
      "name,traffic,axle,due\nW6,9,C,yes\nW1,10,A,\nW2,10,A,\nW3,4,B,\nW4,6,B,\nW5,3,C,\n",
    )
    expect run_command("plan s").stdout == unmarked
  })
}

test "a due job that saves nothing, or costs too much, leaves the plan as it was" with scenarios {
  with_survey(worn_fleet, () => {
    write_file("s/rails.csv", "name,traffic,due\nR1,40,yes\nR2,30,\nR3,50,yes\n")
    expect run_command("plan s --turn-cost 300 --pass-cost 100 --budget 599") == planned(
      ["1,grind,R2,,0.4,200,480,2840", "2,turn,W1,W2,1.0,300,700,2140"],
      [
        "due but not ranked: grind R1: doesn't help",
        "due but not ranked: grind R3: over the budget",
      ],
    )
  })
}

test "a due wheel that has the target's shape already holds up no other" with scenarios {
  layout = Layout {
    wheel_columns: "name,traffic,due",
    wheels: [("W1,4,yes", level_tread), ("W2,3,yes", hollow_tread)],
    rails: [("R1,5", worn_rail()), ("R2,2", worn_rail(ridge: 0.4))],
    target_wheel: level_tread,
    target_rail: worn_rail(),
  }

  with_survey(layout, () => {
    expect run_command("plan s") == planned(
      ["1,turn,W2,,0.0,1,15,14", "2,grind,R2,,0.4,2,14,0"],
      ["due but not ranked: turn W1: doesn't help"],
    )
  })
}

test "plan names each due job that gets no rank, with the first reason that applies"
    with scenarios {
  with_survey(worn_fleet, () => {
    plan = "plan s --turn-cost 300 --pass-cost 100"
    write_file("s/rails.csv", "name,traffic,due\nR1,40,\nR2,30,\nR3,50,yes\n")
    expect run_command("{plan} --budget 500") == planned(
      ["1,grind,R2,,0.4,200,480,2840", "2,turn,W1,W2,1.0,300,700,2140"],
      ["due but not ranked: grind R3: over the budget"],
    )

    write_file(
      "s/wheels.csv",
      "name,traffic,axle,spare_mm,due\nW1,10,A,,\nW2,10,A,,\nW3,4,B,1.999,\nW4,6,B,,yes\nW5,3,,,\n",
    )
    write_file("s/rails.csv", "name,traffic,due\nR1,40,yes\nR2,30,\nR3,50,\n")
    too_worn = "due but not ranked: turn W3 and W4: too worn"
    expect run_command("{plan} --budget 200") == planned(
      ["1,grind,R2,,0.4,200,480,2840", ",too worn to turn,W3,W4,2.0,,160,"],
      [too_worn, "due but not ranked: grind R1: doesn't help"],
    )
    expect run_command("{plan} --budget 99") == planned(
      [",too worn to turn,W3,W4,2.0,,160,"],
      [too_worn, "due but not ranked: grind R1: over the budget"],
    )
  })
}
