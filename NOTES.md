# Notes

## Rules that must always hold
1. Every gap, in whole micrometers, is exactly what a plain calculation gives.
2. A settled wheel touches the rail and never passes through it, even between the samples.
3. A profile is set aside if it has a missing stretch in the contact zone, or shows itself to be just a
   section's back. So is a rail with a missing stretch, anywhere across, that comes less than 40 mm below
   its top. But a whole section with its running surface measured is surveyed, wherever its trace starts,
   and so is a rail joined to a higher check rail, except for the odd shapes among README.md's limits.
4. A profile that's set aside, for any reason, is named and has no effect on any finding, repair or row
   of a plan. Every other wheel is tried on every other rail at every shift.
5. Every jump that's reported crosses an unbroken stretch of rail, at least `--jump-clear` wide,
   that's touched neither before nor after, and every such move is counted, even if noise made it.
   All the commands agree.
6. Each recommended repair, and each ranked job, lowers the traffic-weighted count of bad pairings by
   just the amount shown, counting any harm to a job's mate.
7. Every cut is exact to the micrometer, and never relies on adding metal at a compared cell.
8. A plan never exceeds its budget, parts two mates, cuts a profile twice, or ranks a job that's too
   worn. A wheel whose mate is set aside counts as having none, but is never ranked without a warning.
9. In a plan, every profile that's marked due is ranked above all the jobs that aren't due, or else is
   named on standard error.
10. Each of `plan`'s warnings is printed just when it's true, and changes no row of the plan.

## Other rules that a user would notice
Reading the files:
- Coordinates are rounded to the nearest micrometer, and have to be within 1,000 mm of the origin.
  Traffic is from 0 to 4,294,967,295.
- A point with a blank or NaN cell is a dropout, and is left out. Any other damage, a name that's
  listed twice, or a listed file that's missing stops the run, and the message names the file. A mistake
  in the wheels is named before one in the rails.
- A .csv file in wheels/ or rails/ that its list doesn't name is reported as set aside. Files with
  any other ending, even .CSV, are ignored.
- A link that leads out of the survey's folder stops the run.
- A bad `spare_mm` or `due`, or a third wheel on an axle, stops `plan` even if that profile is set
  aside. The other commands ignore all three columns, and `plan` ignores an `axle` in rails.csv.
- Of several headings that `plan` refuses for their capitals, the first is named. One is refused even
  beside the same heading in lower case.
- `spare_mm` is rounded before its range is checked, and NaN there is a mistake, not a blank. Spaces
  around an `axle` are dropped, and the rest has to match exactly, so 7 and 07 are different axles.

Setting aside:
- Spacing is measured along the outline, so a spike longer than `--max-spacing` counts as a missing
  stretch. A contact on the line that bridges a missing stretch is judged like any other.
- Of a profile's missing stretches, the first hole in the trace is named. An end that comes too soon
  is only named if no hole counts.
- A point on the zone's very edge isn't in the zone, so a tread that's measured only from there outward
  counts as not measured.
- If every wheel is set aside, or every rail, `survey`, `pairs` and `plan` fail instead of reporting
  that nothing is wrong.
- A `yes` on a wheel that's set aside doesn't make its mate due.

Judging and ranking:
- A new conical wheel on a new rail passes the default thresholds.
- If several cells share the smallest gap, the contact is the one nearest the flange.
- Among repairs that save the same, or jobs that save the same for their cost, wheels come before rails,
  and then it's the order of the lists, with mates placed by the earlier one. The jobs that are too worn
  are listed in that order too, whatever the budget.
- Each due job gets one turn. One that's passed over doesn't hold up those after it, and isn't ranked
  later, even if it would help by then.

The `sample` command:
- It won't write to a folder that exists.
