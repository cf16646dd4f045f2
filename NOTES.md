# Notes

## Open questions about the spec
- **Should these odd shapes be surveyed, though they look like a section's back?** The ticket wants every
  whole section surveyed if its running surface is measured, and every rail joined to a check rail. But
  its rule for `running surface not measured` also takes in a wheel with a flange 45 mm deep or a lip 10 mm
  deep beside its zone, and a rail with a higher check rail whose trace never gets 10 mm below its top.
  The ticket's cases set such shapes aside, so the program does, even in a whole section.

## Rules that must always hold
1. Every gap, in whole micrometers, is exactly what a plain calculation gives.
2. A settled wheel touches the rail and never passes through it, even between the samples.
3. A profile with a missing stretch in the contact zone is set aside, and so is one that shows itself
   to be just a section's back. A profile that's set aside, for any reason, is named and has no effect
   on any finding, repair or row of a plan.
4. Every other wheel is tried on every other rail at every shift.
5. Each recommended repair lowers the traffic-weighted count of bad pairings, by the amount shown.
6. Every jump that's reported crosses an unbroken stretch of rail, at least `--jump-clear` wide,
   that's touched neither before nor after, and every such move is counted, even if noise made it.
   All the commands agree.
7. A rail that's surveyed has no missing stretch, anywhere across, that comes less than 40 mm below
   its top.
8. A plan never exceeds its budget, parts two mates, cuts a profile twice, or ranks a job that's too
   worn. A wheel whose mate is set aside counts as having none, but is never ranked without a warning.
9. Every cut is exact to the micrometer, and never relies on adding metal at a compared cell.
10. Each ranked job lowers the bad traffic by just the amount shown, counting any harm to a mate.
11. No job that isn't due is ranked above one that is.
12. With nothing marked `yes` under `due`, the plan is just what it is without that column.
13. A whole section with its running surface measured is surveyed, wherever its trace starts, and so is
    a rail joined to a higher check rail, but for the shapes in the open question above.
14. Each of `plan`'s warnings is printed just when it's true, and changes no row of the plan.
15. In a plan, every profile that's marked due is ranked, or named on standard error.

## Other rules that a user would notice
- A repair leaves the target's shape. Without a target, the measured profile that meets the least
  bad traffic stands in. Only `plan` considers axles, the metal that's left and the cost.
- A repair, or a plan's job, has to help both by itself and after those ranked above it, even if it's
  due. So one that only pays once another is done isn't listed until the next survey.
- A pairing's traffic is the wheel's figure times the rail section's, as if every wheel ran over
  every section. Routes aren't modeled.
- The default thresholds are those in README.md. A new conical wheel on a new rail passes them.
- Coordinates are rounded to the nearest micrometer, and have to be within 1,000 mm of the origin.
  Traffic is from 0 to 4,294,967,295.
- A point with a blank or NaN cell is a dropout, and is left out. Any other damage, a name that's
  listed twice, or a listed file that's missing stops the run, and the message names the file.
- Spacing is measured along the outline, so a spike longer than `--max-spacing` counts as a missing
  stretch. A missing stretch that doesn't set a profile aside is bridged by a straight line, and a
  contact on that line is judged like any other.
- Of a profile's missing stretches, the first hole in the trace is named. An end that comes too soon
  is only named if no hole counts.
- A point on the zone's very edge isn't in the zone, so a tread that's measured only from there outward
  counts as not measured.
- A .csv file in wheels/ or rails/ that its list doesn't name is reported as set aside. Files with
  any other ending, even .CSV, are ignored.
- A link that leads out of the survey's folder stops the run.
- A target is set aside by the same rules as any profile, and then the best measured one stands in.
- If every wheel is set aside, or every rail, `survey`, `pairs` and `plan` fail instead of reporting
  that nothing is wrong.
- If several cells share the smallest gap, the contact is the one nearest the flange.
- Among repairs that save the same, wheels come before rails, and then it's the order of the lists.
- Among a plan's jobs that save the same for their cost, it's that order too, with mates placed by
  the earlier one. The jobs that are too worn are listed in that order, due or not, whatever the budget.
- Each due job gets one turn, in that order, before any other job. One that's passed over costs
  nothing, doesn't hold up those after it, and isn't ranked later, even if it would help by then.
- A `yes` on a wheel that's set aside doesn't make its mate due.
- A bad `spare_mm` or `due`, or a third wheel on an axle, stops `plan` even if that profile is set
  aside. The other commands ignore all three columns, and `plan` ignores an `axle` in rails.csv.
- Of several headings that `plan` refuses for their capitals, the first is named. One is refused even
  beside the same heading in lower case.
- `spare_mm` is rounded before its range is checked, and NaN there is a mistake, not a blank. Spaces
  around an `axle` are dropped, and the rest has to match exactly, so 7 and 07 are different axles.
- `survey` shows the five busiest pairings for each fault. `pairs` has all of them, and names what
  was set aside on standard error.
- `sample` won't write to a folder that exists.
