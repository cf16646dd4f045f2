# wheelrail

Lowers every measured wagon wheel onto every measured rail profile, at a range of sideways shifts.
It reports the pairings that wear in a narrow band, jump or touch in two places, and ranks which
wheels to reshape and which rail sections to grind. It also plans that work within a budget.

    stet build -o tmp/wheelrail
    tmp/wheelrail sample --out tmp/demo       # a made-up survey to try
    tmp/wheelrail survey tmp/demo             # the findings and the ranked repairs
    tmp/wheelrail pairs tmp/demo > tmp/pairs.csv
    tmp/wheelrail plan tmp/demo --turn-cost 300 --pass-cost 100 --budget 2000
    tmp/wheelrail inspect tmp/demo/wheels/W22.csv tmp/demo/rails/R09.csv --shift-step 1

`survey` shows the five busiest pairings for each fault. `pairs` gives every pairing's measures, and
names what's set aside on standard error. `inspect` shows one pairing, with `O` at the smallest gap
and `=` wherever else it touches. These three of its rows show a hollow wheel changing sides:

    shift mm  gap um  rail mm  wheel mm  flange side
        -3.0    1944     13.9      16.9  ...............................=O===.............
        -2.0    1952     14.1      16.1  ............====...............=O==..............
        -1.0    1864    -14.8     -13.8  ............=O==.................................

The exit code is 0 if the command ran, whatever it found or set aside, 1 for input that can't be
used, and 2 for a wrong command line.

## A survey's folder

| File | Columns | |
|-|-|-|
| `wheels.csv`, `rails.csv` | `name`, `traffic` | Traffic is a whole number, such as a wheel's trips or a section's million gross tonnes. `plan` also reads `spare_mm`, `axle` and `due` (below) |
| `wheels/NAME.csv`, `rails/NAME.csv` | `y_mm`, `z_mm` | One cross-section, with its points in the order traced |
| `target-wheel.csv`, `target-rail.csv` | `y_mm`, `z_mm` | Optional: the shape that a repair leaves. If it's missing or set aside, the measured profile that meets the least bad traffic stands in |

Give both parts as they sit on the track, with the rail's inclination included. z points up, so a
flange hangs down. y points away from the flange, and is 0 at the center of the rail's head and at
the part of the tread that's over it when the wheelset is centered. Mirror one side's profiles to
match. A positive shift moves the flange toward the rail. A gap is how far the wheel drops from
where its file puts it, so it can be negative.

## How a pairing is judged

Profiles are resampled into cells 0.1 mm wide. A cell keeps the rail's highest point or the wheel's
lowest, so a gap may be a little under the true one: by about 5 micrometers on a 1 in 20 tread, and
0.3 mm on a 70° flange. The geometry is rigid, with no roll, yaw or load.

| Option | Default, mm | Meaning |
|-|-|-|
| `--max-shift`, `--shift-step` | 5, 0.5 | The shifts that are tried each way. Even new shapes jump once this reaches the flange |
| `--touch` | 0.05 | A cell touches if the settled wheel is at most this far above it |
| `--band` | 8 | **Narrow band:** over all shifts, less than this width of the rail or of the wheel is touched |
| `--jump` | 10 | **Jump:** in one step the smallest gap moves this far, and crosses a clear stretch. The jump's size is the whole move |
| `--jump-clear` | 2 | A clear stretch is at least this much rail, in one piece, that's touched neither before nor after. It's rounded up to whole cells |
| `--split` | 10 | **Double contact:** two places touch at once, with this much clear between them |
| `--max-spacing` | 2 | Neighboring points that are farther apart have a missing stretch between them |

The contact zone is 40 mm each side of a rail's center, and on a wheel that plus the largest shift.
A rail's top is its highest point in the zone. A profile, even a target, is set aside and named if:
- **It has a missing stretch in the zone,** at any depth, even in a rail's web.
- **It's a rail with a missing stretch outside the zone,** unless both ends of that are 40 mm or more
  below its top. So take stray points out of a file, and any check rail that the trace jumps to.
- **It ends too soon.** A rail's trace may end inside the zone once it's 16 mm below its top on the
  flange side (negative y), or 10 mm on the other. A trace may also go on around the back of the
  section, and end there or at the very point where it began.
- **It's a wheel with its flange on the wrong side:** its lowest point at positive y is 10 mm or more
  below its lowest at zero or negative y. It isn't turned round for you. If it also has a missing
  stretch, only that is named.
- **Its running surface isn't measured,** so that what's in the zone is the section's back. That's a
  wheel with a point below all of those in its zone, by 10 mm or more at positive y, or by 45 mm or more
  at negative y. Or it's a rail with a point 5 mm or more above its top, and none 10 mm or more below its
  top. This is only named if nothing above applies, and if the zone has measured points.

A pairing's traffic is its wheel's times its rail's, as if every wheel ran over every section, since
routes aren't modeled. Repairs are ranked one at a time, by how much of the bad pairings' traffic each
removes after those above it. That's a good order, but not always the shortest possible list. A repair
also has to help by itself, so one that only pays once another is done waits for the next survey.

## Planning the work

`survey`'s repairs ignore axles, the metal that's left and money. `plan` counts all three. It has
`survey`'s options, verdicts and targets, names what's set aside on standard error, and prints CSV:

    rank,job,name,mate,cut_mm,cost,saves,bad_traffic_left
    1,grind,R2,,0.4,2,840,1630
    2,turn,W1,W2,1.0,1,400,1230
    ,too worn to turn,W5,,2.5,,120,

| Optional column | In | Meaning |
|-|-|-|
| `spare_mm` | both lists | The metal left to cut, from 0 to 1000. Blank means no limit |
| `axle` | `wheels.csv` | Two wheels with the same text here, unless it's blank, are mates. A third is a mistake |
| `due` | both lists | `yes` if the work is booked already, or `no`, in lower case. Blank means `no`, and anything else is a mistake |

Write these headings in lower case. If one differs only by capitals from a column that `plan` reads in
that list, as `Spare_mm` does, `plan` stops and names it. Spaces around a heading are dropped. **Any other
heading is ignored,** with no warning, even a misspelled one such as `spare`.

| Option | Default | Meaning |
|-|-|-|
| `--turn-cost` | 1 | The cost of each turning job, from 1 to 4,294,967,295 |
| `--pass-cost` | 1 | The cost of each grinding pass, in the same range |
| `--pass-depth` | 0.2 mm | A rail's passes are its cut divided by this, rounded up, and at least one |
| `--budget` | no limit | The most to spend, from 0 to 4,294,967,295 |

A **job** grinds one rail, or turns one wheel and any mate, to the target. To find its **cut**, the
profile and the target are compared at the cells that both have, from -25 to 25 mm on a rail and across
the contact zone on a wheel. The target is moved straight up or down, to where it meets the profile and
needs no metal added. A rail's cut is the most that it then loses, and a wheel's is what it loses at
y = 0. Mates take the deeper of their cuts. A job is **too worn** if its cut exceeds the `spare_mm` of
any profile in it. It's **due** if any profile in it is marked `yes`, so one wheel of an axle is enough.

To be ranked, a job has to fit the money left, not be too worn, and lower the bad traffic both alone and
in its turn, counting any harm to a mate. The due jobs come first, whatever their value for money:
wheels before rails, then in the lists' order, with mates placed by the earlier one. Of the others, the
one that saves the most for its cost is taken, again and again, from the money that the due jobs leave.
Then come the too-worn jobs that would have helped, due or not, with what each would save alone.

After what's set aside, standard error has these warnings, in this order. They change neither the CSV
nor the exit code.

| Warning | When |
|-|-|
| `no target for wheels: cuts are to the shape of W3` | The target is missing or set aside, so a measured profile stands in, even if no job is ranked. Then the same for `rails` |
| `unchecked mate: turning W1 also cuts W2, which is set aside` | For each ranked wheel whose listed mate is set aside, in the order of rank |
| `due but not ranked: turn W3 and W4: too worn` | For each due job that gets no rank, in the order of their turns. The reason is the first that applies of `too worn`, `over the budget` (it costs more than the money left at its turn) and `doesn't help` (alone, or in its turn). A due profile that's set aside has just its set-aside line |

A plan has these limits:
- **A due job can be left out,** which only standard error tells you. The rest is planned as if that work
  won't be done or paid for.
- **Mates are assumed to start equal in size.** If they don't, the larger one loses more than is shown.
- **A wheel whose mate is set aside counts as having none,** so that mate's cut and metal aren't checked.
  The job is still ranked, with a warning.
- **A rail's sides aren't compared.** Beyond 25 mm from its center, the target may need a deeper cut, or
  metal that isn't there, and so may a wheel's outside its zone. Savings assume the whole target.
- **A better plan may exist.** Jobs are chosen one at a time, and another set may save more for the
  same money.

## What these rules can't catch

Each of these can still give a wrong verdict, with no warning.
- **Heavier noise.** Gauge noise mostly makes narrow bands, which `--jump-clear` doesn't help. On a sample
  of 60 wheels and 50 rails, noise in the rails' heights alone made 31% of the good pairings bad at a
  standard deviation of 0.02 mm, and 77% at 0.03 mm. Smooth such profiles.
- **A jump that noise made.** Noise can leave 2 mm of a patch untouched, and a move that meets the jump rule
  counts even so. On a sample of that size, a standard deviation of 0.01 mm gave a jump to under 1% of
  the good pairings, 0.02 mm to about 5%, and 0.03 mm to about 18%. These figures count only jumps.
  Smooth such profiles, or raise `--touch` or `--jump-clear`.
- **A flange that touches deeper.** A contact is missed if it's beyond where a rail's trace ends, which
  may be just 16 mm down, or at the zone's edge. Outside the zone, a missing stretch that's 40 mm or
  more down is bridged by a straight line, which a very deep flange could land on.
- **A wheel's hole outside its zone.** It's bridged by a straight line too, so a stray point there, or
  a hole in the flange, can make a contact or hide one.
- **A scrap of a section's back.** A back is told by what stands out in front of it, beside the zone. So
  the inside of a rim, or the underside of a foot, may still be surveyed if little or none of its sides
  was traced. So may a rail whose head is wider than the zone, and is traced everywhere but on top.
- **A wheel that's upside down, or traced without its flange.** The wrong side is told by a flange
  that hangs down, so such a wheel may be surveyed as it's given, mirrored or not.
- **A mirrored rail.** A rail that's the wrong way round isn't caught, and can make every pairing bad.

**A few odd shapes are set aside though their running surface is measured,** even as whole sections,
because they look like a section's back. They are a wheel with a flange 45 mm deep or a lip 10 mm deep
beside its zone, and a rail with a higher check rail whose trace never gets 10 mm below the rail's top.

## Speed

On four cores with AVX-512, for 8,000 wheels on 1,500 rails with 0.01 mm of gauge noise:

| | Time | Memory |
|-|-|-|
| `survey` | 0.5 s | 18 MB |
| `pairs`, writing 467 MB to a file | 0.9 s | 24 MB |

With only AVX2 they take about 0.9 s and 2 s. Profiles that differ widely in shape take about 1.4 s
in either command. `bench/load.py` writes these surveys. `plan` takes about 15% longer than `survey`, or
up to 40% if nearly every profile needs a job, and the same memory.

The rails are sorted into bundles of 64 that are much alike (src/rack.stet), and a wheel is lowered
onto a whole bundle at once, with a vector lane for each rail (src/lowering.stet). Bounds rule out
most of the cells, and the rest are worked out exactly, usually in bytes. Pairings are instead
measured one at a time, 30 to 80 times slower, if a rail's head, or a check rail in its file, reaches
over 64 mm from its center, or if a place that might touch is about 31 mm from the wheel's lowest
point and the rail's highest, taken together, or is 31 mm or more down the rail. The answers are the
same either way.

**One odd rail can slow the whole survey.** Under flanges 37 mm deep, giving just one rail a ledge about
30 mm down took that survey from 0.5 s to 27 s.

## What's proved, and what's tested

Each rule below is proved of one step of the work, for every input on which that step finishes. **What
joins the steps is only tested:** reading the files, handing each step the right profiles, target and
options (even `--budget`), adding up the answers, and printing them. So the totals of bad traffic,
including what's left after each repair or job, are only tested.

Profiles:
- **Setting aside.** A profile is surveyed just if no missing stretch is found in it, it isn't a
  wheel with its flange on the wrong side, and it doesn't meet the rule above for a section's back. No
  profile can skip that check. A listed profile that fails it goes on the set-aside list with its reason,
  and leaves the others, with their order and traffic, as they'd be without it. Naming unlisted files is
  only tested, and so is how well that rule tells a back from a running surface.
- **Missing stretches.** A profile with a missing stretch in the contact zone has to be set aside. These
  parts of that rule are proved, for each profile that's surveyed:
  - A rail has no missing stretch, anywhere across, that comes less than 40 mm below its top. On the
    flange side, its trace gets to the zone's edge or 16 mm down.
  - Every place in a wheel's zone is within `--max-spacing`, sideways, of a measured point. So is every
    place in a rail's zone that its trace goes across.
  - Unless a trace ends where it began, each end is outside the zone, 10 mm below a rail's top (16 mm
    on the flange side), or 10 mm above a wheel's tread.

  That leaves out a wheel's hole that's under twice `--max-spacing` across, as on a steep flange, and
  a rail's that's 40 mm or more down, as in its web. Finding those is only tested. So are accepting a
  complete profile, and which stretch is named.
- **Cells.** No measured point, or line between two, sticks out of its cell, and no cell stands farther
  out than that needs. Each cell of a wheel that a shift can put over a rail is kept, unchanged.

Contact (`inspect` takes one pairing at a time, and the other commands usually take 64 rails at once):
- **The gap** is exactly the smallest over the cells that wheel and rail share, and the contact is at a
  cell with that gap. That holds in every command. For 64 rails at once, it's also proved that a tie goes to
  the cell nearest the flange, and that the cells that touch are just those within `--touch`.
- **A settled wheel never passes through the rail.** At each whole micrometer across, its outline is
  nowhere below the rail's, at a measured point or on a line between two.
- **Every wheel is tried on every rail at every shift.** It's proved that a wheel that's tried meets
  every rail, and that each answer goes to its own rail. That no shift is missed is proved for 64 rails
  at once, and only tested for one pairing at a time. That no wheel is missed is proved within each batch
  of wheels, and that the batches take in every wheel is proved for `survey` and `plan`, but not `pairs`.
- **A jump's clear stretch,** for one pairing at a time. Given two contacts and the cells that touch, the
  move counts just if an unbroken `--jump-clear` of the rail between them is touched at neither shift.
  **The rest of judging a pairing is only tested:** its bands, its longest jump, its splits and its verdict.

Repairs and plans, given which pairings are bad:
- **Each saving,** of a repair or of a ranked job, is exactly the fall in bad traffic after those above it.
- **A cut** is exact to the micrometer at the cells that are compared. The target meets the profile at
  one of them, and needs metal added at none. A wheel's whole zone is kept, however narrow the rails are.
- **Jobs.** Each surveyed profile is in just one job, along with any mate. The job has the deeper cut and
  the right cost. It's too worn just if that cut exceeds a `spare_mm`, and due just if one of its
  profiles is.
- **A plan** stays within its budget, and ranks only whole jobs that aren't too worn and would help
  alone. It lists just the too-worn jobs that would help, with what each would save alone.
- **Due jobs come first.** No other job is ranked above a due one. One is left out only if it's too worn,
  doesn't fit the money left, or doesn't help, alone or in its turn. They keep the lists' order, but that
  wheels come before rails is only tested.
- **No due job is forgotten.** Each is ranked, or else is listed for a warning, in its turn and with the
  first reason that applies. Printing that list is only tested, and so are the other two warnings.

The other choices are only tested: which profile stands in for a target, that the best repair or other
job comes next, that none that would help is left out, and that a plan with nothing due is unchanged.

Checked on every run: each repair's saving is above zero, both in its turn and if it's the only one
done. So is each ranked job's in its turn, and it cuts no profile that's been cut already. The program
would stop rather than recommend one that breaks those rules, except that a due job that saves nothing
is just passed over and named.

Tested, beyond what's proved:
- Against plain calculations: bands, jumps, splits and verdicts, the tallies, that the best repair
  or job comes first, and for one pairing at a time, ties and which cells touch.
- Against the CSV library: the quick ways of reading a profile and of writing the rows of `pairs`.
- Against how they were drawn: which pieces of a whole section, of any length and from any place, are
  set aside, which of a rail's holes is named, and which pits make a jump, in the code behind each of the
  commands.
- With drawn capitals: which headings `plan` refuses.
- By examples: reading files, the printed output, and when the code for 64 rails gives up and leaves
  them to be measured one at a time.
- On the built program: gaps and clearances against exact fractions (test/plain.py), `pairs` and
  `survey` against `inspect` (test/bundles.py), whole plans and their warnings against a slow one
  (test/plan.py), and carrying out a large survey's repairs and its plan and surveying again (test/run.sh).

All of the test data is made up. The program hasn't been tried on real measurements.
