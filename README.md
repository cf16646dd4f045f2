# wheelrail

Lowers every measured wagon wheel onto every measured rail profile, at a range of sideways shifts.
It reports the pairings that wear in a narrow band, jump or touch in two places, and ranks which
wheels to reshape and which rail sections to grind. It also plans that work within a budget.

    stet build -o tmp/wheelrail
    tmp/wheelrail sample --out tmp/demo       # a made-up survey to try
    tmp/wheelrail survey tmp/demo             # the findings and the ranked repairs
    tmp/wheelrail pairs tmp/demo > tmp/pairs.csv
    tmp/wheelrail plan tmp/demo --turn-cost 300 --pass-cost 100 --budget 2000
    tmp/wheelrail inspect tmp/demo/wheels/W22.csv tmp/demo/rails/R09.csv --shift-step 1

`pairs` gives every pairing's measures. `inspect` shows one pairing, with `O` at the smallest gap
and `=` wherever else it touches. These three of its rows show a hollow wheel changing sides:

    shift mm  gap um  rail mm  wheel mm  flange side
        -3.0    1944     13.9      16.9  ...............................=O===.............
        -2.0    1952     14.1      16.1  ............====...............=O==..............
        -1.0    1864    -14.8     -13.8  ............=O==.................................

The exit code is 0 if the command ran, whatever it found or set aside, 1 for input that can't be
used, and 2 for a wrong command line.

## A survey's folder

| File | Columns | |
|-|-|-|
| `wheels.csv`, `rails.csv` | `name`, `traffic` | Traffic is a whole number, such as a wheel's trips or a section's million gross tonnes. `plan` also reads `spare_mm`, `axle` and `due` (below) |
| `wheels/NAME.csv`, `rails/NAME.csv` | `y_mm`, `z_mm` | One cross-section, with its points in the order traced |
| `target-wheel.csv`, `target-rail.csv` | `y_mm`, `z_mm` | Optional: the shape that a repair leaves. Otherwise the best measured one is used |

Give both parts as they sit on the track, with the rail's inclination included. z points up, so a
flange hangs down. y points away from the flange, and is 0 at the center of the rail's head and at
the part of the tread that's over it when the wheelset is centered. Mirror one side's profiles to
match. A positive shift moves the flange toward the rail. A gap is how far the wheel drops from
where its file puts it, so it can be negative.

## How a pairing is judged

Profiles are resampled into cells 0.1 mm wide. A cell keeps the rail's highest point or the wheel's
lowest, so a gap may be a little under the true one: by about 5 micrometers on a 1 in 20 tread, and
0.3 mm on a 70° flange. The geometry is rigid, with no roll, yaw or load.

| Option | Default, mm | Meaning |
|-|-|-|
| `--max-shift`, `--shift-step` | 5, 0.5 | The shifts that are tried each way. Even new shapes jump once this reaches the flange |
| `--touch` | 0.05 | A cell touches if the settled wheel is at most this far above it |
| `--band` | 8 | **Narrow band:** over all shifts, less than this width of the rail or of the wheel is touched |
| `--jump` | 10 | **Jump:** in one step the smallest gap moves this far, and crosses a clear stretch. The jump's size is the whole move |
| `--jump-clear` | 2 | A clear stretch is at least this much rail, in one piece, that's touched neither before nor after. It's rounded up to whole cells |
| `--split` | 10 | **Double contact:** two places touch at once, with this much clear between them |
| `--max-spacing` | 2 | Neighboring points that are farther apart have a missing stretch between them |

The contact zone is 40 mm each side of a rail's center, and on a wheel that plus the largest shift.
A rail's top is its highest point in the zone. A profile is set aside, and named, if:
- **It has a missing stretch in the zone,** at any depth, even in a rail's web.
- **It's a rail with a missing stretch outside the zone,** unless both ends of that are 40 mm or more
  below its top. So take stray points out of a file, and any check rail that the trace jumps to.
- **It ends too soon.** A rail's trace may end inside the zone once it's 16 mm below its top on the
  flange side (negative y), or 10 mm on the other. A trace may also go on around the back of the
  section, and end there or at the very point where it began.
- **It's a wheel with its flange on the wrong side:** its lowest point at positive y is 10 mm or more
  below its lowest at zero or negative y. It isn't turned round for you. If it also has a missing
  stretch, only that is named.

A pairing's traffic is its wheel's times its rail's. Repairs are ranked one at a time, by how much
of the bad pairings' traffic each removes after those above it. That's a good order, but not always
the shortest possible list.

## Planning the work

`survey`'s repairs ignore axles, the metal that's left and money. `plan` counts all three. It has
`survey`'s options, verdicts and targets, names what's set aside on standard error, and prints CSV:

    rank,job,name,mate,cut_mm,cost,saves,bad_traffic_left
    1,grind,R2,,0.4,2,840,1630
    2,turn,W1,W2,1.0,1,400,1230
    ,too worn to turn,W5,,2.5,,120,

| Optional column | In | Meaning |
|-|-|-|
| `spare_mm` | both lists | The metal left to cut, from 0 to 1000. Blank means no limit |
| `axle` | `wheels.csv` | Two wheels with the same text here, unless it's blank, are mates. A third is a mistake |
| `due` | both lists | `yes` if the work is booked already, or `no`, in lower case. Blank means `no`, and anything else is a mistake |

| Option | Default | Meaning |
|-|-|-|
| `--turn-cost` | 1 | The cost of each turning job, from 1 to 4,294,967,295 |
| `--pass-cost` | 1 | The cost of each grinding pass, in the same range |
| `--pass-depth` | 0.2 mm | A rail's passes are its cut divided by this, rounded up, and at least one |
| `--budget` | no limit | The most to spend, from 0 to 4,294,967,295 |

A **job** grinds one rail, or turns one wheel and any mate, to the target. To find its **cut**, the
profile and the target are compared at the cells that both have, from -25 to 25 mm on a rail and across
the contact zone on a wheel. The target is moved straight up or down, to where it meets the profile and
needs no metal added. A rail's cut is the most that it then loses, and a wheel's is what it loses at
y = 0. Mates take the deeper of their cuts. A job is **too worn** if its cut exceeds the `spare_mm` of
any profile in it. It's **due** if any profile in it is marked `yes`, so one wheel of an axle is enough.

To be ranked, a job has to fit the money left, not be too worn, and lower the bad traffic both alone and
in its turn, counting any harm to a mate. The due jobs come first, whatever their value for money:
wheels before rails, then in the lists' order, with mates placed by the earlier one. Of the others, the
one that saves the most for its cost is taken, again and again, from the money that the due jobs leave.
Then come the too-worn jobs that would have helped, due or not, with what each would save alone.

A plan has these limits:
- **A due job can be left out, with no warning,** if it doesn't fit the money left or doesn't help. One
  that's too worn gets no rank either. The rest is planned as if that work won't be done or paid for, so
  check the plan against your bookings.
- **Mates are assumed to start equal in size.** If they don't, the larger one loses more than is shown.
- **A wheel whose mate is set aside counts as having none,** so that mate's cut and metal aren't checked.
- **A rail's sides aren't compared.** Beyond 25 mm from its center, the target may need a deeper cut, or
  metal that isn't there, and so may a wheel's outside its zone. Savings assume the whole target.
- **A better plan may exist.** Jobs are chosen one at a time, and another set may save more for the
  same money.

## What these rules can't catch

Each of these can still give a wrong verdict, with no warning.
- **Heavier noise.** Noise can leave 2 mm of a patch untouched, and a move that meets the jump rule
  counts even so. On a sample of 60 wheels and 50 rails, a standard deviation of 0.01 mm gave a jump to
  under 1% of the good pairings, 0.02 mm to about 5%, and 0.03 mm to about 18%.
  Smooth such profiles, or raise `--touch` or `--jump-clear`.
- **A flange that touches deeper.** A contact is missed if it's beyond where a rail's trace ends, which
  may be just 16 mm down, or at the zone's edge. Outside the zone, a missing stretch that's 40 mm or
  more down is bridged by a straight line, which a very deep flange could land on.
- **A wheel's hole outside its zone.** It's bridged by a straight line too, so a stray point there, or
  a hole in the flange, can make a contact or hide one.
- **A wheel that's upside down, or traced without its flange.** The wrong side is told by a flange
  that hangs down, so such a wheel may be surveyed as it's given, mirrored or not.

## Speed

On four cores with AVX-512, for 8,000 wheels on 1,500 rails with 0.01 mm of gauge noise:

| | Time | Memory |
|-|-|-|
| `survey` | 0.5 s | 18 MB |
| `pairs`, writing 467 MB to a file | 0.9 s | 24 MB |

With only AVX2 they take about 0.9 s and 2 s. Profiles that differ widely in shape take about 1.4 s
in either command. `bench/load.py` writes these surveys. `plan` takes about 15% longer than `survey`, or
up to 40% if nearly every profile needs a job, and the same memory.

The rails are sorted into bundles of 64 that are much alike (src/rack.stet), and a wheel is lowered
onto a whole bundle at once, with a vector lane for each rail (src/lowering.stet). Bounds rule out
most of the cells, and the rest are worked out exactly, usually in bytes. Pairings are instead
measured one at a time, 30 to 80 times slower, if a rail's head, or a check rail in its file, reaches
over 64 mm from its center, or if a place that might touch is about 31 mm from the wheel's lowest
point and the rail's highest, taken together, or is 31 mm or more down the rail. The answers are the
same either way.

## What's proved, and what's tested

Proved, for every input on which the function returns:
- **The gap** is exactly the smallest over the cells that wheel and rail share, and the contact is at
  a cell with that gap. That holds both for one pairing at a time (`contact.settle`, which `inspect`
  uses) and for 64 rails at once (src/lowering.stet, which the other commands use). For 64 at once,
  it's also proved that a tie goes to the cell nearest the flange, and that the cells marked as
  touching are just those within `--touch`. Turning those cells into bands, jumps, splits and verdicts
  is only tested, apart from the next rule.
- **A jump's clear stretch,** for one pairing at a time. Given the two contacts and the cells that
  touch, a move is taken as a leap just if an unbroken `--jump-clear` of the rail between them is
  touched at neither shift. Keeping the longest leap, and the same rule for 64 rails at once, are only
  tested.
- **A settled wheel never passes through the rail.** At each whole micrometer across, no place on its
  outline is below the rail's, at a measured point or on a line between two
  (src/contact_outlines.stet). That proof starts from what's proved of the profiles and of the gap.
  That each command hands the one to the other is only tested.
- **Cells.** No point or line sticks out of its cell, and no cell stands farther out than that needs.
  Each cell of a wheel that a shift can put over a rail is kept, at the height that the whole outline
  gives it, and unpacks as it was. Turning cells into depths changes no gap that could touch.
- **Every pairing.** Each rail is in just one lane of one bundle, or is measured alone. A wheel is
  settled on every rail at every shift, and each rail gets the answer of its own lane. Each batch tries
  all of its wheels, and those of `survey` and `plan` take in every wheel once. Making those of `pairs`,
  running them, and gathering their answers into tallies and rows are only tested.
- **Setting aside.** An outline becomes a profile just if no missing stretch is found in it and it
  isn't a wheel with its flange on the wrong side. Nothing else resamples or packs one. Of the listed
  profiles that were read, each that's refused goes on the set-aside list with its reason, and leaves
  the others, with their order and traffic, as they'd be without it. The findings, repairs and plan
  aren't given that list. Printing it, unlisted files, and the stand-in for a set-aside target are only tested.
- An outline that's accepted has a measured point within `--max-spacing`, sideways, of every place
  in a wheel's zone, or in as much of a rail's zone as its trace goes across. Unless it ends where it
  began, each of its ends is outside the zone, 10 mm below a rail's top (16 mm on the flange side),
  or 10 mm above a wheel's tread. A rail's trace gets to the zone's edge on the flange side, or 16 mm
  down there, and has no missing stretch, anywhere across, that comes less than 40 mm below its top.
  That complete outlines are accepted, and which stretch is named, are only tested.
- Given which pairings are bad, each repair's saving is exactly the fall in the traffic-weighted
  count of bad pairings, after the repairs above it.
- **A cut** is exact to the micrometer, with the target meeting the profile and no metal added at a
  compared cell. For a plan, a wheel's whole zone is kept, however narrow the rails are.
- **Jobs.** Each surveyed profile is in one job, along with just the wheel that has the same `axle`.
  The job has the deeper cut and the right cost, and is too worn just if that cut exceeds a `spare_mm`.
  It's due just if one of its profiles is. Reading those three columns is only tested.
- **A plan,** given the jobs and which pairings are bad, stays within its budget, and ranks only whole
  jobs that aren't too worn and would help alone. Each saving is exactly the fall in bad traffic after
  the jobs above it. Just the too-worn jobs that would help are listed, with what they'd save alone.
  No job that isn't due is ranked above one that is. The due jobs keep the order that they're given in,
  and one is left out only if it's too worn, doesn't fit the money left, or doesn't help, alone or in
  its turn. That the best of the other jobs comes next and none is left out, that a plan with nothing
  due is unchanged, and that `plan` passes on the right target, gives the wheels' jobs before the
  rails' and prints what was worked out, are only tested.

Checked on every run: each repair's saving is above zero, both in its turn and if it's the only one
done. So is each ranked job's in its turn, and it cuts no profile that's been cut already. The program
would stop rather than recommend one that breaks those rules, except that a due job that saves nothing
is just passed over.

Tested, beyond what's proved:
- Against plain calculations: bands, jumps, splits and verdicts, the tallies, that the best repair
  or job comes first, and for one pairing at a time, ties and which cells touch.
- Against the CSV library: the quick ways of reading a profile and of writing the rows of `pairs`.
- Against how they were drawn: which whole sections, left open at any place, are set aside, which of a
  rail's holes is named, and which pits make a jump, in the code behind each of the commands.
- By examples: reading files, the printed output, and when the code for 64 rails gives up and leaves
  them to be measured one at a time.
- On the built program: gaps and clearances against exact fractions (test/plain.py), `pairs` and
  `survey` against `inspect` (test/bundles.py), whole plans against a slow one (test/plan.py), and
  carrying out a large survey's repairs and its plan and surveying again (test/run.sh).

All of the test data is made up. The program hasn't been tried on real measurements.
