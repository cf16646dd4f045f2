# wheelrail

Heavy trains wear wheels and rails into shapes that may fit each other badly. wheelrail is a command
for the railway engineer who has measured cross-sections of both, and has to decide what to repair.

It lowers every wheel onto every rail, at a range of sideways shifts. A pairing is *bad* if it wears
a narrow band, if its contact jumps suddenly, or if it touches in two places. The program reports the
bad pairings, ranks which wheels to reshape and which rail sections to grind, and plans that work within
a budget. It has only been tried on made-up data, and never on real measurements.

Before you rely on it, read [its limits](#limits), [what is proved](#what-is-proved) and
[what is only tested](#what-is-only-tested).

## Try it

Build the program, have it write a made-up survey, and then run `survey` on that folder.

    stet build -o tmp/wheelrail
    tmp/wheelrail sample --out tmp/demo
    tmp/wheelrail survey tmp/demo

The report names the profiles that couldn't be used, shows the five busiest pairings for each fault, and
ranks the repairs. A pairing's *traffic* is its wheel's times its rail's, and a repair *saves* the traffic
of the bad pairings that it cures, less that of any that it spoils.

    Tried 23 wheels on 9 rails, at 21 shifts each.
    Bad pairings: 55 of 207, with traffic 339,457 (34.4%).

    Set aside
      wheels/W07.csv  not measured from 3.995 to 11.236 mm
      rails/R07.csv   not measured from 3.996 to 11.244 mm

    Narrow wear bands: 17 pairings, with traffic 135,000 (13.7%). The busiest:
      wheel  rail  traffic  size
      W14    R04    13,410  6.0 mm on the rail
      W19    R04    13,095  6.2 mm on the rail
      W17    R04    10,755  6.4 mm on the rail
      W06    R04    10,710  6.0 mm on the rail
      W13    R04    10,125  6.3 mm on the rail

    Contact jumps: 32 pairings, with traffic 180,135 (18.3%). The busiest:
      wheel  rail  traffic  size
      W11    R04    11,340  27.2 mm
      W22    R09    10,730  28.9 mm
      W22    R05     9,570  27.9 mm
      W11    R09     9,324  32.0 mm
      W22    R06     9,280  24.3 mm

    Double contacts: 37 pairings, with traffic 193,117 (19.6%). The busiest:
      wheel  rail  traffic  size
      W22    R09    10,730  24.6 mm apart
      W22    R05     9,570  25.4 mm apart
      W11    R09     9,324  27.4 mm apart
      W22    R06     9,280  18.7 mm apart
      W22    R02     8,410  21.3 mm apart

    Repairs, best first
      Wheels would be reshaped to target-wheel.csv.
      Rails would be ground to target-rail.csv.
      rank  repair               saves  bad traffic left
         1  grind rail R04     121,950           217,507
         2  reshape wheel W22   69,020           148,487
         3  reshape wheel W11   59,976            88,511
         4  grind rail R09      38,961            49,550
         5  grind rail R05      27,621            21,929
         6  grind rail R10      14,680             7,249
         7  reshape wheel W18    5,125             2,124
         8  reshape wheel W15    2,124                 0

`plan` turns those findings into jobs that fit a budget, and prints them as CSV.

    tmp/wheelrail plan tmp/demo --turn-cost 300 --pass-cost 100 --budget 2000

It names the same two set-aside profiles on standard error, and spends 1,900 on seven jobs.

    rank,job,name,mate,cut_mm,cost,saves,bad_traffic_left
    1,grind,R04,,0.279,200,121950,217507
    2,turn,W22,,0.018,300,69020,148487
    3,turn,W11,,0.011,300,59976,88511
    4,grind,R09,,0.494,300,38961,49550
    5,grind,R05,,0.439,300,27621,21929
    6,grind,R10,,0.431,300,14680,7249
    7,grind,R02,,0.209,200,3625,3624

Two more commands give the details. `pairs` prints every pairing's measures as CSV, and names what's set
aside on standard error. `inspect` shows one pairing, shift by shift.

    tmp/wheelrail pairs tmp/demo > tmp/pairs.csv
    tmp/wheelrail inspect tmp/demo/wheels/W22.csv tmp/demo/rails/R09.csv --shift-step 1

It marks the smallest gap with `O`, and wherever else the wheel touches with `=`. These three of its
rows show a hollow wheel changing sides.

    shift mm  gap um  rail mm  wheel mm  flange side
        -3.0    1944     13.9      16.9  ...............................=O===.............
        -2.0    1952     14.1      16.1  ............====...............=O==..............
        -1.0    1864    -14.8     -13.8  ............=O==.................................

The exit code is 0 if the command ran, whatever it found or set aside, 1 for input that can't be
used, and 2 for a wrong command line.

## A survey's folder

To survey your own measurements, put these CSV files in a folder.

| File | Columns | Meaning |
|-|-|-|
| `wheels.csv`, `rails.csv` | `name`, `traffic` | Traffic is a whole number, such as a wheel's trips or a section's million gross tonnes. `plan` also reads `spare_mm`, `axle` and `due` (below) |
| `wheels/NAME.csv`, `rails/NAME.csv` | `y_mm`, `z_mm` | This is one cross-section, or *profile*, with its points in the order traced |
| `target-wheel.csv`, `target-rail.csv` | `y_mm`, `z_mm` | A *target* is the shape that a repair leaves, and is optional. If it's missing or set aside, the measured profile that meets the least bad traffic stands in |

Give both parts as they sit on the track, with the rail's inclination included. z points up, so a
flange hangs down. y points away from the flange, and is 0 at the center of the rail's head and at
the part of the tread that's over it when the wheelset is centered. Mirror one side's profiles to
match. A positive shift moves the flange toward the rail. A gap is how far the wheel drops from
where its file puts it, so it can be negative.

## How a pairing is judged

Profiles are resampled into cells 0.1 mm wide. A cell keeps the rail's highest point or the wheel's
lowest, so a gap may be a little under the true one: by about 5 micrometers on a 1 in 20 tread, and
0.3 mm on a 70° flange. The geometry is rigid, with no roll, yaw or load.

| Option | Default, mm | Meaning |
|-|-|-|
| `--max-shift`, `--shift-step` | 5, 0.5 | The shifts that are tried each way. Even new shapes jump once this reaches the flange |
| `--touch` | 0.05 | A cell touches if the settled wheel is at most this far above it |
| `--band` | 8 | **Narrow band:** over all shifts, less than this width of the rail or of the wheel is touched |
| `--jump` | 10 | **Jump:** in one step the smallest gap moves this far, and crosses a clear stretch. The jump's size is the whole move |
| `--jump-clear` | 2 | A clear stretch is at least this much rail, in one piece, that's touched neither before nor after. It's rounded up to whole cells |
| `--split` | 10 | **Double contact:** two places touch at once, with this much clear between them |
| `--max-spacing` | 2 | Neighboring points that are farther apart have a missing stretch between them |

A pairing's traffic is its wheel's times its rail's, as if every wheel ran over every section, since
routes aren't modeled. Repairs are ranked one at a time, by how much of the bad pairings' traffic each
removes after those above it. That's a good order, but not always the shortest possible list. A repair
also has to help by itself, so one that only pays once another is done waits for the next survey.

## Which profiles are set aside

The contact zone is 40 mm each side of a rail's center, and on a wheel that plus the largest shift.
A rail's top is its highest point in the zone. A profile, even a target, is named and left out of the
survey if one of these applies.
- **It has a missing stretch in the zone,** at any depth, even in a rail's web.
- **It's a rail with a missing stretch outside the zone,** unless both ends of that are 40 mm or more
  below its top. So take stray points out of a file, and any check rail that the trace jumps to.
- **It ends too soon.** A rail's trace may end inside the zone once it's 16 mm below its top on the
  flange side (negative y), or 10 mm on the other. A trace may also go on around the back of the
  section, and end there or at the very point where it began.
- **It's a wheel with its flange on the wrong side:** its lowest point at positive y is 10 mm or more
  below its lowest at zero or negative y. It isn't turned round for you. If it also has a missing
  stretch, only that is named.
- **Its running surface isn't measured,** so that what's in the zone is the section's back. That's a
  wheel with a point below all of those in its zone, by 10 mm or more at positive y, or by 45 mm or more
  at negative y. Or it's a rail with a point 5 mm or more above its top, and none 10 mm or more below its
  top. This is only named if nothing above applies, and if the zone has measured points.

## Planning the work

`survey`'s repairs ignore axles, the metal that's left and money. `plan` counts all three. It has
`survey`'s options, verdicts and targets, and names what's set aside on standard error. It also reads
three optional columns in the lists.

| Optional column | In | Meaning |
|-|-|-|
| `spare_mm` | both lists | The metal left to cut, from 0 to 1000. Blank means no limit |
| `axle` | `wheels.csv` | Two wheels with the same text here, unless it's blank, are mates. A third is a mistake |
| `due` | both lists | `yes` if the work is booked already, or `no`, in lower case. Blank means `no`, and anything else is a mistake |

Write these headings in lower case. If one differs only by capitals from a column that `plan` reads in
that list, as `Spare_mm` does, `plan` stops and names it. Spaces around a heading are dropped. **Any other
heading is ignored,** with no warning, even a misspelled one such as `spare`.

| Option | Default | Meaning |
|-|-|-|
| `--turn-cost` | 1 | The cost of each turning job, from 1 to 4,294,967,295 |
| `--pass-cost` | 1 | The cost of each grinding pass, in the same range |
| `--pass-depth` | 0.2 mm | A rail's passes are its cut divided by this, rounded up, and at least one |
| `--budget` | no limit | The most to spend, from 0 to 4,294,967,295 |

A **job** grinds one rail, or turns one wheel and any mate, to the target. To find its **cut**, the
profile and the target are compared at the cells that both have, from -25 to 25 mm on a rail and across
the contact zone on a wheel. The target is moved straight up or down, to where it meets the profile and
needs no metal added. A rail's cut is the most that it then loses, and a wheel's is what it loses at
y = 0. Mates take the deeper of their cuts. A job is **too worn** if its cut exceeds the `spare_mm` of
any profile in it. It's **due** if any profile in it is marked `yes`, so one wheel of an axle is enough.

To be ranked, a job has to fit the money left, not be too worn, and lower the bad traffic both alone and
in its turn, counting any harm to a mate. The due jobs come first, whatever their value for money:
wheels before rails, then in the lists' order, with mates placed by the earlier one. Of the others, the
one that saves the most for its cost is taken, again and again, from the money that the due jobs leave.
Then come the too-worn jobs that would have helped, due or not, with what each would save alone. Such a
row has no rank or cost, and its job is `too worn to turn` or `too worn to grind`.

After what's set aside, standard error has these warnings, in this order. They change neither the CSV
nor the exit code.

| Warning | When |
|-|-|
| `no target for wheels: cuts are to the shape of W3` | The target is missing or set aside, so a measured profile stands in, even if no job is ranked. The same follows for `rails` |
| `unchecked mate: turning W1 also cuts W2, which is set aside` | For each ranked wheel whose listed mate is set aside, in the order of rank |
| `due but not ranked: turn W3 and W4: too worn` | For each due job that gets no rank, in the order of their turns. The reason is the first that applies of `too worn`, `over the budget` (it costs more than the money left at its turn) and `doesn't help` (alone, or in its turn). A due profile that's set aside has just its set-aside line |

## Limits

Each of these can give a wrong verdict, with no warning.
- **Heavier noise.** Gauge noise mostly makes narrow bands, which `--jump-clear` doesn't help. On a sample
  of 60 wheels and 50 rails, noise in the rails' heights alone made 31% of the good pairings bad at a
  standard deviation of 0.02 mm, and 77% at 0.03 mm. Smooth such profiles.
- **A jump that noise made.** Noise can leave 2 mm of a patch untouched, and a move that meets the jump
  rule counts even so. On a sample of that size, a standard deviation of 0.01 mm gave a jump to under 1%
  of the good pairings, 0.02 mm to about 5%, and 0.03 mm to about 18%. These figures count only jumps.
  Smooth such profiles, or raise `--touch` or `--jump-clear`.
- **A flange that touches deeper.** A contact is missed if it's beyond where a rail's trace ends, which
  may be just 16 mm down, or at the zone's edge. Outside the zone, a missing stretch that's 40 mm or
  more down is bridged by a straight line, which a very deep flange could land on.
- **A wheel's hole outside its zone.** It's bridged by a straight line too, so a stray point there, or
  a hole in the flange, can make a contact or hide one.
- **A scrap of a section's back.** A back is told by what stands out in front of it, beside the zone. So
  the inside of a rim, or the underside of a foot, may still be surveyed if little or none of its sides
  was traced. So may a rail whose head is wider than the zone, and is traced everywhere but on top.
- **A wheel that's upside down, or traced without its flange.** The wrong side is told by a flange
  that hangs down, so such a wheel may be surveyed as it's given, mirrored or not.
- **A mirrored rail.** A rail that's the wrong way round isn't caught, and can make every pairing bad.

**A few odd shapes are set aside though their running surface is measured,** even as whole sections,
because they look like a section's back. They are a wheel with a flange 45 mm deep or a lip 10 mm deep
beside its zone, and a rail with a higher check rail whose trace never gets 10 mm below the rail's top.

A plan has these limits too.
- **A due job can be left out,** which only standard error tells you. The rest is planned as if that work
  won't be done or paid for.
- **Mates are assumed to start equal in size.** If they don't, the larger one loses more than is shown.
- **A wheel whose mate is set aside counts as having none,** so that mate's cut and metal aren't checked.
  The job is still ranked, with a warning.
- **A rail's sides aren't compared.** Beyond 25 mm from its center, the target may need a deeper cut, or
  metal that isn't there, and so may a wheel's outside its zone. Savings assume the whole target.
- **A better plan may exist.** Jobs are chosen one at a time, and another set may save more for the
  same money.

## Speed

On four cores with AVX-512, for 8,000 wheels on 1,500 rails with 0.01 mm of gauge noise:

| | Time | Memory |
|-|-|-|
| `survey` | 0.5 s | 18 MB |
| `pairs`, writing 467 MB to a file | 0.9 s | 24 MB |

With only AVX2 they take about 0.9 s and 2 s. Profiles that differ widely in shape take about 1.4 s
in either command. `bench/load.py` writes these surveys. `plan` takes about 15% longer than `survey`, or
up to 40% if nearly every profile needs a job, and the same memory.

The rails are sorted into bundles of 64 that are much alike (src/rack.stet), and a wheel is lowered
onto a whole bundle at once, with a vector lane for each rail (src/lowering.stet). Bounds rule out
most of the cells, and the rest are worked out exactly, usually in bytes. Pairings are instead
measured one at a time, 30 to 80 times slower, if a rail's head, or a check rail in its file, reaches
over 64 mm from its center, or if a place that might touch is about 31 mm from the wheel's lowest
point and the rail's highest, taken together, or is 31 mm or more down the rail. The answers are the
same either way.

**One odd rail can slow the whole survey.** Under flanges 37 mm deep, giving just one rail a ledge about
30 mm down took that survey from 0.5 s to 27 s.

## What is proved

Each rule here is proved of one step of the work, for every input on which that step finishes. The
proofs don't cover what joins the steps. `inspect` takes one pairing at a time, and the other commands
usually take 64 rails at once, so a rule that's proved of only one of those says which.

Of profiles:
- **Setting aside.** A profile is surveyed just if no missing stretch is found in it, and it meets neither
  the rule for a flange on the wrong side nor the one for a section's back. None can skip that check. A
  listed one that fails goes on the set-aside list with its reason, and leaves the others as they'd be
  without it.
- **Holes.** A surveyed rail has no missing stretch that comes less than 40 mm below its top. Every place
  in a surveyed wheel's zone, and in as much of a rail's as its trace crosses, is within `--max-spacing`
  of a measured point, sideways.
- **Ends.** A surveyed rail's trace gets to the zone's edge or 16 mm down on the flange side. Unless a
  surveyed trace is a loop, each end is outside the zone, 10 mm below a rail's top (16 mm on the flange
  side), or 10 mm above a wheel's tread.
- **Cells.** No measured point, or line between two, sticks out of its cell, and no cell stands farther
  out than that needs. Each cell of a wheel that a shift can put over a rail is kept, unchanged.

Of contact:
- **The gap** is exactly the smallest over the cells that wheel and rail share, and the contact is at a
  cell with that gap. A settled wheel never passes through the rail, at any whole micrometer across.
- **Every rail is tried.** A wheel that's tried meets every rail, and each answer goes to its own rail.
  Each batch of wheels is tried in full, and in `survey` and `plan` the batches take in every wheel.
- **For 64 rails at once,** no shift is missed, a tie goes to the cell nearest the flange, and the cells
  that touch are just those within `--touch`.
- **For one pairing at a time,** given two contacts and the cells that touch, the move crosses a clear
  stretch just if an unbroken `--jump-clear` of the rail between them is touched at neither shift.

Of repairs and plans, given which pairings are bad:
- **Each saving,** of a repair or of a ranked job, is exactly the fall in bad traffic after those above it.
- **A cut** is exact to the micrometer at the cells that are compared. The target meets the profile at
  one of them, and needs metal added at none. A wheel's whole zone is kept, however narrow the rails are.
- **Jobs.** Each surveyed profile is in just one job, along with any mate. The job has the deeper cut and
  the right cost, and is too worn or due just as this page says.
- **A plan** stays within its budget, and ranks only whole jobs that aren't too worn and would help
  alone. It lists just the too-worn jobs that would help, with what each would save alone.
- **Due jobs** take their turns in their list's order, and no other job is ranked above one.
  Each is ranked unless one of the three reasons applies, and is then listed with the first that does.

## What is checked on every run

Each repair saves something, both in its turn and if it's the only one done. Each ranked job saves
something in its turn, and cuts no profile that's been cut already. The program would stop rather than
break those rules, except that a due job that saves nothing is just passed over and named.

## What is only tested

- **What joins the steps.** That is reading the files, handing each step the right profiles, target and
  options (even `--budget`), adding up the answers, and printing them. It takes in every total of bad
  traffic, including what's left after each repair or job, and all three of `plan`'s warnings.
- **The rest of setting aside.** That is finding a wheel's hole that's under twice `--max-spacing` across,
  as on a steep flange, or a rail's that's 40 mm or more down. It's also accepting a complete profile,
  which stretch is named, naming unlisted files, and how well the rule tells a back from a running surface.
- **The rest of judging a pairing.** That is its bands, its longest jump, its splits and its verdict. For
  one pairing at a time, it's also ties, which cells touch, and that no shift is missed. For `pairs`,
  it's also that the batches take in every wheel. When the code for 64 rails gives up, and leaves them to
  be measured one at a time, is only tested too.
- **The other choices.** These are which profile stands in for a target, that due wheels come before due
  rails, that the best repair or other job comes next, and that none that would help is left out.

The tests in src/ compare the program with plain calculations, with the CSV library and with drawn shapes
whose answers are known. Those named main*.tests run the commands on examples. The scripts in test/
check the built program against exact fractions, against `inspect` and against a slow plan, and one
carries out a large survey's repairs and surveys again. These two commands run all the proofs and tests.

    stet prove --thorough
    stet test --thorough --scripts
