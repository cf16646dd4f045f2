# Reviews

## 2027-01-09, at 205e9b7
**No bug found.** All of this was tried on the built program:
- **1,500 random surveys** against a separate, plain model. Every row of `pairs` (685,000), the fault
  totals and repairs of `survey`, and every row of `plan` matched. They had whole rail sections, check
  rails, deep flanges, holes, mirrored profiles, many ties, 1 to 130 rails, mates, due and too-worn jobs,
  stand-in targets, and thresholds, costs and traffic at the ends of their ranges.
- **Files:** a rail's file cut short at 900 places, doubled, empty or not UTF-8; a byte-order mark, CRLF,
  ragged rows, repeated columns, odd names and eight ways of writing a number; links that stay inside,
  lead out, dangle or loop; a survey inside another; output sent into the survey, and to a full disk.
- **Size:** 8,000 wheels on 1,500 rails, also with every job due, with whole rail sections and with 401
  shifts (0.4 to 2.8 s); profiles 2 m wide at 19,201 shifts.

### For the owner to decide
None of these breaks a written rule, but each could hurt, and the most harmful come first. The first
three start from the first case in ticket.jsonl.
1. **Should `plan` warn of a due job that it leaves out?** With `--turn-cost 300 --pass-cost 100 --budget
   500`, R3 is due and costs 600. It's named nowhere, and all 500 go to jobs that aren't due. The same
   happens if the due rail is R1, which saves nothing. Doing the booked work too would overspend.
2. **Should a heading such as `Spare_mm`, `Axle` or `Due` be refused?** It's ignored with no warning. With
   those headings in wheels.csv, and a spare of 0.1 mm on W1, the plan opens by cutting 1.0 mm from W1,
   without its mate, and a due wheel comes last. In lower case, W1 and W2 are too worn to turn.
3. **Should a wheel be turned if its mate is set aside?** Give W2 a `spare_mm` of 0, and W1 and W2 are too
   worn to turn. Then put a 7 mm hole in W2's trace, and turning W1 is ranked first, though the lathe
   would cut both. W2 is named as set aside, but not as W1's mate.
4. **Noise does more harm than README.md's figures suggest,** since they count only jumps. On `sample
   --wheels 60 --rails 50`, with normal noise added to the rails' heights alone, a standard deviation of
   0.02 mm made 654 of the 2,087 good pairings bad, and 0.03 mm made 1,609 bad. Nearly all were narrow
   bands, which `--jump-clear` doesn't affect.
5. **Should a rail that's the wrong way round be caught, or listed as a limit?** With that sample's rails
   mirrored, none more was set aside, and all 2,087 good pairings came out bad. README.md lists such a
   limit only for wheels. That one is real too: with the wheels given half a turn, 418 bad pairings came
   out good.
6. **Should wear on a rail's side count against `spare_mm`?** A rail with a 0.5 mm ridge, 5 mm worn off its
   gauge corner and 1 mm to spare is ranked with a cut of 0.5 mm. That cut can't leave the target's
   shape, which the saving assumes.
7. **Should a wheel's stray point outside its zone set it aside?** On a rail that's 100 mm wide, moving one
   point of a flat wheel down 4.2 mm, at y = -50, turned a good pairing into a jump of 40 mm.
8. **One odd rail can slow the whole survey.** With flanges 37 mm deep, 8,000 wheels on 1,500 rails took
   0.5 s. Giving just one rail a ledge out to y = -62, about 30 mm down, made it 27 s.

## 2027-01-09, second review, at dd4926f
**One bug found.** I tried what the first review didn't, on the built program:
- **Whole sections** that start in different places, cut short at every point or with the tread dropped out.
- **`inspect` and `survey`'s report,** on over 500 random surveys. Every gap, contact and map of 3,000
  pairings matched a separate, plain model. The counts, shares and busiest pairings matched `pairs`,
  apart from which way a share that's exactly halfway is rounded.
- **Without AVX-512:** on 190 of those surveys, `survey`, `pairs` and `plan` gave the same output with AVX2.
- **Running it:** odd options, `sample`'s refusals, pipes as files, odd unlisted files, 1 to 4 cores,
  signals, a reader that stalls for two minutes, and a run that's suspended for as long.
- **Size:** 60,000 wheels on 3 rails, 3 on 30,000, and 30,000 on 10,000 (3.5 s), and a profile of 21 MB.

### Bug: a section with none of its running surface measured is surveyed, from its back
**Input.** Run `sample --out demo`, and then this beside it. It draws W22 and R01 as whole sections, which
README.md allows. `rim.csv` and `rail.csv`, copied over their originals, leave `survey`'s report unchanged.

```python
import math
def read(name): return [tuple(map(float, row.split(","))) for row in list(open(name))[1:]]
def via(*corners):  # straight lines, with a point at least every millimeter
    return [(a + (c - a) * i / n, b + (d - b) * i / n) for (a, b), (c, d) in zip(corners, corners[1:])
            for n in [math.ceil(math.hypot(c - a, d - b))] for i in range(n)]
def write(name, points): open(name, "w").write("y_mm,z_mm\n" + "".join("%.3f,%.3f\n" % p for p in points))

w = read("demo/wheels/W22.csv")
rim = ([p for p in w[:-1] if p[0] >= 0] + via(w[-1], (62, 51.5), (-68, 45), w[0])
       + [p for p in w if p[0] <= 0])
write("rim.csv", rim)
for mm in 44, 46:
    write(f"rim-{mm}.csv", [(y, math.nan if abs(y) < mm and z < 10 else z) for y, z in rim])

r = read("demo/rails/R01.csv")
rail = (via((75, -150), (75, -160), (-75, -160), (-75, -150), (-8, -135), (-8, -50), (-35, -40), r[0])
        + r[:-1] + via(r[-1], (37, -40), (8, -50), (8, -135), (75, -150)))
write("rail.csv", rail)
write("rail-cut.csv", rail[:160])
```

**The right answer** in both cases below is to set the profile aside and name it. SPEC.md says "Profiles
with missing stretches in the contact zone are set aside", and so does rule 3 in NOTES.md. Here the running
surface is missing across the whole zone. README.md's limits don't cover it, since both are the right way
up and the wheel has its flange.

**What the program did,** with exit 0 and no warning:
1. **A badly worn wheel comes out good.** Copy `rim-46.csv` over `demo/wheels/W22.csv`. Its tread is NaN from
   -46 to 46 mm. W22 is surveyed, and goes from 8 bad pairings of 9 to 1. Its repair was ranked second
   and saved 69,020, and is now in neither `survey` nor `plan`. `inspect` on R09 says "good", with gaps of
   about 49 mm, so it's the inside of the rim that rests on the rail. `rim-44.csv`, which has less
   missing, is rightly set aside.
2. **A rail is ground on the evidence of its foot.** Copy `rail-cut.csv` over `demo/rails/R01.csv`. That
   file stops after 160 points, all 150 mm or more below the head. R01 is surveyed, and goes from 2 bad
   pairings of 23 to all 23. `survey` had no repair for it and now ranks grinding it second, and `plan` asks
   for a cut of 3.679 mm in 19 passes. `inspect` accepts `rail.csv` cut after any of its points from 126
   to 207. The cut file is accepted as `target-rail.csv` too.

### For the owner to decide
The eight questions above are still open. One more:

9. **Should `plan` say which shape its cuts are for?** Rename `demo/target-rail.csv` to `target_rail.csv`.
   `survey` says that R01 stands in, but `plan` changes its cut for R04 to suit R01, and says so on neither
   output. Someone with only the plan would grind to the wrong shape.
