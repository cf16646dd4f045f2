# Reviews

## 2027-01-09, at 205e9b7
**No bug found.** All of this was tried on the built program:
- **1,500 random surveys** against a separate, plain model. Every row of `pairs` (685,000), the fault
  totals and repairs of `survey`, and every row of `plan` matched. They had whole rail sections, check
  rails, deep flanges, holes, mirrored profiles, many ties, 1 to 130 rails, mates, due and too-worn jobs,
  stand-in targets, and thresholds, costs and traffic at the ends of their ranges.
- **Files:** a rail's file cut short at 900 places, doubled, empty or not UTF-8; a byte-order mark, CRLF,
  ragged rows, repeated columns, odd names and eight ways of writing a number; links that stay inside,
  lead out, dangle or loop; a survey inside another; output sent into the survey, and to a full disk.
- **Size:** 8,000 wheels on 1,500 rails, also with every job due, with whole rail sections and with 401
  shifts (0.4 to 2.8 s); profiles 2 m wide at 19,201 shifts.

### For the owner to decide
None of these breaks a written rule, but each could hurt, and the most harmful come first. The first
three start from the first case in ticket.jsonl.
1. **Should `plan` warn of a due job that it leaves out?** With `--turn-cost 300 --pass-cost 100 --budget
   500`, R3 is due and costs 600. It's named nowhere, and all 500 go to jobs that aren't due. The same
   happens if the due rail is R1, which saves nothing. Doing the booked work too would overspend.
2. **Should a heading such as `Spare_mm`, `Axle` or `Due` be refused?** It's ignored with no warning. With
   those headings in wheels.csv, and a spare of 0.1 mm on W1, the plan opens by cutting 1.0 mm from W1,
   without its mate, and a due wheel comes last. In lower case, W1 and W2 are too worn to turn.
3. **Should a wheel be turned if its mate is set aside?** Give W2 a `spare_mm` of 0, and W1 and W2 are too
   worn to turn. Then put a 7 mm hole in W2's trace, and turning W1 is ranked first, though the lathe
   would cut both. W2 is named as set aside, but not as W1's mate.
4. **Noise does more harm than README.md's figures suggest,** since they count only jumps. On `sample
   --wheels 60 --rails 50`, with normal noise added to the rails' heights alone, a standard deviation of
   0.02 mm made 654 of the 2,087 good pairings bad, and 0.03 mm made 1,609 bad. Nearly all were narrow
   bands, which `--jump-clear` doesn't affect.
5. **Should a rail that's the wrong way round be caught, or listed as a limit?** With that sample's rails
   mirrored, none more was set aside, and all 2,087 good pairings came out bad. README.md lists such a
   limit only for wheels. That one is real too: with the wheels given half a turn, 418 bad pairings came
   out good.
6. **Should wear on a rail's side count against `spare_mm`?** A rail with a 0.5 mm ridge, 5 mm worn off its
   gauge corner and 1 mm to spare is ranked with a cut of 0.5 mm. That cut can't leave the target's
   shape, which the saving assumes.
7. **Should a wheel's stray point outside its zone set it aside?** On a rail that's 100 mm wide, moving one
   point of a flat wheel down 4.2 mm, at y = -50, turned a good pairing into a jump of 40 mm.
8. **One odd rail can slow the whole survey.** With flanges 37 mm deep, 8,000 wheels on 1,500 rails took
   0.5 s. Giving just one rail a ledge out to y = -62, about 30 mm down, made it 27 s.
