#!/bin/sh
# Surveys a fleet of 2,000 wheels on 500 rails with the built program, $PROGRAM. Then it carries out
# the recommended repairs on the files, and checks that a new survey finds what was promised.
set -eu

"$PROGRAM" sample --out fleet --wheels 2000 --rails 500
"$PROGRAM" survey fleet > report
grep -q '^Tried 1,960 wheels on 490 rails, at 21 shifts each' report
test "$(grep -c 'not measured from' report)" -eq 50

bad_traffic() { sed -n 's/^Bad pairings: .* with traffic \([0-9,]*\).*/\1/p' "$1" | tr -d ,; }

"$PROGRAM" pairs fleet > pairs.csv 2> set-aside
test "$(wc -l < pairs.csv)" -eq $((1960 * 490 + 1))
exported=$(awk -F, 'NR > 1 && $8 != "" { total += $3 } END { printf "%.0f", total }' pairs.csv)
test "$exported" -eq "$(bad_traffic report)"

grep -E '^ +[0-9]+  (reshape|grind) ' report | head -n 200 | tr -d , > repairs
test "$(wc -l < repairs)" -eq 200
while read -r _rank _verb part name _saving left; do
  cp "fleet/target-$part.csv" "fleet/${part}s/$name.csv"
  promised=$left
done < repairs

"$PROGRAM" survey fleet > after
test "$(bad_traffic after)" -eq "$promised"

# Then it plans the rest, with the wheels in pairs, and does the same for the whole plan.
awk 'NR == 1 { print $0 ",axle,spare_mm" } NR > 1 { print $0 "," int(NR / 2) "," NR % 3 }' \
  fleet/wheels.csv > listed
mv listed fleet/wheels.csv
"$PROGRAM" plan fleet --turn-cost 5 --pass-cost 3 --budget 900 > plan.csv 2> logged
grep -q '^,too worn to turn,' plan.csv

grep '^[0-9]' plan.csv > ranked

# Here a wheel is only turned alone if its mate, the one before it, is set aside.
awk -F, '$2 == "turn" && $4 == "" {
  printf "unchecked mate: turning %s also cuts W%02d, which is set aside\n", $3, substr($3, 2) - 1
}' ranked > warnings
test -s warnings
cat set-aside warnings | cmp - logged

spent=0
while IFS=, read -r _rank job name mate _cut cost _saving left; do
  if [ "$job" = turn ]; then part=wheel; else part=rail; fi
  for each in $name $mate; do cp "fleet/target-$part.csv" "fleet/${part}s/$each.csv"; done
  spent=$((spent + cost))
  promised=$left
done < ranked

test "$spent" -gt 895
test "$spent" -le 900
"$PROGRAM" survey fleet > after
test "$(bad_traffic after)" -eq "$promised"
