#!/bin/sh
# Surveys a fleet of 2,000 wheels on 500 rails with the built program, $PROGRAM. Then it carries out
# the recommended repairs on the files, and checks that a new survey finds what was promised.
set -eu

"$PROGRAM" sample --out fleet --wheels 2000 --rails 500
"$PROGRAM" survey fleet > report
grep -q '^Tried 1,960 wheels on 490 rails, at 21 shifts each' report
test "$(grep -c 'not measured from' report)" -eq 50

bad_traffic() { sed -n 's/^Bad pairings: .* with traffic \([0-9,]*\).*/\1/p' "$1" | tr -d ,; }

"$PROGRAM" pairs fleet > pairs.csv 2> set-aside
test "$(wc -l < pairs.csv)" -eq $((1960 * 490 + 1))
exported=$(awk -F, 'NR > 1 && $8 != "" { total += $3 } END { printf "%.0f", total }' pairs.csv)
test "$exported" -eq "$(bad_traffic report)"

grep -E '^ +[0-9]+  (reshape|grind) ' report | head -n 200 | tr -d , > repairs
test "$(wc -l < repairs)" -eq 200
while read -r _rank _verb part name _saving left; do
  cp "fleet/target-$part.csv" "fleet/${part}s/$name.csv"
  promised=$left
done < repairs

"$PROGRAM" survey fleet > after
test "$(bad_traffic after)" -eq "$promised"
