#!/bin/sh
# Runs the built program, $PROGRAM, on a year's list of 110,000 rows that all have serials.
set -eu
. "$(dirname "$0")/helpers.sh"

# Each day has ten weighings with each short code. All but the last 100 have been paid.
awk 'BEGIN {
  print "date,ticket,collector,plastic,kg,naira_per_kg,serial" > "year.csv"
  print "date,ticket,plastic,kg,naira,collector,serial" > "year_paid.csv"
  for (row = 0; row < 110000; row++) {
    day = int(row / 330); ticket = row % 330; kg = ticket % 33 + 1
    date = sprintf("2026-%02d-%02d", day / 28 + 1, day % 28 + 1)
    printf "%s,%d,Ada,PP,%d,100,%06d\n", date, ticket, kg, row + 1 > "year.csv"
    if (row < 109900) printf "%s,%d,PP,%d,%d,Ada,%d\n", date, ticket, kg, kg * 100, row + 1 > "year_paid.csv"
  }
}'

"$PROGRAM" codes year.csv > year_issued
cut -d: -f1 year_issued | sort -u > year_codes
expect_lines 110000 '^...-5-...-....-..$' year_codes

tail -n 100 year_issued | cut -d: -f1 > long
sed 's/^2/Z/' long > damaged

# Without its zeros, each of these paid or unpaid codes gets its whole code's answer, and a warning.
{ sed -n '331,430p' year_issued; tail -n 330 year_issued; } | cut -d: -f1 | grep -- -0 > whole
sed 's/-0*/-/g' whole > no_zeros
for form in whole no_zeros; do
  "$PROGRAM" pay --dry-run year.csv year_paid.csv < $form > $form.out || [ $? = 1 ]
  cut -d: -f2 $form.out | sed 's/ (.*//' > $form.verdicts
done

cmp whole.verdicts no_zeros.verdicts
expect_lines 35 ': PAY .*(repaired to ...-5-...-....-..)$' no_zeros.out
expect_lines 181 ': ALREADY PAID .*(the code is damaged' no_zeros.out

"$PROGRAM" pay year.csv year_paid.csv < damaged > first_answers
expect_lines 100 ': PAY .*(repaired to ...-5-...-....-..)$' first_answers
expect_lines 110000 ',Ada,[0-9][0-9]*$' year_paid.csv

# Correcting every date doesn't get any of them paid again, by its new long code or its short one.
sed 's/^2026/2025/' year.csv > redated.csv
cut -d, -f1-6 redated.csv > plain.csv
for list in redated.csv plain.csv; do
  "$PROGRAM" codes $list | tail -n 100 | sed 's/: \(#[0-9]*\).*/\1/'
done > again

"$PROGRAM" pay redated.csv year_paid.csv < again > later_answers || [ $? = 1 ]
expect_lines 200 ': ALREADY PAID .* on 2026-' later_answers
expect_lines 110000 ',Ada,' year_paid.csv
