#!/bin/sh
# Runs the built program, $PROGRAM, through a busy day at a kiosk with five years of payments.
set -eu
. "$(dirname "$0")/helpers.sh"

awk 'BEGIN {
  print "date,ticket,plastic,kg,naira"
  for (year = 2022; year < 2027; year++) for (month = 1; month <= 12; month++)
    for (day = 1; day <= 28; day++) for (ticket = 1; ticket <= 300; ticket++)
      printf "%d-%02d-%02d,%d,PP,%d,100\n", year, month, day, ticket, ticket
}' > paid.csv

awk 'BEGIN {
  print "date,ticket,collector,plastic,kg,naira_per_kg"
  for (ticket = 1; ticket <= 300; ticket++) printf "2027-01-08,%d,Ada,PET,%d.25,150\n", ticket, ticket
}' > list.csv

"$PROGRAM" codes list.csv > issued
cut -d: -f1 issued > clean
tr 'A-Z01-' 'a-zol ' < clean > respelled
sed 's/^2/Z/' clean > lookalike
sed 's/^2G/G2/' clean > swapped

# Four clerks hand in every voucher at once, each in another spelling.
for spelling in clean respelled lookalike swapped; do
  "$PROGRAM" pay list.csv paid.csv < $spelling > $spelling.out &
done
wait

cat ./*.out > answers
expect_lines 300 ': PAY ' answers
expect_lines 900 ': ALREADY PAID ' answers
expect_lines 1 ': PAY ₦45,037.50 to #300 Ada for 300.25 kg PET on 2027-01-08' answers
expect_lines 300 '^2027-01-08,' paid.csv
expect_lines 300 ',Ada$' paid.csv
expect_lines 504000 ',PP,' paid.csv
