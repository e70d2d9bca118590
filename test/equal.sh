#!/bin/sh
# Runs the built program, $PROGRAM, on years of 334 days of 330 rows, where many rows share a short
# code. Each run takes a second or two, and would take minutes if its work on each of a day's rows
# or payments grew with the year.
set -eu
. "$(dirname "$0")/helpers.sh"

pay() {
  timeout 30 "$PROGRAM" pay "$@" || [ $? = 1 ] || { echo "pay $* failed, or took 30 s" >&2; exit 1; }
}

# The arguments are the name, where %d is the ticket; the weights; and 1 if rows have serials.
check_year() {
  echo "a year of: $*"

  # All but the last day have been paid.
  awk -v names="$1" -v weights="$2" -v has_serials="$3" 'BEGIN {
    heading = "date,ticket,collector,plastic,kg,naira_per_kg,serial"
    print heading > "year.csv"; print heading > "day.csv"
    print "date,ticket,plastic,kg,naira,collector,serial" > "year_paid.csv"
    for (day = 0; day < 334; day++) for (ticket = 0; ticket < 330; ticket++) {
      date = sprintf("2026-%02d-%02d", day / 28 + 1, day % 28 + 1)
      name = names; sub(/%d/, ticket, name)
      kg = weights == "tens" ? ticket % 33 + 1 : ticket >= 220 ? 5 : 10 + ticket
      serial = has_serials ? day * 330 + ticket + 1 : ""
      row = date "," ticket "," name ",PP," kg ",100," serial
      print row > "year.csv"
      if (day == 333) print row > "day.csv"
      else print date "," ticket ",PP," kg "," kg * 100 "," name "," serial > "year_paid.csv"
    }
  }'

  # Each short code is entered without its ticket and with it. Once all are paid, they come again.
  cut -d, -f1-6 day.csv > plain.csv
  "$PROGRAM" codes plain.csv | awk -F '[:, ]+' '{ print $1; print $1 $2 }' > entries
  : > day_paid.csv
  for visit in first second; do
    pay year.csv year_paid.csv < entries > $visit
    pay day.csv day_paid.csv < entries > on_one_day
    cmp $visit on_one_day
  done

  expect_lines 330 ': PAY ' first
  expect_lines 660 ': ALREADY PAID ' second
  expect_lines 110220 ',PP,' year_paid.csv
}

check_year Walk-in tens 0
check_year Name%d sacks 0
check_year Walk-in sacks 1
check_year '' sacks 0
