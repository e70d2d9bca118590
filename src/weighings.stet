// The kiosk's daily weighing list.

import csv
import time
import ./sheets { BadSheet }
import ./vouchers { Day, Kg, Voucher }

pub type Naira = Decimal(2)

// A weighing's number on its day's list.
pub type Ticket = Int where it >= 0, "can't be negative"

pub data Weighing { ticket: Ticket, collector: Text, voucher: Voucher, value: Naira }

type Price = Naira where it >= 0, "can't be negative"

data Row {
  date: time.Date,
  ticket: Ticket,
  collector: Text,
  plastic: Text,
  kg: Kg,
  naira_per_kg: Price,
}

Row is csv.Csv

pub spec fn has_distinct_tickets(list: [Weighing]) -> Bool {
  list.all_distinct(weighing => (weighing.voucher.day, weighing.ticket))
}

pub fn parse(text: Str) -> List<Weighing> {
  claim if succeeds { has_distinct_tickets(result) }

  var list = List<Weighing>(), tickets = Set<(Day, Ticket)>()
  sheets.each_row<Row>(text, (row, line) => {
    invariant has_distinct_tickets(list)
    invariant every listed in list { tickets.has((listed.voucher.day, listed.ticket)) }

    voucher = Voucher.of(row.date, row.plastic, row.kg)
    if not tickets.add((voucher.day, row.ticket)) {
      fail BadSheet { message: "line {line}: ticket {row.ticket} is listed twice on {row.date}" }
    }

    value = value_of(voucher, row.naira_per_kg)
      else fail BadSheet { message: "line {line}: the price is too large" }
    list.push(Weighing { ticket: row.ticket, collector: row.collector, voucher, value })
  })

  list
}

fn value_of(voucher: Voucher, naira_per_kg: Price) -> Naira? {
  claim if result is some(value) {
    value.units == kobo(voucher.weight, naira_per_kg.units)
  } else {
    kobo(voucher.weight, naira_per_kg.units) > Int.max_value()
  }

  naira_per_kg.mul(voucher.kg(), :half_up)
}

// The nearest kobo, for a weight in steps of 10 g. Half a kobo goes to the collector.
spec fn kobo(weight: Int, kobo_per_kg: Int) -> Int { (weight * kobo_per_kg + 50) / 100 }
