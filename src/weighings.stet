// The kiosk's daily weighing list.

import csv
import time
import ./sheets { BadSheet }
import ./vouchers { Day, Kg, Label, Serial, Voucher, read_serial }

pub type Naira = Decimal(2)

// A weighing's number on its day's list.
pub type Ticket = Int where it >= 0, "can't be negative"

pub data Weighing {
  ticket: Ticket,
  collector: Text,
  voucher: Voucher,
  value: Naira,
  serial: Serial? = none,
}

// What its voucher's code says.
pub fn Weighing.label(self) -> Label { Label { voucher: @voucher, serial: @serial } }

type Price = Naira where it >= 0, "can't be negative"

data Row {
  date: time.Date,
  ticket: Ticket,
  collector: Text,
  plastic: Text,
  kg: Kg,
  naira_per_kg: Price,
  serial: Text = "",
}

Row is csv.Csv

pub spec fn has_distinct_tickets(list: [Weighing]) -> Bool {
  list.all_distinct(weighing => (weighing.voucher.day, weighing.ticket))
}

pub spec fn has_distinct_serials(list: [Weighing]) -> Bool {
  every later in 0..list.size {
    every earlier in 0..later {
      list[later].serial is none or list[earlier].serial != list[later].serial
    }
  }
}

pub fn parse(text: Str) -> List<Weighing> {
  claim if succeeds {
    has_distinct_tickets(result) and has_distinct_serials(result)
  }

  var list = List<Weighing>(), tickets = Set<(Day, Ticket)>(), serials = Set<Serial>()
  sheets.each_row<Row>(text, may_lack: ["serial"], (row, line) => {
    invariant has_distinct_tickets(list) and has_distinct_serials(list)
    invariant every listed in list { tickets.has((listed.voucher.day, listed.ticket)) }
    invariant every listed in list {
      if listed.serial is some(number) { serials.has(number) }
    }

    voucher = Voucher.of(row.date, row.plastic, row.kg)
    if not tickets.add((voucher.day, row.ticket)) {
      fail BadSheet { message: "line {line}: ticket {row.ticket} is listed twice on {row.date}" }
    }

    serial = read_serial(row.serial)
    if serial is some(number) and not serials.add(number) {
      fail BadSheet { message: "line {line}: serial {number} is listed twice" }
    }

    value = value_of(voucher, row.naira_per_kg)
      else fail BadSheet { message: "line {line}: the price is too large" }
    list.push(Weighing { ticket: row.ticket, collector: row.collector, voucher, value, serial })
  })

  list
}

fn value_of(voucher: Voucher, naira_per_kg: Price) -> Naira? {
  claim if result is some(value) {
    value.units == kobo(voucher.weight, naira_per_kg.units)
  } else {
    kobo(voucher.weight, naira_per_kg.units) > Int.max_value()
  }

  naira_per_kg.mul(voucher.kg(), :half_up)
}

// The nearest kobo, for a weight in steps of 10 g. Half a kobo goes to the collector.
spec fn kobo(weight: Int, kobo_per_kg: Int) -> Int { (weight * kobo_per_kg + 50) / 100 }
