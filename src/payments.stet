// What has been paid.

import ./vouchers { Serial, Voucher }
import ./weighings { Naira, Ticket, Weighing, has_distinct_serials, has_distinct_tickets }

// A weighing as it was listed when it was paid. `collector` is empty if the list gave no name, or
// if the payment was made before names were recorded.
pub data Payment {
  ticket: Ticket,
  collector: Text,
  voucher: Voucher,
  value: Naira,
  serial: Serial? = none,
}

pub fn Payment.of(weighing: Weighing) -> Payment {
  Payment {
    ticket: weighing.ticket,
    collector: weighing.collector,
    voucher: weighing.voucher,
    value: weighing.value,
    serial: weighing.serial,
  }
}

// The list may have been edited since this was paid, so neither its ticket nor its code is enough
// to find its row. A weighing that has one of them is in doubt until the collector's name clears
// it. If the row can't be found, it may have lost both, so the name is enough for doubt too.
// A payment that has no name is found only if its row is unchanged.
pub fn Payment.may_be_for(self, weighing: Weighing, list: [Weighing]) -> Bool {
  claim result == not is_cleared(weighing, self, list)

  if weighing.voucher.day != @voucher.day { return false }
  (has_ticket, has_code) = (weighing.ticket == @ticket, weighing.voucher == @voucher)
  has_name = not @collector.is_empty() and weighing.collector == @collector
  if not (has_ticket or has_code or has_name) { return false }

  if not @collector.is_empty() {
    is_found = list.any(row => row.voucher == @voucher and row.collector == @collector)
    if not is_found { return true }
    if not has_name { return false }
  }

  // This collector's own ticket may have had its weight corrected. Their other weighings with this
  // code are cleared only if the row that was paid is unchanged.
  has_ticket or (has_code and not @has_row_in(list))
}

pub fn Payment.has_row_in(self, list: [Weighing]) -> Bool {
  claim result == is_unchanged(self, list)

  list.any(row => @is_just_like(row))
}

// Serials are left out, since a row may be given one after it's paid.
pub fn Payment.is_just_like(self, row: Weighing) -> Bool {
  claim result == is_record_of(self, row)

  row.ticket == @ticket and Payment { ..Payment.of(row), serial: @serial } == self
}

pub fn Payment.has_only_ticket_of(self, row: Weighing) -> Bool {
  @ticket == row.ticket and @collector.is_empty() and @voucher != row.voucher
}

// Of the rows that are listed now, it can only have been for this one.
pub fn Payment.fits_only(self, weighing: Weighing, list: [Weighing]) -> Bool {
  claim if result and list.has(weighing) and (@voucher == weighing.voucher or @collector.size > 0) {
    belongs_to(self, weighing, list)
  }

  // A payment is never in doubt while its row is as it was.
  claim if has_distinct_tickets(list) and is_unchanged(self, list) and list.has(weighing) {
    result == not is_cleared(weighing, self, list)
  }

  // A name alone isn't enough, since the paid row may have been removed and this one added.
  (weighing.ticket == @ticket or weighing.voucher == @voucher)
    and (@collector.is_empty() or @collector == weighing.collector)
    and list.all(row => @may_be_for(row, list) == (row == weighing))
}

// The payment was for some other weighing, as far as can be told without serials.
pub spec fn is_cleared(weighing: Weighing, paid: Payment, list: [Weighing]) -> Bool {
  if has_name_of(paid, weighing) and not is_still_listed(paid, list) { return false }

  is_someone_elses = is_still_listed(paid, list) and paid.collector != weighing.collector
  if has_ticket_of(paid, weighing) { return is_someone_elses }
  paid.voucher != weighing.voucher or is_someone_elses or is_unchanged(paid, list)
}

// Where both have a serial, it has to be the same, and the payment mustn't name somebody else.
pub spec fn is_own(paid: Payment, weighing: Weighing, list: [Weighing]) -> Bool {
  if paid.serial is none or weighing.serial is none { return belongs_to(paid, weighing, list) }
  paid.serial == weighing.serial
    and (paid.collector.size == 0 or paid.collector == weighing.collector)
}

// The payment has this weighing's code, or both its ticket and its name, and wasn't made to
// somebody else. Any other row that has the payment's code is told apart by its name, or by this
// row being unchanged.
pub spec fn belongs_to(paid: Payment, weighing: Weighing, list: [Weighing]) -> Bool {
  (paid.voucher == weighing.voucher
      or (has_ticket_of(paid, weighing) and has_name_of(paid, weighing)))
    and (paid.collector.size == 0 or paid.collector == weighing.collector)
    and every other in list {
      if other != weighing and other.voucher == paid.voucher {
        is_record_of(paid, weighing)
          or (paid.voucher == weighing.voucher
            and paid.collector.size > 0
            and other.collector != paid.collector)
      }
    }
}

pub spec fn has_ticket_of(paid: Payment, weighing: Weighing) -> Bool {
  paid.voucher.day == weighing.voucher.day and paid.ticket == weighing.ticket
}

pub spec fn has_serial_of(paid: Payment, weighing: Weighing) -> Bool {
  paid.serial is not none and paid.serial == weighing.serial
}

// Like a ticket, a name only links a payment to the weighings of its own day.
pub spec fn has_name_of(paid: Payment, weighing: Weighing) -> Bool {
  paid.voucher.day == weighing.voucher.day
    and paid.collector.size > 0
    and paid.collector == weighing.collector
}

// The payment has a name, and the list has a weighing with that name and its code.
pub spec fn is_still_listed(paid: Payment, list: [Weighing]) -> Bool {
  paid.collector.size > 0 and any row in list {
    row.collector == paid.collector and row.voucher == paid.voucher
  }
}

pub spec fn is_unchanged(paid: Payment, list: [Weighing]) -> Bool {
  any row in list { is_record_of(paid, row) }
}

// The payment's row is unchanged, and so is any serial that it had.
pub spec fn is_as_paid(paid: Payment, list: [Weighing]) -> Bool {
  any row in list {
    is_record_of(paid, row) and (paid.serial is none or paid.serial == row.serial)
  }
}

pub spec fn is_record_of(paid: Payment, weighing: Weighing) -> Bool {
  paid.ticket == weighing.ticket
    and paid.collector == weighing.collector
    and paid.voucher == weighing.voucher
    and paid.value == weighing.value
}

// No name has been paid twice on one day's ticket.
pub spec fn pays_each_once(payments: [Payment]) -> Bool {
  every later in 0..payments.size {
    every earlier in 0..later {
      payments[earlier].voucher.day != payments[later].voucher.day
        or payments[earlier].ticket != payments[later].ticket
        or payments[earlier].collector != payments[later].collector
    }
  }
}

pub spec fn pays_each_serial_once(payments: [Payment]) -> Bool {
  every later in 0..payments.size {
    every earlier in 0..later {
      payments[later].serial is none or payments[earlier].serial != payments[later].serial
    }
  }
}

// Each payment is the one record of a row. That's so for as long as the list is only added to.
pub spec fn is_in_step(list: [Weighing], payments: [Payment]) -> Bool {
  has_distinct_tickets(list)
    and has_distinct_serials(list)
    and pays_each_once(payments)
    and every paid in payments { is_as_paid(paid, list) }
}

pub spec fn without_serials(payments: [Payment]) -> [Payment] {
  payments.filter(paid => paid.serial is none)
}
