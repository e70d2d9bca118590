// The harms that no verdict does, for either kind of code and however the list has been edited.
part of verdicts

// A long code is held up by its own serial's payment, and otherwise only by those that have none.
spec fn counted_for(label: Label, payments: [Payment]) -> [Payment] {
  if label.serial is none { payments } else { without_serials(payments) }
}

pub proof fn no_weighing_is_paid_again(
  label: Label,
  ticket: Ticket?,
  list: [Weighing],
  payments: [Payment],
) {
  spec counted = counted_for(label, payments)

  // A ticket is paid again only if it has passed to another collector, and the weighing that it was
  // paid for is still on the list.
  claim if verdict_for(label, ticket, list, payments) returns :pay(weighing) {
    every paid in counted {
      if has_ticket_of(paid, weighing) {
        paid.collector != weighing.collector and is_still_listed(paid, list)
      }
    }
  }

  // A code is paid again only for a second listed weighing, whose ticket or serial was entered. If
  // that's the same collector's, or the first had no name, the first one's row has to be unchanged.
  claim if verdict_for(label, ticket, list, payments) returns :pay(weighing) {
    every paid in counted {
      if paid.voucher == weighing.voucher {
        (label.serial is not none or ticket == weighing.ticket)
          and (is_unchanged(paid, list)
            or (is_still_listed(paid, list) and paid.collector != weighing.collector))
      }
    }
  }

  // Nobody is paid while the list no longer has them with a code that they were paid for that day.
  claim if verdict_for(label, ticket, list, payments) returns :pay(weighing) {
    every paid in counted {
      if has_name_of(paid, weighing) { is_still_listed(paid, list) }
    }
  }
}

pub proof fn no_code_is_paid_too_often(
  label: Label,
  ticket: Ticket?,
  list: [Weighing],
  payments: [Payment],
) {
  spec counted = counted_for(label, payments)

  // No code is paid more often than the list has it.
  claim if verdict_for(label, ticket, list, payments) returns :pay(weighing) {
    not is_used_up(weighing.voucher, list, counted)
  }

  // Nobody is paid for a code more often than they're listed with it. A payment that has no name
  // counts against everybody, unless its row is unchanged.
  claim if verdict_for(label, ticket, list, payments) returns :pay(weighing) {
    if pays_each_once(counted) {
      times_paid(weighing, list, counted) < times_listed(weighing, list)
    }
  }

  if verdict_for(label, ticket, list, payments) is :pay(weighing) and pays_each_once(counted) {
    one_is_left(weighing, list, counted)
  }
}

spec fn times_paid(weighing: Weighing, list: [Weighing], payments: [Payment]) -> Int {
  payments.count(paid => counts_against(paid, weighing, list))
}

spec fn counts_against(paid: Payment, weighing: Weighing, list: [Weighing]) -> Bool {
  paid.voucher == weighing.voucher
    and (paid.collector == weighing.collector
      or (paid.collector.size == 0 and not is_unchanged(paid, list)))
}

spec fn times_listed(weighing: Weighing, list: [Weighing]) -> Int {
  list.count(row => row.voucher == weighing.voucher and row.collector == weighing.collector)
}

// Each of the collector's payments has a different ticket, and that's on another of their rows.
proof fn one_is_left(weighing: Weighing, list: [Weighing], payments: [Payment]) {
  require list.has(weighing),
    is_unclaimed_ignoring_serials(weighing, list, payments),
    pays_each_once(payments)
  claim times_paid(weighing, list, payments) < times_listed(weighing, list)

  spec own = payments.filter(paid => counts_against(paid, weighing, list))
  spec rows =
    list.filter(row => row.voucher == weighing.voucher and row.collector == weighing.collector)
  spec tickets = rows.map(row => row.ticket)
  prove every paid in own {
    paid.collector == weighing.collector
      and paid.ticket != weighing.ticket
      and is_unchanged(paid, list)
  }

  pigeonhole(own, paid => paid.ticket, tickets)
}

// ALREADY PAID is never said because of a ticket alone. The payment has the code's day, plastic and
// weight, or its serial, or else the serial or the name of a row that has this code.
pub proof fn no_ticket_alone_means_paid(
  label: Label,
  ticket: Ticket?,
  list: [Weighing],
  payments: [Payment],
) {
  claim if verdict_for(label, ticket, list, payments) returns :already_paid(paid) {
    is_linked(paid, label, list)
  }
}

spec fn is_linked(paid: Payment, label: Label, list: [Weighing]) -> Bool {
  paid.voucher == label.voucher
    or (label.serial is not none and paid.serial == label.serial)
    or any row in list {
      is_code_for(label, row.voucher, row.serial)
        and (has_serial_of(paid, row) or has_name_of(paid, row))
    }
}
