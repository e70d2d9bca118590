// Decides whether to pay a code, once it has been read.

part payment_rules

import ./known_codes { is_code_for, is_known }
import ./payments {
  Payment, belongs_to, has_name_of, has_serial_of, has_ticket_of, is_cleared, is_in_step, is_own,
  is_record_of, is_still_listed, is_unchanged, pays_each_once, without_serials,
}
import ./refusals {
  OneDay, Refusal, RowRefusal, is_doubtful, is_unclaimed, is_unclaimed_ignoring_serials, is_used_up,
  most_doubtful, refusal_for_paid_serial, refusal_ignoring_serials, refusal_of_each,
}
import ./vouchers { Label, Serial, Voucher }
import ./weighings { Ticket, Weighing, has_distinct_serials, has_distinct_tickets }

// What's done about a code once it has been read.
pub type Verdict =
  | pay(Weighing)
  | already_paid(Payment)
  | may_be_paid(Payment)
  | not_listed(Label)
  | changed(Weighing)
  | ask_whose(unclaimed: List<Weighing>)

// A ticket after a long code is ignored.
pub fn verdict_for(
  label: Label,
  ticket: Ticket?,
  list: [Weighing],
  payments: [Payment],
) -> Verdict {
  // Only a listed weighing that has this code is paid.
  claim if result is :pay(weighing) {
    list.has(weighing) and is_code_for(label, weighing.voucher, weighing.serial)
  }

  // No serial is paid twice, by either code and however the list has been edited.
  claim if result is :pay(weighing) {
    every paid in payments { not has_serial_of(paid, weighing) }
  }

  if label.serial is some(serial) {
    verdict_for_long_code(label.voucher, serial, list, payments)
  } else {
    verdict_for_short_code(label.voucher, ticket, list, payments)
  }
}

fn verdict_for_long_code(
  voucher: Voucher,
  serial: Serial,
  list: [Weighing],
  payments: [Payment],
) -> Verdict {
  spec is_paid = payments.any(paid => paid.serial == serial)
  spec counted = without_serials(payments)
  claim result is not :ask_whose(_)

  // A paid serial is shown its payment. That's in doubt just if its row has lost the payment's
  // name.
  claim if is_paid {
    result is :already_paid(paid) | :may_be_paid(paid)
      and payments.has(paid)
      and paid.serial == serial
      and if has_distinct_serials(list) {
        (result is :may_be_paid(_))
          == list.any(row => row.serial == serial and not is_own(paid, row, list))
      }
  }

  claim (result is :not_listed(_)) == (not is_paid and not list.any(row => row.serial == serial))
  claim if result is :not_listed(missing) { missing == Label { voucher, serial } }
  claim if result is :changed(row) {
    list.has(row) and row.serial == serial and row.voucher != voucher
  }

  claim if result is :pay(row) {
    list.has(row)
      and row.serial == serial
      and row.voucher == voucher
      and is_unclaimed_ignoring_serials(row, list, counted)
  }

  // An unpaid serial's row is paid unless it has changed, or a payment with no serial holds it up.
  claim every row in list {
    if has_distinct_serials(list) and row.serial == serial and not is_paid {
      if row.voucher != voucher {
        result == :changed(row)
      } else if is_unclaimed_ignoring_serials(row, list, counted) {
        result == :pay(row)
      } else if result is :already_paid(paid) {
        counted.has(paid) and belongs_to(paid, row, list)
      } else {
        result is :may_be_paid(paid) and counted.has(paid)
      }
    }
  }

  claim if result is :may_be_paid(paid) { is_doubtful(paid, list, payments) }

  // While every paid row is as it was, it's paid the first time, and shown its payment after that.
  claim every row in list {
    if is_in_step(list, payments) and row.voucher == voucher and row.serial == serial {
      if payments.any(paid => is_record_of(paid, row)) {
        result is :already_paid(shown) and is_record_of(shown, row)
      } else {
        result == :pay(row)
      }
    }
  }

  listed = list.first_where(row => row.serial == serial)
  if payments.first_where(paid => paid.serial == serial) is some(paid) {
    return refuse(refusal_for_paid_serial(paid, listed else return :already_paid(paid)))
  }

  weighing = listed else return :not_listed(Label { voucher, serial })
  if weighing.voucher != voucher { return :changed(weighing) }

  // Its own serial is unpaid, and payments with other serials don't hold a long code up.
  day = OneDay.of(voucher.day, list, payments, followed: [])
  unnumbered = day.payments.filter(paid => paid.serial is none)
  proof refusals.one_day_is_enough_for_a_long_code(weighing, list, payments, day, unnumbered)
  proof refusals.other_days_rows_change_nothing(voucher, list, day.rows)
  pay_or_refuse(weighing, refusal_ignoring_serials(weighing, day.rows, unnumbered))
}

fn verdict_for_short_code(
  voucher: Voucher,
  ticket: Ticket?,
  list: [Weighing],
  payments: [Payment],
) -> Verdict {
  claim result is not :changed(_)
  claim (result is :not_listed(_)) == not is_known(Label { voucher }, list, payments)
  claim if result is :not_listed(missing) { missing == Label { voucher } }
  claim if result is :pay(row) {
    list.has(row)
      and row.voucher == voucher
      and is_unclaimed(row, list, payments)
      and (ticket == row.ticket
        or (ticket is none and list.count(other => other.voucher == voucher) == 1))
  }

  // An unclaimed weighing is paid if it's the only one with its code, or its ticket is named.
  claim every weighing in list {
    if weighing.voucher == voucher and (ticket is none or has_distinct_tickets(list)) {
      is_chosen = if ticket is none {
        list.count(row => row.voucher == voucher) == 1
      } else {
        ticket == weighing.ticket
      }

      (result == :pay(weighing)) == (is_chosen and is_unclaimed(weighing, list, payments))
    }
  }

  // While every paid row is as it was, nothing holds a weighing up. Naming its ticket pays it the
  // first time, and shows its own payment after that.
  claim every weighing in list {
    if is_in_step(list, payments) and weighing.voucher == voucher and ticket == weighing.ticket {
      if payments.any(paid => is_record_of(paid, weighing)) {
        result is :already_paid(shown) and is_record_of(shown, weighing)
      } else {
        result == :pay(weighing)
      }
    }
  }

  // ALREADY PAID is said only if every weighing that the entry could mean has a payment of its own.
  claim every weighing in list {
    if result is :already_paid(_)
        and weighing.voucher == voucher
        and (ticket is none or ticket == weighing.ticket) {
      any paid in payments { is_own(paid, weighing, list) }
    }
  }

  // The payment that it shows is on record, and is for this code or a weighing that has it.
  claim if result is :already_paid(paid) {
    payments.has(paid)
      and (paid.voucher == voucher
        or any weighing in list { weighing.voucher == voucher and is_own(paid, weighing, list) })
  }

  // Where the list can't say whose a code is, the holder of a ticket is told ALREADY PAID just when
  // that ticket has been paid for it, and is shown that payment.
  claim if ticket is some(named) and not list.any(row => row.voucher == voucher) {
    if result is :already_paid(shown) {
      shown.ticket == named
    } else {
      not payments.any(paid => paid.voucher == voucher and paid.ticket == named)
    }
  }

  // CHECK is said only of a doubtful payment that holds this code up.
  claim if result is :may_be_paid(paid) {
    payments.has(paid)
      and if list.any(row => row.voucher == voucher) {
        list.any(
          row => row.voucher == voucher
            and (has_serial_of(paid, row) or not is_cleared(row, paid, list))
        ) or (paid.voucher == voucher and is_used_up(voucher, list, payments))
      } else {
        paid.voucher == voucher and ticket is not none
      }
      and is_doubtful(paid, list, payments)
  }

  // The clerk asks whose it is only if the entry doesn't say, and is offered each unclaimed
  // weighing.
  claim if result is :ask_whose(offered) {
    offered.size > 0
      and list.count(row => row.voucher == voucher and (ticket is none or ticket == row.ticket))
        != 1
      and (every row in offered { list.has(row) })
      and every row in list {
        offered.has(row) == (row.voucher == voucher and is_unclaimed(row, list, payments))
      }
  }

  // This may be an earlier day's code, which several collectors had.
  if not list.any(row => row.voucher == voucher) {
    earlier = payments.filter(paid => paid.voucher == voucher)
    first = earlier.first() else return :not_listed(Label { voucher })
    own = earlier.first_where(paid => ticket is none or ticket == paid.ticket)
    return :already_paid(own else return :may_be_paid(first))
  }

  meant = list.filter(row => row.voucher == voucher and (ticket is none or ticket == row.ticket))

  // A day's ticket is on one row, so naming it leaves just that row.
  prove every row in list {
    if has_distinct_tickets(list) and row.voucher == voucher and ticket == row.ticket {
      meant.size == 1 and meant[0] == row
    }
  }

  if meant is [chosen] {
    return pay_or_refuse(chosen, refusal_of_each(voucher, meant, list, payments)[0].refusal)
  }

  equals = refusal_of_each(voucher, list.filter(row => row.voucher == voucher), list, payments)
  prove every equal in equals {
    list.has(equal.row)
      and equal.row.voucher == voucher
      and (equal.refusal is none) == is_unclaimed(equal.row, list, payments)
  }

  prove every row in list {
    if row.voucher == voucher {
      any equal in equals { equal.row == row }
    }
  }

  ask_or_refuse(equals)
}

// For a short code that doesn't single out one of the weighings that have it.
fn ask_or_refuse(equals: [RowRefusal]) -> Verdict {
  claim if equals.any(equal => equal.refusal is none) {
    result is :ask_whose(offered) and offered.size > 0 and every row: Weighing {
      offered.has(row) == any equal in equals { equal.row == row and equal.refusal is none }
    }
  } else {
    (any equal in equals { equal.refusal is some(refusal) and refuse(refusal) == result })
      and every equal in equals {
        if equal.refusal is not some(:own_payment(_)) { result is :may_be_paid(_) }
      }
  }

  unclaimed = equals.filter(equal => equal.refusal is none).map(equal => equal.row)
  if not unclaimed.is_empty() { return :ask_whose(unclaimed) }
  refuse(most_doubtful(equals.filter_map(equal => equal.refusal)))
}

fn pay_or_refuse(weighing: Weighing, refusal: Refusal?) -> Verdict {
  refuse(refusal else return :pay(weighing))
}

fn refuse(refusal: Refusal) -> Verdict {
  match refusal {
    :own_payment(paid) => :already_paid(paid)
    :doubtful_payment(paid) | :reused_ticket(paid) => :may_be_paid(paid)
  }
}
