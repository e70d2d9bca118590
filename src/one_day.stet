// Why a code can be answered from its own day's rows, and the payments that bear on them.
part of refusals

// A refusal searches its rows for each payment, and is found for each equal weighing. So it takes
// just one day's, since a year's would keep the clerk waiting for minutes.
pub spec fn is_all_on(day: Day, list: [Weighing]) -> Bool {
  every row in list { row.voucher.day == day }
}

pub proof fn other_days_rows_change_nothing(voucher: Voucher, list: [Weighing], rows: [Weighing]) {
  require rows == list.filter(row => row.voucher.day == voucher.day)
  claim rows.count(row => row.voucher == voucher) == list.count(row => row.voucher == voucher)
  claim if has_distinct_tickets(list) { has_distinct_tickets(rows) }
  claim if has_distinct_serials(list) { has_distinct_serials(rows) }
  claim every paid: Payment {
    if paid.voucher.day == voucher.day { is_as_paid(paid, rows) == is_as_paid(paid, list) }
  }

  claim every paid: Payment {
    every row in rows {
      is_cleared(row, paid, rows) == is_cleared(row, paid, list)
        and belongs_to(paid, row, rows) == belongs_to(paid, row, list)
    }
  }
}

// That day's payments, and any from other days that have the serial of a row with this code.
fn related_payments(voucher: Voucher, rows: [Weighing], payments: [Payment]) -> List<Payment> {
  claim result == payments.filter(paid => bears_on(paid, voucher, rows))

  serials = Set.of(rows.filter(row => row.voucher == voucher).filter_map(row => row.serial))

  payments.filter(
    paid => paid.voucher.day == voucher.day or (paid.serial is some(serial) and serials.has(serial))
  )
}

spec fn bears_on(paid: Payment, voucher: Voucher, rows: [Weighing]) -> Bool {
  paid.voucher.day == voucher.day
    or any row in rows { row.voucher == voucher and has_serial_of(paid, row) }
}

proof fn other_payments_change_nothing(
  voucher: Voucher,
  list: [Weighing],
  payments: [Payment],
  rows: [Weighing],
  related: [Payment],
) {
  require rows == list.filter(row => row.voucher.day == voucher.day)
  require related == payments.filter(paid => bears_on(paid, voucher, rows))
  claim is_used_up(voucher, rows, related) == is_used_up(voucher, list, payments)
  claim every row in rows {
    if row.voucher == voucher {
      is_unclaimed(row, rows, related) == is_unclaimed(row, list, payments)
    }
  }

  claim if is_in_step(list, payments) { is_in_step(rows, related) }
  claim every paid in related {
    if is_doubtful(paid, rows, related) { is_doubtful(paid, list, payments) }
  }

  other_days_rows_change_nothing(voucher, list, rows)
  prove if pays_each_once(payments) { pays_each_once(related) }
  prove every paid in related {
    if is_as_paid(paid, list) and (paid.serial is none or has_distinct_serials(list)) {
      paid.voucher.day == voucher.day
    }
  }
}

proof fn one_day_is_enough(
  answer: Refusal?,
  weighing: Weighing,
  list: [Weighing],
  payments: [Payment],
  rows: [Weighing],
  related: [Payment],
) {
  require rows == list.filter(row => row.voucher.day == weighing.voucher.day)
  require related == payments.filter(paid => bears_on(paid, weighing.voucher, rows))
  require rows.has(weighing), is_refusal(answer, weighing, rows, related)
  claim is_refusal(answer, weighing, list, payments)

  other_payments_change_nothing(weighing.voucher, list, payments, rows, related)
}
