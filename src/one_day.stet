// Narrows the two files to what bears on one code, and proves that this changes no refusal.
part of refusals

// A refusal searches the rows for each payment, and is worked out for each equal weighing. On a
// year's files, that would keep the clerk waiting for minutes.
pub data OneDay { rows: List<Weighing>, payments: List<Payment> }

// The day's rows and payments. A paid row's date may have been corrected, so this also keeps any
// other day's payment that has the serial of one of `followed`.
pub fn OneDay.of(day: Day, list: [Weighing], payments: [Payment], followed: [Weighing]) -> OneDay {
  claim result.rows == list.filter(row => row.voucher.day == day)
  claim result.payments == payments.filter(paid => bears_on(paid, day, followed))

  rows = list.filter(row => row.voucher.day == day)
  serials = Set.of(followed.filter_map(row => row.serial))

  // This saves looking each of a year's serials up in an empty set.
  if serials.is_empty() {
    return OneDay { rows, payments: payments.filter(paid => paid.voucher.day == day) }
  }

  related = payments.filter(
    paid => paid.voucher.day == day or (paid.serial is some(serial) and serials.has(serial))
  )
  OneDay { rows, payments: related }
}

spec fn bears_on(paid: Payment, day: Day, followed: [Weighing]) -> Bool {
  paid.voucher.day == day or any row in followed { has_serial_of(paid, row) }
}

spec fn is_all_on(day: Day, list: [Weighing]) -> Bool {
  every row in list { row.voucher.day == day }
}

pub proof fn other_days_rows_change_nothing(voucher: Voucher, list: [Weighing], rows: [Weighing]) {
  require rows == list.filter(row => row.voucher.day == voucher.day)
  claim rows.count(row => row.voucher == voucher) == list.count(row => row.voucher == voucher)
  claim if has_distinct_tickets(list) { has_distinct_tickets(rows) }
  claim if has_distinct_serials(list) { has_distinct_serials(rows) }
  claim every paid: Payment {
    if paid.voucher.day == voucher.day { is_as_paid(paid, rows) == is_as_paid(paid, list) }
  }

  claim every paid: Payment {
    every row in rows {
      is_cleared(row, paid, rows) == is_cleared(row, paid, list)
        and belongs_to(paid, row, rows) == belongs_to(paid, row, list)
    }
  }
}

proof fn one_day_is_enough_for_a_short_code(
  refusal: Refusal?,
  weighing: Weighing,
  equals: [Weighing],
  list: [Weighing],
  payments: [Payment],
  day: OneDay,
) {
  spec voucher = weighing.voucher

  require day.rows == list.filter(row => row.voucher.day == voucher.day)
  require day.payments == payments.filter(paid => bears_on(paid, voucher.day, equals))
  require list.has(weighing),
    equals.has(weighing),
    every row in equals { list.has(row) and row.voucher == voucher }
  require is_refusal(refusal, weighing, day.rows, day.payments)

  claim is_refusal(refusal, weighing, list, payments)

  other_days_rows_change_nothing(voucher, list, day.rows)
  prove is_unclaimed(weighing, day.rows, day.payments) == is_unclaimed(weighing, list, payments)
  prove if pays_each_once(payments) { pays_each_once(day.payments) }
  prove every paid in day.payments {
    if is_as_paid(paid, list) and (paid.serial is none or has_distinct_serials(list)) {
      paid.voucher.day == voucher.day
    }
  }

  prove if is_in_step(list, payments) { is_in_step(day.rows, day.payments) }
  prove every paid in day.payments {
    if is_doubtful(paid, day.rows, day.payments) { is_doubtful(paid, list, payments) }
  }
}

pub proof fn one_day_is_enough_for_a_long_code(
  weighing: Weighing,
  list: [Weighing],
  payments: [Payment],
  day: OneDay,
  unnumbered: [Payment],
) {
  spec voucher = weighing.voucher
  spec counted = without_serials(payments)

  require list.has(weighing), day.rows == list.filter(row => row.voucher.day == voucher.day)
  require day.payments == payments.filter(paid => bears_on(paid, voucher.day, []))
  require unnumbered == day.payments.filter(paid => paid.serial is none)

  claim every paid in unnumbered {
    counted.has(paid) and payments.has(paid) and paid.voucher.day == voucher.day
  }

  claim every paid in counted { paid.voucher.day != voucher.day or unnumbered.has(paid) }
  claim is_used_up(voucher, day.rows, unnumbered) == is_used_up(voucher, list, counted)
  claim is_unclaimed_ignoring_serials(weighing, day.rows, unnumbered)
    == is_unclaimed_ignoring_serials(weighing, list, counted)
  claim if pays_each_once(payments) { pays_each_once(unnumbered) }
  claim if is_in_step(list, payments) { is_in_step(day.rows, unnumbered) }
  claim every paid in unnumbered {
    if is_doubtful(paid, day.rows, unnumbered) { is_doubtful(paid, list, payments) }
  }

  other_days_rows_change_nothing(voucher, list, day.rows)
  prove if pays_each_once(payments) { pays_each_once(day.payments) }
}
