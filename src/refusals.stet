// Works out whether an earlier payment stops a listed weighing from being paid, and which one.

part one_day

import ./payments {
  Payment, belongs_to, has_serial_of, is_as_paid, is_cleared, is_in_step, is_own, is_record_of,
  is_unchanged, pays_each_once, without_serials,
}
import ./vouchers { Day, Voucher }
import ./weighings { Weighing, has_distinct_serials, has_distinct_tickets }

// Why a listed weighing isn't paid. Each case holds the payment that the clerk is shown.
pub type Refusal =
  | own_payment(Payment)
  // It may have been for this weighing, but the files can't settle that.
  | doubtful_payment(Payment)
  // It has no name and another code, so its row may have been removed and its ticket used again.
  | reused_ticket(Payment)

// `refusal` is none if the row is unclaimed.
pub data RowRefusal { row: Weighing, refusal: Refusal? }

// There may be years of rows and payments, so they're gone through only once, however many
// weighings are equal.
pub fn refusal_of_each(
  voucher: Voucher,
  equals: [Weighing],
  list: [Weighing],
  payments: [Payment],
) -> List<RowRefusal> {
  proved require every row in equals { list.has(row) and row.voucher == voucher }
  claim result.size == equals.size
  claim every at, checked in result {
    checked.row == equals[at] and is_refusal(checked.refusal, checked.row, list, payments)
  }

  day = OneDay.of(voucher.day, list, payments, followed: equals)
  var found = List<RowRefusal>()
  for row in equals {
    refusal = refusal_counting_serials(row, day.rows, day.payments)
    proof one_day_is_enough_for_a_short_code(refusal, row, equals, list, payments, day)
    found.push(RowRefusal { row, refusal: refusal })
  }

  found
}

// This is how a short code is refused. Returns none if the weighing is unclaimed.
fn refusal_counting_serials(weighing: Weighing, list: [Weighing], payments: [Payment]) -> Refusal? {
  proved require list.has(weighing), is_all_on(weighing.voucher.day, list)
  claim is_refusal(result, weighing, list, payments)

  // A row whose serial has been paid is shown that payment, as its long code would be.
  claim if payments.any(paid => has_serial_of(paid, weighing)) {
    result is some(:own_payment(shown) | :doubtful_payment(shown))
      and has_serial_of(shown, weighing)
      and (result is some(:own_payment(_))) == is_own(shown, weighing, list)
  }

  // Serials make no difference to a row that has none.
  claim if weighing.serial is none { result == refusal_ignoring_serials(weighing, list, payments) }

  if weighing.serial is none { return refusal_ignoring_serials(weighing, list, payments) }
  if payments.first_where(paid => paid.serial == weighing.serial) is some(paid) {
    return refusal_for_paid_serial(paid, weighing)
  }

  refusal = try refusal_ignoring_serials(weighing, list, payments)

  // This payment has another serial, so it may have been for another voucher.
  if refusal is :own_payment(paid) | :reused_ticket(paid) and paid.serial is not none {
    return :doubtful_payment(paid)
  }

  refusal
}

// The serial's row may have been renamed, or else the serial may have been used again.
pub fn refusal_for_paid_serial(paid: Payment, row: Weighing) -> Refusal {
  if paid.collector.is_empty() or paid.collector == row.collector {
    :own_payment(paid)
  } else {
    :doubtful_payment(paid)
  }
}

// Goes by names, codes and tickets, and not by serials. Returns none if nothing holds it up.
pub fn refusal_ignoring_serials(
  weighing: Weighing,
  list: [Weighing],
  payments: [Payment],
) -> Refusal? {
  proved require list.has(weighing), is_all_on(weighing.voucher.day, list)
  claim (result is none) == is_unclaimed_ignoring_serials(weighing, list, payments)
  claim if result is some(:own_payment(paid)) {
    payments.has(paid) and belongs_to(paid, weighing, list) and not is_cleared(weighing, paid, list)
  }

  claim if result is some(:own_payment(paid)) and is_in_step(list, payments) {
    is_record_of(paid, weighing)
  }

  // A row with no name is shown its own payment, whatever else is on record.
  claim if weighing.collector.size == 0 and payments.any(paid => is_record_of(paid, weighing)) {
    result is some(:own_payment(shown)) and is_record_of(shown, weighing)
  }

  claim if result is some(:doubtful_payment(paid) | :reused_ticket(paid)) {
    payments.has(paid)
      and (not is_cleared(weighing, paid, list)
        or (paid.voucher == weighing.voucher and is_used_up(weighing.voucher, list, payments)))
      and is_doubtful(paid, list, payments)
  }

  suspects = payments.filter(paid => paid.may_be_for(weighing, list))

  // Any other payment with no name may have gone to somebody else, so the row's own comes first.
  if weighing.collector.is_empty()
      and suspects.first_where(paid => paid.is_just_like(weighing)) is some(own) {
    return :own_payment(own)
  }

  if suspects.first_where(paid => paid.fits_only(weighing, list)) is some(paid) {
    if paid.has_only_ticket_of(weighing) { return :reused_ticket(paid) }
    return :own_payment(paid)
  }

  if suspects.first() is some(paid) { return :doubtful_payment(paid) }

  // One row is enough to find all of its collector's payments for a code, though they may have had
  // another that's been renamed or removed. So the payments are counted too.
  same_code = payments.filter(paid => paid.voucher == weighing.voucher)
  if same_code.size < list.count(row => row.voucher == weighing.voucher) { return none }
  if same_code.first_where(paid => not paid.has_row_in(list)) is some(paid) {
    return :doubtful_payment(paid)
  }

  prove not pays_each_once(payments) by {
    if pays_each_once(payments) { code_is_not_used_up(weighing, list, payments) }
  }

  :doubtful_payment(same_code[0])
}

// The collector may hold any of several equal weighings, so one that's in doubt decides the answer.
// A reused ticket is the slightest doubt, so any other is shown before it.
pub fn most_doubtful(refusals: [Refusal]) -> Refusal {
  require refusals.size > 0
  claim refusals.has(result)
  claim (result is :own_payment(_)) == refusals.all(refusal => refusal is :own_payment(_))

  refusals.first_where(refusal => refusal is :doubtful_payment(_))
    else refusals.first_where(refusal => refusal is :reused_ticket(_))
    else refusals[0]
}

// There's no refusal just if the weighing is unclaimed. ALREADY PAID shows its own payment, and
// CHECK shows a doubtful one that holds it up.
pub spec fn is_refusal(
  refusal: Refusal?,
  weighing: Weighing,
  list: [Weighing],
  payments: [Payment],
) -> Bool {
  (refusal is none) == is_unclaimed(weighing, list, payments) and match refusal {
    none => true
    some(:own_payment(paid)) => payments.has(paid)
      and is_own(paid, weighing, list)
      and (is_record_of(paid, weighing) or not is_in_step(list, payments))
    some(:doubtful_payment(paid) | :reused_ticket(paid)) => payments.has(paid)
      and (has_serial_of(paid, weighing)
        or not is_cleared(weighing, paid, list)
        or (paid.voucher == weighing.voucher and is_used_up(weighing.voucher, list, payments)))
      and is_doubtful(paid, list, payments)
  }
}

// No payment holds the weighing up, so it may be paid.
pub spec fn is_unclaimed(weighing: Weighing, list: [Weighing], payments: [Payment]) -> Bool {
  is_unclaimed_ignoring_serials(weighing, list, payments)
    and every paid in payments { not has_serial_of(paid, weighing) }
}

// None of these payments holds the weighing up, by the rules that don't look at serials.
pub spec fn is_unclaimed_ignoring_serials(
  weighing: Weighing,
  list: [Weighing],
  payments: [Payment],
) -> Bool {
  not is_used_up(weighing.voucher, list, payments)
    and every paid in payments { is_cleared(weighing, paid, list) }
}

pub spec fn is_used_up(voucher: Voucher, list: [Weighing], payments: [Payment]) -> Bool {
  payments.count(paid => paid.voucher == voucher) >= list.count(row => row.voucher == voucher)
}

// A payment is in doubt only if its row isn't as it was paid, or else if its code is used up by a
// file that has some name's ticket twice.
pub spec fn is_doubtful(paid: Payment, list: [Weighing], payments: [Payment]) -> Bool {
  not (has_distinct_tickets(list)
      and is_as_paid(paid, list)
      and (paid.serial is none or has_distinct_serials(list)))
    or (is_used_up(paid.voucher, list, payments) and not pays_each_once(payments))
}

// Each of the code's payments is the record of a different row, and none is this weighing's.
proof fn code_is_not_used_up(weighing: Weighing, list: [Weighing], payments: [Payment]) {
  require list.has(weighing), pays_each_once(payments)
  require every paid in payments {
    is_cleared(weighing, paid, list)
      and (paid.voucher != weighing.voucher or is_unchanged(paid, list))
  }

  claim not is_used_up(weighing.voucher, list, payments)

  spec same_code = payments.filter(paid => paid.voucher == weighing.voucher)
  spec rows = list.filter(row => row.voucher == weighing.voucher)
  spec holders = rows.map(row => (row.ticket, row.collector))
  prove every paid in same_code {
    is_unchanged(paid, list)
      and (paid.ticket != weighing.ticket or paid.collector != weighing.collector)
  }

  pigeonhole(same_code, paid => (paid.ticket, paid.collector), holders)
}
