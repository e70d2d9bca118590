// Decides whether to pay each voucher that's handed in.

import ./codes { Code, decode, encode }
import ./payments { Payment }
import ./readings { Question }
import ./slips { is_likely_copy, is_possible_copy }
import ./vouchers { Voucher }
import ./weighings { Ticket, Weighing }

// What the clerk typed. The ticket only chooses among weighings that have the same code.
pub data Entry { spelling: Text, ticket: Ticket? }

pub type Outcome =
  | pay(Weighing)
  | already_paid(Payment)
  | may_be_paid(Payment)
  | not_listed(Voucher)
  | ask_whose(unclaimed: List<Weighing>)
  | ask_character(Question)
  | no_fit
  | wrong_length

// Reads CODE or CODE#TICKET. Any other '#' is just a bad character in the code.
pub fn Entry.parse(line: Str) -> Entry {
  if line.cut('#') is (code, some(digits))
      and digits.trim().parse_digits(10) is some(number)
      and Ticket.of(number) is some(ticket) {
    return Entry { spelling: code.trim(), ticket }
  }

  Entry { spelling: line.trim(), ticket: none }
}

// Returns none if the code is damaged.
pub fn Entry.exact_voucher(self) -> Voucher? { decode(try codes.read(@spelling)) }

// Decides the entries in order, and adds a payment for each one that's to be paid.
pub fn settle(entries: [Entry], list: [Weighing], edit payments: List<Payment>) -> List<Outcome> {
  claim result.size == entries.size
  claim payments == old payments + result.filter_map(outcome => outcome.payment())
  claim if pays_each_once(old payments) { pays_each_once(payments) }

  // Each entry is decided with all the payments that came before it.
  claim every at, outcome in result {
    earlier = (old payments).size + result[..at].count(before => before is :pay(_))
    outcome == decide(entries[at], list, payments[..earlier])
  }

  var outcomes = List<Outcome>()
  for done, entry in entries {
    invariant outcomes.size == done
    invariant payments.size == (old payments).size + outcomes.count(before => before is :pay(_))

    outcome = decide(entry, list, payments)
    if outcome.payment() is some(payment) { payments.push(payment) }
    outcomes.push(outcome)
  }

  outcomes
}

spec fn pays_each_once(payments: [Payment]) -> Bool {
  every later in 0..payments.size {
    every earlier in 0..later {
      payments[earlier].voucher.day != payments[later].voucher.day
        or payments[earlier].ticket != payments[later].ticket
        or payments[earlier].collector != payments[later].collector
    }
  }
}

pub fn Outcome.payment(self) -> Payment? {
  :pay(weighing) = self else return none
  Payment.of(weighing)
}

fn decide(entry: Entry, list: [Weighing], payments: [Payment]) -> Outcome {
  claim if result is :pay(weighing) { list.has(weighing) }

  // A ticket is paid again only if it has passed to another collector, and the weighing that it was
  // paid for is still on the list.
  claim if result is :pay(weighing) {
    every paid in payments {
      if has_ticket_of(paid, weighing) {
        paid.collector != weighing.collector and is_still_listed(paid, list)
      }
    }
  }

  // A code is paid again only for a second listed weighing, whose ticket the clerk has named. If
  // that's the same collector's, the first one's row has to be unchanged.
  claim if result is :pay(weighing) {
    every paid in payments {
      if paid.voucher == weighing.voucher {
        entry.ticket == weighing.ticket
          and is_still_listed(paid, list)
          and (paid.collector != weighing.collector or is_unchanged(paid, list))
      }
    }
  }

  // What's paid is the code's one reading.
  claim if result is :pay(weighing) {
    codes.read(entry.spelling) is some(written)
      and stands_for(written, weighing.voucher, list, payments)
  }

  // A code with one reading is paid if just one weighing has it, and neither it nor that ticket has
  // been paid.
  claim every weighing in list {
    if codes.read(entry.spelling) is some(written)
        and stands_for(written, weighing.voucher, list, payments)
        and entry.ticket is none
        and list.count(other => other.voucher == weighing.voucher) == 1
        and is_untouched(weighing, payments) {
      result == :pay(weighing)
    }
  }

  written = codes.read(entry.spelling) else return :wrong_length
  known = list.map(weighing => weighing.voucher) + payments.map(paid => paid.voucher)
  match readings.interpret(written, known) {
    :exact(voucher) | :repaired(voucher) => redeem(voucher, entry.ticket, list, payments)
    :in_doubt(question) => :ask_character(question)
    :no_fit => :no_fit
  }
}

// A valid code stands for its own voucher. A damaged one has to be a likely copy of the voucher's,
// and not a possible copy of any other that's listed or paid.
spec fn stands_for(written: Code, voucher: Voucher, list: [Weighing], payments: [Payment]) -> Bool {
  if decode(written) is some(decoded) { return decoded == voucher }

  is_likely_copy(written, encode(voucher))
    and (every other in list { not is_rival(other.voucher, voucher, written) })
    and (every other in payments { not is_rival(other.voucher, voucher, written) })
}

spec fn is_rival(other: Voucher, voucher: Voucher, written: Code) -> Bool {
  other != voucher and is_possible_copy(written, encode(other))
}

spec fn is_untouched(weighing: Weighing, payments: [Payment]) -> Bool {
  every paid in payments {
    paid.voucher != weighing.voucher and not has_ticket_of(paid, weighing)
  }
}

spec fn has_ticket_of(paid: Payment, weighing: Weighing) -> Bool {
  paid.voucher.day == weighing.voucher.day and paid.ticket == weighing.ticket
}

// The payment has a name, and the list has a weighing with that name and its code.
spec fn is_still_listed(paid: Payment, list: [Weighing]) -> Bool {
  paid.collector.size > 0 and any row in list {
    row.collector == paid.collector and row.voucher == paid.voucher
  }
}

spec fn is_unchanged(paid: Payment, list: [Weighing]) -> Bool {
  any row in list { is_record_of(paid, row) }
}

spec fn is_record_of(paid: Payment, weighing: Weighing) -> Bool {
  paid.ticket == weighing.ticket
    and paid.collector == weighing.collector
    and paid.voucher == weighing.voucher
    and paid.value == weighing.value
}

fn redeem(voucher: Voucher, ticket: Ticket?, list: [Weighing], payments: [Payment]) -> Outcome {
  matching = list.filter(weighing => weighing.voucher == voucher)
  first = matching.first() else {
    paid = payments.first_where(paid => paid.voucher == voucher) else return :not_listed(voucher)
    return :already_paid(paid)
  }

  if matching.filter(weighing => ticket is none or ticket == weighing.ticket) is [chosen] {
    return refusal(chosen, list, payments) else :pay(chosen)
  }

  unclaimed = matching.filter(weighing => refusal(weighing, list, payments) is none)
  if not unclaimed.is_empty() { return :ask_whose(unclaimed) }

  // The collector may hold any of these, so one that's in doubt decides the answer.
  doubted =
    matching.first_where(weighing => refusal(weighing, list, payments) is some(:may_be_paid(_)))
  refusal(doubted else first, list, payments) else panic("none of them is unclaimed")
}

// Returns none if the weighing is unclaimed.
fn refusal(weighing: Weighing, list: [Weighing], payments: [Payment]) -> Outcome? {
  suspects = payments.filter(paid => paid.may_be_for(weighing, list))
  if suspects.first_where(paid => paid.is_surely_for(weighing, list)) is some(paid) {
    return :already_paid(paid)
  }

  :may_be_paid(try suspects.first())
}
