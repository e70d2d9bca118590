// Answers each line that the clerk types. It's split by entries.stet, its code is read by
// known_codes.stet, and verdicts.stet decides whether to pay that.

part damage_rules

import ./codes { decode, encode }
import ./entries { Entry, has_typo, read_entry }
import ./known_codes {
  identify, is_code_for, is_fair, is_known, is_one_off, is_reading, is_wrong_length,
  lost_serial_is_noticed, may_be, may_be_long, one_mistake_is_harmless, stands_for,
}
import ./payments {
  Payment, has_name_of, has_serial_of, has_ticket_of, is_in_step, is_record_of, is_still_listed,
  pays_each_once, pays_each_serial_once,
}
import ./readings { Doubt }
import ./refusals
import ./slips
import ./verdicts { Verdict, verdict_for }
import ./vouchers { Label }
import ./weighings { Weighing, has_distinct_serials }

// How a code was read and, if it has a single reading, what's done about that.
pub type Outcome = exact(Label, Verdict) | repaired(Label, Verdict) | unclear(Doubt)

pub fn Outcome.verdict(self) -> Verdict? {
  :exact(_, verdict) | :repaired(_, verdict) = self else return none
  verdict
}

pub fn Outcome.payment(self) -> Payment? {
  claim if @verdict() is some(:pay(weighing)) {
    result is some(paid) and is_record_of(paid, weighing) and paid.serial == weighing.serial
  } else {
    result is none
  }

  :pay(weighing) = (try @verdict()) else return none
  Payment.of(weighing)
}

pub data Answer { entry: Entry, outcome: Outcome }

// Answers the typed lines in order, and adds a payment for each one that's to be paid.
pub fn settle(lines: [Text], list: [Weighing], edit payments: List<Payment>) -> List<Answer> {
  claim result.size == lines.size
  claim payments == old payments + result.filter_map(answer => answer.outcome.payment())
  claim if pays_each_once(old payments)
      and not result.any(answer => pays_long_code(answer.outcome)) {
    pays_each_once(payments)
  }

  claim if pays_each_serial_once(old payments) { pays_each_serial_once(payments) }
  claim if is_in_step(list, old payments) { is_in_step(list, payments) }

  // Each line is answered with all the payments that came before it.
  claim every at, answer in result {
    earlier =
      (old payments).size + result[..at].count(before => before.outcome.payment() is not none)
    answer.entry == read_entry(lines[at], list, payments[..earlier])
      and answer.outcome == decide(answer.entry, list, payments[..earlier])
  }

  var answers = List<Answer>()
  for line in lines {
    invariant payments.size
      == (old payments).size + answers.count(before => before.outcome.payment() is not none)

    invariant if pays_each_serial_once(old payments) { pays_each_serial_once(payments) }
    invariant if is_in_step(list, old payments) { is_in_step(list, payments) }
    invariant every at, answer in answers {
      earlier =
        (old payments).size + answers[..at].count(before => before.outcome.payment() is not none)
      earlier <= payments.size
        and answer.entry == read_entry(lines[at], list, payments[..earlier])
        and answer.outcome == decide(answer.entry, list, payments[..earlier])
    }

    entry = read_entry(line, list, payments)
    outcome = decide(entry, list, payments)
    prove if outcome.verdict() is some(:pay(weighing)) {
      every paid in payments { not has_serial_of(paid, weighing) }
    }

    prove if outcome is :exact(label, :pay(weighing)) | :repaired(label, :pay(weighing))
        and label.serial is none {
      every paid in payments {
        not has_ticket_of(paid, weighing) or paid.collector != weighing.collector
      }
    }

    if outcome.payment() is some(payment) { payments.push(payment) }
    answers.push(Answer { entry, outcome })
  }

  answers
}

spec fn pays_long_code(outcome: Outcome) -> Bool {
  outcome is :exact(label, :pay(_)) | :repaired(label, :pay(_)) and label.serial is not none
}

fn decide(entry: Entry, list: [Weighing], payments: [Payment]) -> Outcome {
  // A code that has one reading gets that label's verdict, and is marked if it was repaired.
  claim every label: Label {
    if is_read_as(entry, label, list, payments) {
      verdict = verdict_for(label, entry.ticket, list, payments)
      result
        == if entry.exact_label() is none {
          :repaired(label, verdict)
        } else {
          :exact(label, verdict)
        }
    }
  }

  // No other code gets a verdict.
  claim if result is :exact(label, verdict) | :repaired(label, verdict) {
    is_read_as(entry, label, list, payments)
      and verdict == verdict_for(label, entry.ticket, list, payments)
  }

  written = codes.read(entry.spelling) else return :unclear(:wrong_length)
  match identify(written, list, payments) {
    :exact(label) => :exact(label, verdict_for(label, entry.ticket, list, payments))
    :repaired(label) => :repaired(label, verdict_for(label, entry.ticket, list, payments))
    :unclear(doubt) => :unclear(doubt)
  }
}

spec fn is_read_as(entry: Entry, label: Label, list: [Weighing], payments: [Payment]) -> Bool {
  codes.read(entry.spelling) is some(written) and is_reading(written, label, list, payments)
}

// If every payment has a serial, a listed row's long code is paid the first time.
pub proof fn new_long_code_is_paid(
  entry: Entry,
  weighing: Weighing,
  list: [Weighing],
  payments: [Payment],
) {
  require list.has(weighing), has_distinct_serials(list), weighing.serial is not none
  require codes.read(entry.spelling) == encode(weighing.label())
  require payments.all(paid => paid.serial is not none and paid.serial != weighing.serial)
  claim if decide(entry, list, payments) returns outcome { outcome.verdict() == :pay(weighing) }

  codes.every_code_decodes(weighing.label())
  prove is_read_as(entry, weighing.label(), list, payments)
}

// A short code with one reading is paid if just one weighing has it, that weighing's code, ticket
// and serial are all unpaid, and the list still has whatever else its collector was paid for that
// day.
pub proof fn new_short_code_is_paid(
  entry: Entry,
  weighing: Weighing,
  list: [Weighing],
  payments: [Payment],
) {
  require list.has(weighing), list.count(other => other.voucher == weighing.voucher) == 1
  require entry.ticket is none, resembles_no_payment(weighing, list, payments)
  require codes.read(entry.spelling) is some(written)
    and stands_for(written, Label { voucher: weighing.voucher }, list, payments)
  claim if decide(entry, list, payments) returns outcome { outcome.verdict() == :pay(weighing) }

  prove is_read_as(entry, Label { voucher: weighing.voucher }, list, payments)
  prove refusals.is_unclaimed(weighing, list, payments)
}

spec fn resembles_no_payment(weighing: Weighing, list: [Weighing], payments: [Payment]) -> Bool {
  every paid in payments {
    paid.voucher != weighing.voucher
      and not has_ticket_of(paid, weighing)
      and not has_serial_of(paid, weighing)
      and (is_still_listed(paid, list) or not has_name_of(paid, weighing))
  }
}
