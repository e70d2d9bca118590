// Decides whether to pay each voucher that's handed in.

import ./codes { decode, encode }
import ./entries { Entry, has_typo, read_entry }
import ./known_codes {
  identify, is_code_for, is_fair, is_known, is_one_off, is_reading, is_wrong_length,
  lost_serial_is_noticed, may_be, may_be_long, one_mistake_is_harmless, stands_for,
}
import ./payments {
  Payment, has_name_of, has_serial_of, has_ticket_of, is_in_step, is_record_of, is_still_listed,
  pays_each_once, pays_each_serial_once,
}
import ./readings { Doubt }
import ./slips
import ./verdicts { Verdict, verdict_for }
import ./vouchers { Label }
import ./weighings { Weighing, has_distinct_serials }

// How a code was read and, if it has a single reading, what's done about that.
pub type Outcome = exact(Label, Verdict) | repaired(Label, Verdict) | unclear(Doubt)

pub fn Outcome.verdict(self) -> Verdict? {
  :exact(_, verdict) | :repaired(_, verdict) = self else return none
  verdict
}

pub data Answer { entry: Entry, outcome: Outcome }

// Answers the typed lines in order, and adds a payment for each one that's to be paid.
pub fn settle(lines: [Text], list: [Weighing], edit payments: List<Payment>) -> List<Answer> {
  claim result.size == lines.size
  claim payments == old payments + result.filter_map(answer => answer.outcome.payment())
  claim if pays_each_once(old payments)
      and not result.any(answer => pays_long_code(answer.outcome)) {
    pays_each_once(payments)
  }

  claim if pays_each_serial_once(old payments) { pays_each_serial_once(payments) }
  claim if is_in_step(list, old payments) { is_in_step(list, payments) }

  // Each line is answered with all the payments that came before it.
  claim every at, answer in result {
    earlier =
      (old payments).size + result[..at].count(before => before.outcome.payment() is not none)
    answer.entry == read_entry(lines[at], list, payments[..earlier])
      and answer.outcome == decide(answer.entry, list, payments[..earlier])
  }

  var answers = List<Answer>()
  for done, line in lines {
    invariant answers.size == done
    invariant payments.size
      == (old payments).size + answers.count(before => before.outcome.payment() is not none)
    invariant if is_in_step(list, old payments) { is_in_step(list, payments) }
    invariant every at, answer in answers {
      earlier =
        (old payments).size + answers[..at].count(before => before.outcome.payment() is not none)
      earlier <= payments.size
        and answer.entry == read_entry(lines[at], list, payments[..earlier])
        and answer.outcome == decide(answer.entry, list, payments[..earlier])
    }

    entry = read_entry(line, list, payments)
    outcome = decide(entry, list, payments)
    if outcome.payment() is some(payment) { payments.push(payment) }
    answers.push(Answer { entry, outcome })
  }

  answers
}

spec fn pays_long_code(outcome: Outcome) -> Bool {
  outcome is :exact(label, :pay(_)) | :repaired(label, :pay(_)) and label.serial is not none
}

pub fn Outcome.payment(self) -> Payment? {
  claim if @verdict() is some(:pay(weighing)) {
    result is some(paid) and is_record_of(paid, weighing) and paid.serial == weighing.serial
  } else {
    result is none
  }

  :pay(weighing) = (try @verdict()) else return none
  Payment.of(weighing)
}

fn decide(entry: Entry, list: [Weighing], payments: [Payment]) -> Outcome {
  // If every payment has a serial, a listed row's long code is paid the first time.
  claim every weighing in list {
    if has_distinct_serials(list)
        and weighing.serial is not none
        and codes.read(entry.spelling) == encode(weighing.label())
        and payments.all(paid => paid.serial is not none and paid.serial != weighing.serial) {
      result.verdict() == :pay(weighing)
    }
  }

  // What's paid is the code's one reading, which is the one that a repair shows.
  claim if result is :exact(label, :pay(weighing)) | :repaired(label, :pay(weighing)) {
    is_read_as(entry, label, list, payments)
      and is_code_for(label, weighing.voucher, weighing.serial)
  }

  // One mistake in the code of a listed or paid voucher never gets a different voucher paid, and
  // nor does one lost character. For a long code, that means a row with another serial too.
  claim every own: Label {
    if result is :exact(label, :pay(weighing)) | :repaired(label, :pay(weighing))
        and is_known(own, list, payments)
        and codes.read(entry.spelling) is some(written)
        and is_one_off(written, encode(own)) {
      is_code_for(own, weighing.voucher, weighing.serial) and own == label
    }
  } by {
    if result is :exact(label, _) | :repaired(label, _)
        and codes.read(entry.spelling) is some(written) {
      one_mistake_is_harmless(written, label, list, payments)
    }
  }

  // A listed or paid long code without its serial is never repaired.
  claim every own: Label {
    if is_known(own, list, payments)
        and codes.read(entry.spelling) is some(written)
        and codes.lacks_serial(written, encode(own))
        and decode(written) is none {
      result is :unclear(:may_be_long)
    }
  } by {
    if codes.read(entry.spelling) is some(written) {
      lost_serial_is_noticed(written, list, payments)
    }
  }

  // A short code with one reading is paid if just one weighing has it, that weighing's code, ticket
  // and serial are all unpaid, and the list still has whatever else its collector was paid for that
  // day.
  claim every weighing in list {
    if codes.read(entry.spelling) is some(written)
        and stands_for(written, Label { voucher: weighing.voucher }, list, payments)
        and entry.ticket is none
        and list.count(other => other.voucher == weighing.voucher) == 1
        and resembles_no_payment(weighing, list, payments) {
      result.verdict() == :pay(weighing)
    }
  }

  claim (result is :unclear(:wrong_length))
    == if codes.read(entry.spelling) is some(written) {
      is_wrong_length(written, list, payments)
    } else {
      true
    }

  // Nobody is told that a code should have 9 or 13 characters when it has.
  claim if result is :unclear(:wrong_length) and codes.read(entry.spelling) is some(written) {
    codes.size_of(written) != 9 and codes.size_of(written) != 13
  }

  claim (result is :unclear(:may_be_long))
    == (codes.read(entry.spelling) is some(written) and may_be_long(written, list, payments))

  // A repair never gets either of the two answers that don't say that the code was damaged.
  claim if entry.exact_label() is none and has_distinct_serials(list) {
    result.verdict() is not some(:not_listed(_) | :changed(_))
  }

  claim if result is :unclear(:ask_character(question)) {
    codes.read(entry.spelling) is some(written) and is_fair(question, written, list, payments)
  }

  claim if result is :unclear(:no_fit) {
    codes.read(entry.spelling) is some(written)
      and every label: Label { not may_be(written, label, list, payments) }
  }

  // Every other answer that isn't about the handwriting is for the code's one reading.
  claim result is :unclear(_) or any label: Label { is_read_as(entry, label, list, payments) }

  claim every label: Label {
    if is_read_as(entry, label, list, payments) {
      verdict = verdict_for(label, entry.ticket, list, payments)
      result
        == if entry.exact_label() is none {
          :repaired(label, verdict)
        } else {
          :exact(label, verdict)
        }
    }
  }

  written = codes.read(entry.spelling) else return :unclear(:wrong_length)
  prove every row in list {
    if written == encode(row.label()) { is_reading(written, row.label(), list, payments) }
  } by {
    codes.every_code_decodes(row.label())
  }

  match identify(written, list, payments) {
    :exact(label) => :exact(label, verdict_for(label, entry.ticket, list, payments))
    :repaired(label) => :repaired(label, verdict_for(label, entry.ticket, list, payments))
    :unclear(doubt) => :unclear(doubt)
  }
}

// One wrong character in a listed or paid code, even a '#', never gets another code paid, unless it
// leaves a valid code and a ticket.
pub proof fn one_typo_is_harmless(line: Str, own: Label, list: [Weighing], payments: [Payment]) {
  require is_known(own, list, payments)
  require codes.read(line.trim()) is some(typed) and codes.is_within_one(typed, encode(own))

  claim if read_entry(line, list, payments) returns entry {
    if decide(entry, list, payments) returns :exact(_, :pay(weighing))
        | :repaired(_, :pay(weighing)) {
      is_code_for(own, weighing.voucher, weighing.serial)
        or (entry.exact_label() is not none and entry.ticket is not none)
    }
  }

  prove has_typo(line, list, payments)

  codes.every_code_decodes(own)
  if codes.read(line.trim()) is some(typed) {
    prove typed == encode(own) or is_one_off(typed, encode(own))
  }
}

// A listed or paid code that has lost zeros gets its whole code's answer, unless it has become a
// valid code, or may be a copy of another that's listed or paid.
pub proof fn lost_zeros_change_nothing(
  entry: Entry,
  whole: Entry,
  label: Label,
  list: [Weighing],
  payments: [Payment],
) {
  require whole.exact_label() == label,
    whole.ticket == entry.ticket,
    is_known(label, list, payments)
  require codes.read(entry.spelling) is some(written)
    and slips.lacks_leading_zeros(written, encode(label))
    and decode(written) is none
    and every other: Label {
      if may_be(written, other, list, payments) { other == label }
    }

  claim if decide(entry, list, payments) returns answer {
    if decide(whole, list, payments) returns expected {
      expected is :exact(_, verdict) and answer == :repaired(label, verdict)
    }
  }

  if codes.read(entry.spelling) is some(written) { slips.only_zeros_are_put_back(written, label) }
  prove is_read_as(entry, label, list, payments) and is_read_as(whole, label, list, payments)
}

spec fn is_read_as(entry: Entry, label: Label, list: [Weighing], payments: [Payment]) -> Bool {
  codes.read(entry.spelling) is some(written) and is_reading(written, label, list, payments)
}

spec fn resembles_no_payment(weighing: Weighing, list: [Weighing], payments: [Payment]) -> Bool {
  every paid in payments {
    paid.voucher != weighing.voucher
      and not has_ticket_of(paid, weighing)
      and not has_serial_of(paid, weighing)
      and (is_still_listed(paid, list) or not has_name_of(paid, weighing))
  }
}
