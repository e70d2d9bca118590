// Decides whether to pay each voucher that's handed in.

import ./codes { Code, decode, encode, exceeds_short_size }
import ./payments {
  Payment, belongs_to, has_name_of, has_serial_of, has_ticket_of, is_as_paid, is_cleared, is_own,
  is_record_of, is_still_listed, is_unchanged, is_in_step, pays_each_once, pays_each_serial_once,
}
import ./readings { Doubt, Question, Reading }
import ./refusals {
  OneDay, Refusal, RowRefusal, is_doubtful, is_unclaimed, is_unclaimed_ignoring_serials, is_used_up,
  most_doubtful, refusal_for_paid_serial, refusal_ignoring_serials, refusal_of_each,
}
import ./slips { is_likely_copy, is_possible_copy }
import ./vouchers { Label, Serial, Voucher }
import ./weighings { Ticket, Weighing, has_distinct_serials, has_distinct_tickets }

// What the clerk typed. The ticket only chooses among weighings that have the same short code.
pub data Entry { spelling: Text, ticket: Ticket? }

// What's done about a code once it has been read.
pub type Verdict =
  | pay(Weighing)
  | already_paid(Payment)
  | may_be_paid(Payment)
  | not_listed(Label)
  | changed(Weighing)
  | ask_whose(unclaimed: List<Weighing>)

// How a code was read and, if it has a single reading, what's done about that.
pub type Outcome = exact(Label, Verdict) | repaired(Label, Verdict) | unclear(Doubt)

pub fn Outcome.verdict(self) -> Verdict? {
  :exact(_, verdict) | :repaired(_, verdict) = self else return none
  verdict
}

fn answer_for(weighing: Weighing, refusal: Refusal?) -> Verdict {
  refuse(refusal else return :pay(weighing))
}

fn refuse(refusal: Refusal) -> Verdict {
  match refusal {
    :own_payment(paid) => :already_paid(paid)
    :doubtful_payment(paid) | :reused_ticket(paid) => :may_be_paid(paid)
  }
}

pub data Answer { entry: Entry, outcome: Outcome }

// Reads CODE or CODE#TICKET. Any other '#' is just a bad character in the code.
pub fn Entry.parse(line: Str) -> Entry {
  if line.cut('#') is (code, some(digits))
      and digits.trim().parse_digits(10) is some(number)
      and Ticket.of(number) is some(ticket) {
    return Entry { spelling: code.trim(), ticket }
  }

  Entry { spelling: line.trim(), ticket: none }
}

// A '#' that stands for one character of a listed or paid code doesn't start a ticket, unless it
// follows a valid code.
fn read_entry(line: Str, list: [Weighing], payments: [Payment]) -> Entry {
  claim result
    == if Entry.parse(line).exact_label() is none and has_typo(line, list, payments) {
      Entry { spelling: line.trim(), ticket: none }
    } else {
      Entry.parse(line)
    }

  parsed = Entry.parse(line)
  if parsed.ticket is not none
      and parsed.exact_label() is none
      and codes.read(line.trim()) is some(whole)
      and is_typo_of_known_code(whole, list, payments) {
    return Entry { spelling: line.trim(), ticket: none }
  }

  parsed
}

spec fn has_typo(line: Str, list: [Weighing], payments: [Payment]) -> Bool {
  codes.read(line.trim()) is some(whole) and any own: Label {
    is_known(own, list, payments) and codes.is_within_one(whole, encode(own))
  }
}

fn is_typo_of_known_code(written: Code, list: [Weighing], payments: [Payment]) -> Bool {
  claim result == any own: Label {
    is_known(own, list, payments) and codes.is_within_one(written, encode(own))
  }

  codes.corrections(written).any(
    label => list.any(row => label.fits(row.voucher, row.serial))
      or payments.any(paid => label.fits(paid.voucher, paid.serial))
  )
}

// Returns none if the code is damaged.
pub fn Entry.exact_label(self) -> Label? { decode(try codes.read(@spelling)) }

// Answers the typed lines in order, and adds a payment for each one that's to be paid.
pub fn settle(lines: [Text], list: [Weighing], edit payments: List<Payment>) -> List<Answer> {
  claim result.size == lines.size
  claim payments == old payments + result.filter_map(answer => answer.outcome.payment())
  claim if pays_each_once(old payments)
      and not result.any(answer => is_long_entry(answer.entry, list)) {
    pays_each_once(payments)
  }

  claim if pays_each_serial_once(old payments) { pays_each_serial_once(payments) }
  claim if is_in_step(list, old payments) { is_in_step(list, payments) }

  // Each line is answered with all the payments that came before it.
  claim every at, answer in result {
    earlier =
      (old payments).size + result[..at].count(before => before.outcome.payment() is not none)
    answer.entry == read_entry(lines[at], list, payments[..earlier])
      and answer.outcome == decide(answer.entry, list, payments[..earlier])
  }

  var answers = List<Answer>()
  for done, line in lines {
    invariant answers.size == done
    invariant payments.size
      == (old payments).size + answers.count(before => before.outcome.payment() is not none)
    invariant if is_in_step(list, old payments) { is_in_step(list, payments) }
    invariant every at, answer in answers {
      earlier =
        (old payments).size + answers[..at].count(before => before.outcome.payment() is not none)
      earlier <= payments.size
        and answer.entry == read_entry(lines[at], list, payments[..earlier])
        and answer.outcome == decide(answer.entry, list, payments[..earlier])
    }

    entry = read_entry(line, list, payments)
    outcome = decide(entry, list, payments)
    if outcome.payment() is some(payment) { payments.push(payment) }
    answers.push(Answer { entry, outcome })
  }

  answers
}

pub fn Outcome.payment(self) -> Payment? {
  claim if @verdict() is some(:pay(weighing)) {
    result is some(paid) and is_record_of(paid, weighing) and paid.serial == weighing.serial
  } else {
    result is none
  }

  :pay(weighing) = (try @verdict()) else return none
  Payment.of(weighing)
}

// A long code is held up by its own serial's payment, and otherwise only by those that have none.
spec fn counted_for(entry: Entry, list: [Weighing], payments: [Payment]) -> [Payment] {
  if is_long_entry(entry, list) { without_serials(payments) } else { payments }
}

// It's a valid long code, or else a likely copy of a listed one.
spec fn is_long_entry(entry: Entry, list: [Weighing]) -> Bool {
  if entry.exact_label() is some(label) { return label.serial is not none }
  codes.read(entry.spelling) is some(written) and any row in list {
    row.serial is not none and is_likely_copy(written, encode(row.label()))
  }
}

spec fn without_serials(payments: [Payment]) -> [Payment] {
  payments.filter(paid => paid.serial is none)
}

fn decide(entry: Entry, list: [Weighing], payments: [Payment]) -> Outcome {
  spec counted = counted_for(entry, list, payments)
  claim if result.verdict() is some(:pay(weighing)) { list.has(weighing) }

  // No serial is paid twice, whatever was typed and however the list has been edited.
  claim if result.verdict() is some(:pay(weighing)) {
    every paid in payments { not has_serial_of(paid, weighing) }
  }

  // If every payment has a serial, a listed row's long code is paid the first time.
  claim every weighing in list {
    if has_distinct_serials(list)
        and weighing.serial is not none
        and codes.read(entry.spelling) == encode(weighing.label())
        and payments.all(paid => paid.serial is not none and paid.serial != weighing.serial) {
      result.verdict() == :pay(weighing)
    }
  }

  // A ticket is paid again only if it has passed to another collector, and the weighing that it was
  // paid for is still on the list.
  claim if result.verdict() is some(:pay(weighing)) {
    every paid in counted {
      if has_ticket_of(paid, weighing) {
        paid.collector != weighing.collector and is_still_listed(paid, list)
      }
    }
  }

  // A code is paid again only for a second listed weighing, whose ticket or serial was entered. If
  // that's the same collector's, or the first had no name, the first one's row has to be unchanged.
  claim if result.verdict() is some(:pay(weighing)) {
    every paid in counted {
      if paid.voucher == weighing.voucher {
        (is_long_entry(entry, list) or entry.ticket == weighing.ticket)
          and (is_unchanged(paid, list)
            or (is_still_listed(paid, list) and paid.collector != weighing.collector))
      }
    }
  }

  // Nobody is paid while the list no longer has them with a code that they were paid for that day.
  claim if result.verdict() is some(:pay(weighing)) {
    every paid in counted {
      if has_name_of(paid, weighing) { is_still_listed(paid, list) }
    }
  }

  // However the list has been edited, no code is paid more often than the list has it.
  claim if result.verdict() is some(:pay(weighing)) {
    not is_used_up(weighing.voucher, list, counted)
  }

  // However the list has been edited, nobody is paid for a code more often than they're listed with
  // it. A payment that has no name counts against everybody, unless its row is unchanged.
  claim if result.verdict() is some(:pay(weighing)) and pays_each_once(counted) {
    times_paid(weighing, list, counted) < times_listed(weighing, list)
  } by {
    if result.verdict() is some(:pay(weighing)) and pays_each_once(counted) {
      one_is_left(weighing, list, counted)
    }
  }

  // ALREADY PAID is never said because of a ticket alone. The payment has the code's day, plastic
  // and weight, or its serial, or else the serial or the name of a row that has this code.
  claim every label: Label {
    if result.verdict() is some(:already_paid(paid)) and is_read_as(entry, label, list, payments) {
      is_linked(paid, label, list)
    }
  }

  // What's paid is the code's one reading, which is the one that a repair shows.
  claim if result is :exact(label, :pay(weighing)) | :repaired(label, :pay(weighing)) {
    is_read_as(entry, label, list, payments)
      and is_code_for(label, weighing.voucher, weighing.serial)
  }

  // One mistake in the code of a listed or paid voucher never gets a different voucher paid, and
  // nor does one lost character. For a long code, that means a row with another serial too.
  claim every own: Label {
    if result is :exact(label, :pay(weighing)) | :repaired(label, :pay(weighing))
        and is_known(own, list, payments)
        and codes.read(entry.spelling) is some(written)
        and is_one_off(written, encode(own)) {
      is_code_for(own, weighing.voucher, weighing.serial) and own == label
    }
  } by {
    if result is :exact(label, _) | :repaired(label, _)
        and codes.read(entry.spelling) is some(written) {
      one_mistake_is_harmless(written, label, list, payments)
    }
  }

  // A listed or paid long code without its serial is never repaired.
  claim every own: Label {
    if is_known(own, list, payments)
        and codes.read(entry.spelling) is some(written)
        and codes.lacks_serial(written, encode(own))
        and decode(written) is none {
      result is :unclear(:may_be_long)
    }
  } by {
    if codes.read(entry.spelling) is some(written) {
      lost_serial_is_noticed(written, list, payments)
    }
  }

  // A short code with one reading is paid if just one weighing has it, that weighing's code, ticket
  // and serial are all unpaid, and the list still has whatever else its collector was paid for that
  // day.
  claim every weighing in list {
    if codes.read(entry.spelling) is some(written)
        and stands_for(written, Label { voucher: weighing.voucher }, list, payments)
        and entry.ticket is none
        and list.count(other => other.voucher == weighing.voucher) == 1
        and resembles_no_payment(weighing, list, payments) {
      result.verdict() == :pay(weighing)
    }
  }

  claim (result is :unclear(:wrong_length))
    == if codes.read(entry.spelling) is some(written) {
      is_wrong_length(written, list, payments)
    } else {
      true
    }

  // Nobody is told that a code should have 9 or 13 characters when it has.
  claim if result is :unclear(:wrong_length) and codes.read(entry.spelling) is some(written) {
    codes.size_of(written) != 9 and codes.size_of(written) != 13
  }

  claim (result is :unclear(:may_be_long))
    == (codes.read(entry.spelling) is some(written) and may_be_long(written, list, payments))

  // A repair never gets either of the two answers that don't say that the code was damaged.
  claim if entry.exact_label() is none and has_distinct_serials(list) {
    result.verdict() is not some(:not_listed(_) | :changed(_))
  }

  claim if result is :unclear(:ask_character(question)) {
    codes.read(entry.spelling) is some(written) and is_fair(question, written, list, payments)
  }

  claim if result is :unclear(:no_fit) {
    codes.read(entry.spelling) is some(written)
      and every label: Label { not may_be(written, label, list, payments) }
  }

  // Every other answer that isn't about the handwriting is for the code's one reading.
  claim result is :unclear(_) or any label: Label { is_read_as(entry, label, list, payments) }

  claim every label: Label {
    if is_read_as(entry, label, list, payments) {
      verdict = verdict_for(label, entry.ticket, list, payments)
      result
        == if entry.exact_label() is none {
          :repaired(label, verdict)
        } else {
          :exact(label, verdict)
        }
    }
  }

  written = codes.read(entry.spelling) else return :unclear(:wrong_length)
  prove every row in list {
    if written == encode(row.label()) { is_reading(written, row.label(), list, payments) }
  } by {
    codes.every_code_decodes(row.label())
  }

  match identify(written, list, payments) {
    :exact(label) => :exact(label, verdict_for(label, entry.ticket, list, payments))
    :repaired(label) => :repaired(label, verdict_for(label, entry.ticket, list, payments))
    :unclear(doubt) => :unclear(doubt)
  }
}

// A ticket after a long code is ignored.
fn verdict_for(label: Label, ticket: Ticket?, list: [Weighing], payments: [Payment]) -> Verdict {
  if label.serial is some(serial) {
    verdict_for_long_code(label.voucher, serial, list, payments)
  } else {
    verdict_for_short_code(label.voucher, ticket, list, payments)
  }
}

// One wrong character in a listed or paid code, even a '#', never gets another code paid, unless it
// leaves a valid code and a ticket.
pub proof fn one_typo_is_harmless(line: Str, own: Label, list: [Weighing], payments: [Payment]) {
  require is_known(own, list, payments)
  require codes.read(line.trim()) is some(typed) and codes.is_within_one(typed, encode(own))

  claim if read_entry(line, list, payments) returns entry {
    if decide(entry, list, payments) returns :exact(_, :pay(weighing))
        | :repaired(_, :pay(weighing)) {
      is_code_for(own, weighing.voucher, weighing.serial)
        or (entry.exact_label() is not none and entry.ticket is not none)
    }
  }

  prove has_typo(line, list, payments)

  codes.every_code_decodes(own)
  if codes.read(line.trim()) is some(typed) {
    prove typed == encode(own) or is_one_off(typed, encode(own))
  }
}

// A listed or paid code that has lost zeros gets its whole code's answer, unless it has become a
// valid code, or may be a copy of another that's listed or paid.
pub proof fn lost_zeros_change_nothing(
  entry: Entry,
  whole: Entry,
  label: Label,
  list: [Weighing],
  payments: [Payment],
) {
  require whole.exact_label() == label,
    whole.ticket == entry.ticket,
    is_known(label, list, payments)
  require codes.read(entry.spelling) is some(written)
    and slips.lacks_leading_zeros(written, encode(label))
    and decode(written) is none
    and every other: Label {
      if may_be(written, other, list, payments) { other == label }
    }

  claim if decide(entry, list, payments) returns answer {
    if decide(whole, list, payments) returns expected {
      expected is :exact(_, verdict) and answer == :repaired(label, verdict)
    }
  }

  if codes.read(entry.spelling) is some(written) { slips.only_zeros_are_put_back(written, label) }
  prove is_read_as(entry, label, list, payments) and is_read_as(whole, label, list, payments)
}

fn identify(written: Code, list: [Weighing], payments: [Payment]) -> Reading {
  claim (result is :unclear(:wrong_length)) == is_wrong_length(written, list, payments)
  claim (result is :unclear(:may_be_long)) == may_be_long(written, list, payments)
  claim if result is :exact(label) | :repaired(label) { is_reading(written, label, list, payments) }

  claim (result is :exact(_)) == (decode(written) is not none)
  claim every label: Label {
    if is_reading(written, label, list, payments) {
      result == :exact(label) or result == :repaired(label)
    }
  }

  claim if result is :unclear(:ask_character(question)) {
    is_fair(question, written, list, payments)
  }

  claim if result is :unclear(:no_fit) {
    every label: Label { not may_be(written, label, list, payments) }
  }

  // Most codes are valid, and needn't be compared with years of payments.
  if decode(written) is not none { return readings.interpret(written, []) }

  // A long code can lose so many zeros that it's no longer than a short one.
  var known = list.filter_map(row => long_candidate(written, row.voucher, row.serial))
    + payments.filter_map(paid => long_candidate(written, paid.voucher, paid.serial))
  if not exceeds_short_size(written) {
    known += list.filter_map(row => candidate(written, Label { voucher: row.voucher }))
      + payments.filter_map(paid => candidate(written, Label { voucher: paid.voucher }))
  }

  prove every label in known { is_known(label, list, payments) }
  prove every label: Label {
    if is_possible_copy(written, encode(label)) {
      known.has(label) == is_known(label, list, payments)
    }
  } by {
    slips.only_long_codes_change_kind(written, label)
  }

  prove every label: Label {
    if is_reading(written, label, list, payments) {
      known.has(label) and readings.is_only_reading(label, written, known)
    }
  }

  readings.interpret(written, known)
}

// Returns none unless `written` may be a copy of the long code that has these fields.
fn long_candidate(written: Code, voucher: Voucher, serial: Serial?) -> Label? {
  claim every label: Label {
    (result == label)
      == (label == Label { voucher, serial }
        and serial is not none
        and is_possible_copy(written, encode(label)))
  } by {
    slips.only_long_codes_change_kind(written, label)
  }

  // One that's this short still has its day, and most of a year's needn't be worked out.
  if not exceeds_short_size(written) and not codes.may_have_day(written, voucher.day) {
    return none
  }

  candidate(written, Label { voucher, serial: try serial })
}

fn candidate(written: Code, label: Label) -> Label? {
  claim result == if is_possible_copy(written, encode(label)) { some(label) } else { none }

  if is_possible_copy(written, encode(label)) { label } else { none }
}

spec fn is_read_as(entry: Entry, label: Label, list: [Weighing], payments: [Payment]) -> Bool {
  codes.read(entry.spelling) is some(written) and is_reading(written, label, list, payments)
}

spec fn is_reading(written: Code, label: Label, list: [Weighing], payments: [Payment]) -> Bool {
  stands_for(written, label, list, payments)
    and (decode(written) is not none or is_known(label, list, payments))
}

// It has no one reading, and has the wrong length for any code.
spec fn is_wrong_length(written: Code, list: [Weighing], payments: [Payment]) -> Bool {
  (every label: Label { not is_reading(written, label, list, payments) })
    and not codes.has_right_size(written)
}

// It has no one reading, and has a short code's length, but may be what's left of a long one.
spec fn may_be_long(written: Code, list: [Weighing], payments: [Payment]) -> Bool {
  (every label: Label { not is_reading(written, label, list, payments) })
    and codes.has_right_size(written)
    and any label: Label {
      is_known(label, list, payments) and readings.may_be_cut_from(written, label)
    }
}

spec fn is_fair(question: Question, written: Code, list: [Weighing], payments: [Payment]) -> Bool {
  readings.narrows_down(question, written) and every label: Label {
    question.choices.has(label) == may_be(written, label, list, payments)
  }
}

spec fn may_be(written: Code, label: Label, list: [Weighing], payments: [Payment]) -> Bool {
  is_known(label, list, payments) and is_possible_copy(written, encode(label))
}

spec fn is_known(label: Label, list: [Weighing], payments: [Payment]) -> Bool {
  list.any(row => is_code_for(label, row.voucher, row.serial))
    or payments.any(paid => is_code_for(label, paid.voucher, paid.serial))
}

// A row or a payment that has a serial has both a long code and a short one.
spec fn is_code_for(label: Label, voucher: Voucher, serial: Serial?) -> Bool {
  label.voucher == voucher and (label.serial is none or label.serial == serial)
}

// A valid code stands for its own label. A damaged one has to be a likely copy of the label's,
// and not a possible copy of any other that's listed or paid.
spec fn stands_for(written: Code, label: Label, list: [Weighing], payments: [Payment]) -> Bool {
  if decode(written) is some(decoded) { return decoded == label }

  is_likely_copy(written, encode(label)) and every other: Label {
    if may_be(written, other, list, payments) { other == label }
  }
}

spec fn is_one_off(written: Code, code: Code) -> Bool {
  codes.has_one_mistake(written, code) or codes.lacks_one_character(written, code)
}

proof fn one_mistake_is_harmless(
  written: Code,
  label: Label,
  list: [Weighing],
  payments: [Payment],
) {
  require stands_for(written, label, list, payments)
  claim every own: Label {
    if is_known(own, list, payments) and is_one_off(written, encode(own)) { own == label }
  } by {
    if codes.has_one_mistake(written, encode(own)) { codes.one_mistake_is_caught(written, own) }
  }
}

proof fn lost_serial_is_noticed(written: Code, list: [Weighing], payments: [Payment]) {
  claim every own: Label {
    if is_known(own, list, payments)
        and codes.lacks_serial(written, encode(own))
        and decode(written) is none {
      may_be_long(written, list, payments)
    }
  } by {
    slips.lost_serial_is_only_possible(written, own)
  }
}

spec fn is_linked(paid: Payment, label: Label, list: [Weighing]) -> Bool {
  paid.voucher == label.voucher
    or (label.serial is not none and paid.serial == label.serial)
    or any row in list {
      is_code_for(label, row.voucher, row.serial)
        and (has_serial_of(paid, row) or has_name_of(paid, row))
    }
}

spec fn resembles_no_payment(weighing: Weighing, list: [Weighing], payments: [Payment]) -> Bool {
  every paid in payments {
    paid.voucher != weighing.voucher
      and not has_ticket_of(paid, weighing)
      and not has_serial_of(paid, weighing)
      and (is_still_listed(paid, list) or not has_name_of(paid, weighing))
  }
}

spec fn times_paid(weighing: Weighing, list: [Weighing], payments: [Payment]) -> Int {
  payments.count(paid => counts_against(paid, weighing, list))
}

spec fn counts_against(paid: Payment, weighing: Weighing, list: [Weighing]) -> Bool {
  paid.voucher == weighing.voucher
    and (paid.collector == weighing.collector
      or (paid.collector.size == 0 and not is_unchanged(paid, list)))
}

spec fn times_listed(weighing: Weighing, list: [Weighing]) -> Int {
  list.count(row => row.voucher == weighing.voucher and row.collector == weighing.collector)
}

// Each of the collector's payments has a different ticket, and that's on another of their rows.
proof fn one_is_left(weighing: Weighing, list: [Weighing], payments: [Payment]) {
  require list.has(weighing),
    is_unclaimed_ignoring_serials(weighing, list, payments),
    pays_each_once(payments)
  claim times_paid(weighing, list, payments) < times_listed(weighing, list)

  spec own = payments.filter(paid => counts_against(paid, weighing, list))
  spec rows =
    list.filter(row => row.voucher == weighing.voucher and row.collector == weighing.collector)
  spec tickets = rows.map(row => row.ticket)
  prove every paid in own {
    paid.collector == weighing.collector
      and paid.ticket != weighing.ticket
      and is_unchanged(paid, list)
  }

  pigeonhole(own, paid => paid.ticket, tickets)
}

fn verdict_for_long_code(
  voucher: Voucher,
  serial: Serial,
  list: [Weighing],
  payments: [Payment],
) -> Verdict {
  spec is_paid = payments.any(paid => paid.serial == serial)
  spec counted = without_serials(payments)
  claim result is not :ask_whose(_)

  // A paid serial is shown its payment. That's in doubt just if its row has lost the payment's
  // name.
  claim if is_paid {
    result is :already_paid(paid) | :may_be_paid(paid)
      and payments.has(paid)
      and paid.serial == serial
      and if has_distinct_serials(list) {
        (result is :may_be_paid(_))
          == list.any(row => row.serial == serial and not is_own(paid, row, list))
      }
  }

  claim (result is :not_listed(_)) == (not is_paid and not list.any(row => row.serial == serial))
  claim if result is :not_listed(missing) { missing == Label { voucher, serial } }
  claim if result is :changed(row) {
    list.has(row) and row.serial == serial and row.voucher != voucher
  }

  claim if result is :pay(row) {
    list.has(row)
      and row.serial == serial
      and row.voucher == voucher
      and is_unclaimed_ignoring_serials(row, list, counted)
  }

  // An unpaid serial's row is paid unless it has changed, or a payment with no serial holds it up.
  claim every row in list {
    if has_distinct_serials(list) and row.serial == serial and not is_paid {
      if row.voucher != voucher {
        result == :changed(row)
      } else if is_unclaimed_ignoring_serials(row, list, counted) {
        result == :pay(row)
      } else if result is :already_paid(paid) {
        counted.has(paid) and belongs_to(paid, row, list)
      } else {
        result is :may_be_paid(paid) and counted.has(paid)
      }
    }
  }

  claim if result is :may_be_paid(paid) { is_doubtful(paid, list, payments) }

  // While every paid row is as it was, it's paid the first time, and shown its payment after that.
  claim every row in list {
    if is_in_step(list, payments) and row.voucher == voucher and row.serial == serial {
      if payments.any(paid => is_record_of(paid, row)) {
        result is :already_paid(shown) and is_record_of(shown, row)
      } else {
        result == :pay(row)
      }
    }
  }

  listed = list.first_where(row => row.serial == serial)
  if payments.first_where(paid => paid.serial == serial) is some(paid) {
    return refuse(refusal_for_paid_serial(paid, listed else return :already_paid(paid)))
  }

  weighing = listed else return :not_listed(Label { voucher, serial })
  if weighing.voucher != voucher { return :changed(weighing) }

  day = OneDay.of(voucher.day, list, payments, followed: [])
  unnumbered = day.payments.filter(paid => paid.serial is none)
  proof refusals.other_days_rows_change_nothing(voucher, list, day.rows)
  answer_for(weighing, refusal_ignoring_serials(weighing, day.rows, unnumbered))
}

fn verdict_for_short_code(
  voucher: Voucher,
  ticket: Ticket?,
  list: [Weighing],
  payments: [Payment],
) -> Verdict {
  claim result is not :changed(_)
  claim (result is :not_listed(_)) == not is_known(Label { voucher }, list, payments)
  claim if result is :not_listed(missing) { missing == Label { voucher } }
  claim if result is :pay(row) {
    list.has(row)
      and row.voucher == voucher
      and is_unclaimed(row, list, payments)
      and (ticket == row.ticket
        or (ticket is none and list.count(other => other.voucher == voucher) == 1))
  }

  // An unclaimed weighing is paid if it's the only one with its code, or its ticket is named.
  claim every weighing in list {
    if has_distinct_tickets(list) and weighing.voucher == voucher {
      is_chosen = if ticket is none {
        list.count(row => row.voucher == voucher) == 1
      } else {
        ticket == weighing.ticket
      }

      (result == :pay(weighing)) == (is_chosen and is_unclaimed(weighing, list, payments))
    }
  }

  // While every paid row is as it was, nothing holds a weighing up. Naming its ticket pays it the
  // first time, and shows its own payment after that.
  claim every weighing in list {
    if is_in_step(list, payments) and weighing.voucher == voucher and ticket == weighing.ticket {
      if payments.any(paid => is_record_of(paid, weighing)) {
        result is :already_paid(shown) and is_record_of(shown, weighing)
      } else {
        result == :pay(weighing)
      }
    }
  }

  // ALREADY PAID is said only if every weighing that the entry could mean has a payment of its own.
  claim every weighing in list {
    if result is :already_paid(_)
        and weighing.voucher == voucher
        and (ticket is none or ticket == weighing.ticket) {
      any paid in payments { is_own(paid, weighing, list) }
    }
  }

  // The payment that it shows is on record, and is for this code or a weighing that has it.
  claim if result is :already_paid(paid) {
    payments.has(paid)
      and (paid.voucher == voucher
        or any weighing in list { weighing.voucher == voucher and is_own(paid, weighing, list) })
  }

  // Where the list can't say whose a code is, the holder of a ticket is told ALREADY PAID just when
  // that ticket has been paid for it, and is shown that payment.
  claim if ticket is some(named) and not list.any(row => row.voucher == voucher) {
    if result is :already_paid(shown) {
      shown.ticket == named
    } else {
      not payments.any(paid => paid.voucher == voucher and paid.ticket == named)
    }
  }

  // CHECK is said only of a doubtful payment that holds this code up.
  claim if result is :may_be_paid(paid) {
    payments.has(paid)
      and if list.any(row => row.voucher == voucher) {
        list.any(
          row => row.voucher == voucher
            and (has_serial_of(paid, row) or not is_cleared(row, paid, list))
        ) or (paid.voucher == voucher and is_used_up(voucher, list, payments))
      } else {
        paid.voucher == voucher and ticket is not none
      }
      and is_doubtful(paid, list, payments)
  }

  // The clerk asks whose it is only if the entry doesn't say, and is offered each unclaimed
  // weighing.
  claim if result is :ask_whose(offered) {
    offered.size > 0
      and list.count(row => row.voucher == voucher and (ticket is none or ticket == row.ticket))
        != 1
      and (every row in offered { list.has(row) })
      and every row in list {
        offered.has(row) == (row.voucher == voucher and is_unclaimed(row, list, payments))
      }
  }

  // This may be an earlier day's code, which several collectors had.
  if not list.any(row => row.voucher == voucher) {
    earlier = payments.filter(paid => paid.voucher == voucher)
    first = earlier.first() else return :not_listed(Label { voucher })
    own = earlier.first_where(paid => ticket is none or ticket == paid.ticket)
    return :already_paid(own else return :may_be_paid(first))
  }

  meant = list.filter(row => row.voucher == voucher and (ticket is none or ticket == row.ticket))

  // A day's ticket is on one row, so naming it leaves just that row.
  prove every row in list {
    if has_distinct_tickets(list) and row.voucher == voucher and ticket == row.ticket {
      meant.size == 1 and meant[0] == row
    }
  }

  if meant is [chosen] {
    return answer_for(chosen, refusal_of_each(voucher, meant, list, payments)[0].refusal)
  }

  equals = refusal_of_each(voucher, list.filter(row => row.voucher == voucher), list, payments)
  prove every equal in equals {
    list.has(equal.row)
      and equal.row.voucher == voucher
      and (equal.refusal is none) == is_unclaimed(equal.row, list, payments)
  }

  prove every row in list {
    if row.voucher == voucher {
      any equal in equals { equal.row == row }
    }
  }

  ask_or_refuse(equals)
}

fn ask_or_refuse(equals: [RowRefusal]) -> Verdict {
  claim if equals.any(equal => equal.refusal is none) {
    result is :ask_whose(offered) and offered.size > 0 and every row: Weighing {
      offered.has(row) == any equal in equals { equal.row == row and equal.refusal is none }
    }
  } else {
    (any equal in equals { equal.refusal is some(refusal) and refuse(refusal) == result })
      and every equal in equals {
        if equal.refusal is not some(:own_payment(_)) { result is :may_be_paid(_) }
      }
  }

  unclaimed = equals.filter(equal => equal.refusal is none).map(equal => equal.row)
  if not unclaimed.is_empty() { return :ask_whose(unclaimed) }
  refuse(most_doubtful(equals.filter_map(equal => equal.refusal)))
}
