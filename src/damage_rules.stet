// What the desk does with a damaged code, from the typed entry to its outcome.
part of desk

// One mistake in the code of a listed or paid voucher never gets a different voucher paid, and nor
// does one lost character. For a long code, that means a row with another serial too.
pub proof fn one_slip_pays_nobody_else(
  entry: Entry,
  own: Label,
  list: [Weighing],
  payments: [Payment],
) {
  require is_known(own, list, payments)
  require codes.read(entry.spelling) is some(written) and is_one_off(written, encode(own))
  claim if decide(entry, list, payments) returns :exact(label, :pay(weighing))
      | :repaired(label, :pay(weighing)) {
    label == own and is_code_for(own, weighing.voucher, weighing.serial)
  }

  if decide(entry, list, payments) is :exact(label, _) | :repaired(label, _)
      and codes.read(entry.spelling) is some(written) {
    one_mistake_is_harmless(written, label, list, payments)
  }
}

// One wrong character in a listed or paid code, even a '#', never gets another code paid, unless it
// leaves a valid code and a ticket.
pub proof fn one_typo_is_harmless(line: Str, own: Label, list: [Weighing], payments: [Payment]) {
  require is_known(own, list, payments)
  require codes.read(line.trim()) is some(typed) and codes.is_within_one(typed, encode(own))

  claim if read_entry(line, list, payments) returns entry {
    if decide(entry, list, payments) returns :exact(_, :pay(weighing))
        | :repaired(_, :pay(weighing)) {
      is_code_for(own, weighing.voucher, weighing.serial)
        or (entry.exact_label() is not none and entry.ticket is not none)
    }
  }

  prove has_typo(line, list, payments)

  codes.every_code_decodes(own)
  if codes.read(line.trim()) is some(typed) {
    prove typed == encode(own) or is_one_off(typed, encode(own))
    entry = read_entry(line, list, payments)
    if entry.spelling == line.trim() and typed != encode(own) {
      one_slip_pays_nobody_else(entry, own, list, payments)
    }
  }
}

// A listed or paid code that has lost zeros gets its whole code's answer, unless it has become a
// valid code, or may be a copy of another that's listed or paid.
pub proof fn lost_zeros_change_nothing(
  entry: Entry,
  whole: Entry,
  label: Label,
  list: [Weighing],
  payments: [Payment],
) {
  require whole.exact_label() == label,
    whole.ticket == entry.ticket,
    is_known(label, list, payments)
  require codes.read(entry.spelling) is some(written)
    and slips.lacks_leading_zeros(written, encode(label))
    and decode(written) is none
    and every other: Label {
      if may_be(written, other, list, payments) { other == label }
    }

  claim if decide(entry, list, payments) returns answer {
    if decide(whole, list, payments) returns expected {
      expected is :exact(_, verdict) and answer == :repaired(label, verdict)
    }
  }

  if codes.read(entry.spelling) is some(written) { slips.only_zeros_are_put_back(written, label) }
  prove is_read_as(entry, label, list, payments) and is_read_as(whole, label, list, payments)
}

// A listed or paid long code without its serial is never repaired.
pub proof fn lost_serial_is_not_repaired(
  entry: Entry,
  own: Label,
  list: [Weighing],
  payments: [Payment],
) {
  require is_known(own, list, payments)
  require codes.read(entry.spelling) is some(written)
    and codes.lacks_serial(written, encode(own))
    and decode(written) is none
  claim if decide(entry, list, payments) returns outcome { outcome is :unclear(:may_be_long) }

  if codes.read(entry.spelling) is some(written) { lost_serial_is_noticed(written, list, payments) }
}

// A repaired code is listed or paid, so it never gets NOT LISTED or CHANGED.
pub proof fn repaired_code_is_on_file(entry: Entry, list: [Weighing], payments: [Payment]) {
  require has_distinct_serials(list)
  claim if decide(entry, list, payments) returns :repaired(_, verdict) {
    verdict is not :not_listed(_) | :changed(_)
  }
}

pub proof fn doubts_about_length_are_true(entry: Entry, list: [Weighing], payments: [Payment]) {
  spec outcome = decide(entry, list, payments)
  claim (outcome is :unclear(:wrong_length))
    == if codes.read(entry.spelling) is some(written) {
      is_wrong_length(written, list, payments)
    } else {
      true
    }

  // Nobody is told that a code should have 9 or 13 characters when it has.
  claim if outcome is :unclear(:wrong_length) and codes.read(entry.spelling) is some(written) {
    codes.size_of(written) != 9 and codes.size_of(written) != 13
  }

  claim (outcome is :unclear(:may_be_long))
    == (codes.read(entry.spelling) is some(written) and may_be_long(written, list, payments))
}

pub proof fn doubts_about_characters_are_true(entry: Entry, list: [Weighing], payments: [Payment]) {
  claim if decide(entry, list, payments) returns :unclear(:ask_character(question)) {
    codes.read(entry.spelling) is some(written) and is_fair(question, written, list, payments)
  }

  claim if decide(entry, list, payments) returns :unclear(:no_fit) {
    codes.read(entry.spelling) is some(written)
      and every label: Label { not may_be(written, label, list, payments) }
  }
}
