// Finds the listed or paid codes that a written one may be a copy of, and reads it against them.

import ./codes { Code, decode, encode, exceeds_short_size }
import ./payments { Payment }
import ./readings { Question, Reading }
import ./slips { is_likely_copy, is_possible_copy }
import ./vouchers { Label, Serial, Voucher }
import ./weighings { Weighing }

pub fn identify(written: Code, list: [Weighing], payments: [Payment]) -> Reading {
  claim (result is :unclear(:wrong_length)) == is_wrong_length(written, list, payments)
  claim (result is :unclear(:may_be_long)) == may_be_long(written, list, payments)
  claim if result is :exact(label) | :repaired(label) { is_reading(written, label, list, payments) }

  claim (result is :exact(_)) == (decode(written) is not none)
  claim every label: Label {
    if is_reading(written, label, list, payments) {
      result == :exact(label) or result == :repaired(label)
    }
  }

  claim if result is :unclear(:ask_character(question)) {
    is_fair(question, written, list, payments)
  }

  claim if result is :unclear(:no_fit) {
    every label: Label { not may_be(written, label, list, payments) }
  }

  // Most codes are valid, and needn't be compared with years of payments.
  if decode(written) is not none { return readings.interpret(written, []) }

  // A long code can lose so many zeros that it's no longer than a short one.
  var known = list.filter_map(row => long_candidate(written, row.voucher, row.serial))
    + payments.filter_map(paid => long_candidate(written, paid.voucher, paid.serial))
  if not exceeds_short_size(written) {
    known += list.filter_map(row => candidate(written, Label { voucher: row.voucher }))
      + payments.filter_map(paid => candidate(written, Label { voucher: paid.voucher }))
  }

  prove every label in known { is_known(label, list, payments) }
  prove every label: Label {
    if is_possible_copy(written, encode(label)) {
      known.has(label) == is_known(label, list, payments)
    }
  } by {
    slips.only_long_codes_change_kind(written, label)
  }

  prove every label: Label {
    if is_reading(written, label, list, payments) {
      known.has(label) and readings.is_only_reading(label, written, known)
    }
  }

  readings.interpret(written, known)
}

// Returns none unless `written` may be a copy of the long code that has these fields.
fn long_candidate(written: Code, voucher: Voucher, serial: Serial?) -> Label? {
  claim every label: Label {
    (result == label)
      == (label == Label { voucher, serial }
        and serial is not none
        and is_possible_copy(written, encode(label)))
  } by {
    slips.only_long_codes_change_kind(written, label)
  }

  // One that's this short still has its day, and most of a year's needn't be worked out.
  if not exceeds_short_size(written) and not codes.may_have_day(written, voucher.day) {
    return none
  }

  candidate(written, Label { voucher, serial: try serial })
}

fn candidate(written: Code, label: Label) -> Label? {
  claim result == if is_possible_copy(written, encode(label)) { some(label) } else { none }

  if is_possible_copy(written, encode(label)) { label } else { none }
}

// It's the code of a listed weighing or of a payment.
pub spec fn is_known(label: Label, list: [Weighing], payments: [Payment]) -> Bool {
  list.any(row => is_code_for(label, row.voucher, row.serial))
    or payments.any(paid => is_code_for(label, paid.voucher, paid.serial))
}

// A row or a payment that has a serial has both a long code and a short one.
pub spec fn is_code_for(label: Label, voucher: Voucher, serial: Serial?) -> Bool {
  label.voucher == voucher and (label.serial is none or label.serial == serial)
}

pub spec fn may_be(written: Code, label: Label, list: [Weighing], payments: [Payment]) -> Bool {
  is_known(label, list, payments) and is_possible_copy(written, encode(label))
}

// A valid code stands for its own label. A damaged one has to be a likely copy of the label's,
// and not a possible copy of any other that's listed or paid.
pub spec fn stands_for(written: Code, label: Label, list: [Weighing], payments: [Payment]) -> Bool {
  if decode(written) is some(decoded) { return decoded == label }

  is_likely_copy(written, encode(label)) and every other: Label {
    if may_be(written, other, list, payments) { other == label }
  }
}

// It's the one label that the code is read as, with or without a repair.
pub spec fn is_reading(written: Code, label: Label, list: [Weighing], payments: [Payment]) -> Bool {
  stands_for(written, label, list, payments)
    and (decode(written) is not none or is_known(label, list, payments))
}

// It has no one reading, and has the wrong length for any code.
pub spec fn is_wrong_length(written: Code, list: [Weighing], payments: [Payment]) -> Bool {
  (every label: Label { not is_reading(written, label, list, payments) })
    and not codes.has_right_size(written)
}

// It has no one reading, and has a short code's length, but may be what's left of a long one.
pub spec fn may_be_long(written: Code, list: [Weighing], payments: [Payment]) -> Bool {
  (every label: Label { not is_reading(written, label, list, payments) })
    and codes.has_right_size(written)
    and any label: Label {
      is_known(label, list, payments) and readings.may_be_cut_from(written, label)
    }
}

pub spec fn is_fair(
  question: Question,
  written: Code,
  list: [Weighing],
  payments: [Payment],
) -> Bool {
  readings.narrows_down(question, written) and every label: Label {
    question.choices.has(label) == may_be(written, label, list, payments)
  }
}

pub spec fn is_one_off(written: Code, code: Code) -> Bool {
  codes.has_one_mistake(written, code) or codes.lacks_one_character(written, code)
}

pub proof fn one_mistake_is_harmless(
  written: Code,
  label: Label,
  list: [Weighing],
  payments: [Payment],
) {
  require stands_for(written, label, list, payments)
  claim every own: Label {
    if is_known(own, list, payments) and is_one_off(written, encode(own)) { own == label }
  } by {
    if codes.has_one_mistake(written, encode(own)) { codes.one_mistake_is_caught(written, own) }
  }
}

pub proof fn lost_serial_is_noticed(written: Code, list: [Weighing], payments: [Payment]) {
  claim every own: Label {
    if is_known(own, list, payments)
        and codes.lacks_serial(written, encode(own))
        and decode(written) is none {
      may_be_long(written, list, payments)
    }
  } by {
    slips.lost_serial_is_only_possible(written, own)
  }
}
