// The slips that a pen makes when a code is copied.

part lost_serial, lost_zeros

import ./codes {
  Code, encode, exceeds_short_size, has_one_mistake, is_swapped_at, is_wrong_at, padded, size_of,
}
import ./layout {
  long_check_start, long_size, serial_start, short_check_start, short_size, weight_end,
  weight_start,
}
import ./vouchers { Label }

const max_slips = 2

// Where leading zeros may be lost. A long code's serial starts where a short code's check does.
const number_starts = [weight_start, serial_start, long_check_start]

// A Code is in capitals, so B, G and Q also stand for b, g and q, which look like 6, 9 and 9.
const lookalikes = [
  "06", "0C", "0D", "0Q", "17", "1J", "1T", "27", "2Z", "38", "49", "4A", "56", "5S",
  "6B", "6G", "7T", "8B", "9G", "9Q", "CG", "EF", "HN", "KX", "MN", "PR", "UV", "VY",
]

// This is worked out at build time, since a repair compares a year's codes.
const lookalikes_of: List<AsciiSet> =
  List.filled_by(256, a => ascii_set_where(b => is_pair(u8(a), b)))

// Lost zeros are likely only if there's no slip as well.
pub fn is_likely_copy(written: Code, code: Code) -> Bool {
  claim every place in 0..long_size {
    if is_swapped_at(written, code, place)
        and exceeds_short_size(written) == exceeds_short_size(code) {
      result
    }
  }

  has_few_slips(written, code) or has_lost_zeros(written, code)
}

// Whether `written` is `code` with at most two slips, in different places. A slip is a lookalike
// character, or two neighbors that were swapped.
fn has_few_slips(written: Code, code: Code) -> Bool {
  claim if result { exceeds_short_size(written) == exceeds_short_size(code) }
  claim if result and is_padded(written) and is_well_formed(code) {
    every at in 0..long_size { (written[at] == ' ') == (code[at] == ' ') }
  }

  claim every place in 0..long_size {
    if is_swapped_at(written, code, place)
        and exceeds_short_size(written) == exceeds_short_size(code) {
      result
    }
  }

  if exceeds_short_size(written) != exceeds_short_size(code) { return false }

  var at = 0, slips = 0
  while at < long_size {
    invariant every place in 0..long_size {
      if is_swapped_at(written, code, place) {
        (slips == 0 and (at <= place or written == code)) or at >= place + 2
      }
    }

    if written[at] == code[at] {
      at += 1
      continue
    }

    if slips == max_slips { return false }
    slips += 1
    if is_swapped(written, code, at) {
      at += 2
    } else if looks_like(written[at], code[at]) {
      at += 1
    } else {
      return false
    }
  }

  true
}

// This also allows any one character to be wrong or missing, or the serial to be left out. That's
// too weak for a repair, but it casts doubt on a repair to some other code, and a wrong character
// is worth a question.
pub fn is_possible_copy(written: Code, code: Code) -> Bool {
  claim if has_one_mistake(written, code) or codes.lacks_one_character(written, code) { result }
  claim if codes.lacks_serial(written, code) { result }

  (exceeds_short_size(written) == exceeds_short_size(code) and wrong_characters(written, code) <= 1)
    or has_lost_a_character(written, code)
    or has_lost_serial(written, code)
    or is_likely_copy(written, code)
}

// Only a long code that has lost zeros or its serial can look like the other kind, and it still has
// its day.
pub proof fn only_long_codes_change_kind(written: Code, label: Label) {
  claim if is_possible_copy(written, encode(label))
      and exceeds_short_size(written) != (label.serial is not none) {
    label.serial is not none and codes.may_have_day(written, label.voucher.day)
  }

  codes_are_well_formed(label)
}

// Whether `written` is `code` without one or more of the zeros at the front of its weight, serial
// and check digits.
fn has_lost_zeros(written: Code, code: Code) -> Bool {
  claim if is_well_formed(code) { result == lacks_leading_zeros(written, code) }
  claim if result { written[2] == code[2] }
  claim if result and is_well_formed(code) {
    exceeds_short_size(code) or not exceeds_short_size(written)
  }

  var kept = 0, is_leading_zero = false
  spec var found = Lost { weight: 0, serial: 0, check: 0 }
  for at in 0..long_size {
    invariant 0 <= kept <= at and (at > 4 or kept == at) and (at <= 2 or written[2] == code[2])
    invariant if is_well_formed(code) {
      is_leading_zero == is_leading_zero_at(code, at - 1)
        and kept == at - found.total()
        and found.weight <= max(at - 4, 0)
        and found.serial <= max(at - 7, 0)
        and found.check <= max(at - check_start(code), 0)
        and lacks(written, code, found, kept)
    }

    invariant every lost: Lost {
      if is_well_formed(code) and lacks(written, code, lost, long_size) {
        kept == at - skipped(code, lost, at)
      }
    }

    // None of these numbers is ever 0, so a run of leading zeros ends inside its own number.
    is_leading_zero = code[at] == '0' and (is_leading_zero or number_starts.has(at))
    if written[kept] == code[at] {
      kept += 1
    } else if is_leading_zero {
      spec found = found.and_at(code, at)
    } else {
      return false
    }
  }

  kept < long_size and written[kept..].all(character => character == ' ')
}

fn has_lost_a_character(written: Code, code: Code) -> Bool {
  claim if codes.lacks_one_character(written, code) { result }
  claim if result and is_well_formed(code) {
    exceeds_short_size(written) == exceeds_short_size(code)
  }

  var kept = 0
  for at in 0..long_size {
    if written[kept] == code[at] { kept += 1 } else if kept < at { return false }
  }

  kept < long_size and written[kept] == ' '
}

fn wrong_characters(written: Code, code: Code) -> Int {
  claim every place in 0..long_size {
    if is_wrong_at(written, code, place) { result <= 1 }
  }

  var count = 0
  for at in 0..long_size {
    if written[at] != code[at] { count += 1 }
  }

  count
}

fn is_swapped(written: Code, code: Code, at: Size) -> Bool {
  at + 1 < long_size and written[at] == code[at + 1] and written[at + 1] == code[at]
}

fn looks_like(a: u8, b: u8) -> Bool {
  claim if result { a != ' ' and b != ' ' }

  lookalikes_of[a].has(b)
}

fn is_pair(a: u8, b: u8) -> Bool {
  lookalikes.any(pair => (pair[0] == a and pair[1] == b) or (pair[0] == b and pair[1] == a))
}
