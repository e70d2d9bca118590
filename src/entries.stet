// Splits a typed line into a code and a ticket.

import ./codes { Code, decode, encode }
import ./known_codes { is_known }
import ./payments { Payment }
import ./vouchers { Label }
import ./weighings { Ticket, Weighing }

// What the clerk typed. The ticket only chooses among weighings that have the same short code.
pub data Entry { spelling: Text, ticket: Ticket? }

// Reads CODE or CODE#TICKET. Any other '#' is just a bad character in the code.
pub fn Entry.parse(line: Str) -> Entry {
  if line.cut('#') is (code, some(digits))
      and digits.trim().parse_digits(10) is some(number)
      and Ticket.of(number) is some(ticket) {
    return Entry { spelling: code.trim(), ticket }
  }

  Entry { spelling: line.trim(), ticket: none }
}

// Returns none if the code is damaged.
pub fn Entry.exact_label(self) -> Label? { decode(try codes.read(@spelling)) }

// A '#' that stands for one character of a listed or paid code doesn't start a ticket, unless it
// follows a valid code.
pub fn read_entry(line: Str, list: [Weighing], payments: [Payment]) -> Entry {
  claim result
    == if Entry.parse(line).exact_label() is none and has_typo(line, list, payments) {
      Entry { spelling: line.trim(), ticket: none }
    } else {
      Entry.parse(line)
    }

  // The files never change which valid code a line has, so that can be checked without them.
  claim result.exact_label() == Entry.parse(line).exact_label()

  parsed = Entry.parse(line)
  if parsed.ticket is not none
      and parsed.exact_label() is none
      and codes.read(line.trim()) is some(whole)
      and is_typo_of_known_code(whole, list, payments) {
    proof codes.no_code_has_a_hash(line.trim())
    return Entry { spelling: line.trim(), ticket: none }
  }

  parsed
}

pub spec fn has_typo(line: Str, list: [Weighing], payments: [Payment]) -> Bool {
  codes.read(line.trim()) is some(whole) and any own: Label {
    is_known(own, list, payments) and codes.is_within_one(whole, encode(own))
  }
}

fn is_typo_of_known_code(written: Code, list: [Weighing], payments: [Payment]) -> Bool {
  claim result == any own: Label {
    is_known(own, list, payments) and codes.is_within_one(written, encode(own))
  }

  codes.corrections(written).any(
    label => list.any(row => label.fits(row.voucher, row.serial))
      or payments.any(paid => label.fits(paid.voucher, paid.serial))
  )
}
