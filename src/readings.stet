// Works out which voucher a written code stands for.

import ./codes { Code, Place, code_size, decode, encode }
import ./slips { is_likely_copy, is_possible_copy }
import ./vouchers { Voucher }

pub type Reading = exact(Voucher) | repaired(Voucher) | in_doubt(Question) | no_fit

// The character to ask about, and the vouchers that the code may be, if there are any.
pub data Question { place: Place, choices: List<Voucher> }

// `known` has to include the vouchers that are already paid. Otherwise a damaged copy of one could
// be repaired into somebody else's.
pub fn interpret(written: Code, known: [Voucher]) -> Reading {
  // A valid code is taken as it is, whatever else is known.
  claim if decode(written) is some(voucher) {
    result == :exact(voucher)
  } else {
    result is not :exact(_)
  }

  // A repair undoes likely slips, and no other known voucher is even possible.
  claim if result is :repaired(voucher) {
    known.has(voucher) and is_only_reading(voucher, written, known)
  }

  // Every code that can be repaired in that way is.
  claim every voucher in known {
    if decode(written) is none and is_only_reading(voucher, written, known) {
      result == :repaired(voucher)
    }
  }

  claim if result is :in_doubt(question) { is_worth_asking(question, written, known) }

  if decode(written) is some(voucher) { return :exact(voucher) }

  choices = possible_vouchers(written, known)
  if choices is [only] and is_likely_copy(written, encode(only)) { return :repaired(only) }

  place = place_to_ask(written, choices) else return :no_fit
  :in_doubt(Question { place, choices })
}

pub spec fn is_only_reading(voucher: Voucher, written: Code, known: [Voucher]) -> Bool {
  is_likely_copy(written, encode(voucher)) and every other in known {
    if is_possible_copy(written, encode(other)) { other == voucher }
  }
}

// No code has this character there, or a voucher that this may be has another.
spec fn is_worth_asking(question: Question, written: Code, known: [Voucher]) -> Bool {
  place = question.place
  not codes.can_appear(written[place], place) or any voucher in known {
    is_possible_copy(written, encode(voucher)) and encode(voucher)[place] != written[place]
  }
}

fn possible_vouchers(written: Code, known: [Voucher]) -> List<Voucher> {
  claim every voucher in result {
    known.has(voucher) and is_possible_copy(written, encode(voucher))
  }

  claim every voucher in known {
    if is_possible_copy(written, encode(voucher)) { result.has(voucher) }
  }

  claim if result.size > 1 { result[0] != result[1] }

  Set.of(known.filter(voucher => is_possible_copy(written, encode(voucher)))).keys()
}

// Of the characters that are in doubt, this picks the one that tells the most choices apart.
fn place_to_ask(written: Code, choices: [Voucher]) -> Place? {
  claim if result is some(place) { is_in_doubt(written, place, choices) }

  codes.places
    .filter(place => is_in_doubt(written, place, choices))
    .max_by(place => Set.of(choices.map(voucher => encode(voucher)[place])).size)
}

fn is_in_doubt(written: Code, place: Place, choices: [Voucher]) -> Bool {
  not codes.can_appear(written[place], place)
    or choices.any(voucher => encode(voucher)[place] != written[place])
}
