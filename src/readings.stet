// Works out which label a written code stands for.

import ./codes { Code, decode, encode, exceeds_short_size }
import ./layout { Place, long_size }
import ./slips { is_likely_copy, is_possible_copy }
import ./vouchers { Label }

pub type Reading = exact(Label) | repaired(Label) | unclear(Doubt)

// What stops a damaged code from being repaired.
pub type Doubt = ask_character(Question) | no_fit | wrong_length | may_be_long

// The characters to ask about, and the labels that the code may be, if there are any. One
// character is enough unless there are three choices or more. `is_long` says which layout the
// places are in.
pub data Question { places: List<Place>, choices: List<Label>, is_long: Bool }

// `known` has to include the labels that are already paid. Otherwise a damaged copy of one could
// be repaired into somebody else's.
pub fn interpret(written: Code, known: [Label]) -> Reading {
  // A valid code is taken as it is, whatever else is known.
  claim if decode(written) is some(label) {
    result == :exact(label)
  } else {
    result is not :exact(_)
  }

  // A repair undoes likely slips, and no other known label is even possible.
  claim if result is :repaired(label) {
    known.has(label) and is_only_reading(label, written, known)
  }

  // Every code that can be repaired in that way is.
  claim every label in known {
    if decode(written) is none and is_only_reading(label, written, known) {
      result == :repaired(label)
    }
  }

  claim if result is :unclear(:ask_character(question)) {
    is_worth_asking(question, written, known)
  }

  // A question offers just the labels that the code may be, and its answer leaves just one.
  claim if result is :unclear(:ask_character(question)) {
    narrows_down(question, written) and every label: Label {
      question.choices.has(label) == (known.has(label) and is_possible_copy(written, encode(label)))
    }
  }

  claim if result is :unclear(:no_fit) {
    every label in known { not is_possible_copy(written, encode(label)) }
  }

  claim (result is :unclear(:wrong_length))
    == (result is not :exact(_) | :repaired(_) and not codes.has_right_size(written))
  claim (result is :unclear(:may_be_long))
    == (result is not :exact(_) | :repaired(_) | :unclear(:wrong_length)
      and any label in known { may_be_cut_from(written, label) })

  if decode(written) is some(label) { return :exact(label) }

  choices = possible_labels(written, known)
  if choices is [only] and is_likely_copy(written, encode(only)) { return :repaired(only) }

  // A question goes by a character's place, which isn't known if some may be missing. Nine
  // characters may be a long code that has lost four zeros, or its serial.
  if not codes.has_right_size(written) { return :unclear(:wrong_length) }
  if choices.any(label => exceeds_short_size(encode(label)) != exceeds_short_size(written)) {
    return :unclear(:may_be_long)
  }

  prove if choices.size > 1 { encode(choices[0]) != encode(choices[1]) } by {
    codes.every_code_decodes(choices[1])
  }

  place = place_to_ask(written, choices) else return :unclear(:no_fit)
  places = with_tie_breakers(place, choices)
  :unclear(:ask_character(Question { places, choices, is_long: exceeds_short_size(written) }))
}

pub spec fn may_be_cut_from(written: Code, label: Label) -> Bool {
  is_possible_copy(written, encode(label))
    and exceeds_short_size(encode(label)) != exceeds_short_size(written)
}

pub spec fn is_only_reading(label: Label, written: Code, known: [Label]) -> Bool {
  is_likely_copy(written, encode(label)) and every other in known {
    if is_possible_copy(written, encode(other)) { other == label }
  }
}

// No code has this character there, or a label that this may be has another.
spec fn is_worth_asking(question: Question, written: Code, known: [Label]) -> Bool {
  every place in question.places {
    not codes.can_appear(written, place) or any label in known {
      is_possible_copy(written, encode(label)) and encode(label)[place] != written[place]
    }
  }
}

// Each character is in doubt and rules out a choice, and no two choices have the same answer.
pub spec fn narrows_down(question: Question, written: Code) -> Bool {
  question.places.size > 0
    and question.is_long == exceeds_short_size(written)
    and tells_apart(question.places, question.choices)
    and every place in question.places {
      (not codes.can_appear(written, place)
          or any choice in question.choices { encode(choice)[place] != written[place] })
        and (question.choices.size <= 1 or differ_at(question.choices, place))
    }
}

spec fn tells_apart(places: [Place], choices: [Label]) -> Bool {
  every a in choices {
    every b in choices {
      a == b or any place in places { encode(a)[place] != encode(b)[place] }
    }
  }
}

spec fn differ_at(choices: [Label], place: Place) -> Bool {
  any a in choices {
    any b in choices { encode(a)[place] != encode(b)[place] }
  }
}

fn possible_labels(written: Code, known: [Label]) -> List<Label> {
  claim every label in result {
    known.has(label) and is_possible_copy(written, encode(label))
  }

  claim every label in known {
    if is_possible_copy(written, encode(label)) { result.has(label) }
  }

  claim if result.size > 1 { result[0] != result[1] }

  Set.of(known.filter(label => is_possible_copy(written, encode(label)))).keys()
}

// Of the characters that are in doubt, this picks the one that tells the most choices apart.
fn place_to_ask(written: Code, choices: [Label]) -> Place? {
  claim if result is some(place) { is_in_doubt(written, place, choices) }
  claim every at in 0..long_size {
    if is_in_doubt(written, at, choices) { result is not none }
  }

  claim every at in 0..long_size {
    if differ_at(choices, at) { result is some(place) and differ_at(choices, place) }
  }

  prove every at in 0..long_size {
    if differ_at(choices, at) { is_in_doubt(written, at, choices) }
  }

  layout.places
    .filter(place => is_in_doubt(written, place, choices))
    .max_by(place => answer_count(choices, place))
}

// Adds each place that separates two choices which would otherwise have the same answer.
fn with_tie_breakers(first: Place, choices: [Label]) -> List<Place> {
  claim result.has(first) and tells_apart(result, choices)
  claim every place in result { place == first or differ_at(choices, place) }

  var asked: List<Place> = [first]
  for place in 0..long_size {
    invariant every a in choices {
      every b in choices {
        if is_tie(a, b, asked) {
          every at in 0..place { encode(a)[at] == encode(b)[at] }
        }
      }
    }

    breaks_a_tie = choices.any(
      a => choices.any(b => is_tie(a, b, asked) and encode(a)[place] != encode(b)[place])
    )
    if breaks_a_tie { asked.push(place) }
  }

  prove every a in choices { decode(encode(a)) == a }

  asked
}

fn is_tie(a: Label, b: Label, asked: [Place]) -> Bool {
  asked.all(place => encode(a)[place] == encode(b)[place])
}

fn answer_count(choices: [Label], place: Place) -> Int {
  claim (result > 1) == differ_at(choices, place)

  answers = Set.of(choices.map(label => encode(label)[place]))
  answers.size
}

fn is_in_doubt(written: Code, place: Place, choices: [Label]) -> Bool {
  not codes.can_appear(written, place)
    or choices.any(label => encode(label)[place] != written[place])
}
