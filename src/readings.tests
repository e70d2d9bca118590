import ./legacy { Fields, Legacy }
import ./pen { blotted_copies, code_of, likely_copies }
import ./vouchers { Serial, Voucher, Weight }

const sack = pet(1250)     // 2G4-1-172-11
const heavier = pet(1279)  // 2G4-1-17Z-21
const lighter = pet(1056)  // 2G4-1-110-11

fn pet(weight: Weight) -> Label {
  Label { voucher: Voucher { day: 2564, plastic: :pet, weight } }
}

fn reading(text: Str, known: [Label]) -> Reading { interpret(code_of(text), known) }

fn question(place: Place, take choices: List<Label>, is_long: Bool = false) -> Reading {
  :unclear(:ask_character(Question { places: [place], choices, is_long }))
}

test "a valid code is never repaired, even if it isn't known" {
  expect reading("2G4-1-17Z-21", [sack]) == :exact(heavier)
}

test "a slip is repaired when one voucher fits, however often that's known" {
  expect reading("2G4-1-17Z-71", [sack, lighter, sack]) == :repaired(sack)
  expect reading("2G4-1-17Z-71", [heavier, lighter]) == :repaired(heavier)
}

test "when two vouchers fit, it asks about a character that tells them apart" {
  expect reading("2G4-1-17Z-71", [sack, heavier]) == question(6, [sack, heavier])
}

test "a voucher that's one unlikely character away prevents a repair" {
  expect reading("2G4-1-112-11", [sack]) == :repaired(sack)
  expect reading("2G4-1-112-11", [sack, lighter]) == question(5, [sack, lighter])
}

test "a wrong character that's no lookalike is asked about, and not repaired" {
  expect reading(each("2G4-1-1X2-11", "2G4-1-1?2-11"), [sack]) == question(5, [sack])
}

test "when nothing fits, it asks about a character that can't be right" {
  expect reading("2U4-1-172-11", []) == question(1, [])
  expect reading("2G4-9-172-11", []) == question(3, [])
  expect reading("2G4-1-172-1S", []) == question(8, [])
  expect reading("2G4-1-172-12", []) == :unclear(:no_fit)
}

// The valid codes that are within reach of `written`. Random vouchers would hardly ever be rivals.
fn neighbors(written: Code) -> List<Label> {
  Set.of((likely_copies(written, slips: 3) + blotted_copies(written)).filter_map(decode)).keys()
}

test "it matches trying every slip on the old decoder" (
  voucher: Voucher,
  pick: u16,
  rival_picks: List<u8>,
) {
  label = Label { voucher }
  copies = likely_copies(encode(label)) + blotted_copies(encode(label))
  written = copies[Int(pick) % copies.size]
  nearby = neighbors(written)
  known = rival_picks.map(rival => nearby[Int(rival) % nearby.size]) + [label]

  likely = likely_copies(written).filter_map(candidate => Legacy.decode(candidate))
  possible = likely + blotted_copies(written).filter_map(candidate => Legacy.decode(candidate))
  fits = Set.of(known.filter(other => possible.has(Fields.of(other.voucher))))
  found = interpret(written, known)
  if Legacy.decode(written) is some(fields) {
    expect found is :exact(decoded) and Fields.of(decoded.voucher) == fields
  } else if fits.size == 1 and likely.has(Fields.of(voucher)) {
    expect found == :repaired(label)
  } else {
    :unclear(:ask_character(asked)) = found else panic("it should have asked")
    expect Set.of(asked.choices) == fits

    // The answer leaves one choice, or corrects what was written.
    answers = Set.of(fits.map(choice => asked.places.map(place => encode(choice)[place])))
    expect answers.size == fits.size
    expect fits.size > 1 or not answers.has(asked.places.map(place => written[place]))
    expect 1 <= asked.places.size <= max(1, fits.size - 1)
  }
}

test "in a long code, only the last two characters have to be decimal" {
  expect reading("2G4-1-172-ZZZZ-12", []) == :unclear(:no_fit)
  expect reading("2G4-1-172-0UZ9-65", []) == question(8, [], is_long: true)
  expect reading("2G4-1-172-00Z9-G5", []) == question(11, [], is_long: true)
  expect reading("2G4-1-172-00Z9-6S", []) == question(12, [], is_long: true)
}

test "for a long code, it matches trying every slip" (
  voucher: Voucher,
  serial: Serial,
  pick: u16,
  rival_picks: List<u8>,
) {
  label = Label { voucher, serial }
  copies = likely_copies(encode(label)) + blotted_copies(encode(label))
  written = copies[Int(pick) % copies.size]
  nearby = neighbors(written)
  known = rival_picks.map(rival => nearby[Int(rival) % nearby.size]) + [label, Label { voucher }]

  likely = likely_copies(written)
  possible = likely + blotted_copies(written)
  fits = Set.of(known.filter(other => possible.has(encode(other))))
  found = interpret(written, known)
  if decode(written) is some(decoded) {
    expect found == :exact(decoded)
  } else if fits.size == 1 and likely.has(encode(label)) {
    expect found == :repaired(label)
  } else {
    expect found is :unclear(:ask_character(asked)) and Set.of(asked.choices) == fits
  }
}

test "a code of the wrong length is asked for again, if it hasn't just lost leading zeros" {
  text = each("", "2G4-1-172-1", "2G4-1-17-11", "2U4-1-17-11", "2G4-1-172-110")
  expect reading(text, [sack]) == :unclear(:wrong_length)
}
