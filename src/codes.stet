// The decoder that replaces the one in C. legacy/voucher.h describes a short code.
// A long one, DDD-P-WWW-SSSS-CC, has the serial too, and its CC is worked out from all before it.

part check_digits

import ./layout {
  Place, day_start, long_check_start, long_size, plastic_start, serial_start, short_check_start,
  short_size, weight_end, weight_start,
}
import ./vouchers { Day, Label, Plastic, Serial, Voucher, Weight }

// The characters of a code, which may be damaged or have some missing. All spellings of a code give
// the same Code. It's padded with spaces, so that a year's codes can be compared without
// allocating.
pub type Code = [u8; long_size]

type Digit = Int where 0 <= it < 32

const alphabet = "0123456789ABCDEFGHJKMNPQRSTVWXYZ"

// It's true of a long code, and also of a damaged copy that has 10 to 12 characters.
pub fn exceeds_short_size(code: Code) -> Bool { code[short_size] != ' ' }

pub fn size_of(code: Code) -> Size { code.find_or_end(' ') }

pub fn has_right_size(code: Code) -> Bool {
  size_of(code) == short_size or size_of(code) == long_size
}

// Returns none if there are more than thirteen characters, apart from hyphens and spaces.
pub fn read(text: Str) -> Code? {
  claim if result is some(code) {
    code[..size_of(code)] == spelled(text.char_list())
      and every at in size_of(code)..long_size { code[at] == ' ' }
  } else {
    spelled(text.char_list()).size > long_size
  }

  var code: Code = [' '; long_size], count = 0
  for character in text.chars {
    invariant 0 <= count <= long_size
    invariant every at in 0..long_size { (code[at] == ' ') == (at >= count) }
    invariant code[..count] + spelled(_rest.char_list()) == spelled(text.char_list())

    if character is '-' | ' ' { continue }
    if count == long_size { return none }
    code[count] = standard_form(character)
    count += 1
  }

  code
}

spec fn spelled(characters: [Char]) -> [u8] {
  characters
    .filter(character => character != '-' and character != ' ')
    .map(character => read_as(Int(character)))
}

// The rule in legacy/voucher.h: case is ignored, O is 0, and I and L are 1.
spec fn read_as(point: Int) -> u8 {
  capital = if Int('a') <= point <= Int('z') { point - 32 } else { point }
  if capital == Int('O') { return '0' }
  if capital == Int('I') or capital == Int('L') { return '1' }
  if Int('0') <= capital <= Int('9') or Int('A') <= capital <= Int('Z') { u8(capital) } else { '?' }
}

// Anything but a letter or a digit becomes '?', so that it keeps its place and is safe to print.
fn standard_form(character: Char) -> u8 {
  claim result == read_as(Int(character))

  match character {
    'O' | 'o' => '0'
    'I' | 'i' | 'L' | 'l' => '1'
    '0'..='9' | 'A'..='Z' | 'a'..='z' => u8(Int(character)).upper_ascii()
    else => '?'
  }
}

pub fn show(code: Code) -> Text {
  (day, plastic) = (code[day_start..plastic_start], code[plastic_start..weight_start])
  rest = if exceeds_short_size(code) {
    concat([code[serial_start..long_check_start], "-", code[long_check_start..]])
  } else {
    copy code[short_check_start..short_size]
  }

  concat([day, "-", plastic, "-", code[weight_start..weight_end], "-", rest]).utf8_lossy()
}

pub fn encode(label: Label) -> Code {
  claim exceeds_short_size(result) == (label.serial is not none)
  claim size_of(result) == if label.serial is none { short_size } else { long_size }

  (voucher, check) = (label.voucher, check_number(label))
  var code: Code = [' '; long_size]
  put_number(edit code, day_start, voucher.day)
  code[plastic_start] = symbol(voucher.plastic.resin)
  put_number(edit code, weight_start, voucher.weight)
  if label.serial is some(serial) {
    code[serial_start] = symbol(serial / 32768)
    put_number(edit code, serial_start + 1, serial % 32768)
    put_check(edit code, long_check_start, check)
  } else {
    put_check(edit code, short_check_start, check)
  }

  code
}

pub fn decode(code: Code) -> Label? {
  // Only a label's own code decodes as that label.
  claim if result is some(label) { encode(label) == code }

  voucher = Voucher {
    day: try number_at(code, day_start),
    plastic: try Plastic.of_resin(try digit(code[plastic_start])),
    weight: try Weight.of(try number_at(code, weight_start)),
  }

  var label = Label { voucher }
  if exceeds_short_size(code) {
    serial = (try digit(code[serial_start])) * 32768 + (try number_at(code, serial_start + 1))
    label.serial = try Serial.of(serial)
  }

  if encode(label) == code { label } else { none }
}

// The valid codes that can be made by changing at most one character. Trying them all is much
// quicker than comparing `written` with a year's codes.
pub fn corrections(written: Code) -> List<Label> {
  claim every label: Label { result.has(label) == is_within_one(written, encode(label)) }

  var labels = List<Label>()
  for place in 0..long_size {
    invariant every label: Label {
      labels.has(label) == any at in 0..place {
        at < size_of(encode(label)) and is_wrong_at(written, encode(label), at)
      }
    }

    labels += corrections_at(written, place)
  }

  labels
}

fn corrections_at(written: Code, place: Place) -> List<Label> {
  claim every label: Label {
    result.has(label)
      == (place < size_of(encode(label)) and is_wrong_at(written, encode(label), place))
  } by {
    codes_spell_digits(label)
  }

  var labels = List<Label>()
  for value in 0..alphabet.size {
    invariant every label: Label {
      labels.has(label)
        == (is_wrong_at(written, encode(label), place)
          and digit(encode(label)[place]) is some(right)
          and right < value)
    }

    var corrected = written
    corrected[place] = symbol(value)
    prove every label: Label { (decode(corrected) == label) == (encode(label) == corrected) } by {
      every_code_decodes(label)
    }

    if decode(corrected) is some(label) { labels.push(label) }
  }

  labels
}

// A quick way to rule out most days, since it's the day's last character that changes daily.
pub fn may_have_day(written: Code, day: Day) -> Bool { written[day_start + 2] == symbol(day % 32) }

pub proof fn every_code_decodes(label: Label) { claim decode(encode(label)) == label }

// A '#' is read as '?', which no code has.
pub proof fn no_code_has_a_hash(text: Str) {
  require text.has('#')
  claim if read(text) is some(code) { decode(code) is none }

  spec at = text.find_or_end('#')
  utf8_chars_cut(text, at)
  prove utf8_chars(text[at..])[0] == Int('#')
  prove text.char_list().has('#')
  prove spelled(text.char_list()).has('?')
  if read(text) is some(code) and decode(code) is some(label) { codes_spell_digits(label) }
}

// Any one wrong character, or any two neighbors that were swapped, make a code invalid.
pub proof fn one_mistake_is_caught(written: Code, label: Label) {
  require has_one_mistake(written, encode(label))
  claim decode(written) is none

  if decode(written) is some(other) { valid_codes_are_apart(other, label) }
}

pub spec fn has_one_mistake(written: Code, code: Code) -> Bool {
  written != code
    and exceeds_short_size(written) == exceeds_short_size(code)
    and any at in 0..long_size {
      is_wrong_at(written, code, at) or is_swapped_at(written, code, at)
    }
}

pub spec fn is_within_one(written: Code, code: Code) -> Bool {
  any at in 0..size_of(code) { is_wrong_at(written, code, at) }
}

pub spec fn is_wrong_at(written: Code, code: Code, at: Int) -> Bool {
  every other in 0..long_size { other == at or written[other] == code[other] }
}

pub spec fn is_swapped_at(written: Code, code: Code, at: Int) -> Bool {
  0 <= at < long_size - 1
    and written[at] == code[at + 1]
    and written[at + 1] == code[at]
    and every other in 0..long_size {
      other == at or other == at + 1 or written[other] == code[other]
    }
}

pub spec fn lacks_one_character(written: Code, code: Code) -> Bool {
  any lost in 0..size_of(code) {
    every at in 0..long_size {
      written[at] == padded(code, if at < lost { at } else { at + 1 })
    }
  }
}

// It's a long code's first seven characters and its last two.
pub spec fn lacks_serial(written: Code, code: Code) -> Bool {
  exceeds_short_size(code) and every at in 0..long_size {
    written[at] == padded(code, if at < 7 { at } else { at + 4 })
  }
}

pub spec fn padded(code: Code, at: Int) -> u8 {
  if 0 <= at < long_size { code[at] } else { ' ' }
}

// Whether a valid code of this length may have the character that this one has in this place.
pub fn can_appear(written: Code, place: Place) -> Bool {
  claim every label: Label {
    if size_of(encode(label)) == size_of(written) and encode(label)[place] == written[place] {
      result
    }
  }

  if place >= size_of(written) { return true }
  value = digit(written[place]) else return false
  if place == plastic_start { return Plastic.of_resin(value) is not none }
  place < size_of(written) - 2 or value < 10
}

fn check_number(label: Label) -> Int {
  voucher = label.voucher
  fields = (voucher.day * 32 + voucher.plastic.resin) * 32768 + voucher.weight
  packed = if label.serial is some(serial) { fields * 1048576 + serial } else { fields }
  98 - packed * 100 % 97
}

// The day, the weight and the end of the serial are each three characters in base 32.
inline fn number_at(code: Code, start: Place) -> Int? {
  (try digit(code[start])) * 1024 + (try digit(code[start + 1])) * 32 + (try digit(code[start + 2]))
}

inline fn put_number(edit code: Code, start: Place, number: Int) {
  code[start] = symbol(number / 1024)
  code[start + 1] = symbol(number / 32 % 32)
  code[start + 2] = symbol(number % 32)
}

inline fn put_check(edit code: Code, start: Place, check: Int) {
  code[start] = symbol(check / 10)
  code[start + 1] = symbol(check % 10)
}

fn symbol(value: Digit) -> u8 {
  claim digit(result) == value

  alphabet[value]
}

fn digit(character: u8) -> Digit? { Digit.of(try alphabet.find(character)) }
